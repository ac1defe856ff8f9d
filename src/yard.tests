// What the scenes share: the server, its people, and the yard that they start in.
import json
import keys { FakeKeys }
import server/db { Schema }
import server/scenarios { Reply, TestClient, as_user }
import server/test_db
import ./access { Role }
import ./database
import ./main
import ./requests { crush, post_batch, post_delivery, post_grade, post_site, put_temperature, send }

const admin_token: Str = "the admin's token for tests"

// The test database accepts any client, so its password is empty.
pub fn test_keys() -> FakeKeys {
  FakeKeys.with_keys([("DATABASE_URL", "".bytes), ("ADMIN_TOKEN", admin_token.bytes)])
}

pub fn with_server(settings: [Str] = [], scene: fn()) {
  test_db.run(main.main, database.Migrations.steps, settings: settings, scene)
}

pub fn with_token(name: Str, token: Str) -> TestClient {
  as_user(name).with_header("authorization", "Bearer {token}")
}

pub fn manager() -> TestClient { with_token("admin", admin_token) }

pub fn add_person(name: Str, role: Role) -> TestClient {
  body = json.object().text("name", name).text("role", role.name).finish()
  id = manager().post("/accounts", body).int_at("id")
  with_token(name, manager().post("/accounts/{id}/token", "").text_at("token"))
}

// ## The yard. Each stage of it adds to the one before.

// The ids of its grades.
pub const standard = 1
pub const light = 2
pub const heavy = 3

// The deliveries are numbered 1 and 2, and came 20 days ago, on 2027-02-09.
pub fn add_grades_and_cement() {
  for (id, name, min_mpa) in [
    (standard, "7N", "7.3"),
    (light, "3N", "3.6"),
    (heavy, "10N", "10.4"),
  ] {
    expect post_grade(manager(), name, min_mpa).int_at("id") == id
  }

  for docket in ["A1", "A2"] { expect post_delivery(manager(), docket).status() == 201 }
}

// Blocks take ten days from 5 °C, and four from 15 °C.
pub const curing_table = """
  \{"expected_celsius": 15, "bands": [
    \{"from_celsius": 5, "percent_per_day": 10}, \{"from_celsius": 15, "percent_per_day": 25}]}
  """

pub data Yard { worker: TestClient, tester: TestClient }

// Runs a scene on 2027-03-01, in a yard that's ready to make its first batch. It has two sites.
pub fn with_yard(scene: fn(Yard)) {
  with_server(() => {
    add_grades_and_cement()
    expect manager().put("/curing-table", curing_table).status() == 200
    open_site("Quay", customer: "Byrne")
    open_site("Mill", customer: "Adams")
    scene(Yard { worker: add_person("ann", :worker), tester: add_person("tess", :tester) })
  })
}

// Each of the last 15 days earned 25%.
pub fn with_warm_yard(scene: fn(Yard)) {
  with_yard(yard => {
    record_temperatures(14, 28, celsius: 16)
    scene(yard)
  })
}

// Batches 1 and 2 are 88 blocks of 7N each, on pallets 1 and 2. Test 1, from pallet 2, covers both.
pub fn with_two_ready(scene: fn(Yard)) {
  with_warm_yard(yard => {
    for days_ago in [9, 8] { make_batch(days_ago) }
    expect crush(manager(), 2, "8.0").status() == 201
    scene(yard)
  })
}

// From pallet 1, site 1 has been sent 30 and 20, and site 2 has been sent 10.
pub fn with_sixty_shipped(scene: fn(Yard)) {
  with_two_ready(yard => {
    for (site, blocks) in [(1, 30), (1, 20), (2, 10)] {
      expect send(manager(), 1, blocks, site).status() == 201
    }

    scene(yard)
  })
}

// ## Steps that have to succeed

// These are days of February 2027.
pub fn record_temperatures(first: Int, last: Int, celsius: Int) {
  for day in first..=last {
    expect put_temperature(manager(), "2027-02-{day.zero_pad(2)}", celsius).status() == 200
  }
}

pub fn open_site(name: Str, customer: Str = "Byrne") {
  expect post_site(manager(), name, customer).status() == 201
}

pub fn make_batch(days_ago: Int, grade: Int = standard, cement: Int = 1, pallets: [Int] = [88]) {
  made_on = "2027-02-{(29 - days_ago).zero_pad(2)}"
  expect post_batch(manager(), made_on, grade, cement, pallets).status() == 201
}

// This holds batches 1 and 2 as 7N, but not as 3N.
pub fn enter_the_failure() { expect crush(manager(), 2, "5.0").status() == 201 }
