// What the scenes share: the server, its people, and a helper for each everyday request.
import json
import keys { FakeKeys }
import server/db { Schema }
import server/scenarios { Reply, TestClient, as_user }
import server/test_db
import ./access { Role }
import ./database
import ./main

const admin_token: Str = "the admin's token for tests"

// The test database accepts any client, so its password is empty.
pub fn test_keys() -> FakeKeys {
  FakeKeys.with_keys([("DATABASE_URL", "".bytes), ("ADMIN_TOKEN", admin_token.bytes)])
}

pub fn with_server(settings: [Str] = [], scene: fn()) {
  test_db.run(main.main, database.Migrations.steps, settings: settings, scene)
}

pub fn with_token(name: Str, token: Str) -> TestClient {
  as_user(name).with_header("authorization", "Bearer {token}")
}

pub fn manager() -> TestClient { with_token("admin", admin_token) }

pub fn add_person(name: Str, role: Role) -> TestClient {
  body = json.object().text("name", name).text("role", role.name).finish()
  id = manager().post("/accounts", body).int_at("id")
  with_token(name, manager().post("/accounts/{id}/token", "").text_at("token"))
}

// The ids of the grades that every yard starts with, which need 7, 3.5 and 10 MPa.
pub const standard = 1
pub const light = 2
pub const heavy = 3

// The deliveries are numbered 1 and 2, and came on 2027-02-01.
pub fn add_grades_and_cement() {
  for (name, min_mpa) in [("standard", "7"), ("light", "3.5"), ("heavy", "10")] {
    expect manager().post("/grades", "\{\"name\":\"{name}\",\"min_mpa\":{min_mpa}}").status() == 201
  }

  delivery = `{"supplier":"Acme","docket":"A1","kilograms":28000,"delivered_on":"2027-02-01"}`
  for docket in ["A1", "A2"] {
    expect manager().post("/cement-deliveries", delivery.replace("A1", docket)).status() == 201
  }
}

// Blocks take ten days from 5 °C, and four from 15 °C.
pub const curing_table = """
  \{"expected_celsius": 15, "bands": [
    \{"from_celsius": 5, "percent_per_day": 10}, \{"from_celsius": 15, "percent_per_day": 25}]}
  """

pub data Yard { worker: TestClient, tester: TestClient }

// Runs a scene on 2027-03-01, in a yard that's ready to make its first batch.
pub fn with_yard(scene: fn(Yard)) {
  with_server(() => {
    add_grades_and_cement()
    expect manager().put("/curing-table", curing_table).status() == 200
    scene(Yard { worker: add_person("ann", :worker), tester: add_person("tess", :tester) })
  })
}

data NewPallet is json.Json { blocks: Int, location: Text }

pub fn post_batch(
  client: TestClient,
  made_on: Str,
  grade: Int = standard,
  cement: Int = 1,
  pallets: [Int] = [100],
) -> Reply {
  body = json.object()
    .put("made_on", made_on)
    .put("grade_id", grade)
    .put("cement_delivery_id", cement)
    .put("pallets", pallets.map(blocks => NewPallet { blocks, location: "bay 1" }))

  client.post("/batches", body.finish())
}

// `strengths` is a list such as "7.5, 8".
pub fn crush(client: TestClient, pallet_id: Int, strengths: Str) -> Reply {
  client.post("/tests", "\{\"pallet_id\":{pallet_id},\"strengths_mpa\":[{strengths}]}")
}

// These are days of February 2027.
pub fn record_temperatures(first: Int, last: Int, celsius: Int) {
  for day in first..=last {
    path = "/temperatures/2027-02-{day.zero_pad(2)}"
    expect manager().put(path, "\{\"celsius\":{celsius}}").status() == 200
  }
}

// Each batch's status, in the order that they were recorded.
pub fn statuses() -> Text {
  listed = manager().get("/batches")
  List
    .filled_by(listed.int_at("items.size"), i => listed.text_at("items.{i}.status"))
    .reversed()
    .join(" ")
}

pub fn open_site(name: Str) {
  body = json.object().put("customer", "Byrne").put("name", name).finish()
  expect manager().post("/sites", body).status() == 201
}

pub fn send(
  client: TestClient,
  pallet_id: Int,
  blocks: Int,
  site: Int = 1,
  grade: Int = standard,
) -> Reply {
  line = json.object().put("pallet_id", pallet_id).put("grade_id", grade).put("blocks", blocks)
  client.post("/shipments", "\{\"site_id\":{site},\"lines\":[{line.finish()}]}")
}

pub fn set_grade(client: TestClient, batch_id: Int, grade: Int) -> Reply {
  client.put("/batches/{batch_id}/grade", json.object().put("grade_id", grade).finish())
}

// Each of the last 15 days earned 25%. Grade 1 is 7N, which needs 7.3 MPa, and grade 2 is 3N, which
// needs 3.6. Deliveries 1 and 2 came 20 days ago, and there's one site.
pub fn with_warm_yard(scene: fn(Yard)) {
  with_server(() => {
    table = `{"expected_celsius":15,"bands":[{"from_celsius":15,"percent_per_day":25}]}`
    expect manager().put("/curing-table", table).status() == 200
    record_temperatures(14, 28, celsius: 16)
    for grade in [`{"name":"7N","min_mpa":7.3}`, `{"name":"3N","min_mpa":3.6}`] {
      expect manager().post("/grades", grade).status() == 201
    }

    delivery = `{"supplier":"Acme","docket":"?","kilograms":28000,"delivered_on":"2027-02-09"}`
    for docket in ["A", "B"] {
      expect manager().post("/cement-deliveries", delivery.replace("?", docket)).status() == 201
    }

    open_site("Quay")
    scene(Yard { worker: add_person("ann", :worker), tester: add_person("tess", :tester) })
  })
}

pub fn make_batch(days_ago: Int, grade: Int = standard, cement: Int = 1, pallets: [Int] = [88]) {
  made_on = "2027-02-{(29 - days_ago).zero_pad(2)}"
  expect post_batch(manager(), made_on, grade, cement, pallets).status() == 201
}

pub fn correct_result(
  client: TestClient,
  test_id: Int,
  strengths: Str,
  reason: Str = "mistyped",
) -> Reply {
  body = "\{\"strengths_mpa\":[{strengths}],\"reason\":{json.quote(reason)}}"
  client.post("/tests/{test_id}/correction", body)
}
