// These tests run the real server beside an empty database, on a simulated network and clock.
import server/access_test { Customer }
import server/request_search
import server/scenarios { anonymous }
import server/test_db
import ./requests {
  Back, Kept, correct_result, correct_shipment, crush, give_back, post_batch, post_grade, post_move,
  regrade_at, scrap_batch, send, set_grade,
}
import ./yard {
  add_person, curing_table, heavy, light, manager, open_site, record_temperatures, test_keys,
  with_server, with_yard,
}

with scenarios, Keys, KeyChecks = test_keys()

test "only the manager hands out tokens, and a new token ends the last one" {
  with_server(() => {
    ann = add_person("ann", :worker)
    expect anonymous().post("/accounts/2/token", "").status() == 401
    expect ann.post("/accounts/2/token", "").status() == 403
    expect manager().post("/accounts/2/token", "").status() == 201
    expect ann.post("/accounts/2/token", "").status() == 401
  })
}

test "the manager adds grades, each with its own name and some strength" {
  with_server(() => {
    expect post_grade(add_person("tess", :tester), "7N", "7.3").status() == 403
    expect post_grade(manager(), "7N", "7.3").body == `{"id":1,"name":"7N","min_mpa":7.30}`
    expect post_grade(manager(), "7N", "7.3").text_at("code") == "name_taken"
    expect post_grade(manager(), "0N", "0").status() == 400
    expect post_grade(manager(), " ", "1").status() == 400
    expect manager().get("/grades").int_at("items.size") == 1
  })
}

test "the manager can look up whose account is whose" {
  with_server(() => {
    expect add_person("tess", :tester).get("/accounts").status() == 403
    expect manager().get("/accounts").json_at("items.1") == `{"id":2,"name":"tess","role":"tester"}`
  })
}

fn with_one_yard(scene: fn()) {
  with_yard(_ => {
    record_temperatures(11, 14, celsius: 20)
    scene()
  })
}

// Everyone shares the one yard, so each "customer" is just a shift, with some work of its own.
fn set_up_shift(name: Str) -> Customer {
  (worker, tester) = (add_person("{name} worker", :worker), add_person("{name} tester", :tester))
  _ = manager().put("/curing-table", curing_table)
  open_site(name)
  pallet_id = post_batch(manager(), "2027-02-10", pallets: [9]).int_at("pallets.0.id")
  _ = crush(tester, pallet_id, "8")
  _ = send(worker, pallet_id, 2)
  shipment_id = send(worker, pallet_id, 4).int_at("id")
  open_site("{name} annex")
  for site in [2, 1] { _ = correct_shipment(manager(), shipment_id, site) }
  _ = give_back(worker, 1, [Back { pallet_id, sound: 1 }])
  _ = regrade_at(manager(), 1, light, [Kept { pallet_id, blocks: 1 }])
  _ = post_move(worker, pallet_id, to: "gate")
  _ = set_grade(manager(), post_batch(worker, "2027-02-26").int_at("id"), light)

  // One held batch is scrapped, and another is left for the tests to try.
  failed = post_batch(worker, "2027-02-27", heavy, cement: 2, pallets: [3])
  mistyped = crush(tester, failed.int_at("pallets.0.id"), "11")
  _ = correct_result(manager(), mistyped.int_at("id"), "1")
  _ = scrap_batch(manager(), failed.int_at("id"), 2)
  _ = post_batch(worker, "2027-02-27", heavy, cement: 2, pallets: [2])

  Customer {
    people: [manager(), tester, worker],
    refused: [
      (worker, "POST /tests"),
      (worker, "POST /tests/:id/correction"),
      (tester, "POST /tests/:id/correction"),
      (worker, "/accounts/*"),
      (tester, "/accounts/*"),
      (worker, "POST /batches/:id/scrap"),
      (tester, "POST /batches/:id/scrap"),
      (worker, "PUT /shipments/:id/site"),
      (tester, "PUT /shipments/:id/site"),
    ],
    never_changes: [
      ([worker], "select * from strength_test"),
      ([worker, tester], "select * from strength_test where void_reason is not null"),
      ([worker, tester], "select * from strength_test where corrects is not null"),
      ([worker, tester], "select * from batch where grade_id <> made_grade_id"),
      ([worker, tester], "select id, made_on from batch where made_on < '2027-02-26'"),
      ([worker, tester], "select * from grade"),
      ([worker, tester], "select * from regrade"),
      ([worker, tester], "select * from regrade_line"),
      ([worker, tester], "select * from correction"),
      ([worker, tester], "select * from shipment where id <= {shipment_id}"),
      ([worker, tester], "select * from curing_band, forecast"),
      ([worker, tester], "select id, name, role, token_hash::text from account"),
    ],
  }
}

// This finds each route by itself, including any that's added later.
test "no route lets a role do what it shouldn't" {
  set_time_limit(5m)
  access_test.run(with_one_yard, set_up_shift, [:shared("/*")], read_rows: test_db.rows)
}

test "no request breaks a rule or gets a 500" (seed: request_search.Seed) {
  set_time_limit(5m)
  request_search.run(with_one_yard, seed, set_up_shift, requests: 250)
}
