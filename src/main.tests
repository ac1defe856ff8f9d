// These tests run the real server beside an empty database, on a simulated network and clock.
import server/access_test { Customer }
import server/request_search
import server/scenarios { anonymous }
import server/test_db
import ./recall
import ./yard { add_person, manager, test_keys, with_server }

with scenarios, Keys, KeyChecks = test_keys()

test "only the manager hands out tokens, and a new token ends the last one" {
  with_server(() => {
    ann = add_person("ann", :worker)
    expect anonymous().post("/accounts/2/token", "").status() == 401
    expect ann.post("/accounts/2/token", "").status() == 403
    expect manager().post("/accounts/2/token", "").status() == 201
    expect ann.post("/accounts/2/token", "").status() == 401
  })
}

test "the manager adds grades, each with its own name and some strength" {
  with_server(() => {
    grade = `{"name":"7N","min_mpa":7.3}`
    expect add_person("tess", :tester).post("/grades", grade).status() == 403
    expect manager().post("/grades", grade).body == `{"id":1,"name":"7N","min_mpa":7.30}`
    expect manager().post("/grades", grade).text_at("code") == "name_taken"
    expect manager().post("/grades", `{"name":"0N","min_mpa":0}`).status() == 400
    expect manager().post("/grades", `{"name":" ","min_mpa":1}`).status() == 400
    expect manager().get("/grades").int_at("items.size") == 1
  })
}

test "the manager can look up whose account is whose" {
  with_server(() => {
    expect add_person("tess", :tester).get("/accounts").status() == 403
    expect manager().get("/accounts").json_at("items.1") == `{"id":2,"name":"tess","role":"tester"}`
  })
}

fn with_one_yard(scene: fn()) {
  yard.with_yard(_ => {
    yard.record_temperatures(11, 14, celsius: 20)
    scene()
  })
}

// Everyone shares the one yard, so each "customer" is just a shift, with some work of its own.
fn set_up_shift(name: Str) -> Customer {
  (worker, tester) = (add_person("{name} worker", :worker), add_person("{name} tester", :tester))
  _ = manager().put("/curing-table", yard.curing_table)
  yard.open_site(name)
  pallet_id = yard.post_batch(manager(), "2027-02-10", pallets: [9]).int_at("pallets.0.id")
  _ = yard.crush(tester, pallet_id, "8")
  _ = yard.send(worker, pallet_id, 2)
  shipment_id = yard.send(worker, pallet_id, 4).int_at("id")
  yard.open_site("{name} annex")
  for site in [2, 1] { _ = recall.rebook(manager(), shipment_id, site) }
  _ = recall.give_back(worker, 1, [recall.Back { pallet_id, sound: 1 }])
  _ = recall.regrade_at(manager(), 1, yard.light, [recall.Kept { pallet_id, blocks: 1 }])
  _ = worker.post("/pallets/{pallet_id}/moves", `{"to":"gate"}`)
  _ = yard.set_grade(manager(), yard.post_batch(worker, "2027-02-26").int_at("id"), yard.light)

  // One held batch is scrapped, and another is left for the tests to try.
  failed = yard.post_batch(worker, "2027-02-27", yard.heavy, cement: 2, pallets: [3])
  mistyped = yard.crush(tester, failed.int_at("pallets.0.id"), "11")
  _ = yard.correct_result(manager(), mistyped.int_at("id"), "1")
  _ = recall.scrap_batch(manager(), failed.int_at("id"), 2)
  _ = yard.post_batch(worker, "2027-02-27", yard.heavy, cement: 2, pallets: [2])

  Customer {
    people: [manager(), tester, worker],
    refused: [
      (worker, "POST /tests"),
      (worker, "POST /tests/:id/correction"),
      (tester, "POST /tests/:id/correction"),
      (worker, "/accounts/*"),
      (tester, "/accounts/*"),
      (worker, "POST /batches/:id/scrap"),
      (tester, "POST /batches/:id/scrap"),
      (worker, "PUT /shipments/:id/site"),
      (tester, "PUT /shipments/:id/site"),
    ],
    never_changes: [
      ([worker], "select * from strength_test"),
      ([worker, tester], "select * from strength_test where void_reason is not null"),
      ([worker, tester], "select * from strength_test where corrects is not null"),
      ([worker, tester], "select * from batch where grade_id <> made_grade_id"),
      ([worker, tester], "select id, made_on from batch where made_on < '2027-02-26'"),
      ([worker, tester], "select * from grade"),
      ([worker, tester], "select * from regrade"),
      ([worker, tester], "select * from regrade_line"),
      ([worker, tester], "select * from correction"),
      ([worker, tester], "select * from shipment where id <= {shipment_id}"),
      ([worker, tester], "select * from curing_band, forecast"),
      ([worker, tester], "select id, name, role, token_hash::text from account"),
    ],
  }
}

// This finds each route by itself, including any that's added later.
test "no route lets a role do what it shouldn't" {
  set_time_limit(5m)
  access_test.run(with_one_yard, set_up_shift, [:shared("/*")], read_rows: test_db.rows)
}

test "no request breaks a rule or gets a 500" (seed: request_search.Seed) {
  set_time_limit(5m)
  request_search.run(with_one_yard, seed, set_up_shift, requests: 250)
}
