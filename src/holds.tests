import keys
import tasks
import server/db
import server/scenarios
import server/test_db
import ./history { History }
import ./quality_rules
import ./lookups { statuses }
import ./requests { correct_result, crush, post_batch, post_move, send, set_grade }
import ./yard {
  Yard, heavy, light, make_batch, manager, record_temperatures, standard, test_keys, with_two_ready,
  with_warm_yard, with_yard,
}

with scenarios, Keys, keys.KeyChecks = test_keys()

// Batches 1 and 3 passed, and 50 blocks of batch 2 went to two sites. Then a second sample of batch
// 3 was crushed, and only reached 5 MPa.
fn with_late_failure(scene: fn(Yard)) {
  with_yard(yard => {
    record_temperatures(11, 14, celsius: 20)
    for _ in 0..3 { _ = post_batch(manager(), "2027-02-10") }
    for pallet_id in [1, 3] { _ = crush(yard.tester, pallet_id, "8") }
    for (pallet_id, blocks, site) in [(1, 7, 1), (2, 10, 1), (2, 10, 1), (2, 30, 2)] {
      expect send(yard.worker, pallet_id, blocks, site).status() == 201
    }

    expect manager().get("/holds").body == nothing_held
    _ = crush(yard.tester, 3, "5")
    scene(yard)
  })
}

const nothing_held = `{"in_yard":0,"at_sites":0,"batch_ids":[],"pallets":[],"sites":[]}`

test "the report has the held blocks on each pallet and at each site" {
  with_late_failure(yard => {
    _ = post_move(yard.worker, 2, to: "quarantine")
    report = manager().get("/holds")
    expect report.int_at("in_yard") == 50 + 98 and report.int_at("at_sites") == 50
    expect report.json_at("batch_ids") == "[2,3]"
    expect report.json_at("pallets.0")
      == `{"id":2,"location":"quarantine",`
        + `"held":{"batch_id":2,"grade_id":1,"blocks":50,"held_by_batches":[3]}}`
    expect report.json_at("sites.0")
      == `{"id":1,"customer":"Byrne","name":"Quay","blocks":20,`
        + `"held":[{"batch_id":2,"grade_id":1,"blocks":20,"held_by_batches":[3]}]}`
    expect report.int_at("sites.1.blocks") == 30
  })
}

test "a downgrade clears the yard, but not the blocks that were sold as stronger" {
  with_late_failure(yard => {
    for batch_id in [2, 3] { _ = set_grade(manager(), batch_id, light) }
    expect send(yard.worker, 2, 5, grade: light).status() == 201

    report = manager().get("/holds")
    expect report.int_at("in_yard") == 0 and report.int_at("at_sites") == 50
  })
}

test "the report can be narrowed to what one failure reaches" {
  with_late_failure(yard => {
    for _ in 0..2 {
      _ = post_batch(manager(), "2027-02-11", grade: heavy, cement: 2)
    }

    _ = post_batch(manager(), "2027-02-09", grade: light, cement: 2)
    _ = crush(yard.tester, 5, "9")

    expect manager().get("/holds").json_at("batch_ids") == "[2,3,4,5,6]"
    expect manager().get("/holds?failed_batch=3").json_at("batch_ids") == "[2,3]"
    expect manager().get("/holds?failed_batch=5").json_at("batch_ids") == "[4,5,6]"

    // Batch 1 passed, and batch 2 wasn't sampled.
    for id in [1, 2] {
      expect manager().get("/holds?failed_batch={id}").body == nothing_held
    }

    expect manager().get("/holds?failed_batch=9").status() == 404
  })
}

test "a failure's report leaves out downgraded blocks that only another failure holds" {
  with_yard(yard => {
    for _ in 0..3 { _ = post_batch(manager(), "2027-02-10") }
    for (pallet_id, strength) in [(1, "5"), (3, "2")] {
      _ = crush(yard.tester, pallet_id, strength)
    }

    // Batch 1's sample is strong enough for what batch 2 is now sold as, and batch 3's isn't.
    _ = set_grade(manager(), 2, light)
    expect manager().get("/holds?failed_batch=3").json_at("batch_ids") == "[1,2,3]"
    expect manager().get("/holds?failed_batch=1").json_at("batch_ids") == "[1,3]"
  })
}

fn held_in_yard(path: Str) -> (Text, Int) {
  report = manager().get(path)
  (report.json_at("batch_ids"), report.int_at("in_yard"))
}

// Batch 2's pass stops batch 4's failure by cement, and batch 3's sample stops it by grade.
test "a failure's report stops at a pass of another mix with the same cement" {
  with_warm_yard(yard => {
    for at, (days_ago, grade, cement, strength) in [
      (12, standard, 1, "2.0"),
      (11, light, 1, "8.0"),
      (10, standard, 2, "5.0"),
      (8, standard, 1, "2.0"),
    ] {
      make_batch(days_ago, grade, cement)
      _ = crush(yard.tester, at + 1, strength)
    }

    _ = set_grade(manager(), 1, light)
    expect held_in_yard("/holds?failed_batch=4") == ("[3,4]", 174)
    expect held_in_yard("/holds") == ("[1,3,4]", 261)

    make_batch(days_ago: 9, light)
    expect held_in_yard("/holds?failed_batch=4") == ("[3,4,5]", 262)
  })
}

test "a failure that's strong enough for its own downgraded batch still holds the one before" {
  with_two_ready(_ => {
    expect set_grade(manager(), 2, light).status() == 200
    expect correct_result(manager(), 1, "5.0").json_at("passed") == "false"
    expect statuses() == "held ready"
    expect held_in_yard("/holds?failed_batch=2") == ("[1]", 88)
  })
}

test "blocks that ship just as their test fails are either stopped or reported" {
  with_late_failure(yard => {
    replies = tasks.map_index(2, i => {
      if i == 0 { send(yard.worker, 1, 20) } else { crush(yard.tester, 1, "5") }
    })

    sent = replies[0].status()
    report = manager().get("/holds")
    expect sent == 201 or sent == 409
    expect report.int_at("at_sites") == 57 + if sent == 201 { 20 } else { 0 }
    expect report.int_at("in_yard") + report.int_at("at_sites") == 300 - 4
  })
}

test "the query for suspects picks just the batches that the proved rule holds" (seed: u64) {
  set_time_limit(5m)
  var sent = History {}, of_all = List<Int>(), of_each = List<(Int, List<Int>)>()
  with_yard(_ => {
    sent = history.record(seed)
    with db.Pool = db.new_pool(), db.Db = test_db.of_scene() {
      of_all = db.snapshot(tx => suspect_batches(edit tx, none))
      for goods in sent.batches {
        id = goods.batch.id
        of_each.push((id, db.snapshot(tx => suspect_batches(edit tx, id))))
      }
    }
  })

  expect not of_each.is_empty()
  claim every goods in sent.batches {
    of_all.has(goods.batch.id) == quality_rules.is_held(goods, sent.results)
  }

  claim every (id, suspects) in of_each {
    every goods in sent.batches {
      suspects.has(goods.batch.id) == any failure in sent.results {
        failure.batch.id == id and quality_rules.holds(failure, goods, sent.results)
      }
    }
  }
}

test "one failure's report has just the stock that the proved rule says it holds" (seed: u64) {
  set_time_limit(5m)
  is_bad_spell = each(true, false)
  var sent = History {}, reports = List<(Tested, List<Int>)>()
  with_yard(_ => {
    sent = history.record(seed, is_bad_spell)
    for tested in sent.results {
      report = manager().get("/holds?failed_batch={tested.batch.id}")
      reports.push((tested, json.decode<List<Int>>(report.json_at("batch_ids"))))
    }
  })

  claim every (tested, listed) in reports {
    every goods in sent.stock {
      listed.has(goods.batch.id) == quality_rules.holds(tested, goods, sent.results)
    }
  }
}
