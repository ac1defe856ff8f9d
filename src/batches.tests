import keys
import tasks
import server/scenarios { wait }
import ./history { History }
import ./quality_rules
import ./quality
import ./lookups { counts_of, held, in_doubt, statuses }
import ./requests {
  Back, Kept, crush, give_back, post_batch, post_breakage, post_grade, post_move, put_temperature,
  regrade_at, scrap_batch, send, set_grade, void_result,
}
import ./yard {
  add_grades_and_cement, add_person, curing_table, enter_the_failure, heavy, light, make_batch,
  manager, record_temperatures, standard, test_keys, with_server, with_sixty_shipped,
  with_two_ready, with_warm_yard, with_yard,
}

with scenarios, Keys, keys.KeyChecks = test_keys()

test "a batch starts with all of its blocks in stock" {
  with_yard(yard => {
    added = post_batch(manager(), "2027-02-20", pallets: [100, 60])
    expect added.json_at("pallets.1")
      == `{"id":2,"batch_id":1,"location":"bay 1","blocks":`
        + `{"made":60,"in_stock":60,"shipped":0,"tested":0,"broken":0}}`

    _ = post_batch(manager(), "2027-02-21")
    expect yard.worker.get("/pallets?location=bay%201").int_at("items.size") == 3
    expect yard.worker.get("/pallets?batch_id=1").json_at("items") == added.json_at("pallets")
  })
}

test "a batch needs blocks, a grade, and cement that had already come" {
  with_yard(yard => {
    expect post_batch(manager(), "2027-02-20", pallets: []).status() == 400
    expect post_batch(manager(), "2027-02-20", pallets: [0]).status() == 400
    expect post_batch(manager(), "2027-02-20", grade: 9).status() == 404
    expect post_batch(manager(), "2027-02-20", cement: 9).status() == 404
    expect post_batch(yard.worker, "2027-03-02").text_at("code") == "bad_day"
    expect post_batch(manager(), "2027-02-08").text_at("code") == "cement_came_later"
    expect post_batch(manager(), "2027-02-09").status() == 201
  })
}

test "only the manager records a batch from more than three days ago" {
  with_yard(yard => {
    for client in [yard.worker, yard.tester] {
      for made_on in ["2027-03-01", "2027-02-28", "2027-02-27", "2027-02-26"] {
        expect post_batch(client, made_on).status() == 201
      }

      before = client.get("/stock").body
      for made_on in ["2027-02-25", "2027-02-09"] {
        refused = post_batch(client, made_on)
        expect refused.status() == 403 and refused.text_at("code") == "too_old"
      }

      expect client.get("/stock").body == before
    }

    for client in [manager(), add_person("bob", :manager)] {
      for made_on in ["2027-02-25", "2027-02-09"] {
        expect post_batch(client, made_on).status() == 201
      }
    }
  })
}

test "a batch's day is checked before its grade, and its grade before its cement" {
  with_two_ready(yard => {
    (tomorrow, three_weeks_ago) = ("2027-03-02", "2027-02-08")
    for (client, made_on, grade, status, code) in [
      (yard.worker, tomorrow, 99, 400, "bad_day"),
      (yard.worker, three_weeks_ago, 99, 403, "too_old"),
      (manager(), three_weeks_ago, standard, 409, "cement_came_later"),
    ] {
      refused = post_batch(client, made_on, grade)
      expect refused.status() == status and refused.text_at("code") == code
    }

    expect post_batch(manager(), three_weeks_ago, grade: 99).status() == 404
  })
}

// Auckland's midnight is two hours after the scene begins.
test "the three days end at the yard's midnight, but a retry still gets its first reply" {
  with_server(settings: ["TIME_ZONE=Pacific/Auckland"], () => {
    add_grades_and_cement()
    _ = manager().put("/curing-table", curing_table)
    ann = add_person("ann", :worker)
    with_key = ann.with_header("idempotency-key", "k")
    first = post_batch(with_key, "2027-02-26")
    expect first.status() == 201

    wait(2h)
    expect post_batch(ann, "2027-02-26").text_at("code") == "too_old"
    expect post_batch(ann, "2027-02-27").status() == 201
    expect post_batch(with_key, "2027-02-26").body == first.body
  })
}

test "a batch needs a curing table" {
  with_server(() => {
    add_grades_and_cement()
    expect post_batch(manager(), "2027-02-20").text_at("code") == "no_curing_table"
  })
}

test "a batch is ready once it's both cured and covered, on the day that was predicted" {
  with_yard(yard => {
    for made_on in ["2027-02-25", "2027-02-26"] { _ = post_batch(manager(), made_on) }
    record_temperatures(26, 28, celsius: 20)
    expect yard.worker.get("/batches/1").body
      == `{"id":1,"made_on":"2027-02-25","made_grade_id":1,"grade_id":1,"cement_delivery_id":1,`
        + `"status":"curing","cured_percent":75.00,"days_without_temperature":0,`
        + `"cured_on":"2027-03-02","can_ship_on":null,"covered_by_batch":null,"held_by_batches":[],`
        + `"blocks":{"made":100,"in_stock":100,"shipped":0,"tested":0,"broken":0}}`

    _ = crush(yard.tester, 2, "8")
    expect yard.worker.get("/batches/1").text_at("can_ship_on") == "2027-03-02"
    _ = put_temperature(yard.worker, "2027-03-01", celsius: 15)
    expect statuses() == "curing curing"

    wait(15h)
    expect statuses() == "ready curing"
  })
}

test "a missing temperature puts the date back until it's recorded" {
  with_yard(yard => {
    _ = post_batch(manager(), "2027-02-24")
    record_temperatures(26, 28, celsius: 20)
    batch = yard.worker.get("/batches/1")
    expect batch.text_at("cured_on") == "2027-03-02"
    expect batch.int_at("days_without_temperature") == 1

    record_temperatures(25, 25, celsius: 20)
    expect yard.worker.get("/batches/1").text_at("cured_on") == "2027-03-01"
    expect statuses() == "awaiting_test"
  })
}

test "a failure holds back to the last pass, and only voiding it clears its own batch" {
  with_yard(yard => {
    record_temperatures(1, 28, celsius: 20)
    for day in 10..15 { _ = post_batch(manager(), "2027-02-{day}") }
    _ = crush(yard.tester, 2, "8")
    failure = crush(yard.tester, 5, "6").int_at("id")
    expect statuses() == "ready ready held held held"
    expect yard.worker.get("/batches/3").json_at("held_by_batches") == "[5]"

    for pallet_id in [3, 5] { _ = crush(yard.tester, pallet_id, "8") }
    expect statuses() == "ready ready ready held held"

    _ = void_result(manager(), failure)
    expect statuses() == "ready ready ready ready ready"
  })
}

test "a batch isn't said to be held by a failure that lies beyond a pass" {
  with_yard(yard => {
    for (grade, cement) in [
      (standard, 1),
      (standard, 2),
      (standard, 2),
      (heavy, 1),
      (standard, 1),
    ] {
      _ = post_batch(manager(), "2027-02-10", grade, cement)
    }

    // Between batches 1 and 5, batch 3 passes for their grade, and batch 4 for their cement.
    for (pallet_id, strength) in [(2, "5"), (3, "8"), (4, "11"), (5, "5")] {
      _ = crush(yard.tester, pallet_id, strength)
    }

    expect yard.worker.get("/batches/1").json_at("held_by_batches") == "[2]"
  })
}

test "batches are listed newest first, a page at a time" {
  with_yard(yard => {
    expect yard.worker.get("/batches").int_at("items.size") == 0
    expect yard.worker.get("/batches/1").status() == 404
    for day in 10..13 { _ = post_batch(manager(), "2027-02-{day}") }
    _ = post_breakage(yard.worker, 2, blocks: 100)

    first = yard.worker.get("/batches?in_stock=true&limit=1")
    second = yard.worker.get("/batches?in_stock=true&after={first.text_at("next")}")
    expect first.int_at("items.0.id") == 3 and second.int_at("items.0.id") == 1
  })
}

test "a downgrade releases blocks at a strength that the tests reached, and changes no count" {
  with_yard(yard => {
    record_temperatures(12, 15, celsius: 20)
    for day in [10, 11] { _ = post_batch(manager(), "2027-02-{day}") }
    _ = crush(yard.tester, 2, "5")
    _ = post_breakage(yard.worker, 2, blocks: 4)
    before = yard.worker.get("/batches/2").json_at("blocks")

    expect set_grade(yard.tester, 2, light).status() == 403
    expect set_grade(manager(), 2, light).json_at("blocks") == before
    expect statuses() == "held ready"
    expect send(yard.worker, 2, 10).text_at("code") == "wrong_grade"
    expect send(yard.worker, 2, 10, grade: light).status() == 201

    _ = set_grade(manager(), 1, light)
    _ = set_grade(manager(), 2, standard)
    expect statuses() == "ready held"
  })
}

test "a downgrade can't raise a grade, or release what's too weak or untested" {
  with_yard(yard => {
    record_temperatures(12, 15, celsius: 20)
    _ = post_batch(manager(), "2027-02-10")
    expect set_grade(manager(), 1, heavy).text_at("code") == "not_a_lower_grade"
    expect set_grade(manager(), 1, 9).status() == 404
    expect set_grade(manager(), 9, light).status() == 404
    expect set_grade(manager(), 1, light).text_at("status") == "awaiting_test"

    _ = crush(yard.tester, 1, "3.59")
    expect statuses() == "held"
  })
}

test "a batch can't be sold as another grade that's just as strong, but may keep its own" {
  with_two_ready(_ => {
    as_strong = post_grade(manager(), "7N fair faced", "7.3").int_at("id")
    before = manager().get("/batches/1").body
    refused = set_grade(manager(), 1, as_strong)
    expect refused.status() == 409 and refused.text_at("code") == "not_a_lower_grade"

    kept = set_grade(manager(), 1, standard)
    expect kept.status() == 200 and kept.body == before
  })
}

test "the manager can remove a mistaken batch, until any of its blocks have gone" {
  with_yard(yard => {
    for day in [10, 11] { _ = post_batch(manager(), "2027-02-{day}") }
    _ = post_move(yard.worker, 1, to: "kiln")
    _ = crush(yard.tester, 2, "5")

    expect yard.tester.delete("/batches/1").status() == 403
    expect manager().delete("/batches/2").text_at("code") == "in_use"
    expect manager().delete("/batches/1").status() == 204
    expect manager().delete("/batches/1").status() == 404
    expect manager().get("/stock").int_at("blocks.made") == 100
  })
}

test "a held batch can't be removed while its day has a later one, even after a downgrade" {
  with_warm_yard(yard => {
    for (days_ago, blocks) in [(9, 88), (9, 880), (9, 88), (8, 88)] {
      make_batch(days_ago, pallets: [blocks])
    }

    for (pallet_id, strength) in [(1, "5.0"), (3, "8.0"), (4, "8.0")] {
      _ = crush(yard.tester, pallet_id, strength)
    }

    refused = manager().delete("/batches/2")
    expect refused.status() == 409 and refused.text_at("code") == "held"
    expect manager().delete("/batches/1").text_at("code") == "in_use"

    expect set_grade(manager(), 2, light).text_at("status") == "ready"
    expect manager().delete("/batches/2").text_at("code") == "held"

    _ = void_result(manager(), 1)
    expect manager().delete("/batches/2").status() == 204
  })
}

test "a held batch that's the last of its day can be removed, and is held when recorded again" {
  with_warm_yard(yard => {
    for _ in 0..2 { make_batch(days_ago: 9) }
    _ = crush(yard.tester, 1, "5.0")
    expect statuses() == "held held"
    expect manager().delete("/batches/2").status() == 204

    make_batch(days_ago: 9)
    expect statuses() == "held held"
  })
}

test "a held batch isn't its day's last if any later one is recorded, related or not" {
  with_warm_yard(yard => {
    for _ in 0..2 { make_batch(days_ago: 9) }
    make_batch(days_ago: 9, light, cement: 2)
    _ = crush(yard.tester, 1, "5.0")
    expect manager().delete("/batches/2").text_at("code") == "held"
    for id in [3, 2] { expect manager().delete("/batches/{id}").status() == 204 }
  })
}

// Only untested batches can be removed, so the results stay as they were.
test "no held batch is released by removing it and recording it again" (seed: u64) {
  set_time_limit(5m)
  var sent = History {}, redone = List<(quality.Goods, Text)>()
  with_yard(_ => {
    sent = history.record(seed)
    for goods in sent.batches {
      batch = goods.batch
      if manager().delete("/batches/{batch.id}").status() != 204 { continue }
      again =
        post_batch(manager(), "{batch.made_on}", batch.made_grade_id, batch.cement_delivery_id)
      redone.push((goods, manager().get("/batches/{again.int_at("id")}").text_at("status")))
    }
  })

  claim every (goods, status) in redone {
    if quality_rules.is_held(goods, sent.results) { status == "held" }
  }
}

test "a batch that's removed just as its sample fails can't take the result with it" {
  with_yard(yard => {
    for _ in 0..2 { _ = post_batch(manager(), "2027-02-10") }
    replies = simulate(only: [], () => {
      tasks.map_index(2, i => {
        if i == 0 { manager().delete("/batches/2") } else { crush(yard.tester, 2, "5") }
      })
    })

    is_removed = replies[0].status() == 204
    expect replies.map(reply => reply.status()) == if is_removed { [204, 404] } else { [409, 201] }
    expect statuses() == if is_removed { "curing" } else { "held held" }
  })
}

test "blocks that ship just as they're downgraded don't go as the old grade afterward" {
  with_yard(yard => {
    record_temperatures(11, 14, celsius: 20)
    _ = post_batch(manager(), "2027-02-10")
    _ = crush(yard.tester, 1, "8")
    replies = simulate(only: [], () => {
      tasks.map_index(2, i => {
        if i == 0 { send(yard.worker, 1, 10) } else { set_grade(manager(), 1, light) }
      })
    })

    shipped = if replies[0].status() == 201 { 10 } else { 0 }
    if shipped == 0 { expect replies[0].text_at("code") == "wrong_grade" }
    expect replies[1].int_at("blocks.shipped") == shipped
    expect manager().get("/stock").int_at("blocks.in_stock") == 99 - shipped
  })
}

test "only the manager scraps, and only all of a held batch's stock" {
  with_sixty_shipped(yard => {
    for (site, sound) in [(1, 50), (2, 10)] { _ = give_back(yard.worker, site, [Back { sound }]) }
    expect scrap_batch(manager(), 1, 88).text_at("code") == "not_held"

    enter_the_failure()
    for blocks in [87, 89, 100_001] {
      refused = scrap_batch(manager(), 1, blocks)
      expect refused.status() == 409 and refused.text_at("code") == "wrong_count"
    }

    expect scrap_batch(yard.worker, 1, 88).status() == 403
    expect scrap_batch(manager(), 9, 88).status() == 404

    scrapped = scrap_batch(manager(), 1, 88)
    expect scrapped.status() == 200 and scrapped.body == manager().get("/batches/1").body
    expect counts_of(1) == `{"made":88,"in_stock":0,"shipped":0,"tested":0,"broken":88}`
    expect scrap_batch(manager(), 1, 88).text_at("code") == "wrong_count"
    expect scrap_batch(manager(), 1, 0).status() == 400
  })
}

test "a recall ends with nothing held or in doubt, and every block counted" {
  with_sixty_shipped(yard => {
    enter_the_failure()
    _ = give_back(yard.worker, 2, [Back { sound: 10 }])
    _ = give_back(yard.worker, 1, [Back { sound: 25, broken: 5 }])
    _ = regrade_at(manager(), 1, light, [Kept { blocks: 20 }])
    expect held() == (149, 0)

    // Batch 2's failure goes on holding batch 1.
    expect scrap_batch(manager(), 2, 86).status() == 200
    expect held() == (63, 0)

    _ = set_grade(manager(), 1, light)
    expect held() == (0, 0) and in_doubt() == 0
    expect manager().get("/stock").json_at("blocks")
      == `{"made":176,"in_stock":63,"shipped":20,"tested":2,"broken":91}`
  })
}

test "blocks that come back just as their batch is scrapped aren't scrapped uncounted" {
  with_sixty_shipped(yard => {
    enter_the_failure()
    replies = simulate(only: [], () => {
      tasks.map_index(2, i => {
        if i == 0 {
          scrap_batch(manager(), 1, 28)
        } else {
          give_back(yard.worker, 2, [Back { sound: 10 }])
        }
      })
    })

    expect replies[1].status() == 201
    if replies[0].status() == 200 {
      expect counts_of(1) == `{"made":88,"in_stock":10,"shipped":50,"tested":0,"broken":28}`
    } else {
      expect replies[0].text_at("code") == "wrong_count"
      expect counts_of(1) == `{"made":88,"in_stock":38,"shipped":50,"tested":0,"broken":0}`
    }
  })
}
