import keys
import tasks
import server/scenarios { anonymous, move_clock }
import ./lookups { counts_of, held, statuses }
import ./requests { correct_result, crush, post_batch, send, void_result }
import ./yard { Yard, add_person, make_batch, manager, test_keys, with_warm_yard, with_yard }

with scenarios, Keys, keys.KeyChecks = test_keys()

test "a test passes only if every sample reaches the grade, and it uses up its blocks" {
  with_yard(yard => {
    _ = post_batch(manager(), "2027-02-20", pallets: [6])
    expect crush(yard.worker, 1, "7").status() == 403
    expect crush(yard.tester, 1, "7.3, 9.5").json_at("passed") == "true"
    expect crush(yard.tester, 1, "20, 7.29, 20").json_at("passed") == "false"
    expect crush(yard.tester, 1, "8, 8").text_at("code") == "too_few_blocks"
    expect crush(yard.tester, 1, "").status() == 400
    expect crush(yard.tester, 2, "8").status() == 404
    expect yard.worker.get("/pallets").int_at("items.0.blocks.tested") == 5

    failed = yard.worker.get("/tests?passed=false&batch_id=1")
    expect failed.int_at("items.size") == 1 and failed.int_at("items.0.tested_by") == 3
    expect failed.json_at("items.0.strengths_mpa") == "[20.00,7.29,20.00]"
  })
}

test "only the manager voids a test, and its blocks stay gone" {
  with_yard(yard => {
    _ = post_batch(manager(), "2027-02-20")
    _ = crush(yard.tester, 1, "0.8")
    expect void_result(yard.tester, 1).status() == 403
    expect void_result(manager(), 1, "mistyped").text_at("void_reason") == "mistyped"
    expect void_result(manager(), 1).text_at("code") == "void"
    expect void_result(manager(), 2).status() == 404
    expect yard.worker.get("/pallets").int_at("items.0.blocks.in_stock") == 99
  })
}

test "a mistyped pass can be corrected once its batch has no stock, and its blocks are recalled" {
  with_warm_yard(yard => {
    for days_ago in [9, 8, 7] { make_batch(days_ago) }
    for (pallet_id, strength) in [(2, "51"), (3, "8.0")] {
      _ = crush(yard.tester, pallet_id, strength)
    }

    for (pallet_id, blocks) in [(2, 87), (1, 50)] {
      expect send(yard.worker, pallet_id, blocks).status() == 201
    }

    expect void_result(manager(), 1, "mistyped").status() == 200
    corrected = correct_result(manager(), 1, "5.1", "lab sheet")
    expect corrected.status() == 201
    expect corrected.int_at("pallet_id") == 2 and corrected.int_at("corrects") == 1
    expect corrected.json_at("passed") == "false"

    mistyped = yard.worker.get("/tests?batch_id=2&passed=true")
    expect mistyped.json_at("items.0.strengths_mpa") == "[51.00]"
    expect mistyped.text_at("items.0.void_reason") == "mistyped"
    expect manager().get("/holds").json_at("batch_ids") == "[1,2]" and held() == (38, 137)
    expect counts_of(2) == `{"made":88,"in_stock":0,"shipped":87,"tested":1,"broken":0}`
  })
}

// Test 1 crushed three of batch 1's 88 blocks.
fn with_mistyped_result(scene: fn(Yard)) {
  with_warm_yard(yard => {
    make_batch(days_ago: 8)
    expect crush(yard.tester, 1, "81, 8.0, 8.0").status() == 201
    scene(yard)
  })
}

const three_tested = `{"made":88,"in_stock":85,"shipped":0,"tested":3,"broken":0}`

test "a correction takes no blocks, and can itself be corrected" {
  with_mistyped_result(yard => {
    expect correct_result(manager(), 1, "6.1, 8.0, 8.0").status() == 201
    expect yard.worker.get("/tests").text_at("items.1.void_reason") == "mistyped"
    expect statuses() == "held" and counts_of(1) == three_tested

    expect correct_result(manager(), 2, "8.1, 8.0, 8.0").int_at("corrects") == 2
    expect statuses() == "ready" and counts_of(1) == three_tested
    expect send(yard.worker, 1, 85).status() == 201
  })
}

test "a correction is the manager's own test, and only it shows what it corrects" {
  with_mistyped_result(yard => {
    first = yard.worker.get("/tests").json_at("items.0")
    expect not first.contains("corrects")

    move_clock(1h)
    corrected = correct_result(add_person("meg", :manager), 1, "8.1, 8, 8", "lab sheet")
    expect corrected.body
      == `{"id":2,"batch_id":1,"pallet_id":1,"strengths_mpa":[8.10,8.00,8.00],"passed":true,`
        + `"tested_by":4,"tested_at":`
        + corrected.json_at("tested_at")
        + `,"corrects":1}`
    expect corrected.text_at("tested_at").starts_with("2027-03-01T10:")

    voided = first.replace("}", `,"void_reason":"lab sheet"}`)
    expect yard.worker.get("/tests").json_at("items") == "[{corrected.body},{voided}]"

    expect void_result(manager(), 2, "faulty press").int_at("corrects") == 1
    expect statuses() == "awaiting_test" and counts_of(1) == three_tested
    expect correct_result(manager(), 1, "8, 8, 8").text_at("code") == "corrected"
  })
}

test "a correction needs the manager, a test, as many strengths and a reason" {
  with_mistyped_result(yard => {
    before = manager().get("/tests").body
    expect correct_result(anonymous(), 1, "8.1, 8, 8").status() == 401
    for client in [yard.worker, yard.tester] {
      expect correct_result(client, 1, "8.1, 8, 8").status() == 403
    }

    for strengths in ["8.1, 8", "8.1, 8, 8, 8"] {
      refused = correct_result(manager(), 1, strengths)
      expect refused.status() == 409 and refused.text_at("code") == "wrong_count"
    }

    for strengths in ["", "501, 8, 8"] {
      expect correct_result(manager(), 1, strengths).status() == 400
    }

    for reason in ["", " mistyped", "a".repeat(101)[..]] {
      expect correct_result(manager(), 1, "8.1, 8, 8", reason).status() == 400
    }

    expect correct_result(manager(), 99, "8.1, 8, 8").status() == 404
    expect manager().get("/tests").body == before
  })
}

// A test that's already void isn't written again, so then the corrections share no row.
test "of corrections that race, just one is saved" {
  is_void = each(false, true)
  with_mistyped_result(_ => {
    if is_void { _ = void_result(manager(), 1, "mistyped") }
    replies = simulate(only: [], () => {
      tasks.map_index(6, i => correct_result(manager(), 1, "8.{i}, 8, 8"))
    })

    expect replies.count(reply => reply.status() == 201) == 1
    expect replies.all(reply => reply.status() == 201 or reply.text_at("code") == "corrected")
    for strengths in ["8.1, 8, 8", "8.1"] {
      refused = correct_result(manager(), 1, strengths)
      expect refused.status() == 409 and refused.text_at("code") == "corrected"
    }

    expect manager().get("/tests").int_at("items.size") == 2 and counts_of(1) == three_tested
  })
}

test "a test that's voided just as it's corrected keeps the first reason" {
  with_mistyped_result(_ => {
    replies = simulate(only: [], () => {
      tasks.map_index(2, i => {
        if i == 0 {
          return correct_result(manager(), 1, "6.1, 8, 8", "lab sheet")
        }

        void_result(manager(), 1, "mistyped")
      })
    })

    is_voided_first = replies[1].status() == 200
    expect replies[0].status() == 201
    expect is_voided_first or replies[1].text_at("code") == "void"
    expect manager().get("/tests").text_at("items.1.void_reason")
      == if is_voided_first { "mistyped" } else { "lab sheet" }
    expect statuses() == "held"
  })
}

test "a retry gets its first correction, even if a reply is lost" {
  with_mistyped_result(_ => {
    keyed = manager().with_header("idempotency-key", "k")
    _ = simulate(only: [:lost_reply], () => correct_result(keyed, 1, "8.1, 8, 8"))
    expect correct_result(keyed, 1, "8.1, 8, 8").int_at("corrects") == 1
    expect manager().get("/tests").int_at("items.size") == 2
  })
}
