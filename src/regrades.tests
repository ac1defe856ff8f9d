import keys
import tasks
import server/scenarios
import ./lookups { counts_of, held, in_doubt, lines_at }
import ./requests {
  Back, Kept, correct_result, crush, give_back, post_grade, regrade_at, send, set_grade,
  void_result,
}
import ./yard {
  enter_the_failure, heavy, light, manager, standard, test_keys, with_sixty_shipped, with_two_ready,
}

with scenarios, Keys, keys.KeyChecks = test_keys()

const twenty = Kept { blocks: 20 }

test "regraded blocks are judged at their new grade, and a later result can hold them again" {
  with_sixty_shipped(yard => {
    enter_the_failure()
    stock = manager().get("/stock").body
    expect regrade_at(manager(), 1, light, [twenty]).status() == 201
    expect lines_at(1) == ["30 of pallet 1 as grade 1, held", "20 of pallet 1 as grade 2, ready"]
    expect held() == (114, 40)
    expect manager().get("/stock").body == stock

    _ = crush(yard.tester, 2, "3.0")
    expect held().1 == 60
    expect manager().get("/holds").json_at("sites.0.held")
      == `[{"batch_id":1,"grade_id":1,"blocks":30,"held_by_batches":[2]},`
        + `{"batch_id":1,"grade_id":2,"blocks":20,"held_by_batches":[2]}]`

    expect give_back(yard.worker, 1, [Back { sound: 31 }]).text_at("code") == "not_at_site"
    expect give_back(yard.worker, 1, [Back { sound: 20, grade_id: light }]).status() == 201
    batch = manager().get("/batches/1")
    expect batch.int_at("blocks.in_stock") == 48
    expect batch.text_at("status") == "held" and batch.int_at("grade_id") == standard
  })
}

test "a site's blocks of two grades are each judged again as their result is voided and corrected" {
  with_two_ready(yard => {
    expect send(yard.worker, 1, 50).status() == 201
    expect regrade_at(manager(), 1, light, [twenty]).status() == 201
    expect void_result(manager(), 1).status() == 200
    expect in_doubt() == 50 and held().1 == 0

    corrected = correct_result(manager(), 1, "5.0").int_at("id")
    expect in_doubt() == 0
    expect lines_at(1) == ["30 of pallet 1 as grade 1, held", "20 of pallet 1 as grade 2, ready"]

    expect correct_result(manager(), corrected, "3.59").status() == 201
    expect held().1 == 50
  })
}

test "only the manager regrades, to no more than was made, and can undo it" {
  with_sixty_shipped(yard => {
    enter_the_failure()
    expect regrade_at(yard.tester, 1, light, [twenty]).status() == 403
    _ = post_grade(manager(), "7N fair faced", "7.3")
    for (grade, code) in [
      (heavy, "not_a_lower_grade"),
      (4, "not_a_lower_grade"),
      (1, "same_grade"),
    ] {
      refused = regrade_at(manager(), 1, grade, [twenty])
      expect refused.status() == 409 and refused.text_at("code") == code
    }

    down = regrade_at(manager(), 1, light, [twenty])
    expect down.body
      == `{"id":1,"site_id":1,"reason":"engineer's letter","to_grade_id":2,"recorded_at":"`
        + down.text_at("recorded_at")
        + `","recorded_by":1,"lines":[{"pallet_id":1,"grade_id":1,"blocks":20}]}`

    up = regrade_at(manager(), 1, standard, [Kept { ..twenty, grade_id: light }])
    expect lines_at(1) == ["50 of pallet 1 as grade 1, held"]

    _ = regrade_at(manager(), 2, light, [Kept { blocks: 1 }])
    expect yard.worker.get("/regrades?site_id=1").json_at("items") == "[{up.body},{down.body}]"
    expect yard.worker.get("/regrades").int_at("items.size") == 3
  })
}

test "a regrade is saved whole or not at all" {
  with_sixty_shipped(_ => {
    for lines in [List.filled(0, twenty), List.filled(101, twenty), [Kept { blocks: 0 }]] {
      expect regrade_at(manager(), 1, light, lines).status() == 400
    }

    expect regrade_at(manager(), 9, light, [twenty]).status() == 404
    expect regrade_at(manager(), 1, 9, [twenty]).status() == 404
    for unknown in [Kept { ..twenty, pallet_id: 9 }, Kept { ..twenty, grade_id: 9 }] {
      expect regrade_at(manager(), 1, light, [twenty, unknown]).status() == 404
    }

    for extra in [Kept { blocks: 31 }, Kept { blocks: 100_001 }, Kept { ..twenty, pallet_id: 2 }] {
      expect regrade_at(manager(), 1, light, [twenty, extra]).text_at("code") == "not_at_site"
    }

    expect manager().get("/regrades").json_at("items") == "[]"
    expect lines_at(1) == ["50 of pallet 1 as grade 1, ready"]
  })
}

test "a regrade clears no doubt, though testing blocks that came back can" {
  with_sixty_shipped(yard => {
    _ = send(yard.worker, 1, 28, site: 2)
    _ = void_result(manager(), 1)
    expect regrade_at(manager(), 2, light, [Kept { blocks: 10 }]).status() == 201
    expect in_doubt() == 88
    expect manager().get("/in-doubt").json_at("sites.1.lots")
      == `[{"batch_id":1,"grade_id":1,"blocks":28,"reason":"awaiting_test"},`
        + `{"batch_id":1,"grade_id":2,"blocks":10,"reason":"awaiting_test"}]`

    _ = give_back(yard.worker, 1, [Back { sound: 3 }])
    expect in_doubt() == 85
    _ = crush(yard.tester, 1, "8.0, 8.0, 8.0")
    expect in_doubt() == 0
  })
}

test "blocks that shipped as a weaker grade are held once they're regraded to one that failed" {
  with_sixty_shipped(yard => {
    enter_the_failure()
    _ = set_grade(manager(), 2, light)
    expect send(yard.worker, 2, 20, grade: light).status() == 201
    expect held() == (28, 60)

    line = Kept { pallet_id: 2, grade_id: light, blocks: 5 }
    expect regrade_at(manager(), 1, standard, [line]).status() == 201
    expect held() == (28, 65)
  })
}

test "a return and a regrade that race can't both have the same blocks" {
  with_sixty_shipped(yard => {
    replies = simulate(only: [], () => {
      tasks.map_index(3, i => {
        if i == 0 { return give_back(yard.worker, 2, [Back { sound: 10 }]) }
        regrade_at(manager(), 2, light, [Kept { blocks: 10 }])
      })
    })

    expect replies.map(reply => reply.status()).sorted() == [201, 409, 409]
    if replies[0].status() == 201 {
      expect lines_at(2).is_empty()
    } else {
      expect lines_at(2) == ["10 of pallet 1 as grade 2, ready"]
      expect counts_of(1) == `{"made":88,"in_stock":28,"shipped":60,"tested":0,"broken":0}`
    }
  })
}
