import keys
import tasks
import server/scenarios { anonymous }
import ./lookups { counts_of, held, in_doubt, lines_at }
import ./requests { Back, crush, give_back, post_move, send, set_grade, void_result }
import ./yard { enter_the_failure, light, manager, test_keys, with_sixty_shipped }

with scenarios, Keys, keys.KeyChecks = test_keys()

test "sound blocks go back into stock, and can ship again" {
  with_sixty_shipped(yard => {
    shipments = yard.worker.get("/shipments?site_id=1").body
    returned = give_back(yard.worker, 1, [Back { sound: 12, broken: 3 }])
    expect returned.status() == 201
    expect returned.body
      == `{"id":1,"site_id":1,"reason":"recall","recorded_at":"`
        + returned.text_at("recorded_at")
        + `","recorded_by":2,"lines":[{"pallet_id":1,"grade_id":1,"sound":12,"broken":3}]}`

    expect counts_of(1) == `{"made":88,"in_stock":40,"shipped":45,"tested":0,"broken":3}`
    expect lines_at(1) == ["35 of pallet 1 as grade 1, ready"]
    expect yard.worker.get("/shipments?site_id=1").body == shipments

    expect send(yard.worker, 1, 40, site: 2).status() == 201
    expect lines_at(2) == ["50 of pallet 1 as grade 1, ready"]
  })
}

test "a return of more than the site has is refused, and saves nothing" {
  with_sixty_shipped(yard => {
    stock = yard.worker.get("/stock").body
    too_many: List<List<Back>> = [
      [Back { sound: 6, broken: 5 }],
      [Back { sound: 6 }, Back { sound: 6 }],
      [Back { sound: 1, grade_id: 2 }],
      [Back { sound: 1 }, Back { sound: 1, pallet_id: 2 }],
      [Back { sound: Int.max_value(), broken: Int.max_value() }, Back { sound: 2 }],
    ]

    for lines in too_many {
      refused = give_back(yard.worker, 2, lines)
      expect refused.status() == 409 and refused.text_at("code") == "not_at_site"
    }

    expect yard.worker.get("/stock").body == stock
    expect yard.worker.get("/returns").json_at("items") == "[]"
    expect lines_at(2) == ["10 of pallet 1 as grade 1, ready"]

    expect give_back(yard.worker, 2, [Back { sound: 6 }, Back { broken: 4 }]).status() == 201
    expect lines_at(2).is_empty()
  })
}

test "a return needs a reason, and 1 to 100 lines of blocks that are known" {
  with_sixty_shipped(yard => {
    one = Back { sound: 1 }
    expect give_back(anonymous(), 1, [one]).status() == 401
    for lines in [List.filled(0, one), List.filled(101, one)] {
      expect give_back(yard.worker, 1, lines).status() == 400
    }

    for line in [Back {}, Back { sound: -1, broken: 2 }, Back { sound: 2, broken: -1 }] {
      expect give_back(yard.worker, 1, [line]).status() == 400
    }

    for reason in ["", " recall", "a".repeat(101)[..]] {
      expect give_back(yard.worker, 1, [one], reason).status() == 400
    }

    expect give_back(yard.worker, 9, [one]).status() == 404
    expect give_back(yard.worker, 1, [one, Back { ..one, pallet_id: 9 }]).status() == 404
    expect give_back(yard.worker, 1, [one, Back { ..one, grade_id: 9 }]).status() == 404
    expect lines_at(1) == ["50 of pallet 1 as grade 1, ready"]
  })
}

// The pallet has shipped enough for both, so only what the site has can stop the second.
test "no block comes back twice, even if two returns race" {
  with_sixty_shipped(yard => {
    replies = simulate(only: [], () => {
      tasks.map_index(2, _ => give_back(yard.worker, 2, [Back { sound: 10 }]))
    })

    expect replies.map(reply => reply.status()).sorted() == [201, 409]
    expect yard.worker.get("/returns").int_at("items.size") == 1
    expect counts_of(1) == `{"made":88,"in_stock":38,"shipped":50,"tested":0,"broken":0}`
  })
}

test "a retry doesn't return blocks twice, even if a reply is lost" {
  with_sixty_shipped(yard => {
    worker = yard.worker.with_header("idempotency-key", "k")
    _ = simulate(only: [:lost_reply], () => give_back(worker, 1, [Back { sound: 10 }]))
    expect give_back(worker, 1, [Back { sound: 10 }]).status() == 201
    expect lines_at(1) == ["40 of pallet 1 as grade 1, ready"]
  })
}

test "a batch that has shipped can't be removed, even once all of it is back" {
  with_sixty_shipped(yard => {
    for (site, sound) in [(1, 50), (2, 10)] {
      expect give_back(yard.worker, site, [Back { sound }]).status() == 201
    }

    expect yard.worker.get("/sites/1/blocks").body == `{"blocks":0,"lines":[]}`
    expect counts_of(1) == `{"made":88,"in_stock":88,"shipped":0,"tested":0,"broken":0}`
    refused = manager().delete("/batches/1")
    expect refused.status() == 409 and refused.text_at("code") == "in_use"
  })
}

test "held blocks that come back are held in the yard, and no longer at their site" {
  with_sixty_shipped(yard => {
    enter_the_failure()
    expect held() == (114, 60)

    _ = give_back(yard.worker, 2, [Back { sound: 10 }])
    expect held() == (124, 50)
    sites = manager().get("/holds")
    expect sites.int_at("sites.size") == 1 and sites.int_at("sites.0.id") == 1

    _ = give_back(yard.worker, 1, [Back { sound: 25, broken: 5 }])
    expect held() == (149, 20)
    expect manager().get("/holds?failed_batch=2").int_at("at_sites") == 20
    expect send(yard.worker, 1, 1).text_at("code") == "held"
  })
}

test "sound blocks take their batch's present grade" {
  with_sixty_shipped(yard => {
    enter_the_failure()
    _ = set_grade(manager(), 1, light)
    expect give_back(yard.worker, 1, [Back { sound: 50 }]).status() == 201
    expect counts_of(1) == `{"made":88,"in_stock":78,"shipped":10,"tested":0,"broken":0}`
    expect held() == (86, 10)

    expect send(yard.worker, 1, 78).text_at("code") == "wrong_grade"
    expect send(yard.worker, 1, 78, grade: light).status() == 201
  })
}

test "blocks in doubt can come back to an empty pallet, and be moved and tested there" {
  with_sixty_shipped(yard => {
    _ = post_move(yard.worker, 1, to: "gate")
    _ = send(yard.worker, 1, 28, site: 2)
    _ = void_result(manager(), 1)
    expect in_doubt() == 88

    _ = give_back(yard.worker, 1, [Back { sound: 3 }])
    expect in_doubt() == 85
    _ = give_back(yard.worker, 2, [Back { broken: 38 }])
    expect manager().get("/in-doubt").int_at("sites.size") == 1

    expect yard.worker.get("/pallets?location=gate&in_stock=true").int_at("items.size") == 1
    expect post_move(yard.worker, 1, to: "lab").status() == 200
    expect crush(yard.tester, 1, "8.0, 8.0, 8.0").status() == 201
    expect in_doubt() == 0
  })
}

test "returns are listed as they were sent, newest first" {
  with_sixty_shipped(yard => {
    first = give_back(yard.worker, 1, [Back { sound: 2 }, Back { broken: 1 }], "refused load").body
    second = give_back(yard.tester, 2, [Back { sound: 3 }]).body
    third = give_back(manager(), 1, [Back { broken: 4 }]).body
    expect yard.worker.get("/returns").json_at("items") == "[{third},{second},{first}]"

    page = yard.worker.get("/returns?site_id=1&limit=1")
    expect page.json_at("items") == "[{third}]"
    expect yard.worker.get("/returns?site_id=1&after={page.text_at("next")}").json_at("items")
      == "[{first}]"
  })
}
