import keys
import tasks
import server/scenarios { Reply, anonymous, move_clock }
import ./lookups { counts_of, held, in_doubt, lines_at }
import ./requests {
  Back, Kept, Sent, correct_shipment, give_back, regrade_at, send_load, set_grade, void_result,
}
import ./yard {
  Yard, add_person, enter_the_failure, light, manager, open_site, standard, test_keys,
  with_sixty_shipped,
}

with scenarios, Keys, keys.KeyChecks = test_keys()

// Site 3 has been sent nothing.
fn with_three_sites(scene: fn(Yard)) {
  with_sixty_shipped(yard => {
    open_site("Dock")
    scene(yard)
  })
}

data Listed is Json { id: Int, blocks: Int }

// Each site in a report, and how many blocks it has there.
fn sites_in(path: Str) -> List<(Int, Int)> {
  json.decode<List<Listed>>(manager().get(path).json_at("sites"))
    .map(site => (site.id, site.blocks))
}

// The site that each of a shipment's corrections is from, and the one that it's to.
fn moves(shipment: Reply) -> List<(Int, Int)> {
  json.decode<List<shipments.SiteCorrection>>(shipment.json_at("corrections"))
    .map(each => { (each.from_site_id, each.to_site_id) })
}

test "a corrected shipment counts as sent to its new site, and keeps its time and its place" {
  with_three_sites(yard => {
    before = yard.worker.get("/shipments")
    move_clock(1h)
    corrected = correct_shipment(add_person("meg", :manager), 2, site: 2, "booked to the wrong job")
    expect corrected.status() == 200
    expect corrected.body
      == `{"id":2,"site_id":2,"shipped_at":`
        + before.json_at("items.1.shipped_at")
        + `,"lines":[{"pallet_id":1,"grade_id":1,"blocks":20}],"corrections":[`
        + `{"from_site_id":1,"to_site_id":2,"reason":"booked to the wrong job","recorded_at":`
        + corrected.json_at("corrections.0.recorded_at")
        + `,"recorded_by":4}]}`
    expect corrected.text_at("corrections.0.recorded_at").starts_with("2027-03-01T10:")

    for site in [1, 2] {
      expect lines_at(site) == ["30 of pallet 1 as grade 1, ready"]
    }

    expect counts_of(1) == `{"made":88,"in_stock":28,"shipped":60,"tested":0,"broken":0}`

    (third, first) = (before.json_at("items.0"), before.json_at("items.2"))
    expect yard.worker.get("/shipments").json_at("items") == "[{third},{corrected.body},{first}]"
    expect yard.worker.get("/shipments?site_id=2").json_at("items") == "[{third},{corrected.body}]"
    expect yard.worker.get("/shipments?site_id=1").json_at("items")
      == `[{"id":1,"site_id":1,"shipped_at":`
        + before.json_at("items.2.shipped_at")
        + `,"lines":[{"pallet_id":1,"grade_id":1,"blocks":30}]}]`
  })
}

test "the report of holds follows a correction" {
  with_three_sites(_ => {
    enter_the_failure()
    expect correct_shipment(manager(), 3, site: 3).status() == 200
    expect held() == (114, 60)
    for path in ["/holds", "/holds?failed_batch=2"] { expect sites_in(path) == [(1, 50), (3, 10)] }
  })
}

test "the report of doubts follows a correction, however old the shipment is" {
  with_three_sites(_ => {
    _ = void_result(manager(), 1)
    move_clock(24h * 400)
    expect correct_shipment(manager(), 1, site: 3).status() == 200
    expect in_doubt() == 60
    expect sites_in("/in-doubt") == [(1, 20), (2, 10), (3, 30)]

    doubts = manager().get("/in-doubt")
    for i in 0..3 {
      expect doubts.text_at("sites.{i}.lots.0.reason") == "awaiting_test"
    }
  })
}

test "corrected blocks keep the grade that they were shipped as" {
  with_three_sites(_ => {
    enter_the_failure()
    _ = set_grade(manager(), 1, light)
    expect correct_shipment(manager(), 1, site: 3).status() == 200
    expect lines_at(3) == ["30 of pallet 1 as grade 1, held"]

    batch = manager().get("/batches/1")
    expect batch.text_at("status") == "ready" and batch.int_at("grade_id") == light
  })
}

test "all of a shipment's lines move, and can be moved back" {
  with_three_sites(yard => {
    _ = send_load(yard.worker, 1, [Sent { blocks: 5 }, Sent { pallet_id: 2, blocks: 7 }])
    expect correct_shipment(manager(), 4, site: 3).status() == 200
    expect lines_at(3) == ["5 of pallet 1 as grade 1, ready", "7 of pallet 2 as grade 1, ready"]
    expect lines_at(1) == ["50 of pallet 1 as grade 1, ready"]

    back = correct_shipment(manager(), 4, site: 1)
    expect yard.worker.get("/sites/1/blocks").int_at("blocks") == 62
    expect yard.worker.get("/sites/3/blocks").body == `{"blocks":0,"lines":[]}`
    expect moves(back) == [(1, 3), (3, 1)]
    expect yard.worker.get("/shipments").json_at("items.0") == back.body
  })
}

test "a correction needs the manager, a shipment, another site and a reason" {
  with_three_sites(yard => {
    before = manager().get("/shipments").body
    expect correct_shipment(anonymous(), 1, site: 2).status() == 401
    expect correct_shipment(yard.worker, 1, site: 2).status() == 403
    expect correct_shipment(yard.tester, 1, site: 2).status() == 403

    same = correct_shipment(manager(), 1, site: 1)
    expect same.status() == 409 and same.text_at("code") == "same_site"
    expect correct_shipment(manager(), 1, site: 99).status() == 404
    expect correct_shipment(manager(), 99, site: 2).status() == 404
    for reason in ["", " wrong job", "a".repeat(101)[..]] {
      expect correct_shipment(manager(), 1, site: 2, reason).status() == 400
    }

    expect manager().get("/shipments").body == before
  })
}

test "blocks that have come back can't be moved to another site, and come back again" {
  with_three_sites(yard => {
    _ = give_back(yard.worker, 1, [Back { sound: 20, broken: 1 }])
    before = manager().get("/shipments").body
    refused = correct_shipment(manager(), 1, site: 3)
    expect refused.status() == 409 and refused.text_at("code") == "not_at_site"
    expect manager().get("/shipments").body == before

    // What came back could all have been from shipment 1.
    expect correct_shipment(manager(), 2, site: 3).status() == 200
    expect lines_at(1) == ["9 of pallet 1 as grade 1, ready"]
    expect give_back(yard.worker, 1, [Back { sound: 10 }]).text_at("code") == "not_at_site"

    expect give_back(yard.worker, 3, [Back { sound: 20 }]).status() == 201
    expect correct_shipment(manager(), 2, site: 1).text_at("code") == "not_at_site"
    expect correct_shipment(manager(), 2, site: 3).text_at("code") == "same_site"
  })
}

test "the old site needs what a shipment's lines of one pallet add up to" {
  with_three_sites(yard => {
    line = Sent { pallet_id: 2, blocks: 5 }
    _ = send_load(yard.worker, 3, [line, line])
    _ = give_back(yard.worker, 3, [Back { pallet_id: 2, sound: 1 }])
    expect correct_shipment(manager(), 4, site: 1).text_at("code") == "not_at_site"
  })
}

test "a load that was regraded at the wrong site can be corrected once that's undone" {
  with_three_sites(_ => {
    enter_the_failure()
    _ = regrade_at(manager(), 2, light, [Kept { blocks: 4 }])
    expect correct_shipment(manager(), 3, site: 3).text_at("code") == "not_at_site"

    _ = regrade_at(manager(), 2, standard, [Kept { grade_id: light, blocks: 4 }])
    expect correct_shipment(manager(), 3, site: 3).status() == 200
    expect lines_at(2).is_empty()

    expect regrade_at(manager(), 3, light, [Kept { blocks: 4 }]).status() == 201
    expect lines_at(3) == ["6 of pallet 1 as grade 1, held", "4 of pallet 1 as grade 2, ready"]
  })
}

test "a correction and a return or a regrade that race can't both have the same blocks" {
  is_return = each(true, false)
  with_three_sites(yard => {
    replies = simulate(only: [], () => {
      tasks.map_index(2, i => {
        if i == 0 { return correct_shipment(manager(), 3, site: 3) }
        if is_return { return give_back(yard.worker, 2, [Back { sound: 10 }]) }
        regrade_at(manager(), 2, light, [Kept { blocks: 10 }])
      })
    })

    if replies[0].status() == 200 {
      expect replies[1].text_at("code") == "not_at_site"
      expect lines_at(2).is_empty() and lines_at(3) == ["10 of pallet 1 as grade 1, ready"]
    } else {
      expect replies[0].text_at("code") == "not_at_site" and replies[1].status() == 201
      expect lines_at(3).is_empty()
    }
  })
}

test "two corrections that race can't both have the last of a site's blocks" {
  with_three_sites(yard => {
    _ = give_back(yard.worker, 1, [Back { sound: 20 }])
    statuses = simulate(only: [], () => {
      tasks.map_index(2, i => correct_shipment(manager(), 1 + i, site: 2 + i).status())
    })

    expect statuses.sorted() == [200, 409]
    expect yard.worker.get("/sites/1/blocks").int_at("blocks")
      == if statuses[0] == 200 { 0 } else { 10 }
  })
}

test "corrections of one shipment that race are recorded one after the other" {
  with_three_sites(_ => {
    replies =
      simulate(only: [], () => tasks.map_index(2, i => correct_shipment(manager(), 1, site: 2 + i)))
    [first, last] = replies.sorted_by(reply => reply.int_at("corrections.size")) else panic("two")
    (via, end) = (first.int_at("site_id"), last.int_at("site_id"))
    expect moves(last) == [(1, via), (via, end)]
    expect manager().get("/shipments").json_at("items.2") == last.body
  })
}

test "a retry doesn't correct a shipment twice, even if a reply is lost" {
  with_three_sites(_ => {
    keyed = manager().with_header("idempotency-key", "k")
    _ = simulate(only: [:lost_reply], () => correct_shipment(keyed, 1, site: 2))
    expect moves(correct_shipment(keyed, 1, site: 2)) == [(1, 2)]

    // Nor does a late one undo the next correction.
    expect correct_shipment(manager(), 1, site: 3).status() == 200
    expect moves(correct_shipment(keyed, 1, site: 2)) == [(1, 2)]
    expect lines_at(3) == ["30 of pallet 1 as grade 1, ready"]
  })
}
