import keys
import tasks
import server/scenarios
import ./requests { Sent, crush, post_batch, send, send_load }
import ./yard {
  Yard, heavy, light, make_batch, manager, record_temperatures, test_keys, with_two_ready,
  with_yard,
}

with scenarios, Keys, keys.KeyChecks = test_keys()

// Pallet 1 is ready, with 99 blocks left. Pallet 2 has cured, but no test covers it.
fn with_stock(scene: fn(Yard)) {
  with_yard(yard => {
    record_temperatures(12, 15, celsius: 20)
    for day in [10, 11] { _ = post_batch(manager(), "2027-02-{day}") }
    _ = crush(yard.tester, 1, "8")
    scene(yard)
  })
}

fn shipped(yard: Yard) -> Int { yard.worker.get("/batches/1").int_at("blocks.shipped") }

test "blocks ship only when they're cured, covered and not held" {
  with_stock(yard => {
    expect send(yard.worker, 2, 10).text_at("code") == "awaiting_test"

    _ = post_batch(manager(), "2027-02-12")
    _ = crush(yard.tester, 3, "8")
    expect send(yard.worker, 3, 10).text_at("code") == "curing"
    expect send(yard.worker, 2, 10).status() == 201

    _ = crush(yard.tester, 3, "6")
    expect send(yard.worker, 2, 10).text_at("code") == "held"
    expect send(yard.worker, 1, 10).status() == 201
  })
}

test "a shipment needs a site, the right grade and enough blocks" {
  with_stock(yard => {
    expect send(yard.worker, 1, 10, site: 3).status() == 404
    expect send(yard.worker, 1, 10, grade: heavy).text_at("code") == "wrong_grade"
    expect send(yard.worker, 1, 100).text_at("code") == "too_few_blocks"
    expect send(yard.worker, 1, 0).status() == 400
    expect shipped(yard) == 0
  })
}

fn sixty_and(pallet_id: Int, blocks: Int) -> List<Sent> {
  [Sent { blocks: 60 }, Sent { pallet_id, blocks }]
}

test "a shipment goes whole or not at all" {
  with_stock(yard => {
    expect send_load(yard.worker, 1, sixty_and(2, 1)).text_at("code") == "awaiting_test"
    expect send_load(yard.worker, 1, sixty_and(1, 40)).text_at("code") == "too_few_blocks"
    expect shipped(yard) == 0

    sent = send_load(yard.worker, 1, sixty_and(1, 39))
    expect shipped(yard) == 99
    expect yard.worker.get("/shipments?site_id=1").json_at("items") == "[{sent.body}]"
    expect yard.worker.get("/shipments?site_id=2").int_at("items.size") == 0
  })
}

test "of a shipment's lines that are refused for a like reason, the first gives the answer" {
  with_two_ready(yard => {
    make_batch(days_ago: 1)
    (too_many, unknown) = (Sent { blocks: 89 }, Sent { pallet_id: 99, blocks: 1 })
    (wet, weaker) = (Sent { pallet_id: 3, blocks: 1 }, Sent { grade_id: light, blocks: 1 })
    for (lines, code) in [
      ([too_many, unknown], "too_few_blocks"),
      ([wet, weaker], "curing"),
      ([weaker, wet], "wrong_grade"),
    ] {
      refused = send_load(yard.worker, 1, lines)
      expect refused.status() == 409 and refused.text_at("code") == code
    }

    expect send_load(yard.worker, 1, [unknown, too_many]).status() == 404
    expect manager().get("/stock").int_at("blocks.shipped") == 0
    expect manager().get("/shipments").json_at("items") == "[]"
  })
}

test "two lorries can't be loaded with the same blocks" {
  with_stock(yard => {
    expect tasks.map_index(2, _ => send(yard.worker, 1, 60).status()).sorted() == [201, 409]
    expect shipped(yard) == 60
  })
}

test "a retry doesn't ship twice, even if a reply is lost" {
  with_stock(yard => {
    worker = yard.worker.with_header("idempotency-key", "k")
    _ = simulate(only: [:lost_reply], () => send(worker, 1, 10))
    expect send(worker, 1, 10).status() == 201
    expect shipped(yard) == 10
  })
}
