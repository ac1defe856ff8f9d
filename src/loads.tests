// Requests that are sent together, and that name several of the same pallets.
import json
import keys
import tasks
import server/scenarios { Reply, checkpoint }
import ./lookups { counts_of }
import ./requests {
  Back, Kept, Sent, crush, give_back, post_move, regrade_at, scrap_batch, send, send_load,
}
import ./yard { light, make_batch, manager, test_keys, with_warm_yard }

with scenarios, Keys, keys.KeyChecks = test_keys()

// Pallets 1 to 10 are ready, with 88 blocks each.
fn with_ten_pallets(scene: fn()) {
  with_warm_yard(yard => {
    make_batch(days_ago: 8, pallets: [88; 11])
    _ = crush(yard.tester, 11, "8.0")
    scene()
  })
}

// A deadlock stalls its requests for a second of real time, which a scene's clock doesn't count.
fn send_together(count: Size, send: fn(Int) -> Reply) -> List<Reply> {
  since = checkpoint()
  replies = tasks.map_index(count, i => send(i))
  expect not since.was_logged("deadlock")
  replies
}

test "ten loads that each start at another pallet all go at once, and all come back" {
  orders = List.filled_by(10, first => List.filled_by(10, i => (first + i) % 10 + 1))
  loads = orders.map(ids => ids.map(pallet_id => Sent { pallet_id, blocks: 2 }))
  backs = orders.map(ids => ids.map(pallet_id => Back { pallet_id, sound: 1 }))
  with_ten_pallets(() => {
    for i, reply in send_together(10, i => send_load(manager(), 1, loads[i])) {
      expect reply.status() == 201 and reply.json_at("lines") == json.encode(loads[i])
      expect manager().get("/shipments").contains(reply.body)
    }

    for i, reply in send_together(10, i => give_back(manager(), 1, backs[i])) {
      expect reply.status() == 201 and reply.json_at("lines") == json.encode(backs[i])
      expect manager().get("/returns").contains(reply.body)
    }

    for id in 1..=10 {
      expect counts_of(id) == `{"made":88,"in_stock":78,"shipped":10,"tested":0,"broken":0}`
    }
  })
}

// Batch n has pallets 3n - 2 to 3n. Batch 1 is unused and batch 2 has shipped, and both are ready.
// Batch 3 has shipped, and is held.
fn with_three_batches(scene: fn()) {
  with_warm_yard(_ => {
    for days_ago in [9, 8, 7] { make_batch(days_ago, pallets: [88; 3]) }
    for pallet_id in [6, 9] { _ = crush(manager(), pallet_id, "8.0") }
    lines = List.filled_by(6, i => Sent { pallet_id: 4 + i, blocks: 20 })
    expect send_load(manager(), 1, lines).status() == 201
    _ = crush(manager(), 9, "5.0")

    // Postgres now stores this pallet after the others.
    _ = post_move(manager(), 1, to: "gate")
    scene()
  })
}

// Each kind of request that names or changes several pallets, and the batch that it's about.
table Kind       | batch: Int {
  ship_unused    | 1
  remove         | 1
  ship           | 2
  take_back      | 2
  regrade        | 2
  take_back_held | 3
  scrap          | 3
}

type Turn = Int where 0 <= it <= 2
data Request { kind: Kind, first: Turn, is_reversed: Bool }

fn Request.send(self) -> Reply {
  var ids = List.filled_by(3, i => 3 * @kind.batch - 2 + (@first + i) % 3)
  if @is_reversed { ids.reverse() }
  match @kind {
    :ship | :ship_unused =>
      send_load(manager(), 1, ids.map(pallet_id => Sent { pallet_id, blocks: 1 }))
    :take_back | :take_back_held => {
      give_back(manager(), 1, ids.map(pallet_id => Back { pallet_id, broken: 1 }))
    }
    :regrade => regrade_at(manager(), 1, light, ids.map(pallet_id => Kept { pallet_id, blocks: 1 }))
    :scrap => scrap_batch(manager(), 3, 3 * 68 - 2)
    :remove => manager().delete("/batches/1")
  }
}

test "no requests stall each other, in whatever order they have their pallets" (
  requests: [Request; 8],
) {
  set_time_limit(5m)
  with_three_batches(() => {
    replies = send_together(requests.size, i => requests[i].send())

    // A batch is scrapped or removed once, and either shipped or removed.
    is_removed = replies.any(reply => reply.status() == 204)
    for i, reply in replies {
      expect match requests[i].kind {
        :ship_unused => reply.status() == if is_removed { 404 } else { 201 }
        :remove => if is_removed {
          reply.status() is 204 | 404
        } else {
          reply.text_at("code") == "in_use"
        }
        :scrap => reply.status() == 200 or reply.text_at("code") == "wrong_count"
        :ship | :take_back | :take_back_held | :regrade => reply.status() == 201
      }
    }
  })
}
