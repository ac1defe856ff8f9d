// Requests that are sent together, and that name several of the same pallets.
import json
import keys
import tasks
import server/scenarios { Reply, checkpoint }
import ./recall { Back, counts_of, give_back }
import ./shipments { Line }
import ./yard { crush, make_batch, manager, test_keys, with_warm_yard }

with scenarios, Keys, keys.KeyChecks = test_keys()

// Pallets 1 to 10 are ready, with 88 blocks each.
fn with_ten_pallets(scene: fn()) {
  with_warm_yard(yard => {
    make_batch(days_ago: 8, pallets: [88; 11])
    _ = crush(yard.tester, 11, "8.0")
    scene()
  })
}

fn ship(lines: [Line]) -> Reply {
  manager().post("/shipments", json.object().put("site_id", 1).put("lines", lines).finish())
}

// A deadlock stalls its requests for a second of real time, which a scene's clock doesn't count.
fn send_together(count: Size, send: fn(Int) -> Reply) -> List<Reply> {
  since = checkpoint()
  replies = tasks.map_index(count, i => send(i))
  expect not since.was_logged("deadlock")
  replies
}

test "ten loads that each start at another pallet all go at once, and all come back" {
  orders = List.filled_by(10, first => List.filled_by(10, i => (first + i) % 10 + 1))
  loads = orders.map(ids => ids.map(pallet_id => Line { pallet_id, grade_id: 1, blocks: 2 }))
  backs = orders.map(ids => ids.map(pallet_id => Back { pallet_id, sound: 1 }))
  with_ten_pallets(() => {
    for i, reply in send_together(10, i => ship(loads[i])) {
      expect reply.status() == 201 and reply.json_at("lines") == json.encode(loads[i])
      expect manager().get("/shipments").contains(reply.body)
    }

    for i, reply in send_together(10, i => give_back(manager(), 1, backs[i])) {
      expect reply.status() == 201 and reply.json_at("lines") == json.encode(backs[i])
      expect manager().get("/returns").contains(reply.body)
    }

    for id in 1..=10 {
      expect counts_of(id) == `{"made":88,"in_stock":78,"shipped":10,"tested":0,"broken":0}`
    }
  })
}
