import json
import keys
import server/scenarios
import ./requests { Back, Kept, Sent, give_back, regrade_at, send_load }
import ./yard { light, manager, test_keys, with_two_ready }

with scenarios, Keys, keys.KeyChecks = test_keys()

test "a site's records are listed a page at a time, each with just its own lines in their order" {
  sent = [Sent { pallet_id: 2, blocks: 10 }, Sent { pallet_id: 1, blocks: 20 }]
  kept = [Kept { pallet_id: 2, blocks: 1 }, Kept { pallet_id: 1, blocks: 2 }]
  back = [Back { pallet_id: 2, sound: 3 }, Back { pallet_id: 1, broken: 4 }]
  with_two_ready(yard => {
    for site in [1, 2, 1] {
      expect send_load(yard.worker, site, sent).status() == 201
      expect regrade_at(manager(), site, light, kept).status() == 201
    }

    expect_third_then_first("/shipments", json.encode(sent))
    expect_third_then_first("/regrades", json.encode(kept))

    for site in [1, 2, 1] { expect give_back(yard.worker, site, back).status() == 201 }
    expect_third_then_first("/returns", json.encode(back))

    for list in ["/shipments", "/returns", "/regrades"] {
      page = yard.worker.get("{list}?site_id=99")
      expect page.status() == 200 and page.json_at("items") == "[]"
    }
  })
}

fn expect_third_then_first(list: Str, lines: Str) {
  first = manager().get("{list}?site_id=1&limit=1")
  second = manager().get("{list}?site_id=1&after={first.text_at("next")}")
  for (page, id) in [(first, 3), (second, 1)] {
    expect page.int_at("items.size") == 1 and page.int_at("items.0.id") == id
    expect page.json_at("items.0.lines") == lines
  }
}
