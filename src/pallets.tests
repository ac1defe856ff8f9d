import keys
import tasks
import server/scenarios
import ./requests { post_batch, post_breakage, post_move }
import ./yard { manager, test_keys, with_yard }

with scenarios, Keys, keys.KeyChecks = test_keys()

test "a pallet's moves are kept, newest first" {
  with_yard(yard => {
    _ = post_batch(manager(), "2027-02-20")
    expect post_move(yard.worker, 1, to: "kiln").text_at("location") == "kiln"
    expect post_move(yard.worker, 1, to: "gate").int_at("blocks.in_stock") == 100
    expect post_move(yard.worker, 2, to: "gate").status() == 404
    expect yard.worker.get("/pallets?location=gate").int_at("items.size") == 1

    moves = yard.worker.get("/pallets/1/moves")
    expect moves.int_at("items.size") == 2
    expect moves.text_at("items.0.from_location") == "kiln"
    expect moves.text_at("items.0.to_location") == "gate"
  })
}

test "broken blocks leave the stock, until the pallet is empty" {
  with_yard(yard => {
    _ = post_batch(manager(), "2027-02-20")
    expect post_breakage(yard.worker, 1, blocks: 3).json_at("blocks")
      == `{"made":100,"in_stock":97,"shipped":0,"tested":0,"broken":3}`
    expect post_breakage(yard.worker, 1, blocks: -3).status() == 400
    expect post_breakage(yard.worker, 1, blocks: 98).text_at("code") == "too_few_blocks"
    expect post_breakage(yard.worker, 1, blocks: 97).status() == 200
    expect post_move(yard.worker, 1, to: "gate").text_at("code") == "empty"
    expect yard.worker.get("/pallets?in_stock=true").int_at("items.size") == 0
  })
}

test "workers who take from one pallet at once can't take more than it has" {
  with_yard(yard => {
    _ = post_batch(manager(), "2027-02-20")
    statuses = tasks.map_index(3, _ => { post_breakage(yard.worker, 1, blocks: 40).status() })

    expect statuses.sorted() == [200, 200, 409]
    expect yard.worker.get("/pallets").int_at("items.0.blocks.in_stock") == 20
  })
}
