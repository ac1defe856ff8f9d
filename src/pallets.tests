import keys
import tasks
import server/scenarios
import ./yard { manager, post_batch, test_keys, with_yard }

with scenarios, Keys, keys.KeyChecks = test_keys()

test "a pallet's moves are kept, newest first" {
  with_yard(yard => {
    _ = post_batch(manager(), "2027-02-20")
    expect yard.worker.post("/pallets/1/moves", `{"to":"kiln"}`).text_at("location") == "kiln"
    expect yard.worker.post("/pallets/1/moves", `{"to":"gate"}`).int_at("blocks.in_stock") == 100
    expect yard.worker.post("/pallets/2/moves", `{"to":"gate"}`).status() == 404
    expect yard.worker.get("/pallets?location=gate").int_at("items.size") == 1

    moves = yard.worker.get("/pallets/1/moves")
    expect moves.int_at("items.size") == 2
    expect moves.text_at("items.0.from_location") == "kiln"
    expect moves.text_at("items.0.to_location") == "gate"
  })
}

test "broken blocks leave the stock, until the pallet is empty" {
  with_yard(yard => {
    _ = post_batch(manager(), "2027-02-20")
    expect yard.worker.post("/pallets/1/breakages", `{"blocks":3}`).json_at("blocks")
      == `{"made":100,"in_stock":97,"shipped":0,"tested":0,"broken":3}`
    expect yard.worker.post("/pallets/1/breakages", `{"blocks":-3}`).status() == 400
    expect yard.worker.post("/pallets/1/breakages", `{"blocks":98}`).text_at("code")
      == "too_few_blocks"
    expect yard.worker.post("/pallets/1/breakages", `{"blocks":97}`).status() == 200
    expect yard.worker.post("/pallets/1/moves", `{"to":"gate"}`).text_at("code") == "empty"
    expect yard.worker.get("/pallets?in_stock=true").int_at("items.size") == 0
  })
}

test "workers who take from one pallet at once can't take more than it has" {
  with_yard(yard => {
    _ = post_batch(manager(), "2027-02-20")
    statuses = tasks.map_index(3, _ => {
      yard.worker.post("/pallets/1/breakages", `{"blocks":40}`).status()
    })

    expect statuses.sorted() == [200, 200, 409]
    expect yard.worker.get("/pallets").int_at("items.0.blocks.in_stock") == 20
  })
}
