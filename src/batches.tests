import keys
import server/scenarios
import ./yard { add_grades_and_cement, manager, post_batch, test_keys, with_server, with_yard }

with scenarios, Keys, keys.KeyChecks = test_keys()

test "a batch starts with all of its blocks in stock" {
  with_yard(yard => {
    added = post_batch(yard.worker, "2027-02-20", pallets: [100, 60])
    expect added.json_at("pallets.1")
      == `{"id":2,"batch_id":1,"location":"bay 1","blocks":`
        + `{"made":60,"in_stock":60,"shipped":0,"tested":0,"broken":0}}`

    _ = post_batch(yard.worker, "2027-02-21")
    expect yard.worker.get("/pallets?location=bay%201").int_at("items.size") == 3
    expect yard.worker.get("/pallets?batch_id=1").json_at("items") == added.json_at("pallets")
  })
}

test "a batch needs blocks, a grade, and cement that had already come" {
  with_yard(yard => {
    expect post_batch(yard.worker, "2027-02-20", pallets: []).status() == 400
    expect post_batch(yard.worker, "2027-02-20", pallets: [0]).status() == 400
    expect post_batch(yard.worker, "2027-02-20", grade: 9).status() == 404
    expect post_batch(yard.worker, "2027-02-20", cement: 9).status() == 404
    expect post_batch(yard.worker, "2027-03-02").text_at("code") == "bad_day"
    expect post_batch(yard.worker, "2027-01-31").text_at("code") == "cement_came_later"
    expect post_batch(yard.worker, "2027-02-01").status() == 201
  })
}

test "a batch needs a curing table" {
  with_server(() => {
    add_grades_and_cement()
    expect post_batch(manager(), "2027-02-20").text_at("code") == "no_curing_table"
  })
}
