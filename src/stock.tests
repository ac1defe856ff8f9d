import keys
import server/scenarios
import ./requests { crush, post_batch, post_breakage, send, set_grade }
import ./yard { light, manager, record_temperatures, test_keys, with_yard }

with scenarios, Keys, keys.KeyChecks = test_keys()

test "the stock is split by grade and status, and a downgrade leaves the totals alone" {
  with_yard(yard => {
    expect manager().get("/stock").int_at("blocks.made") == 0

    record_temperatures(11, 14, celsius: 20)
    for day in [10, 10, 10, 10, 20] { _ = post_batch(manager(), "2027-02-{day}") }
    _ = crush(yard.tester, 1, "5")
    _ = crush(yard.tester, 2, "8, 8")
    _ = send(yard.worker, 2, 30)
    _ = post_breakage(yard.worker, 3, blocks: 4)

    totals = `{"made":500,"in_stock":463,"shipped":30,"tested":3,"broken":4}`
    before = manager().get("/stock")
    expect before.json_at("blocks") == totals
    expect before.json_at("in_stock")
      == `[{"grade_id":1,"ready":68,"curing":100,"awaiting_test":196,"held":99}]`

    _ = set_grade(manager(), 1, light)
    after = manager().get("/stock")
    expect after.json_at("blocks") == totals
    expect after.int_at("in_stock.0.held") == 0 and after.int_at("in_stock.1.ready") == 99
  })
}
