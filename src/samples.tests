import keys
import server/scenarios
import ./yard { crush, manager, post_batch, test_keys, with_yard }

with scenarios, Keys, keys.KeyChecks = test_keys()

test "a test passes only if every sample reaches the grade, and it uses up its blocks" {
  with_yard(yard => {
    _ = post_batch(manager(), "2027-02-20", pallets: [6])
    expect crush(yard.worker, 1, "7").status() == 403
    expect crush(yard.tester, 1, "7, 9.5").json_at("passed") == "true"
    expect crush(yard.tester, 1, "20, 6.99, 20").json_at("passed") == "false"
    expect crush(yard.tester, 1, "8, 8").text_at("code") == "too_few_blocks"
    expect crush(yard.tester, 1, "").status() == 400
    expect crush(yard.tester, 2, "8").status() == 404
    expect yard.worker.get("/pallets").int_at("items.0.blocks.tested") == 5

    failed = yard.worker.get("/tests?passed=false&batch_id=1")
    expect failed.int_at("items.size") == 1 and failed.int_at("items.0.tested_by") == 3
    expect failed.json_at("items.0.strengths_mpa") == "[20.00,6.99,20.00]"
  })
}

test "only the manager voids a test, and its blocks stay gone" {
  with_yard(yard => {
    _ = post_batch(manager(), "2027-02-20")
    _ = crush(yard.tester, 1, "0.8")
    void = `{"reason":"mistyped"}`
    expect yard.tester.post("/tests/1/void", void).status() == 403
    expect manager().post("/tests/1/void", void).text_at("void_reason") == "mistyped"
    expect manager().post("/tests/1/void", void).text_at("code") == "void"
    expect manager().post("/tests/2/void", void).status() == 404
    expect yard.worker.get("/pallets").int_at("items.0.blocks.in_stock") == 99
  })
}
