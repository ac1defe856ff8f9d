import keys
import sql
import server/scenarios
import server/test_db
import ./main
import ./lookups { counts_of, lines_at }
import ./requests {
  Back, Kept, correct_result, correct_shipment, crush, give_back, post_batch, post_breakage,
  post_delivery, regrade_at, send, void_result,
}
import ./yard { light, manager, open_site, record_temperatures, test_keys, with_yard }

with scenarios, Keys, keys.KeyChecks = test_keys()

// Runs the statements in one transaction, and returns why the database refused it.
fn refusal(statements: [Sql]) -> Text? {
  with db.Pool = db.new_pool(), db.Db = test_db.of_scene() {
    db.transaction(tx => {
      for statement in statements { tx.execute(db.unchecked(statement)) }
    }) catch e {
      return "{e.detail()}"
    }
  }

  none
}

fn is_refused(statement: Sql) -> Bool { refusal([statement]) is not none }

// Naming the rule shows that it's in force, and that the statements don't just have a mistake.
fn expect_broken(rule: Str, statements: [Sql]) {
  why = refusal(statements) else "it was accepted"
  expect why.contains(rule)
}

test "the database itself refuses to lose a block or a result" {
  with_yard(yard => {
    record_temperatures(11, 14, celsius: 20)
    _ = post_batch(manager(), "2027-02-10")
    _ = crush(yard.tester, 1, "8")
    expect send(yard.worker, 1, 10).status() == 201

    expect not is_refused("update pallet set in_stock = in_stock - 1, broken = broken + 1")
    expect is_refused("update pallet set in_stock = in_stock - 1")
    expect is_refused("update pallet set in_stock = in_stock - 100, broken = broken + 100")
    expect is_refused("update pallet set in_stock = in_stock - 1, shipped = shipped + 1")
    expect is_refused("update pallet set in_stock = in_stock - 1, tested = tested + 1")
    expect is_refused("delete from shipment_line")
    expect is_refused("update strength_test set void_reason = 'none'")
    expect is_refused("update batch set weakest_mpa = 9")
    expect is_refused("update grade set min_mpa = 1")
  })
}

// Pallet 1 has had 10 blocks shipped, 1 tested and 3 broken. Pallets 2 and 3 are batch 2's, and 2
// has had 3 broken. Batch 3 has pallets 4 and 5, which are full.
fn with_used_pallets(scene: fn()) {
  with_yard(yard => {
    record_temperatures(11, 14, celsius: 20)
    _ = post_batch(manager(), "2027-02-10")
    for _ in 0..2 { _ = post_batch(manager(), "2027-02-10", pallets: [50, 50]) }
    _ = crush(yard.tester, 1, "8")
    expect send(yard.worker, 1, 10).status() == 201
    for id in [1, 2] { _ = post_breakage(yard.worker, id, blocks: 3) }

    scene()
  })
}

test "the database refuses blocks that come from nowhere or vanish, though the sum would hold" {
  with_used_pallets(() => {
    expect_broken("counts_are_in_range", [
      "insert into pallet (batch_id, location, made, in_stock, broken) values (3, 'a', 1, 9, -8)",
    ])
    expect_broken("counts_are_in_range", [
      "insert into pallet (batch_id, location, made, in_stock) values (3, 'a', 0, 0)",
    ])

    expect_broken("pallet_keeps_its_blocks", [
      "update pallet set made = made + 1, in_stock = in_stock + 1",
    ])
    expect_broken("pallet_keeps_its_blocks", [
      "update pallet set made = made - 1, in_stock = in_stock - 1",
    ])
    expect_broken("pallet_keeps_its_blocks", [
      "update pallet set broken = broken - 1, in_stock = in_stock + 1 where id = 1",
    ])
    expect_broken("pallet_keeps_its_blocks", ["update pallet set batch_id = 1 where id = 4"])

    expect_broken("only_unused_batch_is_removed", ["delete from pallet where id = 4"])
    expect_broken("only_unused_batch_is_removed", [
      "delete from pallet where batch_id = 2",
      "delete from batch where id = 2",
    ])
    expect refusal(["delete from pallet where batch_id = 3", "delete from batch where id = 3"])
      is none
  })
}

test "the database refuses to bring back blocks by rewriting a shipment or a test" {
  with_used_pallets(() => {
    expect_broken("line_is_kept", [
      "delete from shipment_line",
      "update pallet set in_stock = in_stock + shipped, shipped = 0",
    ])
    expect_broken("line_is_final", [
      "update shipment_line set blocks = 9",
      "update pallet set in_stock = in_stock + 1, shipped = 9 where id = 1",
    ])
    expect_broken("shipment_is_only_corrected", ["update shipment set site_id = 2"])
    expect_broken("result_is_kept", [
      "delete from strength_test",
      "update pallet set in_stock = in_stock + tested, tested = 0",
      "update batch set weakest_mpa = null",
    ])
  })
}

test "the database refuses to rewrite a result, or what a batch was made from" {
  with_used_pallets(() => {
    expect_broken("result_is_only_voided", [
      "update strength_test set strengths_mpa = array[9], weakest_mpa = 9",
      "update batch set weakest_mpa = 9 where id = 1",
    ])
    expect_broken("result_is_only_voided", [
      "update strength_test set pallet_id = 4",
      "update pallet set tested = 0, in_stock = in_stock + 1 where id = 1",
      "update pallet set tested = 1, in_stock = in_stock - 1 where id = 4",
      "update batch set weakest_mpa = case when id = 3 then 8 end",
    ])

    expect void_result(manager(), 1).status() == 200
    expect_broken("result_is_only_voided", [
      "update strength_test set void_reason = null",
      "update batch set weakest_mpa = 8 where id = 1",
    ])

    expect_broken("batch_keeps_its_origin", ["update batch set made_on = made_on - 1"])
    expect_broken("batch_keeps_its_origin", ["update batch set made_grade_id = 3"])
    expect_broken("batch_keeps_its_origin", ["update batch set cement_delivery_id = 2"])
  })
}

test "the database refuses to sell blocks as stronger than their batch" {
  with_used_pallets(() => {
    expect_broken("batch_is_never_upgraded", ["update batch set grade_id = 3 where id = 1"])
    expect refusal(["update batch set grade_id = 2 where id = 1"]) is none
    expect_broken("line_has_its_batch_grade", [
      "insert into shipment_line (shipment_id, pallet_id, grade_id, blocks) values (1, 1, 1, 5)",
      "update pallet set in_stock = in_stock - 5, shipped = shipped + 5 where id = 1",
    ])
  })
}

// Site 1 has returned 2 of its 10 blocks, and has 3 of the rest as light. Site 2 has 20.
fn with_return_and_regrade(scene: fn()) {
  with_used_pallets(() => {
    expect send(manager(), 1, 20, site: 2).status() == 201
    expect give_back(manager(), 1, [Back { sound: 2 }]).status() == 201
    expect regrade_at(manager(), 1, light, [Kept { blocks: 3 }]).status() == 201
    scene()
  })
}

test "the database refuses to take back or regrade blocks that a site doesn't have" {
  with_return_and_regrade(() => {
    six_back: Sql = "update pallet set in_stock = in_stock + 6, shipped = shipped - 6 where id = 1"
    expect_broken("shipped_is_sent_less_returned", [six_back])
    expect_broken("shipped_is_sent_less_returned", [
      "insert into return_line values (default, 1, 1, 1, 1, 0)",
    ])
    expect_broken("some_are_returned", ["insert into return_line values (default, 1, 1, 1, 1, -1)"])

    expect_broken("returned_blocks_were_at_site", [
      "insert into return_line values (default, 1, 1, 1, 6, 0)",
      six_back,
    ])
    expect_broken("returned_blocks_were_at_site", [
      "insert into return_line values (default, 1, 1, 1, 2, 0), (default, 1, 1, 2, 4, 0)",
      six_back,
    ])
    expect_broken("regraded_blocks_were_at_site", [
      "insert into regrade_line values (default, 1, 1, 1, 6)",
    ])
    expect_broken("site_blocks_are_never_upgraded", [
      "insert into regrade (id, site_id, reason, to_grade_id, recorded_by) values (9, 1, 'a', 3, 1)",
      "insert into regrade_line values (default, 9, 1, 1, 1)",
    ])

    expect refusal([
      "insert into return_line values (default, 1, 1, 1, 3, 0), (default, 1, 1, 2, 3, 0)",
      six_back,
    ]) is none
  })
}

test "the database refuses to rewrite a return or a regrade" {
  with_return_and_regrade(() => {
    expect_broken("return_is_final", ["update site_return set site_id = 2"])
    expect_broken("return_line_is_final", ["update return_line set grade_id = 2"])
    expect_broken("return_line_is_kept", [
      "delete from return_line",
      "update pallet set in_stock = in_stock - 2, shipped = shipped + 2 where id = 1",
    ])

    expect_broken("regrade_is_final", ["update regrade set site_id = 2"])
    expect_broken("regrade_line_is_final", ["update regrade_line set blocks = 4"])
    expect_broken("regrade_line_is_kept", ["delete from regrade_line"])
  })
}

// These move shipment 1 from site 1 to site 2.
const record_move: Sql = "insert into correction values (default, 1, 1, 2, 'a', now(), 1)"
const make_move: Sql = "update shipment set site_id = 2 where id = 1"

test "the database keeps every change of a shipment's site on record, and allows it no other" {
  with_used_pallets(() => {
    expect_broken("site_is_changed", [
      "insert into correction values (default, 1, 1, 1, 'a', now(), 1)",
    ])
    expect_broken("shipment_is_only_corrected", [
      record_move,
      "update shipment set site_id = 2, shipped_at = '2027-02-20'",
    ])

    open_site("Dock")
    expect_broken("shipment_is_only_corrected", [
      "insert into correction values (default, 1, 3, 2, 'a', now(), 1)",
      make_move,
    ])

    expect refusal([record_move, make_move]) is none
    expect correct_shipment(manager(), 1, site: 1).status() == 200
    expect_broken("shipment_is_only_corrected", [make_move])
    expect_broken("correction_is_final", ["update correction set reason = 'b'"])
    expect_broken("correction_is_kept", ["delete from correction"])
  })
}

// This is for test 1, which crushed one block of pallet 1, and has the same result.
const correct_first: Sql = "insert into strength_test values (2, 1, array[8], 8, 1, now(), null, 1)"

test "the database only takes a correction of a void test, once, and of the same blocks" {
  with_used_pallets(() => {
    expect_broken("result_replaces_a_void_one", [correct_first])

    expect void_result(manager(), 1).status() == 200
    expect_broken("result_replaces_a_void_one", [
      "insert into strength_test values (2, 1, array[8, 8], 8, 1, now(), 'a', 1)",
    ])
    expect_broken("result_replaces_a_void_one", [
      "insert into strength_test values (2, 2, array[8], 8, 1, now(), 'a', 1)",
    ])
    expect_broken("result_replaces_a_void_one", [
      "insert into strength_test values (2, 1, array[8], 8, 1, now(), 'a', 2)",
    ])

    counts_again: Sql = "update batch set weakest_mpa = 8 where id = 1"
    crush_one: Sql = "update pallet set in_stock = in_stock - 1, tested = 2 where id = 1"
    expect_broken("blocks_are_crushed_once", [correct_first, counts_again, crush_one])
    expect refusal([correct_first, counts_again]) is none

    expect_broken("strength_test_corrects_key", [
      "insert into strength_test values (3, 1, array[8], 8, 1, now(), null, 1)",
    ])
    expect_broken("result_keeps_what_it_corrects", [
      "update strength_test set corrects = null where id = 2",
      crush_one,
    ])
  })
}

const old_rows: Sql = """
  insert into grade values (1, '7N', 7.3);
  insert into curing_band values (15, 25);
  insert into forecast (expected_celsius) values (15);
  insert into cement_delivery values (1, 'Acme', 'A1', 28000, '2027-02-01');
  insert into batch (made_on, made_grade_id, grade_id, cement_delivery_id)
    values ('2027-02-10', 1, 1, 1);
  insert into site (customer, name) values ('Byrne', 'Quay');
  insert into shipment values (1, 1);
  with sent as (insert into pallet values (1, 1, 'bay 1', 88, 38, 50))
    insert into shipment_line values (1, 1, 1, 1, 50)
  """

// The migrations of an older build, which end just before the first that has `words` in it.
fn steps_before(words: Str) -> [db.Step] {
  at = Migrations.steps.find_where(step => step.statement().with_placeholders().contains(words))
  Migrations.steps[..at else panic("a step has those words")]
}

test "blocks that shipped before there were returns can come back" {
  test_db.run(main.main, steps_before("create table site_return"), inserts: [old_rows], () => {
    expect give_back(manager(), 1, [Back { sound: 12, broken: 3 }]).status() == 201
    expect counts_of(1) == `{"made":88,"in_stock":50,"shipped":35,"tested":0,"broken":3}`
    expect lines_at(1) == ["35 of pallet 1 as grade 1, curing"]
  })
}

test "a shipment from before sites could be corrected looks the same, and its site can be" {
  test_db.run(main.main, steps_before("create table correction"), inserts: [old_rows], () => {
    lines = `"lines":[{"pallet_id":1,"grade_id":1,"blocks":50}]`
    expect manager().get("/shipments").json_at("items.0").ends_with("{lines}}")

    open_site("Mill")
    expect correct_shipment(manager(), 1, site: 2).int_at("corrections.size") == 1
    expect lines_at(1).is_empty()
    expect lines_at(2) == ["50 of pallet 1 as grade 1, curing"]
  })
}

const twice_recorded: Sql = """
  insert into cement_delivery (supplier, docket, kilograms, delivered_on)
    values ('Çimsa', '1', 28000, '2027-02-01'), ('ÇİMSA', '1', 28000, '2027-02-01')
  """

test "records from before i and İ were one letter stay as they are" {
  test_db.run(main.main, Migrations.steps, inserts: [twice_recorded], () => {
    expect post_delivery(manager(), "1", "çımsa").text_at("code") == "docket_taken"

    listed = manager().get("/cement-deliveries")
    expect [0, 1].map(i => listed.text_at("items.{i}.supplier")) == ["ÇİMSA", "Çimsa"]
  })
}

const old_void_test: Sql = """
  with crushed as (update pallet set in_stock = 0, tested = 38)
    insert into strength_test
      values (default, 1, array_fill(51, array[38]), 51, 1, now(), 'mistyped')
  """

test "a test that was voided before results could be corrected can be, and keeps its reason" {
  steps = steps_before("add column corrects")
  test_db.run(main.main, steps, inserts: [old_rows, old_void_test], () => {
    before = manager().get("/tests").json_at("items.0")
    expect before.ends_with(`"void_reason":"mistyped"}`)

    strengths = List.filled(38, "5.1").join(", ")
    expect correct_result(manager(), 1, strengths, "lab sheet").int_at("corrects") == 1
    expect manager().get("/tests").json_at("items.1") == before
    expect counts_of(1) == `{"made":88,"in_stock":0,"shipped":50,"tested":38,"broken":0}`
    expect lines_at(1) == ["50 of pallet 1 as grade 1, held"]
  })
}
