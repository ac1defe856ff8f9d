import keys
import sql
import server/scenarios
import server/test_db
import ./yard { crush, open_site, post_batch, record_temperatures, send, test_keys, with_yard }

with scenarios, Keys, keys.KeyChecks = test_keys()

fn is_refused(statement: Sql) -> Bool {
  with db.Pool = db.new_pool(), db.Db = test_db.of_scene() {
    db.transaction(tx => tx.execute(db.unchecked(statement))) catch _ { return true }
  }

  false
}

test "the database itself refuses to lose a block or a result" {
  with_yard(yard => {
    open_site("Quay")
    record_temperatures(11, 14, celsius: 20)
    _ = post_batch(yard.worker, "2027-02-10")
    _ = crush(yard.tester, 1, "8")
    expect send(yard.worker, 1, 10).status() == 201

    expect not is_refused("update pallet set in_stock = in_stock - 1, broken = broken + 1")
    expect is_refused("update pallet set in_stock = in_stock - 1")
    expect is_refused("update pallet set in_stock = in_stock - 100, broken = broken + 100")
    expect is_refused("update pallet set in_stock = in_stock - 1, shipped = shipped + 1")
    expect is_refused("update pallet set in_stock = in_stock - 1, tested = tested + 1")
    expect is_refused("delete from shipment_line")
    expect is_refused("update strength_test set void_reason = 'none'")
    expect is_refused("update batch set weakest_mpa = 9")
    expect is_refused("update grade set min_mpa = 1")
  })
}
