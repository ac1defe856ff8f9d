// The routes for strength tests. A test crushes one or more blocks from a pallet.
import error
import json { Json }
import sql { Row }
import server/db { Page, Tx }
import server/http { Created }
import server/row
import server/row_ids { Id }
import server/verbs { Verbs }
import ./access { Manager, StrengthTests, Tester, Worker }
import ./pallets
import ./units { Name, Paging, Strength }

pub fn add_routes(edit router: http.Router<access.Bearer>) {
  router.read("GET /tests", list_tests)
  router.change("POST /tests", add_test)
  router.change("POST /tests/:id/void", void_test)
  router.change("POST /tests/:id/correction", correct_test)
}

pub data StrengthTest is Json, Row {
  id: Id<StrengthTests>,
  batch_id: Int,
  pallet_id: Int,
  strengths_mpa: List<Strength>,
  passed: Bool,  // for the grade that the batch was made to
  tested_by: Int,
  tested_at: Moment,
  void_reason: Text?,
  corrects: Int?,  // the test whose result this replaces
}

fn all_tests() -> sql.Rows<StrengthTest> {
  """
    select t.*, p.batch_id, t.weakest_mpa >= g.min_mpa as passed
    from {access.strength_tests()} t
      join {access.pallets()} p on p.id = t.pallet_id
      join {access.batches()} b on b.id = p.batch_id
      join {access.grades()} g on g.id = b.made_grade_id
    """
}

pub fn find(edit tx: Tx, id: Int) -> StrengthTest {
  tx.find<StrengthTest>(all_tests(), id) else fail error.not_found("there's no test {id}")
}

data Filter is http.Query { batch_id: Int? = none, passed: Bool? = none }

fn list_tests(_: Worker, filter: Filter, paging: Paging) -> Page<StrengthTest> {
  var rows = all_tests()
  if filter.batch_id is some(id) { rows = rows.where("batch_id = {id}") }
  if filter.passed is some(passed) { rows = rows.where("passed = {passed}") }
  db.page<StrengthTest>(rows, "id desc", paging.page())
}

type Strengths = List<Strength> where 1 <= it.size <= 100

fn weakest(strengths: Strengths) -> Strength { strengths.min() else panic("a test has a sample") }

data NewTest is Json { pallet_id: Int, strengths_mpa: Strengths }

fn add_test(tester: Tester, edit tx: Tx, new: NewTest) -> Created<StrengthTest> {
  pallet =
    pallets.take_blocks(tester.worker, edit tx, new.pallet_id, :tested, new.strengths_mpa.size)
  weakest_mpa = weakest(new.strengths_mpa)
  id = row.required(tx.execute_one<Int>("""
    insert into {access.strength_tests_to_write(tester)}
      (pallet_id, strengths_mpa, weakest_mpa, tested_by)
    values ({pallet.id}, {new.strengths_mpa}::numeric[], {weakest_mpa}, {tester.worker.account_id})
    returning id
    """))

  update_weakest(tester.worker, edit tx, pallet.batch_id)
  Created(find(edit tx, id))
}

data Void is Json { reason: Name }

// The result no longer counts, but it stays on record, and its blocks are still gone.
fn void_test(manager: Manager, edit tx: Tx, id: Int, void: Void) -> StrengthTest {
  before = find(edit tx, id)
  if before.void_reason is not none { fail error.conflict("it's already void", code: "void") }

  save_void(manager, edit tx, id, void.reason)
  update_weakest(manager.worker, edit tx, before.batch_id)
  find(edit tx, id)
}

fn save_void(manager: Manager, edit tx: Tx, id: Int, reason: Str) {
  tx.must_change(
    "update {access.strength_tests_to_correct(manager)} set void_reason = {reason} where id = {id}"
  )
}

data ResultCorrection is Json { strengths_mpa: Strengths, reason: Name }

// The new result is of the blocks that the old test crushed, so its pallet needn't have any left.
fn correct_test(
  manager: Manager,
  edit tx: Tx,
  id: Int,
  new: ResultCorrection,
) -> Created<StrengthTest> {
  claim never uses access.pallets_to_write

  wrong = find(edit tx, id)
  if tx.one<Int>("select id from {access.strength_tests()} where corrects = {id}") is some(later) {
    fail error.conflict("test {later} has already corrected it", code: "corrected")
  }

  crushed = wrong.strengths_mpa.size
  if new.strengths_mpa.size != crushed {
    fail error.conflict("the number of strengths has to be {crushed}", code: "wrong_count")
  }

  if wrong.void_reason is none { save_void(manager, edit tx, id, new.reason) }
  new_id = row.required(tx.execute_one<Int>("""
    insert into {access.strength_tests_to_correct(manager)}
      (pallet_id, strengths_mpa, weakest_mpa, tested_by, corrects)
    values ({wrong.pallet_id}, {new.strengths_mpa}::numeric[], {weakest(new.strengths_mpa)},
      {manager.worker.account_id}, {id})
    returning id
    """))

  update_weakest(manager.worker, edit tx, wrong.batch_id)
  Created(find(edit tx, new_id))
}

// A batch keeps its weakest result, so that an index can find the nearest batch that has one.
fn update_weakest(worker: Worker, edit tx: Tx, batch_id: Int) {
  tx.must_change("""
    update {access.batches_to_write(worker)} set weakest_mpa = (
      select min(t.weakest_mpa)
      from {access.strength_tests()} t join {access.pallets()} p on p.id = t.pallet_id
      where p.batch_id = {batch_id} and t.void_reason is null)
    where id = {batch_id}
    """)
}
