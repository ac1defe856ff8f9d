// The routes for batches. A batch is blocks of one grade, made on one day from one cement delivery.
import error
import json { Json }
import sql { Row }
import time { Date }
import server/db { Page, Tx }
import server/http { Created }
import server/row
import server/verbs { Verbs }
import ./access { Manager, Role, Worker }
import ./calendar
import ./cement { Delivery }
import ./counts { Counts }
import ./grades { Grade }
import ./pallets { Pallet }
import ./quality { Goods, Origin }
import ./release { Standing, Status }
import ./site_blocks
import ./standings { Batch }
import ./units { Blocks, Count, Name, Paging, Percent }
import ./weather

pub fn add_routes(edit router: http.Router<access.Bearer>) {
  router.query("GET /batches", list_batches)
  router.change("POST /batches", add_batch)
  router.query("GET /batches/:id", show_batch)
  router.change("PUT /batches/:id/grade", downgrade)
  router.change("POST /batches/:id/scrap", scrap)
  router.change("DELETE /batches/:id", remove_batch)
}

data NewPallet is Json { blocks: Blocks, location: Name }
type NewPallets = List<NewPallet> where 1 <= it.size <= 500
data NewBatch is Json { made_on: Date, grade_id: Int, cement_delivery_id: Int, pallets: NewPallets }

data PalletRow is Row { batch_id: Int, location: Text, made: Int, in_stock: Int }
data Added is Json { id: Int, pallets: List<Pallet> }

// This lets Friday's batch go in on Monday.
const max_days_late = 3

// An old batch can be ready at once, so a mistyped day could release wet blocks.
fn may_record(role: Role, made_on: Date, today: Date) -> Bool {
  role == :manager or today.day_number() - made_on.day_number() <= max_days_late
}

fn add_batch(worker: Worker, edit tx: Tx, new: NewBatch) -> Created<Added> {
  calendar.check_has_begun(new.made_on)
  if not may_record(worker.role, new.made_on, calendar.today()) {
    fail error.forbidden(
      "only the manager records a batch from over {max_days_late} days ago",
      code: "too_old",
    )
  }

  grade = grades.find(edit tx, new.grade_id)
  delivery = tx.find<Delivery>(access.cement_deliveries(), new.cement_delivery_id)
    else fail error.not_found("there's no cement delivery {new.cement_delivery_id}")

  if new.made_on < delivery.delivered_on {
    fail error.conflict("that cement hadn't been delivered yet", code: "cement_came_later")
  }

  if weather.find_table(edit tx) is none {
    fail error.conflict("the manager has to set the curing table first", code: "no_curing_table")
  }

  id = save_batch(worker, edit tx, new.made_on, grade, delivery)
  rows = new.pallets.map(pallet => {
    PalletRow {
      batch_id: id,
      location: pallet.location,
      made: pallet.blocks,
      in_stock: pallet.blocks,
    }
  })

  _ = tx.insert_all(access.pallets_to_write(worker), rows)
  pallets = tx.all<Pallet>("select * from {access.pallets()} where batch_id = {id} order by id")
  Created(Added { id, pallets })
}

// Returns its id. main.stet has the rule that any caller of this has to keep.
fn save_batch(worker: Worker, edit tx: Tx, made_on: Date, grade: Grade, delivery: Delivery) -> Int {
  row.required(tx.execute_one<Int>("""
    insert into {access.batches_to_write(worker)}
      (made_on, made_grade_id, grade_id, cement_delivery_id)
    values ({made_on}, {grade.id}, {grade.id}, {delivery.id}) returning id
    """))
}

pub data BatchView {
  id: Int,
  made_on: Date,
  made_grade_id: Int,
  grade_id: Int,
  cement_delivery_id: Int,
  status: Status,
  cured_percent: Percent,
  days_without_temperature: Int,
  cured_on: Date?,
  can_ship_on: Date?,
  covered_by_batch: Int?,
  held_by_batches: List<Int>,
  blocks: Counts,
}

BatchView is Json { writes_null = true }

fn view(batch: Batch, standing: Standing) -> BatchView {
  BatchView {
    id: batch.origin.id,
    made_on: batch.origin.made_on,
    made_grade_id: batch.origin.made_grade_id,
    grade_id: batch.grade_id,
    cement_delivery_id: batch.origin.cement_delivery_id,
    status: standing.status,
    cured_percent: standing.progress.percent,
    days_without_temperature: standing.progress.missing_days,
    cured_on: standing.progress.cured_on.map(day => Date.from_day_number(day)),
    can_ship_on: standing.can_ship_on().map(day => Date.from_day_number(day)),
    covered_by_batch: standing.verdict.covered_by,
    held_by_batches: standing.verdict.held_by,
    blocks: batch.blocks,
  }
}

fn show_batch(_: Worker, edit tx: Tx, id: Int) -> BatchView {
  batch = standings.find_batch(edit tx, id)
  view(batch, standings.of_batch(edit tx, batch))
}

data Filter is http.Query { in_stock: Bool = false }

fn list_batches(_: Worker, edit tx: Tx, filter: Filter, paging: Paging) -> Page<BatchView> {
  rows = if filter.in_stock { standings.batches_in_stock() } else { standings.all_batches() }
  page = tx.page<Batch>(rows, "id desc", paging.page())
  found = standings.of_batches(edit tx, page.items)
  Page { items: List.filled_by(found.size, i => view(page.items[i], found[i])), next: page.next }
}

data NewGrade is Json { grade_id: Int }

// This changes what the stock is sold as, and no count. It releases nothing by itself, since the
// tests still have to reach the new grade. So it's also safe to go back to the grade that was made.
fn downgrade(manager: Manager, edit tx: Tx, id: Int, new: NewGrade) -> BatchView {
  claim never uses access.pallets_to_write

  made = grades.find(edit tx, standings.find_batch(edit tx, id).origin.made_grade_id)
  grade = grades.find(edit tx, new.grade_id)
  grades.check_may_sell_as(made, grade)

  tx.must_change(
    "update {access.batches_to_correct(manager)} set grade_id = {grade.id} where id = {id}"
  )
  show_batch(manager.worker, edit tx, id)
}

data Scrap is Json { blocks: Count } where blocks > 0, "must have some blocks"

// This can't be undone, so the count shows that the manager has seen what's in stock now.
fn scrap(manager: Manager, edit tx: Tx, id: Int, wanted: Scrap) -> BatchView {
  claim before pallets.take_blocks(_, _, _, fate, _) {
    fate == :broken and any standings.find_batch(_, found_id) returned batch {
      found_id == id
        and batch.blocks.in_stock == wanted.blocks
        and any standings.of_batch(_, judged) returned standing {
          judged == batch and standing.status == :held
        }
    }
  }

  batch = standings.find_batch(edit tx, id)
  if standings.of_batch(edit tx, batch).status != :held {
    fail error.conflict("no failed test holds batch {id}", code: "not_held")
  }

  if wanted.blocks != batch.blocks.in_stock {
    fail error.conflict("batch {id} has {batch.blocks.in_stock} in stock", code: "wrong_count")
  }

  stocked = tx.all<Pallet>(
    "select * from {access.pallets()} where batch_id = {id} and in_stock > 0 order by id"
  )

  pallets.lock(manager.worker, edit tx, stocked.map(pallet => pallet.id.value))
  for pallet in stocked {
    _ = pallets.take_blocks(
      manager.worker,
      edit tx,
      pallet.id.value,
      :broken,
      pallet.blocks.in_stock,
    )
  }

  show_batch(manager.worker, edit tx, id)
}

// This is for a batch that was recorded wrongly. Once a block has left its stock, it has to stay,
// even if the block comes back.
fn remove_batch(manager: Manager, edit tx: Tx, id: Int) {
  batch = standings.find_batch(edit tx, id)
  if batch.blocks.in_stock != batch.blocks.made or site_blocks.was_ever_sent(edit tx, id) {
    fail error.conflict("some of its blocks have left the stock", code: "in_use")
  }

  // Recorded again, it would be its day's last, and a pass could then lie between it and a failure.
  if is_held_as_made(edit tx, batch.origin) and not is_last_of_day(edit tx, batch.origin) {
    fail error.conflict("a failed test holds batch {id} at the grade that was made", code: "held")
  }

  pallet_ids = tx.all<Int>("select id from {access.pallets()} where batch_id = {id}")
  pallets.lock(manager.worker, edit tx, pallet_ids)
  tx.execute(
    "delete from {access.pallet_moves_to_write(manager.worker)} where pallet_id = any({pallet_ids})"
  )
  tx.execute("delete from {access.pallets_to_write(manager.worker)} where batch_id = {id}")
  tx.must_change("delete from {access.batches_to_correct(manager)} where id = {id}")
}

fn is_last_of_day(edit tx: Tx, batch: Origin) -> Bool {
  tx.one<Int>(
    "select id from {access.batches()} where made_on = {batch.made_on} and id > {batch.id} limit 1"
  ) is none
}

// A batch that's recorded again has lost any downgrade.
fn is_held_as_made(edit tx: Tx, batch: Origin) -> Bool {
  goods = Goods { batch, sold_mpa: grades.find(edit tx, batch.made_grade_id).min_mpa }
  nearest = standings.nearest_results(edit tx, [batch.id])
  not quality.judge(goods, nearest.to(batch)).held_by.is_empty()
}
