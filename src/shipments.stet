// Loads of blocks that leave the yard for a customer's site.
import error
import json { Json }
import sql { Row }
import server/db { Page, Tx }
import server/http { Created }
import server/row
import server/row_ids
import server/verbs { Verbs }
import ./access { Worker }
import ./pallets
import ./quality { Goods }
import ./sites { Site }
import ./standings
import ./units { Blocks, Paging }

pub fn add_routes(edit router: http.Router<access.Bearer>) {
  router.query("GET /shipments", list_shipments)
  router.change("POST /shipments", ship)
}

// A line names the grade that the customer was promised, so weaker blocks can't go in its place.
pub data Line is Json, Row { pallet_id: Int, grade_id: Int, blocks: Blocks }
data SavedLine is Row { shipment_id: Int, line: Line }

pub data Correction is Json, Row {
  from_site_id: Int,
  to_site_id: Int,
  reason: Text,
  recorded_at: Moment,
  recorded_by: Int,
}

// A correction is never deleted, so a repeated reply can always show it.
pub Correction is row_ids.Searchable { skip reason }

data SavedCorrection is Row { shipment_id: Int, correction: Correction }

data Header is Row { id: Int, site_id: Int, shipped_at: Moment }

pub data Shipment is Json {
  id: Int,
  site_id: Int,
  shipped_at: Moment,
  lines: List<Line>,
  corrections: List<Correction>? = none,  // oldest first, and left out if there are none
}

fn Header.with_lines(self, lines: [Line]) -> Shipment {
  Shipment { id: @id, site_id: @site_id, shipped_at: @shipped_at, lines }
}

pub fn find(edit tx: Tx, id: Int) -> Shipment {
  header =
    tx.find<Header>(access.shipments(), id) else fail error.not_found("there's no shipment {id}")
  fill_in(edit tx, [header])[0]
}

data Filter is http.Query { site_id: Int? = none }

fn list_shipments(_: Worker, edit tx: Tx, filter: Filter, paging: Paging) -> Page<Shipment> {
  var rows = access.shipments()
  if filter.site_id is some(id) { rows = rows.where("site_id = {id}") }
  page = tx.page<Header>(rows, "id desc", paging.page())
  Page { items: fill_in(edit tx, page.items), next: page.next }
}

// Reads each shipment's lines and corrections.
fn fill_in(edit tx: Tx, headers: [Header]) -> List<Shipment> {
  ids = headers.map(header => header.id)
  saved = tx.all<SavedLine>(
    "select * from {access.shipment_lines()} where shipment_id = any({ids}) order by id"
  )

  corrected = tx.all<SavedCorrection>(
    "select * from {access.corrections()} where shipment_id = any({ids}) order by id"
  ).group_by(each => each.shipment_id)

  headers.map(header => {
    lines = saved.filter(each => each.shipment_id == header.id).map(each => each.line)
    corrections = corrected.get(header.id).map(rows => rows.map(each => each.correction))
    Shipment { ..header.with_lines(lines), corrections }
  })
}

type Lines = List<Line> where 1 <= it.size <= 100
data NewShipment is Json { site_id: Int, lines: Lines }

// If any line is refused, the transaction is rolled back, and nothing ships.
fn ship(worker: Worker, edit tx: Tx, new: NewShipment) -> Created<Shipment> {
  site = sites.find(edit tx, new.site_id)
  pallets.lock(worker, edit tx, new.lines.map(line => line.pallet_id))
  var promises = Set<(Int, Int)>()
  for at, line in new.lines {
    invariant every done in new.lines[..at] { was_promised(done, promises) }

    pallet = pallets.take_blocks(worker, edit tx, line.pallet_id, :shipped, line.blocks)
    promises.add((pallet.batch_id, line.grade_id))
  }

  for (batch_id, grade_id) in promises {
    invariant every promise in promises { _rest.has(promise) or was_released(promise.0, promise.1) }

    check_released(edit tx, batch_id, grade_id)
  }

  Created(save_shipment(worker, edit tx, site, new.lines))
}

// main.stet has the rule that any caller of this has to keep.
fn save_shipment(worker: Worker, edit tx: Tx, site: Site, lines: [Line]) -> Shipment {
  header = row.required(
    tx.execute_one<Header>(
      "insert into {access.shipments_to_write(worker)} (site_id) values ({site.id}) returning *"
    )
  )

  rows = lines.map(line => SavedLine { shipment_id: header.id, line })
  _ = tx.insert_all(access.shipment_lines_to_write(worker), rows)
  header.with_lines(lines)
}

fn check_released(edit tx: Tx, batch_id: Int, grade_id: Int) {
  claim if succeeds { was_released(batch_id, grade_id) }

  batch = standings.find_batch(edit tx, batch_id)
  if batch.grade_id != grade_id {
    fail error.conflict("batch {batch_id} isn't of grade {grade_id}", code: "wrong_grade")
  }

  match standings.of_batch(edit tx, batch).status {
    :held => fail error.conflict("a failed test holds batch {batch_id}", code: "held")
    :curing => fail error.conflict("batch {batch_id} is still curing", code: "curing")
    :awaiting_test => fail error.conflict("no pass covers batch {batch_id}", code: "awaiting_test")
    :ready => {}
  }
}

// ## What has to come before a line is saved

// Its blocks were taken from its pallet, and that pallet's batch was released at the line's grade.
pub spec fn was_cleared(line: Line) -> Bool {
  any pallets.take_blocks(_, _, id, fate, blocks) returned pallet {
    id == line.pallet_id
      and fate == :shipped
      and blocks == line.blocks
      and was_released(pallet.batch_id, line.grade_id)
  }
}

spec fn was_released(batch_id: Int, grade_id: Int) -> Bool {
  any standings.find_batch(_, id) returned batch {
    stock = Goods { batch: batch.origin, sold_mpa: batch.sold_mpa }
    id == batch_id and batch.grade_id == grade_id and standings.was_seen_fit_to_ship(stock)
  }
}

// The same as `was_cleared`, but its batch and grade are still waiting to be checked.
spec fn was_promised(line: Line, promises: Set<(Int, Int)>) -> Bool {
  any pallets.take_blocks(_, _, id, fate, blocks) returned pallet {
    id == line.pallet_id
      and fate == :shipped
      and blocks == line.blocks
      and promises.has((pallet.batch_id, line.grade_id))
  }
}
