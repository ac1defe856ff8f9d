// Loads of blocks that leave the yard for a customer's site.
import error
import json { Json }
import sql { Row }
import server/db { Page, Tx }
import server/http { Created }
import server/row
import server/row_ids
import server/verbs { Verbs }
import ./access { Worker }
import ./pallets
import ./quality { Goods }
import ./records { LineRow, Lines, Record }
import ./site_blocks { Named }
import ./sites { Site }
import ./standings
import ./units { Blocks, Paging }

pub fn add_routes(edit router: http.Router<access.Bearer>) {
  router.query("GET /shipments", list_shipments)
  router.change("POST /shipments", ship)
}

// A line names the grade that the customer was promised, so weaker blocks can't go in its place.
pub data Line is Json, Row { pallet_id: Int, grade_id: Int, blocks: Blocks }

pub fn Line.named(self) -> Named {
  claim result.pallet_id == @pallet_id and result.grade_id == @grade_id and result.blocks == @blocks

  Named { pallet_id: @pallet_id, grade_id: @grade_id, blocks: @blocks }
}

data SavedLine is Row { shipment_id: Int, line: Line }

pub data SiteCorrection is Json, Row {
  from_site_id: Int,
  to_site_id: Int,
  reason: Text,
  recorded_at: Moment,
  recorded_by: Int,
}

// A correction is never deleted, so a repeated reply can always show it.
pub SiteCorrection is row_ids.Searchable { skip reason }

data SavedSiteCorrection is Row { shipment_id: Int, correction: SiteCorrection }

data Header is Row { id: Int, site_id: Int, shipped_at: Moment }

Header is records.Header {
  fn record_id(self) -> Int { @id }
}

pub data Shipment is Json {
  id: Int,
  site_id: Int,
  shipped_at: Moment,
  lines: List<Line>,
  corrections: List<SiteCorrection>? = none,  // oldest first, and left out if there are none
}

fn as_shipment(record: Record<Header, Line>) -> Shipment {
  Header { id, site_id, shipped_at } = record.header.value
  Shipment { id, site_id, shipped_at, lines: record.lines }
}

fn all_lines() -> sql.Rows<LineRow<Line>> {
  "select *, shipment_id as record_id from {access.shipment_lines()}"
}

pub fn find(edit tx: Tx, id: Int) -> Shipment {
  header =
    tx.find<Header>(access.shipments(), id) else fail error.not_found("there's no shipment {id}")
  with_site_corrections(edit tx, records.with_lines(edit tx, [header], all_lines()))[0]
}

fn list_shipments(
  _: Worker,
  edit tx: Tx,
  filter: records.Filter,
  paging: Paging,
) -> Page<Shipment> {
  page: Page<Record<Header, Line>> =
    records.list(edit tx, access.shipments(), all_lines(), filter, paging)
  Page { items: with_site_corrections(edit tx, page.items), next: page.next }
}

fn with_site_corrections(edit tx: Tx, found: [Record<Header, Line>]) -> List<Shipment> {
  var shipments = found.map(record => as_shipment(record))
  ids = shipments.map(shipment => shipment.id)
  saved = tx.all<SavedSiteCorrection>(
    "select * from {access.site_corrections()} where shipment_id = any({ids}) order by id"
  ).group_by(each => each.shipment_id)

  for edit shipment in shipments {
    shipment.corrections = saved.get(shipment.id).map(rows => rows.map(each => each.correction))
  }

  shipments
}

data NewShipment is Json { site_id: Int, lines: Lines<Line> }

// If any line is refused, the transaction is rolled back, and nothing ships.
fn ship(worker: Worker, edit tx: Tx, new: NewShipment) -> Created<Shipment> {
  site = sites.find(edit tx, new.site_id)
  pallets.lock(worker, edit tx, new.lines.map(line => line.pallet_id))
  var promises = Set<(Int, Int)>()
  for at, line in new.lines {
    invariant every done in new.lines[..at] { was_promised(done, promises) }

    pallet = pallets.take_blocks(worker, edit tx, line.pallet_id, :shipped, line.blocks)
    promises.add((pallet.batch_id, line.grade_id))
  }

  for (batch_id, grade_id) in promises {
    invariant every promise in promises { _rest.has(promise) or was_released(promise.0, promise.1) }

    check_released(edit tx, batch_id, grade_id)
  }

  Created(save_shipment(worker, edit tx, site, new.lines))
}

// main.stet has the rule that any caller of this has to keep.
fn save_shipment(worker: Worker, edit tx: Tx, site: Site, lines: [Line]) -> Shipment {
  header = row.required(
    tx.execute_one<Header>(
      "insert into {access.shipments_to_write(worker)} (site_id) values ({site.id}) returning *"
    )
  )

  rows = lines.map(line => SavedLine { shipment_id: header.id, line })
  _ = tx.insert_all(access.shipment_lines_to_write(worker), rows)
  as_shipment(records.of(header, lines))
}

fn check_released(edit tx: Tx, batch_id: Int, grade_id: Int) {
  claim if succeeds { was_released(batch_id, grade_id) }

  batch = standings.find_batch(edit tx, batch_id)
  if batch.grade_id != grade_id {
    fail error.conflict("batch {batch_id} isn't of grade {grade_id}", code: "wrong_grade")
  }

  match standings.of_batch(edit tx, batch).status {
    :held => fail error.conflict("a failed test holds batch {batch_id}", code: "held")
    :curing => fail error.conflict("batch {batch_id} is still curing", code: "curing")
    :awaiting_test => fail error.conflict("no pass covers batch {batch_id}", code: "awaiting_test")
    :ready => {}
  }
}

// ## What has to come before a line is saved

// Its blocks were taken from its pallet, and that pallet's batch was released at the line's grade.
pub spec fn was_cleared(line: Line) -> Bool {
  any pallets.take_blocks(_, _, id, fate, blocks) returned pallet {
    id == line.pallet_id
      and fate == :shipped
      and blocks == line.blocks
      and was_released(pallet.batch_id, line.grade_id)
  }
}

spec fn was_released(batch_id: Int, grade_id: Int) -> Bool {
  any standings.find_batch(_, id) returned batch {
    stock = Goods { batch: batch.origin, sold_mpa: batch.sold_mpa }
    id == batch_id and batch.grade_id == grade_id and standings.was_seen_fit_to_ship(stock)
  }
}

// The same as `was_cleared`, but its batch and grade are still waiting to be checked.
spec fn was_promised(line: Line, promises: Set<(Int, Int)>) -> Bool {
  any pallets.take_blocks(_, _, id, fate, blocks) returned pallet {
    id == line.pallet_id
      and fate == :shipped
      and blocks == line.blocks
      and promises.has((pallet.batch_id, line.grade_id))
  }
}
