// What shipments, returns and regrades have in common. Each is a record with a header, which names
// a site, and lines, which each name blocks of one pallet and grade.
import format
import json { Json }
import sql { Row }
import server/db { Page, Tx }
import server/http
import ./units { Paging }

pub trait Header: Row + Owned + Copy { record_id(self) -> Int }

pub data Record<H, L> { header: format.Flat<H>, lines: List<L> }
pub Record<H: Json, L: Json> is Json

pub fn of<H: Header, L: Owned>(header: H, take lines: List<L>) -> Record<H, L> {
  Record { header: format.Flat(header), lines }
}

// The lines of a request.
pub type Lines<L> = List<L> where 1 <= it.size <= 100

// A line as it's read. `id` keeps a record's lines in the order that they were sent.
pub data LineRow<L> { id: Int, record_id: Int, line: L }
pub LineRow<L: Row> is Row

pub data Filter is http.Query { site_id: Int? = none }

// Returns a page of records, newest first.
pub fn list<H: Header, L: Row + Owned + Copy, Table: sql.Named>(
  edit tx: Tx,
  take headers: sql.Rows<Table>,
  lines: sql.Rows<LineRow<L>>,
  filter: Filter,
  paging: Paging,
) -> Page<Record<H, L>> {
  if filter.site_id is some(id) { headers = headers.where("site_id = {id}") }
  page = tx.page<H>(headers, "id desc", paging.page())
  Page { items: with_lines(edit tx, page.items, lines), next: page.next }
}

// Reads each header's lines.
pub fn with_lines<H: Header, L: Row + Owned + Copy>(
  edit tx: Tx,
  headers: [H],
  lines: sql.Rows<LineRow<L>>,
) -> List<Record<H, L>> {
  ids = headers.map(header => header.record_id())
  rows = tx.all<LineRow<L>>("select * from {lines} l where l.record_id = any({ids}) order by l.id")
  var by_id = Map.of(ids, id => (id, List<L>()))
  for row in rows { by_id[row.record_id].push(row.line) }
  headers.map(header => of(header, by_id[header.record_id()]))
}
