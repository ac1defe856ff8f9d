// Pallets. Every block is on one, with others of its batch, until it leaves the stock.
import json { Json }
import sql { Row }
import server/db { Page }
import server/http
import server/row_ids { Id }
import server/verbs { Verbs }
import ./access { Pallets, Worker }
import ./counts { Counts }
import ./units { Paging }

pub fn add_routes(edit router: http.Router<Text>) { router.read("GET /pallets", list_pallets) }

pub data Pallet is Json, Row { id: Id<Pallets>, batch_id: Int, location: Text, blocks: Counts }

data Filter is http.Query { batch_id: Int? = none, location: Text? = none, in_stock: Bool = false }

fn list_pallets(_: Worker, filter: Filter, paging: Paging) -> Page<Pallet> {
  var rows = access.pallets()
  if filter.batch_id is some(id) { rows = rows.where("batch_id = {id}") }
  if filter.location is some(location) { rows = rows.where("location = {location}") }
  if filter.in_stock { rows = rows.where("in_stock > 0") }
  db.page<Pallet>(rows, "id", paging.page())
}
