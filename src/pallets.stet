// Pallets. Every block is on one, with others of its batch, until it leaves the stock.
import error
import json { Json }
import sql { Row }
import server/db { Page, Tx }
import server/http
import server/row_ids { Id }
import server/verbs { Verbs }
import ./access { Pallets, Worker }
import ./counts { Counts, Fate }
import ./units { Blocks, Name, Paging }

pub fn add_routes(edit router: http.Router<access.Bearer>) {
  router.read("GET /pallets", list_pallets)
  router.change("POST /pallets/:id/breakages", add_breakage)
  router.change("POST /pallets/:id/moves", move_pallet)
  router.query("GET /pallets/:id/moves", list_moves)
}

pub data Pallet is Json, Row { id: Id<Pallets>, batch_id: Int, location: Text, blocks: Counts }

data Filter is http.Query { batch_id: Int? = none, location: Text? = none, in_stock: Bool = false }

fn list_pallets(_: Worker, filter: Filter, paging: Paging) -> Page<Pallet> {
  var rows = access.pallets()
  if filter.batch_id is some(id) { rows = rows.where("batch_id = {id}") }
  if filter.location is some(location) { rows = rows.where("location = {location}") }
  if filter.in_stock { rows = rows.where("in_stock > 0") }
  db.page<Pallet>(rows, "id", paging.page())
}

pub fn find(edit tx: Tx, id: Int) -> Pallet {
  tx.find<Pallet>(access.pallets(), id) else fail error.not_found("there's no pallet {id}")
}

// Call this before changing several pallets. Requests that took them in different orders would each
// wait for the other.
pub fn lock(worker: Worker, edit tx: Tx, ids: [Int]) {
  rows = access.pallets_to_write(worker)
  _ = tx.all<Int>("select id from {rows} where id = any({ids}) order by id for no key update")
}

// This is the only way that blocks leave the stock. Returns the pallet as it's left.
pub fn take_blocks(worker: Worker, edit tx: Tx, id: Int, fate: Fate, blocks: Size) -> Pallet {
  pallet = find(edit tx, id)
  left = pallet.blocks.after(fate, blocks) else fail error.conflict(
    "pallet {id} has {pallet.blocks.in_stock} left",
    code: "too_few_blocks",
  )

  changed = Pallet { ..pallet, blocks: left }
  tx.save(access.pallets_to_write(worker), pallet, changed)
  changed
}

// This is the only way that blocks come back. The caller has checked that a site has them.
pub fn put_back(worker: Worker, edit tx: Tx, id: Int, sound: Size, broken: Size) {
  pallet = find(edit tx, id)
  blocks = pallet.blocks.after_return(sound, broken) else panic("a site's blocks count as shipped")
  tx.save(access.pallets_to_write(worker), pallet, Pallet { ..pallet, blocks })
}

data Breakage is Json { blocks: Blocks }

fn add_breakage(worker: Worker, edit tx: Tx, id: Int, breakage: Breakage) -> Pallet {
  take_blocks(worker, edit tx, id, :broken, breakage.blocks)
}

data NewMove is Json { to: Name }

// A held pallet can be moved too, as it may need to be set apart.
fn move_pallet(worker: Worker, edit tx: Tx, id: Int, new: NewMove) -> Pallet {
  pallet = find(edit tx, id)
  if pallet.blocks.in_stock == 0 { fail error.conflict("pallet {id} is empty", code: "empty") }

  moved = Pallet { ..pallet, location: new.to }
  tx.save(access.pallets_to_write(worker), pallet, moved)
  tx.execute("""
    insert into {access.pallet_moves_to_write(worker)} (pallet_id, from_location, to_location)
    values ({id}, {pallet.location}, {new.to})
    """)

  moved
}

data Move is Json, Row { id: Int, from_location: Text, to_location: Text, moved_at: Moment }

fn list_moves(_: Worker, edit tx: Tx, id: Int, paging: Paging) -> Page<Move> {
  pallet = find(edit tx, id)
  tx.page<Move>(access.pallet_moves().where("pallet_id = {pallet.id}"), "id desc", paging.page())
}
