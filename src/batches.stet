// The routes for batches. A batch is blocks of one grade, made on one day from one cement delivery.
import error
import json { Json }
import sql { Row }
import time { Date }
import server/db { Tx }
import server/http { Created }
import server/row
import server/verbs { Verbs }
import ./access { Worker }
import ./calendar
import ./cement { Delivery }
import ./grades { Grade }
import ./pallets { Pallet }
import ./units { Blocks, Name }
import ./weather

pub fn add_routes(edit router: http.Router<Text>) { router.change("POST /batches", add_batch) }

data NewPallet is Json { blocks: Blocks, location: Name }
type NewPallets = List<NewPallet> where 1 <= it.size <= 500
data NewBatch is Json { made_on: Date, grade_id: Int, cement_delivery_id: Int, pallets: NewPallets }

data PalletRow is Row { batch_id: Int, location: Text, made: Int, in_stock: Int }
data Added is Json { id: Int, pallets: List<Pallet> }

fn add_batch(worker: Worker, edit tx: Tx, new: NewBatch) -> Created<Added> {
  calendar.check_has_begun(new.made_on)
  grade = tx.find<Grade>(access.grades(), new.grade_id)
    else fail error.not_found("there's no grade {new.grade_id}")
  delivery = tx.find<Delivery>(access.cement_deliveries(), new.cement_delivery_id)
    else fail error.not_found("there's no cement delivery {new.cement_delivery_id}")

  if new.made_on < delivery.delivered_on {
    fail error.conflict("that cement hadn't been delivered yet", code: "cement_came_later")
  }

  if weather.find_table(edit tx) is none {
    fail error.conflict("the manager has to set the curing table first", code: "no_curing_table")
  }

  id = row.required(tx.execute_one<Int>("""
    insert into {access.batches_to_write(worker)} (made_on, made_grade_id, cement_delivery_id)
    values ({new.made_on}, {grade.id}, {delivery.id}) returning id
    """))

  rows = new.pallets.map(pallet => {
    PalletRow {
      batch_id: id,
      location: pallet.location,
      made: pallet.blocks,
      in_stock: pallet.blocks,
    }
  })

  _ = tx.insert_all(access.pallets_to_write(worker), rows)
  pallets = tx.all<Pallet>("select * from {access.pallets()} where batch_id = {id} order by id")
  Created(Added { id, pallets })
}
