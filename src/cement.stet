// Cement deliveries. Each batch names the one that it was made from.
import error
import json { Json }
import sql { Row }
import time { Date }
import server/db { Page, Tx }
import server/http { Created }
import server/row
import server/row_ids { Id }
import server/verbs { Verbs }
import ./access { CementDeliveries, Worker }
import ./calendar
import ./units { Name, Paging, name_key }

pub fn add_routes(edit router: http.Router<access.Bearer>) {
  router.read("GET /cement-deliveries", list_deliveries)
  router.change("POST /cement-deliveries", add_delivery)
}

pub data Delivery is Json, Row {
  id: Id<CementDeliveries>,
  supplier: Text,
  docket: Text,
  kilograms: Int,
  delivered_on: Date,
}

fn list_deliveries(_: Worker, paging: Paging) -> Page<Delivery> {
  db.page<Delivery>(access.cement_deliveries(), "id desc", paging.page())
}

type Kilograms = Int where 1 <= it <= 100_000_000
data NewDelivery is Json { supplier: Name, docket: Name, kilograms: Kilograms, delivered_on: Date }

// If one delivery were recorded twice, a failure would only reach some of its batches.
fn add_delivery(worker: Worker, edit tx: Tx, new: NewDelivery) -> Created<Delivery> {
  calendar.check_has_begun(new.delivered_on)
  (supplier, docket) = (name_key(new.supplier), name_key(new.docket))
  is_taken = tx.all<Delivery>("select * from {access.cement_deliveries()}").any(other => {
    name_key(other.docket) == docket and name_key(other.supplier) == supplier
  })

  if is_taken {
    fail error.conflict("that docket is already recorded", code: "docket_taken")
  }

  Created(row.required(tx.execute_one<Delivery>("""
    insert into {access.cement_deliveries_to_write(worker)}
      (supplier, docket, kilograms, delivered_on)
    values ({new.supplier}, {new.docket}, {new.kilograms}, {new.delivered_on})
    returning *
    """)))
}
