// Customers' sites. What each of them has is in site_blocks.stet.
import error
import json { Json }
import sql { Row }
import server/db { Page, Tx }
import server/http { Created }
import server/row
import server/row_ids { Id }
import server/verbs { Verbs }
import ./access { Sites, Worker }
import ./units { Name, Paging, name_key }

pub fn add_routes(edit router: http.Router<access.Bearer>) {
  router.read("GET /sites", list_sites)
  router.change("POST /sites", add_site)
}

pub data Site is Json, Row { id: Id<Sites>, customer: Text, name: Text }

pub fn find(edit tx: Tx, id: Int) -> Site {
  tx.find<Site>(access.sites(), id) else fail error.not_found("there's no site {id}")
}

fn list_sites(_: Worker, paging: Paging) -> Page<Site> {
  db.page<Site>(access.sites(), "id", paging.page())
}

data NewSite is Json { customer: Name, name: Name }

fn add_site(worker: Worker, edit tx: Tx, new: NewSite) -> Created<Site> {
  (customer, name) = (name_key(new.customer), name_key(new.name))
  is_taken = tx.all<Site>("select * from {access.sites()}").any(other => {
    name_key(other.name) == name and name_key(other.customer) == customer
  })

  if is_taken {
    fail error.conflict("that customer already has that site", code: "name_taken")
  }

  Created(row.required(tx.execute_one<Site>("""
    insert into {access.sites_to_write(worker)} (customer, name) values ({new.customer}, {new.name})
    returning *
    """)))
}
