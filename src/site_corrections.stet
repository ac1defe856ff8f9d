// Putting right a shipment that was booked to the wrong site.
import error
import json { Json }
import server/db { Tx }
import server/http
import server/verbs { Verbs }
import ./access { Manager }
import ./shipments { Shipment }
import ./site_blocks
import ./sites { Site }
import ./units { Name }

pub fn add_routes(edit router: http.Router<access.Bearer>) {
  router.change("PUT /shipments/:id/site", correct_site)
}

data NewSiteCorrection is Json { site_id: Int, reason: Name }

// Nothing leaves the yard, so no status matters here.
fn correct_site(manager: Manager, edit tx: Tx, id: Int, new: NewSiteCorrection) -> Shipment {
  claim never uses access.pallets_to_write
  claim never uses access.batches_to_write
  claim never uses access.batches_to_correct

  shipment = shipments.find(edit tx, id)
  to = sites.find(edit tx, new.site_id)
  if to.id.value == shipment.site_id {
    fail error.conflict("shipment {id} already has site {to.id}", code: "same_site")
  }

  // Returns and regrades stay with the old site, and mustn't come to more than it was sent.
  from = sites.find(edit tx, shipment.site_id)
  site_blocks.check_has(edit tx, from, shipment.lines.map(line => line.named()))

  save_correction(manager, edit tx, shipment, to, new.reason)
  shipments.find(edit tx, id)
}

// main.stet has the rule that any caller of this has to keep.
fn save_correction(manager: Manager, edit tx: Tx, shipment: Shipment, to: Site, reason: Str) {
  tx.execute("""
    insert into {access.site_corrections_to_write(manager)}
      (shipment_id, from_site_id, to_site_id, reason, recorded_by)
    values ({shipment.id}, {shipment.site_id}, {to.id}, {reason}, {manager.worker.account_id})
    """)

  tx.must_change(
    "update {access.shipments_to_correct(manager)} set site_id = {to.id} where id = {shipment.id}"
  )
}

// ## What has to come before a correction is saved

// The shipment is as it was read, and is leaving a site that has all of its blocks.
pub spec fn was_checked(shipment: Shipment, to: Site) -> Bool {
  to.id.value != shipment.site_id
    and (any shipments.find(_, _) returned found { found == shipment })
    and any sites.find(_, id) returned from {
      id == shipment.site_id
        and site_blocks.was_seen_to_have(from, shipment.lines.map(line => line.named()))
    }
}
