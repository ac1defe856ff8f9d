// A block yard's service, which releases concrete blocks for sale as they cure and pass their
// tests. Any number of copies can share the database. NOTES.md lists the rules that must always
// hold.

import cores
import keys
import settings
import system
import server/config
import server/db { Db, Tx }
import server/http
import ./access
import ./accounts
import ./batches
import ./calendar
import ./cement
import ./database
import ./doubts
import ./grades
import ./holds
import ./pallets
import ./regrades
import ./returns as site_returns  // A claim reads `returns` as a word of its own.
import ./samples
import ./shipments
import ./site_blocks
import ./site_corrections
import ./sites
import ./stock
import ./weather

// No route saves a shipment unless it has found, in the same transaction, that every line's batch
// has cured, is covered by a pass, and isn't held.
claim before shipments.save_shipment(_, _, _, lines) inside db.change {
  every line in lines { shipments.was_cleared(line) }
}

claim never uses access.shipment_lines_to_write except [shipments.save_shipment]

// No route saves a return or a regrade unless it has found, in the same transaction, that the site
// has all of the blocks that it names.
claim before site_returns.save_return(_, _, site, _, lines) inside db.change {
  site_returns.were_taken_back(site, lines)
}

claim before regrades.save_regrade(_, _, site, _, grade, lines) inside db.change {
  regrades.was_checked(site, grade, lines)
}

claim never uses access.return_lines_to_write except [site_returns.save_return]
claim never uses access.regrade_lines_to_write except [regrades.save_regrade]

// No route changes a shipment's site unless it has found, in the same transaction, that the old
// site has all of the shipment's blocks.
claim before site_corrections.save_correction(_, _, shipment, to, _) inside db.change {
  site_corrections.was_checked(shipment, to)
}

claim never uses access.shipments_to_write except [shipments.save_shipment]
claim never uses access.shipments_to_correct except [site_corrections.save_correction]
claim never uses access.site_corrections_to_write except [site_corrections.save_correction]

// No route saves a batch from more than three days ago, unless its caller is a manager.
claim before batches.save_batch(caller, _, made_on, _, _) inside db.change {
  caller.role == :manager
    or any calendar.today returned today { made_on.day_number() >= today.day_number() - 3 }
}

claim never uses access.batches_to_write except [batches.save_batch, samples.update_weakest]

// Pallets hold every count. The database can't tell a new pallet that wasn't really made.
claim never uses access.pallets_to_write except [
  batches.add_batch,
  batches.remove_batch,
  pallets.lock,
  pallets.take_blocks,
  pallets.put_back,
  pallets.move_pallet,
]

fn add_routes(edit router: http.Router<access.Bearer>) {
  accounts.add_routes(edit router)
  grades.add_routes(edit router)
  weather.add_routes(edit router)
  cement.add_routes(edit router)
  batches.add_routes(edit router)
  pallets.add_routes(edit router)
  samples.add_routes(edit router)
  sites.add_routes(edit router)
  shipments.add_routes(edit router)
  site_corrections.add_routes(edit router)
  site_blocks.add_routes(edit router)
  site_returns.add_routes(edit router)
  regrades.add_routes(edit router)
  holds.add_routes(edit router)
  doubts.add_routes(edit router)
  stock.add_routes(edit router)
  router.health("/healthz", () => true)
}

// HOSTS lists the names that the server answers to, and DATABASE_URL names the database.
fn main() {
  system.private_file_modes()  // so that this machine's other users can't read what it saves
  host = settings.host("HOST") else "127.0.0.1"
  port = settings.port("PORT") else 8080
  admin_token = Keys.get("ADMIN_TOKEN") else fail config.invalid("ADMIN_TOKEN", "it isn't set")
  if not keys.has_min_size(admin_token, 16) {
    fail config.invalid("ADMIN_TOKEN", "it's under 16 bytes, so it could be guessed")
  }

  yard_zone = calendar.zone_from_settings()

  // This has room for the largest batch, with the longest locations.
  http_config = http.Config { max_body: 1_000_000 }

  // Check the settings first, since a migration can't be undone.
  http_config.validate(host)

  // Transactions behave as if they ran one at a time, across all copies of the server. So what a
  // handler has checked is still true when it commits.
  var opened = db.open_from_settings(db.all_serializable())
  opened.migrate<database.Migrations>()

  // Up to four cores serve requests. They share what's created above, and the database's
  // connections. Each has its own copy of anything that's created inside this call.
  cores.each(config.core_count(port), _ => {
    with Db = opened, settings.Given = settings.give(yard_zone) {
      http.serve(
        host,
        port,
        http_config,
        request => access.sign_in(request, admin_token),
        http.json_errors,
        add_routes,
      )
    }
  })
}
