// The report of shipped blocks that no failure holds, but that wouldn't be allowed to ship today.
import json { Json }
import server/db { Tx }
import server/http
import server/verbs { Verbs }
import ./access { Worker }
import ./holds
import ./quality { Goods }
import ./release { Doubt }
import ./standings

pub fn add_routes(edit router: http.Router<access.Bearer>) {
  router.query("GET /in-doubt", show_doubts)
}

data Report is Json { blocks: Int, sites: List<Site> }
data Site is Json { id: Int, customer: Text, name: Text, blocks: Int, lots: List<Lot> }
data Lot is Json { batch_id: Int, grade_id: Int, blocks: Int, reason: Doubt }

fn show_doubts(_: Worker, edit tx: Tx) -> Report {
  doubts = find_doubts(edit tx)
  var sites = Map<Int, Site>()
  for row in holds.lots_at_sites(edit tx, doubts.map((goods, _) => goods.batch.id)) {
    standings.take_a_break()
    sent = row.lot
    reason = doubts.get(sent.goods) else continue  // The batch is only in doubt as another grade.
    edit site = sites.get_or_insert_by(row.site_id, () => {
      Site { id: row.site_id, customer: row.customer, name: row.site_name, blocks: 0, lots: [] }
    })

    site.blocks += sent.blocks
    site.lots.push(Lot {
      batch_id: sent.goods.batch.id,
      grade_id: sent.grade_id,
      blocks: sent.blocks,
      reason,
    })
  }

  listed = sites.values()
  Report { blocks: listed.sum(site => site.blocks), sites: listed }
}

// Each batch is judged once for each strength that it was shipped as, however many sites have it.
fn find_doubts(edit tx: Tx) -> Map<Goods, Doubt> {
  shipped = tx.all<Goods>("""
    select b.id, b.made_on, b.made_grade_id, b.cement_delivery_id, g.min_mpa as sold_mpa
    from (
      select distinct p.batch_id, l.grade_id
      from {access.shipment_lines()} l join {access.pallets()} p on p.id = l.pallet_id) sent
      join {access.batches()} b on b.id = sent.batch_id
      join {access.grades()} g on g.id = sent.grade_id
    """)

  var doubts = Map<Goods, Doubt>()
  for i, standing in standings.of_goods(edit tx, shipped) {
    if standing.doubt() is some(reason) { doubts[shipped[i]] = reason }
  }

  doubts
}
