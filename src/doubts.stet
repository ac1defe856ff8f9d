// The report of blocks at sites that no failure holds, but that wouldn't be allowed to ship today.
import json { Json }
import server/db { Tx }
import server/http
import server/verbs { Verbs }
import ./access { Worker }
import ./holds { AtSite }
import ./quality { Goods }
import ./release { Doubt }
import ./site_blocks
import ./standings { batches_at_once }

pub fn add_routes(edit router: http.Router<access.Bearer>) {
  router.query("GET /in-doubt", show_doubts)
}

data Report is Json { blocks: Int, sites: List<Site> }
data Site is Json { id: Int, customer: Text, name: Text, blocks: Int, lots: List<Lot> }
data Lot is Json { batch_id: Int, grade_id: Int, blocks: Int, reason: Doubt }

fn show_doubts(_: Worker, edit tx: Tx) -> Report {
  doubts = find_doubts(edit tx)
  batch_ids = Set.of(doubts.map((goods, _) => goods.batch.id)).keys().sorted()
  var sites = Map<Int, Site>()
  for some_ids in batch_ids.chunks(batches_at_once) {
    for row in holds.lots_at_sites(edit tx, some_ids) {
      // The batch may only be in doubt as another grade.
      if doubts.get(row.lot.goods) is some(reason) { add_lot(edit sites, row, reason) }
    }
  }

  listed = sites.values().sorted_by(site => site.id)
  Report { blocks: listed.sum(site => site.blocks), sites: listed }
}

fn add_lot(edit sites: Map<Int, Site>, row: AtSite, reason: Doubt) {
  edit site = sites.get_or_insert_by(row.site_id, () => {
    Site { id: row.site_id, customer: row.customer, name: row.site_name, blocks: 0, lots: [] }
  })

  (batch_id, grade_id, blocks) = (row.lot.goods.batch.id, row.lot.grade_id, row.lot.blocks)
  site.blocks += blocks
  site.lots.push(Lot { batch_id, grade_id, blocks, reason })
}

// Each batch is judged once for each strength that a site has had it as, however many sites have.
fn find_doubts(edit tx: Tx) -> Map<Goods, Doubt> {
  shipped = tx.all<Goods>("""
    select b.id, b.made_on, b.made_grade_id, b.cement_delivery_id, g.min_mpa as sold_mpa
    from (select distinct c.batch_id, c.grade_id from {site_blocks.changes()} c) sent
      join {access.batches()} b on b.id = sent.batch_id
      join {access.grades()} g on g.id = sent.grade_id
    """)

  var doubts = Map<Goods, Doubt>()
  for goods in shipped.chunks(batches_at_once) {
    for i, standing in standings.of_goods(edit tx, goods) {
      if standing.doubt() is some(reason) { doubts[goods[i]] = reason }
    }
  }

  doubts
}
