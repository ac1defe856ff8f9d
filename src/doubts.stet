// The report of blocks at sites that no failure holds, but that wouldn't be allowed to ship today.
import json { Json }
import server/db { Tx }
import server/http
import server/verbs { Verbs }
import ./access { Worker }
import ./release { Doubt }
import ./site_blocks { SiteLots }
import ./standings

pub fn add_routes(edit router: http.Router<access.Bearer>) {
  router.query("GET /in-doubt", show_doubts)
}

data Report is Json { blocks: Int, sites: List<SiteLots<InDoubt>> }
data InDoubt is Json { batch_id: Int, grade_id: Int, blocks: Int, reason: Doubt }

fn show_doubts(_: Worker, edit tx: Tx) -> Report {
  standing = standings.of_goods(edit tx, site_blocks.all_goods_sent(edit tx))
  batch_ids = Set.of(standing.filter_map((goods, found) => found.doubt().map(_ => goods.batch.id)))
  sites = site_blocks.lots_by_site(edit tx, batch_ids.keys(), lot => {
    reason = try standing[lot.goods].doubt()  // Its batch may only be in doubt as another grade.
    InDoubt { batch_id: lot.goods.batch.id, grade_id: lot.grade_id, blocks: lot.blocks, reason }
  })

  Report { blocks: sites.sum(site => site.blocks), sites }
}
