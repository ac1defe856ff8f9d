// What each customer's site has. It's added up from the records, so it can't be out of date.
import error
import json { Json }
import sql { Row }
import server/db { Tx }
import server/http
import server/verbs { Verbs }
import ./access { Worker }
import ./grades
import ./pallets
import ./quality { Goods }
import ./release { Status }
import ./sites { Site }
import ./standings

pub fn add_routes(edit router: http.Router<access.Bearer>) {
  router.query("GET /sites/:id/blocks", show_blocks)
}

// Blocks of one pallet and grade that came to a site, or if they're negative, that left it.
pub data Change is Row { site_id: Int, batch_id: Int, pallet_id: Int, grade_id: Int, blocks: Int }

// What a site has is the sum of these. A regrade's line leaves one grade, and comes to another.
pub fn changes() -> sql.Rows<Change> {
  """
    select s.site_id, p.batch_id, l.pallet_id, l.grade_id, l.blocks
    from {access.shipment_lines()} l
      join {access.shipments()} s on s.id = l.shipment_id
      join {access.pallets()} p on p.id = l.pallet_id
    union all
    select r.site_id, p.batch_id, l.pallet_id, l.grade_id, -(l.sound + l.broken)
    from {access.return_lines()} l
      join {access.returns()} r on r.id = l.return_id
      join {access.pallets()} p on p.id = l.pallet_id
    union all
    select r.site_id, p.batch_id, l.pallet_id, side.grade_id, side.blocks
    from {access.regrade_lines()} l
      join {access.regrades()} r on r.id = l.regrade_id
      join {access.pallets()} p on p.id = l.pallet_id
      cross join lateral (
        select l.grade_id, -l.blocks as blocks union all select r.to_grade_id, l.blocks) side
    """
}

// ## Checking a request

// The blocks that one line of a request names. No sum of a request's numbers can overflow an i128.
pub data Named { pallet_id: Int, grade_id: Int, blocks: i128 }

// Refuses the lines unless the site has all that they name.
pub fn check_has(edit tx: Tx, site: Site, lines: [Named]) {
  claim if succeeds { was_seen_to_have(site, lines) }

  pallet_ids = Set.of(lines.map(line => line.pallet_id)).keys()
  for id in pallet_ids { _ = pallets.find(edit tx, id) }
  for id in Set.of(lines.map(line => line.grade_id)) { _ = grades.find(edit tx, id) }

  if find_shortage(find_changes(edit tx, site, pallet_ids), lines) is some(line) {
    fail error.conflict(
      "the site hasn't that many of pallet {line.pallet_id} as grade {line.grade_id}",
      code: "not_at_site",
    )
  }
}

fn find_changes(edit tx: Tx, site: Site, pallet_ids: [Int]) -> List<Change> {
  tx.all<Change>(
    "select * from {changes()} c where c.site_id = {site.id} and c.pallet_id = any({pallet_ids})"
  )
}

// Returns a line of whose pallet and grade the lines together name more than the site has.
fn find_shortage(history: [Change], lines: [Named]) -> Named? {
  claim (result is none) == has_all(history, lines)

  for line in lines {
    named = lines
      .filter(other => other.pallet_id == line.pallet_id and other.grade_id == line.grade_id)
      .sum(other => other.blocks)
    at_site = history
      .filter(change => change.pallet_id == line.pallet_id and change.grade_id == line.grade_id)
      .sum(change => change.blocks)

    if named > at_site { return line }
  }

  none
}

// The site's records of the lines' pallets have been read, and show that it has all that they name.
pub spec fn was_seen_to_have(site: Site, lines: [Named]) -> Bool {
  any find_changes(_, asked, pallet_ids) returned history {
    asked.id == site.id
      and (every line in lines { pallet_ids.has(line.pallet_id) })
      and has_all(history, lines)
  }
}

spec fn has_all(history: [Change], lines: [Named]) -> Bool {
  every line in lines {
    left_after(history, lines, line.pallet_id, line.grade_id) >= 0
  }
}

// What a site would have of a pallet and grade, once the lines' blocks had gone.
spec fn left_after(history: [Change], lines: [Named], pallet_id: Int, grade_id: Int) -> Int {
  history.sum(each => if each.pallet_id == pallet_id and each.grade_id == grade_id {
    each.blocks
  } else {
    0
  })
    - lines.sum(each => if each.pallet_id == pallet_id and each.grade_id == grade_id {
      each.blocks
    } else {
      0
    })
}

// However a request splits its blocks among lines, it never leaves a site owing any.
pub proof fn no_block_leaves_twice(
  history: [Change],
  lines: [Named],
  pallet_id: Int,
  grade_id: Int,
) {
  require left_after(history, [], pallet_id, grade_id) >= 0

  claim if find_shortage(history, lines) is none {
    left_after(history, lines, pallet_id, grade_id) >= 0
  }
}

// ## The report

data Report is Json { blocks: Int, lines: List<Line> }
data Line is Json { pallet_id: Int, batch_id: Int, grade_id: Int, blocks: Int, status: Status }
data OnSite is Row { pallet_id: Int, grade_id: Int, blocks: Int, goods: Goods }

fn show_blocks(_: Worker, edit tx: Tx, id: Int) -> Report {
  site = sites.find(edit tx, id)
  rows = tx.all<OnSite>("""
    select has.pallet_id, has.grade_id, has.blocks, g.min_mpa as sold_mpa,
      b.id, b.made_on, b.made_grade_id, b.cement_delivery_id
    from (
      select c.batch_id, c.pallet_id, c.grade_id, coalesce(sum(c.blocks), 0) as blocks
      from {changes()} c where c.site_id = {site.id}
      group by c.batch_id, c.pallet_id, c.grade_id having sum(c.blocks) > 0) has
      join {access.batches()} b on b.id = has.batch_id
      join {access.grades()} g on g.id = has.grade_id
    order by has.pallet_id, has.grade_id
    """)

  statuses = find_statuses(edit tx, Set.of(rows.map(row => row.goods)).keys())
  lines = rows.map(row => {
    Line {
      pallet_id: row.pallet_id,
      batch_id: row.goods.batch.id,
      grade_id: row.grade_id,
      blocks: row.blocks,
      status: statuses[row.goods],
    }
  })

  Report { blocks: lines.sum(line => line.blocks), lines }
}

fn find_statuses(edit tx: Tx, all_goods: [Goods]) -> Map<Goods, Status> {
  var statuses = Map<Goods, Status>()
  for goods in all_goods.chunks(standings.batches_at_once) {
    for i, standing in standings.of_goods(edit tx, goods) { statuses[goods[i]] = standing.status }
  }

  statuses
}
