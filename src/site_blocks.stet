// What each customer's site has. It's added up from the records, so it can't be out of date.
import error
import json { Json }
import sql { Row }
import server/db { Tx }
import server/http
import server/verbs { Verbs }
import ./access { Worker }
import ./grades
import ./pallets
import ./quality { Goods }
import ./release { Status }
import ./sites { Site }
import ./standings { Lot }

pub fn add_routes(edit router: http.Router<access.Bearer>) {
  router.query("GET /sites/:id/blocks", show_blocks)
}

// Blocks of one pallet and grade that came to a site, or if they're negative, that left it.
pub data Change is Row { site_id: Int, batch_id: Int, pallet_id: Int, grade_id: Int, blocks: Int }

// What a site has is the sum of these. A regrade's line leaves one grade, and comes to another.
fn changes() -> sql.Rows<Change> {
  """
    select s.site_id, p.batch_id, l.pallet_id, l.grade_id, l.blocks
    from {access.shipment_lines()} l
      join {access.shipments()} s on s.id = l.shipment_id
      join {access.pallets()} p on p.id = l.pallet_id
    union all
    select r.site_id, p.batch_id, l.pallet_id, l.grade_id, -(l.sound + l.broken)
    from {access.return_lines()} l
      join {access.returns()} r on r.id = l.return_id
      join {access.pallets()} p on p.id = l.pallet_id
    union all
    select r.site_id, p.batch_id, l.pallet_id, side.grade_id, side.blocks
    from {access.regrade_lines()} l
      join {access.regrades()} r on r.id = l.regrade_id
      join {access.pallets()} p on p.id = l.pallet_id
      cross join lateral (
        select l.grade_id, -l.blocks as blocks union all select r.to_grade_id, l.blocks) side
    """
}

data Total is Row { place_id: Int, lot: Lot }

// Adds the changes up for each batch, grade and `place`, which is `c.site_id` or `c.pallet_id`.
// A lot has the grade that its site has it as, whatever has become of its batch since.
fn add_up(some_changes: sql.Rows<Change>, place: sql.Fragment<Total>) -> sql.Rows<Total> {
  """
    select has.place_id, has.grade_id, has.blocks, g.min_mpa as sold_mpa,
      b.id, b.made_on, b.made_grade_id, b.cement_delivery_id
    from (
      select {place} as place_id, c.batch_id, c.grade_id, coalesce(sum(c.blocks), 0) as blocks
      from {some_changes} c
      group by place_id, c.batch_id, c.grade_id having sum(c.blocks) > 0) has
      join {access.batches()} b on b.id = has.batch_id
      join {access.grades()} g on g.id = has.grade_id
    """
}

// ## Where batches have gone

// This counts blocks that have since come back.
pub fn was_ever_sent(edit tx: Tx, batch_id: Int) -> Bool {
  tx.one<Int>("select 1 from {changes()} c where c.batch_id = {batch_id} limit 1") is not none
}

// Returns each batch once for each strength that any site has ever had it as.
pub fn all_goods_sent(edit tx: Tx) -> Set<Goods> {
  Set.of(tx.all<Goods>("""
    select b.id, b.made_on, b.made_grade_id, b.cement_delivery_id, g.min_mpa as sold_mpa
    from (select distinct c.batch_id, c.grade_id from {changes()} c) sent
      join {access.batches()} b on b.id = sent.batch_id
      join {access.grades()} g on g.id = sent.grade_id
    """))
}

// A site, and what a report says of some of its lots. `blocks` counts just those.
pub data SiteLots<T> { id: Int, customer: Text, name: Text, blocks: Int, lots: List<T> }

pub SiteLots<T: Json> is Json

data AtSite is Row { total: Total, customer: Text, name: Text }

// Lists what the sites have of the batches, in order of site, batch and grade. It leaves out a lot
// if `describe` returns none, and a site if that leaves it nothing.
pub fn lots_by_site<T: Owned + Copy>(
  edit tx: Tx,
  batch_ids: [Int],
  describe: fn(Lot) -> T? fails error.Error,
) -> List<SiteLots<T>> {
  var by_id = Map<Int, SiteLots<T>>()
  for some_ids in batch_ids.sorted().chunks(standings.batches_at_once) {
    for row in lots_at_sites(edit tx, some_ids) {
      (id, lot) = (row.total.place_id, row.total.lot)
      described = describe(lot) else continue
      edit site = by_id.get_or_insert_by(id, () => {
        SiteLots { id, customer: row.customer, name: row.name, blocks: 0, lots: [] }
      })

      site.blocks += lot.blocks
      site.lots.push(described)
    }
  }

  by_id.values().sorted_by(site => site.id)
}

fn lots_at_sites(edit tx: Tx, batch_ids: [Int]) -> List<AtSite> {
  by_site = add_up(changes().where("batch_id = any({batch_ids})"), place: "c.site_id")
  tx.all<AtSite>("""
    select t.*, site.customer, site.name
    from {by_site} t join {access.sites()} site on site.id = t.place_id
    order by t.place_id, t.id, t.grade_id
    """)
}

// ## Checking a request

// The blocks that one line of a request names. No sum of a request's numbers can overflow an i128.
pub data Named { pallet_id: Int, grade_id: Int, blocks: i128 }

// Refuses the lines unless the site has all that they name.
pub fn check_has(edit tx: Tx, site: Site, lines: [Named]) {
  claim if succeeds { was_seen_to_have(site, lines) }

  pallet_ids = Set.of(lines.map(line => line.pallet_id)).keys()
  for id in pallet_ids { _ = pallets.find(edit tx, id) }
  for id in Set.of(lines.map(line => line.grade_id)) { _ = grades.find(edit tx, id) }

  if find_shortage(find_changes(edit tx, site, pallet_ids), lines) is some(line) {
    fail error.conflict(
      "the site hasn't that many of pallet {line.pallet_id} as grade {line.grade_id}",
      code: "not_at_site",
    )
  }
}

fn find_changes(edit tx: Tx, site: Site, pallet_ids: [Int]) -> List<Change> {
  tx.all<Change>(
    "select * from {changes()} c where c.site_id = {site.id} and c.pallet_id = any({pallet_ids})"
  )
}

// Returns a line of whose pallet and grade the lines together name more than the site has.
fn find_shortage(history: [Change], lines: [Named]) -> Named? {
  claim (result is none) == has_all(history, lines)

  for line in lines {
    named = lines
      .filter(other => other.pallet_id == line.pallet_id and other.grade_id == line.grade_id)
      .sum(other => other.blocks)
    at_site = history
      .filter(change => change.pallet_id == line.pallet_id and change.grade_id == line.grade_id)
      .sum(change => change.blocks)

    if named > at_site { return line }
  }

  none
}

// The site's records of the lines' pallets have been read, and show that it has all that they name.
pub spec fn was_seen_to_have(site: Site, lines: [Named]) -> Bool {
  any find_changes(_, asked, pallet_ids) returned history {
    asked.id == site.id
      and (every line in lines { pallet_ids.has(line.pallet_id) })
      and has_all(history, lines)
  }
}

spec fn has_all(history: [Change], lines: [Named]) -> Bool {
  every line in lines {
    left_after(history, lines, line.pallet_id, line.grade_id) >= 0
  }
}

// What a site would have of a pallet and grade, once the lines' blocks had gone.
spec fn left_after(history: [Change], lines: [Named], pallet_id: Int, grade_id: Int) -> Int {
  history.sum(each => if each.pallet_id == pallet_id and each.grade_id == grade_id {
    each.blocks
  } else {
    0
  })
    - lines.sum(each => if each.pallet_id == pallet_id and each.grade_id == grade_id {
      each.blocks
    } else {
      0
    })
}

// However a request splits its blocks among lines, it never leaves a site owing any.
pub proof fn no_block_leaves_twice(
  history: [Change],
  lines: [Named],
  pallet_id: Int,
  grade_id: Int,
) {
  require left_after(history, [], pallet_id, grade_id) >= 0

  claim if find_shortage(history, lines) is none {
    left_after(history, lines, pallet_id, grade_id) >= 0
  }
}

// ## The report on one site

data Report is Json { blocks: Int, lines: List<Line> }
data Line is Json { pallet_id: Int, batch_id: Int, grade_id: Int, blocks: Int, status: Status }

fn show_blocks(_: Worker, edit tx: Tx, id: Int) -> Report {
  site = sites.find(edit tx, id)
  by_pallet = add_up(changes().where("site_id = {site.id}"), place: "c.pallet_id")
  totals = tx.all<Total>("select * from {by_pallet} t order by t.place_id, t.grade_id")
  standing = standings.of_goods(edit tx, Set.of(totals.map(total => total.lot.goods)))
  lines = totals.map(total => {
    Line {
      pallet_id: total.place_id,
      batch_id: total.lot.goods.batch.id,
      grade_id: total.lot.grade_id,
      blocks: total.lot.blocks,
      status: standing[total.lot.goods].status,
    }
  })

  Report { blocks: lines.sum(line => line.blocks), lines }
}
