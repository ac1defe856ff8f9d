// The report of what failed tests have put on hold, in the yard and at customers' sites.
import error
import json { Json }
import sql { Row }
import server/db { Tx }
import server/http
import server/verbs { Verbs }
import ./access { Worker }
import ./quality { Goods, Origin, Tested }
import ./site_blocks { SiteLots }
import ./standings { Lot, Nearest }

pub fn add_routes(edit router: http.Router<access.Bearer>) {
  router.query("GET /holds", show_holds)
}

// Each list has only what's held. `batch_ids` has every batch that's in either of the others.
data Report is Json {
  in_yard: Int = 0,
  at_sites: Int = 0,
  batch_ids: List<Int> = [],
  pallets: List<HeldPallet> = [],
  sites: List<HeldAtSite> = [],
}

data HeldPallet is Json { id: Int, location: Text, held: Held }
data HeldAtSite is Json { id: Int, customer: Text, name: Text, blocks: Int, held: List<Held> }
data Held is Json { batch_id: Int, grade_id: Int, blocks: Int, held_by_batches: List<Int> }

data Filter is http.Query { failed_batch: Int? = none }

fn show_holds(_: Worker, edit tx: Tx, filter: Filter) -> Report {
  match filter.failed_batch {
    some(id) => report_on_failure(edit tx, id)
    none => report_on(edit tx, suspect_batches(edit tx, none), _ => true)
  }
}

// This asks two questions of each lot, and they need different results. `report_on` asks which
// failures are nearest to it, and reads only its nearest results. But this failure may hold it from
// behind a nearer one, and only the results between the two can show whether a pass is in the way.
fn report_on_failure(edit tx: Tx, batch_id: Int) -> Report {
  failure = find_result(edit tx, batch_id) else return Report {}
  suspects = suspect_batches(edit tx, batch_id)
  in_between = results_around(edit tx, failure.batch, suspects)

  // A batch may be on many pallets, and at many sites.
  var is_held = Map<Goods, Bool>()
  report_on(edit tx, suspects, goods => {
    if not is_held.has(goods) {
      standings.take_a_break()
      is_held[goods] = failure.holds(goods, in_between)
    }

    is_held[goods]
  })
}

// Lists the held blocks of the suspects, apart from any that aren't wanted.
fn report_on(
  edit tx: Tx,
  suspects: [Int],
  is_wanted: fn(Goods) -> Bool fails error.Error,
) -> Report {
  nearest = standings.nearest_results(edit tx, suspects)
  var pallets = List<HeldPallet>()
  for some_ids in suspects.sorted().chunks(standings.batches_at_once) {
    for row in lots_in_yard(edit tx, some_ids) {
      if is_wanted(row.lot.goods) and as_held(row.lot, nearest) is some(held) {
        pallets.push(HeldPallet { id: row.pallet_id, location: row.location, held })
      }
    }
  }

  sites = site_blocks.lots_by_site(edit tx, suspects, lot => {
    if is_wanted(lot.goods) { as_held(lot, nearest) } else { none }
  })

  var batch_ids = Set.of(pallets.map(pallet => pallet.held.batch_id))
  for site in sites { batch_ids.extend(site.lots.map(held => held.batch_id)) }
  Report {
    in_yard: pallets.sum(pallet => pallet.held.blocks),
    at_sites: sites.sum(site => site.blocks),
    batch_ids: batch_ids.keys().sorted(),
    pallets: pallets.sorted_by(pallet => pallet.id),
    sites: as_held_at_sites(sites),
  }
}

fn as_held(lot: Lot, nearest: Nearest) -> Held? {
  held_by_batches = quality.judge(lot.goods, nearest.to(lot.goods.batch)).held_by
  if held_by_batches.is_empty() { return none }
  Held { batch_id: lot.goods.batch.id, grade_id: lot.grade_id, blocks: lot.blocks, held_by_batches }
}

// This report calls a site's lots `held`.
fn as_held_at_sites(take sites: List<SiteLots<Held>>) -> List<HeldAtSite> {
  var renamed = List<HeldAtSite>()
  for site in take sites {
    SiteLots { id, customer, name, blocks, lots } = take site
    renamed.push(HeldAtSite { id, customer, name, blocks, held: lots })
  }

  renamed
}

fn all_results() -> sql.Rows<Tested> {
  """
    select b.*, g.min_mpa as made_mpa
    from {access.batches()} b join {access.grades()} g on g.id = b.made_grade_id
    where b.weakest_mpa is not null
    """
}

// Returns none for a batch with no result, and fails if there's no such batch.
fn find_result(edit tx: Tx, batch_id: Int) -> Tested? {
  found = tx.find<Tested>(all_results(), batch_id)
  if found is none { _ = standings.find_batch(edit tx, batch_id) }
  found
}

// Returns the results that are related to a failure, from the day of its first suspect to that of
// its last. No other can stop it from reaching one, by `results_in_between_are_enough`.
fn results_around(edit tx: Tx, failed: Origin, suspects: [Int]) -> List<Tested> {
  tx.all<Tested>("""
    select t.*
    from {all_results()} t
      join (
        select min(x.made_on) as first_day, max(x.made_on) as last_day
        from {access.batches()} x where x.id = any({suspects})) span
        on t.made_on between span.first_day and span.last_day
    where t.made_grade_id = {failed.made_grade_id}
      or t.cement_delivery_id = {failed.cement_delivery_id}
    """)
}

// Returns the batches that lie between the passes on either side of a failure, along either link.
// That's all that can be held, by `a_downgrade_adds_no_hold`. It's `quality_rules.holds` again in
// SQL, and holds.tests compares the two.
fn suspect_batches(edit tx: Tx, failed_batch: Int?) -> List<Int> {
  tx.all<Int>("""
    with tested as not materialized (
      select b.*, b.weakest_mpa >= g.min_mpa as passed
      from {access.batches()} b join {access.grades()} g on g.id = b.made_grade_id
      where b.weakest_mpa is not null),
    failed as (
      select * from tested where not passed and ({failed_batch}::bigint is null or id = {failed_batch}))
    select x.id from failed f
      left join lateral (
        select * from tested t
        where t.passed and t.made_grade_id = f.made_grade_id and (t.made_on, t.id) < (f.made_on, f.id)
        order by t.made_on desc, t.id desc limit 1) earlier on true
      left join lateral (
        select * from tested t
        where t.passed and t.made_grade_id = f.made_grade_id and (t.made_on, t.id) > (f.made_on, f.id)
        order by t.made_on, t.id limit 1) later on true
      join {access.batches()} x on x.made_grade_id = f.made_grade_id
        and (x.made_on, x.id) > (coalesce(earlier.made_on, '-infinity'), coalesce(earlier.id, 0))
        and (x.made_on, x.id) < (coalesce(later.made_on, 'infinity'), coalesce(later.id, 0))
    union
    select x.id from failed f
      left join lateral (
        select * from tested t
        where t.passed and t.cement_delivery_id = f.cement_delivery_id
          and (t.made_on, t.id) < (f.made_on, f.id)
        order by t.made_on desc, t.id desc limit 1) earlier on true
      left join lateral (
        select * from tested t
        where t.passed and t.cement_delivery_id = f.cement_delivery_id
          and (t.made_on, t.id) > (f.made_on, f.id)
        order by t.made_on, t.id limit 1) later on true
      join {access.batches()} x on x.cement_delivery_id = f.cement_delivery_id
        and (x.made_on, x.id) > (coalesce(earlier.made_on, '-infinity'), coalesce(earlier.id, 0))
        and (x.made_on, x.id) < (coalesce(later.made_on, 'infinity'), coalesce(later.id, 0))
    """)
}

data InYard is Row { pallet_id: Int, location: Text, lot: Lot }

fn lots_in_yard(edit tx: Tx, batch_ids: [Int]) -> List<InYard> {
  tx.all<InYard>("""
    select p.id as pallet_id, p.location, p.in_stock as blocks, b.*, g.min_mpa as sold_mpa
    from {access.pallets()} p
      join {access.batches()} b on b.id = p.batch_id
      join {access.grades()} g on g.id = b.grade_id
    where b.id = any({batch_ids}) and p.in_stock > 0
    order by p.id
    """)
}
