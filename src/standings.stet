// Reads batches, and what they're judged on. No status is stored, so none can be out of date.
import error
import sql { Row }
import tasks
import server/db { Tx }
import ./access
import ./calendar
import ./counts { Counts }
import ./quality { Goods, Origin, Tested }
import ./release { Standing, Weather }
import ./units { Strength }
import ./weather

// `grade_id` is what its stock is sold as now, and `sold_mpa` is that grade's strength.
pub data Batch is Row { origin: Origin, grade_id: Int, sold_mpa: Strength, blocks: Counts }

// Its blocks that are still in the yard.
pub fn Batch.stock(self) -> Goods { Goods { batch: @origin, sold_mpa: @sold_mpa } }

// Blocks of one batch and grade that are in one place.
pub data Lot is Row { goods: Goods, grade_id: Int, blocks: Int }

// The columns of a Counts, for a set of pallets.
pub const summed_counts: Sql = """
  coalesce(sum(made), 0) as made, coalesce(sum(in_stock), 0) as in_stock,
  coalesce(sum(shipped), 0) as shipped, coalesce(sum(tested), 0) as tested,
  coalesce(sum(broken), 0) as broken
  """

pub fn all_batches() -> sql.Rows<Batch> {
  """
    select b.*, g.min_mpa as sold_mpa, blocks.*
    from {access.batches()} b
      join {access.grades()} g on g.id = b.grade_id
      cross join lateral (
        select {summed_counts} from {access.pallets()} p where p.batch_id = b.id) blocks
    """
}

pub fn batches_in_stock() -> sql.Rows<Batch> {
  all_batches().where("id in (select p.batch_id from {access.pallets()} p where p.in_stock > 0)")
}

pub fn find_batch(edit tx: Tx, id: Int) -> Batch {
  tx.find<Batch>(all_batches(), id) else fail error.not_found("there's no batch {id}")
}

// Returns the standing of each batch's stock, in the same order.
pub fn of_batches(edit tx: Tx, batches: [Batch]) -> List<Standing> {
  assess_each(edit tx, batches.map(batch => batch.stock()), take_a_break)
}

// The same for blocks that have shipped, perhaps as another grade than their batch has now. There
// may be any number of these.
pub fn of_goods(edit tx: Tx, all_goods: Set<Goods>) -> Map<Goods, Standing> {
  var found = Map<Goods, Standing>()
  for goods in all_goods.keys().chunks(batches_at_once) {
    for i, standing in take assess_each(edit tx, goods, take_a_break) { found[goods[i]] = standing }
  }

  found
}

// Years of shipments are worked through a part at a time. A request is stopped if it reads too many
// rows at once, or computes for 3 s between two statements.
pub const batches_at_once = 500

// A request is stopped if it computes for 250 ms without one. Only a query may take one.
pub fn take_a_break() {
  if not tasks.yield_now() { fail error.stopped("the request has ended") }
}

fn assess_each(edit tx: Tx, goods: [Goods], before_each: fn() fails error.Error) -> List<Standing> {
  claim if succeeds {
    result.size == goods.size and every i in 0..goods.size {
      if result[i].status == :ready { was_seen_fit_to_ship(goods[i]) }
    }
  }

  earliest = goods.map(each => each.batch.made_on).min() else return []
  yard_weather = Weather {
    table: weather.find_table(edit tx) else panic("a batch is only recorded once there's a table"),
    temperatures: weather.temperatures_after(edit tx, earliest),
    today: calendar.today(),
  }

  nearest = nearest_results(edit tx, goods.map(each => each.batch.id))
  var found = List<Standing>()
  for at, each in goods {
    invariant found.size == at and every i in 0..at {
      if found[i].status == :ready { was_seen_fit_to_ship(goods[i]) }
    }

    before_each()
    found.push(release.assess(each, nearest.to(each.batch), yard_weather))
  }

  found
}

pub fn of_batch(edit tx: Tx, batch: Batch) -> Standing {
  claim if succeeds and result.status == :ready { was_seen_fit_to_ship(batch.stock()) }

  assess_each(edit tx, [batch.stock()], () => {})[0]
}

// The table, the temperatures since they were made, the date and their nearest results have been
// read, and show that the goods have cured, are covered, and aren't held.
pub spec fn was_seen_fit_to_ship(goods: Goods) -> Bool {
  any weather.find_table(_) returned some(table) {
    any weather.temperatures_after(_, since) returned temperatures {
      since <= goods.batch.made_on and any calendar.today returned today {
        any nearest_results(_, _) returned nearest {
          nearest.by_batch.get(goods.batch.id) is some(results)
            and release.may_ship(goods, results, Weather { table, temperatures, today })
        }
      }
    }
  }
}

pub type Nearest { by_batch: Map<Int, List<Tested>> }

pub fn Nearest.to(self, batch: Origin) -> [Tested] {
  @by_batch.get(batch.id) else panic("its results were asked for")
}

data Neighbor is Row { near_id: Int, tested: Tested }

// For each batch, finds the nearest tested one on each side along each link, and the first from it
// on that shares both. No result that's further away can change its verdict.
pub fn nearest_results(edit tx: Tx, batch_ids: [Int]) -> Nearest {
  tested = access.batches().where("weakest_mpa is not null")
  neighbors = tx.all<Neighbor>("""
    select x.id as near_id, n.*, g.min_mpa as made_mpa
    from {access.batches()} x
      cross join lateral (
        (select * from {tested} t
          where t.made_grade_id = x.made_grade_id and (t.made_on, t.id) <= (x.made_on, x.id)
          order by t.made_on desc, t.id desc limit 1)
        union (select * from {tested} t
          where t.made_grade_id = x.made_grade_id and (t.made_on, t.id) >= (x.made_on, x.id)
          order by t.made_on, t.id limit 1)
        union (select * from {tested} t
          where t.cement_delivery_id = x.cement_delivery_id and (t.made_on, t.id) <= (x.made_on, x.id)
          order by t.made_on desc, t.id desc limit 1)
        union (select * from {tested} t
          where t.cement_delivery_id = x.cement_delivery_id and (t.made_on, t.id) >= (x.made_on, x.id)
          order by t.made_on, t.id limit 1)
        union (select * from {tested} t
          where t.cement_delivery_id = x.cement_delivery_id and t.made_grade_id = x.made_grade_id
            and (t.made_on, t.id) >= (x.made_on, x.id)
          order by t.made_on, t.id limit 1)) n
      join {access.grades()} g on g.id = n.made_grade_id
    where x.id = any({batch_ids}) and n.weakest_mpa is not null
    order by n.made_on, n.id
    """)

  var by_batch = Map.of(batch_ids, id => (id, List<Tested>()))
  for neighbor in neighbors { by_batch[neighbor.near_id].push(neighbor.tested) }
  Nearest { by_batch }
}
