// What the strength tests say about a batch: which failures hold it, and which pass covers it.
// Most batches aren't sampled, so they depend on the related batches that were.
import sql { Row }
import time { Date }
import ./quality_rules { is_covered, is_covered_by, is_held, is_held_by }
import ./units { Strength }

pub data Origin is Row { id: Int, made_on: Date, made_grade_id: Int, cement_delivery_id: Int }

// A batch that has been sampled, and the strength of the grade that it was made to.
pub data Tested is Row { batch: Origin, weakest_mpa: Strength, made_mpa: Strength }

// Blocks of one batch, and the strength that they're sold as having. A downgrade lowers that for
// the blocks in the yard, but not for those that have shipped.
pub data Goods is Row { batch: Origin, sold_mpa: Strength }

// Batches of one day are taken to have been made in the order that they were recorded.
fn Origin.is_before(self, other: Origin) -> Bool { (@made_on, @id) < (other.made_on, other.id) }

// This includes `start`, and leaves out `end`. Either of them may be the earlier.
fn Origin.is_between(self, start: Origin, end: Origin) -> Bool {
  (not @is_before(start) and @is_before(end)) or (not start.is_before(self) and end.is_before(self))
}

// The two ways that batches are related. Either the mix or the cement may be at fault.
pub type Link = grade | cement

fn Origin.shares(self, link: Link, other: Origin) -> Bool {
  match link {
    :grade => @made_grade_id == other.made_grade_id
    :cement => @cement_delivery_id == other.cement_delivery_id
  }
}

fn Origin.shares_both(self, other: Origin) -> Bool {
  @shares(:grade, other) and @shares(:cement, other)
}

// Samples of the same mix show how strong the goods are, so they only have to reach what the goods
// are sold as. Those of another mix only show whether the cement did its job.
fn Tested.passes_for(self, goods: Goods) -> Bool {
  needed = if @batch.shares(:grade, goods.batch) { goods.sold_mpa } else { @made_mpa }
  @weakest_mpa >= needed
}

// Only the nearest result counts. `results` needn't have the passes that come before a further one.
fn Tested.holds_by(self, link: Link, goods: Goods, results: [Tested]) -> Bool {
  @batch.shares(link, goods.batch) and not @passes_for(goods) and not results.any(other => {
    other.batch.shares(link, goods.batch) and other.batch.is_between(goods.batch, @batch)
  })
}

fn Tested.covers(self, goods: Goods, results: [Tested]) -> Bool {
  @batch.shares_both(goods.batch)
    and @passes_for(goods)
    and not @batch.is_before(goods.batch)
    and not results.any(other => {
      other.batch.shares_both(goods.batch) and other.batch.is_between(goods.batch, @batch)
    })
}

// Unlike a verdict, this also counts a failure that lies behind a nearer one.
pub fn Tested.holds(self, goods: Goods, results: [Tested]) -> Bool {
  claim result == quality_rules.holds(self, goods, results)

  not @passes_for(goods) and (@reaches(:grade, goods, results) or @reaches(:cement, goods, results))
}

fn Tested.reaches(self, link: Link, goods: Goods, results: [Tested]) -> Bool {
  @batch.shares(link, goods.batch) and not results.any(other => {
    other.passes_for(goods)
      and other.batch.shares(link, goods.batch)
      and other.batch.is_between(goods.batch, @batch)
  })
}

// These are ids of tested batches.
pub data Verdict { held_by: List<Int>, covered_by: Int? }

// This is for the few results that are nearest to the batch, since it compares each pair.
pub fn judge(goods: Goods, results: [Tested]) -> Verdict {
  claim result.held_by.is_empty() == not is_held(goods, results)
  claim (result.covered_by is not none) == is_covered(goods, results)
  claim every id: Int { result.held_by.has(id) == is_held_by(id, goods, results) }
  claim if result.covered_by is some(id) { is_covered_by(id, goods, results) }

  proof quality_rules.a_hold_has_a_nearest_failure(goods, results)
  failures = results.filter(tested => {
    tested.holds_by(:grade, goods, results) or tested.holds_by(:cement, goods, results)
  })

  cover = results.first_where(tested => tested.covers(goods, results))
  Verdict { held_by: failures.map(failure => failure.batch.id), covered_by: cover?.batch.id }
}
