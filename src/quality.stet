// What the strength tests say about a batch: which failures hold it, and which pass covers it.
// Most batches aren't sampled, so they depend on the related batches that were.
import sql { Row }
import time { Date }
import ./units { Strength }

pub data Origin is Row { id: Int, made_on: Date, made_grade_id: Int, cement_delivery_id: Int }

// A batch that has been sampled, and the strength of the grade that it was made to.
pub data Tested is Row { batch: Origin, weakest_mpa: Strength, made_mpa: Strength }

// Blocks of one batch, and the strength that they're sold as having. A downgrade lowers that for
// the blocks in the yard, but not for those that have shipped.
pub data Goods is Row { batch: Origin, sold_mpa: Strength }

// Batches of one day are taken to have been made in the order that they were recorded.
fn Origin.is_before(self, other: Origin) -> Bool { (@made_on, @id) < (other.made_on, other.id) }

// This includes `start`, and leaves out `end`. Either of them may be the earlier.
fn Origin.is_between(self, start: Origin, end: Origin) -> Bool {
  (not @is_before(start) and @is_before(end)) or (not start.is_before(self) and end.is_before(self))
}

// The two ways that batches are related. Either the mix or the cement may be at fault.
pub type Link = grade | cement

fn Origin.shares(self, link: Link, other: Origin) -> Bool {
  match link {
    :grade => @made_grade_id == other.made_grade_id
    :cement => @cement_delivery_id == other.cement_delivery_id
  }
}

fn Origin.shares_both(self, other: Origin) -> Bool {
  @shares(:grade, other) and @shares(:cement, other)
}

// Samples of the same mix show how strong the goods are, so they only have to reach what the goods
// are sold as. Those of another mix only show whether the cement did its job.
fn Tested.passes_for(self, goods: Goods) -> Bool {
  needed = if @batch.shares(:grade, goods.batch) { goods.sold_mpa } else { @made_mpa }
  @weakest_mpa >= needed
}

fn Tested.holds_by(self, link: Link, goods: Goods, results: [Tested]) -> Bool {
  @batch.shares(link, goods.batch) and not @passes_for(goods) and not results.any(other => {
    other.batch.shares(link, goods.batch)
      and other.passes_for(goods)
      and other.batch.is_between(goods.batch, @batch)
  })
}

fn Tested.covers(self, goods: Goods, results: [Tested]) -> Bool {
  @batch.shares_both(goods.batch)
    and @passes_for(goods)
    and not @batch.is_before(goods.batch)
    and not results.any(other => {
      other.batch.shares_both(goods.batch) and other.batch.is_between(goods.batch, @batch)
    })
}

// These are ids of tested batches.
pub data Verdict { held_by: List<Int>, covered_by: Int? }

// This is for the few results that are nearest to the batch, since it compares each pair.
pub fn judge(goods: Goods, results: [Tested]) -> Verdict {
  claim result.held_by.is_empty() == not is_held(goods, results)
  claim (result.covered_by is not none) == is_covered(goods, results)

  failures = results.filter(tested => {
    tested.holds_by(:grade, goods, results) or tested.holds_by(:cement, goods, results)
  })

  cover = results.first_where(tested => tested.covers(goods, results))
  Verdict { held_by: failures.map(failure => failure.batch.id), covered_by: cover?.batch.id }
}

// ## The rules

// A related batch has failed, and none that's related in the same way has passed in between.
pub spec fn is_held(goods: Goods, results: [Tested]) -> Bool {
  any failure in results {
    not failure.passes_for(goods)
      and (reaches(failure, :grade, goods, results) or reaches(failure, :cement, goods, results))
  }
}

spec fn reaches(failure: Tested, link: Link, goods: Goods, results: [Tested]) -> Bool {
  failure.batch.shares(link, goods.batch) and every other in results {
    if other.batch.shares(link, goods.batch)
        and other.batch.is_between(goods.batch, failure.batch) {
      not other.passes_for(goods)
    }
  }
}

// From this batch on, the first of its mix and cement to be sampled was as strong as it's sold.
pub spec fn is_covered(goods: Goods, results: [Tested]) -> Bool {
  any pass in results {
    is_sample_for(pass, goods) and pass.weakest_mpa >= goods.sold_mpa and every other in results {
      if is_sample_for(other, goods) { not other.batch.is_before(pass.batch) }
    }
  }
}

spec fn is_sample_for(tested: Tested, goods: Goods) -> Bool {
  tested.batch.made_grade_id == goods.batch.made_grade_id
    and tested.batch.cement_delivery_id == goods.batch.cement_delivery_id
    and (tested.batch.made_on, tested.batch.id) >= (goods.batch.made_on, goods.batch.id)
}

// ## What must never happen

// No number of passes around it can clear a batch whose own sample was weaker than it's sold.
pub proof fn weak_blocks_are_held(goods: Goods, results: [Tested], own: Tested) {
  require results.has(own), own.batch == goods.batch, own.weakest_mpa < goods.sold_mpa

  claim not judge(goods, results).held_by.is_empty()
}

// This is SPEC.md's sentence, put without any of the code's helpers. If no related batch has passed
// from this one up to a later failure, it's held.
pub proof fn a_failure_holds_back_to_the_last_pass(
  goods: Goods,
  results: [Tested],
  failure: Tested,
) {
  require results.has(failure), is_related(failure.batch, goods.batch)
  require (goods.batch.made_on, goods.batch.id) <= (failure.batch.made_on, failure.batch.id)
  require every tested in results {
    if is_related(tested.batch, goods.batch)
        and (goods.batch.made_on, goods.batch.id) <= (tested.batch.made_on, tested.batch.id)
        and (tested.batch.made_on, tested.batch.id) <= (failure.batch.made_on, failure.batch.id) {
      tested.weakest_mpa < tested.made_mpa and tested.weakest_mpa < goods.sold_mpa
    }
  }

  claim not judge(goods, results).held_by.is_empty()
}

spec fn is_related(one: Origin, other: Origin) -> Bool {
  one.made_grade_id == other.made_grade_id or one.cement_delivery_id == other.cement_delivery_id
}

// A newly tested batch that is too weak never lifts a hold, or gives cover.
pub proof fn a_failure_releases_nothing(goods: Goods, results: [Tested], failure: Tested) {
  require failure.weakest_mpa < failure.made_mpa, failure.weakest_mpa < goods.sold_mpa

  claim if is_held(goods, results) { is_held(goods, results + [failure]) }
  claim if is_covered(goods, results + [failure]) { is_covered(goods, results) }
}

// ## Judging on the nearest results

// `near` is part of `all`, and on the way from the batch to any related result, it has one.
pub spec fn has_nearest(near: [Tested], all: [Tested], batch: Origin) -> Bool {
  (every tested in near { all.has(tested) }) and every far in all {
    (if far.batch.shares(:grade, batch) {
      any tested in near {
        tested.batch.shares(:grade, batch) and is_on_the_way(tested, batch, far)
      }
    })
      and (if far.batch.shares(:cement, batch) {
        any tested in near {
          tested.batch.shares(:cement, batch) and is_on_the_way(tested, batch, far)
        }
      })
      and (if far.batch.shares_both(batch) and not far.batch.is_before(batch) {
        any tested in near {
          tested.batch.shares_both(batch) and is_on_the_way(tested, batch, far)
        }
      })
  }
}

spec fn is_on_the_way(tested: Tested, batch: Origin, far: Tested) -> Bool {
  tested == far or tested.batch.is_between(batch, far.batch)
}

// This is why the server needn't read every result that the yard has ever had.
pub proof fn nearest_results_are_enough(goods: Goods, near: [Tested], all: [Tested]) {
  require has_nearest(near, all, goods.batch)

  claim if is_held(goods, all) { is_held(goods, near) }
  claim if is_covered(goods, near) { is_covered(goods, all) }
}
