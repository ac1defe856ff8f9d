// The rules of holds and cover, which `quality.judge` is proved to follow. They're in a module of
// their own so that they can't use its helpers, where one slip would change both sides.
import time { Date }
import ./quality { Goods, Link, Origin, Tested, judge }
import ./units { Strength }

// ## The rules

pub spec fn is_held(goods: Goods, results: [Tested]) -> Bool {
  any failure in results { holds(failure, goods, results) }
}

// A related batch has failed, and none that's related in the same way has passed in between.
pub spec fn holds(failure: Tested, goods: Goods, results: [Tested]) -> Bool {
  is_too_weak(failure, goods)
    and (reaches(failure, :grade, goods, results) or reaches(failure, :cement, goods, results))
}

spec fn reaches(failure: Tested, link: Link, goods: Goods, results: [Tested]) -> Bool {
  is_linked(link, failure.batch, goods.batch) and every other in results {
    if is_linked(link, other.batch, goods.batch)
        and comes_first(other.batch, goods.batch, failure.batch) {
      is_too_weak(other, goods)
    }
  }
}

// A hold is put down to the nearest tested batch on either side, along either link, if it failed.
pub spec fn is_held_by(id: Int, goods: Goods, results: [Tested]) -> Bool {
  any failure in results {
    failure.batch.id == id and is_nearest_failure(failure, goods, results)
  }
}

spec fn is_nearest_failure(tested: Tested, goods: Goods, results: [Tested]) -> Bool {
  is_too_weak(tested, goods)
    and (is_nearest(tested, :grade, goods.batch, results)
      or is_nearest(tested, :cement, goods.batch, results))
}

spec fn is_nearest(tested: Tested, link: Link, batch: Origin, results: [Tested]) -> Bool {
  is_linked(link, tested.batch, batch) and every other in results {
    if is_linked(link, other.batch, batch) { not comes_first(other.batch, batch, tested.batch) }
  }
}

pub spec fn is_covered(goods: Goods, results: [Tested]) -> Bool {
  any pass in results { gives_cover(pass, goods, results) }
}

pub spec fn is_covered_by(id: Int, goods: Goods, results: [Tested]) -> Bool {
  any pass in results { pass.batch.id == id and gives_cover(pass, goods, results) }
}

// From this batch on, the first of its mix and cement to be sampled was as strong as it's sold.
spec fn gives_cover(pass: Tested, goods: Goods, results: [Tested]) -> Bool {
  is_sample_for(pass, goods.batch)
    and pass.weakest_mpa >= goods.sold_mpa
    and every other in results {
      if is_sample_for(other, goods.batch) { place(pass.batch) <= place(other.batch) }
    }
}

// ## Their terms

// Where a batch comes in the yard's history.
spec fn place(batch: Origin) -> (Date, Int) { (batch.made_on, batch.id) }

// Going from `start` toward `end`, either forward or back, `batch` is met before `end` is.
spec fn comes_first(batch: Origin, start: Origin, end: Origin) -> Bool {
  (place(start) <= place(batch) and place(batch) < place(end))
    or (place(start) >= place(batch) and place(batch) > place(end))
}

spec fn is_linked(link: Link, one: Origin, other: Origin) -> Bool {
  (link == :grade and one.made_grade_id == other.made_grade_id)
    or (link == :cement and one.cement_delivery_id == other.cement_delivery_id)
}

spec fn is_too_weak(tested: Tested, goods: Goods) -> Bool {
  if tested.batch.made_grade_id == goods.batch.made_grade_id {
    tested.weakest_mpa < goods.sold_mpa
  } else {
    tested.weakest_mpa < tested.made_mpa
  }
}

spec fn is_sample_for(tested: Tested, batch: Origin) -> Bool {
  tested.batch.made_grade_id == batch.made_grade_id
    and tested.batch.cement_delivery_id == batch.cement_delivery_id
    and place(tested.batch) >= place(batch)
}

// ## What must never happen

// No number of passes around it can clear a batch whose own sample was weaker than it's sold.
pub proof fn weak_blocks_are_held(goods: Goods, results: [Tested], own: Tested) {
  require results.has(own), own.batch == goods.batch, own.weakest_mpa < goods.sold_mpa

  claim not judge(goods, results).held_by.is_empty()
}

// This is SPEC.md's sentence, put without the terms above. If no related batch has passed from this
// one up to a later failure, it's held.
pub proof fn a_failure_holds_back_to_the_last_pass(
  goods: Goods,
  results: [Tested],
  failure: Tested,
) {
  require results.has(failure), is_related(failure.batch, goods.batch)
  require (goods.batch.made_on, goods.batch.id) <= (failure.batch.made_on, failure.batch.id)
  require every tested in results {
    if is_related(tested.batch, goods.batch)
        and (goods.batch.made_on, goods.batch.id) <= (tested.batch.made_on, tested.batch.id)
        and (tested.batch.made_on, tested.batch.id) <= (failure.batch.made_on, failure.batch.id) {
      has_failed(tested, goods)
    }
  }

  claim not judge(goods, results).held_by.is_empty()
}

// It missed its own grade. If it's the same mix as the goods, it also missed what they're sold as.
spec fn has_failed(tested: Tested, goods: Goods) -> Bool {
  tested.weakest_mpa < tested.made_mpa
    and (tested.batch.made_grade_id != goods.batch.made_grade_id
      or tested.weakest_mpa < goods.sold_mpa)
}

spec fn is_related(one: Origin, other: Origin) -> Bool {
  one.made_grade_id == other.made_grade_id or one.cement_delivery_id == other.cement_delivery_id
}

// A newly tested batch that is too weak never lifts a hold, or gives cover.
pub proof fn a_failure_releases_nothing(goods: Goods, results: [Tested], failure: Tested) {
  require has_failed(failure, goods)

  claim if is_held(goods, results) { is_held(goods, results + [failure]) }
  claim if is_covered(goods, results + [failure]) { is_covered(goods, results) }
}

// This is why a held batch may be removed if it's the last of its day. Recorded again with a new
// id, it has the same place among the tested batches.
pub proof fn the_last_of_a_day_stays_held(goods: Goods, results: [Tested], new_id: Int) {
  require new_id > goods.batch.id
  require every tested in results {
    tested.batch.made_on != goods.batch.made_on or tested.batch.id < goods.batch.id
  }

  spec again = Goods { ..goods, batch: Origin { ..goods.batch, id: new_id } }
  claim is_held(again, results) == is_held(goods, results)
}

// ## Judging on the nearest results

// If any failure reaches the batch, the nearest result on the way to it is a failure too.
pub proof fn a_hold_has_a_nearest_failure(goods: Goods, results: [Tested]) {
  claim is_held(goods, results)
    == any failure in results { is_nearest_failure(failure, goods, results) }

  prove every far in results {
    if is_too_weak(far, goods) and reaches(far, :grade, goods, results) {
      nearest = nearest_toward(far, :grade, goods.batch, results)
      results.has(nearest) and is_nearest_failure(nearest, goods, results)
    }
  }

  prove every far in results {
    if is_too_weak(far, goods) and reaches(far, :cement, goods, results) {
      nearest = nearest_toward(far, :cement, goods.batch, results)
      results.has(nearest) and is_nearest_failure(nearest, goods, results)
    }
  }
}

spec fn nearest_toward(far: Tested, link: Link, batch: Origin, results: [Tested]) -> Tested {
  require is_linked(link, far.batch, batch)
  claim is_nearest(result, link, batch, results)
  claim result == far or (results.has(result) and comes_first(result.batch, batch, far.batch))

  last = results.last() else return far
  best = nearest_toward(far, link, batch, results[..results.size - 1])
  is_nearer = is_linked(link, last.batch, batch) and comes_first(last.batch, batch, best.batch)
  if is_nearer { last } else { best }
}

// `near` is part of `all`, and on the way from the batch to any related result, it has one.
pub spec fn has_nearest(near: [Tested], all: [Tested], batch: Origin) -> Bool {
  (every tested in near { all.has(tested) }) and every far in all {
    has_one_toward(near, :grade, batch, far)
      and has_one_toward(near, :cement, batch, far)
      and (if is_sample_for(far, batch) {
        any tested in near {
          is_sample_for(tested, batch) and is_on_the_way(tested, batch, far)
        }
      })
  }
}

spec fn has_one_toward(near: [Tested], link: Link, batch: Origin, far: Tested) -> Bool {
  if is_linked(link, far.batch, batch) {
    any tested in near {
      is_linked(link, tested.batch, batch) and is_on_the_way(tested, batch, far)
    }
  }
}

spec fn is_on_the_way(tested: Tested, batch: Origin, far: Tested) -> Bool {
  tested == far or comes_first(tested.batch, batch, far.batch)
}

// This is why the server needn't read every result that the yard has ever had. The nearest give the
// same holds and the same cover, and name the same batches.
pub proof fn nearest_results_are_enough(goods: Goods, near: [Tested], all: [Tested]) {
  require has_nearest(near, all, goods.batch)

  claim is_held(goods, near) == is_held(goods, all)
  claim is_covered(goods, near) == is_covered(goods, all)
  claim every id: Int { is_held_by(id, goods, near) == is_held_by(id, goods, all) }
  claim every id: Int {
    is_covered_by(id, goods, near) == is_covered_by(id, goods, all)
  }

  a_hold_has_a_nearest_failure(goods, near)
  a_hold_has_a_nearest_failure(goods, all)
}

// ## Finding what's held

// This is why the report of holds only has to judge the batches that a failure would hold at the
// grade that they were made to, whose strength is `made_mpa`.
pub proof fn a_downgrade_adds_no_hold(
  goods: Goods,
  made_mpa: Strength,
  failure: Tested,
  results: [Tested],
) {
  require goods.sold_mpa <= made_mpa

  claim if holds(failure, goods, results) {
    holds(failure, Goods { ..goods, sold_mpa: made_mpa }, results)
  }
}

// This is why the report of one failure only has to read the results that are related to it, from
// the days between it and the goods.
pub proof fn results_in_between_are_enough(
  failure: Tested,
  goods: Goods,
  around: [Tested],
  all: [Tested],
) {
  require every tested in around { all.has(tested) }
  require every tested in all {
    (start, day, end) = (goods.batch.made_on, tested.batch.made_on, failure.batch.made_on)
    if is_related(tested.batch, failure.batch) and (start <= day <= end or end <= day <= start) {
      around.has(tested)
    }
  }

  claim holds(failure, goods, around) == holds(failure, goods, all)
}
