// `nearest_results_are_enough` is proved for results that meet `has_nearest`. A proof can't see
// what SQL returns, so these tests ask that of the real query.
import keys
import random
import time { Date }
import server/db
import server/scenarios
import server/test_db
import ./quality_rules
import ./yard { crush, manager, post_batch, set_grade, test_keys, with_yard }

with scenarios, Keys, keys.KeyChecks = test_keys()

// These are the strengths of grades 1, 2 and 3.
const grade_mpa: [Strength; 3] = [7, 3.5, 10]

// Records batches out of the order of their days, samples some, and downgrades some. Returns them
// with every result, taken from what was sent.
fn record_history(seed: u64, tested_percent: Int) -> (List<Origin>, List<Tested>) {
  var rng = random.new(seed), batches = List<Origin>(), results = List<Tested>()
  for id in 1..=24 {
    batch = Origin {
      id,
      made_on: Date { year: 2027, month: 2, day: 10 + rng.below(4) },
      made_grade_id: 1 + rng.below(3),
      cement_delivery_id: 1 + rng.below(2),
    }

    added = post_batch(manager(), "{batch.made_on}", batch.made_grade_id, batch.cement_delivery_id)
    expect added.int_at("id") == id
    batches.push(batch)
    if rng.below(4) == 0 { expect set_grade(manager(), id, yard.light).status() == 200 }
    if rng.below(100) < tested_percent {
      weakest_mpa = Strength.units(rng.below(1200))
      expect crush(manager(), id, "12, {weakest_mpa}").status() == 201
      results.push(Tested { batch, weakest_mpa, made_mpa: grade_mpa[batch.made_grade_id - 1] })
    }
  }

  (batches, results)
}

test "the query finds each batch's nearest results, and makes none up" (seed: u64) {
  set_time_limit(5m)
  var found = List<(Origin, List<Tested>)>(), all = List<Tested>()
  with_yard(_ => {
    (batches, results) = record_history(seed, tested_percent: if seed % 2 == 0 { 60 } else { 25 })
    with db.Pool = db.new_pool(), db.Db = test_db.of_scene() {
      nearest = db.snapshot(tx => nearest_results(edit tx, batches.map(batch => batch.id)))
      found = batches.map(batch => (batch, copy nearest.to(batch)))
      all = results
    }
  })

  expect found.size == 24
  claim every (batch, near) in found { quality_rules.has_nearest(near, all, batch) }
}
