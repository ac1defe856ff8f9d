import keys
import server/db
import server/scenarios
import server/test_db
import ./history { History }
import ./quality_rules
import ./yard { test_keys, with_yard }

with scenarios, Keys, keys.KeyChecks = test_keys()

// `nearest_results_are_enough` is proved for results that meet `has_nearest`. A proof can't see
// what SQL returns, so this asks that of the real query.
test "the query finds each batch's nearest results, and makes none up" (seed: u64) {
  set_time_limit(5m)
  var sent = History {}, found = List<(Origin, List<Tested>)>()
  with_yard(_ => {
    sent = history.record(seed)
    batches = sent.batches.map(goods => goods.batch)
    with db.Pool = db.new_pool(), db.Db = test_db.of_scene() {
      nearest = db.snapshot(tx => nearest_results(edit tx, batches.map(batch => batch.id)))
      found = batches.map(batch => (batch, copy nearest.to(batch)))
    }
  })

  expect not found.is_empty()
  claim every (batch, near) in found { quality_rules.has_nearest(near, sent.results, batch) }
}
