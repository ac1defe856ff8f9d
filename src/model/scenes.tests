// Runs actions on the server and on the model, both generated ones and some that go further.
import keys
import server/scenarios
import ../yard { test_keys }
import ./actions { Action, Actions, Made, MadeEarly, Pick, Sample, TestId, small_pallet_of }
import ./driver { run_both }

with scenarios, Keys, keys.KeyChecks = test_keys()

test "the server agrees with a plain model" (history: [MadeEarly; 8], actions: Actions) {
  set_time_limit(5m)
  run_both(history, actions)
}

// Generated runs are short, and seldom get this far.
test "they agree as shipped blocks are failed, downgraded and cleared" {
  plain = Made { day: 22, grade: :standard, cement: 1, sample: none }
  history: [MadeEarly; 8] = [
    Made { ..plain, day: 23 },
    Made { ..plain, sample: :fair },
    Made { ..plain, day: 23, grade: :heavy },
    Made { ..plain, day: 24, sample: :strong },
    Made { ..plain, day: 23, cement: 2 },
    Made { ..plain, day: 24, grade: :heavy, sample: :strong },
    Made { ..plain, day: 24, cement: 2, sample: :fair },
    Made { ..plain, day: 24, grade: :light, cement: 2 },
  ]

  set_time_limit(2m)
  run_both(history, [
    :ship_all_ready(1, with_one_more: 15),
    :ship_all_ready(1, with_one_more: 1),
    :crush(7, :weak),
    :downgrade(1, :light),
    :downgrade(4, :light),
    :ship_all_ready(2, with_one_more: none),
    :crush(11, :fair),
    :break_blocks(6, 3),
    :void(5),
    :downgrade(1, :standard),
    :remove(8),
    :remove(1),
    :set_table(:too_hot),
    :ship_all_ready(2, with_one_more: 13),
    :temperature(29, :cool),
    :make(Made { ..plain, day: 26 }, by: :worker),
    :next_day,
    :make(Made { ..plain, day: 26 }, by: :tester),
    :ship_all_ready(2, with_one_more: none),
    :temperature(25, none),
    :set_table(:wintry),
    :make(Made { ..plain, sample: :crumbled }, by: :manager),
  ])
}

test "they agree as shipped blocks go from fit to in doubt to held, and back" {
  plain = Made { day: 23, grade: :standard, cement: 1, sample: none }
  history: [MadeEarly; 8] = [
    Made { ..plain, day: 22 },
    Made { ..plain, day: 22, cement: 2 },
    Made { ..plain, day: 22, grade: :light },
    plain,
    Made { ..plain, day: 24, sample: :fair },
    Made { ..plain, day: 24, cement: 2, sample: :strong },
    Made { ..plain, day: 24, grade: :light, sample: :weak },
    Made { ..plain, day: 24, grade: :heavy, cement: 2, sample: :strong },
  ]

  set_time_limit(2m)
  run_both(history, [
    :void(1),
    :crush(3, :fair),
    :crush(5, :weak),

    // Batch 4 fails. The last two passes keep that from holding batch 1, but don't cover it.
    :crush(7, :weak),
    :downgrade(1, :light),
    :ship_all_ready(2, with_one_more: none),
    :set_table(:wintry),
    :void(6),
    :temperature(25, none),
    :set_table(:usual),
    :temperature(29, :warm),
    :next_day,
    :void(7),
    :crush(9, :strong),
  ])
}

test "they agree as a recall brings blocks back, regrades them and scraps them" {
  plain = Made { day: 23, grade: :standard, cement: 1, sample: none }
  history: [MadeEarly; 8] = [
    Made { ..plain, day: 22 },
    Made { ..plain, sample: :fair },
    Made { ..plain, day: 22, grade: :heavy, cement: 2 },
    Made { ..plain, grade: :heavy, cement: 2, sample: :strong },
    plain,
    Made { ..plain, day: 24, sample: :fair },
    Made { ..plain, day: 24, grade: :light, cement: 2 },
    Made { ..plain, day: 24, grade: :light, cement: 2, sample: :weak },
  ]

  (one, all) = (Pick { nth: 0, share: :one }, Pick { nth: 0, share: :all })
  set_time_limit(2m)
  run_both(history, [
    :ship_all_ready(1, with_one_more: none),
    :take_back(2, all, none),
    :take_back(1, all, one),
    :take_back(1, one, none),
    :remove(1),
    :scrap(2, is_miscounted: false),
    :crush(3, :weak),
    :crush(7, :fair),
    :regrade(1, :standard, Pick { ..one, nth: 3 }, Pick { ..one, nth: 4 }),
    :regrade(1, :light, one, Pick { ..all, nth: 3 }),
    :regrade(1, :heavy, one, none),
    :regrade(2, :light, Pick { ..all, share: :too_many }, none),
    :regrade(2, :light, one, one),
    :downgrade(2, :light),
    :take_back(2, Pick { ..one, broken: 1 }, Pick { ..one, grade: :light }),
    :scrap(3, is_miscounted: true),
    :scrap(3, is_miscounted: false),
    :take_back(2, Pick { ..all, broken: 1 }, none),
    :void(6),
    :void(2),
    :regrade(1, :heavy, Pick { ..one, nth: 12 }, none),
    :ship_all_ready(2, with_one_more: none),
  ])
}

test "they agree as loads are corrected before and after returns and regrades" {
  plain = Made { day: 23, grade: :standard, cement: 1, sample: none }
  history: [MadeEarly; 8] = [
    Made { ..plain, day: 22 },
    Made { ..plain, sample: :fair },
    Made { ..plain, day: 24, grade: :heavy, cement: 2, sample: :strong },
    Made { ..plain, day: 24 },
    Made { ..plain, day: 24, cement: 2 },
    Made { ..plain, day: 24, grade: :heavy },
    Made { ..plain, day: 24, grade: :light },
    Made { ..plain, day: 24, grade: :light, cement: 2 },
  ]

  // Shipments 1 and 2 took a block each of pallets 1 and 3 to site 2, and 3 to 5 went to site 1.
  one = Pick { nth: 0, share: :one }
  set_time_limit(2m)
  run_both(history, [
    :correct_site(0, 2),
    :take_back(2, one, none),
    :correct_site(0, 1),
    :correct_site(2, 2),
    :correct_site(0, 1),
    :correct_site(2, 1),
    :ship_all_ready(1, with_one_more: 1),
    :crush(3, :weak),
    :downgrade(1, :light),
    :ship_all_ready(1, with_one_more: none),
    :correct_site(5, 2),
    :correct_site(6, 2),
    :regrade(2, :light, Pick { ..one, share: :all }, none),
    :correct_site(5, 1),
    :void(2),
    :correct_site(6, 1),
    :correct_site(4, 2),
  ])
}

data Fix { id: TestId, sample: Sample, is_miscounted: Bool, is_voided_first: Bool }

// Every batch is sampled, and the even ones' samples are from pallets that are then emptied.
test "they agree as results are corrected, with or without stock" (
  made: [MadeEarly; 8],
  fixes: [Fix; 6],
) {
  var history = made
  for i, each in made {
    history[i] = Made { ..each, sample: each.sample else Sample.strong }
  }

  var actions: List<Action> = [2, 4, 6, 8].map(id => Action.break_blocks(small_pallet_of(id), 3))
  for fix in fixes {
    if fix.is_voided_first { actions.push(:void(fix.id)) }
    actions.push(:correct_result(fix.id, fix.sample, fix.is_miscounted))
  }

  set_time_limit(5m)
  run_both(history, actions)
}
