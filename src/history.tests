// A random history of batches and results, for comparing a query with the rule that it stands for.
import random
import time { Date }
import ./quality { Goods, Origin, Tested }
import ./units { Strength }
import ./requests { crush, post_batch, set_grade }
import ./yard { light, manager, standard }

// These are the strengths of grades 1, 2 and 3.
const grade_mpa: [Strength; 3] = [7.3, 3.6, 10.4]

// This is taken from what was sent, and not from the server. Each of `batches` has the grade that
// it was made to, and each of `stock` has the one that it's sold as.
pub data History { batches: List<Goods> = [], stock: List<Goods> = [], results: List<Tested> = [] }

// Records batches out of the order of their days, samples some, and downgrades some.
// In a bad spell nearly every batch is sampled, and the standard mix always fails, often badly.
pub fn record(seed: u64, is_bad_spell: Bool = false) -> History {
  tested_percent = if is_bad_spell { 90 } else if seed % 2 == 0 { 60 } else { 25 }
  var rng = random.new(seed), history = History {}
  for id in 1..=24 {
    batch = Origin {
      id,
      made_on: Date { year: 2027, month: 2, day: 10 + rng.below(4) },
      made_grade_id: 1 + rng.below(3),
      cement_delivery_id: 1 + rng.below(2),
    }

    made_mpa = grade_mpa[batch.made_grade_id - 1]
    added = post_batch(manager(), "{batch.made_on}", batch.made_grade_id, batch.cement_delivery_id)
    expect added.int_at("id") == id
    history.batches.push(Goods { batch, sold_mpa: made_mpa })

    is_downgraded = rng.below(if is_bad_spell { 2 } else { 4 }) == 0
    if is_downgraded { expect set_grade(manager(), id, light).status() == 200 }
    history.stock.push(Goods {
      batch,
      sold_mpa: if is_downgraded { grade_mpa[light - 1] } else { made_mpa },
    })

    if rng.below(100) < tested_percent {
      // It's just too weak, just strong enough, or a little stronger.
      var weakest_mpa = Strength.units(made_mpa.units - 1 + rng.below(3))
      if is_bad_spell and batch.made_grade_id == standard {
        weakest_mpa = if rng.below(2) == 0 { 2 } else { 5 }
      }

      expect crush(manager(), id, "12, {weakest_mpa}").status() == 201
      history.results.push(Tested { batch, weakest_mpa, made_mpa })
    }
  }

  history
}
