// A batch is written as its grade, its cement, and the strength of its weakest sample if it has
// one. Grade 1 needs 7 MPa, and grade 2 needs 10.
type Made = (Int, Int, Strength?)

const day = Date { year: 2027, month: 2, day: 1 }

fn needed(grade: Int) -> Strength {
  if grade == 1 { 7 } else { 10 }
}

// Returns a letter for each batch: H if it's held, C if it's covered, and - if it's neither.
fn letters(history: [Made], sold_mpa: Strength? = none) -> Text {
  var batches = List<Origin>(), results = List<Tested>(), output = ""
  for id, (grade, cement, weakest) in history {
    batch = Origin { id, made_on: day, made_grade_id: grade, cement_delivery_id: cement }
    batches.push(batch)
    if weakest is some(weakest_mpa) {
      results.push(Tested { batch, weakest_mpa, made_mpa: needed(grade) })
    }
  }

  for batch in batches {
    verdict = judge(Goods { batch, sold_mpa: sold_mpa else needed(batch.made_grade_id) }, results)
    is_held = not verdict.held_by.is_empty()
    output.add(if is_held { "H" } else if verdict.covered_by is none { "-" } else { "C" })
  }

  output
}

test "a pass covers earlier batches of its mix and cement, and no others" {
  expect letters([(1, 1, none)]) == "-"
  expect letters([(1, 1, none), (1, 2, none), (2, 1, none), (1, 1, 7), (1, 1, none)]) == "C--C-"
}

test "a failure holds back to the last pass, and on to the next" {
  history: List<Made> = [(1, 1, none), (1, 1, 8), (1, 1, none), (1, 1, 6.99), (1, 1, none)]
  expect letters(history) == "CCHHH"
  expect letters(history + [(1, 1, 8), (1, 1, none)]) == "CCHHHC-"
}

test "with no pass before it, a failure holds back to the start" {
  expect letters([(1, 1, none), (1, 1, none), (1, 1, 0)]) == "HHH"
}

test "a failure reaches the same grade and the same cement, but not what shares neither" {
  expect letters([(1, 2, none), (2, 1, none), (2, 2, none), (1, 1, 5)]) == "HH-H"
}

test "a pass only stops a failure along the link that it shares" {
  expect letters([(1, 2, none), (2, 1, none), (1, 3, 8), (1, 1, 5)]) == "-HCH"
}

test "a batch that's covered can still be held" {
  expect letters([(1, 1, none), (2, 1, 5), (1, 1, 8)]) == "HHC"
}

test "a failure doesn't hold the same mix at a strength that it reached" {
  expect letters([(1, 1, none), (1, 1, 5)], sold_mpa: 5) == "CC"
  expect letters([(1, 1, none), (2, 1, 9)], sold_mpa: 5) == "HC"
}

test "batches are ordered by their days, and not by when they were recorded" {
  first = Origin { id: 9, made_on: day, made_grade_id: 1, cement_delivery_id: 1 }
  second = Origin { ..first, id: 1, made_on: Date { year: 2027, month: 10, day: 1 } }
  results = [Tested { batch: second, weakest_mpa: 8, made_mpa: 7 }]
  expect judge(Goods { batch: first, sold_mpa: 7 }, results).covered_by == 1
}
