// Blocks take ten days from 5 °C, and four from 15 °C.
fn table_expecting(expected_celsius: Celsius) -> Table {
  bands: List<Band> = [
    Band { from_celsius: 5, percent_per_day: 10 },
    Band { from_celsius: 15, percent_per_day: 25 },
  ]

  Table { bands, expected_celsius }
}

// The batch is made on day 0, which is the first of `days`, and today comes after the last.
fn after(days: [Celsius?], expected_celsius: Celsius = 15) -> Progress {
  var temperatures = Temperatures()
  for day, reading in days {
    if reading is some(celsius) { temperatures[day] = celsius }
  }

  progress(table_expecting(expected_celsius), temperatures, 0, days.size)
}

test "the day that a batch is made earns nothing" {
  expect after([]) == Progress { percent: 0, cured_on: 5, missing_days: 0 }
  expect after([20]) == Progress { percent: 0, cured_on: 5, missing_days: 0 }
}

test "a batch is cured once its whole days add up, and stays so" {
  expect after([20, 20, 20, 20]) == Progress { percent: 75, cured_on: 5, missing_days: 0 }
  expect after([20, 20, 20, 20, 20]) == Progress { percent: 100, cured_on: 5, missing_days: 0 }
  expect after([20, 20, 20, 20, 20, -5, none]) == after([20, 20, 20, 20, 20])
}

test "cold slows curing, and below the coldest band it stops" {
  expect after([20, 15, 14.9, 5, 4.9]) == Progress { percent: 45, cured_on: 8, missing_days: 0 }
}

test "a missing day earns nothing, and is counted" {
  expect after([20, 20, none, 20, none]) == Progress { percent: 50, cured_on: 7, missing_days: 2 }
}

test "a prediction rounds up, and there's none if it's expected to be too cold" {
  expect after([20, 20], expected_celsius: 5).cured_on == 10
  expect after([20, 20], expected_celsius: 0).cured_on is none
}

test "today's temperature doesn't count until the day is over" {
  temperatures: Temperatures = Map.of_pairs([(1, Celsius.units(200))])
  expect progress(table_expecting(5), temperatures, 0, 1).percent == 0
  expect progress(table_expecting(5), temperatures, 0, 2).percent == 25
}

test "the slowest table can predict a date beyond the calendar" {
  table = Table { bands: [Band { from_celsius: 0, percent_per_day: 0.01 }], expected_celsius: 0 }
  expect progress(table, Map(), 2_932_896, 2_932_896).cured_on == 2_942_897
}
