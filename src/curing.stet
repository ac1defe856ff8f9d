// How far a batch has cured, and when it will have cured enough. Each whole day after the one that
// it was made on earns it a share, which the yard's table gives for that day's temperature.
import json { Json }
import sql { Row }
import time { DayNumber }
import ./units { Celsius, Percent }

// A band reaches from its temperature up to the next band's.
pub data Band is Json, Row { from_celsius: Celsius, percent_per_day: Percent }

pub type Bands = List<Band>
  where 1 <= it.size <= 200
      and every i in 1..it.size { it[i - 1].from_celsius < it[i].from_celsius },
    "must be 1 to 200 bands, from the coldest to the warmest"

// Predictions assume `expected_celsius` for today and every day after it.
pub data Table is Json { bands: Bands, expected_celsius: Celsius }

pub type Temperatures = Map<Int, Celsius>  // by day number

// Shares are counted in hundredths of a percent.
const fully_cured = 10_000
type Share = Int where 0 <= it <= fully_cured

fn Table.daily_share(self, celsius: Celsius) -> Share {
  // It's what the warmest band that the day reached gives, and nothing below the coldest.
  claim if @bands.all(band => celsius < band.from_celsius) { result == 0 }
  claim every i in 0..@bands.size {
    if @bands[i].from_celsius <= celsius
        and @bands[i + 1..].all(warmer => celsius < warmer.from_celsius) {
      result == @bands[i].percent_per_day.units
    }
  }

  // A report can ask this millions of times, so it's a binary search.
  reached = @bands.partition_point(band => band.from_celsius <= celsius)
  if reached == 0 { 0 } else { @bands[reached - 1].percent_per_day.units }
}

// What a batch has earned by the start of `day`. A day with no temperature earns nothing.
pub spec fn earned(table: Table, temperatures: Temperatures, made_on: Int, day: Int) -> Int {
  claim result >= 0
  decreases max(day - made_on, 0)

  yesterday = day - 1
  if yesterday <= made_on { return 0 }
  share = if temperatures.get(yesterday) is some(celsius) { table.daily_share(celsius) } else { 0 }
  earned(table, temperatures, made_on, yesterday) + share
}

// The same for any day, if it's the expected temperature from today on.
pub spec fn expected(
  table: Table,
  temperatures: Temperatures,
  made_on: Int,
  today: Int,
  day: Int,
) -> Int {
  days_to_come = max(day - max(today, made_on + 1), 0)
  earned(table, temperatures, made_on, min(day, today))
    + days_to_come * table.daily_share(table.expected_celsius)
}

pub data Progress {
  percent: Percent,

  // The first day that starts with the batch cured. After today, that's a prediction. It's none if
  // the batch still has some way to go, and the table gives nothing for the expected temperature.
  cured_on: Int?,

  // Days that would have counted, had their temperature been recorded.
  missing_days: Int,
}

pub fn Progress.is_cured(self) -> Bool { @percent == 100 }

pub fn progress(
  table: Table,
  temperatures: Temperatures,
  made_on: DayNumber,
  today: DayNumber,
) -> Progress {
  claim result.percent.units == min(earned(table, temperatures, made_on, today), 10_000)
  claim match result.cured_on {
    some(day) => expected(table, temperatures, made_on, today, day) >= 10_000
      and expected(table, temperatures, made_on, today, day - 1) < 10_000
    none => not result.is_cured() and table.daily_share(table.expected_celsius) == 0
  }

  var total = 0, missing_days = 0
  for day in made_on + 1..today {
    invariant total == earned(table, temperatures, made_on, day) and 0 <= total < fully_cured

    match temperatures.get(day) {
      some(celsius) => total += table.daily_share(celsius)
      none => missing_days += 1
    }

    if total >= fully_cured {
      return Progress { percent: 100, cured_on: day + 1, missing_days }
    }
  }

  percent = Percent.units(total)
  share = table.daily_share(table.expected_celsius)
  if share == 0 { return Progress { percent, cured_on: none, missing_days } }

  days_left = (fully_cured - total).ceil_div(share)
  Progress { percent, cured_on: max(today, made_on + 1) + days_left, missing_days }
}

pub proof fn curing_never_goes_back(
  table: Table,
  temperatures: Temperatures,
  made_on: Int,
  day: Int,
  later: Int,
) {
  require day <= later
  claim earned(table, temperatures, made_on, day) <= earned(table, temperatures, made_on, later)
  decreases later - day

  if day < later {
    curing_never_goes_back(table, temperatures, made_on, day, later - 1)
  }
}

// If every day from today on does have the expected temperature, the prediction is what happens.
pub proof fn predictions_come_true(
  table: Table,
  known: Temperatures,
  actual: Temperatures,
  made_on: Int,
  today: Int,
  day: Int,
) {
  require every past in made_on + 1..today { actual.get(past) == known.get(past) }
  require every coming in today..day { actual.get(coming) == table.expected_celsius }
  claim earned(table, actual, made_on, day) == expected(table, known, made_on, today, day)
  decreases max(day - made_on, 0)

  if day - 1 > made_on {
    predictions_come_true(table, known, actual, made_on, today, day - 1)
  }
}

// `fewer` is `all` with any of its days left out.
pub spec fn has_gaps(fewer: Temperatures, all: Temperatures) -> Bool {
  every day: Int { fewer.get(day) is none or fewer.get(day) == all.get(day) }
}

proof fn gaps_earn_less(
  table: Table,
  fewer: Temperatures,
  all: Temperatures,
  made_on: Int,
  day: Int,
) {
  require has_gaps(fewer, all)
  claim earned(table, fewer, made_on, day) <= earned(table, all, made_on, day)
  decreases max(day - made_on, 0)

  if day - 1 > made_on { gaps_earn_less(table, fewer, all, made_on, day - 1) }
}

// Whatever the table says, and whichever days are missing, the batch is no further on than it would
// be with them, and its date is no earlier.
pub proof fn missing_temperatures_never_speed_curing(
  table: Table,
  fewer: Temperatures,
  all: Temperatures,
  made_on: DayNumber,
  today: DayNumber,
) {
  require has_gaps(fewer, all)
  claim progress(table, fewer, made_on, today).percent
    <= progress(table, all, made_on, today).percent
  claim if progress(table, fewer, made_on, today).cured_on is some(day) {
    progress(table, all, made_on, today).cured_on is some(sooner) and sooner <= day
  }

  if progress(table, fewer, made_on, today).cured_on is some(day) {
    gaps_earn_less(table, fewer, all, made_on, min(day, today))
    if progress(table, all, made_on, today).cured_on is some(other) and day < other {
      curing_never_goes_back(table, all, made_on, min(day, today), min(other - 1, today))
    }
  }
}
