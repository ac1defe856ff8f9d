// The one decision on whether blocks may ship.
import json { Json }
import time { Date }
import ./curing { Progress, Table, Temperatures }
import ./quality { Goods, Tested, Verdict }
import ./quality_rules

// Where several apply, a batch has the first.
pub type Status = held | curing | awaiting_test | ready
pub Status is Json

pub data Weather { table: Table, temperatures: Temperatures, today: Date }

pub data Standing { status: Status, progress: Progress, verdict: Verdict }

pub fn assess(goods: Goods, results: [Tested], weather: Weather) -> Standing {
  claim (result.status == :ready) == may_ship(goods, results, weather)
  claim (result.status == :held) == quality_rules.is_held(goods, results)
  claim (result.status == :curing)
    == (not quality_rules.is_held(goods, results) and not has_cured(goods, weather))
  claim result.verdict == quality.judge(goods, results)

  // Blocks that are covered and not held can ship on the day that they cure. Others have no date.
  claim if quality_rules.is_covered(goods, results) and not quality_rules.is_held(goods, results) {
    result.can_ship_on() == result.progress.cured_on
  } else {
    result.can_ship_on() is none
  }

  claim result.progress == curing.progress(
    weather.table,
    weather.temperatures,
    goods.batch.made_on.day_number(),
    weather.today.day_number(),
  )

  made_on = goods.batch.made_on.day_number()
  progress =
    curing.progress(weather.table, weather.temperatures, made_on, weather.today.day_number())
  verdict = quality.judge(goods, results)
  status =
    status_of(not verdict.held_by.is_empty(), progress.is_cured(), verdict.covered_by is not none)
  Standing { status, progress, verdict }
}

table status_of(is_held: Bool, is_cured: Bool, is_covered: Bool) -> Status {
  true | _     | _     => :held
  _    | false | _     => :curing
  _    | _     | false => :awaiting_test
  _    | _     | _     => :ready
}

// There's no date while it depends on a result that isn't in, or on the manager.
pub fn Standing.can_ship_on(self) -> Int? {
  if @verdict.held_by.is_empty() and @verdict.covered_by is not none {
    @progress.cured_on
  } else {
    none
  }
}

// Why blocks that have shipped wouldn't be allowed to now.
pub type Doubt = curing | awaiting_test
pub Doubt is Json

// Held blocks have a report of their own.
pub fn Standing.doubt(self) -> Doubt? {
  match @status {
    :curing => :curing
    :awaiting_test => :awaiting_test
    :held | :ready => none
  }
}

// ## The rule

pub spec fn may_ship(goods: Goods, results: [Tested], weather: Weather) -> Bool {
  has_cured(goods, weather)
    and quality_rules.is_covered(goods, results)
    and not quality_rules.is_held(goods, results)
}

spec fn has_cured(goods: Goods, weather: Weather) -> Bool {
  made_on = goods.batch.made_on.day_number()
  curing.earned(weather.table, weather.temperatures, made_on, weather.today.day_number()) >= 10_000
}

// ## What must never happen

// Nobody is told that blocks can ship by today and then refused them, or told to wait for nothing.
pub proof fn the_date_has_come_only_when_ready(goods: Goods, results: [Tested], weather: Weather) {
  spec standing = assess(goods, results, weather)
  claim (standing.status == :ready)
    == (standing.can_ship_on() is some(day) and day <= weather.today.day_number())
}

pub proof fn missing_temperatures_release_nothing(
  goods: Goods,
  results: [Tested],
  weather: Weather,
  fewer: Temperatures,
) {
  require curing.has_gaps(fewer, weather.temperatures)

  spec with_all = assess(goods, results, weather)
  spec with_gaps = assess(goods, results, Weather { ..weather, temperatures: fewer })
  claim if with_gaps.status == :ready { with_all.status == :ready }
  claim if with_gaps.can_ship_on() is some(day) {
    with_all.can_ship_on() is some(sooner) and sooner <= day
  }

  curing.missing_temperatures_never_speed_curing(
    weather.table,
    fewer,
    weather.temperatures,
    goods.batch.made_on.day_number(),
    weather.today.day_number(),
  )
}

// The report of holds has the blocks that `judge` finds a failure for, and the report of doubts has
// those with a doubt. Between them they have all that's unfit, and nothing twice.
pub proof fn shipped_blocks_are_in_one_state(goods: Goods, results: [Tested], weather: Weather) {
  spec is_fit = may_ship(goods, results, weather)
  spec is_held = not quality.judge(goods, results).held_by.is_empty()
  spec doubt = assess(goods, results, weather).doubt()
  claim [is_fit, is_held, doubt is not none].count(state => state) == 1
  claim if doubt is some(reason) { (reason == :curing) == not has_cured(goods, weather) }
}

// No customer is left with blocks that neither report has, if no sample of their mix and cement was
// ever as strong as they were sold.
pub proof fn unproven_blocks_are_reported(goods: Goods, results: [Tested], weather: Weather) {
  require every tested in results {
    tested.batch.made_grade_id != goods.batch.made_grade_id
      or tested.batch.cement_delivery_id != goods.batch.cement_delivery_id
      or tested.weakest_mpa < goods.sold_mpa
  }

  claim not quality.judge(goods, results).held_by.is_empty()
    or assess(goods, results, weather).doubt() is not none
}
