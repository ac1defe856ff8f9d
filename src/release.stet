// The one decision on whether blocks may ship.
import json { Json }
import time { Date }
import ./curing { Progress, Table, Temperatures }
import ./quality { Goods, Tested, Verdict }
import ./quality_rules

// Where several apply, a batch has the first.
pub type Status = held | curing | awaiting_test | ready
pub Status is Json

pub data Weather { table: Table, temperatures: Temperatures, today: Date }

pub data Standing { status: Status, progress: Progress, verdict: Verdict }

pub fn assess(goods: Goods, results: [Tested], weather: Weather) -> Standing {
  claim (result.status == :ready) == may_ship(goods, results, weather)
  claim (result.status == :held) == quality_rules.is_held(goods, results)

  made_on = goods.batch.made_on.day_number()
  progress =
    curing.progress(weather.table, weather.temperatures, made_on, weather.today.day_number())
  verdict = quality.judge(goods, results)
  status =
    status_of(not verdict.held_by.is_empty(), progress.is_cured(), verdict.covered_by is not none)
  Standing { status, progress, verdict }
}

table status_of(is_held: Bool, is_cured: Bool, is_covered: Bool) -> Status {
  true | _     | _     => :held
  _    | false | _     => :curing
  _    | _     | false => :awaiting_test
  _    | _     | _     => :ready
}

// There's no date while it depends on a result that isn't in, or on the manager.
pub fn Standing.can_ship_on(self) -> Int? {
  if @verdict.held_by.is_empty() and @verdict.covered_by is not none {
    @progress.cured_on
  } else {
    none
  }
}

pub spec fn may_ship(goods: Goods, results: [Tested], weather: Weather) -> Bool {
  made_on = goods.batch.made_on.day_number()
  curing.earned(weather.table, weather.temperatures, made_on, weather.today.day_number()) >= 10_000
    and quality_rules.is_covered(goods, results)
    and not quality_rules.is_held(goods, results)
}
