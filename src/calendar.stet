// The yard's days, which begin at midnight in its own time zone.
import error
import settings
import time { Date }
import tzdata
import zone { Zone }

pub fn zone_from_settings() -> Zone {
  settings.parsed("TIME_ZONE", name => tzdata.load(name), "a time zone, such as Europe/Dublin")
    else Zone.new_utc()
}

pub fn today() -> Date { settings.Given<Zone>.get().to_local(Clock.now()).date }

// This is early enough for any yard's records, and catches a mistyped year.
const first_year = 2000

// Refuses a day that nothing can have been recorded for.
pub fn check_has_begun(day: Date) {
  if day.year < first_year or day > today() {
    fail error.bad_request("the day must be from {first_year} up to today", code: "bad_day")
  }
}
