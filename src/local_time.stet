// The province's wall clock, which main gives to the handlers as a `zone.Zone`.
import error
import settings
import time
import tzdata
import zone
import ./calendar { Window }
import ./coverage { Upcoming }
import ./schedule { minutes_per_day }

pub fn zone_from_settings() -> zone.Zone {
  settings.parsed("TIME_ZONE", tzdata.load, "a name such as America/Winnipeg")
    else tzdata.load("America/Toronto")
    else panic("the built-in time zones include Toronto's")
}

pub fn at(moment: Moment) -> zone.LocalTime { settings.Given<zone.Zone>.get().to_local(moment) }

pub fn today() -> time.Date { at(Clock.now()).date }

pub const max_days = 366

pub type DayCount = Int where 1 <= it <= max_days

pub fn window(first: time.Date, days: DayCount) -> Window {
  // A period that lasts through the window ends on the day after it, which needs a date too.
  after = first.plus_days(days) else fail error.bad_request("that runs past the year 9999")
  Window { first: first.day_number(), last: after.day_number() - 1 }
}

// The rest of today counts as the first day.
pub fn upcoming(moment: Moment, days: DayCount) -> Upcoming {
  now = at(moment)
  minute = now.date.day_number() * minutes_per_day + now.time.hour * 60 + now.time.minute
  Upcoming { window: window(now.date, days), now: minute }
}
