// The province's wall clock, which main gives to the handlers as a `zone.Zone`.
import settings
import time
import tzdata
import zone

pub fn zone_from_settings() -> zone.Zone {
  settings.parsed("TIME_ZONE", tzdata.load, "a name such as America/Winnipeg")
    else tzdata.load("America/Toronto")
    else panic("the built-in time zones include Toronto's")
}

pub fn at(moment: Moment) -> zone.LocalTime { settings.Given<zone.Zone>.get().to_local(moment) }

pub fn today() -> time.Date { at(Clock.now()).date }
