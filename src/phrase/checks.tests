// What the tests of whole phrases share.
import time { Date }
import /src/calendar { open_minutes, Window }
import /src/minutes { Period }
import /src/schedule { Schedule }
import ./days { weekdays_between }
import ./findings { Assumption, Hold }
import ./parse { Clear, parse, Reading }
import ./reading { max_phrase_bytes, read_phrase }
import ./restate { restate }
import ./vocabulary { Language }

pub const today = Date { year: 2027, month: 1, day: 6 }

fn day_of(date: Str) -> Int {
  (Date.parse("2027-{date}") else panic("it's a date")).day_number()
}

// Shows the open hours in some days of 2027, as in "Fr 22-26", where an end over 24 is on a later
// day. The holidays are Thursday July 1, September 6, which is the first Monday, and Saturday
// December 25. For a held phrase, it shows the problem and the marks.
pub fn hours_from(phrase: Str, date: Str, days: Int = 1) -> Text {
  match parse(phrase, today).outcome {
    :held(hold) =>
      "{hold.problem.code()}: {hold.marks.map(it => phrase[it.start..it.end]).join(" | ")}"
    :clear(clear) => {
      holidays = Set.of(["07-01", "09-06", "12-25"].map(it => day_of(it)))
      window = Window { first: day_of(date), last: day_of(date) + days - 1 }
      open_minutes(clear.schedule, holidays, window).periods.map(show_period).join(", ")
    }
  }
}

fn show_period(period: Period) -> Text {
  day = period.start / 1440
  name = ["Mo", "Tu", "We", "Th", "Fr", "Sa", "Su"][Date.from_day_number(day).weekday() - 1]
  "{name} {period.start / 60 - day * 24}-{period.end / 60 - day * 24}"
}

// The same, for the week of Monday, March 1, which is the first Monday.
pub fn week(phrase: Str) -> Text { hours_from(phrase, "03-01", days: 7) }

pub fn clear_of(phrase: Str) -> Clear {
  :clear(clear) = parse(phrase, today).outcome else panic("it was held")
  clear
}

// Such a hold is the service's own fault, so no test may take it for an ordinary one.
pub fn read_checked(phrase: Str, day: Date) -> Reading {
  reading = read_phrase(phrase, day)
  expect reading.outcome is not :held(Hold { problem: :cannot_restate, .. })
  reading
}

pub fn said(phrase: Str, language: Language) -> Text {
  :clear(clear) = read_checked(phrase, today).outcome else return "held"
  restate(clear.schedule, language)
}

// A restatement has to mean the same years later. So it assumes nothing, but like any phrase, it
// lists `holiday_any_weekday` if it has holiday hours and a weekday that has none.
pub fn expect_reads_back(schedule: Schedule) {
  days = schedule.openings.map(opening => opening.days)
  has_closed_weekday = weekdays_between(1, 7).any(day => days.all(it => not it.weekdays().has(day)))
  assumptions: List<Assumption> = if days.has(:holidays) and has_closed_weekday {
    [:holiday_any_weekday]
  } else {
    []
  }

  for language in Language.all {
    phrase = restate(schedule, language)
    expect phrase.size <= max_phrase_bytes
    expect parse(phrase, Date { year: 2040, month: 7, day: 1 }).outcome
      == :clear(Clear { schedule, assumptions })
  }
}
