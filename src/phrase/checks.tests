// What the tests of whole phrases share.
import time { Date }
import /src/calendar { open_minutes, Window }
import /src/minutes { Period }
import ./parse { Clear, parse }

pub const today = Date { year: 2027, month: 1, day: 6 }

fn day_of(date: Str) -> Int {
  (Date.parse("2027-{date}") else panic("it's a date")).day_number()
}

// Shows the open hours in some days of 2027, as in "Fr 22-26", where an end over 24 is on a later
// day. The holidays are Thursday July 1, September 6, which is the first Monday, and Saturday
// December 25. For a held phrase, it shows the problem and the marks.
pub fn hours_from(phrase: Str, date: Str, days: Int = 1) -> Text {
  match parse(phrase, today).outcome {
    :held(hold) =>
      "{hold.problem.code()}: {hold.marks.map(it => phrase[it.start..it.end]).join(" | ")}"
    :clear(clear) => {
      holidays = Set.of(["07-01", "09-06", "12-25"].map(it => day_of(it)))
      window = Window { first: day_of(date), last: day_of(date) + days - 1 }
      open_minutes(clear.schedule, holidays, window).periods.map(show_period).join(", ")
    }
  }
}

fn show_period(period: Period) -> Text {
  day = period.start / 1440
  name = ["Mo", "Tu", "We", "Th", "Fr", "Sa", "Su"][Date.from_day_number(day).weekday() - 1]
  "{name} {period.start / 60 - day * 24}-{period.end / 60 - day * 24}"
}

// The same, for the week of Monday, March 1, which is the first Monday.
pub fn week(phrase: Str) -> Text { hours_from(phrase, "03-01", days: 7) }

pub fn clear_of(phrase: Str) -> Clear {
  :clear(clear) = parse(phrase, today).outcome else panic("it was held")
  clear
}
