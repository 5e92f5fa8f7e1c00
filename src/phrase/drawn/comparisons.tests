// Finds the minutes that the service reads in a phrase, and compares them with a plan's.
import time { Date }
import /src/calendar { Holidays, open_minutes, Window }
import /src/minutes { Minutes }
import /src/schedule { Schedule }
import /src/phrase/checks { expect_reads_back, read_checked, today }
import /src/phrase/restate { restate }
import ./plans { days_modeled, later, Plan, Times }

pub fn list_of(dates: [Date]) -> Holidays { Set.of(dates.map(date => Int(date.day_number()))) }

// In minutes from the start of `first`.
pub fn open_times(schedule: Schedule, holidays: [Date], first: Date) -> List<Times> {
  window = Window { first: first.day_number(), last: first.day_number() + days_modeled - 1 }
  zero = window.period().start
  open_minutes(schedule, list_of(holidays), window).periods
    .map(it => Times { start: it.start - zero, end: it.end - zero })
}

pub fn expect_means(phrase: Str, schedule: Schedule, plan: Plan) {
  (found, meant) = (open_times(schedule, plan.holidays, plan.today), plan.open_times())
  if found != meant { Log.line("{phrase} was read as {restate(schedule, :en)}") }
  expect found == meant
  expect_reads_back(schedule)
}

pub fn expect_held_or_means(phrase: Str, plan: Plan) {
  if read_checked(phrase, today).outcome is :clear(clear) {
    expect_means(phrase, clear.schedule, plan)
  }
}

pub fn open_minutes_of(phrase: Str) -> Minutes? {
  :clear(clear) = read_checked(phrase, today).outcome else return none
  window = Window { first: today.day_number(), last: today.day_number() + days_modeled }

  // One on each day of the week.
  open_minutes(clear.schedule, list_of(List.filled_by(7, at => later(today, 6 * at))), window)
}
