import ./schedule { Closure, Days, Nth }

fn date(text: Str) -> time.Date { time.Date.parse(text) else panic("not a date") }

fn on(text: Str) -> Days { :dated(date(text), date(text)) }

fn hours(start: Int, end: Int) -> Hours { Hours { start: start * 60, end: end * 60 } }

// The open periods, as hours from the start of `first`.
fn open_hours(schedule: Schedule, first: Str, last: Str, listed: [Str] = []) -> List<(Int, Int)> {
  window = Window { first: date(first).day_number(), last: date(last).day_number() }
  start = window.period().start
  holidays = Set.of(listed.map(text => Int(date(text).day_number())))
  open_minutes(schedule, holidays, window).periods
    .map(it => ((it.start - start) / 60, (it.end - start) / 60))
}

// 2027-03-05 is a Friday.
fn friday_night(closures: [Closure]) -> List<(Int, Int)> {
  openings: List<Opening> = [Opening { days: :weekly([5]), hours: hours(22, 26) }]
  open_hours(Schedule { openings, closures: copy closures }, "2027-03-05", "2027-03-06")
}

test "a night's hours are one period" { expect friday_night([]) == [(22, 26)] }

test "a dated closure ends the night before at midnight" {
  expect friday_night([Closure { days: on("2027-03-06") }]) == [(22, 24)]
}

test "a dated closure cancels its own night, past midnight too" {
  expect friday_night([Closure { days: on("2027-03-05") }]).is_empty()
}

test "a closure's own hours can run past midnight" {
  closure = Closure { days: on("2027-03-05"), hours: hours(23, 25) }
  expect friday_night([closure]) == [(22, 23), (25, 26)]
}

test "a window starts with what's left of the night before" {
  schedule = Schedule { openings: [Opening { days: :weekly([5]), hours: hours(22, 26) }] }
  expect open_hours(schedule, "2027-03-06", "2027-03-06") == [(0, 2)]
}

test "a date's hours replace a month's, which replace the week's" {
  openings: List<Opening> = [
    Opening { days: :weekly([1, 2, 3]), hours: hours(9, 17) },
    Opening { days: :monthly(:first, 1), hours: hours(10, 12) },
    Opening { days: :monthly(:first, 2), hours: hours(10, 12) },
    Opening { days: on("2027-03-02"), hours: hours(18, 20) },
  ]

  expect open_hours(Schedule { openings }, "2027-03-01", "2027-03-03")
    == [(10, 12), (24 + 18, 24 + 20), (48 + 9, 48 + 17)]
}

const every_day = Days.weekly([1, 2, 3, 4, 5, 6, 7])

// The open hours from March 1 through March 3, 2027. March 2, the first Tuesday, is a holiday.
fn around_a_holiday(openings: [Opening], closures: [Closure]) -> List<(Int, Int)> {
  schedule = Schedule { openings: copy openings, closures: copy closures }
  open_hours(schedule, "2027-03-01", "2027-03-03", listed: ["2027-03-02"])
}

test "a holiday closure takes both of its nights" {
  nights = Opening { days: every_day, hours: hours(20, 32) }
  expect around_a_holiday([nights], [Closure { days: :holidays }]) == [(0, 8), (20, 24), (68, 72)]
  expect around_a_holiday([nights], []) == [(0, 8), (20, 32), (44, 56), (68, 72)]
}

test "a holiday's hours replace the week's and the month's, but a closure beats them" {
  openings: List<Opening> = [
    Opening { days: every_day, hours: hours(9, 17) },
    Opening { days: :monthly(:first, 2), hours: hours(13, 20) },
    Opening { days: :holidays, hours: hours(10, 14) },
  ]

  expect around_a_holiday(openings, []) == [(9, 17), (24 + 10, 24 + 14), (48 + 9, 48 + 17)]
  closure = Closure { days: each(on("2027-03-02"), :monthly(:first, 2)) }
  expect around_a_holiday(openings, [closure]) == [(9, 17), (48 + 9, 48 + 17)]
}

test "a date that has its own hours is no holiday, even for the night before" {
  openings: List<Opening> = [
    Opening { days: :weekly([1]), hours: hours(20, 32) },
    Opening { days: :holidays, hours: hours(15, 18) },
    Opening { days: on("2027-03-02"), hours: hours(10, 14) },
  ]

  closure = each(Closure { days: :holidays }, Closure { days: :holidays, hours: hours(7, 12) })
  expect around_a_holiday(openings, [closure]) == [(20, 32), (24 + 10, 24 + 14)]
}

// The claims find the second Monday by its day of the month, so this finds it by counting Mondays.
test "weekly and monthly days agree with a walk through 28 years of months" {
  for month in date("2027-01-01").year_month().through(date("2054-12-01").year_month()) {
    for weekday in 1..=7 {
      dates = month.first_day().through(month.last_day())
      same = dates.filter(it => it.weekday() == weekday)
      expect dates.filter(it => Days.weekly([weekday]).includes(it.day_number(), false)) == same
      for position, nth in [Nth.first, :second, :third, :fourth, :fifth, :last] {
        found = dates.filter(it => Days.monthly(nth, weekday).includes(it.day_number(), false))
        wanted = if nth is :last { same.last() } else { same.get(position) }
        expect found.size <= 1 and found.first() == wanted
      }
    }
  }
}
