// Works out the minutes in which a schedule is open.
import time
import ./minutes { is_in_any, Minutes, Period }
import ./schedule { days_follow_the_calendar, Hours, minutes_per_day, Opening, Schedule, whole_day }

// The days from `first` through `last`, as `time.Date.day_number` counts them.
pub data Window { first: time.DayNumber, last: time.DayNumber } where first <= last

pub fn Window.period(self) -> Period {
  claim every minute: Int {
    result.has(minute) == (@first <= minute.floor_div(1440) <= @last)
  }

  Period { start: @first * minutes_per_day, end: (@last + 1) * minutes_per_day }
}

// What a schedule means. A minute can fall in hours that started on its own day or the day before.
pub spec fn is_open(schedule: Schedule, minute: Int) -> Bool {
  day = minute.floor_div(1440)
  (is_in_shift(schedule, day, minute) or is_in_shift(schedule, day - 1, minute))
    and not is_in_closure(schedule, day, minute)
    and not is_in_closure(schedule, day - 1, minute)
}

spec fn covers(hours: Hours, day: Int, minute: Int) -> Bool {
  day * 1440 + hours.start <= minute < day * 1440 + hours.end
}

spec fn is_canceled(schedule: Schedule, day: Int) -> Bool {
  any closure in schedule.closures { closure.hours is none and closure.days.names(day) }
}

spec fn applies(schedule: Schedule, opening: Opening, day: Int) -> Bool {
  opening.days.names(day) and every other in schedule.openings {
    if other.days.names(day) { not other.days.replaces(opening.days) }
  }
}

spec fn is_in_shift(schedule: Schedule, day: Int, minute: Int) -> Bool {
  not is_canceled(schedule, day) and any opening in schedule.openings {
    applies(schedule, opening, day) and covers(opening.hours, day, minute)
  }
}

spec fn is_in_closure(schedule: Schedule, day: Int, minute: Int) -> Bool {
  any closure in schedule.closures {
    closure.days.names(day)
      and covers(closure.hours else Hours { start: 0, end: 1440 }, day, minute)
  }
}

pub fn open_minutes(schedule: Schedule, window: Window) -> Minutes {
  claim every minute: Int {
    result.has(minute) == (window.period().has(minute) and is_open(schedule, minute))
  }

  // The night before the window can run into it, and its last night can run out of it.
  (eve, after) = (window.first - 1, window.last + 1)
  var shifts = List<Period>()
  var closed: List<Period> = [period_of(whole_day, eve), period_of(whole_day, after)]
  for day in eve..after {
    invariant every minute: Int {
      is_in_any(shifts, minute) == any done in eve..day { is_in_shift(schedule, done, minute) }
    }

    invariant every minute: Int {
      is_in_any(closed, minute)
        == (covers(whole_day, eve, minute)
          or covers(whole_day, after, minute)
          or any done in eve..day { is_in_closure(schedule, done, minute) })
    }

    shifts.append(shifts_on(schedule, day))
    closed.append(closures_on(schedule, day))
  }

  Minutes.union(shifts).without(Minutes.union(closed))
}

fn period_of(hours: Hours, day: Int) -> Period {
  midnight = day * minutes_per_day
  Period { start: midnight + hours.start, end: midnight + hours.end }
}

// The opening hours that start on `day`.
fn shifts_on(schedule: Schedule, day: Int) -> List<Period> {
  claim every minute: Int {
    is_in_any(result, minute) == is_in_shift(schedule, day, minute)
  }

  if schedule.closures.any(closure => closure.hours is none and closure.days.includes(day)) {
    return []
  }

  rank = top_rank(schedule.openings, day)
  var shifts = List<Period>()
  for at, opening in schedule.openings {
    invariant every minute: Int {
      is_in_any(shifts, minute) == any done in schedule.openings[..at] {
        applies(schedule, done, day) and covers(done.hours, day, minute)
      }
    }

    if opening.days.rank() == rank and opening.days.includes(day) {
      shifts.push(period_of(opening.hours, day))
    }
  }

  shifts
}

// Returns none if no opening names the day.
fn top_rank(openings: [Opening], day: Int) -> Int? {
  claim every opening in openings {
    if opening.days.includes(day) { result is some(rank) and opening.days.rank() <= rank }
  }

  claim if result is some(rank) {
    any opening in openings { opening.days.includes(day) and opening.days.rank() == rank }
  }

  for rank in reverse 0..3 {
    if openings.any(opening => opening.days.rank() == rank and opening.days.includes(day)) {
      return rank
    }
  }

  none
}

// The closures that start on `day`.
fn closures_on(schedule: Schedule, day: Int) -> List<Period> {
  claim every minute: Int {
    is_in_any(result, minute) == is_in_closure(schedule, day, minute)
  }

  var closed = List<Period>()
  for closure in schedule.closures {
    if closure.days.includes(day) { closed.push(period_of(closure.hours else whole_day, day)) }
  }

  closed
}

// Nobody is sent to a clinic on a date that it said it's closed, whatever its other hours are.
pub proof fn a_closed_date_has_no_open_minute(
  schedule: Schedule,
  window: Window,
  first: time.Date,
  last: time.Date,
  minute: Int,
) {
  require any closure in schedule.closures {
    closure.hours is none and closure.days == :dated(first, last)
  }

  require first.day_number() * 1440 <= minute < (last.day_number() + 1) * 1440

  claim not open_minutes(schedule, window).has(minute)
}

// Nor are they sent in the small hours of the next day, for a night that never started.
pub proof fn the_next_day_needs_its_own_hours(
  schedule: Schedule,
  window: Window,
  first: time.Date,
  last: time.Date,
  minute: Int,
) {
  require any closure in schedule.closures {
    closure.hours is none and closure.days == :dated(first, last)
  }

  require first.day_number() <= last.day_number()
  require minute.floor_div(1440) == last.day_number() + 1
  require every opening in schedule.openings { minute.floor_mod(1440) < opening.hours.start }

  claim not open_minutes(schedule, window).has(minute)
}

// A closure of some hours on a date, or on each date of a range, holds past midnight too.
pub proof fn closed_hours_have_no_open_minute(
  schedule: Schedule,
  window: Window,
  first: time.Date,
  last: time.Date,
  hours: Hours,
  date: time.Date,
  minute: Int,
) {
  require any closure in schedule.closures {
    closure.hours == hours and closure.days == :dated(first, last)
  }

  require first <= date <= last
  require hours.start <= minute - date.day_number() * 1440 < hours.end

  claim not open_minutes(schedule, window).has(minute)

  days_follow_the_calendar(:dated(first, last), date)
}
