// Works out the minutes in which a schedule is open.
import time
import ./minutes { is_in_any, Minutes, Period }
import ./schedule { days_follow_the_calendar, Hours, minutes_per_day, Opening, Schedule, whole_day }

// The days from `first` through `last`, as `time.Date.day_number` counts them.
pub data Window { first: time.DayNumber, last: time.DayNumber } where first <= last

pub fn Window.period(self) -> Period {
  claim every minute: Int {
    result.has(minute) == (@first <= minute.floor_div(1440) <= @last)
  }

  Period { start: @first * minutes_per_day, end: (@last + 1) * minutes_per_day }
}

// The days on the province's list, counted as a Window's are.
pub type Holidays = Set<Int>

// What a schedule means. A minute can fall in hours that started on its own day or the day before.
pub spec fn is_open(schedule: Schedule, holidays: Holidays, minute: Int) -> Bool {
  day = minute.floor_div(1440)
  (is_in_shift(schedule, holidays, day, minute) or is_in_shift(schedule, holidays, day - 1, minute))
    and not is_in_closure(schedule, holidays, day, minute)
    and not is_in_closure(schedule, holidays, day - 1, minute)
}

// A date that has its own hours is no holiday for that clinic.
spec fn is_holiday_for(schedule: Schedule, holidays: Holidays, day: Int) -> Bool {
  (any listed in holidays { listed == day }) and not has_own_hours(schedule, day)
}

pub spec fn has_own_hours(schedule: Schedule, day: Int) -> Bool {
  any opening in schedule.openings {
    opening.days is :dated(first, last) and time.epoch_day(first) <= day <= time.epoch_day(last)
  }
}

spec fn covers(hours: Hours, day: Int, minute: Int) -> Bool {
  day * 1440 + hours.start <= minute < day * 1440 + hours.end
}

spec fn is_canceled(schedule: Schedule, day: Int, is_holiday: Bool) -> Bool {
  any closure in schedule.closures {
    closure.hours is none and closure.days.names(day, is_holiday)
  }
}

spec fn applies(schedule: Schedule, opening: Opening, day: Int, is_holiday: Bool) -> Bool {
  opening.days.names(day, is_holiday) and every other in schedule.openings {
    if other.days.names(day, is_holiday) { not other.days.replaces(opening.days) }
  }
}

spec fn is_in_shift(schedule: Schedule, holidays: Holidays, day: Int, minute: Int) -> Bool {
  is_holiday = is_holiday_for(schedule, holidays, day)
  not is_canceled(schedule, day, is_holiday) and any opening in schedule.openings {
    applies(schedule, opening, day, is_holiday) and covers(opening.hours, day, minute)
  }
}

spec fn is_in_closure(schedule: Schedule, holidays: Holidays, day: Int, minute: Int) -> Bool {
  any closure in schedule.closures {
    closure.days.names(day, is_holiday_for(schedule, holidays, day))
      and covers(closure.hours else Hours { start: 0, end: 1440 }, day, minute)
  }
}

pub fn open_minutes(schedule: Schedule, holidays: Holidays, window: Window) -> Minutes {
  claim every minute: Int {
    result.has(minute) == (window.period().has(minute) and is_open(schedule, holidays, minute))
  }

  // The night before the window can run into it, and its last night can run out of it.
  (eve, after) = (window.first - 1, window.last + 1)
  var shifts = List<Period>()
  var closed: List<Period> = [period_of(whole_day, eve), period_of(whole_day, after)]
  for day in eve..after {
    invariant every minute: Int {
      is_in_any(shifts, minute)
        == any done in eve..day { is_in_shift(schedule, holidays, done, minute) }
    }

    invariant every minute: Int {
      is_in_any(closed, minute)
        == (covers(whole_day, eve, minute)
          or covers(whole_day, after, minute)
          or any done in eve..day { is_in_closure(schedule, holidays, done, minute) })
    }

    shifts.append(shifts_on(schedule, holidays, day))
    closed.append(closures_on(schedule, holidays, day))
  }

  Minutes.union(shifts).without(Minutes.union(closed))
}

fn period_of(hours: Hours, day: Int) -> Period {
  midnight = day * minutes_per_day
  Period { start: midnight + hours.start, end: midnight + hours.end }
}

fn keeps_holiday(schedule: Schedule, holidays: Holidays, day: Int) -> Bool {
  claim result == is_holiday_for(schedule, holidays, day)

  holidays.has(day) and not schedule.openings.any(opening => {
    opening.days is :dated(first, last) and first.day_number() <= day <= last.day_number()
  })
}

// The opening hours that start on `day`.
fn shifts_on(schedule: Schedule, holidays: Holidays, day: Int) -> List<Period> {
  claim every minute: Int {
    is_in_any(result, minute) == is_in_shift(schedule, holidays, day, minute)
  }

  is_holiday = keeps_holiday(schedule, holidays, day)
  if schedule.closures.any(it => it.hours is none and it.days.includes(day, is_holiday)) {
    return []
  }

  rank = top_rank(schedule.openings, day, is_holiday)
  var shifts = List<Period>()
  for at, opening in schedule.openings {
    invariant every minute: Int {
      is_in_any(shifts, minute) == any done in schedule.openings[..at] {
        applies(schedule, done, day, is_holiday) and covers(done.hours, day, minute)
      }
    }

    if opening.days.rank() == rank and opening.days.includes(day, is_holiday) {
      shifts.push(period_of(opening.hours, day))
    }
  }

  shifts
}

// Returns none if no opening names the day.
fn top_rank(openings: [Opening], day: Int, is_holiday: Bool) -> Int? {
  claim every opening in openings {
    if opening.days.includes(day, is_holiday) {
      result is some(rank) and opening.days.rank() <= rank
    }
  }

  claim if result is some(rank) {
    any opening in openings {
      opening.days.includes(day, is_holiday) and opening.days.rank() == rank
    }
  }

  for rank in reverse 0..4 {
    if openings.any(
      opening => opening.days.rank() == rank and opening.days.includes(day, is_holiday)
    ) {
      return rank
    }
  }

  none
}

// The closures that start on `day`.
fn closures_on(schedule: Schedule, holidays: Holidays, day: Int) -> List<Period> {
  claim every minute: Int {
    is_in_any(result, minute) == is_in_closure(schedule, holidays, day, minute)
  }

  is_holiday = keeps_holiday(schedule, holidays, day)
  var closed = List<Period>()
  for closure in schedule.closures {
    if closure.days.includes(day, is_holiday) {
      closed.push(period_of(closure.hours else whole_day, day))
    }
  }

  closed
}

// Nobody is sent to a clinic on a date that it said it's closed, whatever its other hours are.
pub proof fn a_closed_date_has_no_open_minute(
  schedule: Schedule,
  holidays: Holidays,
  window: Window,
  first: time.Date,
  last: time.Date,
  minute: Int,
) {
  require any closure in schedule.closures {
    closure.hours is none and closure.days == :dated(first, last)
  }

  require first.day_number() * 1440 <= minute < (last.day_number() + 1) * 1440

  claim not open_minutes(schedule, holidays, window).has(minute)
}

// Nor are they sent in the small hours of the next day, for a night that never started.
pub proof fn the_next_day_needs_its_own_hours(
  schedule: Schedule,
  holidays: Holidays,
  window: Window,
  first: time.Date,
  last: time.Date,
  minute: Int,
) {
  require any closure in schedule.closures {
    closure.hours is none and closure.days == :dated(first, last)
  }

  require first.day_number() <= last.day_number()
  require minute.floor_div(1440) == last.day_number() + 1
  require every opening in schedule.openings { minute.floor_mod(1440) < opening.hours.start }

  claim not open_minutes(schedule, holidays, window).has(minute)
}

// A closure of some hours on a date, or on each date of a range, holds past midnight too.
pub proof fn closed_hours_have_no_open_minute(
  schedule: Schedule,
  holidays: Holidays,
  window: Window,
  first: time.Date,
  last: time.Date,
  hours: Hours,
  date: time.Date,
  minute: Int,
) {
  require any closure in schedule.closures {
    closure.hours == hours and closure.days == :dated(first, last)
  }

  require first <= date <= last
  require hours.start <= minute - date.day_number() * 1440 < hours.end

  claim not open_minutes(schedule, holidays, window).has(minute)

  days_follow_the_calendar(
    :dated(first, last),
    date,
    is_holiday_for(schedule, holidays, date.day_number()),
  )
}

// Nobody is sent on a listed date to a clinic that's closed on holidays, even in the night before,
// unless it gave that date its own hours.
pub proof fn a_closed_holiday_has_no_open_minute(
  schedule: Schedule,
  holidays: Holidays,
  window: Window,
  day: Int,
  minute: Int,
) {
  require any closure in schedule.closures { closure.hours is none and closure.days is :holidays }
  require holidays.has(day) and not has_own_hours(schedule, day)
  require day * 1440 <= minute < (day + 1) * 1440

  claim not open_minutes(schedule, holidays, window).has(minute)
}

// A schedule that doesn't mention holidays keeps its usual hours on them.
pub proof fn the_list_only_matters_if_mentioned(
  schedule: Schedule,
  holidays: Holidays,
  others: Holidays,
  minute: Int,
) {
  require not schedule.mentions_holidays()

  claim is_open(schedule, holidays, minute) == is_open(schedule, others, minute)
}
