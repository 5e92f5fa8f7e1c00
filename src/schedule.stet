// A clinic's schedule: a weekly pattern and its exceptions. calendar.stet turns one into minutes.
import time

pub const minutes_per_day = 1440

// Monday is 1, and Sunday is 7.
pub type Weekday = Int where 1 <= it <= 7

// Which of a month's Mondays, say, is meant.
pub type Nth = first | second | third | fourth | fifth | last

pub type Days =
  | weekly(List<Weekday>)  // in order, and each once
  | monthly(Nth, Weekday)
  | dated(time.Date, time.Date)  // the first and the last
  | holidays                     // the dates on the province's list

// Both count minutes from the midnight that starts the day, so an `end` over 1440 is on the next.
pub data Hours { start: Int, end: Int }
  where 0 <= start < minutes_per_day and start < end <= start + minutes_per_day

// Takes both to start on the same day.
pub fn Hours.overlaps(self, other: Hours) -> Bool { @start < other.end and other.start < @end }

pub const whole_day = Hours { start: 0, end: minutes_per_day }

pub data Opening { days: Days, hours: Hours }

// With no hours, it closes the whole of each day, and cancels the nights that start on them.
pub data Closure { days: Days, hours: Hours? = none }

pub data Schedule { openings: List<Opening> = [], closures: List<Closure> = [] }

pub fn Schedule.mentions_holidays(self) -> Bool {
  @openings.any(it => it.days is :holidays) or @closures.any(it => it.days is :holidays)
}

// Which days are meant, in terms of their dates. The claims use this in place of `includes`, and it
// shares nothing with that, so that one slip can't change both.
pub spec fn Days.names(self, day: Int, is_holiday: Bool) -> Bool {
  opaque
  date = time.date_of_epoch_day(day)
  has_date = time.epoch_day(date) == day
  match self {
    :weekly(weekdays) => any weekday in weekdays { falls_on(day, weekday) }
    :monthly(nth, weekday) => has_date and falls_on(day, weekday) and match nth {
      :first => 1 <= date.day <= 7
      :second => 8 <= date.day <= 14
      :third => 15 <= date.day <= 21
      :fourth => 22 <= date.day <= 28
      :fifth => 29 <= date.day
      :last => time.month_length(date.year, date.month) - date.day < 7
    }
    :dated(first, last) => time.epoch_day(first) <= day <= time.epoch_day(last)
    :holidays => is_holiday
  }
}

// Day 4 was Monday 1970-01-05.
spec fn falls_on(day: Int, weekday: Int) -> Bool { (day - 4).floor_mod(7) == weekday - 1 }

// The weekdays and the order of dates are those of the standard library's calendar.
pub proof fn days_follow_the_calendar(days: Days, date: time.Date, is_holiday: Bool) {
  spec is_named = days.names(date.day_number(), is_holiday)
  claim match days {
    :weekly(weekdays) => is_named == any weekday in weekdays { weekday == date.weekday() }
    :monthly(_, weekday) => if is_named { weekday == date.weekday() }
    :dated(first, last) => is_named == (first <= date <= last)
    :holidays => is_named == is_holiday
  }
}

// `day` counts from 1970-01-01, which was a Thursday.
pub fn Days.includes(self, day: Int, is_holiday: Bool) -> Bool {
  claim result == @names(day, is_holiday)

  weekday = (day.floor_mod(7) + 3) % 7 + 1
  match self {
    :weekly(weekdays) => weekdays.any(each => each == weekday)
    :monthly(nth, wanted) => wanted == weekday
      and time.DayNumber.of(day) is some(number)
      and nth.includes(time.Date.from_day_number(number))
    :dated(first, last) => first.day_number() <= day <= last.day_number()
    :holidays => is_holiday
  }
}

fn Nth.includes(self, date: time.Date) -> Bool {
  match self {
    :last => date.day + 7 > time.days_in_month(date.year, date.month)
    else => (date.day - 1) / 7 == Int(self)
  }
}

// A date's hours replace all others, a holiday's replace a month's or the week's, and a month's
// replace the week's.
pub spec fn Days.replaces(self, other: Days) -> Bool {
  (self is :dated(_, _) and other is not :dated(_, _))
    or (self is :holidays and other is :monthly(_, _) | :weekly(_))
    or (self is :monthly(_, _) and other is :weekly(_))
}

// On a day that several openings name, only those of the highest rank apply. So a date's own hours
// replace the usual ones.
pub fn Days.rank(self) -> Int {
  match self {
    :weekly(_) => 0
    :monthly(_, _) => 1
    :holidays => 2
    :dated(_, _) => 3
  }
}

// Whether some day is among both. Any day may be listed as a holiday.
pub fn Days.meets(self, other: Days) -> Bool {
  match (self, other) {
    (:holidays, _) | (_, :holidays) => true
    (:dated(first, last), :dated(from, to)) => first <= to and from <= last
    // Days that recur come within four months, so a long range takes no longer.
    (:dated(first, last), recurring) | (recurring, :dated(first, last)) => {
      for day in first.day_number()..=last.day_number() {
        if recurring.includes(day, is_holiday: false) { return true }
      }

      false
    }
    (:monthly(nth, weekday), :monthly(other_nth, other_weekday)) => weekday == other_weekday
      and (nth == other_nth
        or (nth, other_nth) is (:fourth | :fifth, :last) | (:last, :fourth | :fifth))
    (:monthly(_, weekday), :weekly(weekdays)) | (:weekly(weekdays), :monthly(_, weekday)) =>
      weekdays.has(weekday)
    (:weekly(weekdays), :weekly(others)) => weekdays.any(weekday => others.has(weekday))
  }
}

// It's empty unless the days come every week.
pub fn Days.weekdays(self) -> List<Weekday> {
  if self is :weekly(weekdays) { weekdays } else { [] }
}
