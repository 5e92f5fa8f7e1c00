// A clinic's schedule: a weekly pattern and its exceptions. calendar.stet turns one into minutes.
import time

pub const minutes_per_day = 1440

// Monday is 1, and Sunday is 7.
pub type Weekday = Int where 1 <= it <= 7

// Which of a month's Mondays, say, is meant.
pub type Nth = first | second | third | fourth | fifth | last

pub type Days =
  | weekly(List<Weekday>)  // in order, and each once
  | monthly(Nth, Weekday)
  | dated(time.Date, time.Date)  // the first and the last

// Both count minutes from the midnight that starts the day, so an `end` over 1440 is on the next.
pub data Hours { start: Int, end: Int }
  where 0 <= start < minutes_per_day and start < end <= start + minutes_per_day

pub const whole_day = Hours { start: 0, end: minutes_per_day }

pub data Opening { days: Days, hours: Hours }

// With no hours, it closes the whole of each day, and cancels the nights that start on them.
pub data Closure { days: Days, hours: Hours? = none }

pub data Schedule { openings: List<Opening> = [], closures: List<Closure> = [] }

// `day` counts from 1970-01-01, which was a Thursday.
pub fn Days.includes(self, day: Int) -> Bool {
  weekday = (day.floor_mod(7) + 3) % 7 + 1
  match self {
    :weekly(weekdays) => weekdays.any(each => each == weekday)
    :monthly(nth, wanted) => wanted == weekday
      and time.DayNumber.of(day) is some(number)
      and nth.includes(time.Date.from_day_number(number))
    :dated(first, last) => first.day_number() <= day <= last.day_number()
  }
}

fn Nth.includes(self, date: time.Date) -> Bool {
  match self {
    :last => date.day + 7 > time.days_in_month(date.year, date.month)
    else => (date.day - 1) / 7 == Int(self)
  }
}

// On a day that several openings name, only those of the highest rank apply. So a date's own hours
// replace the usual ones.
pub fn Days.rank(self) -> Int {
  match self {
    :weekly(_) => 0
    :monthly(_, _) => 1
    :dated(_, _) => 2
  }
}

// It's empty unless the days come every week.
pub fn Days.weekdays(self) -> List<Weekday> {
  if self is :weekly(weekdays) { weekdays } else { [] }
}
