// What a writer means: drawn plans of opening hours, and a slow, plain model of their minutes. It
// follows NOTES.md, and uses none of the service's code.
import random
import time { Date }

// A month's `nth` counts from 1, and 6 stands for the last.
pub type When = weekdays(List<Int>) | monthly(nth: Int, weekday: Int) | dates(Date, Date) | holidays

// In minutes from midnight, so an `end` over 1440 is on the next day.
pub data Times { start: Int, end: Int }

// A closure with no times is for the whole day. A lunch has the days of the rule before it.
pub data Rule { opens: Bool, when: When, times: List<Times>, is_lunch: Bool = false }

// Its dates are all within `days_modeled` of `today`. `holidays` is the province's list.
pub data Plan { today: Date, holidays: List<Date>, rules: List<Rule> }

pub const days_modeled = 42

// Every drawn time is a multiple of this many minutes.
const slot = 15
const slots_per_day = 1440 / slot

pub fn later(date: Date, days: Int) -> Date { date.plus_days(days) else panic("it's near today") }

pub fn draw_plan(edit rng: random.Rng) -> Plan {
  today = later(Date { year: 2027, month: 1, day: 1 }, rng.below(800))
  var rules = List<Rule>()
  for weekdays in draw_weekday_groups(edit rng) {
    rules.push(Rule { opens: true, when: :weekdays(weekdays), times: draw_open_times(edit rng) })
  }

  date = later(today, rng.below(35))
  for when in [draw_monthly(edit rng), When.dates(date, date), When.holidays] {
    if rng.below(4) == 0 {
      rules.push(Rule { opens: true, when, times: draw_open_times(edit rng) })
    }
  }

  for _ in 0..rng.below(4) { rules.push(draw_closure(edit rng, today)) }
  if rng.below(3) == 0 { rng.shuffle(edit rules) }

  lunch = Times { start: 12 * 60, end: 13 * 60 }
  if rules[0].opens
      and rules[0].times.any(it => it.start < lunch.end and lunch.start < it.end)
      and rng.below(2) == 0 {
    var when = copy rules[0].when

    // It's a break in those hours, so a weekday that's closed has none.
    if edit when is :weekdays(days) {
      days.retain(
        day => not rules.any(rule => rule.times.is_empty() and rule.when == :weekdays([day]))
      )
    }

    rules.insert(1, Rule { opens: false, when, times: [lunch], is_lunch: true })
  }

  Plan { today, holidays: draw_holidays(edit rng, today), rules }
}

// There are enough of them to fall on a plan's other days, and next to each other.
pub fn draw_holidays(edit rng: random.Rng, today: Date) -> List<Date> {
  later(today, -1).through(later(today, days_modeled)).filter(_ => rng.below(4) == 0)
}

// No weekday is in two groups.
fn draw_weekday_groups(edit rng: random.Rng) -> List<List<Int>> {
  first = if rng.below(2) == 0 { 0 } else { rng.below(7) }
  var week = List.filled_by(7, at => Int((first + at) % 7 + 1))
  if rng.below(4) == 0 { rng.shuffle(edit week) }
  size = if rng.below(3) == 0 { 5 } else { rng.below(7) + 1 }
  groups: List<List<Int>> = [copy week[..size], copy week[size..].first_items(rng.below(3))]
  groups.filter(group => not group.is_empty())
}

fn draw_monthly(edit rng: random.Rng) -> When {
  :monthly(nth: rng.below(6) + 1, weekday: rng.below(7) + 1)
}

fn draw_open_times(edit rng: random.Rng) -> List<Times> {
  match rng.below(6) {
    0 => [Times { start: 0, end: 1440 }]
    1 => [
      Times { start: 7 * 60 + 30 * rng.below(6), end: 12 * 60 },
      draw_times_from(edit rng, 13, 6),
    ]
    else => [draw_times(edit rng)]
  }
}

// A day's hours, a night's, or any at all.
pub fn draw_times(edit rng: random.Rng) -> Times {
  (hour, spread) = [(7, 7), (20, 4), (0, 24)][rng.below(3)]
  draw_times_from(edit rng, hour, spread)
}

fn draw_times_from(edit rng: random.Rng, hour: Int, spread: Int) -> Times {
  step = if rng.below(3) == 0 { slot } else { 60 }
  start = hour * 60 + step * rng.below(spread * 60 / step)
  Times { start, end: start + step * (1 + rng.below(11 * 60 / step)) }
}

fn draw_closure(edit rng: random.Rng, today: Date) -> Rule {
  closure = draw_dated_closure(edit rng, today)
  match rng.below(7) {
    0 => Rule { ..closure, when: draw_monthly(edit rng) }
    1 => Rule { ..closure, when: :weekdays([rng.below(7) + 1]) }
    2 => Rule { ..closure, when: :holidays }
    else => closure
  }
}

// A range may have begun before today.
pub fn draw_dated_closure(edit rng: random.Rng, today: Date) -> Rule {
  last = later(today, rng.below(40))
  first = if rng.below(2) == 0 { last } else { later(last, -1 - rng.below(12)) }
  times: List<Times> = if rng.below(2) == 0 { [] } else { [draw_times(edit rng)] }
  Rule { opens: false, when: :dates(first, last), times }
}

// A date that has its own hours is no holiday.
fn Plan.rules_on(self, date: Date) -> List<Rule> {
  has_own_hours = @rules.any(rule => rule.opens and rule.when == :dates(date, date))
  @rules.filter(rule => rule.when.has(date, @holidays.has(date) and not has_own_hours))
}

pub fn When.has(self, date: Date, is_holiday: Bool) -> Bool {
  match self {
    :holidays => is_holiday
    :weekdays(weekdays) => weekdays.has(date.weekday())
    :dates(first, last) => first <= date <= last
    :monthly(nth, weekday) => {
      if date.weekday() != weekday { return false }
      month = date.year_month()
      same = month.first_day().through(month.last_day()).filter(it => it.weekday() == weekday)
      date == if nth == 6 { same.last() } else { same.get(nth - 1) }
    }
  }
}

// The opening hours that start on a day that these rules name.
fn shifts(rules: [Rule]) -> List<Times> {
  all_day = rules.filter(rule => rule.times.is_empty())
  if all_day.any(rule => rule.when is not :weekdays(_)) { return [] }
  open = rules.filter(rule => rule.opens)
  if open.first_where(rule => rule.when is :dates(_, _)) is some(rule) { return rule.times }
  if open.first_where(rule => rule.when is :holidays) is some(rule) { return rule.times }
  if open.first_where(rule => rule.when is :monthly(_, _)) is some(rule) { return rule.times }
  if all_day.is_empty() { open.flat_map(rule => rule.times) } else { [] }
}

// A closed weekday only loses its own shifts, so the night before still runs into it.
pub fn Rule.closed_times(self) -> List<Times> {
  if @opens { return [] }
  if @times.is_empty() and @when is not :weekdays(_) {
    [Times { start: 0, end: 1440 }]
  } else {
    @times
  }
}

// Paints each day's shifts and then its closures, and returns what's left, from the start of today.
pub fn Plan.open_times(self) -> List<Times> {
  var is_open = List.filled(days_modeled * slots_per_day, false)
  for paints_open in [true, false] {
    for day in -1..days_modeled {
      rules = @rules_on(later(@today, day))
      painted = if paints_open {
        shifts(rules)
      } else {
        rules.flat_map(rule => rule.closed_times())
      }

      for times in painted {
        for at in day * slots_per_day + times.start / slot..day * slots_per_day + times.end / slot {
          if 0 <= at < is_open.size { is_open[at] = paints_open }
        }
      }
    }
  }

  var found = List<Times>(), start = 0
  for run in is_open.chunks_by(it => it) {
    end = start + run.size * slot
    if run[0] { found.push(Times { start, end }) }
    start = end
  }

  found
}

// Whether it gives hours for days that it also closes, every one of them.
pub fn Plan.contradicts_itself(self) -> Bool {
  closed = @rules.filter(rule => rule.times.is_empty()).map(rule => rule.when)
  @rules.any(
    rule => rule.opens and match rule.when {
      :weekdays(weekdays) => weekdays.all(day => closed.has(:weekdays([day])))
      :monthly(_, _) | :holidays => closed.has(rule.when)
      :dates(date, _) => closed.any(when => when.has(date, is_holiday: false))
    }
  )
}
