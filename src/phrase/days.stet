// Reads days that recur, such as "Mon-Fri", "les jours fériés" or "the first and third Monday".
import /src/schedule { Days, Nth, Weekday }
import ./cursor { Cursor }
import ./findings { Hold }
import ./tokens { span_of, Token }

// Returns none, and reads nothing, if no such days are next.
pub fn read_recurring_days(edit cursor: Cursor) -> List<Days>? {
  cursor.attempt(read_holidays)
    else cursor.attempt(read_monthly)
    else [Days.weekly(try cursor.attempt(read_weekdays))]
}

// "The holidays" often means the Christmas break, and "Monday holidays" those that are on a Monday.
pub fn check_holidays_are_plain(tokens: [Token]) {
  for at, token in tokens {
    if token.word is :the_holidays {
      fail Hold { problem: :unclear_holidays, marks: [token.span] }
    }

    is_weekday = token.word is :weekday(_) | :plural_weekday(_) | :workweek | :weekend | :daily
    if is_weekday and tokens.get(at + 1)?.word is some(:holidays) {
      fail Hold { problem: :unclear_holidays, marks: [span_of(tokens[at..at + 2])] }
    }
  }
}

fn read_holidays(edit cursor: Cursor) -> List<Days>? {
  if not cursor.skip(:every) { cursor.skip_articles() }
  if cursor.skip(:holidays) { [Days.holidays] } else { none }
}

fn read_monthly(edit cursor: Cursor) -> List<Days>? {
  has_every = cursor.skip(:every)
  var nths: List<Nth> = [try read_nth(edit cursor)]
  while cursor.skip_any([:comma, :also]) { nths.push(try read_nth(edit cursor)) }
  weekday = try read_weekday(edit cursor)

  // "Every second Monday" may mean every other week.
  if not cursor.skip(:of_month) and has_every { return none }
  nths.map(nth => Days.monthly(nth, weekday))
}

fn read_nth(edit cursor: Cursor) -> Nth? {
  cursor.skip_articles()
  nth: Nth = match try cursor.peek() {
    :ordinal(number) if 1 <= number <= 5 => Nth.all[number - 1]
    :last => :last
    else => return none
  }

  cursor.at += 1
  nth
}

fn read_weekdays(edit cursor: Cursor) -> List<Weekday>? {
  has_from = cursor.skip(:from)
  if not cursor.skip(:every) { cursor.skip_articles() }
  if not has_from {
    if cursor.skip(:workweek) { return weekdays_between(1, 5) }
    if cursor.skip(:weekend) { return weekdays_between(6, 7) }
    if cursor.skip(:daily) { return weekdays_between(1, 7) }
  }

  first = try read_weekday(edit cursor)
  match cursor.attempt(read_range_end) {
    some(last) if last != first => weekdays_between(first, last)
    none if not has_from => [first]
    else => none
  }
}

fn read_range_end(edit cursor: Cursor) -> Weekday? {
  if cursor.skip_any([:to, :dash]) { read_weekday(edit cursor) } else { none }
}

fn read_weekday(edit cursor: Cursor) -> Weekday? {
  weekday = match try cursor.peek() {
    :weekday(day) | :plural_weekday(day) => day
    else => return none
  }

  cursor.at += 1
  weekday
}

// A range such as Friday to Monday runs through the weekend.
pub fn weekdays_between(first: Weekday, last: Weekday) -> List<Weekday> {
  var weekdays = List<Weekday>()
  for day in 1..=7 {
    is_inside = if first <= last { first <= day <= last } else { day >= first or day <= last }
    if is_inside { weekdays.push(day) }
  }

  weekdays
}
