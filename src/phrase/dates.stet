// Reads dates, such as "Dec 24 and 25", "du 24 au 26 décembre 2027" or "2027-12-24".
import time { Date }
import /src/schedule { Days, Weekday }
import ./cursor { Cursor }
import ./times { starts_hours }
import ./vocabulary { Word }

// A smaller number is likelier to be a time, such as 0900, than a year.
const first_year = 2000

// The days of a month that are named together. A range has just its first and its last.
data DayNumbers { all: List<Int>, is_range: Bool = false }

data Group { weekday: Weekday?, days: DayNumbers, month: time.Month, year: Int? }

// A date as it was written, which may not exist.
data Written { weekday: Weekday?, day: Int, month: time.Month, year: Int? }

// Returns none, and reads nothing, if no date is next. A date with no year is the next such date
// from `today` on.
pub fn read_dates(edit cursor: Cursor, today: Date) -> List<Days>? {
  since = cursor.at
  ranges = try cursor.attempt(read_ranges)
  _ = cursor.skip(:inclusive)  // A range always includes its last day.

  // The 31 of "les 31 et 1er janvier" is likely December's.
  if not ranges.map(((from, _)) => from.day).is_sorted() { fail cursor.hold(:ambiguous, since) }
  var dates = List<Days>()
  for (from, to) in ranges {
    (first, last) = resolve(from, to, today) else fail cursor.hold(:impossible_date, since)
    if not from.fits_weekday(first) or not to.fits_weekday(last) {
      fail cursor.hold(:wrong_weekday, since)
    }

    if from.year is none and to.year is none { cursor.assume(:next_such_date) }
    dates.push(:dated(first, last))
  }

  dates
}

// Tells the "24-26" of "24-26 Dec" from a range of times.
pub fn starts_dates(cursor: Cursor) -> Bool { cursor.is_at(read_ranges) }

// Whether the minutes just read may be a day instead, as in "17 h 24 et 25 décembre".
pub fn minutes_may_start_dates(cursor: Cursor) -> Bool {
  [.., sign, number] = cursor.tokens[..cursor.at] else return false
  :number(day, _) = number.word else return false
  if sign.word is not :hour_sign or sign.span.end == number.span.start { return false }
  var trial = cursor.trial(-1)
  ranges = read_ranges(edit trial) else return false

  // Half past is too common to hold, unless the 31st comes next.
  1 <= day <= 31 and (day != 30 or ranges.any(((from, _)) => from.day == 31))
}

// A single date is a range that ends where it starts.
fn read_ranges(edit cursor: Cursor) -> List<(Written, Written)>? {
  has_from = cursor.skip(:from)
  group = try read_group(edit cursor)
  dates = group.dates()
  if group.days.is_range { return [(dates[0], Written { ..dates[1], weekday: none })] }
  if dates is [first] and cursor.attempt(read_range_end) is some(last) { return [(first, last)] }

  // "From March 3" has no end, and doesn't mean that day alone.
  if has_from { none } else { dates.map(date => (date, date)) }
}

fn read_range_end(edit cursor: Cursor) -> Written? {
  if not cursor.skip_any([:to, :dash]) { return none }
  [last] = (try read_group(edit cursor)).dates() else return none
  last
}

fn Group.dates(self) -> List<Written> {
  @days.all.map(day => Written { weekday: @weekday, day, month: @month, year: @year })
}

fn read_group(edit cursor: Cursor) -> Group? {
  cursor.skip_articles()
  since = cursor.at
  some(:weekday(weekday)) = cursor.peek() else return read_group_after(edit cursor, none)
  cursor.at += 1
  is_set_apart = cursor.edge() is some(:line_end | :bracket_end)
  _ = cursor.skip(:comma)
  cursor.skip_articles()
  group = try read_group_after(edit cursor, weekday)

  // "Closed Monday" above "March 1 9-5" may be two clauses, or one that didn't fit on a line.
  if is_set_apart { fail cursor.hold(:ambiguous, since) }
  group
}

fn read_group_after(edit cursor: Cursor, weekday: Weekday?) -> Group? {
  match try cursor.peek() {
    :iso_date(date) => {
      cursor.at += 1
      Group { weekday, days: DayNumbers { all: [date.day] }, month: date.month, year: date.year }
    }
    :month(month) => {
      cursor.at += 1
      days = try read_day_numbers(edit cursor, follows_month: true)
      Group { weekday, days, month, year: cursor.attempt(read_year) }
    }
    else => {
      (since, may_be_hours) = (cursor.at, starts_hours(cursor))
      days = try read_day_numbers(edit cursor, follows_month: false)
      _ = cursor.skip(:of)
      :month(month) = try cursor.peek() else return none
      cursor.at += 1

      // In "9-5 Dec 24", the month belongs to the number after it.
      if cursor.peek() is some(:number(_, 1 | 2) | :ordinal(_)) and not starts_hours(cursor) {
        return none
      }

      // In "1-3 July 10-14", either range may be the days.
      if may_be_hours and cursor.attempt(read_bare_range) is not none {
        fail cursor.hold(:ambiguous, since)
      }

      Group { weekday, days, month, year: cursor.attempt(read_year) }
    }
  }
}

// Reads a range of two numbers, unless what follows them shows that they're times.
fn read_bare_range(edit cursor: Cursor) -> DayNumbers? {
  days = try read_day_numbers(edit cursor, follows_month: false)
  is_time = cursor.peek() is some(:am | :pm | :hour_sign)
  if days.is_range and days.all[0] < days.all[1] and not is_time { days } else { none }
}

fn read_day_numbers(edit cursor: Cursor, follows_month: Bool) -> DayNumbers? {
  var all: List<Int> = [try read_day_number(edit cursor)]
  if cursor.attempt(it => read_next_day(edit it, [:to, :dash])) is some(last) {
    return DayNumbers { all: all + [last], is_range: true }
  }

  loop {
    before = cursor.at
    day = cursor.attempt(it => read_next_day(edit it, [:comma, :also])) else break

    // "Dec 25 and the first Monday" doesn't name December 1, but "Dec 1 and 2nd Monday" may name
    // both.
    if follows_month and ends_with_nth_before_weekday(cursor) {
      if day > all[all.size - 1] { fail cursor.hold(:ambiguous, since: before) }
      cursor.at = before
      break
    }

    // In "Dec 25, 2 Jan 9-12", the 2 may be either month's.
    if follows_month and is_at_month_before_hours(cursor) {
      fail cursor.hold(:ambiguous, since: before)
    }

    all.push(day)
  }

  DayNumbers { all }
}

fn is_at_month_before_hours(cursor: Cursor) -> Bool {
  cursor.peek() is some(:month(_)) and starts_hours(cursor.trial(1))
}

fn ends_with_nth_before_weekday(cursor: Cursor) -> Bool {
  cursor.peek(-1) is some(:ordinal(1..=5))
    and cursor.peek() is some(:weekday(_) | :plural_weekday(_))
}

fn read_next_day(edit cursor: Cursor, joiners: [Word]) -> Int? {
  if not cursor.skip_any(joiners) or starts_hours(cursor) { return none }
  read_day_number(edit cursor)
}

fn read_day_number(edit cursor: Cursor) -> Int? {
  cursor.skip_articles()
  day = match try cursor.peek() {
    :number(value, 1 | 2) | :ordinal(value) => value
    else => return none
  }

  cursor.at += 1
  day
}

fn read_year(edit cursor: Cursor) -> Int? {
  _ = cursor.skip(:comma)
  :number(year, 4) = try cursor.peek() else return none
  cursor.at += 1
  year
}

fn Written.fits_weekday(self, date: Date) -> Bool { @weekday is none or @weekday == date.weekday() }

fn Written.in_year(self, year: Int) -> Date? {
  if year < first_year { none } else { Date.of(year, @month, @day) }
}

// Fills in missing years. A range that has begun counts as the next one until it ends.
fn resolve(from: Written, to: Written, today: Date) -> (Date, Date)? {
  // Taking "March 10 to March 3" to run into the next year would hide a slip.
  years_apart = if to.month < from.month { 1 } else { 0 }
  last = try match (from.year, to.year) {
    (_, some(year)) => to.in_year(year)
    (some(year), none) => to.in_year(year + years_apart)
    (none, none) => next_date(to, today)
  }

  first = try from.in_year(from.year else (last.year - years_apart))
  if first <= last { (first, last) } else { none }
}

// February 29 without a year only counts if it's within the next year.
fn next_date(written: Written, today: Date) -> Date? {
  has_passed = (written.month, written.day) < (today.month, Int(today.day))
  written.in_year(if has_passed { today.year + 1 } else { today.year })
}
