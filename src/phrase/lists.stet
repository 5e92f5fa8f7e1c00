// Reads lists of days and of hours, such as "Mon, Wed and Fri" and "9-12, 1-5".
import time { Date }
import /src/schedule { Days, Hours }
import ./cursor { Cursor }
import ./dates { minutes_may_start_dates, read_dates, starts_dates }
import ./days { read_recurring_days }
import ./times { read_all_hours, read_hours }

// A list has a seam wherever two items aren't joined by "and". The next clause may start there, as
// Saturday does in "closed Sunday, Saturday 9-1".
pub type LastSeam = nowhere | before_last_item | earlier

// Where the last seam is, once the list has one more item.
fn LastSeam.after_joiner(self, has_and: Bool) -> LastSeam {
  if not has_and { :before_last_item } else if self is :nowhere { :nowhere } else { :earlier }
}

// Where a list of days or hours is among the phrase's words.
pub data Run { is_days: Bool, start: Int, end: Int, last_seam: LastSeam }

pub fn Run.has_seam(self) -> Bool { @last_seam is not :nowhere }

// The items are as they were written, so "Sat and Sun" has two, and "weekends" has one.
pub data Listed<T> { items: List<T>, run: Run }

pub fn read_day_list(edit cursor: Cursor, today: Date) -> Listed<Days>? {
  start = cursor.at
  var items = try read_days(edit cursor, today), last_seam = LastSeam.nowhere
  while cursor.attempt(it => read_more_days(edit it, items[items.size - 1], today))
      is some((more, has_and)) {
    items.append(more)
    last_seam = last_seam.after_joiner(has_and)
  }

  // In "daily Mon-Fri", the second part narrows the first, and doesn't add to it.
  weekdays = items.flat_map(days => days.weekdays())
  if Set.of(weekdays).size < weekdays.size { fail cursor.hold(:ambiguous, start) }
  Listed { items, run: Run { is_days: true, start, end: cursor.at, last_seam } }
}

fn read_days(edit cursor: Cursor, today: Date) -> List<Days>? {
  read_dates(edit cursor, today) else read_recurring_days(edit cursor)
}

fn read_more_days(edit cursor: Cursor, previous: Days, today: Date) -> (List<Days>, Bool)? {
  _ = cursor.skip(:comma)
  has_and = cursor.skip(:also)
  items = try read_days(edit cursor, today)
  joins = match (previous, items[0]) {
    // "First" may cover both days of "the first Saturday and Sunday".
    (:monthly(_, _), :weekly(_)) => false
    // Holidays are listed as dates are.
    (:dated(_, _), :holidays) | (:holidays, :dated(_, _)) => true
    // "Fridays, July 1 to August 31" isn't a list.
    (_, next) => has_and or previous.rank() == next.rank()
  }

  if joins { (items, has_and) } else { none }
}

pub fn read_hours_list(edit cursor: Cursor) -> Listed<Hours>? {
  start = cursor.at
  first = read_hours(edit cursor) else (try cursor.attempt(read_all_hours))
  var items: List<Hours> = [first], last_seam = LastSeam.nowhere
  while cursor.attempt(read_more_hours) is some((hours, has_and)) {
    items.push(hours)
    last_seam = last_seam.after_joiner(has_and)
  }

  if minutes_may_start_dates(cursor) { fail cursor.hold(:ambiguous, start) }
  Listed { items, run: Run { is_days: false, start, end: cursor.at, last_seam } }
}

fn read_more_hours(edit cursor: Cursor) -> (Hours, Bool)? {
  _ = cursor.skip(:comma)
  has_and = cursor.skip(:also)
  if starts_dates(cursor) { return none }
  (try read_hours(edit cursor), has_and)
}
