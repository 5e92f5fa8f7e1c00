// Reads lists of days and of hours, such as "Mon, Wed and Fri" and "9-12, 1-5".
import time { Date }
import /src/schedule { Days, Hours }
import ./cursor { Cursor }
import ./dates { minutes_may_start_dates, read_dates, starts_dates }
import ./days { read_recurring_days }
import ./times { read_all_hours, read_hours }

// A list is loose if its last item isn't joined by "and". That item may then start the next clause,
// as Saturday does in "closed Sunday, Saturday 9-1".
// It has a seam if that's so of any item but the first.
// `names_several_days` is about the words, so it's true of "Sat and Sun", but not of "weekends".
pub data Listed<T> {
  items: List<T> = [],
  is_loose: Bool = false,
  has_seam: Bool = false,
  names_several_days: Bool = false,
}

// After "closed" or "except", the first item is a clause by itself, so the next may start at any
// seam, as in "closed Wed, Sat and Sun 10-2".
pub fn Listed.after_a_keyword(take self) -> Listed<T> { Listed { ..self, is_loose: @has_seam } }

// The weekdays that it names become one item.
pub fn read_day_list(edit cursor: Cursor, today: Date) -> Listed<Days>? {
  since = cursor.at
  var list = Listed<Days> { items: try read_days(edit cursor, today) }
  while cursor.attempt(it => read_more_days(edit it, list.items[list.items.size - 1], today))
      is some(more) {
    list = Listed {
      items: list.items + more.items,
      is_loose: more.is_loose,
      has_seam: list.has_seam or more.is_loose,
    }
  }

  list.names_several_days = list.items.size > 1
  weekdays = list.items.flat_map(days => days.weekdays()).sorted()

  // In "daily Mon-Fri", the second part narrows the first, and doesn't add to it.
  if Set.of(weekdays).size < weekdays.size { fail cursor.hold(:ambiguous, since) }
  list.items.retain(days => days is not :weekly(_))
  if not weekdays.is_empty() { list.items.insert(0, :weekly(weekdays)) }
  list
}

fn read_days(edit cursor: Cursor, today: Date) -> List<Days>? {
  read_dates(edit cursor, today) else read_recurring_days(edit cursor)
}

fn read_more_days(edit cursor: Cursor, previous: Days, today: Date) -> Listed<Days>? {
  _ = cursor.skip(:comma)
  has_and = cursor.skip(:also)
  items = try read_days(edit cursor, today)
  joins = match (previous, items[0]) {
    // "First" may cover both days of "the first Saturday and Sunday".
    (:monthly(_, _), :weekly(_)) => false
    // Holidays are listed as dates are.
    (:dated(_, _), :holidays) | (:holidays, :dated(_, _)) => true
    // "Fridays, July 1 to August 31" isn't a list.
    (_, next) => has_and or previous.rank() == next.rank()
  }

  if joins { Listed { items, is_loose: not has_and } } else { none }
}

pub fn read_hours_list(edit cursor: Cursor) -> Listed<Hours>? {
  since = cursor.at
  first = read_hours(edit cursor) else (try cursor.attempt(read_all_hours))
  var list = Listed<Hours> { items: [first] }
  while cursor.attempt(read_more_hours) is some((hours, has_and)) {
    list.items.push(hours)
    list.is_loose = not has_and
    if not has_and { list.has_seam = true }
  }

  if minutes_may_start_dates(cursor) { fail cursor.hold(:ambiguous, since) }
  list
}

fn read_more_hours(edit cursor: Cursor) -> (Hours, Bool)? {
  _ = cursor.skip(:comma)
  has_and = cursor.skip(:also)
  if starts_dates(cursor) { return none }
  (try read_hours(edit cursor), has_and)
}
