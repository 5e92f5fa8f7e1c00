// Holds a phrase that gives opening hours which a schedule can't keep, or which contradict another
// clause.
import /src/schedule { Opening }
import ./clauses { Clause, hold, hold_both, Source }

pub fn check_fits(source: Source, earlier: [Source]) {
  Opening { days, hours } = source.opening

  // "July 1 to August 31, 9-12" doesn't say whether the weekends are open too.
  if days is :dated(first, last) and first != last { fail hold(:hours_for_a_range, source.clause) }
  named = days.weekdays()
  for other in earlier {
    shares_a_day =
      other.opening.days == days or other.opening.days.weekdays().any(day => named.has(day))
    if shares_a_day and other.opening.hours.overlaps(hours) {
      fail hold_both(:conflict, other.clause, source.clause)
    }
  }
}

// The closure would win, so hours for a day that's also closed must be a slip.
pub fn check_is_not_closed(source: Source, clauses: [Clause]) {
  for clause in clauses.filter(it => it.closes_whole_days()) {
    is_closed = clause.days.any(closed => match (source.opening.days, closed) {
      (_, :weekly(_)) => false
      // A date that has its own hours is no holiday.
      (:dated(date, _), _) => closed.includes(date.day_number(), is_holiday: false)
      (days, _) => days == closed
    })

    if is_closed { fail hold_both(:conflict, source.clause, clause) }
  }
}
