// Holds a phrase whose exception could be to more than one thing.
import /src/schedule { Days }
import ./clauses { Clause, hold, hold_both }
import ./findings { Assumption }

// Does nothing if the clause at `at` is no exception.
pub fn check_exception(clauses: [Clause], at: Int, edit assumptions: List<Assumption>) {
  check_what_it_follows(clauses[..at], clauses[at], edit assumptions)
  check_scope(clauses, at)
}

// An exception that follows a closure may be an exception to the closure, and so mean "open".
fn check_what_it_follows(earlier: [Clause], clause: Clause, edit assumptions: List<Assumption>) {
  if clause.effect is not (:excepts | :opens_instead) { return }
  previous = earlier.last() else fail hold(:ambiguous, clause)

  // "Holidays 10-2 except Sundays" would close the other Sundays, and open the ones that it means.
  if previous.opens_holidays() and clause.weekdays().any(it => not previous.weekdays().has(it)) {
    fail hold_both(:ambiguous, previous, clause)
  }

  if previous.opens() or (clause.opens() and previous.closes_whole_days()) { return }

  // The spec's own example is "closed for lunch, except the first Monday" (see NOTES.md).
  is_like_example =
    previous.is_dayless_break() and clause.closes_whole_days() and clause.weekdays().is_empty()
  if not is_like_example { fail hold_both(:ambiguous, previous, clause) }
  _ = assumptions.push_unique(:except_means_closed)
}

// In "Mon-Fri 9-5, Sat 9-1 except July 1 to August 31", the summer may be closed only on Saturdays.
fn check_scope(clauses: [Clause], at: Int) {
  exception = clauses[at]
  is_attached = exception.effect is :excepts or exception.place.is_in_brackets()
  if not (is_attached and exception.closes_whole_days()) { return }
  own = clauses[..at].find_last_where(clause => clause.opens()) else return

  // That's a conflict, whichever hours it's an exception to.
  if exception.days.has(:holidays) and clauses.any(it => it.opens_holidays()) { return }

  // Days on which that clause has no hours show that the exception is to all of them. But any day
  // may be a holiday.
  may_be_own = clauses[own].opens_holidays()
    or exception.days.all(days => takes_hours_from(days, clauses[own]))
  if not may_be_own { return }
  for position, other in clauses {
    if position != own and exception.days.any(days => takes_hours_from(days, other)) {
      fail hold_both(:ambiguous, other, exception)
    }
  }
}

fn takes_hours_from(closed: Days, clause: Clause) -> Bool {
  clause.opens() and clause.days.any(days => match (closed, days) {
    // A closed weekday only loses its weekly hours.
    (:weekly(_), :monthly(_, _) | :dated(_, _)) => false
    // A date that has its own hours is no holiday, and holiday hours are meant to give way.
    (:holidays, :dated(_, _)) | (_, :holidays) => false
    else => closed.meets(days)
  })
}
