// Finds the weekdays on which a clause's hours give way to another clause.
import /src/schedule { Days }
import ./clauses { Clause, hold_both }
import ./findings { Assumption }

// Takes out of a clause's weekdays those that are closed, or that a later clause gives other hours.
pub fn remaining_days(
  days: Days,
  clauses: [Clause],
  at: Int,
  edit assumptions: List<Assumption>,
) -> Days {
  :weekly(named) = days else return days
  var kept = copy named
  for position, other in clauses {
    is_replaced = position > at
      and is_narrower(other, clauses[at])
      and replaces_hours(other, clauses[..position])
    if is_replaced { _ = assumptions.push_unique(:replaces_usual_hours) }
    if is_replaced or other.closes_whole_days() {
      taken = other.weekdays()
      kept.retain(day => not taken.has(day))
      if kept.is_empty() { fail hold_both(:conflict, clauses[at], other) }
    }
  }

  :weekly(kept)
}

fn is_narrower(clause: Clause, broader: Clause) -> Bool {
  (few, many) = (clause.weekdays(), broader.weekdays())
  clause.opens() and broader.opens() and 0 < few.size < many.size and few.all(day => many.has(day))
}

// After "Mon-Fri 9-5", "Wed 9-12" replaces Wednesday's hours, but "Wed 6pm-9pm" adds to them.
fn replaces_hours(clause: Clause, earlier: [Clause]) -> Bool {
  clause.effect is :opens_instead or earlier.any(broader => {
    is_narrower(clause, broader)
      and clause.hours.any(hours => broader.hours.any(usual => hours.overlaps(usual)))
  })
}
