// Puts a phrase's clauses together as one schedule, and holds it if they contradict each other.
import /src/schedule { Closure, Days, Hours, minutes_per_day, Opening, Schedule, whole_day }
import ./clauses { Clause, hold, hold_both }
import ./findings { Assumption, Hold }

// A rule is one range of hours on one set of days. The limit bounds the work of a preview, and
// keeps every restatement short enough to be uploaded.
pub const max_rules = 64

// An opening, and the clause that gave it.
data Source { opening: Opening, clause: read Clause }

pub fn assemble(clauses: [Clause], edit assumptions: List<Assumption>) -> Schedule {
  if clauses is [only] and only.effect is :closes_for_good { return Schedule {} }
  if clauses.is_empty() { fail Hold { problem: :missing_hours, marks: [] } }
  if clauses.sum(it => max(it.days.size, 1) * max(it.hours.size, 1)) > max_rules {
    fail Hold { problem: :too_many_rules, marks: [] }
  }

  var sources = List<Source>(), closures = List<Closure>()

  // What each break that names no days closes.
  var breaks = List<List<Closure>>()
  for at, clause in clauses {
    check_exception(clauses[..at], clause, edit assumptions)
    check_scope(clauses, at)
    match clause.effect {
      :opens | :opens_instead => for days in clause.days {
        kept = remaining_days(days, clauses, at, edit assumptions)
        for hours in clause.hours {
          add_opening(edit sources, Opening { days: copy kept, hours }, clause)
        }
      }
      :closes | :excepts if clause.is_dayless_break() => {
        cut = closures_of_break(clause, within_reach(sources, clauses[..at]))
        for closure in cut { _ = closures.push_unique(closure) }
        breaks.push(cut)
      }
      :closes | :excepts => for closure in closures_of(clause) { _ = closures.push_unique(closure) }
      :closes_for_good => fail hold(:missing_days, clause)
    }
  }

  // "Closed Sundays" doesn't say when it's open.
  if sources.is_empty() {
    fail Hold { problem: :missing_hours, marks: clauses.map(it => it.place.span()) }
  }

  if sources.size + closures.size > max_rules { fail Hold { problem: :too_many_rules, marks: [] } }
  for source in sources { check_is_not_closed(source, clauses) }
  if breaks.any(pause => is_shared(pause, sources)) { assumptions.push(:shared_break) }
  openings = sources.map(source => source.opening)
  open_weekdays = Set.of(openings.flat_map(opening => opening.days.weekdays()))
  if clauses.any(opens_holidays) and open_weekdays.size < 7 {
    assumptions.push(:holiday_any_weekday)
  }

  Schedule { openings, closures }
}

fn opens_holidays(clause: Clause) -> Bool { clause.opens() and clause.days.has(:holidays) }

fn closes_whole_days(clause: Clause) -> Bool { not clause.opens() and clause.hours.is_empty() }

// An exception that follows a closure may be an exception to the closure, and so mean "open".
fn check_exception(earlier: [Clause], clause: Clause, edit assumptions: List<Assumption>) {
  if clause.effect is not (:excepts | :opens_instead) { return }
  previous = earlier.last() else fail hold(:ambiguous, clause)

  // "Holidays 10-2 except Sundays" would close the other Sundays, and open the ones that it means.
  if opens_holidays(previous) and clause.weekdays().any(it => not previous.weekdays().has(it)) {
    fail hold_both(:ambiguous, previous, clause)
  }

  if previous.opens() or (clause.opens() and closes_whole_days(previous)) { return }

  // The spec's own example is "closed for lunch, except the first Monday" (see NOTES.md).
  is_like_example =
    previous.is_dayless_break() and closes_whole_days(clause) and clause.weekdays().is_empty()
  if not is_like_example { fail hold_both(:ambiguous, previous, clause) }
  _ = assumptions.push_unique(:except_means_closed)
}

// In "Mon-Fri 9-5, Sat 9-1 except July 1 to August 31", the summer may be closed only on Saturdays.
fn check_scope(clauses: [Clause], at: Int) {
  exception = clauses[at]
  is_attached = exception.effect is :excepts or exception.place.is_in_brackets()
  if not (is_attached and closes_whole_days(exception)) { return }
  own = clauses[..at].find_last_where(clause => clause.opens()) else return

  // That's a conflict, whichever hours it's an exception to.
  if exception.days.has(:holidays) and clauses.any(opens_holidays) { return }

  // Days on which that clause has no hours show that the exception is to all of them. But any day
  // may be a holiday.
  may_be_own =
    opens_holidays(clauses[own]) or exception.days.all(days => takes_hours_from(days, clauses[own]))
  if not may_be_own { return }
  for position, other in clauses {
    if position != own and exception.days.any(days => takes_hours_from(days, other)) {
      fail hold_both(:ambiguous, other, exception)
    }
  }
}

fn takes_hours_from(closed: Days, clause: Clause) -> Bool {
  clause.opens() and clause.days.any(days => match (closed, days) {
    // A closed weekday only loses its weekly hours.
    (:weekly(_), :monthly(_, _) | :dated(_, _)) => false
    // A date that has its own hours is no holiday, and holiday hours are meant to give way.
    (:holidays, :dated(_, _)) | (_, :holidays) => false
    else => closed.meets(days)
  })
}

// Takes out of a clause's weekdays those that are closed, or that a later clause gives other hours.
fn remaining_days(
  days: Days,
  clauses: [Clause],
  at: Int,
  edit assumptions: List<Assumption>,
) -> Days {
  :weekly(named) = days else return days
  var kept = copy named
  for position, other in clauses {
    is_replaced = position > at
      and is_narrower(other, clauses[at])
      and replaces_hours(other, clauses[..position])
    if is_replaced { _ = assumptions.push_unique(:replaces_usual_hours) }
    if is_replaced or closes_whole_days(other) {
      taken = other.weekdays()
      kept.retain(day => not taken.has(day))
      if kept.is_empty() { fail hold_both(:conflict, clauses[at], other) }
    }
  }

  :weekly(kept)
}

fn is_narrower(clause: Clause, broader: Clause) -> Bool {
  (few, many) = (clause.weekdays(), broader.weekdays())
  clause.opens() and broader.opens() and 0 < few.size < many.size and few.all(day => many.has(day))
}

// After "Mon-Fri 9-5", "Wed 9-12" replaces Wednesday's hours, but "Wed 6pm-9pm" adds to them.
fn replaces_hours(clause: Clause, earlier: [Clause]) -> Bool {
  clause.effect is :opens_instead or earlier.any(broader => {
    is_narrower(clause, broader)
      and clause.hours.any(hours => broader.hours.any(usual => overlap(hours, usual)))
  })
}

fn overlap(a: Hours, b: Hours) -> Bool { a.start < b.end and b.start < a.end }

fn add_opening(edit sources: List<Source>, opening: Opening, clause: Clause) {
  from clause

  // "July 1 to August 31, 9-12" doesn't say whether the weekends are open too.
  if opening.days is :dated(first, last) and first != last { fail hold(:hours_for_a_range, clause) }

  for earlier in sources {
    weekdays = earlier.opening.days.weekdays()
    shares_a_day =
      earlier.opening.days == opening.days or opening.days.weekdays().any(day => weekdays.has(day))
    if shares_a_day and overlap(earlier.opening.hours, opening.hours) {
      fail hold_both(:conflict, earlier.clause, clause)
    }
  }

  sources.push(Source { opening, clause })
}

// A weekday that's closed all day needs no closure, since it was taken out of the openings. So
// Saturday night still runs into a closed Sunday.
fn closures_of(clause: Clause) -> List<Closure> {
  var closures = List<Closure>()
  for days in clause.days {
    if clause.hours.is_empty() and days is not :weekly(_) { closures.push(Closure { days }) }
    for hours in clause.hours { closures.push(Closure { days, hours }) }
  }

  closures
}

// The openings that a break may cut, if it comes next. It doesn't reach back past hours that had
// their own, but breaks in a row all cut the same hours.
fn within_reach(sources: [Source], earlier: [Clause]) -> [Source] {
  last_opening = earlier.find_last_where(clause => clause.opens()) else return sources
  limit =
    earlier[..last_opening].last_where(clause => clause.is_dayless_break()) else return sources
  sources[sources.partition_point(source => source.clause.place.start < limit.place.start)..]
}

fn closures_of_break(clause: Clause, earlier: [Source]) -> List<Closure> {
  clause.hours.flat_map(pause => break_closures(pause, clause, earlier))
}

// A break applies to the days of each earlier opening that it cuts into.
fn break_closures(pause: Hours, clause: Clause, earlier: [Source]) -> List<Closure> {
  var closures = List<Closure>()
  for source in earlier {
    Opening { days, hours } = source.opening

    // Such a break would start on another day than the opening does.
    meets_past_midnight =
      pause.start + minutes_per_day < hours.end or hours.start + minutes_per_day < pause.end
    if meets_past_midnight and days.weekdays().size < 7 {
      fail hold_both(:ambiguous, source.clause, clause)
    }

    if meets_past_midnight or overlap(pause, hours) {
      closures.push(Closure { days, hours: pause })
    }
  }

  // One that cuts into nothing is misread, as in "9-12, closed for lunch, 1-5", unless it only
  // spells out the space between two openings.
  is_between = earlier.any(it => it.opening.hours.end <= pause.start)
    and earlier.any(it => it.opening.hours.start >= pause.end)
  if closures.is_empty() and not is_between { fail hold(:ambiguous, clause) }
  closures
}

// Whether a break cuts the hours of two or more clauses, even ones that are written after it.
fn is_shared(pause: [Closure], sources: [Source]) -> Bool {
  cut = sources.filter_map(source => {
    if pause.any(closure => cuts(closure, source.opening)) {
      source.clause.place.span()
    } else {
      none
    }
  })

  cut.any(span => span != cut[0])
}

fn cuts(pause: Closure, opening: Opening) -> Bool {
  (closed, open) = (pause.hours else whole_day, opening.hours)

  // A break has the days of its own hours, and those replace any of a lower rank. A date that has
  // its own hours is no holiday.
  is_in_force = pause.days.rank() <= opening.days.rank()
    and (pause.days, opening.days) is not (:holidays, :dated(_, _))
  (is_in_force and overlap(closed, open) and pause.days.meets(opening.days))
    or (closed.start + minutes_per_day < open.end and may_follow(pause.days, opening.days))
    or (open.start + minutes_per_day < closed.end and may_follow(opening.days, pause.days))
}

// Whether one of the days can be the day after one of the `eves`. An opening's dates are single
// days. For two days of the month, it goes by their weekdays alone.
fn may_follow(days: Days, eves: Days) -> Bool {
  match (days, eves) {
    (:holidays, _) | (_, :holidays) => true
    (_, :dated(eve, _)) => days.includes(eve.day_number() + 1, is_holiday: false)
    (:dated(day, _), _) => eves.includes(day.day_number() - 1, is_holiday: false)
    (_, :weekly(weekdays)) => weekdays.any(weekday => days.meets(:weekly([weekday % 7 + 1])))
    (_, :monthly(_, weekday)) => days.meets(:weekly([weekday % 7 + 1]))
  }
}

// The closure would win, so hours for a day that's also closed must be a slip.
fn check_is_not_closed(source: Source, clauses: [Clause]) {
  for clause in clauses.filter(closes_whole_days) {
    is_closed = clause.days.any(closed => match (source.opening.days, closed) {
      (_, :weekly(_)) => false
      // A date that has its own hours is no holiday.
      (:dated(date, _), _) => closed.includes(date.day_number(), is_holiday: false)
      (days, _) => days == closed
    })

    if is_closed { fail hold_both(:conflict, source.clause, clause) }
  }
}
