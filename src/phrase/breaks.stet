// Finds the days of a break that names none, such as "closed for lunch".
import /src/schedule { Closure, Days, Hours, minutes_per_day, Opening, whole_day }
import ./clauses { Clause, hold, hold_both, Source }

// `sources` are the openings of the `earlier` clauses.
pub fn closures_of_break(clause: Clause, earlier: [Clause], sources: [Source]) -> List<Closure> {
  reached = within_reach(sources, earlier)
  clause.hours.flat_map(pause => closures_of_pause(pause, clause, reached))
}

// A break doesn't reach back past hours that had their own, but breaks in a row cut the same hours.
fn within_reach(sources: [Source], earlier: [Clause]) -> [Source] {
  last_opening = earlier.find_last_where(clause => clause.opens()) else return sources
  limit =
    earlier[..last_opening].last_where(clause => clause.is_dayless_break()) else return sources
  sources[sources.partition_point(source => source.clause.place.start < limit.place.start)..]
}

// A break applies to the days of each earlier opening that it cuts into.
fn closures_of_pause(pause: Hours, clause: Clause, earlier: [Source]) -> List<Closure> {
  var closures = List<Closure>()
  for source in earlier {
    Opening { days, hours } = source.opening

    // Such a break would start on another day than the opening does.
    meets_past_midnight =
      pause.start + minutes_per_day < hours.end or hours.start + minutes_per_day < pause.end
    if meets_past_midnight and days.weekdays().size < 7 {
      fail hold_both(:ambiguous, source.clause, clause)
    }

    if meets_past_midnight or pause.overlaps(hours) {
      closures.push(Closure { days, hours: pause })
    }
  }

  // One that cuts into nothing is misread, as in "9-12, closed for lunch, 1-5", unless it only
  // spells out the space between two openings.
  is_between = earlier.any(it => it.opening.hours.end <= pause.start)
    and earlier.any(it => it.opening.hours.start >= pause.end)
  if closures.is_empty() and not is_between { fail hold(:ambiguous, clause) }
  closures
}

// Whether a break cuts the hours of two or more clauses, even ones that are written after it.
pub fn is_shared(pause: [Closure], sources: [Source]) -> Bool {
  cut = sources.filter_map(source => {
    if pause.any(closure => cuts(closure, source.opening)) {
      source.clause.place.span()
    } else {
      none
    }
  })

  cut.any(span => span != cut[0])
}

fn cuts(pause: Closure, opening: Opening) -> Bool {
  (closed, open) = (pause.hours else whole_day, opening.hours)

  // A break has the days of its own hours, and those replace any of a lower rank. A date that has
  // its own hours is no holiday.
  is_in_force = pause.days.rank() <= opening.days.rank()
    and (pause.days, opening.days) is not (:holidays, :dated(_, _))
  (is_in_force and closed.overlaps(open) and pause.days.meets(opening.days))
    or (closed.start + minutes_per_day < open.end and may_follow(pause.days, opening.days))
    or (open.start + minutes_per_day < closed.end and may_follow(opening.days, pause.days))
}

// Whether one of the days can be the day after one of the `eves`. An opening's dates are single
// days. For two days of the month, it goes by their weekdays alone.
fn may_follow(days: Days, eves: Days) -> Bool {
  match (days, eves) {
    (:holidays, _) | (_, :holidays) => true
    (_, :dated(eve, _)) => days.includes(eve.day_number() + 1, is_holiday: false)
    (:dated(day, _), _) => eves.includes(day.day_number() - 1, is_holiday: false)
    (_, :weekly(weekdays)) => weekdays.any(weekday => days.meets(:weekly([weekday % 7 + 1])))
    (_, :monthly(_, weekday)) => days.meets(:weekly([weekday % 7 + 1]))
  }
}
