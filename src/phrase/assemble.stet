// Puts a phrase's clauses together as one schedule, and holds it if they contradict each other.
import /src/schedule { Closure, Opening, Schedule }
import ./breaks { closures_of_break, is_shared }
import ./clauses { Clause, hold, Source }
import ./conflicts { check_fits, check_is_not_closed }
import ./exceptions { check_exception }
import ./findings { Assumption, Hold }
import ./replacements { remaining_days }

// A rule is one range of hours on one set of days. The limit bounds the work of a preview, and
// keeps every restatement short enough to be uploaded.
pub const max_rules = 64

pub fn assemble(clauses: [Clause], edit assumptions: List<Assumption>) -> Schedule {
  if clauses is [only] and only.effect is :closes_for_good { return Schedule {} }
  if clauses.is_empty() { fail Hold { problem: :missing_hours, marks: [] } }
  if clauses.sum(it => max(it.days.size, 1) * max(it.hours.size, 1)) > max_rules {
    fail Hold { problem: :too_many_rules, marks: [] }
  }

  // Each clause is checked as it's reached, so a phrase is held for its first fault. `breaks` has
  // what each dayless break closes.
  var sources = List<Source>(), closures = List<Closure>(), breaks = List<List<Closure>>()
  for at, clause in clauses {
    check_exception(clauses, at, edit assumptions)
    match clause.effect {
      :opens | :opens_instead => add_openings(edit sources, clauses, at, edit assumptions)
      :closes | :excepts if clause.is_dayless_break() => {
        cut = closures_of_break(clause, clauses[..at], sources)
        for closure in cut { _ = closures.push_unique(closure) }
        breaks.push(cut)
      }
      :closes | :excepts => for closure in closures_of(clause) { _ = closures.push_unique(closure) }
      :closes_for_good => fail hold(:missing_days, clause)
    }
  }

  // "Closed Sundays" doesn't say when it's open.
  if sources.is_empty() {
    fail Hold { problem: :missing_hours, marks: clauses.map(it => it.place.span()) }
  }

  if sources.size + closures.size > max_rules { fail Hold { problem: :too_many_rules, marks: [] } }
  for source in sources { check_is_not_closed(source, clauses) }
  if breaks.any(pause => is_shared(pause, sources)) { assumptions.push(:shared_break) }
  openings = sources.map(source => source.opening)
  if opens_holidays_on_a_closed_weekday(openings) { assumptions.push(:holiday_any_weekday) }
  Schedule { openings, closures }
}

fn add_openings(
  edit sources: List<Source>,
  clauses: [Clause],
  at: Int,
  edit assumptions: List<Assumption>,
) {
  from clauses

  for days in clauses[at].days {
    kept = remaining_days(days, clauses, at, edit assumptions)
    for hours in clauses[at].hours {
      source = Source { opening: Opening { days: copy kept, hours }, clause: clauses[at] }
      check_fits(source, sources)
      sources.push(source)
    }
  }
}

// A weekday that's closed all day needs no closure, since it was taken out of the openings. So
// Saturday night still runs into a closed Sunday.
fn closures_of(clause: Clause) -> List<Closure> {
  var closures = List<Closure>()
  for days in clause.days {
    if clause.hours.is_empty() and days is not :weekly(_) { closures.push(Closure { days }) }
    for hours in clause.hours { closures.push(Closure { days, hours }) }
  }

  closures
}

fn opens_holidays_on_a_closed_weekday(openings: [Opening]) -> Bool {
  openings.any(opening => opening.days is :holidays)
    and Set.of(openings.flat_map(opening => opening.days.weekdays())).size < 7
}
