// Holds a phrase whose words don't settle where a closure stops. In "closed Dec 24 1-5 and Dec 31
// 1-5", the second hours may be closed too, so listing them could send someone to a locked door.
import ./clauses { Clause, hold, hold_both }
import ./lists { Run }
import ./place { Place }
import ./tokens { Token }

pub fn check_closure_ends(clauses: [Clause]) {
  for at, closure in clauses {
    if closure.opens() { continue }

    // One that's inside another clause is followed by that clause's hours, and not by the next's.
    if closure.inside is some(inside) {
      if may_be_more_days(closure.place, inside.own_days, inside.next_hours) {
        fail hold(:ambiguous, closure)
      }

      continue
    }

    opening = clauses.get(at + 1) else break
    if not opening.opens() { continue }
    is_unclear = may_be_closed_hours(closure, opening, clauses[..at])
      or may_go_on_with_a_date(closure.place, opening)
      or would_outlast(opening, closure)
    if is_unclear { fail hold_both(:ambiguous, closure, opening) }
  }
}

fn may_be_closed_hours(closure: Clause, opening: Clause, earlier: [Clause]) -> Bool {
  says_open = opening.place.words().any(token => token.word is :open)
  is_set_apart = closure.place.signs_until(opening.place).any(sign => ends_closure(sign, closure))
  not (says_open or is_set_apart or is_for_new_weekdays(opening, earlier))
}

fn ends_closure(sign: Token, closure: Clause) -> Bool {
  match (sign.word, sign.edge) {
    (:stop, some(:semicolon)) => closure.is_dayless_break() or not gives_hours(closure)
    (:stop, _) => true
    (:comma, none | some(:line_end)) =>
      closure.is_dayless_break() or closure.place.words().last()?.word is some(:closed)
    else => false
  }
}

// "For lunch" gives hours without a list of them, and "24 hours" is a list that's read as none.
fn gives_hours(closure: Clause) -> Bool {
  not closure.hours.is_empty() or closure.place.runs.any(run => not run.is_days)
}

// There would be nothing to close on weekdays that have no hours yet.
fn is_for_new_weekdays(opening: Clause, earlier: [Clause]) -> Bool {
  taken = earlier.filter(clause => clause.opens()).flat_map(clause => clause.weekdays())
  opening.days.all(days => days is :weekly(weekdays) and not weekdays.any(day => taken.has(day)))
}

// Whether the opening's first words may be more days of a closed date's month, or its weekday.
fn may_go_on_with_a_date(closure: Place, opening: Clause) -> Bool {
  (some(last), some(first)) = (closure.runs.last(), opening.place.runs.first()) else return false
  if may_be_more_days(closure, last, first) { return true }

  // "Closed July 3 (Saturday) 9-12" says nothing of any other Saturday.
  starts_with_weekday =
    first.is_days and first.start == opening.place.start and not opening.weekdays().is_empty()
  opening.place.is_in_brackets()
    and starts_with_weekday
    and ends_with_a_date(closure.tokens, last)
    and closure.signs_until(opening.place).all(sign => sign.word is not :stop)
}

// In "closed July 5-9, 12-16, weekends", the 12-16 is likelier to be days than hours.
fn may_be_more_days(closure: Place, closed: Run, next: Run) -> Bool {
  is_joined = closure.tokens[closed.end..next.start].all(sign => sign.word is :comma | :also)
  if next.is_days or not is_joined or not ends_with_a_date(closure.tokens, closed) { return false }

  var cursor = closure.cursor_at(next.start)
  _ = cursor.skip_any([:from, :between])
  range = (cursor.peek(), cursor.peek(1), cursor.peek(2))
  (some(:number(first, _)), some(:to | :dash | :also), some(:number(last, _))) =
    range else return false

  // No hour is too high to be a day of any month.
  1 <= first < last and cursor.peek(3) is not some(:am | :pm | :morning | :evening | :hour_sign)
}

// "Closed July 1-31 except open Saturdays" means July's, and a schedule has no way to say so.
fn would_outlast(opening: Clause, closure: Clause) -> Bool {
  opening.effect is :opens_instead
    and closure.days.any(days => days is :dated(_, _) | :holidays)
    and opening.days.any(days => days is not :dated(_, _))
}

// This goes by the words, since a clause's days aren't kept in the order that they were written.
fn ends_with_a_date(tokens: [Token], run: Run) -> Bool {
  word = tokens[run.end - 1].word
  run.is_days and word is :number(_, _) | :ordinal(_) | :month(_) | :iso_date(_) | :inclusive
}
