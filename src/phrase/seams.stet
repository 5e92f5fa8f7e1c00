// Finds clauses that run into each other, so that they can be cut apart in two ways. In
// "Mon 9-12, 1-5 Tue, Wed 8-4", the 1-5 may be Monday's or Tuesday's. If one clause gives up the
// end of a list, each one after it has to as well, until one can do without its own start.
import ./cursor { Cursor }
import ./lists { Run }
import ./place { Place }
import ./times { read_all_hours, starts_hours }
import ./tokens { Token }
import ./vocabulary { Word }

// `doubt` is where an earlier clause starts, if it can spare its end and the clauses have run
// together since. `last_days` end the clause before.
pub type Seams { doubt: Int? = none, last_days: Run? = none }

pub fn Seams.new() -> Seams { Seams {} }

// Takes the next clause, and holds the phrase if there's now a second way to cut it.
pub fn Seams.add(edit self, clause: Place) {
  if @doubt is some(first) and can_spare_start(clause) {
    fail clause.cursor_after().hold(:ambiguous, first)
  }

  if @last_days is some(before) and may_share_a_list(before, clause) {
    fail clause.cursor_after().hold(:ambiguous, before.start)
  }

  @last_days = clause.runs.first_where(run => run.is_days and run.end == clause.end)
  if not runs_on(clause) { @doubt = none } else if can_spare_end(clause) { @doubt = clause.start }
}

// Whether the clause's days and those `before` it could be cut apart somewhere else. They were cut
// where the kind of day changes, which may be too soon in "closed Dec 25, Sundays, Mon-Fri 9-5".
fn may_share_a_list(before: Run, clause: Place) -> Bool {
  first = clause.runs.first() else return false
  joiner = clause.tokens[clause.start - 1]
  is_set_apart = joiner.word is :stop or joiner.edge is some(:line_end | :bracket_end)
  if not first.is_days or first.start != clause.start or is_set_apart { return false }
  if before.has_seam() or first.has_seam() or joiner.word is :also { return true }

  // "Open 24 hours" needs no days.
  var trial = clause.cursor_at(first.end)
  if not trial.skip(:comma) { return false }
  _ = trial.skip_open()
  trial.is_at(read_all_hours)
}

// Whether the clause ends with a list that could belong with the words that follow it.
fn runs_on(clause: Place) -> Bool {
  last = clause.runs.last() else return false
  if last.end != clause.end { return false }

  var trial = clause.cursor_after()
  if not last.is_days { return is_at_a_list(trial) }
  if trial.skip(:closed) { return true }
  _ = trial.skip(:comma)
  starts_hours(trial)
}

// Whether days or hours come straight after, with no sign or keyword to start a clause.
pub fn is_at_a_list(cursor: Cursor) -> Bool {
  not cursor.is_at_separator()
    and cursor.peek() is not some(:open | :heading | :closed | :lunch | :pause)
}

fn can_spare_end(clause: Place) -> Bool {
  (tokens, runs) = (clause.tokens[..], clause.runs[..])
  last = runs[runs.size - 1]
  if last.has_seam() { return true }

  // "Closed for lunch Sat" and "closed 12-1 Sat" are still clauses without their days.
  lead = tokens[clause.start..last.start]
  if last.is_days and runs[0].start != clause.start {
    if has_word(lead, :lunch) or (runs.size > 1 and not has_word(lead, :open)) { return true }
  }

  // "And" makes one list, but for "closed Dec 25 and Wed closed 1-3".
  if last.is_days {
    return clause.cursor_after().peek() is some(:closed)
      and has_word(tokens[last.start..last.end], :also)
  }

  // "Closed Wed 1-3" and "except Wed open 1-3" are still clauses without their hours.
  runs[0].is_days and (has_word(lead, :closed) or has_word(lead, :except))
}

fn can_spare_start(clause: Place) -> Bool {
  // One with no days, such as "24 hours" or "closed 12-1", could take some.
  if clause.runs.all(run => not run.is_days) { return true }
  (first, has_more_runs) = (clause.runs[0], clause.runs.size > 1)
  if first.start != clause.start { return has_more_runs }
  rest = clause.tokens[first.end..clause.end]
  if first.has_seam() or has_word(rest, :except) { return true }

  // Its "closed" could go with what follows it.
  has_word(rest, :closed) and (has_more_runs or not clause.cursor_after().is_at_separator())
}

fn has_word(tokens: [Token], word: Word) -> Bool { tokens.any(token => token.word == word) }
