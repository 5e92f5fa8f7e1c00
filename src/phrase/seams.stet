// Finds clauses that run into each other, so that they can be cut apart in two ways. In
// "Mon 9-12, 1-5 Tue, Wed 8-4", the 1-5 may be Monday's or Tuesday's. If one clause gives up the
// end of a list, each one after it has to as well, until one can do without its own start.
import ./cursor { Cursor }
import ./lists { Run }
import ./times { read_all_hours, starts_hours }
import ./tokens { Token }
import ./vocabulary { Word }

// `runs` are those of the clause being read. `doubt` is where an earlier one starts, if it can
// spare its end and the clauses have run together since. `last_days` end the clause before.
pub type Seams { pub readonly runs: List<Run> = [], doubt: Int? = none, last_days: Run? = none }

pub fn Seams.new() -> Seams { Seams {} }

pub fn Seams.add(edit self, run: Run) { @runs.push(run) }

// Takes the clause from `since` up to the cursor, and holds the phrase if there's now a second way.
pub fn Seams.end_clause(edit self, cursor: Cursor, since: Int) {
  runs = replace(edit @runs, [])
  if @doubt is some(first) and can_spare_start(cursor, since, runs) {
    fail cursor.hold(:ambiguous, first)
  }

  if @last_days is some(before) and may_share_a_list(cursor, before, since, runs) {
    fail cursor.hold(:ambiguous, before.start)
  }

  @last_days = runs.first_where(run => run.is_days and run.end == cursor.at)
  if not (runs.last() is some(last) and runs_on(cursor, last)) {
    @doubt = none
  } else if can_spare_end(cursor, since, runs) {
    @doubt = since
  }
}

// Whether the clause's days and those `before` it could be cut apart somewhere else. They were cut
// where the kind of day changes, which may be too soon in "closed Dec 25, Sundays, Mon-Fri 9-5".
fn may_share_a_list(cursor: Cursor, before: Run, since: Int, runs: [Run]) -> Bool {
  first = runs.first() else return false
  joiner = cursor.tokens[since - 1]
  is_set_apart = joiner.word is :stop or joiner.edge is some(:line_end | :bracket_end)
  if not first.is_days or first.start != since or is_set_apart { return false }
  if before.has_seam() or first.has_seam() or joiner.word is :also { return true }

  // "Open 24 hours" needs no days.
  var trial = cursor.trial(first.end - cursor.at)
  if not trial.skip(:comma) { return false }
  _ = trial.skip_open()
  trial.is_at(read_all_hours)
}

// Whether the clause's last list could belong with the words that follow it.
fn runs_on(cursor: Cursor, last: Run) -> Bool {
  if last.end != cursor.at { return false }
  if not last.is_days { return is_at_a_list(cursor) }

  var trial = cursor.trial()
  if trial.skip(:closed) { return true }
  _ = trial.skip(:comma)
  starts_hours(trial)
}

// Whether days or hours come straight after, with no sign or keyword to start a clause.
pub fn is_at_a_list(cursor: Cursor) -> Bool {
  not cursor.is_at_separator()
    and cursor.peek() is not some(:open | :heading | :closed | :lunch | :pause)
}

fn can_spare_end(cursor: Cursor, since: Int, runs: [Run]) -> Bool {
  last = runs[runs.size - 1]
  if last.has_seam() { return true }

  // "Closed for lunch Sat" and "closed 12-1 Sat" are still clauses without their days.
  if last.is_days and runs[0].start != since {
    lead = cursor.tokens[since..last.start]
    if has_word(lead, :lunch) or (runs.size > 1 and not has_word(lead, :open)) { return true }
  }

  // "And" makes one list, but for "closed Dec 25 and Wed closed 1-3".
  if last.is_days {
    return cursor.peek() is some(:closed) and has_word(cursor.tokens[last.start..last.end], :also)
  }

  // "Closed Wed 1-3" and "except Wed open 1-3" are still clauses without their hours.
  before_hours = cursor.tokens[since..last.start]
  runs[0].is_days and (has_word(before_hours, :closed) or has_word(before_hours, :except))
}

fn can_spare_start(cursor: Cursor, since: Int, runs: [Run]) -> Bool {
  // One with no days, such as "24 hours" or "closed 12-1", could take some.
  if runs.all(run => not run.is_days) { return true }
  first = runs[0]
  if first.start != since { return runs.size > 1 }
  rest = cursor.tokens[first.end..cursor.at]
  if first.has_seam() or has_word(rest, :except) { return true }

  // Its "closed" could go with what follows it.
  has_word(rest, :closed) and (runs.size > 1 or not cursor.is_at_separator())
}

fn has_word(tokens: [Token], word: Word) -> Bool { tokens.any(token => token.word == word) }
