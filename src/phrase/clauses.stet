// Reads a phrase as clauses, each of which opens or closes some days or hours. Every word has to
// fit in one, and where there are two ways to fit them, the phrase is held.
import time { Date }
import /src/schedule { Days, Hours, Opening, Weekday, whole_day }
import ./cursor { Cursor }
import ./dates { read_dates }
import ./days { weekdays_between }
import ./findings { Hold, Problem }
import ./lists { Listed, read_day_list, read_hours_list, Run }
import ./place { Place }
import ./seams { is_at_a_list, Seams }
import ./times { starts_hours }

pub type Effect =
  | opens
  | opens_instead  // "except open Wednesday 6pm-9pm"
  | closes
  | excepts  // "except Wednesday", which doesn't say in so many words that it's closed
  | closes_for_good

pub data Clause {
  effect: Effect,
  days: List<Days>,
  hours: List<Hours>,
  place: Place,
  inside: Inside? = none,
}

// The exception in "daily except Sunday 9-5" is inside another clause, whose place it shares. It
// ends with its `own_days`, and the `next_hours` are the other clause's.
pub data Inside { own_days: Run, next_hours: Run }

pub fn Clause.opens(self) -> Bool { @effect is :opens | :opens_instead }

pub fn Clause.opens_holidays(self) -> Bool { @opens() and @days.has(:holidays) }

pub fn Clause.closes_whole_days(self) -> Bool { not @opens() and @hours.is_empty() }

// One such as "closed for lunch" or "except 12-1" is a break in the hours before it.
pub fn Clause.is_dayless_break(self) -> Bool { @effect is :closes | :excepts and @days.is_empty() }

pub fn Clause.weekdays(self) -> List<Weekday> { @days.flat_map(days => days.weekdays()) }

// An opening, and the clause that gave it.
pub data Source { opening: Opening, clause: read Clause }

pub fn hold(problem: Problem, clause: Clause) -> Hold {
  Hold { problem, marks: [clause.place.span()] }
}

// The two may be in either order, or have the same place.
pub fn hold_both(problem: Problem, one: Clause, other: Clause) -> Hold {
  var marks = [one.place.span(), other.place.span()].sorted_by(span => span.start)
  marks.dedup()
  Hold { problem, marks }
}

const lunch_hour = Hours { start: 12 * 60, end: 13 * 60 }

// The clause that's being read began at `since`, and has had these `runs` so far.
type Reader {
  cursor: Cursor,
  today: Date,
  clauses: List<Clause> = [],
  since: Int = 0,
  runs: List<Run> = [],
}

pub fn read_clauses(edit cursor: Cursor, today: Date) -> List<Clause> {
  var reader = Reader { cursor, today }, seams = Seams()
  loop {
    while reader.cursor.skip_any([:comma, :stop, :also]) {}
    if reader.cursor.is_done() { break }
    reader.since = reader.cursor.at
    reader.runs.clear()
    reader.read_clause()
    seams.add(reader.clauses[reader.clauses.size - 1].place)
  }

  cursor = reader.cursor
  reader.clauses
}

fn Reader.read_clause(edit self) {
  if @cursor.skip(:closed_for_good) { return @add(:closes_for_good, [], []) }
  is_exception = @cursor.skip(:except)
  if @cursor.skip(:closed) {
    @read_after_closed()
  } else if @is_at_a_break() {
    @read_break(is_exception)
  } else {
    @read_days_or_hours(is_exception)
  }
}

// Reads a clause that doesn't start by saying that it closes, though it may go on to.
fn Reader.read_days_or_hours(edit self, is_exception: Bool) {
  is_heading = @cursor.peek() is some(:heading)
  says_open = @cursor.skip_open()
  if says_open { _ = @cursor.skip(:colon) }
  effect: Effect = match (is_exception, says_open) {
    (false, _) => :opens
    (true, true) => :opens_instead
    (true, false) => :excepts
  }

  if @read_days() is some(days) {
    // "Open Sat, Sun closed" doesn't close Saturday, though "Hours: Sat, Sun closed" does.
    may_close = is_heading or not says_open
    @read_after_days(effect, days, may_close)
  } else if effect is :excepts {
    @read_closed_hours_first(:excepts)
  } else {
    @read_hours_first(effect)
  }
}

fn Reader.read_after_days(edit self, effect: Effect, days: Listed<Days>, may_close: Bool) {
  may_be_cut = may_start_next_clause(days, follows_keyword: effect is :excepts)
  has_sign = @cursor.skip_any([:colon, :dash])
  if @cursor.skip(:closed) {
    if not may_close { fail @hold(:missing_hours) }
    hours = @read_closed_hours()
    @close_days(days.items, hours, may_be_cut)

    // In "except Thu closed May 14 9-1", either of the two may be what's closed.
    if effect is :excepts and is_at_a_list(@cursor) { fail @hold(:ambiguous) }
    return
  }

  if effect is :excepts {
    if @cursor.skip_open() and not may_be_cut {
      hours = @read_opening_hours(days.items)
      return @add(:opens_instead, days.items, hours.items)
    }

    // "Except Wednesday 12-2" may give the hours that it's open, or those that it's closed.
    if has_sign or not @cursor.is_at_separator() { fail @hold_with_hours(:ambiguous) }
    return @add(:excepts, days.items, [])
  }

  @read_opening(effect, days.items)
}

// Reads the rest of "Mon-Fri 9-5", or of "every day except Sunday, 9 to 5".
fn Reader.read_opening(edit self, effect: Effect, days: [Days]) {
  _ = @cursor.skip(:comma)
  left_out: Listed<Days>? = if @cursor.skip(:except) {
    some(@read_days() else fail @hold(:missing_days))
  } else {
    none
  }

  _ = @cursor.skip_any([:comma, :colon])
  _ = @cursor.skip_open()
  hours = @read_opening_hours(days)
  @add(effect, days, hours.items)
  if left_out is some(closed) {
    @add(:excepts, closed.items, [], Inside { own_days: closed.run, next_hours: hours.run })
  }
}

fn Reader.read_opening_hours(edit self, days: [Days]) -> Listed<Hours> {
  hours = @read_hours() else fail @hold(:missing_hours)
  if @skip_season() { fail @hold(:ambiguous) }

  // A date's hours, or a month's, replace the usual ones whether it says so or not.
  if days.all(each => each is not :weekly(_)) { _ = @cursor.skip(:instead) }
  hours
}

// Moves past dates that may limit the hours before them, as in "Sat 9-1 (Sept 1 to June 30)".
fn Reader.skip_season(edit self) -> Bool {
  var trial = @cursor.trial()
  is_in_brackets = trial.edge() is some(:bracket_start)
  if is_in_brackets { trial.at += 1 }
  some([:dated(first, last)]) = read_dates(edit trial, @today) else return false
  if first == last or (is_in_brackets and trial.edge() is not some(:bracket_end)) { return false }
  @cursor.at = if is_in_brackets { trial.at + 1 } else { trial.at }
  true
}

fn Reader.read_hours_first(edit self, effect: Effect) {
  every_day: List<Days> = [:weekly(weekdays_between(1, 7))]
  if @cursor.skip(:always) {
    // In "24/7 Mon-Fri, Sat 9-1", the days may narrow it.
    if is_at_a_list(@cursor) { fail @hold(:ambiguous) }
    return @add(effect, every_day, [whole_day])
  }

  hours = @read_hours() else fail @hold(:not_understood)
  (today, start) = (@today, @cursor.at)
  days = @cursor.attempt(cursor => {
    _ = cursor.skip_any([:comma, :colon])
    read_day_list(edit cursor, today)
  })

  if days is some(named) {
    @runs.push(Run { ..named.run, start })  // A hold that marks the days marks their sign too.
    if may_start_next_clause(named) and not @cursor.is_at_separator() {
      fail @hold_with_hours(:ambiguous)
    }

    return @add(effect, named.items, hours.items)
  }

  if hours.items != [whole_day] { fail @hold(:missing_days) }
  @cursor.assume(:every_day)
  @add(effect, every_day, hours.items)
}

// Reads the rest of "closed Wed 1-3" or "closed 1-3 on Wed".
fn Reader.read_after_closed(edit self) {
  _ = @cursor.skip(:colon)
  days = @read_days() else return @read_closed_hours_first(:closes)
  hours = @read_closed_hours()

  // "Closed Dec 25 and Dec 31 12-5" may close all of December 25.
  if days.items.size > 1 and not hours.items.is_empty() { fail @hold(:hours_after_a_list) }
  @close_days(days.items, hours, may_start_next_clause(days, follows_keyword: true))
}

// Reads "lunch 12-1" or "except over lunch".
fn Reader.read_break(edit self, is_exception: Bool) {
  // "Open 9-5 and over lunch" doesn't close anything.
  follows_opening = @clauses.last()?.effect is some(:opens | :opens_instead)
  if follows_opening and not is_exception and not @has_break_hours() { fail @hold(:missing_hours) }
  @read_closed_hours_first(if is_exception { :excepts } else { :closes })
}

// Ends a closure whose days came before its hours.
fn Reader.close_days(edit self, days: [Days], hours: ClosedHours, may_be_cut: Bool) {
  // In "closed Sunday, Saturday 9-1", a new clause may have begun.
  goes_on = not hours.items.is_empty() or not @cursor.is_at_separator()
  if may_be_cut and goes_on { fail @hold_with_hours(:ambiguous) }
  @add_closure(:closes, days, hours)
}

fn Reader.read_closed_hours_first(edit self, effect: Effect) {
  is_break = @is_at_a_break()
  hours = @read_closed_hours()
  days = @read_days() else return @add_closure(effect, [], hours)

  // In "closed 12-1, 2-4 Saturday", a new clause may have begun.
  if hours.may_be_cut or (may_start_next_clause(days) and not @cursor.is_at_separator()) {
    fail @hold_with_hours(:ambiguous)
  }

  // "Except 9-12 on Fridays" may give the hours that it's open, or those that it's closed.
  if effect is :excepts and not hours.items.is_empty() and not is_break { fail @hold(:ambiguous) }
  @add_closure(effect, days.items, hours)
}

fn Reader.add_closure(edit self, effect: Effect, days: [Days], hours: ClosedHours) {
  if hours.items.size > 1 and hours.items.has(whole_day) { fail @hold(:conflict) }
  is_all_day = hours.says_all_day or hours.items.has(whole_day)
  if days.is_empty() {
    if is_all_day { fail @hold(:missing_days) }
    if hours.items.is_empty() {
      if effect is :excepts { fail @hold(:missing_days) }
      return @add(:closes_for_good, [], [])
    }
  }

  @add(effect, days, if is_all_day { [] } else { hours.items })
}

// What a closure says about its hours, which may be nothing. They `may_be_cut` if a new clause
// could start among them, as in "12-1, 2-4" or "for lunch, 2-4".
data ClosedHours { items: List<Hours> = [], says_all_day: Bool = false, may_be_cut: Bool = false }

fn Reader.read_closed_hours(edit self) -> ClosedHours {
  if @cursor.skip(:all_day) { return ClosedHours { says_all_day: true } }
  is_lunch = @cursor.skip(:lunch)
  is_break = is_lunch or @cursor.skip(:pause)
  has_comma = is_break and @cursor.peek() is some(:comma)
  written = @cursor.attempt(cursor => {
    if has_comma { cursor.at += 1 }
    _ = cursor.skip_any([:colon, :dash])
    read_hours_list(edit cursor)
  })

  if written is some(hours) {
    @runs.push(hours.run)
    return ClosedHours { items: hours.items, may_be_cut: has_comma or hours.run.has_seam() }
  }

  if not is_break { return ClosedHours {} }
  if not is_lunch { fail @hold(:missing_hours) }
  @cursor.assume(:lunch_hour)
  ClosedHours { items: [lunch_hour] }
}

fn Reader.is_at_a_break(self) -> Bool { @cursor.peek() is some(:lunch | :pause) }

// Whether times follow the next word, as in "lunch: 12-1".
fn Reader.has_break_hours(self) -> Bool {
  var trial = @cursor.trial(1)
  _ = trial.skip_any([:comma, :colon, :dash])
  starts_hours(trial)
}

// Whether the last of these days may start the next clause. After "closed" or "except", the first
// is a clause by itself, so the next may start at any seam, as in "closed Wed, Sat and Sun 10-2".
fn may_start_next_clause(days: Listed<Days>, follows_keyword: Bool = false) -> Bool {
  if follows_keyword { days.run.has_seam() } else { days.run.last_seam is :before_last_item }
}

fn Reader.read_days(edit self) -> Listed<Days>? {
  days = try read_day_list(edit @cursor, @today)
  @runs.push(days.run)
  days
}

fn Reader.read_hours(edit self) -> Listed<Hours>? {
  hours = try read_hours_list(edit @cursor)
  @runs.push(hours.run)
  hours
}

fn Reader.add(edit self, effect: Effect, days: [Days], hours: [Hours], inside: Inside? = none) {
  @clauses.push(Clause {
    effect,
    days: with_weekdays_together(days),
    hours: copy hours,
    place: Place { tokens: @cursor.tokens, start: @since, end: @cursor.at, runs: @runs },
    inside,
  })
}

// The weekdays become one item, which comes first.
fn with_weekdays_together(days: [Days]) -> List<Days> {
  weekdays = days.flat_map(each => each.weekdays()).sorted()
  var together = days.filter(each => each is not :weekly(_))
  if not weekdays.is_empty() { together.insert(0, :weekly(weekdays)) }
  together
}

fn Reader.hold(self, problem: Problem) -> Hold { @cursor.hold(problem, @since) }

// Also marks the hours that come next, if any do.
fn Reader.hold_with_hours(edit self, problem: Problem) -> Hold {
  _ = read_hours_list(edit @cursor)
  @hold(problem)
}
