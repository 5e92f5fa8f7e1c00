// Reads a range of times, such as "9 to 5", "10pm-2am" or "de 8 h 30 à 17 h".
import /src/schedule { Hours, minutes_per_day, whole_day }
import ./cursor { Cursor }

const half_day = 12 * 60

// How a time was written. A bare one, such as "9" or "5:30", may be before or after noon.
type Style =
  | bare
  | twelve_hour
  | twenty_four_hour
  | midnight
  | unclear  // French writes "12 h du matin" for noon, as well as for midnight.

// `minute` counts from midnight. A bare time has the earlier of its two meanings.
data Time { minute: Int, style: Style, says_am: Bool = false }

data Range { start: Time, end: Time, ends_next_day: Bool }

// Returns none, and reads nothing, if no range of times is next.
pub fn read_hours(edit cursor: Cursor) -> Hours? {
  first = cursor.at
  range = try cursor.attempt(read_range)
  hours = range.hours() else fail cursor.hold(:unclear_time, since: first)
  if range.needs_a_guess() { cursor.assume(:am_or_pm) }
  hours
}

// "24 h" isn't in the vocabulary, since it also ends "de 18 h à 24 h".
pub fn read_all_hours(edit cursor: Cursor) -> Hours? {
  is_all_hours = cursor.skip(:all_hours)
    or (cursor.skip(:number(value: 24, digits: 2)) and cursor.skip(:hour_sign))
  if is_all_hours { whole_day } else { none }
}

// Tells the 9 of "Dec 24, 9-12" from a second date.
pub fn starts_hours(cursor: Cursor) -> Bool {
  cursor.is_at(read_range) or cursor.is_at(read_all_hours)
}

fn read_range(edit cursor: Cursor) -> Range? {
  is_between = not cursor.skip(:from) and cursor.skip(:between)
  start = try read_time(edit cursor)
  is_joined = if is_between { cursor.skip(:also) } else { cursor.skip_any([:to, :dash]) }
  if not is_joined { return none }
  end = try read_time(edit cursor)
  Range { start, end, ends_next_day: cursor.skip(:next_day) }
}

fn read_time(edit cursor: Cursor) -> Time? {
  if cursor.skip(:noon) { return Time { minute: half_day, style: :twelve_hour } }
  if cursor.skip(:midnight) { return Time { minute: 0, style: :midnight } }
  (hour, written_minute, digits) = match try cursor.peek() {
    :number(value, size) if size <= 2 => (value, 0, size)
    :clock(value, minutes, size) => (value, minutes, size)
    else => return none
  }

  is_whole = cursor.peek() is some(:number(_, _))
  cursor.at += 1
  has_sign = cursor.skip(:hour_sign)
  minute = if is_whole and has_sign { read_minutes(edit cursor) else 0 } else { written_minute }
  if minute > 59 or hour * 60 + minute > minutes_per_day { return none }

  since_twelve = hour % 12 * 60 + minute
  if hour == 12 and cursor.skip_any([:morning, :evening]) {
    return Time { minute: since_twelve, style: :unclear }
  }

  says_am = cursor.peek() is some(:am)
  if hour <= 12 and cursor.skip_any([:am, :morning]) {
    return Time { minute: since_twelve, style: :twelve_hour, says_am }
  }

  if 1 <= hour <= 12 and cursor.skip_any([:pm, :evening]) {
    return Time { minute: half_day + since_twelve, style: :twelve_hour }
  }

  if has_sign or hour == 0 or hour > 12 or (hour < 10 and digits == 2) {
    Time { minute: hour * 60 + minute, style: :twenty_four_hour }
  } else {
    Time { minute: since_twelve, style: :bare }
  }
}

// Reads the 30 of "8 h 30", but not the 13 of "9h-12h 13h-17h".
fn read_minutes(edit cursor: Cursor) -> Int? {
  some(:number(minutes, 2)) = cursor.peek() else return none
  if cursor.peek(1) is some(:hour_sign) { return none }
  cursor.at += 1
  minutes
}

fn Range.has_style(self, style: Style) -> Bool { @start.style == style or @end.style == style }

fn Range.names_a_half(self) -> Bool { @has_style(:twelve_hour) or @has_style(:midnight) }

fn Range.needs_a_guess(self) -> Bool { @has_style(:bare) and not @has_style(:twenty_four_hour) }

// Returns none unless the range has one clear meaning.
fn Range.hours(self) -> Hours? {
  // A clinic is never listed for over 12 hours and past midnight, unless the clerk said so.
  claim if result is some(hours) and hours.end > 24 * 60 and hours.end - hours.start > 12 * 60 {
    @ends_next_day
  }

  hours = try @hours_as_written()
  if @may_be_a_slip(hours) { none } else { hours }
}

// Clerks write "9am-5am" for a day's hours, and "12 am" for noon.
fn Range.may_be_a_slip(self, hours: Hours) -> Bool {
  is_long = hours.end - hours.start > half_day

  // With 12 am at both ends, it's the whole day.
  if is_long and @start.is_12_am() != @end.is_12_am() { return true }
  if @ends_next_day { return false }
  if is_long and hours.end > minutes_per_day { return true }

  // "8:30-12:30am" may be a morning or an evening.
  @end.says_am and @end.minute < 60 and @start.may_be_12_hours_off()
}

fn Time.is_12_am(self) -> Bool { @says_am and @minute == 0 }

fn Range.hours_as_written(self) -> Hours? {
  if @has_style(:unclear) { return none }
  if not @needs_a_guess() { return @exact_hours() }
  if @ends_next_day { return none }

  var readings = List<Hours>()
  for start in @start.meanings() {
    for end in @end.meanings() {
      if until_next(start, end) is some(hours) { readings.push(hours) }
    }
  }

  // The shorter reading of "8-10pm" lies within the longer one, so it promises less.
  if @names_a_half() { return readings.min_by(hours => hours.end - hours.start) }
  [only] = readings.filter(hours => hours.start >= 6 * 60 and hours.end <= 22 * 60) else return none
  only
}

fn Time.meanings(self) -> List<Int> {
  if @style is :bare { [@minute, @minute + half_day] } else { [@minute] }
}

fn Range.exact_hours(self) -> Hours? {
  (start, end) = (@start.on_24_hour_clock(), @end.on_24_hour_clock())
  if start == minutes_per_day { return none }
  if @ends_next_day {
    return if end <= start { Hours { start, end: end + minutes_per_day } } else { none }
  }

  // "9h à 5h" and "1h à 4h" are likelier to mean the afternoon than what they say.
  is_early = start < 6 * 60
  if @start.may_be_12_hours_off() and @end.may_be_12_hours_off() and (end < start or is_early) {
    return none
  }

  // So are "de midi à 5 h" and "01:00-05:00 pm", where that would make them 12 hours shorter. But
  // "de 8 h à minuit" is how a long day is written.
  hours = try until_next(start, end)
  is_doubtful = if @has_style(:midnight) {
    is_early and @start.may_be_12_hours_off()
  } else {
    @has_style(:twelve_hour) and (@start.may_be_12_hours_off() or @end.may_be_12_hours_off())
  }

  if is_doubtful and hours.end - hours.start > half_day { none } else { hours }
}

// Whether a 12-hour clock shows it too, and it doesn't say what half of the day it's in.
fn Time.may_be_12_hours_off(self) -> Bool {
  @style is :bare | :twenty_four_hour and 60 <= @on_24_hour_clock() < 13 * 60
}

fn Time.on_24_hour_clock(self) -> Int {
  if @style is :bare and @minute < 60 { @minute + half_day } else { @minute }
}

// From `start` until the clock next shows `end`. "9am to 9am" is likely a slip, so it's none.
fn until_next(start: Int, end: Int) -> Hours? {
  if end == start and start != 0 { return none }
  Hours { start, end: if end > start { end } else { end + minutes_per_day } }
}
