import ./checks { week }
import ./findings { Hold }
import ./tokens { language_of, tokenize }

fn clock(minute: Int) -> Text { "{minute / 60}:{(minute % 60).zero_pad(2)}" }

// A time past 24:00 is on the next day, and a ? shows that am or pm was guessed.
fn read(phrase: Str) -> Text {
  tokens = tokenize(phrase, language_of(phrase))
  var cursor = Cursor { tokens }
  hours = read_hours(edit cursor) else return "no hours"
  guessed = if cursor.assumptions.has(:am_or_pm) { "?" } else { "" }
  "{clock(hours.start)}-{clock(hours.end)}{guessed}{if cursor.is_done() { "" } else { " and more" }}"
}

test "bare times are read if they fit between 6 am and 10 pm in just one way" {
  expect read("9 to 5") == "9:00-17:00?"
  expect read("8:30-12") == "8:30-12:00?"
  expect read("12-1") == "12:00-13:00?"
  expect read("between 9 and 9") == "9:00-21:00?"
  expect read("de 5 à 9") == "17:00-21:00?"
  expect read(each("7-9", "8-10", "5-11")) fails Hold { problem: :unclear_time, .. }
}

test "a bare time beside an exact one takes the shorter reading" {
  expect read("9-5pm") == "9:00-17:00?"
  expect read("8-10 p.m.") == "20:00-22:00?"
  expect read("10pm-2") == "22:00-26:00?"
  expect read("9 till noon") == "9:00-12:00?"
}

test "a time on the 24-hour clock puts the other one there too" {
  expect read("9-22") == "9:00-22:00"
  expect read("12:30-17:00") == "12:30-17:00"
  expect read("07:00-9:00") == "7:00-9:00"
  expect read("de 8 h 30 à 10 h") == "8:30-10:00"
  expect read("9h-12h 13h-17h") == "9:00-12:00 and more"
}

test "hours run up to midnight and past it" {
  expect read(each("6pm to midnight", "18:00-24:00", "18h à 0h", "6pm-12am")) == "18:00-24:00"
  expect read(each("10pm-2am", "22h-2h", "de 10 h du soir à 2 h du matin")) == "22:00-26:00"
  expect read(each("midnight to midnight", "0:00-24:00")) == "0:00-24:00"
  expect read("8am to 8am the next day") == "8:00-32:00"
  expect read("de 9 h à 5 h le lendemain") == "9:00-29:00"
}

test "hours that are probably a slip are held" {
  phrase = each("9h à 5h", "09:00-05:00", "1h à 4h", "9am-9am", "8am to 9am next day", "24h-2h")
  expect read(phrase) fails Hold { problem: :unclear_time, .. }
}

test "hours that may be twelve hours off are held" {
  phrase = each(
    "de midi à 5 h",
    "de 1 h à 5 h de l'après-midi",
    "de 9 h du matin à 5 h",
    "01:00-05:00 PM",
    "de 18 h à 12 h du soir",
    "de 9 h à 12 h du matin",
  )
  expect read(phrase) fails Hold { problem: :unclear_time, .. }
}

test "what no clock shows isn't a time" {
  expect read(each("9-25", "9:60-17", "9-24:30", "9", "9 to", "between 9 to 5")) == "no hours"
}

// Ways to write a time as a 12-hour clock shows it, which don't say what half of the day it's in.
fn without_its_half(minute: Int) -> List<Text> {
  (hour, minutes) = ((minute / 60 + 11) % 12 + 1, (minute % 60).zero_pad(2))
  ["{hour}:{minutes}", "{hour.zero_pad(2)}:{minutes}", "{hour} h {minutes}"]
}

// In French, 12 h may be noon in the morning, and midnight in the morning or the evening.
// "Minuit" is left out, since NOTES.md takes "de 8 h à minuit" to start in the morning.
fn with_its_half(minute: Int) -> List<Text> {
  time_of_day = minute % 1440
  halves: List<Text> = match time_of_day / 60 {
    0 => ["am", "du matin", "du soir"]
    1..=11 => ["am", "du matin"]
    12 => ["pm", "du matin", "de l'après-midi"]
    13..=17 => ["pm", "de l'après-midi"]
    else => ["pm", "du soir"]
  }

  forms = without_its_half(minute).flat_map(time => halves.map(half => "{time} {half}"))
  if time_of_day == 720 { forms + ["noon", "midi"] } else { forms }
}

test "if one end says its half of the day, a range under 12 hours is read as meant, or held" {
  var read_count = 0
  for start in 0..1440 by 30 {
    for end in start + 30..start + 720 by 90 {
      phrases = with_its_half(start)
          .flat_map(from => without_its_half(end).map(to => "{from}-{to}"))
        + without_its_half(start).flat_map(from => with_its_half(end).map(to => "{from}-{to}"))
      for phrase in phrases {
        found = read(phrase) catch _ { continue }
        expect "{phrase}: {found.trim_suffix("?")}" == "{phrase}: {clock(start)}-{clock(end)}"
        read_count += 1
      }
    }
  }

  expect read_count > 8_000
}

// As a 12-hour clock shows it, with am or pm.
fn with_am_or_pm(minute: Int) -> Text {
  "{without_its_half(minute)[0]}{if minute % 1440 < 720 { "am" } else { "pm" }}"
}

test "a day's hours are held if noon or the afternoon is written with am" {
  for start in 6 * 60..=12 * 60 by 30 {
    for end in start + 30..start + 720 by 30 {
      var phrases = List<Text>()
      if end >= 720 and start < 720 {
        phrases.push("{with_am_or_pm(start)}-{with_am_or_pm(end + 720)}")
      }

      if end / 60 == 12 {
        phrases.push("{without_its_half(start)[0]}-{with_am_or_pm(end + 720)}")
      }

      if start == 720 { phrases.push("12am-{with_am_or_pm(end)}") }
      for phrase in phrases {
        expect "{phrase}: {read(phrase) catch hold { hold.problem.name }}"
          == "{phrase}: unclear_time"
      }
    }
  }
}

// Ways to write a time that each say what half of the day it's in.
fn plain_forms(minute: Int) -> List<Text> {
  time_of_day = minute % 1440
  var forms: List<Text> = [with_am_or_pm(minute)]
  if time_of_day < 60 or time_of_day >= 13 * 60 { forms.push(clock(time_of_day)) }
  if time_of_day == 0 { forms.push("midnight") }
  if time_of_day == 720 { forms.push("noon") }
  forms
}

test "a range with two plain ends is read as written, unless README.md calls it a slip" {
  for start in 0..1440 by 30 {
    for end in start + 30..=start + 1440 by 30 {
      for from in plain_forms(start) {
        for to in plain_forms(end) {
          is_long = end - start > 720
          has_12_am = (from == "12:00am") != (to == "12:00am")
          for ending in if end < 1440 { [""][..] } else { ["", " the next day"][..] } {
            is_slip = is_long and (has_12_am or (end > 1440 and ending == ""))
            phrase = "{from}-{to}{ending}"
            found = read(phrase) catch hold { hold.problem.name }
            meant = if is_slip { "unclear_time" } else { "{clock(start)}-{clock(end)}" }
            expect "{phrase}: {found}" == "{phrase}: {meant}"
          }
        }
      }
    }
  }
}

test "a range that may be a slip of am and pm is held and marked, open or closed" {
  (day, range) = each(
    ("Mon", "9am-5am"),
    ("Mon", "9pm-5pm"),
    ("lundi", "13h-5h"),
    ("Fri", "6pm-8am"),
    ("Mon", "12am-5pm"),
    ("Sat", "9am-12am"),
    ("Sat", "9-12am"),
    ("Sat", "8:30-12:30am"),
  )
  closed = if day == "lundi" { "fermé" } else { "closed" }
  expect week(each("{day} {range}", "24/7, {closed} {day} {range}")) == "unclear_time: {range}"
}
