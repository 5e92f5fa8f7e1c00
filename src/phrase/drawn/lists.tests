// A list of days is read as a sentence for each day would be, or the phrase is held.
import random
import /src/phrase/checks { said, today }
import ./comparisons { open_minutes_of }
import ./parts { draw_days_among }
import ./plans { later, Times, When }
import ./writer { would_be_one_date, Writer }

// A clause about one to three days of any kind, and the same with a sentence for each day.
data ListClause { days: List<When>, text: Text, sentences: Text }

// In a form, $1 stands for the days.
fn write_list(edit writer: Writer, english: Str, french: Str) -> ListClause {
  form = writer.say(english, french, "$1")
  var days = List<When>(), list = "", sentences = ""
  for _ in 0..=writer.rng.below(3) {
    when = draw_days_among(edit writer.rng, [1, 2, 3, 4, 5, 6, 7])
    if days.last() is some(before) {
      if would_be_one_date(before, when) { continue }
      list.add(writer.say(", |/| and ", ", |/| et "))
    }

    words = writer.when(when)
    list.add(words)
    sentences.add("{form.replace("$1", words)}; ")
    days.push(when)
  }

  ListClause { days, text: form.replace("$1", list), sentences }
}

// The first ends with its days, and the second starts with its own.
fn write_two_lists(edit writer: Writer) -> (ListClause, ListClause) {
  if writer.rng.below(8) == 0 {
    open = write_list(edit writer, "open $1", "ouvert $1")
    return (open, write_list(edit writer, "$1 closed", "$1 fermé"))
  }

  closed = write_list(edit writer, "closed $1", "fermé $1")
  next = write_list(
    edit writer,
    "$1 9am-1pm|$1, 9am-1pm|$1 open 9am-1pm|$1 closed",
    "$1 9h-13h|$1, 9h-13h|$1 ouvert 9h-13h|$1 fermé",
  )
  (closed, next)
}

// Two dates that share the second one's month, as in "24 and 25 Dec", and then each with its own.
fn write_two_dates(edit writer: Writer) -> (Text, Text) {
  first = later(today, writer.rng.below(35))
  second = later(first, 1 + writer.rng.below(4))
  joined = writer.say("$1 and $2|$1, $2", "$1 et $2|$1, $2", "{first.day}", "{second.day}")
  ("{joined} {writer.month(second)}", "{first} & {second}")
}

// A weekday, a range of them, a day of the month, a date or a range of dates.
fn write_days_from(edit writer: Writer, weekday: Int) -> Text {
  if writer.rng.below(5) == 0 { return writer.when(:weekdays([weekday, weekday + 1])) }
  writer.when(draw_days_among(edit writer.rng, [weekday]))
}

// Two or three of those, or two dates that share a month, and then each one by itself.
fn write_several_days(edit writer: Writer) -> (Text, List<Text>) {
  if writer.rng.below(5) == 0 {
    (dates, whole_dates) = write_two_dates(edit writer)
    return (dates, whole_dates.split('&').map(date => copy date.trim()))
  }

  var weekdays: List<Int> = [2, 4, 6]
  writer.rng.shuffle(edit weekdays)
  parts = weekdays[..2 + writer.rng.below(2)].map(day => write_days_from(edit writer, day))
  (parts.join(writer.say(" and | & ", " et ")), parts)
}

test "two lists of days that meet are read as a sentence for each day would be, or are held" {
  set_time_limit(120s)
  var writer = Writer { rng: random.new(6), is_french: each(false, true), is_careful: true }
  var clear_count = 0
  for _ in 0..16_000 {
    usual = writer.say("|daily 8am-6pm; ", "|7j/7 8h-18h; ")
    (first, second) = write_two_lists(edit writer)

    // In "closed Fri; Fri, Sat 9-1" the closure wins, but a sentence that opens just Friday is
    // held.
    if first.days.any(when => when is :weekdays(_) and second.days.has(when)) { continue }
    joins = if would_be_one_date(first.days[first.days.size - 1], second.days[0]) {
      "$1\n$2|($1) $2"
    } else {
      "$1\n$2|($1) $2|$1, $2|$1. $2|$1 $2"
    }

    phrase = usual + writer.say(joins, joins, first.text, second.text)
    found = open_minutes_of(phrase) else continue
    meant = open_minutes_of(usual + first.sentences + second.sentences)
    if meant != found { Log.line("{phrase} was read as {said(phrase, :en)}") }
    expect meant == found
    clear_count += 1
  }

  expect clear_count > 1_000
}

test "days that share a month are read as whole dates would be, or are held, whatever is before" {
  var writer = Writer { rng: random.new(8), is_french: each(false, true), is_careful: true }
  var clear_count = 0
  for _ in 0..3_000 {
    before = if writer.rng.below(2) == 0 {
      writer.say("daily $1", "7j/7 $1", writer.times(Times { start: 8 * 60, end: 18 * 60 }))
    } else {
      writer.say("24/7; closed $1", "24/7; fermé $1", writer.when(:dates(today, today)))
    }

    (dates, whole_dates) = write_two_dates(edit writer)
    after = writer.say("closed|9-12", "fermé|9-12")
    phrase = writer.say("$1 $2|$1, $2", "$1 $2|$1, $2", before, "{dates} {after}")

    // NOTES.md takes "18 h 30, 2 février" for half past six.
    if dates.starts_with("30") and not dates.contains("31") and not phrase.contains(", 30") {
      continue
    }

    found = open_minutes_of(phrase) else continue
    meant = open_minutes_of("{before}; {whole_dates} {after}")
    if meant != found { Log.line("{phrase} was read as {said(phrase, :en)}") }
    expect meant == found
    clear_count += 1
  }

  expect clear_count > 1_000
}

// The clerk may mean all of the first day, so any reading could send someone to a locked door.
test "closed hours are held after several days, and read after one day or before them all" {
  set_time_limit(120s)
  var writer = Writer { rng: random.new(10), is_french: each(false, true), is_careful: true }
  var clear_count = 0
  for _ in 0..2_000 {
    (list, parts) = write_several_days(edit writer)
    hours = writer.say("1pm-3pm|from 1 to 3|for lunch", "13h-15h|de 13 h à 15 h|pour le dîner")
    closed = writer.say("24/7; closed|24/7 except closed:", "en tout temps; fermé")
    phrase = "{closed} {list} {hours}"
    expect "{phrase}: {said(phrase, :en)}" == "{phrase}: held"

    sentences = parts.map(part => "{part} {hours}").join(writer.say("; closed ", "; fermé "))
    meant = open_minutes_of("{closed} {sentences}")
    expect (sentences, meant is none) == (sentences, false)
    found = open_minutes_of("{closed} {hours} {list}") else continue
    expect (list, found == meant) == (list, true)
    clear_count += 1
  }

  expect clear_count > 1_500
}
