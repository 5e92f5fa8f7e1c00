import random
import /src/calendar { Holidays, open_minutes, Window }
import /src/minutes { Minutes }
import /src/schedule { Closure, Days, Hours, Opening, Weekday, whole_day }
import ./assemble { max_rules }
import ./days { weekdays_between }
import ./explain { with_marks }
import ./findings { Assumption }
import ./parse { Clear }
import ./plans {
  days_modeled, draw_dated_closure, draw_holidays, draw_plan, later, Plan, Rule, Times, When,
}
import ./vocabulary { english_lexicon, french_lexicon }
import ./writer { would_be_one_date, Writer }

const today = Date { year: 2027, month: 1, day: 6 }

// Such a hold is the service's own fault, so no test may take it for an ordinary one.
fn read_checked(phrase: Str, day: Date) -> Reading {
  reading = read_phrase(phrase, day)
  expect reading.outcome is not :held(Hold { problem: :cannot_restate, .. })
  reading
}

fn said(phrase: Str, language: Language) -> Text {
  :clear(clear) = read_checked(phrase, today).outcome else return "held"
  restate(clear.schedule, language)
}

test "the spec's example is restated plainly" {
  phrase = "weekdays 9 to 5, closed for lunch, except the first Monday"
  expect said(phrase, :en)
    == "Open Monday to Friday from 9 am to 5 pm. "
      + "Closed Monday to Friday from noon to 1 pm. Closed the first Monday of each month."
  expect said(phrase, :fr)
    == "Ouvert du lundi au vendredi de 9 h à 17 h. "
      + "Fermé du lundi au vendredi de midi à 13 h. Fermé le premier lundi de chaque mois."
}

test "nights, dates and lists are restated plainly" {
  phrase = "lun, mer, jeu 8h30-12h et 22h-2h; 1er juillet 24 h; fermé du 24 déc au 2 janv"
  expect said(phrase, :en)
    == "Open Monday, Wednesday and Thursday from 8:30 am to noon and "
      + "from 10 pm to 2 am the next day. Open on July 1, 2027 around the clock instead of the "
      + "usual hours. Closed from December 24, 2027 through January 2, 2028."
  expect said(phrase, :fr)
    == "Ouvert le lundi, le mercredi et le jeudi de 8 h 30 à midi et "
      + "de 22 h à 2 h du matin le lendemain. Ouvert le 1er juillet 2027 24 heures sur 24 au lieu "
      + "des heures habituelles. Fermé du 24 décembre 2027 au 2 janvier 2028."
  expect said("permanently closed", :fr) == "Fermé."
}

test "a closure's hours come before a list of days, so that they're plainly for them all" {
  phrase = "Mon, Wed and Fri 9-5, closed for lunch"
  expect said(phrase, :en).ends_with("Closed from noon to 1 pm on Monday, Wednesday and Friday.")
  expect said(phrase, :fr).ends_with("Fermé de midi à 13 h le lundi, le mercredi et le vendredi.")

  pair = "daily 9-5, closed 1-5 on Sunday and Wednesday"
  expect said(pair, :en).ends_with("Closed from 1 pm to 5 pm on Wednesday and Sunday.")
  expect said(pair, :fr).ends_with("Fermé de 13 h à 17 h le mercredi et le dimanche.")
}

test "holidays are restated plainly" {
  open = "Mon-Fri 9-5; stat holidays 10-2, closed 12-1"
  expect said(open, :en).contains("Open on holidays from 10 am to 2 pm instead of the usual hours.")
  expect said(open, :fr).ends_with("Fermé les jours fériés de midi à 13 h.")
  expect said("24/7 except holidays", :en) == "Open every day around the clock. Closed on holidays."
}

// A restatement has to mean the same years later. So it assumes nothing, but like any phrase, it
// lists `holiday_any_weekday` if it has holiday hours and a weekday that has none.
fn expect_reads_back(schedule: Schedule) {
  days = schedule.openings.map(opening => opening.days)
  has_closed_weekday = weekdays_between(1, 7).any(day => days.all(it => not it.weekdays().has(day)))
  assumptions: List<Assumption> = if days.has(:holidays) and has_closed_weekday {
    [:holiday_any_weekday]
  } else {
    []
  }

  for language in Language.all {
    phrase = restate(schedule, language)
    expect phrase.size <= max_phrase_bytes
    expect parse(phrase, Date { year: 2040, month: 7, day: 1 }).outcome
      == :clear(Clear { schedule, assumptions })
  }
}

test "long hours that aren't slips are clear, and read back" {
  (phrase, start, end) = each(
    ("Fri 8pm-8am", 20 * 60, 32 * 60),
    ("Fri 6pm-8am the next day", 18 * 60, 32 * 60),
    ("ven 18h-8h le lendemain", 18 * 60, 32 * 60),
    ("Fri 9pm-12am", 21 * 60, 24 * 60),
    ("Mon 21:00-12am", 21 * 60, 24 * 60),
    ("Mon 12am-8am", 0, 8 * 60),
    ("Mon 12am-12am", 0, 24 * 60),
    ("Mon 9am-midnight", 9 * 60, 24 * 60),
    ("lun 8h-24h", 8 * 60, 24 * 60),
    ("lun 0h30-17h", 30, 17 * 60),
    ("lun de 9 h à 0 h du matin le lendemain", 9 * 60, 24 * 60),
    ("Mon 09:00-12:30am the next day", 9 * 60, 24 * 60 + 30),
  )
  :clear(clear) = read_checked(phrase, today).outcome else panic("it was held")
  expect clear.schedule.openings.map(opening => opening.hours) == [Hours { start, end }]
  expect_reads_back(clear.schedule)
}

test "every range of half hours, and every set of weekdays, reads back" {
  for start in 0..48 {
    for length in 1..=48 {
      hours = Hours { start: start * 30, end: (start + length) * 30 }
      set = (start * 48 + length) % 127 + 1
      var weekdays = List<Weekday>()
      for day in 1..=7 {
        if (set >> (day - 1)) % 2 == 1 { weekdays.push(day) }
      }

      days = Days.weekly(weekdays)
      closures: List<Closure> = if hours == whole_day { [] } else { [Closure { days, hours }] }
      expect_reads_back(Schedule { openings: [Opening { days, hours }], closures })
    }
  }
}

test "the wordiest schedule that's allowed can be uploaded again" {
  hours = Hours { start: 5 * 60 + 59, end: 29 * 60 + 58 }
  is_all_weekly = each(false, true)
  closures = List.filled_by(max_rules - 1, i => {
    first = Date { year: 2030 + i, month: 9, day: 30 }
    dates = Days.dated(first, Date { ..first, year: first.year + 1 })
    Closure {
      days: if i % 2 == 0 or is_all_weekly { :weekly([1, 2, 4, 5, 7]) } else { dates },
      hours: Hours { ..hours, start: hours.start - i, end: hours.end - i },
    }
  })

  expect_reads_back(Schedule { openings: [Opening { days: :weekly([1]), hours }], closures })
}

test "a schedule that doesn't read back is held" {
  // The parser never gives weekdays out of order, or closures with no openings.
  schedule = each(
    Schedule { openings: [Opening { days: :weekly([2, 1]), hours: whole_day }] },
    Schedule { closures: [Closure { days: :monthly(:first, 1) }] },
  )
  reading = Reading { language: :fr, outcome: :clear(Clear { schedule, assumptions: [] }) }
  expect held_unless_it_reads_back(reading, today).outcome
    is :held(Hold { problem: :cannot_restate, .. })
}

const day_parts: List<Text> = [
  "Mon",
  "Tue-Thu",
  "Fri to Mon",
  "weekdays",
  "weekends",
  "daily",
  "Wed and Sat",
  "Sundays",
  "the first Monday",
  "2nd and last Friday",
  "Dec 24",
  "Dec 24 and 26",
  "24-26 Dec",
  "2027-03-01",
  "Dec 31 to Jan 2",
  "Sundays and Dec 25",
  "March 1, 2027",
  "Feb 29, 2028",
  "holidays",
  "weekends and stat holidays",
]

const hour_parts: List<Text> = [
  "9-5",
  "9-12, 1-5",
  "8:15am-12:45pm",
  "6pm-9pm",
  "10pm-2am",
  "24 hours",
  "12-1",
  "2am-3am",
  "8am to 8am next day",
  "18:00-24:00",
  "0:30-0:10",
  "0:30-0:10 the next day",
  "midnight to 6am",
  "11pm-1am and 3-4",
]

// D stands for days, and H for hours.
const clause_shapes: List<Text> = [
  "D H", "D H", "D H", "H D", "closed D", "closed D H", "D closed", "closed H", "closed for lunch",
  "except D", "except open D H", "D except D H", "except H", "D", "H", "closed", "24/7",
]

const french_day_parts: List<Text> = [
  "lun",
  "mar-jeu",
  "du ven. au lun.",
  "en semaine",
  "la fin de semaine",
  "7j/7",
  "le mercredi et le samedi",
  "les dimanches",
  "le premier lundi",
  "2e et dernier vendredi",
  "le 24 déc.",
  "les 24 et 26 décembre",
  "du 24 au 26 déc",
  "2027-03-01",
  "du 31 déc au 2 janv",
  "le dimanche et le 25 déc",
  "1er mars 2027",
  "29 février 2028",
  "les jours fériés",
  "samedi, dimanche et fériés",
]

const french_hour_parts: List<Text> = [
  "de 9 à 5",
  "9h-12h, 13h-17h",
  "de 8 h 15 à 12 h 45",
  "18h-21h",
  "22h-2h",
  "24 h sur 24",
  "de midi à 13 h",
  "de 2 h à 3 h du matin",
  "de 8 h à 8 h le lendemain",
  "de 18 h à 24 h",
  "0h30-0h10",
  "0h30-0h10 le lendemain",
  "entre minuit et 6 h",
  "23h-1h et 15h-16h",
]

const french_clause_shapes: List<Text> = [
  "D H",
  "D H",
  "D H",
  "H D",
  "fermé D",
  "fermé D H",
  "D fermé",
  "fermé H",
  "fermé pour le dîner",
  "sauf D",
  "sauf ouvert D H",
  "D sauf D H",
  "sauf H",
  "D",
  "H",
  "fermé",
  "en tout temps",
]

fn random_phrase(edit rng: random.Rng, language: Language) -> Text {
  (shapes, days, hours) = match language {
    :en => (clause_shapes[..], day_parts[..], hour_parts[..])
    :fr => (french_clause_shapes[..], french_day_parts[..], french_hour_parts[..])
  }

  var phrase = ""
  for at in 0..rng.below(5) + 1 {
    shape = if at == 0 { "D H" } else { pick(edit rng, shapes) }
    for word in shape.words() {
      part = if word == "D" {
        pick(edit rng, days)
      } else if word == "H" {
        pick(edit rng, hours)
      } else {
        copy word
      }

      phrase.add("{part} ")
    }

    phrase.add(pick(edit rng, [", ", ". ", "; ", language.choose("and ", "et "), ""]))
  }

  phrase
}

// A phrase that has this closure, before or after its other clauses.
fn random_phrase_with(edit rng: random.Rng, language: Language, closure: Str) -> Text {
  others = random_phrase(edit rng, language)
  if rng.below(2) == 0 { "{closure}; {others}" } else { "{others}; {closure}" }
}

fn pick(edit rng: random.Rng, choices: [Text]) -> Text { choices[rng.below(choices.size)] }

test "whatever a phrase is made of, it reads back if it's clear, and can be marked if it's held" {
  language = each(Language.all)
  var rng = random.new(1), clear_count = 0
  for _ in 0..10_000 {
    phrase = random_phrase(edit rng, language)
    match read_checked(phrase, today).outcome {
      :clear(clear) => {
        expect_reads_back(clear.schedule)
        clear_count += 1
      }
      :held(hold) =>
        expect with_marks(phrase, hold.marks).replace("[[", "").replace("]]", "") == phrase
    }
  }

  expect clear_count > 3_000
}

test "known words in any order are read or held, with marks inside the phrase" (
  seed: u32,
  language: Language,
) {
  words = match language {
    :en => english_lexicon.keys() + day_parts + hour_parts
    :fr => french_lexicon.keys() + french_day_parts + french_hour_parts
  }

  spellings = words + [language.choose("closed", "fermé"), "1", "24", "9999", ","]
  var rng = random.new(seed)
  phrase = List.filled_by(rng.below(8), _ => pick(edit rng, spellings)).join(" ")
  if read_checked(phrase, today).outcome is :held(hold) {
    expect hold.marks.all(mark => phrase.slice(mark.start, mark.end) is not none)
  }
}

test "any text at all is read or held" (phrase: Text, day: Date) { _ = read_checked(phrase, day) }

test "hours that start and end on any minute read back" (hours: Hours) {
  expect_reads_back(Schedule { openings: [Opening { days: :weekly([2]), hours }] })
}

test "one unknown word, anywhere in any phrase, holds it and is marked" {
  language = each(Language.all)
  var rng = random.new(3)
  for _ in 0..5_000 {
    var words = random_phrase(edit rng, language).words().map(word => copy word)
    stranger =
      pick(edit rng, ["maybe", "not", "pas", "été", "férié", "*", "?", "🙂", "\u{200b}", "12345"])
    words.insert(rng.below(words.size + 1), stranger)
    phrase = words.join(" ")
    expect read_checked(phrase, today).outcome is :held(hold)
      and hold.problem is :unknown_words
      and with_marks(phrase, hold.marks).contains("[[{stranger}]]")
  }
}

fn list_of(dates: [Date]) -> Holidays { Set.of(dates.map(date => Int(date.day_number()))) }

// The proofs start from a schedule, so this follows a closure there from the clerk's words.
test "a phrase that closes a date is never read as open on it" (seed: u32) {
  var rng = random.new(seed)
  date = today.plus_days(rng.below(365)) else panic("that's within a year")
  closure = "closed {Language.en.month_name(date.month)} {date.day}"
  phrase = random_phrase_with(edit rng, :en, closure)
  if read_checked(phrase, today).outcome is :clear(clear) {
    window = Window { first: date.day_number(), last: date.day_number() }
    holidays = list_of([date].first_items(rng.below(2)))
    expect open_minutes(clear.schedule, holidays, window).periods.is_empty()
  }
}

test "a phrase that closes a range of dates, or hours past midnight, is never read as open then" {
  set_time_limit(120s)
  language = each(Language.all)
  var writer = Writer { rng: random.new(4), is_french: language is :fr, is_careful: true }
  var nights_in_ranges = 0
  for _ in 0..7_000 {
    rule = draw_dated_closure(edit writer.rng, today)
    :dates(first, last) = rule.when else panic("it's dated")
    closure = writer.clause(rule).text
    phrase = random_phrase_with(edit writer.rng, language, closure)
    :clear(clear) = read_checked(phrase, today).outcome else continue
    open = open_times(clear.schedule, draw_holidays(edit writer.rng, first), first)
    closed = rule.closed_times()[0]
    for day in 0..first.through(last).size {
      clash = open.first_where(
        it => it.start < day * 1440 + closed.end and day * 1440 + closed.start < it.end
      )
      expect (phrase, clash is none) == (phrase, true)
    }

    if first != last and closed.end > 1440 { nights_in_ranges += 1 }
  }

  expect nights_in_ranges > 100
}

test "a phrase that closes on holidays is never read as open on a listed date that it doesn't name" {
  language = each(Language.all)
  var writer = Writer { rng: random.new(11), is_french: language is :fr, is_careful: true }
  var clear_count = 0
  for _ in 0..3_000 {
    // The other clauses give hours for no date from April to November.
    date = later(today, 90 + writer.rng.below(200))
    closure = writer.clause(Rule { opens: false, when: :holidays, times: [] }).text
    phrase = random_phrase_with(edit writer.rng, language, closure)
    :clear(clear) = read_checked(phrase, today).outcome else continue
    open = open_times(clear.schedule, [date], date)
    expect (phrase, open.all(times => times.start >= 1440)) == (phrase, true)
    clear_count += 1
  }

  expect clear_count > 500
}

// In minutes from the start of `first`.
fn open_times(schedule: Schedule, holidays: [Date], first: Date) -> List<Times> {
  window = Window { first: first.day_number(), last: first.day_number() + days_modeled - 1 }
  zero = window.period().start
  open_minutes(schedule, list_of(holidays), window).periods
    .map(it => Times { start: it.start - zero, end: it.end - zero })
}

fn expect_means(phrase: Str, schedule: Schedule, plan: Plan) {
  (found, meant) = (open_times(schedule, plan.holidays, plan.today), plan.open_times())
  if found != meant { Log.line("{phrase} was read as {restate(schedule, :en)}") }
  expect found == meant
  expect_reads_back(schedule)
}

test "a careful phrase, in either language, has the minutes that its writer meant and reads back" {
  set_time_limit(120s)
  var writer = Writer { rng: random.new(1), is_french: each(false, true), is_careful: true }
  for _ in 0..3_000 {
    plan = draw_plan(edit writer.rng)
    phrase = writer.plan(plan)
    match read_checked(phrase, plan.today).outcome {
      :clear(clear) => expect_means(phrase, clear.schedule, plan)
      :held(hold) =>
        expect (phrase, hold.problem, plan.contradicts_itself()) == (phrase, :conflict, true)
    }
  }
}

test "a hasty phrase, in either language, is held or else has the minutes that its writer meant" {
  set_time_limit(120s)
  var writer = Writer { rng: random.new(2), is_french: each(false, true), is_careful: false }

  // Plans with holidays have more clauses to run together, so they're counted apart.
  var drawn = [0, 0], clear_count = [0, 0]
  while drawn[0] < 10_000 {
    plan = draw_plan(edit writer.rng)
    phrase = writer.plan(plan)
    kind = if plan.rules.any(rule => rule.when is :holidays) { 1 } else { 0 }
    drawn[kind] += 1
    if read_checked(phrase, plan.today).outcome is :clear(clear) {
      expect_means(phrase, clear.schedule, plan)
      clear_count[kind] += 1
    }
  }

  expect clear_count[0] > 6_500 and clear_count[1] > 3_000
}

// Some days that include at least one of these weekdays.
fn draw_days_among(edit rng: random.Rng, weekdays: [Int]) -> When {
  weekday = weekdays[rng.below(weekdays.size)]
  date = later(today, 7 * rng.below(4) + 7 + weekday - today.weekday())
  match rng.below(5) {
    0 => :weekdays([weekday])
    1 => :monthly(nth: rng.below(6) + 1, weekday: weekday)
    2 => :dates(date, date)
    3 => :holidays
    else => :dates(date, later(date, 1 + rng.below(9)))
  }
}

// Three hours from `hour` on some weekdays, with a break or perhaps an exception of their own.
fn write_part(edit writer: Writer, weekdays: [Int], hour: Int, has_break: Bool) -> Text {
  times: List<Times> = [Times { start: hour * 60, end: (hour + 3) * 60 }]
  opening = writer.clause(Rule { opens: true, when: :weekdays(copy weekdays), times }).text
  if has_break {
    start = hour * 60 + 30 * (1 + writer.rng.below(4))
    pause = writer.times(Times { start, end: start + 30 })
    return writer.say("$1, closed $2|$1 (break $2)", "$1, fermé $2|$1 (pause $2)", opening, pause)
  }

  days = writer.when(draw_days_among(edit writer.rng, weekdays))
  writer.say("$1|$1 except $2|$1 (closed $2)", "$1|$1 sauf $2|$1 (fermé $2)", opening, days)
}

fn open_minutes_of(phrase: Str) -> Minutes? {
  :clear(clear) = read_checked(phrase, today).outcome else return none
  window = Window { first: today.day_number(), last: today.day_number() + days_modeled }

  // One on each day of the week.
  open_minutes(clear.schedule, list_of(List.filled_by(7, at => later(today, 6 * at))), window)
}

test "a clause's own exception or break takes nothing from another clause, or the phrase is held" {
  set_time_limit(120s)
  var writer = Writer { rng: random.new(5), is_french: each(false, true), is_careful: true }
  var clear_count = 0
  for _ in 0..2_000 {
    var week: List<Int> = [1, 2, 3, 4, 5, 6, 7]
    writer.rng.shuffle(edit week)
    (size, has_break) = (1 + writer.rng.below(6), writer.rng.below(3) == 0)

    // The second has other days, or else later hours.
    first = write_part(edit writer, week[..size], 13, has_break)
    second = if writer.rng.below(2) == 0 {
      write_part(edit writer, week[size..], 13, has_break)
    } else {
      write_part(edit writer, week[writer.rng.below(size)..], 18, has_break)
    }

    phrase = "{first}; {second}"
    (some(one), some(other)) = (open_minutes_of(first), open_minutes_of(second)) else continue
    both = open_minutes_of(phrase) else continue
    meant = Minutes.union(one.periods + other.periods)
    if both != meant { Log.line("{phrase} was read as {said(phrase, :en)}") }
    expect both == meant
    clear_count += 1
  }

  expect clear_count > 1_000
}

// A clause about one to three days of any kind, and the same with a sentence for each day.
data ListClause { days: List<When>, text: Text, sentences: Text }

// In a form, $1 stands for the days.
fn write_list(edit writer: Writer, english: Str, french: Str) -> ListClause {
  form = writer.say(english, french, "$1")
  var days = List<When>(), list = "", sentences = ""
  for _ in 0..=writer.rng.below(3) {
    when = draw_days_among(edit writer.rng, [1, 2, 3, 4, 5, 6, 7])
    if days.last() is some(before) {
      if would_be_one_date(before, when) { continue }
      list.add(writer.say(", |/| and ", ", |/| et "))
    }

    words = writer.when(when)
    list.add(words)
    sentences.add("{form.replace("$1", words)}; ")
    days.push(when)
  }

  ListClause { days, text: form.replace("$1", list), sentences }
}

// The first ends with its days, and the second starts with its own.
fn write_two_lists(edit writer: Writer) -> (ListClause, ListClause) {
  if writer.rng.below(8) == 0 {
    open = write_list(edit writer, "open $1", "ouvert $1")
    return (open, write_list(edit writer, "$1 closed", "$1 fermé"))
  }

  closed = write_list(edit writer, "closed $1", "fermé $1")
  next = write_list(
    edit writer,
    "$1 9am-1pm|$1, 9am-1pm|$1 open 9am-1pm|$1 closed",
    "$1 9h-13h|$1, 9h-13h|$1 ouvert 9h-13h|$1 fermé",
  )
  (closed, next)
}

test "two lists of days that meet are read as a sentence for each day would be, or are held" {
  set_time_limit(120s)
  var writer = Writer { rng: random.new(6), is_french: each(false, true), is_careful: true }
  var clear_count = 0
  for _ in 0..16_000 {
    usual = writer.say("|daily 8am-6pm; ", "|7j/7 8h-18h; ")
    (first, second) = write_two_lists(edit writer)

    // In "closed Fri; Fri, Sat 9-1" the closure wins, but a sentence that opens just Friday is
    // held.
    if first.days.any(when => when is :weekdays(_) and second.days.has(when)) { continue }
    joins = if would_be_one_date(first.days[first.days.size - 1], second.days[0]) {
      "$1\n$2|($1) $2"
    } else {
      "$1\n$2|($1) $2|$1, $2|$1. $2|$1 $2"
    }

    phrase = usual + writer.say(joins, joins, first.text, second.text)
    found = open_minutes_of(phrase) else continue
    meant = open_minutes_of(usual + first.sentences + second.sentences)
    if meant != found { Log.line("{phrase} was read as {said(phrase, :en)}") }
    expect meant == found
    clear_count += 1
  }

  expect clear_count > 1_000
}

test "an exception with days and hours is held, unless it says whether they're open or closed" {
  var writer = Writer { rng: random.new(7), is_french: each(false, true), is_careful: true }
  for _ in 0..500 {
    days = writer.when(draw_days_among(edit writer.rng, [1, 2, 3, 4, 5, 6, 7]))
    hours = writer.times(Times { start: 9 * 60, end: (10 + writer.rng.below(12)) * 60 })
    order = "$1 $2|$1: $2|$2 $1"
    (usual, both) = (writer.say("24/7", "en tout temps"), writer.say(order, order, days, hours))
    phrase = writer.say("$1 except $2", "$1 sauf $2", usual, both)
    expect "{phrase}: {said(phrase, :en)}" == "{phrase}: held"

    word = writer.say("open|closed", "ouvert|fermé")
    expect said(writer.say("$1 except $2", "$1 sauf $2", usual, "{word} {both}"), :en)
      == said("{usual}; {word} {both}", :en)
  }
}

// Two dates that share the second one's month, as in "24 and 25 Dec", and then each with its own.
fn write_two_dates(edit writer: Writer) -> (Text, Text) {
  first = later(today, writer.rng.below(35))
  second = later(first, 1 + writer.rng.below(4))
  joined = writer.say("$1 and $2|$1, $2", "$1 et $2|$1, $2", "{first.day}", "{second.day}")
  ("{joined} {writer.month(second)}", "{first} & {second}")
}

test "days that share a month are read as whole dates would be, or are held, whatever is before" {
  var writer = Writer { rng: random.new(8), is_french: each(false, true), is_careful: true }
  var clear_count = 0
  for _ in 0..3_000 {
    before = if writer.rng.below(2) == 0 {
      writer.say("daily $1", "7j/7 $1", writer.times(Times { start: 8 * 60, end: 18 * 60 }))
    } else {
      writer.say("24/7; closed $1", "24/7; fermé $1", writer.when(:dates(today, today)))
    }

    (dates, whole_dates) = write_two_dates(edit writer)
    after = writer.say("closed|9-12", "fermé|9-12")
    phrase = writer.say("$1 $2|$1, $2", "$1 $2|$1, $2", before, "{dates} {after}")

    // NOTES.md takes "18 h 30, 2 février" for half past six.
    if dates.starts_with("30") and not dates.contains("31") and not phrase.contains(", 30") {
      continue
    }

    found = open_minutes_of(phrase) else continue
    meant = open_minutes_of("{before}; {whole_dates} {after}")
    if meant != found { Log.line("{phrase} was read as {said(phrase, :en)}") }
    expect meant == found
    clear_count += 1
  }

  expect clear_count > 1_000
}

// A schedule has no way to say it, so any reading would be wrong.
test "hours for a season are held, whatever clause comes next" {
  var writer = Writer { rng: random.new(9), is_french: each(false, true), is_careful: false }
  for _ in 0..3_000 {
    plan = draw_plan(edit writer.rng)
    first = later(plan.today, writer.rng.below(300))
    season = writer.when(:dates(first, later(first, 30 + writer.rng.below(200))))
    hours = writer.say("Sat 9am-1pm $1|Sat 9am-1pm ($1)", "sam 9h-13h $1|sam 9h-13h ($1)", season)
    phrase = writer.say("$1, $2|$1\n$2|$1 $2", "$1, $2|$1\n$2|$1 $2", hours, writer.plan(plan))
    is_held = read_checked(phrase, plan.today).outcome is :held(_)
    if not is_held { Log.line("{phrase} wasn't held") }
    expect is_held
  }
}

// A weekday, a range of them, a day of the month, a date or a range of dates.
fn write_days_from(edit writer: Writer, weekday: Int) -> Text {
  if writer.rng.below(5) == 0 { return writer.when(:weekdays([weekday, weekday + 1])) }
  writer.when(draw_days_among(edit writer.rng, [weekday]))
}

// Two or three of those, or two dates that share a month, and then each one by itself.
fn write_several_days(edit writer: Writer) -> (Text, List<Text>) {
  if writer.rng.below(5) == 0 {
    (dates, whole_dates) = write_two_dates(edit writer)
    return (dates, whole_dates.split('&').map(date => copy date.trim()))
  }

  var weekdays: List<Int> = [2, 4, 6]
  writer.rng.shuffle(edit weekdays)
  parts = weekdays[..2 + writer.rng.below(2)].map(day => write_days_from(edit writer, day))
  (parts.join(writer.say(" and | & ", " et ")), parts)
}

// The clerk may mean all of the first day, so any reading could send someone to a locked door.
test "closed hours are held after several days, and read after one day or before them all" {
  set_time_limit(120s)
  var writer = Writer { rng: random.new(10), is_french: each(false, true), is_careful: true }
  var clear_count = 0
  for _ in 0..2_000 {
    (list, parts) = write_several_days(edit writer)
    hours = writer.say("1pm-3pm|from 1 to 3|for lunch", "13h-15h|de 13 h à 15 h|pour le dîner")
    closed = writer.say("24/7; closed|24/7 except closed:", "en tout temps; fermé")
    phrase = "{closed} {list} {hours}"
    expect "{phrase}: {said(phrase, :en)}" == "{phrase}: held"

    sentences = parts.map(part => "{part} {hours}").join(writer.say("; closed ", "; fermé "))
    meant = open_minutes_of("{closed} {sentences}")
    expect (sentences, meant is none) == (sentences, false)
    found = open_minutes_of("{closed} {hours} {list}") else continue
    expect (list, found == meant) == (list, true)
    clear_count += 1
  }

  expect clear_count > 1_500
}

const all_week: List<Int> = [1, 2, 3, 4, 5, 6, 7]

// The usual hours are from 8 am to 6 pm. Returns their words too.
fn plan_with_usual_hours(edit writer: Writer, weekdays: [Int], rules: [Rule]) -> (Plan, Text) {
  times: List<Times> = [Times { start: 8 * 60, end: 18 * 60 }]
  usual = Rule { opens: true, when: :weekdays(copy weekdays), times }
  plan = Plan { today, holidays: draw_holidays(edit writer.rng, today), rules: [usual] + rules }
  (plan, writer.clause(usual).text)
}

fn draw_afternoon(edit rng: random.Rng) -> Times {
  start = 13 + rng.below(3)
  Times { start: start * 60, end: (start + 1 + rng.below(3)) * 60 }
}

fn expect_held_or_means(phrase: Str, plan: Plan) {
  if read_checked(phrase, today).outcome is :clear(clear) {
    expect_means(phrase, clear.schedule, plan)
  }
}

// A lunch, some whole days or some days' hours, and the ways in which a clerk may go on from it to
// another closure. README.md gives the ways that start opening hours.
fn write_first_closure(edit writer: Writer) -> (Rule, Text, Text) {
  joins = "$1 & $2|$1/$2|$1 ($2)"
  (when, times) = (draw_days_among(edit writer.rng, all_week), draw_afternoon(edit writer.rng))
  (days, hours) = (writer.when(when), writer.times(times))
  match writer.rng.below(4) {
    0 => (
      Rule { opens: false, when: :weekdays(all_week), times: [Times { start: 720, end: 780 }] },
      writer.say("closed for lunch", "fermé le midi"),
      joins,
    )
    1 => (
      Rule { opens: false, when, times: [] },
      writer.say("closed $1|except $1", "fermé $1|sauf $1", days),
      "{joins}|$1, $2|$1\n$2",
    )
    else => (
      Rule { opens: false, when, times: [times] },
      writer.say(
        "closed $1 $2|closed $2 $1|$1: closed $2",
        "fermé $1 $2|fermé $2 $1|$1 : fermé $2",
        days,
        hours,
      ),
      "{joins}|$1, $2|$1\n$2|$1; $2",
    )
  }
}

test "a second closure that doesn't repeat 'closed' still closes its hours, or the phrase is held" {
  set_time_limit(120s)
  var writer = Writer { rng: random.new(12), is_french: each(false, true), is_careful: true }
  for _ in 0..2_000 {
    (first, first_words, joins) = write_first_closure(edit writer)
    (when, times) = (draw_days_among(edit writer.rng, all_week), draw_afternoon(edit writer.rng))
    if would_be_one_date(first.when, when) { continue }
    second = Rule { opens: false, when, times: [times] }
    (plan, usual) = plan_with_usual_hours(edit writer, all_week, [first, second])
    words = writer.say("$1 $2|$2 $1", "$1 $2|$2 $1", writer.when(when), writer.times(times))
    expect_held_or_means("{usual}, {writer.say(joins, joins, first_words, words)}", plan)
  }
}

test "a closure that names its dates and their weekday closes just those dates, or is held" {
  set_time_limit(120s)
  var writer = Writer { rng: random.new(13), is_french: each(false, true), is_careful: true }
  for _ in 0..1_000 {
    first = later(today, writer.rng.below(21))
    dates = List.filled_by(1 + writer.rng.below(3), week => later(first, 7 * week))
    times = draw_afternoon(edit writer.rng)
    rules = dates.map(date => Rule { opens: false, when: :dates(date, date), times: [times] })
    (plan, usual) = plan_with_usual_hours(edit writer, all_week, rules)
    (weekday, hours) = (writer.when(:weekdays([first.weekday()])), writer.times(times))
    list = rules.map(rule => writer.when(rule.when)).join(" & ")
    closure = if writer.rng.below(3) == 0 {
      writer.say("closed $1 $2|closed $1/$2", "fermé $1 $2|fermé $1/$2", weekday, list)
    } else {
      writer.say(
        "closed $1 $2|closed $1, $2|closed $1 ($2)|$1: closed $2",
        "fermé $1 $2|fermé $1, $2|fermé $1 ($2)|$1 : fermé $2",
        writer.when(:dates(first, dates[dates.size - 1])),
        weekday,
      )
    }

    expect_held_or_means("{usual}, {closure} {hours}", plan)
  }
}

fn draw_usual_weekdays(edit rng: random.Rng) -> List<Int> {
  var week = copy all_week
  rng.shuffle(edit week)
  week[..1 + rng.below(7)].sorted()
}

test "a closed date's weekdays in brackets change no other date, whatever the usual hours are" {
  var writer = Writer { rng: random.new(14), is_french: each(false, true), is_careful: false }
  for _ in 0..1_000 {
    first = later(today, writer.rng.below(35))
    last = later(first, writer.rng.below(3))
    rule = Rule {
      opens: false,
      when: :dates(first, last),
      times: [draw_afternoon(edit writer.rng)],
    }

    (plan, usual) = plan_with_usual_hours(edit writer, draw_usual_weekdays(edit writer.rng), [rule])
    closure = writer.say(
      "closed $1|except $1|$1 closed|closed $1,",
      "fermé $1|sauf $1|$1 fermé|fermé $1,",
      writer.when(rule.when),
    )

    weekdays = writer.when(:weekdays(first.through(last).map(date => Int(date.weekday()))))
    forms = "($1) $2|($1), $2|($1 $2)|($1: $2)"
    rest = writer.say(forms, forms, weekdays, writer.times(rule.times[0]))
    expect_held_or_means("{usual}, {closure} {rest}", plan)
  }
}

test "a list of closed days that names their month once closes them all, or is held" {
  var writer = Writer { rng: random.new(15), is_french: each(false, true), is_careful: true }
  for _ in 0..1_000 {
    var rules = List<Rule>(), items = List<Text>()
    for at in 0..2 + writer.rng.below(2) {
      first = later(today, writer.rng.below(20))
      last = later(first, writer.rng.below(5))
      rules.push(Rule { opens: false, when: :dates(first, last), times: [] })
      items.push(
        if at == 0 or first == last {
          writer.when(:dates(first, last))
        } else {
          writer.say(
            "$1-$2|$1 to $2|from $1 to $2",
            "$1-$2|du $1 au $2",
            "{first.day}",
            "{last.day}",
          )
        }
      )
    }

    when = draw_days_among(edit writer.rng, all_week)
    rules.push(Rule { opens: false, when, times: [] })
    (plan, usual) = plan_with_usual_hours(edit writer, draw_usual_weekdays(edit writer.rng), rules)
    var phrase =
      writer.say("$1, closed $2|$1 except $2", "$1, fermé $2|$1 sauf $2", usual, items[0])
    for item in items[1..] + [writer.when(when)] {
      phrase.add(writer.say(", |/|\n| and ", ", |/|\n| et ") + item)
    }

    expect_held_or_means(phrase, plan)
  }
}

test "an exception to closed dates or holidays opens only some of those, or is held" {
  var writer = Writer { rng: random.new(16), is_french: each(false, true), is_careful: true }
  for _ in 0..1_000 {
    var (plan, usual) = plan_with_usual_hours(edit writer, draw_usual_weekdays(edit writer.rng), [])
    first = later(today, writer.rng.below(14))
    closed: When = if writer.rng.below(3) == 0 {
      :holidays
    } else {
      :dates(first, later(first, 20))
    }

    open = draw_days_among(edit writer.rng, all_week)
    times = draw_afternoon(edit writer.rng)

    // A date that's named is open, whether or not it's among the closed ones.
    for date in today.through(later(today, days_modeled)) {
      is_holiday = plan.holidays.has(date)
      (is_closed, is_named) = (closed.has(date, is_holiday), open.has(date, is_holiday))
      if is_named and (is_closed or open is :dates(_, _)) {
        plan.rules.push(Rule { opens: true, when: :dates(date, date), times: [times] })
      } else if is_closed {
        plan.rules.push(Rule { opens: false, when: :dates(date, date), times: [] })
      }
    }

    closure =
      writer.clause(Rule { opens: false, when: closed, times: [] }, follows_hours: true).text
    exception = writer.say(
      "except open $1 $2|except $1 open $2|except open $2 $1",
      "sauf ouvert $1 $2|sauf $1 ouvert $2|sauf ouvert $2 $1",
      writer.when(open),
      writer.times(times),
    )

    joins = "$1 $2|$1, $2|$1 ($2)|$1; $2"
    expect_held_or_means("{usual}, {writer.say(joins, joins, closure, exception)}", plan)
  }
}
