import random
import /src/calendar { open_minutes, Window }
import /src/schedule { Closure, Days, Hours, Opening, Weekday, whole_day }
import ./assemble { max_rules }
import ./explain { with_marks }
import ./parse { Clear }
import ./plans { days_modeled, draw_plan, Plan, Times }
import ./vocabulary { english_lexicon }
import ./writer { Writer }

const today = Date { year: 2027, month: 1, day: 6 }

fn said(phrase: Str, language: Language) -> Text {
  :clear(clear) = read_phrase(phrase, today).outcome else return "held"
  restate(clear.schedule, language)
}

test "the spec's example is restated plainly" {
  phrase = "weekdays 9 to 5, closed for lunch, except the first Monday"
  expect said(phrase, :en)
    == "Open Monday to Friday from 9 am to 5 pm. "
      + "Closed Monday to Friday from noon to 1 pm. Closed the first Monday of each month."
  expect said(phrase, :fr)
    == "Ouvert du lundi au vendredi de 9 h à 17 h. "
      + "Fermé du lundi au vendredi de midi à 13 h. Fermé le premier lundi de chaque mois."
}

test "nights, dates and lists are restated plainly" {
  phrase = "lun, mer, jeu 8h30-12h et 22h-2h; 1er juillet 24 h; fermé du 24 déc au 2 janv"
  expect said(phrase, :en)
    == "Open Monday, Wednesday and Thursday from 8:30 am to noon and "
      + "from 10 pm to 2 am the next day. Open on July 1, 2027 around the clock instead of the "
      + "usual hours. Closed from December 24, 2027 through January 2, 2028."
  expect said(phrase, :fr)
    == "Ouvert le lundi, le mercredi et le jeudi de 8 h 30 à midi et "
      + "de 22 h à 2 h du matin le lendemain. Ouvert le 1er juillet 2027 24 heures sur 24 au lieu "
      + "des heures habituelles. Fermé du 24 décembre 2027 au 2 janvier 2028."
  expect said("permanently closed", :fr) == "Fermé."
}

// A restatement has to mean the same years later, with nothing assumed.
fn expect_reads_back(schedule: Schedule) {
  for language in Language.all {
    phrase = restate(schedule, language)
    expect phrase.size <= max_phrase_bytes
    expect parse(phrase, Date { year: 2040, month: 7, day: 1 }).outcome
      == :clear(Clear { schedule, assumptions: [] })
  }
}

test "every range of half hours, and every set of weekdays, reads back" {
  for start in 0..48 {
    for length in 1..=48 {
      hours = Hours { start: start * 30, end: (start + length) * 30 }
      set = (start * 48 + length) % 127 + 1
      var weekdays = List<Weekday>()
      for day in 1..=7 {
        if (set >> (day - 1)) % 2 == 1 { weekdays.push(day) }
      }

      days = Days.weekly(weekdays)
      closures: List<Closure> = if hours == whole_day { [] } else { [Closure { days, hours }] }
      expect_reads_back(Schedule { openings: [Opening { days, hours }], closures })
    }
  }
}

test "the wordiest schedule that's allowed can be uploaded again" {
  hours = Hours { start: 5 * 60 + 59, end: 29 * 60 + 58 }
  closures = List.filled_by(max_rules - 1, i => {
    first = Date { year: 2030 + i, month: 9, day: 30 }
    dates = Days.dated(first, Date { ..first, year: first.year + 1 })
    Closure {
      days: if i % 2 == 0 { :weekly([1, 2, 4, 5, 7]) } else { dates },
      hours: Hours { ..hours, start: hours.start - i, end: hours.end - i },
    }
  })

  expect_reads_back(Schedule { openings: [Opening { days: :weekly([1]), hours }], closures })
}

const day_parts: List<Text> = [
  "Mon",
  "Tue-Thu",
  "Fri to Mon",
  "weekdays",
  "weekends",
  "daily",
  "Wed and Sat",
  "Sundays",
  "the first Monday",
  "2nd and last Friday",
  "Dec 24",
  "Dec 24 and 26",
  "24-26 Dec",
  "2027-03-01",
  "Dec 31 to Jan 2",
  "Sundays and Dec 25",
  "March 1, 2027",
  "Feb 29, 2028",
]

const hour_parts: List<Text> = [
  "9-5",
  "9-12, 1-5",
  "8:15am-12:45pm",
  "6pm-9pm",
  "10pm-2am",
  "24 hours",
  "12-1",
  "2am-3am",
  "8am to 8am next day",
  "18:00-24:00",
  "0:30-0:10",
  "midnight to 6am",
  "11pm-1am and 3-4",
]

// D stands for days, and H for hours.
const clause_shapes: List<Text> = [
  "D H", "D H", "D H", "H D", "closed D", "closed D H", "D closed", "closed H", "closed for lunch",
  "except D", "except open D H", "D except D H", "except H", "D", "H", "closed", "24/7",
]

fn random_phrase(edit rng: random.Rng) -> Text {
  var phrase = ""
  for at in 0..rng.below(5) + 1 {
    shape = if at == 0 { "D H" } else { pick(edit rng, clause_shapes) }
    for word in shape.words() {
      part = if word == "D" {
        pick(edit rng, day_parts)
      } else if word == "H" {
        pick(edit rng, hour_parts)
      } else {
        copy word
      }

      phrase.add("{part} ")
    }

    phrase.add(pick(edit rng, [", ", ". ", "; ", "and ", ""]))
  }

  phrase
}

fn pick(edit rng: random.Rng, choices: [Text]) -> Text { choices[rng.below(choices.size)] }

test "whatever a phrase is made of, it reads back if it's clear, and can be marked if it's held" {
  var rng = random.new(1), clear_count = 0
  for _ in 0..10_000 {
    phrase = random_phrase(edit rng)
    match read_phrase(phrase, today).outcome {
      :clear(clear) => {
        expect_reads_back(clear.schedule)
        clear_count += 1
      }
      :held(hold) =>
        expect with_marks(phrase, hold.marks).replace("[[", "").replace("]]", "") == phrase
    }
  }

  expect clear_count > 3_000
}

test "known words in any order are read or held, with marks inside the phrase" (seed: u32) {
  spellings = english_lexicon.keys() + day_parts + hour_parts + ["closed", "1", "24", "9999", ","]
  var rng = random.new(seed)
  phrase = List.filled_by(rng.below(8), _ => pick(edit rng, spellings)).join(" ")
  if read_phrase(phrase, today).outcome is :held(hold) {
    expect hold.marks.all(mark => phrase.slice(mark.start, mark.end) is not none)
  }
}

test "any text at all is read or held" (phrase: Text, day: Date) { _ = read_phrase(phrase, day) }

test "hours that start and end on any minute read back" (hours: Hours) {
  expect_reads_back(Schedule { openings: [Opening { days: :weekly([2]), hours }] })
}

test "one unknown word, anywhere in any phrase, holds it and is marked" (seed: u32) {
  var rng = random.new(seed)
  var words = random_phrase(edit rng).words().map(word => copy word)
  stranger = pick(edit rng, ["maybe", "not", "fériés", "*", "?", "🙂", "\u{200b}", "12345"])
  words.insert(rng.below(words.size + 1), stranger)
  phrase = words.join(" ")
  expect read_phrase(phrase, today).outcome is :held(hold)
    and hold.problem is :unknown_words
    and with_marks(phrase, hold.marks).contains("[[{stranger}]]")
}

// The proofs start from a schedule, so this follows a closure there from the clerk's words.
test "a phrase that closes a date is never read as open on it" (seed: u32) {
  var rng = random.new(seed)
  date = today.plus_days(rng.below(365)) else panic("that's within a year")
  closure = "closed {Language.en.month_name(date.month)} {date.day}"
  others = random_phrase(edit rng)
  phrase = if rng.below(2) == 0 { "{closure}; {others}" } else { "{others}; {closure}" }
  if read_phrase(phrase, today).outcome is :clear(clear) {
    window = Window { first: date.day_number(), last: date.day_number() }
    expect open_minutes(clear.schedule, window).periods.is_empty()
  }
}

// In minutes from the start of `first`.
fn open_times(schedule: Schedule, first: Date) -> List<Times> {
  window = Window { first: first.day_number(), last: first.day_number() + days_modeled - 1 }
  zero = window.period().start
  open_minutes(schedule, window).periods
    .map(it => Times { start: it.start - zero, end: it.end - zero })
}

fn expect_means(phrase: Str, schedule: Schedule, plan: Plan) {
  expect (phrase, open_times(schedule, plan.today)) == (phrase, plan.open_times())
  expect_reads_back(schedule)
}

test "a careful phrase, in either language, has the minutes that its writer meant and reads back" {
  set_time_limit(120s)
  var writer = Writer { rng: random.new(1), is_french: each(false, true), is_careful: true }
  for _ in 0..3_000 {
    plan = draw_plan(edit writer.rng)
    phrase = writer.plan(plan)
    match read_phrase(phrase, plan.today).outcome {
      :clear(clear) => expect_means(phrase, clear.schedule, plan)
      :held(hold) =>
        expect (phrase, hold.problem, plan.contradicts_itself()) == (phrase, :conflict, true)
    }
  }
}

test "a hasty phrase, in either language, is held or else has the minutes that its writer meant" {
  set_time_limit(120s)
  var writer = Writer { rng: random.new(2), is_french: each(false, true), is_careful: false }
  var clear_count = 0
  for _ in 0..10_000 {
    plan = draw_plan(edit writer.rng)
    phrase = writer.plan(plan)
    if read_phrase(phrase, plan.today).outcome is :clear(clear) {
      expect_means(phrase, clear.schedule, plan)
      clear_count += 1
    }
  }

  expect clear_count > 6_500
}
