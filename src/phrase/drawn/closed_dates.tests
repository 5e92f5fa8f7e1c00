// The proofs start from a schedule, so these follow a closure there from the clerk's words.
import random
import /src/calendar { open_minutes, Window }
import /src/phrase/checks { read_checked, today }
import /src/phrase/vocabulary { Language }
import ./comparisons { list_of, open_times }
import ./jumbles { random_phrase_with }
import ./plans { draw_dated_closure, draw_holidays, later, Rule }
import ./writer { Writer }

test "a phrase that closes a date is never read as open on it" (seed: u32) {
  var rng = random.new(seed)
  date = today.plus_days(rng.below(365)) else panic("that's within a year")
  closure = "closed {Language.en.month_name(date.month)} {date.day}"
  phrase = random_phrase_with(edit rng, :en, closure)
  if read_checked(phrase, today).outcome is :clear(clear) {
    window = Window { first: date.day_number(), last: date.day_number() }
    holidays = list_of([date].first_items(rng.below(2)))
    expect open_minutes(clear.schedule, holidays, window).periods.is_empty()
  }
}

test "a phrase that closes a range of dates, or hours past midnight, is never read as open then" {
  set_time_limit(120s)
  language = each(Language.all)
  var writer = Writer { rng: random.new(4), is_french: language is :fr, is_careful: true }
  var nights_in_ranges = 0
  for _ in 0..7_000 {
    rule = draw_dated_closure(edit writer.rng, today)
    :dates(first, last) = rule.when else panic("it's dated")
    closure = writer.clause(rule).text
    phrase = random_phrase_with(edit writer.rng, language, closure)
    :clear(clear) = read_checked(phrase, today).outcome else continue
    open = open_times(clear.schedule, draw_holidays(edit writer.rng, first), first)
    closed = rule.closed_times()[0]
    for day in 0..first.through(last).size {
      clash = open.first_where(
        it => it.start < day * 1440 + closed.end and day * 1440 + closed.start < it.end
      )
      expect (phrase, clash is none) == (phrase, true)
    }

    if first != last and closed.end > 1440 { nights_in_ranges += 1 }
  }

  expect nights_in_ranges > 100
}

test "a phrase that closes on holidays is never read as open on a listed date that it doesn't name" {
  language = each(Language.all)
  var writer = Writer { rng: random.new(11), is_french: language is :fr, is_careful: true }
  var clear_count = 0
  for _ in 0..3_000 {
    // The other clauses give hours for no date from April to November.
    date = later(today, 90 + writer.rng.below(200))
    closure = writer.clause(Rule { opens: false, when: :holidays, times: [] }).text
    phrase = random_phrase_with(edit writer.rng, language, closure)
    :clear(clear) = read_checked(phrase, today).outcome else continue
    open = open_times(clear.schedule, [date], date)
    expect (phrase, open.all(times => times.start >= 1440)) == (phrase, true)
    clear_count += 1
  }

  expect clear_count > 500
}
