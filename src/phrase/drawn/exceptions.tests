// An exception changes only what it's an exception to, or the phrase is held.
import random
import /src/minutes { Minutes }
import /src/phrase/checks { said, today }
import ./comparisons { expect_held_or_means, open_minutes_of }
import ./parts {
  all_week, draw_afternoon, draw_days_among, draw_usual_weekdays, plan_with_usual_hours,
}
import ./plans { days_modeled, later, Rule, Times, When }
import ./writer { Writer }

// Three hours from `hour` on some weekdays, with a break or perhaps an exception of their own.
fn write_part(edit writer: Writer, weekdays: [Int], hour: Int, has_break: Bool) -> Text {
  times: List<Times> = [Times { start: hour * 60, end: (hour + 3) * 60 }]
  opening = writer.clause(Rule { opens: true, when: :weekdays(copy weekdays), times }).text
  if has_break {
    start = hour * 60 + 30 * (1 + writer.rng.below(4))
    pause = writer.times(Times { start, end: start + 30 })
    return writer.say("$1, closed $2|$1 (break $2)", "$1, fermé $2|$1 (pause $2)", opening, pause)
  }

  days = writer.when(draw_days_among(edit writer.rng, weekdays))
  writer.say("$1|$1 except $2|$1 (closed $2)", "$1|$1 sauf $2|$1 (fermé $2)", opening, days)
}

test "a clause's own exception or break takes nothing from another clause, or the phrase is held" {
  set_time_limit(120s)
  var writer = Writer { rng: random.new(5), is_french: each(false, true), is_careful: true }
  var clear_count = 0
  for _ in 0..2_000 {
    var week: List<Int> = [1, 2, 3, 4, 5, 6, 7]
    writer.rng.shuffle(edit week)
    (size, has_break) = (1 + writer.rng.below(6), writer.rng.below(3) == 0)

    // The second has other days, or else later hours.
    first = write_part(edit writer, week[..size], 13, has_break)
    second = if writer.rng.below(2) == 0 {
      write_part(edit writer, week[size..], 13, has_break)
    } else {
      write_part(edit writer, week[writer.rng.below(size)..], 18, has_break)
    }

    phrase = "{first}; {second}"
    (some(one), some(other)) = (open_minutes_of(first), open_minutes_of(second)) else continue
    both = open_minutes_of(phrase) else continue
    meant = Minutes.union(one.periods + other.periods)
    if both != meant { Log.line("{phrase} was read as {said(phrase, :en)}") }
    expect both == meant
    clear_count += 1
  }

  expect clear_count > 1_000
}

test "an exception with days and hours is held, unless it says whether they're open or closed" {
  var writer = Writer { rng: random.new(7), is_french: each(false, true), is_careful: true }
  for _ in 0..500 {
    days = writer.when(draw_days_among(edit writer.rng, [1, 2, 3, 4, 5, 6, 7]))
    hours = writer.times(Times { start: 9 * 60, end: (10 + writer.rng.below(12)) * 60 })
    order = "$1 $2|$1: $2|$2 $1"
    (usual, both) = (writer.say("24/7", "en tout temps"), writer.say(order, order, days, hours))
    phrase = writer.say("$1 except $2", "$1 sauf $2", usual, both)
    expect "{phrase}: {said(phrase, :en)}" == "{phrase}: held"

    word = writer.say("open|closed", "ouvert|fermé")
    expect said(writer.say("$1 except $2", "$1 sauf $2", usual, "{word} {both}"), :en)
      == said("{usual}; {word} {both}", :en)
  }
}

test "an exception to closed dates or holidays opens only some of those, or is held" {
  var writer = Writer { rng: random.new(16), is_french: each(false, true), is_careful: true }
  for _ in 0..1_000 {
    var (plan, usual) = plan_with_usual_hours(edit writer, draw_usual_weekdays(edit writer.rng), [])
    first = later(today, writer.rng.below(14))
    closed: When = if writer.rng.below(3) == 0 {
      :holidays
    } else {
      :dates(first, later(first, 20))
    }

    open = draw_days_among(edit writer.rng, all_week)
    times = draw_afternoon(edit writer.rng)

    // A date that's named is open, whether or not it's among the closed ones.
    for date in today.through(later(today, days_modeled)) {
      is_holiday = plan.holidays.has(date)
      (is_closed, is_named) = (closed.has(date, is_holiday), open.has(date, is_holiday))
      if is_named and (is_closed or open is :dates(_, _)) {
        plan.rules.push(Rule { opens: true, when: :dates(date, date), times: [times] })
      } else if is_closed {
        plan.rules.push(Rule { opens: false, when: :dates(date, date), times: [] })
      }
    }

    closure =
      writer.clause(Rule { opens: false, when: closed, times: [] }, follows_hours: true).text
    exception = writer.say(
      "except open $1 $2|except $1 open $2|except open $2 $1",
      "sauf ouvert $1 $2|sauf $1 ouvert $2|sauf ouvert $2 $1",
      writer.when(open),
      writer.times(times),
    )

    joins = "$1 $2|$1, $2|$1 ($2)|$1; $2"
    expect_held_or_means("{usual}, {writer.say(joins, joins, closure, exception)}", plan)
  }
}
