// A closure that runs on into more days or hours is read as it was meant, or the phrase is held.
import random
import /src/phrase/checks { today }
import ./comparisons { expect_held_or_means }
import ./parts {
  all_week, draw_afternoon, draw_days_among, draw_usual_weekdays, plan_with_usual_hours,
}
import ./plans { later, Rule, Times }
import ./writer { would_be_one_date, Writer }

// A lunch, some whole days or some days' hours, and the ways in which a clerk may go on from it to
// another closure. README.md gives the ways that start opening hours.
fn write_first_closure(edit writer: Writer) -> (Rule, Text, Text) {
  joins = "$1 & $2|$1/$2|$1 ($2)"
  (when, times) = (draw_days_among(edit writer.rng, all_week), draw_afternoon(edit writer.rng))
  (days, hours) = (writer.when(when), writer.times(times))
  match writer.rng.below(4) {
    0 => (
      Rule { opens: false, when: :weekdays(all_week), times: [Times { start: 720, end: 780 }] },
      writer.say("closed for lunch", "fermé le midi"),
      joins,
    )
    1 => (
      Rule { opens: false, when, times: [] },
      writer.say("closed $1|except $1", "fermé $1|sauf $1", days),
      "{joins}|$1, $2|$1\n$2",
    )
    else => (
      Rule { opens: false, when, times: [times] },
      writer.say(
        "closed $1 $2|closed $2 $1|$1: closed $2",
        "fermé $1 $2|fermé $2 $1|$1 : fermé $2",
        days,
        hours,
      ),
      "{joins}|$1, $2|$1\n$2|$1; $2",
    )
  }
}

test "a second closure that doesn't repeat 'closed' still closes its hours, or the phrase is held" {
  set_time_limit(120s)
  var writer = Writer { rng: random.new(12), is_french: each(false, true), is_careful: true }
  for _ in 0..2_000 {
    (first, first_words, joins) = write_first_closure(edit writer)
    (when, times) = (draw_days_among(edit writer.rng, all_week), draw_afternoon(edit writer.rng))
    if would_be_one_date(first.when, when) { continue }
    second = Rule { opens: false, when, times: [times] }
    (plan, usual) = plan_with_usual_hours(edit writer, all_week, [first, second])
    words = writer.say("$1 $2|$2 $1", "$1 $2|$2 $1", writer.when(when), writer.times(times))
    expect_held_or_means("{usual}, {writer.say(joins, joins, first_words, words)}", plan)
  }
}

test "a closure that names its dates and their weekday closes just those dates, or is held" {
  set_time_limit(120s)
  var writer = Writer { rng: random.new(13), is_french: each(false, true), is_careful: true }
  for _ in 0..1_000 {
    first = later(today, writer.rng.below(21))
    dates = List.filled_by(1 + writer.rng.below(3), week => later(first, 7 * week))
    times = draw_afternoon(edit writer.rng)
    rules = dates.map(date => Rule { opens: false, when: :dates(date, date), times: [times] })
    (plan, usual) = plan_with_usual_hours(edit writer, all_week, rules)
    (weekday, hours) = (writer.when(:weekdays([first.weekday()])), writer.times(times))
    list = rules.map(rule => writer.when(rule.when)).join(" & ")
    closure = if writer.rng.below(3) == 0 {
      writer.say("closed $1 $2|closed $1/$2", "fermé $1 $2|fermé $1/$2", weekday, list)
    } else {
      writer.say(
        "closed $1 $2|closed $1, $2|closed $1 ($2)|$1: closed $2",
        "fermé $1 $2|fermé $1, $2|fermé $1 ($2)|$1 : fermé $2",
        writer.when(:dates(first, dates[dates.size - 1])),
        weekday,
      )
    }

    expect_held_or_means("{usual}, {closure} {hours}", plan)
  }
}

test "a closed date's weekdays in brackets change no other date, whatever the usual hours are" {
  var writer = Writer { rng: random.new(14), is_french: each(false, true), is_careful: false }
  for _ in 0..1_000 {
    first = later(today, writer.rng.below(35))
    last = later(first, writer.rng.below(3))
    rule = Rule {
      opens: false,
      when: :dates(first, last),
      times: [draw_afternoon(edit writer.rng)],
    }

    (plan, usual) = plan_with_usual_hours(edit writer, draw_usual_weekdays(edit writer.rng), [rule])
    closure = writer.say(
      "closed $1|except $1|$1 closed|closed $1,",
      "fermé $1|sauf $1|$1 fermé|fermé $1,",
      writer.when(rule.when),
    )

    weekdays = writer.when(:weekdays(first.through(last).map(date => Int(date.weekday()))))
    forms = "($1) $2|($1), $2|($1 $2)|($1: $2)"
    rest = writer.say(forms, forms, weekdays, writer.times(rule.times[0]))
    expect_held_or_means("{usual}, {closure} {rest}", plan)
  }
}

test "a list of closed days that names their month once closes them all, or is held" {
  var writer = Writer { rng: random.new(15), is_french: each(false, true), is_careful: true }
  for _ in 0..1_000 {
    var rules = List<Rule>(), items = List<Text>()
    for at in 0..2 + writer.rng.below(2) {
      first = later(today, writer.rng.below(20))
      last = later(first, writer.rng.below(5))
      rules.push(Rule { opens: false, when: :dates(first, last), times: [] })
      items.push(
        if at == 0 or first == last {
          writer.when(:dates(first, last))
        } else {
          writer.say(
            "$1-$2|$1 to $2|from $1 to $2",
            "$1-$2|du $1 au $2",
            "{first.day}",
            "{last.day}",
          )
        }
      )
    }

    when = draw_days_among(edit writer.rng, all_week)
    rules.push(Rule { opens: false, when, times: [] })
    (plan, usual) = plan_with_usual_hours(edit writer, draw_usual_weekdays(edit writer.rng), rules)
    var phrase =
      writer.say("$1, closed $2|$1 except $2", "$1, fermé $2|$1 sauf $2", usual, items[0])
    for item in items[1..] + [writer.when(when)] {
      phrase.add(writer.say(", |/|\n| and ", ", |/|\n| et ") + item)
    }

    expect_held_or_means(phrase, plan)
  }
}
