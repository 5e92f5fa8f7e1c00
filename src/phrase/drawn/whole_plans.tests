// A drawn plan, once it's written and read, has the minutes that were meant.
import random
import /src/phrase/checks { read_checked }
import ./comparisons { expect_means }
import ./plans { draw_plan, later }
import ./writer { Writer }

test "a careful phrase, in either language, has the minutes that its writer meant and reads back" {
  set_time_limit(120s)
  var writer = Writer { rng: random.new(1), is_french: each(false, true), is_careful: true }
  for _ in 0..3_000 {
    plan = draw_plan(edit writer.rng)
    phrase = writer.plan(plan)
    match read_checked(phrase, plan.today).outcome {
      :clear(clear) => expect_means(phrase, clear.schedule, plan)
      :held(hold) =>
        expect (phrase, hold.problem, plan.contradicts_itself()) == (phrase, :conflict, true)
    }
  }
}

test "a hasty phrase, in either language, is held or else has the minutes that its writer meant" {
  set_time_limit(120s)
  var writer = Writer { rng: random.new(2), is_french: each(false, true), is_careful: false }

  // Plans with holidays have more clauses to run together, so they're counted apart.
  var drawn = [0, 0], clear_count = [0, 0]
  while drawn[0] < 10_000 {
    plan = draw_plan(edit writer.rng)
    phrase = writer.plan(plan)
    kind = if plan.rules.any(rule => rule.when is :holidays) { 1 } else { 0 }
    drawn[kind] += 1
    if read_checked(phrase, plan.today).outcome is :clear(clear) {
      expect_means(phrase, clear.schedule, plan)
      clear_count[kind] += 1
    }
  }

  expect clear_count[0] > 6_500 and clear_count[1] > 3_000
}

// A schedule has no way to say it, so any reading would be wrong.
test "hours for a season are held, whatever clause comes next" {
  var writer = Writer { rng: random.new(9), is_french: each(false, true), is_careful: false }
  for _ in 0..3_000 {
    plan = draw_plan(edit writer.rng)
    first = later(plan.today, writer.rng.below(300))
    season = writer.when(:dates(first, later(first, 30 + writer.rng.below(200))))
    hours = writer.say("Sat 9am-1pm $1|Sat 9am-1pm ($1)", "sam 9h-13h $1|sam 9h-13h ($1)", season)
    phrase = writer.say("$1, $2|$1\n$2|$1 $2", "$1, $2|$1\n$2|$1 $2", hours, writer.plan(plan))
    is_held = read_checked(phrase, plan.today).outcome is :held(_)
    if not is_held { Log.line("{phrase} wasn't held") }
    expect is_held
  }
}
