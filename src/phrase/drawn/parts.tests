// Draws the days and hours from which the tests of one kind of wording build their plans.
import random
import /src/phrase/checks { today }
import ./plans { draw_holidays, later, Plan, Rule, Times, When }
import ./writer { Writer }

pub const all_week: List<Int> = [1, 2, 3, 4, 5, 6, 7]

// Some days that include at least one of these weekdays.
pub fn draw_days_among(edit rng: random.Rng, weekdays: [Int]) -> When {
  weekday = weekdays[rng.below(weekdays.size)]
  date = later(today, 7 * rng.below(4) + 7 + weekday - today.weekday())
  match rng.below(5) {
    0 => :weekdays([weekday])
    1 => :monthly(nth: rng.below(6) + 1, weekday: weekday)
    2 => :dates(date, date)
    3 => :holidays
    else => :dates(date, later(date, 1 + rng.below(9)))
  }
}

pub fn draw_afternoon(edit rng: random.Rng) -> Times {
  start = 13 + rng.below(3)
  Times { start: start * 60, end: (start + 1 + rng.below(3)) * 60 }
}

pub fn draw_usual_weekdays(edit rng: random.Rng) -> List<Int> {
  var week = copy all_week
  rng.shuffle(edit week)
  week[..1 + rng.below(7)].sorted()
}

// The usual hours are from 8 am to 6 pm. Returns their words too.
pub fn plan_with_usual_hours(edit writer: Writer, weekdays: [Int], rules: [Rule]) -> (Plan, Text) {
  times: List<Times> = [Times { start: 8 * 60, end: 18 * 60 }]
  usual = Rule { opens: true, when: :weekdays(copy weekdays), times }
  plan = Plan { today, holidays: draw_holidays(edit writer.rng, today), rules: [usual] + rules }
  (plan, writer.clause(usual).text)
}
