import random

const start = time.Date { year: 2027, month: 1, day: 1 }

fn draw_days(edit rng: random.Rng) -> Days {
  first = start.day_number() + rng.below(60)
  match rng.below(4) {
    0 => :weekly([rng.below(3) + 1, rng.below(4) + 4])
    1 => :monthly(Nth.all[rng.below(6)], rng.below(2) + 1)
    2 => :holidays
    else =>
      :dated(time.Date.from_day_number(first), time.Date.from_day_number(first + rng.below(20)))
  }
}

test "days meet just when some day of the year is among both, if it's a holiday" {
  var rng = random.new(1)
  year = List.filled_by(365, at => start.day_number() + at)
  for _ in 0..2_000 {
    (one, other) = (draw_days(edit rng), draw_days(edit rng))
    expect one.meets(other)
      == year.any(day => one.includes(day, true) and other.includes(day, true))
  }
}
