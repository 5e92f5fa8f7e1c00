import ./schedule { Hours, Opening }

fn daily(start: Int, end: Int) -> Schedule {
  hours = Hours { start: start * 60, end: end * 60 }
  Schedule { openings: [Opening { days: :weekly([1, 2, 3, 4, 5, 6, 7]), hours }] }
}

fn in_hours(set: Minutes) -> List<(Int, Int)> {
  set.periods.map(it => (it.start / 60, it.end / 60))
}

const two_days = Upcoming { window: Window { first: 0, last: 1 }, now: 0 }

test "a district with no clinics is one long gap" {
  expect in_hours(gaps([], Holidays(), two_days)) == [(0, 48)]
}

test "a gap runs from the last closing to the next opening" {
  expect in_hours(gaps([daily(9, 17), daily(12, 20)], Holidays(), two_days))
    == [(0, 9), (20, 33), (44, 48)]
}

test "clinics that hand over on the minute leave no gap" {
  expect gaps([daily(8, 20), daily(20, 32)], Holidays(), two_days).periods.is_empty()
}

test "a gap that has begun is counted from now" {
  expect in_hours(gaps([daily(9, 17)], Holidays(), Upcoming { ..two_days, now: 18 * 60 }))
    == [(18, 33), (41, 48)]
}

test "hours that another clinic covers aren't lost" {
  (current, updated) = ([daily(9, 17), daily(9, 15)], [daily(8, 12), daily(9, 15)])
  holidays = Holidays()
  change = impact(
    Coverage { clinics: current, holidays },
    Coverage { clinics: updated, holidays },
    two_days,
  )
  expect in_hours(change.lost) == [(15, 17), (39, 41)]
  expect in_hours(change.gained) == [(8, 9), (32, 33)]
  expect in_hours(change.gaps) == [(0, 8), (15, 32), (39, 48)]
}
