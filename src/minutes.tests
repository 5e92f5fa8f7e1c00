type Small = Int where 0 <= it <= 20

fn contains(set: Minutes, minute: Int) -> Bool { set.periods.any(period => period.has(minute)) }

fn set_of(members: [Small]) -> Minutes {
  Minutes.union(members.map(minute => Period { start: minute, end: minute + 1 }))
}

test "periods that touch become one" {
  expect set_of([1, 2, 3, 7]).periods == [Period { start: 1, end: 4 }, Period { start: 7, end: 8 }]
  expect set_of([1, 2, 3, 7]).count() == 4
}

test "a period that doesn't end after its start has no minutes" {
  expect Minutes.of(Period { start: 5, end: each(4, 5) }).periods.is_empty()
}

test "one set without another has just the first one's other minutes" (a: [Small], b: [Small]) {
  rest = set_of(a).without(set_of(b))
  for minute in 0..=20 {
    expect contains(rest, minute) == (a.has(minute) and not b.has(minute))
  }
}

test "a union has the minutes of any of its periods" (ends: [(Small, Small)]) {
  periods = ends.map(((start, end)) => Period { start, end })
  set = Minutes.union(periods)
  for minute in 0..=20 {
    expect contains(set, minute) == periods.any(it => it.has(minute))
  }
}
