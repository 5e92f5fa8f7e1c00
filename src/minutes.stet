// Sets of minutes, such as those in which a clinic is open. A minute is a number, which counts
// along the province's wall clocks from the start of 1970.

// The minutes from `start` up to, but not including, `end`.
pub data Period { start: Int, end: Int }

pub fn Period.has(self, minute: Int) -> Bool { @start <= minute < @end }

// The periods are in order, and none is empty or touches the next, so a set has only one form.
pub type Minutes { pub readonly periods: List<Period> = [] }
  claim every period in @periods { period.start < period.end }
  claim every j in 0..@periods.size {
    every i in 0..j { @periods[i].end < @periods[j].start }
  }

pub spec fn Minutes.has(self, minute: Int) -> Bool {
  any period in @periods { period.start <= minute < period.end }
}

pub fn Minutes.of(period: Period) -> Minutes {
  claim every minute: Int { result.has(minute) == period.has(minute) }

  if period.start < period.end { Minutes { periods: [period] } } else { Minutes {} }
}

pub fn Minutes.count(self) -> Int { @periods.sum(period => period.end - period.start) }

// Adds a period that comes after all of the set's minutes.
fn Minutes.push(edit self, period: Period) {
  proved require period.start < period.end
  proved require every minute: Int {
    if @has(minute) { minute < period.start }
  }

  claim every minute: Int {
    @has(minute) == ((old self).has(minute) or period.has(minute))
  }

  prove every earlier in @periods { earlier.end <= period.start } by { prove @has(earlier.end - 1) }
  size = @periods.size
  if size > 0 and @periods[size - 1].end == period.start {
    @periods[size - 1].end = period.end
  } else {
    @periods.push(period)
  }
}

pub spec fn is_in_any(periods: [Period], minute: Int) -> Bool {
  any period in periods { period.start <= minute < period.end }
}

// The periods may overlap, and be in any order.
pub fn Minutes.union(periods: [Period]) -> Minutes {
  claim every minute: Int { result.has(minute) == is_in_any(periods, minute) }

  sorted = periods.sorted_by(period => period.start)
  var set = Minutes {}, reached = Int.min_value()
  for at, period in sorted {
    invariant every minute: Int { set.has(minute) == is_in_any(sorted[..at], minute) }
    invariant every minute: Int {
      if set.has(minute) { minute < reached }
    }

    invariant every minute: Int {
      if at < sorted.size and sorted[at].start <= minute < reached { set.has(minute) }
    }

    start = max(period.start, reached)
    if start < period.end {
      set.push(Period { start, end: period.end })
      reached = period.end
    }
  }

  set
}

// Takes one pass over each set.
pub fn Minutes.without(self, other: Minutes) -> Minutes {
  claim every minute: Int {
    result.has(minute) == (@has(minute) and not other.has(minute))
  }

  cuts = other.periods
  var kept = Minutes {}, next = 0
  for at, period in @periods {
    invariant every i in 0..next { at > 0 and cuts[i].end <= @periods[at - 1].end }

    var from = period.start
    while from < period.end {
      invariant every minute: Int {
        kept.has(minute) == (minute < from and @has(minute) and not other.has(minute))
      }

      invariant 0 <= next <= cuts.size and every i in 0..next { cuts[i].end <= from }

      if next == cuts.size {
        kept.push(Period { start: from, end: period.end })
        from = period.end
      } else if cuts[next].end <= from {
        next += 1
      } else {
        cut = cuts[next]
        if from < cut.start {
          kept.push(Period { start: from, end: min(cut.start, period.end) })
        }

        from = min(cut.end, period.end)
      }
    }
  }

  kept
}
