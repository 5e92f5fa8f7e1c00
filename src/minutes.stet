// Sets of minutes, such as those in which a clinic is open. A minute is a number, which counts
// along the province's wall clocks from the start of 1970.

// The minutes from `start` up to, but not including, `end`.
pub data Period { start: Int, end: Int }

pub fn Period.has(self, minute: Int) -> Bool { @start <= minute < @end }

// The periods are in order, and none is empty or touches the next, so a set has only one form.
pub type Minutes { pub readonly periods: List<Period> = [] }
  claim every period in @periods { period.start < period.end }
  claim every j in 0..@periods.size {
    every i in 0..j { @periods[i].end < @periods[j].start }
  }

pub spec fn Minutes.has(self, minute: Int) -> Bool {
  any period in @periods { period.start <= minute < period.end }
}

pub fn Minutes.empty() -> Minutes {
  claim every minute: Int { not result.has(minute) }

  Minutes {}
}

pub fn Minutes.of(period: Period) -> Minutes {
  claim every minute: Int { result.has(minute) == period.has(minute) }

  if period.start < period.end { Minutes { periods: [period] } } else { Minutes {} }
}

pub fn Minutes.count(self) -> Int { @periods.sum(period => period.end - period.start) }

// Adds a period that comes after all of the set's minutes.
fn Minutes.push(edit self, period: Period) {
  proved require period.start < period.end
  proved require every minute: Int {
    if @has(minute) { minute < period.start }
  }

  claim every minute: Int {
    @has(minute) == ((old self).has(minute) or period.has(minute))
  }

  prove every earlier in @periods { earlier.end <= period.start } by { prove @has(earlier.end - 1) }
  size = @periods.size
  if size > 0 and @periods[size - 1].end == period.start {
    @periods[size - 1].end = period.end
  } else {
    @periods.push(period)
  }
}

// Adds minutes that all come after the set's own.
pub fn Minutes.append(edit self, later: Minutes) {
  proved require every a: Int, b: Int {
    if @has(a) and later.has(b) { a < b }
  }

  claim every minute: Int {
    @has(minute) == ((old self).has(minute) or later.has(minute))
  }

  for at, period in later.periods {
    invariant every minute: Int {
      @has(minute) == ((old self).has(minute) or any i in 0..at { later.periods[i].has(minute) })
    }

    prove later.has(period.start)
    @push(period)
  }
}

// Takes one pass over each set.
pub fn Minutes.without(self, other: Minutes) -> Minutes {
  claim every minute: Int {
    result.has(minute) == (@has(minute) and not other.has(minute))
  }

  cuts = other.periods
  var kept = Minutes {}, next = 0
  for at, period in @periods {
    invariant every minute: Int {
      kept.has(minute) == (not other.has(minute) and any i in 0..at { @periods[i].has(minute) })
    }

    invariant 0 <= next <= cuts.size
    invariant every i in 0..next { at > 0 and cuts[i].end <= @periods[at - 1].end }

    var from = period.start
    while from < period.end {
      invariant period.start <= from <= period.end
      invariant every minute: Int {
        kept.has(minute) == (minute < from and @has(minute) and not other.has(minute))
      }

      invariant 0 <= next <= cuts.size and every i in 0..next { cuts[i].end <= from }

      if next == cuts.size {
        kept.push(Period { start: from, end: period.end })
        from = period.end
      } else if cuts[next].end <= from {
        next += 1
      } else {
        cut = cuts[next]
        if from < cut.start {
          kept.push(Period { start: from, end: min(cut.start, period.end) })
        }

        from = min(cut.end, period.end)
      }
    }
  }

  kept
}
