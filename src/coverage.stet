// When a district has nothing open, and how an update would change that.
import ./calendar { is_open, open_minutes, Window }
import ./minutes { Minutes, Period }
import ./schedule { Schedule }

// The minutes of a window from `now` on.
pub data Upcoming { window: Window, now: Int }

pub spec fn Upcoming.has(self, minute: Int) -> Bool {
  @now <= minute and @window.period().has(minute)
}

pub spec fn is_covered(clinics: [Schedule], minute: Int) -> Bool {
  any clinic in clinics { is_open(clinic, minute) }
}

pub fn gaps(clinics: [Schedule], upcoming: Upcoming) -> Minutes {
  claim every minute: Int {
    result.has(minute) == (upcoming.has(minute) and not is_covered(clinics, minute))
  }

  whole = upcoming.window.period()
  var left = Minutes.of(Period { start: max(whole.start, upcoming.now), end: whole.end })
  for clinic in clinics { left = left.without(open_minutes(clinic, upcoming.window)) }

  left
}

// `gaps` are those that there would be afterward, whether they're new or not.
pub data Impact { lost: Minutes, gained: Minutes, gaps: Minutes }

// Compares a district's clinics as they are with how an update would leave them.
pub fn impact(current: [Schedule], updated: [Schedule], upcoming: Upcoming) -> Impact {
  claim every minute: Int {
    result.lost.has(minute)
      == (upcoming.has(minute) and is_covered(current, minute) and not is_covered(updated, minute))
  }

  claim every minute: Int {
    result.gained.has(minute)
      == (upcoming.has(minute) and is_covered(updated, minute) and not is_covered(current, minute))
  }

  claim every minute: Int {
    result.gaps.has(minute) == (upcoming.has(minute) and not is_covered(updated, minute))
  }

  (old_gaps, new_gaps) = (gaps(current, upcoming), gaps(updated, upcoming))
  Impact { lost: new_gaps.without(old_gaps), gained: old_gaps.without(new_gaps), gaps: new_gaps }
}
