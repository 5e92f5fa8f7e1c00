// When a district has nothing open, and how an update would change that.
import ./calendar { Holidays, is_open, open_minutes, Window }
import ./minutes { Minutes, Period }
import ./schedule { Schedule }

// The minutes of a window from `now` on.
pub data Upcoming { window: Window, now: Int }

pub spec fn Upcoming.has(self, minute: Int) -> Bool {
  @now <= minute and @window.period().has(minute)
}

pub spec fn is_covered(clinics: [Schedule], holidays: Holidays, minute: Int) -> Bool {
  any clinic in clinics { is_open(clinic, holidays, minute) }
}

pub fn gaps(clinics: [Schedule], holidays: Holidays, upcoming: Upcoming) -> Minutes {
  claim every minute: Int {
    result.has(minute) == (upcoming.has(minute) and not is_covered(clinics, holidays, minute))
  }

  whole = upcoming.window.period()
  var left = Minutes.of(Period { start: max(whole.start, upcoming.now), end: whole.end })
  for clinic in clinics {
    left = left.without(open_minutes(clinic, holidays, upcoming.window))
  }

  left
}

// `gaps` are those that there would be afterward, whether they're new or not.
pub data Impact { lost: Minutes, gained: Minutes, gaps: Minutes }

// All that a district's coverage depends on.
pub data Coverage { clinics: [Schedule], holidays: read Holidays }

pub spec fn Coverage.has(self, minute: Int) -> Bool { is_covered(@clinics, @holidays, minute) }

// Compares a district as it is with how a change to its clinics, or to the holidays, would leave
// it.
pub fn impact(current: Coverage, updated: Coverage, upcoming: Upcoming) -> Impact {
  claim every minute: Int {
    result.lost.has(minute)
      == (upcoming.has(minute) and current.has(minute) and not updated.has(minute))
  }

  claim every minute: Int {
    result.gained.has(minute)
      == (upcoming.has(minute) and updated.has(minute) and not current.has(minute))
  }

  claim every minute: Int {
    result.gaps.has(minute) == (upcoming.has(minute) and not updated.has(minute))
  }

  old_gaps = gaps(current.clinics, current.holidays, upcoming)
  new_gaps = gaps(updated.clinics, updated.holidays, upcoming)
  Impact { lost: new_gaps.without(old_gaps), gained: old_gaps.without(new_gaps), gaps: new_gaps }
}
