// What each district would lose by an update, whether that's to the directory or to the holidays.
import ./calendar { Holidays, is_open, the_list_only_matters_if_mentioned }
import ./coverage { Coverage, Upcoming }
import ./districts { are_schedules_in, Directory, is_in, is_served, served_if_covered }
import ./schedule { Schedule }
import ./state { ClinicKey, State }

// All that the districts' coverage depends on.
pub spec data Province { directory: Directory, holidays: Holidays }

pub spec fn province_of(state: State) -> Province {
  Province { directory: state.clinics.contents(), holidays: state.holiday_days() }
}

// In some upcoming minute, a clinic of the district is open, and none would be after the update.
pub spec fn would_lose(
  current: Province,
  updated: Province,
  district: Str,
  upcoming: Upcoming,
) -> Bool {
  any minute: Int {
    upcoming.has(minute)
      and is_served(current.directory, current.holidays, district, minute)
      and not is_served(updated.directory, updated.holidays, district, minute)
  }
}

// One district's coverage, as it is and as it would be.
pub data Comparison { district: Str, current: Coverage, updated: Coverage }

pub spec fn Comparison.loses(self, upcoming: Upcoming) -> Bool {
  any minute: Int {
    upcoming.has(minute) and @current.has(minute) and not @updated.has(minute)
  }
}

// Each side has just the district's clinics, and the province's holidays.
pub spec fn Comparison.is_exact(self, current: Province, updated: Province) -> Bool {
  are_schedules_in(current.directory, @district, @current.clinics)
    and are_schedules_in(updated.directory, @district, @updated.clinics)
    and identical(@current.holidays, current.holidays)
    and identical(@updated.holidays, updated.holidays)
}

// Each of the district's clinics stays as it is, and so do the holidays if it mentions them.
pub spec fn is_left_alone(current: Province, updated: Province, district: Str) -> Bool {
  every key: ClinicKey {
    if current.directory.get(key) is some(clinic) and clinic.district == district {
      updated.directory.get(key) == clinic
        and (identical(current.holidays, updated.holidays)
          or not clinic.schedule.mentions_holidays())
    }
  }
}

// There is an exact comparison for each district that isn't left alone.
pub spec fn are_all_compared(
  current: Province,
  updated: Province,
  comparisons: [Comparison],
) -> Bool {
  (every comparison in comparisons { comparison.is_exact(current, updated) })
    and every district: Text {
      is_left_alone(current, updated, district)
        or any comparison in comparisons { comparison.district == district }
    }
}

pub spec fn show_a_loss(comparisons: [Comparison], district: Str, upcoming: Upcoming) -> Bool {
  any comparison in comparisons {
    comparison.district == district and comparison.loses(upcoming)
  }
}

pub proof fn no_loss_is_left_out(
  current: Province,
  updated: Province,
  comparisons: [Comparison],
  upcoming: Upcoming,
) {
  require are_all_compared(current, updated, comparisons)

  claim every district: Text {
    show_a_loss(comparisons, district, upcoming) == would_lose(current, updated, district, upcoming)
  }

  // A district that's compared loses just what its comparison shows, and any other loses nothing.
  prove every comparison in comparisons {
    comparison.loses(upcoming) == would_lose(current, updated, comparison.district, upcoming)
  } by {
    a_comparison_has_the_served_minutes(current, updated, comparison)
  }

  prove every district: Text {
    not (is_left_alone(current, updated, district)
      and would_lose(current, updated, district, upcoming))
  } by {
    if is_left_alone(current, updated, district) {
      other_districts_lose_nothing(current, updated, district, upcoming)
    }
  }
}

// So `impact` gives exactly the minutes that the district would lose.
pub proof fn a_comparison_has_the_served_minutes(
  current: Province,
  updated: Province,
  comparison: Comparison,
) {
  require comparison.is_exact(current, updated)

  claim every minute: Int {
    comparison.current.has(minute)
        == is_served(current.directory, current.holidays, comparison.district, minute)
      and comparison.updated.has(minute)
        == is_served(updated.directory, updated.holidays, comparison.district, minute)
  }

  // Before and after, the district is served just when one of the list's schedules is open.
  district = comparison.district
  served_if_covered(current.directory, current.holidays, district, comparison.current.clinics)
  served_if_covered(updated.directory, updated.holidays, district, comparison.updated.clinics)
}

proof fn other_districts_lose_nothing(
  current: Province,
  updated: Province,
  district: Text,
  upcoming: Upcoming,
) {
  require is_left_alone(current, updated, district)

  claim not would_lose(current, updated, district, upcoming)

  // A clinic that doesn't mention holidays has the same minutes with either list.
  prove every schedule: Schedule {
    every minute: Int {
      schedule.mentions_holidays()
        or is_open(schedule, current.holidays, minute)
          == is_open(schedule, updated.holidays, minute)
    }
  } by {
    if not schedule.mentions_holidays() {
      the_list_only_matters_if_mentioned(schedule, current.holidays, updated.holidays, minute)
    }
  }
}
