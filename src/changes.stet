// Which districts would change if some entries were listed in the directory, and how.
import ./calendar { Holidays }
import ./coverage { Coverage }
import ./districts {
  are_clinics_in, are_schedules_in, clinics_in, Directory, have_their_schedules, is_in,
  schedules_of,
}
import ./losses { Comparison }
import ./schedule { Schedule }
import ./state { Clinic, ClinicKey, State }

pub type Entries = Map<ClinicKey, Clinic>

// The schedules of all of a district's clinics, as they are and as they would be.
pub data DistrictChange { district: Text, current: List<Schedule>, updated: List<Schedule> }

pub fn DistrictChange.comparison(self, holidays: Holidays) -> Comparison {
  Comparison {
    district: @district,
    current: Coverage { clinics: @current, holidays },
    updated: Coverage { clinics: @updated, holidays },
  }
}

// The directory as it would be once these entries were listed.
pub spec fn with_entries(state: State, entries: Entries) -> Directory {
  state.clinics.contents().union(SpecMap.of(entries))
}

// A clinic that moves changes the district that it leaves, as well as the one that it joins.
pub spec fn is_touched(state: State, entries: Entries, district: Str) -> Bool {
  any key, entry in entries {
    entry.district == district
      or (state.clinics.row(key) is some(listed) and listed.district == district)
  }
}

// It has just the clinics that the district has now, and just those that it would have.
pub spec fn DistrictChange.is_exact(self, state: State, entries: Entries) -> Bool {
  are_schedules_in(state.clinics.contents(), @district, @current)
    and are_schedules_in(with_entries(state, entries), @district, @updated)
}

// There is an exact change for each district that is touched, and for no other.
pub spec fn are_all_changes(state: State, entries: Entries, changes: [DistrictChange]) -> Bool {
  (every change in changes { change.is_exact(state, entries) }) and every district: Text {
    (any change in changes { change.district == district }) == is_touched(state, entries, district)
  }
}

pub fn district_changes(state: State, entries: Entries) -> List<DistrictChange> {
  claim are_all_changes(state, entries, result)

  arriving = arrivals(state, entries)
  var changes = List<DistrictChange>()
  for district in arriving.keys().sorted() {
    changes.push(district_change(state, entries, district, arriving[district]))
  }

  changes
}

// Each district that's touched, with the keys of the entries that would be in it.
fn arrivals(state: State, entries: Entries) -> Map<Text, List<ClinicKey>> {
  claim every district: Text { result.has(district) == is_touched(state, entries, district) }
  claim every district: Text {
    if result.get(district) is some(keys) {
      every key: ClinicKey { keys.has(key) == is_in(entries.get(key), district) }
    }
  }

  var arriving = Map<Text, List<ClinicKey>>()
  for key, entry in entries {
    invariant every district: Text {
      every done: ClinicKey {
        (arriving.get(district) is some(keys) and keys.has(done))
          == (is_in(entries.get(done), district) and not _rest.has(done))
      }
    }

    invariant every done: ClinicKey {
      if entries.has(done) and not _rest.has(done) and state.clinics.row(done) is some(left) {
        arriving.has(left.district)
      }
    }

    arriving.get_or_insert(entry.district, []).push(key)
    if state.clinics.get(key) is some(listed) { _ = arriving.get_or_insert(listed.district, []) }
  }

  arriving
}

fn district_change(
  state: State,
  entries: Entries,
  district: Str,
  arriving: [ClinicKey],
) -> DistrictChange {
  proved require every key: ClinicKey { arriving.has(key) == is_in(entries.get(key), district) }

  claim result.district == district and result.is_exact(state, entries)

  listed = clinics_in(state, district)
  untouched = listed.filter(((key, _)) => not entries.has(key))
  updated = untouched + arriving.map(key => (key, entries[key]))
  prove are_clinics_in(with_entries(state, entries), district, updated)
  change = DistrictChange {
    district,
    current: schedules_of(listed),
    updated: schedules_of(updated),
  }

  // Each list has just the right clinics, and so just the right schedules.
  proof have_their_schedules(state.clinics.contents(), district, listed, change.current)
  proof have_their_schedules(with_entries(state, entries), district, updated, change.updated)
  change
}
