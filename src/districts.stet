// Which clinics a district has, according to the directory.
import ./calendar { Holidays, is_open }
import ./coverage { gaps, is_covered, Upcoming }
import ./minutes { Minutes }
import ./schedule { Schedule }
import ./state { Clinic, ClinicKey, State }

pub type Directory = SpecMap<ClinicKey, Clinic>

pub spec fn is_in(listed: Clinic?, district: Str) -> Bool {
  listed is some(clinic) and clinic.district == district
}

// Whether any of the district's clinics is open.
pub spec fn is_served(
  directory: Directory,
  holidays: Holidays,
  district: Str,
  minute: Int,
) -> Bool {
  any key: ClinicKey {
    directory.get(key) is some(clinic)
      and clinic.district == district
      and is_open(clinic.schedule, holidays, minute)
  }
}

// The list has each of the district's clinics, and no others.
pub spec fn are_clinics_in(
  directory: Directory,
  district: Str,
  clinics: [(ClinicKey, Clinic)],
) -> Bool {
  (every (key, clinic) in clinics { directory.get(key) == clinic and clinic.district == district })
    and every key: ClinicKey {
      if is_in(directory.get(key), district) {
        any listed in clinics { listed.0 == key }
      }
    }
}

// The same, for a list of their schedules.
pub spec fn are_schedules_in(directory: Directory, district: Str, schedules: [Schedule]) -> Bool {
  opaque
  (every key: ClinicKey {
    if directory.get(key) is some(clinic) and clinic.district == district {
      schedules.has(clinic.schedule)
    }
  })
    and every schedule in schedules {
      any key: ClinicKey {
        directory.get(key) is some(clinic)
          and clinic.district == district
          and clinic.schedule == schedule
      }
    }
}

pub proof fn served_if_covered(
  directory: Directory,
  holidays: Holidays,
  district: Str,
  schedules: [Schedule],
) {
  require are_schedules_in(directory, district, schedules)

  claim every minute: Int {
    is_served(directory, holidays, district, minute) == is_covered(schedules, holidays, minute)
  }
}

pub fn clinics_in(state: State, district: Str) -> List<(ClinicKey, Clinic)> {
  claim are_clinics_in(state.clinics.contents(), district, result)

  state.clinics.all_with_key(it => it.district, district).to_list()
}

pub fn schedules_of(clinics: [(ClinicKey, Clinic)]) -> List<Schedule> {
  claim result.size == clinics.size
    and every at in 0..clinics.size { result[at] == clinics[at].1.schedule }

  clinics.map(((_, clinic)) => clinic.schedule)
}

pub proof fn have_their_schedules(
  directory: Directory,
  district: Str,
  clinics: [(ClinicKey, Clinic)],
  schedules: [Schedule],
) {
  require are_clinics_in(directory, district, clinics)
  require schedules.size == clinics.size
    and every at in 0..clinics.size { schedules[at] == clinics[at].1.schedule }

  claim are_schedules_in(directory, district, schedules)
}

pub fn gaps_in(state: State, district: Str, upcoming: Upcoming) -> Minutes {
  claim every minute: Int {
    result.has(minute)
      == (upcoming.has(minute)
        and not is_served(state.clinics.contents(), state.holiday_days(), district, minute))
  }

  clinics = clinics_in(state, district)
  (schedules, holidays) = (schedules_of(clinics), state.holiday_days())

  // These are just the district's schedules, so their gaps are its gaps.
  proof have_their_schedules(state.clinics.contents(), district, clinics, schedules)
  proof served_if_covered(state.clinics.contents(), holidays, district, schedules)
  gaps(schedules, holidays, upcoming)
}
