// What adding or removing some holidays would do to the list, and whose hours depend on it.
import bytes { Bytes }
import codec
import error
import sha256
import time { Date, DayNumber }
import ./calendar { Holidays, Window }
import ./coverage { Coverage }
import ./districts { are_schedules_in, clinics_in, Directory, schedules_of }
import ./losses { Comparison }
import ./schedule { Schedule }
import ./state { ClinicKey, Holiday, HolidayList, Name, State }

const max_dates = 50

pub data NamedDate { date: Date, name: Name }

// The schedules of all of a district's clinics.
pub data DistrictHours { district: Text, schedules: List<Schedule> }

pub fn DistrictHours.comparison(self, current: Holidays, updated: Holidays) -> Comparison {
  Comparison {
    district: @district,
    current: Coverage { clinics: @schedules, holidays: current },
    updated: Coverage { clinics: @schedules, holidays: updated },
  }
}

// `current` is the list as it stands. Only `propose_holiday_change` makes one.
pub type HolidayChange {
  current: HolidayList,
  pub readonly added: HolidayList,
  pub readonly removed: List<DayNumber>,
  pub readonly districts: List<DistrictHours>,
}

// The days that would be listed.
pub fn HolidayChange.updated(self) -> Holidays {
  claim every day: Int {
    result.has(day)
      == ((any (added, _) in @added { added == day })
        or any (kept, _) in @current { kept == day and not @removed.has(kept) })
  }

  kept = @current.filter(((day, _)) => not @removed.has(day))
  Set.of((kept + @added).map(((day, _)) => Int(day)))
}

// It's for the list and the directory as they stand, and not as they once were.
pub spec fn HolidayChange.is_for(self, state: State) -> Bool {
  @current == state.holidays.entries() and are_all_affected(state.clinics.contents(), @districts)
}

// All that a preview is worked out from, and who it's shown to.
data Basis { editor: Text, today: Date, change: HolidayChange }

HolidayChange is Bytes { is_saved = false }

// `change` keeps the name that earlier releases encoded it by, so that their tokens still match.
Basis is Bytes {
  is_saved = false
  change as "relisting"
}

// If a change has the token of an editor's preview, it loses no coverage that they weren't
// shown.
pub fn HolidayChange.token(self, editor: Str, today: Date) -> Text {
  codec.hex(sha256.sha256(bytes.encode(Basis { editor, today, change: self })))
}

// Every date has to be in `window`, so that the preview reaches it.
pub fn propose_holiday_change(
  state: State,
  add: [NamedDate],
  remove: [Date],
  window: Window,
) -> HolidayChange {
  claim if succeeds { result.is_for(state) }

  // It adds and removes just the dates that were asked for.
  claim if succeeds {
    every day: DayNumber {
      (any (listed, _) in result.added { listed == day })
          == (any holiday in add { holiday.date.day_number() == day })
        and result.removed.has(day) == any date in remove { date.day_number() == day }
    }
  }

  (added, removed) = (add.map(it => it.date.day_number()), remove.map(it => it.day_number()))
  days = added + removed
  error.check(
    1 <= days.size <= max_dates,
    "a change has 1 to {max_dates} dates",
    code: "date_count",
  )
  error.check(
    days.all(day => window.first <= day <= window.last),
    "each date must be from today to the last day of a preview",
    code: "date_out_of_range",
  )
  error.check(Set.of(days).size == days.size, "a date is repeated", code: "repeated_date")
  are_new = added.all(day => not state.holidays.has(day))
  error.check(are_new, "an added date is listed already", code: "already_listed")
  are_listed = removed.all(day => state.holidays.has(day))
  error.check(are_listed, "a removed date isn't listed", code: "not_listed")

  HolidayChange {
    current: state.holidays.all().to_list(),
    added: add
      .sorted_by(it => it.date)
      .map(it => (it.date.day_number(), Holiday { name: it.name })),
    removed: removed.sorted(),
    districts: affected_districts(state),
  }
}

// Whether some clinic of the district mentions holidays.
pub spec fn is_affected(directory: Directory, district: Str) -> Bool {
  any key: ClinicKey {
    directory.get(key) is some(clinic)
      and clinic.district == district
      and clinic.schedule.mentions_holidays()
  }
}

// It has just the schedules of each district that is affected, and no other district.
pub spec fn are_all_affected(directory: Directory, districts: [DistrictHours]) -> Bool {
  (every hours in districts { are_schedules_in(directory, hours.district, hours.schedules) })
    and every district: Text {
      (any hours in districts { hours.district == district }) == is_affected(directory, district)
    }
}

fn affected_districts(state: State) -> List<DistrictHours> {
  claim are_all_affected(state.clinics.contents(), result)

  affected_names(state).keys().sorted().map(district => hours_in(state, district))
}

fn affected_names(state: State) -> Set<Text> {
  claim every district: Text {
    result.has(district) == is_affected(state.clinics.contents(), district)
  }

  var affected = Set<Text>()
  for stored in state.clinics.all() {
    invariant every district: Text {
      if affected.has(district) { is_affected(state.clinics.contents(), district) }
    }

    invariant every key: ClinicKey {
      if state.clinics.row(key) is some(done) and done.schedule.mentions_holidays() {
        _rest.rows_left().has(key) or affected.has(done.district)
      }
    }

    clinic = stored.value()
    if clinic.schedule.mentions_holidays() { affected.add(clinic.district) }
  }

  affected
}

fn hours_in(state: State, district: Str) -> DistrictHours {
  claim result.district == district
    and are_schedules_in(state.clinics.contents(), district, result.schedules)

  DistrictHours { district, schedules: schedules_of(clinics_in(state, district)) }
}
