// What adding or removing some holidays would do to the list, and whose hours depend on it.
import bytes { Bytes }
import codec
import error
import sha256
import time { Date, DayNumber }
import ./calendar { Holidays, Window }
import ./districts { are_schedules_in, clinics_in, Directory, have_their_schedules, schedules_of }
import ./schedule { Schedule }
import ./state { ClinicKey, Holiday, HolidayList, Name, State }

const max_dates = 50

pub data NamedDate { date: Date, name: Name }

// The schedules of all of a district's clinics.
pub data DistrictHours { district: Text, schedules: List<Schedule> }

// `current` is the list as it stands. Only `propose_relisting` makes one.
pub type Relisting {
  current: HolidayList,
  pub readonly added: HolidayList,
  pub readonly removed: List<DayNumber>,
  pub readonly districts: List<DistrictHours>,
}

// The days that would be listed.
pub fn Relisting.updated(self) -> Holidays {
  claim every day: Int {
    result.has(day)
      == ((any (added, _) in @added { added == day })
        or any (kept, _) in @current { kept == day and not @removed.has(kept) })
  }

  kept = @current.filter(((day, _)) => not @removed.has(day))
  Set.of((kept + @added).map(((day, _)) => Int(day)))
}

// It's for the list and the directory as they stand, and not as they once were.
pub spec fn Relisting.is_for(self, state: State) -> Bool {
  @current == state.holidays.entries() and are_all_affected(state.clinics.contents(), @districts)
}

// All that a preview is worked out from, and who it's shown to.
data Basis { editor: Text, today: Date, relisting: Relisting }

Relisting is Bytes { is_saved = false }
Basis is Bytes { is_saved = false }

// If a relisting has the token of an editor's preview, it loses no coverage that they weren't
// shown.
pub fn Relisting.token(self, editor: Str, today: Date) -> Text {
  codec.hex(sha256.sha256(bytes.encode(Basis { editor, today, relisting: self })))
}

// Every date has to be in `window`, so that the preview reaches it.
pub fn propose_relisting(
  state: State,
  add: [NamedDate],
  remove: [Date],
  window: Window,
) -> Relisting {
  claim if succeeds { result.is_for(state) }

  (added, removed) = (add.map(it => it.date.day_number()), remove.map(it => it.day_number()))
  days = added + removed
  error.check(
    1 <= days.size <= max_dates,
    "a change has 1 to {max_dates} dates",
    code: "date_count",
  )
  error.check(
    days.all(day => window.first <= day <= window.last),
    "each date must be from today to the last day of a preview",
    code: "date_out_of_range",
  )
  error.check(Set.of(days).size == days.size, "a date is repeated", code: "repeated_date")
  are_new = added.all(day => not state.holidays.has(day))
  error.check(are_new, "an added date is listed already", code: "already_listed")
  are_listed = removed.all(day => state.holidays.has(day))
  error.check(are_listed, "a removed date isn't listed", code: "not_listed")

  Relisting {
    current: state.holidays.all().to_list(),
    added: add
      .sorted_by(it => it.date)
      .map(it => (it.date.day_number(), Holiday { name: it.name })),
    removed: removed.sorted(),
    districts: affected_districts(state),
  }
}

// Whether some clinic of the district mentions holidays.
pub spec fn is_affected(directory: Directory, district: Str) -> Bool {
  any key: ClinicKey {
    directory.get(key) is some(clinic)
      and clinic.district == district
      and clinic.schedule.mentions_holidays()
  }
}

// It has just the schedules of each district that is affected, and no other district.
pub spec fn are_all_affected(directory: Directory, districts: [DistrictHours]) -> Bool {
  (every hours in districts { are_schedules_in(directory, hours.district, hours.schedules) })
    and every district: Text {
      (any hours in districts { hours.district == district }) == is_affected(directory, district)
    }
}

fn affected_districts(state: State) -> List<DistrictHours> {
  claim are_all_affected(state.clinics.contents(), result)

  var affected = Set<Text>()
  for stored in state.clinics.all() {
    clinic = stored.value()
    if clinic.schedule.mentions_holidays() { affected.add(clinic.district) }
  }

  affected.keys().sorted().map(district => hours_in(state, district))
}

fn hours_in(state: State, district: Str) -> DistrictHours {
  claim result.district == district
    and are_schedules_in(state.clinics.contents(), district, result.schedules)

  clinics = clinics_in(state, district)
  schedules = schedules_of(clinics)
  proof have_their_schedules(state.clinics.contents(), district, clinics, schedules)
  DistrictHours { district, schedules }
}
