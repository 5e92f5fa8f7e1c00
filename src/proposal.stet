// What accepting an upload would do to the directory as it now stands.
import bytes { Bytes }
import codec
import error
import sha256
import time { Date }
import ./districts { are_clinics_in, are_schedules_in, clinics_in, Directory, is_in, schedules_of }
import ./schedule { Schedule }
import ./state { Clinic, ClinicKey, Row, State, Upload, Verdict }

// The schedules of all of a district's clinics, as they are and as they would be.
pub data DistrictChange { district: Text, current: List<Schedule>, updated: List<Schedule> }

// `entries` are the accepted rows, as they'd be listed.
pub data Proposal {
  upload: Text,
  verdicts: List<Verdict>,
  entries: Map<ClinicKey, Clinic>,
  districts: List<DistrictChange>,
}

// All that a preview is worked out from, and who it's shown to.
data Basis {
  editor: Text,
  today: Date,
  upload: Text,
  verdicts: List<Verdict>,
  districts: List<DistrictChange>,
}

Basis is Bytes { is_saved = false }

// If a proposal has the token of an editor's preview, it loses no coverage that they weren't shown.
pub fn Proposal.token(self, editor: Str, today: Date) -> Text {
  basis = Basis { editor, today, upload: @upload, verdicts: @verdicts, districts: @districts }
  codec.hex(sha256.sha256(bytes.encode(basis)))
}

// `excluded` are the numbers of rows that the editor returns even if they're clear.
pub fn propose(state: State, id: Str, upload: Upload, excluded: [Int]) -> Proposal {
  claim if succeeds {
    every key, entry in result.entries { may_be_listed(state, key, entry) }
  }

  claim if succeeds { are_all_changes(state, result.entries, result.districts) }

  if upload.decision is not none {
    fail error.conflict("that upload has been decided", code: "already_decided")
  }

  are_rows = excluded.all(number => 1 <= number <= upload.row_count)
  error.check(are_rows, "an excluded row isn't in the upload", code: "no_such_row")

  is_excluded = Set.of(excluded)
  var verdicts = List<Verdict>(), entries = Map<ClinicKey, Clinic>()
  for stored in state.rows.all().under(id) {
    invariant every key, entry in entries { may_be_listed(state, key, entry) }

    (number, row) = (stored.key().1, stored.value())
    key: ClinicKey = (upload.region, row.clinic)
    verdict = verdict_on(row, id, state.clinics.get(key), is_excluded.has(number))
    verdicts.push(verdict)
    if verdict is :accepted {
      schedule = row.clear_schedule() else panic("only a clear row is accepted")
      entries[key] = Clinic {
        name: row.name,
        district: row.district,
        schedule,
        upload: id,
        row: number,
      }
    }
  }

  Proposal { upload: id, verdicts, entries, districts: district_changes(state, entries) }
}

// Its hours are those of a clear row, and are no older than the ones that they'd replace.
pub spec fn may_be_listed(state: State, key: ClinicKey, entry: Clinic) -> Bool {
  state.rows.row((entry.upload, entry.row)) is some(row)
    and row.clear_schedule() == entry.schedule
    and if state.clinics.row(key) is some(listed) { listed.upload <= entry.upload }
}

// The directory as it would be once these entries were listed.
pub spec fn with_entries(state: State, entries: Map<ClinicKey, Clinic>) -> Directory {
  state.clinics.contents().union(SpecMap.of(entries))
}

// A clinic that moves changes the district that it leaves, as well as the one that it joins.
pub spec fn is_touched(state: State, entries: Map<ClinicKey, Clinic>, district: Str) -> Bool {
  any key, entry in entries {
    entry.district == district
      or (state.clinics.row(key) is some(listed) and listed.district == district)
  }
}

// It has just the clinics that the district has now, and just those that it would have.
pub spec fn DistrictChange.is_exact(self, state: State, entries: Map<ClinicKey, Clinic>) -> Bool {
  are_schedules_in(state.clinics.contents(), @district, @current)
    and are_schedules_in(with_entries(state, entries), @district, @updated)
}

pub spec fn are_all_changes(
  state: State,
  entries: Map<ClinicKey, Clinic>,
  changes: [DistrictChange],
) -> Bool {
  (every change in changes { change.is_exact(state, entries) }) and every district: Text {
    (any change in changes { change.district == district }) == is_touched(state, entries, district)
  }
}

fn district_changes(state: State, entries: Map<ClinicKey, Clinic>) -> List<DistrictChange> {
  claim are_all_changes(state, entries, result)

  arriving = arrivals(state, entries)
  var changes = List<DistrictChange>()
  for district in arriving.keys().sorted() {
    changes.push(district_change(state, entries, district, arriving[district]))
  }

  changes
}

// Each district that's touched, with the keys of the entries that would be in it.
fn arrivals(state: State, entries: Map<ClinicKey, Clinic>) -> Map<Text, List<ClinicKey>> {
  claim every district: Text { result.has(district) == is_touched(state, entries, district) }
  claim every district: Text {
    if result.get(district) is some(keys) {
      every key: ClinicKey { keys.has(key) == is_in(entries.get(key), district) }
    }
  }

  var arriving = Map<Text, List<ClinicKey>>()
  for key, entry in entries {
    invariant every district: Text {
      every done: ClinicKey {
        (arriving.get(district) is some(keys) and keys.has(done))
          == (is_in(entries.get(done), district) and not _rest.has(done))
      }
    }

    invariant every done: ClinicKey {
      if entries.has(done) and not _rest.has(done) and state.clinics.row(done) is some(left) {
        arriving.has(left.district)
      }
    }

    arriving.get_or_insert(entry.district, []).push(key)
    if state.clinics.get(key) is some(listed) { _ = arriving.get_or_insert(listed.district, []) }
  }

  arriving
}

fn district_change(
  state: State,
  entries: Map<ClinicKey, Clinic>,
  district: Str,
  arriving: [ClinicKey],
) -> DistrictChange {
  proved require every key: ClinicKey { arriving.has(key) == is_in(entries.get(key), district) }
  claim result.district == district and result.is_exact(state, entries)

  listed = clinics_in(state, district)
  untouched = listed.filter(((key, _)) => not entries.has(key))
  updated = untouched + arriving.map(key => (key, entries[key]))
  prove are_clinics_in(with_entries(state, entries), district, updated)
  change = DistrictChange {
    district,
    current: schedules_of(listed),
    updated: schedules_of(updated),
  }

  proof districts.have_their_schedules(state.clinics.contents(), district, listed, change.current)
  proof districts.have_their_schedules(
    with_entries(state, entries),
    district,
    updated,
    change.updated,
  )
  change
}

fn verdict_on(row: Row, upload_id: Str, listed: Clinic?, is_excluded: Bool) -> Verdict {
  claim if result is :accepted {
    row.reading.outcome is :clear(_) and row.fault is none and not is_excluded
  }

  claim if result is :accepted and listed is some(clinic) { clinic.upload <= upload_id }

  if row.clear_schedule() is none { return :held }
  if listed is some(clinic) and clinic.upload > upload_id { return :superseded }
  if is_excluded { :excluded } else { :accepted }
}
