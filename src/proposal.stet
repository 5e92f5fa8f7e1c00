// What accepting an upload would do to the directory as it now stands.
import bytes { Bytes }
import codec
import error
import sha256
import time { Date }
import ./changes { are_all_changes, district_changes, DistrictChange, Entries }
import ./state { Clinic, ClinicKey, HolidayList, Row, State, Upload, Verdict }

// `entries` are the accepted rows, as they'd be listed. Only `propose` makes one.
pub type Proposal {
  upload: Text,
  pub readonly verdicts: List<Verdict>,
  pub readonly entries: Entries,
  pub readonly districts: List<DistrictChange>,
  pub readonly holidays: HolidayList,
}

// All that a preview is worked out from, and who it's shown to.
data Basis {
  editor: Text,
  today: Date,
  upload: Text,
  verdicts: List<Verdict>,
  districts: List<DistrictChange>,
  holidays: HolidayList,
}

Basis is Bytes { is_saved = false }

// If a proposal has the token of an editor's preview, it loses no coverage that they weren't shown.
pub fn Proposal.token(self, editor: Str, today: Date) -> Text {
  basis = Basis {
    editor,
    today,
    upload: @upload,
    verdicts: @verdicts,
    districts: @districts,
    holidays: @holidays,
  }

  codec.hex(sha256.sha256(bytes.encode(basis)))
}

// `excluded` are the numbers of rows that the editor returns even if they're clear.
pub fn propose(state: State, id: Str, upload: Upload, excluded: [Int]) -> Proposal {
  claim if succeeds {
    every key, entry in result.entries { may_be_listed(state, key, entry) }
  }

  // Each entry is that of an acceptable row of this upload, and no acceptable row is left out.
  claim if succeeds {
    every key, entry in result.entries {
      entry.upload == id
        and acceptable_row(state, id, upload, excluded, entry.row) is some(row)
        and key.0 == upload.region
        and key.1 == row.clinic
        and entry.district == row.district
    }
  }

  claim if succeeds {
    every number: Int {
      if acceptable_row(state, id, upload, excluded, number) is some(row) {
        result.entries.has((upload.region, row.clinic))
      }
    }
  }

  claim if succeeds { are_all_changes(state, result.entries, result.districts) }
  claim if succeeds { result.holidays == state.holidays.entries() }

  if upload.decision is not none {
    fail error.conflict("that upload has been decided", code: "already_decided")
  }

  are_rows = excluded.all(number => 1 <= number <= upload.row_count)
  error.check(are_rows, "an excluded row isn't in the upload", code: "no_such_row")

  is_excluded = Set.of(excluded)
  var verdicts = List<Verdict>(), entries = Map<ClinicKey, Clinic>()
  for stored in state.rows.all().under(id) {
    invariant every key, entry in entries { may_be_listed(state, key, entry) }
    invariant every done: Int {
      if acceptable_row(state, id, upload, excluded, done) is some(accepted) {
        _rest.rows_left().has((id, done)) or entries.has((upload.region, accepted.clinic))
      }
    }

    (number, row) = (stored.key().1, stored.value())
    key: ClinicKey = (upload.region, row.clinic)
    verdict = verdict_on(row, id, state.latest_upload(key), is_excluded.has(number))
    verdicts.push(verdict)
    if verdict is :accepted {
      schedule = row.clear_schedule() else panic("only a clear row is accepted")
      entries[key] = Clinic {
        name: row.name,
        district: row.district,
        schedule,
        upload: id,
        row: number,
      }
    }
  }

  Proposal {
    upload: id,
    verdicts,
    entries,
    districts: district_changes(state, entries),
    holidays: state.holidays.all().to_list(),
  }
}

// The row with this number, if it's clear, isn't excluded, and no later upload has replaced it.
pub spec fn acceptable_row(
  state: State,
  id: Str,
  upload: Upload,
  excluded: [Int],
  number: Int,
) -> Row? {
  row = try state.rows.row((id, number))
  key: ClinicKey = (upload.region, row.clinic)
  is_replaced = match state.clinics.row(key) {
    some(listed) => id < listed.upload
    none => state.delistings.row(key) is some(delisting) and id < delisting.upload
  }

  if row.clear_schedule() is none or excluded.has(number) or is_replaced { none } else { row }
}

// Its hours are those of a clear row, and are no older than the ones that they'd replace.
pub spec fn may_be_listed(state: State, key: ClinicKey, entry: Clinic) -> Bool {
  state.rows.row((entry.upload, entry.row)) is some(row)
    and row.clear_schedule() == entry.schedule
    and if state.latest_upload(key) is some(latest) { latest <= entry.upload }
}

fn verdict_on(row: Row, upload_id: Str, latest_upload: Text?, is_excluded: Bool) -> Verdict {
  claim if result is :accepted {
    row.reading.outcome is :clear(_) and row.fault is none and not is_excluded
  }

  claim if result is :accepted and latest_upload is some(latest) { latest <= upload_id }

  if row.clear_schedule() is none { return :held }
  if latest_upload is some(latest) and latest > upload_id { return :superseded }
  if is_excluded { :excluded } else { :accepted }
}
