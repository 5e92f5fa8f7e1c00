// The stored data, and the rules that every change to it follows.
import bytes { Bytes }
import error
import time { Date, DayNumber }
import server/saved_state { Tx }
import server/store
import ./calendar { Holidays }
import ./changes { are_all_changes, with_entries }
import ./districts { is_served }
import ./holiday_change { HolidayChange }
import ./phrase/parse { Reading }
import ./phrase/reading { Phrase }
import ./proposal { Proposal }
import ./schedule { Schedule }

// Clerks have role 0.
pub const editor_role = 1

// The id of a region, a district or a clinic. It has one spelling, and is safe in a URL.
pub type Code = Text where is_code(it), "must be 1 to 64 lower-case letters, digits or hyphens"

fn is_code(text: Str) -> Bool {
  1 <= text.size <= 64 and text.bytes.all(byte => byte is 'a'..='z' | '0'..='9' | '-')
}

pub type Name = Text where not it.is_blank() and it.size <= 200, "must be 1 to 200 bytes of text"

pub data District { name: Name, region: Code }

pub data Clerk { region: Code }

// What holds a row, apart from its phrase.
pub type RowFault = district_not_in_region | clinic_listed_twice

// `reading` is kept as it was on the day of the upload, since a date with no year depends on that.
pub data Row {
  clinic: Code,
  name: Name,
  district: Code,
  phrase: Phrase,
  reading: Reading,
  fault: RowFault?,
}

// Returns none if the row is held.
pub fn Row.clear_schedule(self) -> Schedule? {
  claim (result is none) == (@fault is not none or @reading.outcome is :held(_))
  claim if result is some(hours) {
    @reading.outcome is :clear(clear) and clear.schedule == hours
  }

  if @fault is none and @reading.outcome is :clear(clear) { clear.schedule } else { none }
}

// Every row that isn't accepted goes back to the clerk, and this says why.
pub type Verdict =
  | accepted
  | held
  | superseded  // A later upload has already given the clinic its hours.
  | excluded    // The row was clear, but the editor returned it.

pub type Note = Text where it.size <= 2_000

// It has a verdict for each row, in order.
pub data Decision { editor: Text, at: Moment, verdicts: List<Verdict>, note: Note }

pub data Upload {
  region: Code,
  clerk: Text,
  sent_at: Moment,
  row_count: Int,
  held_count: Int,
  decision: Decision? = none,
}

pub data UploadIndexes { region: store.Index<Text>, pending_in: store.Index<Text> }

pub UploadIndexes is store.Indexes<Text, Upload> {
  fn add_keys(edit self, _id: Text, upload: Upload) {
    @region.add(upload.region)
    if upload.decision is none { @pending_in.add(upload.region) }
  }
}

// A clinic's entry in the directory, with the upload and the row that it came from.
pub data Clinic { name: Name, district: Code, schedule: Schedule, upload: Text, row: Int }

// A clinic's region and id. Each region has its own ids, so no clerk can reach another's clinic.
pub type ClinicKey = (Text, Text)

pub data ClinicIndexes { district: store.Index<Text> }

pub ClinicIndexes is store.Indexes<ClinicKey, Clinic> {
  fn add_keys(edit self, _key: ClinicKey, clinic: Clinic) { @district.add(clinic.district) }
}

// What's kept of a clinic that was taken off the directory: the upload that had closed it.
pub data Delisting { upload: Text }

pub data Holiday { name: Name }

pub Holiday is Bytes  // so that a token can cover it

// In date order.
pub type HolidayList = List<(DayNumber, Holiday)>

pub type State {
  pub districts: store.Table<Text, District> = store.Table(),
  // `publish` and `delist` are the only ways to change it.
  pub readonly clinics: store.Table<ClinicKey, Clinic, store.InMemory, ClinicIndexes> =
    store.Table(),
  // Each clinic's latest, which stays even if the clinic is listed again.
  pub readonly delistings: store.Table<ClinicKey, Delisting> = store.Table(),
  pub clerks: store.Table<Text, Clerk> = store.Table(),  // by member id
  // A later upload's id sorts after an earlier one's.
  pub uploads: store.Table<Text, Upload, store.InMemory, UploadIndexes> = store.Table(),
  pub rows: store.Table<(Text, Int), Row> = store.Table(),  // by upload, and number from 1
  // `change_holidays` is the only way to change it.
  pub readonly holidays: store.Table<DayNumber, Holiday> = store.Table(),
}

pub State is store.Tables

pub fn State.holiday_days(self) -> Holidays {
  claim every day: Int {
    result.has(day) == any listed: DayNumber { listed == day and @holidays.row(listed) is not none }
  }

  Set.of(@holidays.all().keys().map(day => Int(day)))
}

pub fn State.last_holiday(self) -> Date? {
  @holidays.all().keys().last().map(day => Date.from_day_number(day))
}

// The upload that last gave a clinic its hours, even if it's been taken off the directory since.
pub fn State.latest_upload(self, key: ClinicKey) -> Text? {
  if @clinics.get(key) is some(listed) { listed.upload } else { @delistings.get(key)?.upload }
}

// Lists a proposal's entries, if `token` shows that the editor has previewed it today.
pub fn State.publish(edit self, tx: Tx, proposal: Proposal, today: Date, token: Str) {
  // The proposal is for the directory and the holidays as they stand, and not as they once were.
  proved require are_all_changes(self, proposal.entries, proposal.districts)
  proved require proposal.holidays == @holidays.entries()

  claim succeeds == (token == proposal.token(tx.user_id, today))
  claim if fails { identical(self, old self) }

  // The directory becomes just what the preview foretold.
  claim if succeeds {
    every key: ClinicKey {
      @clinics.row(key) == with_entries(old self, proposal.entries).get(key)
    }
  }

  if token != proposal.token(tx.user_id, today) {
    fail error.conflict("preview these rows again, as things now stand", code: "stale_preview")
  }

  for key, clinic in proposal.entries { @clinics.put(key, clinic) }
}

// Takes a clinic off the directory. It has no opening hours, so there's no loss to preview.
pub fn State.delist(edit self, key: ClinicKey) {
  claim succeeds == ((old @clinics).row(key) is some(listed) and listed.schedule.openings.size == 0)
  claim if fails { identical(self, old self) }

  // Just that clinic goes, and the uploads and holidays stay as they are.
  claim if succeeds {
    every other: ClinicKey {
      @clinics.row(other) == if other == key { none } else { (old @clinics).row(other) }
    }
  }

  claim identical(self, State { ..old self, clinics: @clinics, delistings: @delistings })

  // So the same rows are superseded as before, and a new upload isn't.
  claim every any_key: ClinicKey { @latest_upload(any_key) == (old self).latest_upload(any_key) }

  // No district's gaps change, whatever holidays are ever listed.
  claim every holidays: Holidays {
    every district: Text {
      every minute: Int {
        is_served(@clinics.contents(), holidays, district, minute)
          == is_served((old @clinics).contents(), holidays, district, minute)
      }
    }
  }

  clinic = error.found(@clinics.get(key))
  if not clinic.schedule.openings.is_empty() {
    fail error.conflict("its clerk has to upload it as closed first", code: "has_hours")
  }

  @delistings.put(key, Delisting { upload: clinic.upload })
  @clinics.remove(key)
}

// Adds and removes holidays, if `token` shows that the editor has previewed that today.
pub fn State.change_holidays(edit self, tx: Tx, change: HolidayChange, today: Date, token: Str) {
  proved require change.is_for(self)

  claim succeeds == (token == change.token(tx.user_id, today))
  claim if fails { identical(self, old self) }

  // The list gets just the days that the preview foretold.
  claim if succeeds {
    every day: DayNumber {
      (@holidays.row(day) is not none) == change.updated().has(day)
    }
  }

  if token != change.token(tx.user_id, today) {
    fail error.conflict("preview these dates again, as things now stand", code: "stale_preview")
  }

  for done, removed in change.removed {
    invariant every day: DayNumber {
      (@holidays.row(day) is not none)
        == ((old @holidays).row(day) is not none and not change.removed[..done].has(day))
    }

    @holidays.remove(removed)
  }

  for done, (added, holiday) in change.added {
    invariant every day: DayNumber {
      (@holidays.row(day) is not none)
        == (((old @holidays).row(day) is not none and not change.removed.has(day))
          or any (earlier, _) in change.added[..done] { earlier == day })
    }

    @holidays.put(added, holiday)
  }
}

pub const database = saved_state.Database<State>.new()

pub State is saved_state.Stored {
  keeps_members = true

  fn rules(before: State, after: State, edit tx: Tx) {
    // A new table won't compile until it's listed here.
    State { districts, clinics, delistings, clerks, uploads, rows, holidays } = after

    by_editor = tx.role >= editor_role
    only_editors = districts.all_changes(before.districts, (_, _, _) => by_editor)
      and clinics.all_changes(before.clinics, (_, _, _) => by_editor)
      and delistings.all_changes(before.delistings, (_, _, _) => by_editor)
      and clerks.all_changes(before.clerks, (_, _, _) => by_editor)
      and holidays.all_changes(before.holidays, (_, _, _) => by_editor)
    kept_only_editors =
      tx.keeps_rule("only an editor changes the directory, its clerks or holidays", only_editors)
    proved require kept_only_editors

    own_region = uploads.all_new_values(
      before.uploads,
      upload => upload.region,
      region => {
        clerks.get(tx.user_id) is some(clerk) and clerk.region == region
      },
    )
    kept_own_region = tx.keeps_rule("a clerk uploads only for their own region", own_region)
    proved require kept_own_region

    rows_are_fixed =
      rows.all_changes(before.rows, ((upload, _), _, _) => not before.uploads.has(upload))
    kept_rows_are_fixed = tx.keeps_rule("an upload's rows never change", rows_are_fixed)
    proved require kept_rows_are_fixed

    decided_once = uploads.all_changes(before.uploads, (_, was, now) => match (was, now) {
      (none, some(sent)) => sent.decision is none
      (some(pending), some(_)) => by_editor and pending.decision is none
      (_, none) => false
    })

    kept_decided_once = tx.keeps_rule("an upload is decided once, by an editor", decided_once)
    proved require kept_decided_once

    from_clear_rows = clinics.all_new_values(
      before.clinics,
      clinic => (clinic.upload, clinic.row, clinic.schedule),
      ((upload, number, schedule)) => {
        rows.get((upload, number)) is some(row) and row.clear_schedule() == schedule
      },
    )
    kept_from_clear_rows =
      tx.keeps_rule("a clinic's hours are those of a clear row", from_clear_rows)
    proved require kept_from_clear_rows

    only_closed = clinics.all_changes(before.clinics, (_, was, now) => match (was, now) {
      (some(removed), none) => removed.schedule.openings.is_empty()
      else => true
    })

    kept_only_closed = tx.keeps_rule("a clinic that has opening hours stays listed", only_closed)
    proved require kept_only_closed

    only_newer = clinics.all_changes(before.clinics, (key, _, _) => is_no_older(before, after, key))
      and delistings.all_changes(before.delistings, (key, _, _) => is_no_older(before, after, key))
    kept_only_newer = tx.keeps_rule("older hours never replace newer ones", only_newer)
    proved require kept_only_newer
  }
}

// A clinic's latest upload is never forgotten, and never goes back to an earlier one.
fn is_no_older(before: State, after: State, key: ClinicKey) -> Bool {
  was = before.latest_upload(key) else return true
  after.latest_upload(key) is some(now) and was <= now
}
