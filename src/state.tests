// These tests break each rule in `State.rules` on purpose. The routes never do, so nothing else
// would notice if a rule were weakened or removed.

import time
import ./phrase/reading { read_phrase }

const clerk_role = 0

fn is_allowed(before: State, role: Int, make_edit: fn(edit State)) -> Bool {
  var after = copy before, tx = saved_state.fake_tx("ann", Moment.epoch(), role)
  make_edit(edit after)
  saved_state.run_rules(before, after, edit tx)
  tx.broken_rule is none
}

fn add_district(edit state: State) {
  state.districts.put("hull", District { name: "Hull", region: "west" })
}

test "only an editor adds a district" {
  expect is_allowed(State {}, editor_role, state => add_district(edit state))
  expect not is_allowed(State {}, clerk_role, state => add_district(edit state))
}

test "only an editor gives a clerk a region" {
  clerk = Clerk { region: "west" }
  expect is_allowed(State {}, editor_role, state => state.clerks.put("ann", clerk))
  expect not is_allowed(State {}, clerk_role, state => state.clerks.put("ann", clerk))
}

test "only an editor lists a holiday" {
  holiday = Holiday { name: "Canada Day" }
  expect is_allowed(State {}, editor_role, state => state.holidays.put(21_000, holiday))
  expect not is_allowed(State {}, clerk_role, state => state.holidays.put(21_000, holiday))
}

fn row(hours: Str) -> Row {
  reading = read_phrase(hours, time.Date { year: 2027, month: 1, day: 6 })
  Row { clinic: "main", name: "Main", district: "hull", phrase: hours, reading, fault: none }
}

fn add_upload(edit state: State, id: Str, region: Str, hours: Str) {
  upload = Upload { region, clerk: "ann", sent_at: Moment.epoch(), row_count: 1, held_count: 0 }
  state.uploads.put(id, upload)
  state.rows.put((id, 1), row(hours))
}

// Ann is a clerk of the west, and has sent upload u1.
fn with_upload() -> State {
  var state = State {}
  state.clerks.put("ann", Clerk { region: "west" })
  add_upload(edit state, "u1", "west", "Mon 9-5")
  state
}

test "a clerk uploads only for their own region" {
  expect is_allowed(with_upload(), clerk_role, it => add_upload(edit it, "u2", "west", "24/7"))
  expect not is_allowed(with_upload(), clerk_role, it => add_upload(edit it, "u2", "east", "24/7"))
}

test "an upload's rows never change" {
  expect not is_allowed(
    with_upload(),
    editor_role,
    it => it.rows.put(("u1", each(1, 2)), row("24/7")),
  )
  expect not is_allowed(with_upload(), editor_role, it => it.rows.remove(("u1", 1)))
}

fn decide(edit state: State, note: Note) {
  decision = Decision { editor: "eve", at: Moment.epoch(), verdicts: [:accepted], note }
  _ = state.uploads.update("u1", upload => { upload.decision = decision })
}

test "an upload is decided once, by an editor" {
  var state = with_upload()
  expect is_allowed(state, editor_role, it => decide(edit it, ""))
  expect not is_allowed(state, clerk_role, it => decide(edit it, ""))
  decide(edit state, "")
  expect not is_allowed(state, editor_role, it => decide(edit it, "again"))
  expect not is_allowed(state, editor_role, it => it.uploads.remove("u1"))
}

fn list_clinic(edit state: State, upload: Str, hours: Str) {
  schedule = row(hours).clear_schedule() else panic("those hours are clear")
  state.clinics.put(("west", "main"), Clinic {
    name: "Main",
    district: "hull",
    schedule,
    upload,
    row: 1,
  })
}

test "a clinic gets only a clear row's hours, and only from an editor" {
  var state = with_upload()
  add_upload(edit state, "u2", "west", "Mon 9-5, perhaps")
  expect is_allowed(state, editor_role, it => list_clinic(edit it, "u1", "Mon 9-5"))
  expect not is_allowed(state, clerk_role, it => list_clinic(edit it, "u1", "Mon 9-5"))
  expect not is_allowed(state, editor_role, it => list_clinic(edit it, "u1", "24/7"))
  expect not is_allowed(state, editor_role, it => list_clinic(edit it, "u2", "Mon 9-5"))
}

test "older hours never replace newer ones" {
  var state = with_upload()
  add_upload(edit state, "u2", "west", "24/7")
  list_clinic(edit state, "u2", "24/7")
  expect not is_allowed(state, editor_role, it => list_clinic(edit it, "u1", "Mon 9-5"))
}

const main_key: ClinicKey = ("west", "main")

// Main is listed with these hours, from upload u2.
fn with_clinic(hours: Str) -> State {
  var state = with_upload()
  add_upload(edit state, "u2", "west", hours)
  list_clinic(edit state, "u2", hours)
  state
}

fn take_off(edit state: State, upload: Str) {
  state.clinics.remove(main_key)
  state.delistings.put(main_key, Delisting { upload })
}

test "only an editor takes a clinic off, and only one that has no opening hours" {
  expect is_allowed(with_clinic("closed"), editor_role, it => take_off(edit it, "u2"))
  expect not is_allowed(with_clinic("closed"), clerk_role, it => take_off(edit it, "u2"))
  expect not is_allowed(State {}, clerk_role, it => take_off(edit it, "u2"))
  expect not is_allowed(with_clinic("Mon 9-5"), editor_role, it => take_off(edit it, "u2"))
}

test "taking a clinic off makes no room for older hours" {
  var state = with_clinic("closed")
  expect not is_allowed(state, editor_role, it => it.clinics.remove(main_key))
  expect not is_allowed(state, editor_role, it => take_off(edit it, "u1"))

  take_off(edit state, "u2")
  add_upload(edit state, "u3", "west", "24/7")
  expect not is_allowed(state, editor_role, it => it.delistings.remove(main_key))
  expect not is_allowed(state, editor_role, it => list_clinic(edit it, "u1", "Mon 9-5"))
  expect is_allowed(state, editor_role, it => list_clinic(edit it, "u3", "24/7"))
}
