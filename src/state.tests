// These tests break each rule in `State.rules` on purpose. The routes never do, so nothing else
// would notice if a rule were weakened or removed.

import time
import ./phrase/reading { read_phrase }

const clerk_role = 0

fn is_allowed(before: State, role: Int, make_edit: fn(edit State)) -> Bool {
  var after = copy before, tx = saved_state.fake_tx("ann", Moment.epoch(), role)
  make_edit(edit after)
  saved_state.run_rules(before, after, edit tx)
  tx.broken_rule is none
}

fn add_district(edit state: State) {
  state.districts.put("hull", District { name: "Hull", region: "west" })
}

test "only an editor adds a district" {
  expect is_allowed(State {}, editor_role, state => add_district(edit state))
  expect not is_allowed(State {}, clerk_role, state => add_district(edit state))
}

test "only an editor gives a clerk a region" {
  clerk = Clerk { region: "west" }
  expect is_allowed(State {}, editor_role, state => state.clerks.put("ann", clerk))
  expect not is_allowed(State {}, clerk_role, state => state.clerks.put("ann", clerk))
}

fn row(hours: Str) -> Row {
  reading = read_phrase(hours, time.Date { year: 2027, month: 1, day: 6 })
  Row { clinic: "main", name: "Main", district: "hull", phrase: hours, reading, fault: none }
}

fn add_upload(edit state: State, id: Str, region: Str, hours: Str) {
  upload = Upload { region, clerk: "ann", sent_at: Moment.epoch(), row_count: 1, held_count: 0 }
  state.uploads.put(id, upload)
  state.rows.put((id, 1), row(hours))
}

// Ann is a clerk of the west, and has sent upload u1.
fn with_upload() -> State {
  var state = State {}
  state.clerks.put("ann", Clerk { region: "west" })
  add_upload(edit state, "u1", "west", "Mon 9-5")
  state
}

test "a clerk uploads only for their own region" {
  expect is_allowed(with_upload(), clerk_role, it => add_upload(edit it, "u2", "west", "24/7"))
  expect not is_allowed(with_upload(), clerk_role, it => add_upload(edit it, "u2", "east", "24/7"))
}

test "an upload's rows never change" {
  expect not is_allowed(
    with_upload(),
    editor_role,
    it => it.rows.put(("u1", each(1, 2)), row("24/7")),
  )
  expect not is_allowed(with_upload(), editor_role, it => it.rows.remove(("u1", 1)))
}
