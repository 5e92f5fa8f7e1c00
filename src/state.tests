// These tests break each rule in `State.rules` on purpose. The routes never do, so nothing else
// would notice if a rule were weakened or removed.

const clerk_role = 0

fn is_allowed(before: State, role: Int, make_edit: fn(edit State)) -> Bool {
  var after = copy before, tx = saved_state.fake_tx("ann", Moment.epoch(), role)
  make_edit(edit after)
  saved_state.run_rules(before, after, edit tx)
  tx.broken_rule is none
}

fn add_district(edit state: State) {
  state.districts.put("hull", District { name: "Hull", region: "west" })
}

test "only an editor adds a district" {
  expect is_allowed(State {}, editor_role, state => add_district(edit state))
  expect not is_allowed(State {}, clerk_role, state => add_district(edit state))
}

test "only an editor gives a clerk a region" {
  clerk = Clerk { region: "west" }
  expect is_allowed(State {}, editor_role, state => state.clerks.put("ann", clerk))
  expect not is_allowed(State {}, clerk_role, state => state.clerks.put("ann", clerk))
}
