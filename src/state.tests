// These tests break each rule in `State.rules` on purpose. The routes never do, so nothing else
// would notice if a rule were weakened or removed.

// Returns whether the rules let `team` make this edit to `before`.
fn is_allowed(before: State, team: Str, make_edit: fn(edit State)) -> Bool {
  var after = copy before, tx = saved_state.fake_tx(team, Moment.epoch())
  make_edit(edit after)
  saved_state.run_rules(before, after, edit tx)
  tx.broken_rule is none
}

fn state_of(teams: [Str]) -> State {
  var state = State {}
  for team in teams { state.bridges.put(team, Private(team, Bridge())) }
  state
}

test "a team can change only its own bridge" {
  before = state_of(["ann"])
  expect is_allowed(before, "ann", state => state.bridges.remove("ann"))
  expect not is_allowed(before, "bo", state => state.bridges.remove("ann"))
  expect not is_allowed(before, "bo", state => state.bridges.put("bo", Private("ann", Bridge())))
}

test "a removed team's data is deleted, and nobody else's is" {
  var state = state_of(["ann", "bo"]), tx = saved_state.fake_tx("ann", Moment.epoch())
  state.remove_member(edit tx, "ann")
  expect state.bridges.all().keys() == ["bo"]
}
