// These tests break each rule in `State.rules` on purpose. The routes never do, so nothing else
// would notice if a rule were weakened or removed.
import server/members
import ./samples { at_noon, noon, planned_bridge, ready_bridge, running }

// Returns whether the rules let `team` make this edit to `before`.
fn is_allowed(before: State, team: Str, make_edit: fn(edit State)) -> Bool {
  var after = copy before, tx = saved_state.fake_tx(team, noon)
  make_edit(edit after)
  saved_state.run_rules(before, after, edit tx)
  tx.broken_rule is none
}

const midspan = Stage { name: "midspan", critical_beams: ["deck"] }

fn add_stage(edit state: State, team: Str, id: Str) {
  state.stages.put((team, id), Private(team, midspan))
}

fn state_of(teams: [Str]) -> State {
  var state = State {}
  for team in teams {
    state.bridges.put(team, Private(team, Bridge()))
    add_stage(edit state, team, "first")
  }

  state
}

test "a team can change only its own bridge" {
  before = state_of(["ann"])
  expect is_allowed(before, "ann", state => state.bridges.remove("ann"))
  expect not is_allowed(before, "bo", state => state.bridges.remove("ann"))
  expect not is_allowed(before, "bo", state => state.bridges.put("bo", Private("ann", Bridge())))
}

test "a team can change only its own stages" {
  before = state_of(["ann"])
  expect is_allowed(before, "ann", state => state.stages.remove(("ann", "first")))
  expect not is_allowed(before, "bo", state => state.stages.remove(("ann", "first")))
  expect not is_allowed(
    before,
    "bo",
    state => state.stages.put(("bo", "1"), Private("ann", midspan)),
  )
}

test "a team has at most 10,000 stages" {
  count = each(10_000, 10_001)
  allowed =
    is_allowed(State {}, "ann", state => for i in 0..count { add_stage(edit state, "ann", "{i}") })
  expect allowed == (count == 10_000)
}

fn put_bridge(edit state: State, take bridge: Bridge) {
  state.bridges.put("ann", Private("ann", bridge))
}

test "the timetable is planned for its stage's critical beams" {
  var state = state_of(["ann"])
  expect is_allowed(state, "ann", after => put_bridge(edit after, planned_bridge()))

  wider = Private("ann", Stage { ..midspan, critical_beams: ["deck", "leg"] })
  expect not is_allowed(state, "ann", after => {
    after.stages.put(("ann", "first"), wider)
    put_bridge(edit after, planned_bridge())
  })

  put_bridge(edit state, planned_bridge())
  expect not is_allowed(state, "ann", after => after.stages.put(("ann", "first"), wider))
  expect not is_allowed(state, "ann", after => after.stages.remove(("ann", "first")))
}

test "interference is remembered until a sensor is deleted" {
  var before = state_of(["ann"]), bridge = planned_bridge()
  put_bridge(edit before, bridge)
  bridge.unmount(2, at_noon("t2"))
  expect is_allowed(before, "ann", state => put_bridge(edit state, bridge))

  // A move mustn't be made by deleting the sensor and mounting it again.
  bridge.mount(2, "arch", at_noon("unused"))
  expect not is_allowed(before, "ann", state => put_bridge(edit state, bridge))
}

fn add_record(edit state: State, team: Str, at: Moment = noon) {
  state.records.put((team, "first"), Private(team, Record(ready_bridge(), 0, at)))
}

fn load_first(edit state: State) {
  add_record(edit state, "ann")
  state.stages.put(("ann", "first"), Private("ann", Stage { ..midspan, loaded_at: noon }))
}

test "a stage is loaded only while it's ready" {
  var before = state_of(["ann"])
  put_bridge(edit before, planned_bridge())
  expect not is_allowed(before, "ann", load_first)
  put_bridge(edit before, ready_bridge())
  expect is_allowed(before, "ann", load_first)

  var out_of_step = ready_bridge()
  out_of_step.check_in([1, 3], [running("t0", 3, [0, 4])], at_noon("unused"))
  put_bridge(edit before, out_of_step)
  expect not is_allowed(before, "ann", load_first)
}

test "a load is dated when it's recorded" {
  var before = state_of(["ann"])
  put_bridge(edit before, ready_bridge())
  loaded_at = each(noon - 1ms, noon + 1ms)
  expect not is_allowed(before, "ann", state => {
    add_record(edit state, "ann", loaded_at)
    state.stages.put(("ann", "first"), Private("ann", Stage { ..midspan, loaded_at }))
  })
}

test "a loaded stage is kept until its team leaves" {
  var before = state_of(["ann"])
  load_first(edit before)
  expect not is_allowed(before, "ann", state => state.stages.remove(("ann", "first")))
  expect not is_allowed(before, "ann", state => add_stage(edit state, "ann", "first"))
  var tx = saved_state.fake_tx("ann", noon)
  expect is_allowed(before, "ann", state => _ = state.remove_member(edit tx, "ann"))
}

fn may_save_first(before: State, stage: Stage) -> Bool {
  is_allowed(before, "ann", state => state.stages.put(("ann", "first"), Private("ann", stage)))
}

test "the only change to a loaded stage is one unloading, dated when it's recorded" {
  loaded = Stage { ..midspan, loaded_at: each(noon - 1h, noon + 1h) }
  unloaded = Stage { ..loaded, unloaded_at: noon }
  var before = state_of(["ann"])
  put_bridge(edit before, ready_bridge())
  expect not is_allowed(before, "ann", state => {
    load_first(edit state)
    state.stages.put(("ann", "first"), Private("ann", Stage { ..unloaded, loaded_at: noon }))
  })

  before.stages.put(("ann", "first"), Private("ann", loaded))
  expect may_save_first(before, unloaded)
  expect not may_save_first(before, Stage { ..loaded, unloaded_at: noon - 1ms })
  expect not may_save_first(before, Stage { ..loaded, weight_kg: 1 })
  expect not may_save_first(before, Stage { ..unloaded, weight_kg: 1 })
  expect not may_save_first(before, Stage { ..unloaded, loaded_at: noon })

  before.stages.put(("ann", "first"), Private("ann", Stage { ..loaded, unloaded_at: noon - 1m }))
  expect not may_save_first(before, unloaded) and not may_save_first(before, loaded)
  expect not is_allowed(before, "ann", state => state.stages.remove(("ann", "first")))
}

test "a true zero is taken only on a bare bridge" {
  var before = state_of(["ann"]), bridge = planned_bridge()
  if each(false, true) { expect bridge.zero(2, 100, noon) }
  put_bridge(edit before, bridge)
  expect bridge.zero(2, none, noon)
  expect is_allowed(before, "ann", state => put_bridge(edit state, bridge))

  load_first(edit before)
  expect not is_allowed(before, "ann", state => put_bridge(edit state, bridge))
  expect bridge.zero(2, 0, noon)
  expect is_allowed(before, "ann", state => put_bridge(edit state, bridge))
}

test "each load is given a record, and nothing else is" {
  var before = state_of(["ann"])
  put_bridge(edit before, ready_bridge())
  loaded = Stage { ..midspan, loaded_at: noon }
  expect not may_save_first(before, loaded)
  expect not is_allowed(before, "ann", state => add_record(edit state, "ann"))
  expect not is_allowed(before, "ann", state => {
    load_first(edit state)
    add_record(edit state, "ann", noon - 1ms)
  })

  // This stage was loaded before records were kept.
  before.stages.put(("ann", "first"), Private("ann", loaded))
  expect not is_allowed(before, "ann", state => add_record(edit state, "ann"))
}

test "a record never changes, and only its own team can remove it, by leaving" {
  var before = state_of(["ann"])
  load_first(edit before)
  team = each("ann", "bo")
  expect not is_allowed(before, team, state => add_record(edit state, "ann", noon + 1m))
  expect not is_allowed(before, team, state => state.records.remove(("ann", "first")))
  expect not is_allowed(before, team, state => {
    state.bridges.remove("ann")
    state.stages.remove(("ann", "first"))
  })
}

test "a team that still has its account can't remove a loaded stage" {
  var joining = saved_state.fake_tx("", noon)
  team = copy members.add_account(edit joining, "ann", members.no_password(), database).id
  var before = state_of([team]), tx = saved_state.fake_tx(team, noon)
  before.stages.put((team, "first"), Private(team, Stage { ..midspan, loaded_at: noon }))
  var after = copy before
  _ = after.remove_member(edit tx, team)

  has_account = each(true, false)
  if has_account { tx.members = joining.members }
  saved_state.run_rules(before, after, edit tx)
  expect (tx.broken_rule is not none) == has_account
}

test "a removed team's data is deleted, and nobody else's is" {
  var state = state_of(["ann", "bo"]), tx = saved_state.fake_tx("ann", Moment.epoch())
  for team in ["ann", "bo"] { add_record(edit state, team) }
  expect not state.remove_member(edit tx, "ann")
  expect state.records.size() == 1 and state.records.has(("bo", "first"))
  expect state.bridges.all().keys() == ["bo"]
  expect state.stages.size() == 1 and state.stages.has(("bo", "first"))
}

fn State.row_count(self) -> Int { @bridges.size() + @stages.size() + @records.size() }

// A change holds the rows that it removes in memory, and there may be little to spare.
test "however much a removed team had, all of it goes, a few rows in each change" {
  var state = state_of(["ann", "bo"]), tx = saved_state.fake_tx("ann", noon)
  (count, loaded_every) = (each(0, 1, 49, 50, 51, 100, 1_000), each(1, 3, 1_000))
  record = Private("ann", Record(ready_bridge(), 0, noon))
  for i in 1..=count {
    add_stage(edit state, "ann", "{i}")
    if i % loaded_every != 0 { continue }
    state.stages.put(("ann", "{i}"), Private("ann", Stage { ..midspan, loaded_at: noon }))
    state.records.put(("ann", "{i}"), record)
  }

  others = state_of(["bo"]).row_count()
  while state.row_count() > others {
    before = state.row_count()
    expect is_allowed(state, "ann", after => _ = after.remove_member(edit tx, "ann"))
    has_more = state.remove_member(edit tx, "ann")
    expect has_more == (state.row_count() > others)
    expect 0 < before - state.row_count() <= 200
  }

  expect state.bridges.has("bo") and state.stages.has(("bo", "first"))
}
