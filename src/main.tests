// These tests run the real server on a simulated network, disk and clock.
import json
import tasks
import time
import server/access_test { Customer }
import server/request_search
import server/scenarios {
  Reply, anonymous, becomes_true, day, kill, move_clock, set_disk_fault, start, stored_rows, wait,
}
import server/two_worlds
import ./samples { healthy, running }
import ./scenes/helpers {
  id_in, is_conflict, log_in, new_team, readings_in, sign_up, Team, zeroed_team,
}
import ./sensor { CheckIn, SensorId }

pub fn with_server(scenario: fn()) { scenarios.run(main, scenario) }

// Readies a stage for sensor 2's beam, with sensor 1 as its relay, and returns the stage's path.
fn Team.ready_stage(self, beam: Str) -> Text {
  _ = @check_in([healthy(1, [0, 2]), healthy(2, [1])])
  _ = @captain.post("/sensors/2/zero", "")
  @next_stage(beam)
}

// The same for a later stage, which keeps sensor 2's zero.
fn Team.next_stage(self, beam: Str) -> Text {
  stage = @add_stage([beam])
  timetable = @captain.post("{stage}/timetable", `{"slot_count":9}`).text_at("id")
  _ = @check_in([running(timetable, 1, [0, 2]), running(timetable, 2, [1])])
  stage
}

test "only a live key can check in, and it can't act as the captain" with scenarios {
  with_server(() => {
    team = new_team("ann", ["deck"])
    expect team.captain.post("/check-ins", `{"gateway_hears":[],"sensors":[]}`).status() == 401
    expect team.gateway.put("/sensors/1", `{"beam":"leg"}`).status() == 401
    expect team.captain.get("/keys").text_at("keys.0.id") == team.key_id
    expect team.captain.delete("/keys/{team.key_id}").status() == 204
    expect team.check_in([]).status() == 401
  })
}

test "a zero needs a responding sensor, and lasts until it restarts or moves" with scenarios {
  with_server(() => {
    team = new_team("ann", ["deck"])
    expect team.captain.post("/sensors/2/zero", "").status() == 404
    expect team.captain.post("/sensors/1/zero", "").text_at("error") == "sensor_silent"
    _ = team.check_in([healthy(1, [0])])
    expect team.captain.post("/sensors/1/zero", "").status() == 204

    wait(1h)
    _ = team.check_in([healthy(1, [0])])
    _ = team.captain.put("/sensors/1", `{"beam":"deck"}`)
    expect team.captain.get("/sensors").json_at("sensors.0.zeroed") == "true"

    _ = if each(true, false) {
      team.check_in([CheckIn { ..healthy(1, [0]), boot: 2 }])
    } else {
      team.captain.put("/sensors/1", `{"beam":"leg"}`)
    }

    _ = team.check_in([healthy(1, [0])])
    expect team.captain.get("/sensors").json_at("sensors.0.zeroed") == "false"
  })
}

test "a load is listed with the time that it happened, however often it's sent" with scenarios {
  with_server(() => {
    team = new_team("ann", ["leg", "deck"])
    stage = team.ready_stage("deck")
    wait(10s)
    expect team.captain.get("/stages").json_at("stages.0.loaded_at") == "null"
    sent_at = Clock.now()
    expect team.captain.post("{stage}/load", "").status() == 204
    answered_at = Clock.now()

    wait(10s)
    expect team.captain.post("{stage}/load", "").text_at("error") == "already_loaded"
    loaded_at = time.parse(team.captain.get("/stages").text_at("stages.0.loaded_at"))
    expect loaded_at is some(at) and sent_at <= at <= answered_at
  })
}

test "when loads race with a sensor's restart, the weight is recorded at most once" with scenarios {
  with_server(() => {
    team = new_team("ann", ["leg", "deck"])
    stage = team.ready_stage("deck")
    statuses = simulate(only: [], () => tasks.map_index(3, i => {
      if i == 1 {
        return team.check_in([CheckIn { ..healthy(2, [1]), boot: 2 }]).status()
      }

      team.captain.post("{stage}/load", "").status()
    }))

    if team.status(stage) == "loaded" {
      expect statuses.sorted() == [200, 204, 409]
    } else {
      expect statuses == [409, 200, 409] and team.status(stage) == "not_ready"
    }
  })
}

test "whatever fails, an acknowledged load is kept and a retry gets the same answer"
    with scenarios {
  with_server(() => {
    team = new_team("ann", ["leg", "deck"])
    stage = team.ready_stage("deck")
    captain = team.captain.with_header("idempotency-key", "first weight")
    reply = simulate(() => captain.post("{stage}/load", ""))
    if reply.end is :status(204) { expect team.status(stage) == "loaded" }

    // The fault may have outlasted the sensors' check-ins.
    timetable = team.gateway.get("/timetable").text_at("id")
    _ = team.check_in([running(timetable, 1, [0, 2]), running(timetable, 2, [1])])
    expect captain.post("{stage}/load", "").status() == 204 and team.status(stage) == "loaded"
    expect team.record(stage).status() == 200
  })
}

// This fault refuses every write, even one that would go in the store's reserve.
test "a weight stays on until its unloading can be saved" with scenarios {
  with_server(() => {
    rig = new_rig("ann", ["deck"])
    rig.load(rig.a)
    set_disk_fault(:full)
    expect rig.team.captain.post("{rig.a}/unload", "").status() == 507
    rig.team.expect_weights(100, [rig.a])
    set_disk_fault(:ok)
    rig.unload(rig.a)
  })
}

test "whatever fails, a weight comes off exactly when its stage is unloaded" with scenarios {
  with_server(() => {
    rig = new_rig("ann", ["deck"])
    rig.load(rig.a)
    reply = simulate(() => rig.team.captain.post("{rig.a}/unload", ""))
    if rig.team.status(rig.a) != "unloaded" {
      expect reply.end is not :status(204)
      rig.team.expect_weights(100, [rig.a])
      rig.unload(rig.a)
    }

    rig.team.expect_weights(0, [])
  })
}

// A team whose sensors are switched on, and its stages of 100, 50 and 25 kg for the deck.
data Rig { team: Team, reports: List<CheckIn>, a: Text, b: Text, c: Text }

// Each sensor is linked straight to the gateway, and has a true zero.
fn new_rig(name: Str, beams: [Str]) -> Rig {
  team = zeroed_team(name, beams)
  a = team.add_stage(["deck"], 100)
  b = team.add_stage(["deck"], 50)
  c = team.add_stage(["deck"], 25)
  Rig { team, reports: team.reports, a, b, c }
}

// Plans the stage, and has every sensor confirm.
fn Rig.prepare(self, stage: Str) {
  timetable = @team.plan(stage)
  _ = @team.check_in(@reports.map(report => CheckIn { ..report, timetable }))
}

fn Rig.load(self, stage: Str) {
  @prepare(stage)
  expect @team.captain.post("{stage}/load", "").status() == 204
}

fn Rig.unload(self, stage: Str) {
  expect @team.captain.post("{stage}/unload", "").status() == 204
}

test "a weight comes off once, and its stage can't then be loaded or deleted" with scenarios {
  with_server(() => {
    rig = new_rig("ann", ["deck", "leg"])
    captain = rig.team.captain
    expect is_conflict(captain.post("{rig.a}/unload", ""), "not_loaded")
    expect rig.team.record(rig.a).status() == 404
    rig.load(rig.a)
    before = captain.get("/stages")
    expect before.json_at("stages.0.unloaded_at") == "null"

    wait(10s)
    sent_at = Clock.now()
    rig.unload(rig.a)
    answered_at = Clock.now()

    wait(10s)
    expect is_conflict(captain.post("{rig.a}/unload", ""), "not_loaded")
    expect is_conflict(captain.post("{rig.a}/load", ""), "already_loaded")
    expect is_conflict(captain.delete(rig.a), "already_loaded")
    expect rig.team.status(rig.a) == "unloaded"

    after = captain.get("/stages")
    expect after.text_at("stages.0.loaded_at") == before.text_at("stages.0.loaded_at")
    unloaded_at = time.parse(after.text_at("stages.0.unloaded_at"))
    expect unloaded_at is some(at) and sent_at <= at <= answered_at
  })
}

test "a weight comes off whatever the state of the sensors, the timetable or the clock"
    with scenarios {
  with_server(() => {
    rig = new_rig("ann", ["deck", "leg"])
    rig.load(rig.a)
    match each("silence", "no sensor", "another timetable", "clock set back") {
      "silence" => wait(30s)
      "no sensor" => _ = rig.team.captain.delete("/sensors/1")
      "another timetable" => _ = rig.team.plan(rig.b)
      else => move_clock(-1h)
    }

    rig.unload(rig.a)
    expect rig.team.status(rig.a) == "unloaded"
  })
}

test "the bridge has the weights that are on, in the order that they were loaded" with scenarios {
  with_server(() => {
    rig = new_rig("ann", ["deck", "leg"])
    rig.team.expect_weights(0, [])
    clock_change = each(0s, -1h)
    for stage in [rig.b, rig.a, rig.c] {
      rig.load(stage)
      move_clock(clock_change)
      _ = rig.team.check_in(rig.reports)
    }

    rig.team.expect_weights(175, [rig.b, rig.a, rig.c])
    rig.unload(rig.a)
    rig.team.expect_weights(75, [rig.b, rig.c])

    listed = rig.team.captain.get("/stages").body
    kill()
    start([])
    rig.team.expect_weights(75, [rig.b, rig.c])
    expect rig.team.captain.get("/stages").body == listed and rig.team.status(rig.a) == "unloaded"
    expect [rig.a, rig.b, rig.c].map(stage => rig.team.record(stage).int_at("total_kg"))
      == [150, 50, 175]

    wait(30s)
    rig.unload(rig.b)
    rig.team.expect_weights(25, [rig.c])
  })
}

test "a sensor that's zeroed under load covers nothing until it's zeroed on a bare bridge"
    with scenarios {
  with_server(() => {
    var rig = new_rig("ann", ["deck", "leg"])
    team = copy rig.team
    rig.load(rig.a)
    rig.reports[0].boot = 2
    _ = team.check_in(rig.reports)
    rig.prepare(rig.b)
    restarted = team.readiness(rig.b)
    expect restarted.text_at("status") == "not_ready"
      and restarted.json_at("needs_zeroing") == "[1]"
    expect restarted.json_at("needs_unloading") == "true"

    team.zero(1)
    under_load = team.readiness(rig.b)
    expect under_load.text_at("status") == "not_ready"
    expect under_load.json_at("uncovered_beams") == `["deck"]`
    expect under_load.json_at("needs_zeroing") == "[]"
    expect under_load.json_at("needs_unloading") == "true"
    expect under_load.json_at("sensors")
      == `[{"id":1,"beam":"deck","critical":true,"problems":["zeroed_under_load"]}]`
    expect is_conflict(team.captain.post("{rig.b}/load", ""), "not_ready")
    expect team.first_sensor("zeroed") == "true" and team.first_sensor("zeroed_under_kg") == "100"

    rig.unload(rig.a)
    bare = team.readiness(rig.b)
    expect bare.text_at("status") == "not_ready" and bare.json_at("needs_zeroing") == "[1]"
    expect bare.json_at("needs_unloading") == "false"

    team.zero(1)
    expect team.status(rig.b) == "ready" and team.first_sensor("zeroed_under_kg") == "null"
  })
}

test "a zero under a stage of 0 kg replaces a true one, and lasts until a restart or a move"
    with scenarios {
  with_server(() => {
    rig = new_rig("ann", ["deck", "leg"])
    (team, weightless) = (rig.team, rig.team.add_stage(["deck"]))
    rig.load(weightless)
    team.expect_weights(0, [weightless])
    team.zero(1)
    rig.prepare(rig.a)
    expect team.first_sensor("zeroed_under_kg") == "0"
    expect team.readiness(rig.a).json_at("sensors.0.problems") == `["zeroed_under_load"]`

    (change, problems) =
      each(("restart", `["not_zeroed"]`), ("move", `["silent","not_zeroed","no_route"]`))
    if change == "restart" {
      timetable = team.gateway.get("/timetable").text_at("id")
      _ = team.check_in([CheckIn { ..running(timetable, 1, [0]), boot: 2 }])
    } else {
      _ = team.captain.put("/sensors/1", `{"beam":"leg"}`)
    }

    expect team.first_sensor("zeroed_under_kg") == "null"
    expect team.readiness(rig.a).json_at("sensors.0.problems") == problems
  })
}

test "a sensor that's zeroed under load keeps its slots, and can relay" with scenarios {
  with_server(() => {
    rig = Rig { ..new_rig("ann", ["deck", "leg"]), reports: [healthy(1, [2]), healthy(2, [0, 1])] }
    _ = rig.team.check_in(rig.reports)
    rig.load(rig.a)
    before = rig.team.gateway.get("/timetable")
    expect before.json_at("sensors.0.route") == "[1,2,0]"

    rig.team.zero(2)
    rig.prepare(rig.b)
    expect rig.team.gateway.get("/timetable").json_at("slots") == before.json_at("slots")
    expect rig.team.status(rig.b) == "ready"
    expect rig.team.readiness(rig.b).json_at("needs_unloading") == "false"

    other = rig.team.readiness(rig.team.add_stage([each("leg", "brace")]))
    expect other.text_at("status") == "needs_timetable"
    expect other.json_at("needs_unloading") == "true"
  })
}

test "of two unloadings that race, just one is accepted" with scenarios {
  with_server(() => {
    rig = new_rig("ann", ["deck"])
    rig.load(rig.a)
    statuses = simulate(
      only: [],
      () => tasks.map_index(2, _ => rig.team.captain.post("{rig.a}/unload", "").status()),
    )
    expect statuses.sorted() == [204, 409]
  })
}

test "when unloadings race with a load and a zero, each weight is counted once" with scenarios {
  with_server(() => {
    rig = new_rig("ann", ["deck", "deck"])
    rig.load(rig.a)
    rig.prepare(rig.b)
    paths: List<Text> = ["{rig.a}/unload", "{rig.a}/unload", "{rig.b}/load", "/sensors/1/zero"]
    statuses = simulate(
      only: [],
      () => tasks.map_index(4, i => rig.team.captain.post(paths[i], "").status()),
    )
    expect statuses[..2].sorted() == [204, 409] and statuses[2..] == [204, 204]
    rig.team.expect_weights(50, [rig.b])
    expect rig.team.first_sensor("zeroed_under_kg") is "null" | "50" | "100" | "150"
  })
}

test "the bridge needs unloading only for want of a true zero, whatever the stage's status"
    with scenarios {
  with_server(() => {
    rig = new_rig("ann", ["deck", "deck"])
    for stage in [rig.a, rig.b] { rig.load(stage) }
    rig.unload(rig.a)
    rig.team.zero(1)
    wait(30s)
    stage = each(rig.a, rig.b, rig.c)
    expect rig.team.readiness(stage).json_at("needs_unloading") == "false"
    _ = rig.team.captain.delete("/sensors/2")
    expect rig.team.readiness(stage).json_at("needs_unloading") == "true"
  })
}

test "a record says how things stood at its load, whatever happens later" with scenarios {
  with_server(() => {
    rig = new_rig("ann", ["deck", "deck", "leg"])
    team = rig.team
    _ = team.captain.put("/sensors/4", `{"beam":"brace"}`)
    rig.load(rig.a)
    team.zero(2)
    rig.load(rig.b)

    (first, second) = (team.record(rig.a), team.record(rig.b))
    expect second.text_at("loaded_at") == team.captain.get("/stages").text_at("stages.1.loaded_at")
    expect second.int_at("total_kg") == 150
    expect second.text_at("timetable") == team.gateway.get("/timetable").text_at("id")
    sensors = [
      `{"id":1,"beam":"deck","sampling_hz":89,"zeroed_under_kg":null,"problems":[]}`,
      `{"id":2,"beam":"deck","sampling_hz":89,"zeroed_under_kg":100,"problems":["zeroed_under_load"]}`,
      `{"id":3,"beam":"leg","sampling_hz":22,"zeroed_under_kg":null,"problems":[]}`,
      `{"id":4,"beam":"brace","sampling_hz":0,"zeroed_under_kg":null,"problems":["silent","not_zeroed","no_route"]}`,
    ]

    expect second.json_at("sensors") == "[{sensors.join(",")}]"
    expect first.json_at("sensors.1.zeroed_under_kg") == "null"
    expect first.json_at("sensors.1.problems") == "[]"

    expect team.captain.put("/sensors/1", `{"beam":"leg"}`).status() == 204
    expect team.captain.delete("/sensors/3").status() == 204
    for stage in [rig.a, rig.b] { rig.unload(stage) }
    team.zero(2)
    _ = team.plan(rig.c)
    if each(false, true) {
      kill()
      start([])
    }

    expect team.record(rig.a).body == first.body and team.record(rig.b).body == second.body
  })
}

test "one team's weights are nothing to another team, or to a gateway" with scenarios {
  with_server(() => {
    ann = new_rig("ann", ["deck", "leg"])
    ann.load(ann.a)
    bo = new_rig("bo", ["deck", "leg"]).team
    bo.expect_weights(0, [])
    expect bo.first_sensor("zeroed") == "true" and bo.first_sensor("zeroed_under_kg") == "null"
    expect bo.record(ann.a).status() == 404
    expect bo.captain.post("{ann.a}/unload", "").status() == 404

    gateway = ann.team.gateway
    expect gateway.get("/bridge").status() == 401 and gateway.get("{ann.a}/record").status() == 401
    expect gateway.post("{ann.a}/unload", "").status() == 401
    ann.team.expect_weights(100, [ann.a])
  })
}

// Sensor 1 is on the deck and 2 on the leg. The first stage is ready, and the second isn't planned.
data Drafts { team: Team, first: Text, second: Text }

fn new_drafts() -> Drafts {
  team = zeroed_team("ann", ["deck", "leg"])
  paths = [
    `{"name":"first","critical_beams":["deck"],"weight_kg":500}`,
    `{"name":"second","critical_beams":["deck"],"weight_kg":25}`,
  ].map(draft => "/stages/{team.captain.post("/stages", draft).text_at("id")}")
  team.confirm(team.plan(paths[0]))
  Drafts { team, first: paths[0], second: paths[1] }
}

// Returns the corrected stage's JSON.
fn Team.correct(self, stage: Str, correction: Str) -> Text {
  reply = @captain.patch(stage, correction)
  expect reply.status() == 200
  reply.body
}

fn Team.listed(self, index: Int) -> Text { @captain.get("/stages").json_at("stages.{index}") }

// How a stage that has never been loaded is shown.
fn stage_json(path: Str, name: Str, critical_beams: List<Text>, weight_kg: Int) -> Text {
  fields = json.object()
    .put("id", id_in(path))
    .put("name", name)
    .put("critical_beams", critical_beams)
    .put("weight_kg", weight_kg)
    .finish()
  fields.trim_suffix(`}`) + `,"loaded_at":null,"unloaded_at":null}`
}

test "a stage whose weight is corrected stays ready, and is loaded with the new weight"
    with scenarios {
  with_server(() => {
    Drafts { team, first, .. } = new_drafts()
    timetable = team.gateway.get("/timetable").body
    expect team.status(first) == "ready"
    expect team.correct(first, `{"weight_kg":50}`) == stage_json(first, "first", ["deck"], 50)
    expect team.gateway.get("/timetable").body == timetable and team.status(first) == "ready"

    expect team.captain.post("{first}/load", "").status() == 204
    team.expect_weights(50, [first])
    expect team.record(first).int_at("total_kg") == 50
  })
}

test "a corrected stage keeps its place in the list, and survives a crash" with scenarios {
  with_server(() => {
    Drafts { team, first, second } = new_drafts()
    _ = team.correct(first, `{"name":"midspan","weight_kg":0}`)
    kill()
    start([])
    expect team.listed(0) == stage_json(first, "midspan", ["deck"], 0)
    expect team.listed(1) == stage_json(second, "second", ["deck"], 25)
    expect team.status(first) == "ready"
  })
}

test "a stage is planned for its corrected beams, and leaves another's timetable alone till then"
    with scenarios {
  with_server(() => {
    Drafts { team, first, second } = new_drafts()
    timetable = team.gateway.get("/timetable").body
    expect team.correct(second, `{"critical_beams":["leg"]}`)
      == stage_json(second, "second", ["leg"], 25)
    expect team.gateway.get("/timetable").body == timetable and team.status(first) == "ready"

    planned = team.captain.post("{second}/timetable", `{}`)
    expect planned.int_at("sensors.0.sampling_hz") == 40
    expect planned.int_at("sensors.1.sampling_hz") == 160
  })
}

test "a stage's readiness goes by its corrected beams" with scenarios {
  with_server(() => {
    Drafts { team, first, second } = new_drafts()
    expect team.captain.post("{first}/load", "").status() == 204
    expect team.correct(second, `{"critical_beams":["brace","leg","brace"]}`)
      == stage_json(second, "second", ["brace", "leg", "brace"], 25)
    with_brace = team.readiness(second)
    expect with_brace.text_at("status") == "needs_timetable"
    expect with_brace.json_at("uncovered_beams") == `["brace"]`
    expect with_brace.json_at("needs_unloading") == "true"

    _ = team.correct(second, `{"critical_beams":["leg"]}`)
    leg_only = team.readiness(second)
    expect leg_only.json_at("uncovered_beams") == "[]"
    expect leg_only.json_at("needs_unloading") == "false"
  })
}

test "new beams for the timetable's own stage take a new timetable, which has to be confirmed"
    with scenarios {
  with_server(() => {
    Drafts { team, first, .. } = new_drafts()
    _ = team.correct(first, `{"critical_beams":["leg"]}`)
    replaced = team.gateway.get("/timetable")
    expect replaced.text_at("stage") == id_in(first) and readings_in(replaced) == [40, 160]
    expect team.status(first) == "not_ready"
    expect team.readiness(first).json_at("on_old_timetable") == "[1,2]"
    expect is_conflict(team.captain.post("{first}/load", ""), "not_ready")

    team.confirm(replaced.text_at("id"))
    expect team.status(first) == "ready"
  })
}

test "a correction that repeats the stage's beams keeps its timetable" with scenarios {
  with_server(() => {
    Drafts { team, first, .. } = new_drafts()
    timetable = team.gateway.get("/timetable").body
    expect team.correct(first, `{"name":"midspan","critical_beams":["deck"],"weight_kg":50}`)
      == stage_json(first, "midspan", ["deck"], 50)
    expect team.gateway.get("/timetable").body == timetable and team.status(first) == "ready"
  })
}

test "correcting beams doesn't make a team's first timetable" with scenarios {
  with_server(() => {
    team = new_team("ann", ["deck"])
    stage = team.add_stage(["dekc"])
    _ = team.correct(stage, `{"critical_beams":["deck"]}`)
    expect team.gateway.get("/timetable").status() == 404
    expect team.readiness(stage).json_at("uncovered_beams") == `["deck"]`
  })
}

test "a correction that's empty or bad changes nothing" with scenarios {
  with_server(() => {
    Drafts { team, second, .. } = new_drafts()
    unchanged = stage_json(second, "second", ["deck"], 25)
    expect team.correct(second, `{}`) == unchanged
    bad_corrections: List<Text> = [
      `{"name":"third","weight_kg":10001}`,
      `{"name":""}`,
      json.object().put("name", "é".repeat(201)).finish(),
      `{"name":null}`,
      `{"critical_beams":[]}`,
      `{"critical_beams":["Deck"]}`,
      json.object().put("critical_beams", List.filled_by(256, i => "beam-{i}")).finish(),
      `{"critical_beams":null}`,
      `{"weight_kg":-1}`,
      `{"weight_kg":2.5}`,
      `{"weight_kg":null}`,
      `{"id":"x"}`,
      `{"name":"third","loaded_at":null}`,
    ]

    for bad in bad_corrections {
      expect team.captain.patch(second, bad).status() == 400 and team.listed(1) == unchanged
    }

    expect team.correct(second, `{"weight_kg":10000}`)
      == stage_json(second, "second", ["deck"], 10_000)
  })
}

test "only its own captain can correct a stage, and only while it exists" with scenarios {
  with_server(() => {
    Drafts { team, second, .. } = new_drafts()
    correction = each(`{"name":"third"}`, `{}`)
    expect sign_up("bo").patch(second, correction).status() == 404
    expect team.gateway.patch(second, correction).status() == 401
    expect team.listed(1) == stage_json(second, "second", ["deck"], 25)
    expect team.captain.delete(second).status() == 204
    expect team.captain.patch(second, correction).status() == 404
  })
}

test "a stage that has been loaded accepts only a correction that changes nothing" with scenarios {
  with_server(() => {
    Drafts { team, first, .. } = new_drafts()
    expect team.captain.post("{first}/load", "").status() == 204
    if each(false, true) {
      expect team.captain.post("{first}/unload", "").status() == 204
    }

    paths: List<Text> = ["/stages", "/bridge", "/timetable", "{first}/record"]
    before = paths.map(path => team.captain.get(path).body)

    for correction in [`{"name":"midspan"}`, `{"weight_kg":50}`, `{"critical_beams":["leg"]}`] {
      expect is_conflict(team.captain.patch(first, correction), "already_loaded")
    }

    for correction in [`{}`, `{"name":"first","critical_beams":["deck"],"weight_kg":500}`] {
      expect team.correct(first, correction) == team.listed(0)
    }

    expect paths.map(path => team.captain.get(path).body) == before
  })
}

test "a weight's correction that races with its load is accepted just if the load has it"
    with scenarios {
  with_server(() => {
    Drafts { team, first, .. } = new_drafts()
    statuses = simulate(only: [], () => tasks.map_index(2, i => {
      if i == 0 {
        return team.captain.patch(first, `{"weight_kg":50}`).status()
      }

      team.captain.post("{first}/load", "").status()
    }))

    total_kg = team.record(first).int_at("total_kg")
    expect (statuses[0], statuses[1], total_kg) is (200, 204, 50) | (409, 204, 500)
    team.expect_weights(total_kg, [first])
  })
}

test "corrections that race with each other and a load are each applied whole, or refused"
    with scenarios {
  with_server(() => {
    Drafts { team, first, .. } = new_drafts()
    statuses = simulate(only: [], () => tasks.map_index(4, i => match i {
      0 => team.captain.patch(first, `{"name":"midspan"}`).status()
      1 => team.captain.patch(first, `{"weight_kg":50}`).status()
      2 => team.captain.post("{first}/load", "").status()
      else => team.captain.patch(first, `{"critical_beams":["leg"]}`).status()
    }))

    [naming, weighing, loading, replanning] = statuses else panic("four requests were sent")
    listed = team.captain.get("/stages")
    weight_kg = listed.int_at("stages.0.weight_kg")
    expect (naming, listed.text_at("stages.0.name")) is (200, "midspan") | (409, "first")
    expect (weighing, weight_kg) is (200, 50) | (409, 500)
    if loading == 204 {
      expect replanning == 409 and listed.json_at("stages.0.critical_beams") == `["deck"]`
      expect team.record(first).int_at("total_kg") == weight_kg
    } else {
      expect statuses == [200, 200, 409, 200] and team.status(first) == "not_ready"
      expect listed.json_at("stages.0.critical_beams") == `["leg"]`
    }
  })
}

// This doesn't ask for readiness. `simulate` repeats each read to see that a refused write changed
// nothing, and would blame the write when the sensors fell silent.
test "whatever fails, a stage's beams and its timetable are corrected together" with scenarios {
  with_server(() => {
    Drafts { team, first, .. } = new_drafts()
    timetable = team.gateway.get("/timetable").body
    reply = simulate(() => team.captain.patch(first, `{"critical_beams":["leg"],"weight_kg":50}`))
    if team.listed(0) == stage_json(first, "first", ["deck"], 500) {
      expect reply.end is not :status(200) and team.gateway.get("/timetable").body == timetable
    } else {
      expect team.listed(0) == stage_json(first, "first", ["leg"], 50)
      expect readings_in(team.gateway.get("/timetable")) == [40, 160]
    }
  })
}

// Creates one team. The next three tests find each route by themselves, given a stage in each
// state.
fn set_up_customer(name: Str) -> Customer {
  team = new_team(name, ["{name}-deck", "{name}-leg"])
  _ = team.add_stage(["{name}-deck"])
  _ = team.captain.delete(team.add_stage(["{name}-deck"]))
  for comes_off in [true, false] {
    stage = team.ready_stage("{name}-leg")
    _ = team.captain.post("{stage}/load", "")
    if comes_off { _ = team.captain.post("{stage}/unload", "") }
  }

  _ = team.next_stage("{name}-leg")
  spare = log_in(name)
  Customer {
    people: [team.captain, team.gateway],
    refused: [(team.gateway, "/* except /check-ins /timetable /join /login /healthz")],
    leavers: [(spare, spare.new_request("POST", "/logout", ""))],
  }
}

// This fails if one customer can see or change another's data.
test "each route keeps customers apart" with scenarios {
  set_time_limit(5m)
  access_test.run(with_server, set_up_customer)
}

// This sends thousands of generated requests, and fails if one breaks a rule in state.stet, causes
// a panic or gets a 500.
test "no sequence of requests breaks a rule" (seed: request_search.Seed) with scenarios {
  set_time_limit(120s)
  request_search.run(with_server, seed, set_up_customer)
}

// This runs in two worlds, and Ann mounts her sensor in only one. Then Bo and a guest try every
// route, and the test fails if they're sent anything different.
test "nobody else can tell that Ann has a sensor" with scenarios {
  set_time_limit(120s)
  two_worlds.run(with_server, worlds => {
    (ann, bo) = (set_up_customer("ann").people[0], set_up_customer("bo").people[0])
    _ = worlds.secretly(
      owner: ann,
      outsiders: [bo, anonymous()],
      () => ann.put("/sensors/9", `{"beam":"keel"}`),
    )
    _ = bo.delete("/stages/{ann.get("/stages").text_at("stages.0.id")}")
  })
}

// The same, for a whole test from the first sensor to the load, so that no count gives it away.
test "nobody else can tell that Ann has tested a bridge" with scenarios {
  set_time_limit(5m)
  two_worlds.run(with_server, worlds => {
    (ann, others) = (new_team("ann", []), set_up_customer("bo").people)
    _ = worlds.secretly(owner: ann.captain, outsiders: others + [anonymous()], () => {
      for id in 1..=2 { _ = ann.captain.put("/sensors/{id}", `{"beam":"keel"}`) }
      ann.captain.post("{ann.ready_stage("keel")}/load", "")
    })
  })
}

test "an old session needs the password to delete the account" with scenarios {
  with_server(() => {
    ann = sign_up("ann")
    wait(day)
    expect ann.delete("/me").status() == 403
    expect ann.call("DELETE", "/me", `{"password":"ann password"}`).status() == 204
  })
}

test "whatever fails, all of a deleted team's data goes, and no other's" with scenarios {
  set_time_limit(120s)
  with_server(() => {
    ann = new_rig("ann", ["deck"])
    ann.load(ann.a)
    bo = new_rig("bo", ["deck"])
    bo.load(bo.a)
    for _ in 0..50 { _ = bo.team.add_stage(["deck"]) }
    bo.load(bo.team.add_stage(["deck"]))

    reply = simulate(() => {
      answer = bo.team.captain.delete("/me")
      wait(3s)
      answer
    })

    if reply.end is not :status(204) {
      _ = bo.team.captain.call("DELETE", "/me", `{"password":"bo password"}`)
    }

    expect becomes_true(
      1m,
      () => ["bridges", "stages", "records"].map(name => stored_rows(name).size) == [1, 3, 1],
    )
    ann.team.expect_weights(100, [ann.a])
  })
}
