// These tests run the real server on a simulated network, disk and clock.
import json
import tasks
import server/access_test { Customer }
import server/request_search
import server/scenarios {
  Reply, anonymous, becomes_true, day, kill, move_clock, set_disk_fault, start, stored_rows, wait,
}
import server/two_worlds
import ./samples { healthy, running }
import ./scenes/helpers {
  id_in, is_conflict, log_in, new_team, readings_in, sign_up, Team, zeroed_team,
}
import ./sensor { CheckIn, SensorId }

pub fn with_server(scenario: fn()) { scenarios.run(main, scenario) }

// Readies a stage for sensor 2's beam, with sensor 1 as its relay, and returns the stage's path.
fn Team.ready_stage(self, beam: Str) -> Text {
  _ = @check_in([healthy(1, [0, 2]), healthy(2, [1])])
  _ = @captain.post("/sensors/2/zero", "")
  @next_stage(beam)
}

// The same for a later stage, which keeps sensor 2's zero.
fn Team.next_stage(self, beam: Str) -> Text {
  stage = @add_stage([beam])
  timetable = @captain.post("{stage}/timetable", `{"slot_count":9}`).text_at("id")
  _ = @check_in([running(timetable, 1, [0, 2]), running(timetable, 2, [1])])
  stage
}

test "only a live key can check in, and it can't act as the captain" with scenarios {
  with_server(() => {
    team = new_team("ann", ["deck"])
    expect team.captain.post("/check-ins", `{"gateway_hears":[],"sensors":[]}`).status() == 401
    expect team.gateway.put("/sensors/1", `{"beam":"leg"}`).status() == 401
    expect team.captain.get("/keys").text_at("keys.0.id") == team.key_id
    expect team.captain.delete("/keys/{team.key_id}").status() == 204
    expect team.check_in([]).status() == 401
  })
}

test "a zero needs a responding sensor, and lasts until it restarts or moves" with scenarios {
  with_server(() => {
    team = new_team("ann", ["deck"])
    expect team.captain.post("/sensors/2/zero", "").status() == 404
    expect team.captain.post("/sensors/1/zero", "").text_at("error") == "sensor_silent"
    _ = team.check_in([healthy(1, [0])])
    expect team.captain.post("/sensors/1/zero", "").status() == 204

    wait(1h)
    _ = team.check_in([healthy(1, [0])])
    _ = team.captain.put("/sensors/1", `{"beam":"deck"}`)
    expect team.captain.get("/sensors").json_at("sensors.0.zeroed") == "true"

    _ = if each(true, false) {
      team.check_in([CheckIn { ..healthy(1, [0]), boot: 2 }])
    } else {
      team.captain.put("/sensors/1", `{"beam":"leg"}`)
    }

    _ = team.check_in([healthy(1, [0])])
    expect team.captain.get("/sensors").json_at("sensors.0.zeroed") == "false"
  })
}

// A team whose sensors are switched on, and its stages of 100, 50 and 25 kg for the deck.
data Rig { team: Team, reports: List<CheckIn>, a: Text, b: Text, c: Text }

// Each sensor is linked straight to the gateway, and has a true zero.
fn new_rig(name: Str, beams: [Str]) -> Rig {
  team = zeroed_team(name, beams)
  a = team.add_stage(["deck"], 100)
  b = team.add_stage(["deck"], 50)
  c = team.add_stage(["deck"], 25)
  Rig { team, reports: team.reports, a, b, c }
}

// Plans the stage, and has every sensor confirm.
fn Rig.prepare(self, stage: Str) {
  timetable = @team.plan(stage)
  _ = @team.check_in(@reports.map(report => CheckIn { ..report, timetable }))
}

fn Rig.load(self, stage: Str) {
  @prepare(stage)
  expect @team.captain.post("{stage}/load", "").status() == 204
}

fn Rig.unload(self, stage: Str) {
  expect @team.captain.post("{stage}/unload", "").status() == 204
}

test "a sensor that's zeroed under load covers nothing until it's zeroed on a bare bridge"
    with scenarios {
  with_server(() => {
    var rig = new_rig("ann", ["deck", "leg"])
    team = copy rig.team
    rig.load(rig.a)
    rig.reports[0].boot = 2
    _ = team.check_in(rig.reports)
    rig.prepare(rig.b)
    restarted = team.readiness(rig.b)
    expect restarted.text_at("status") == "not_ready"
      and restarted.json_at("needs_zeroing") == "[1]"
    expect restarted.json_at("needs_unloading") == "true"

    team.zero(1)
    under_load = team.readiness(rig.b)
    expect under_load.text_at("status") == "not_ready"
    expect under_load.json_at("uncovered_beams") == `["deck"]`
    expect under_load.json_at("needs_zeroing") == "[]"
    expect under_load.json_at("needs_unloading") == "true"
    expect under_load.json_at("sensors")
      == `[{"id":1,"beam":"deck","critical":true,"problems":["zeroed_under_load"]}]`
    expect is_conflict(team.captain.post("{rig.b}/load", ""), "not_ready")
    expect team.first_sensor("zeroed") == "true" and team.first_sensor("zeroed_under_kg") == "100"

    rig.unload(rig.a)
    bare = team.readiness(rig.b)
    expect bare.text_at("status") == "not_ready" and bare.json_at("needs_zeroing") == "[1]"
    expect bare.json_at("needs_unloading") == "false"

    team.zero(1)
    expect team.status(rig.b) == "ready" and team.first_sensor("zeroed_under_kg") == "null"
  })
}

test "a zero under a stage of 0 kg replaces a true one, and lasts until a restart or a move"
    with scenarios {
  with_server(() => {
    rig = new_rig("ann", ["deck", "leg"])
    (team, weightless) = (rig.team, rig.team.add_stage(["deck"]))
    rig.load(weightless)
    team.expect_weights(0, [weightless])
    team.zero(1)
    rig.prepare(rig.a)
    expect team.first_sensor("zeroed_under_kg") == "0"
    expect team.readiness(rig.a).json_at("sensors.0.problems") == `["zeroed_under_load"]`

    (change, problems) =
      each(("restart", `["not_zeroed"]`), ("move", `["silent","not_zeroed","no_route"]`))
    if change == "restart" {
      timetable = team.gateway.get("/timetable").text_at("id")
      _ = team.check_in([CheckIn { ..running(timetable, 1, [0]), boot: 2 }])
    } else {
      _ = team.captain.put("/sensors/1", `{"beam":"leg"}`)
    }

    expect team.first_sensor("zeroed_under_kg") == "null"
    expect team.readiness(rig.a).json_at("sensors.0.problems") == problems
  })
}

test "a sensor that's zeroed under load keeps its slots, and can relay" with scenarios {
  with_server(() => {
    rig = Rig { ..new_rig("ann", ["deck", "leg"]), reports: [healthy(1, [2]), healthy(2, [0, 1])] }
    _ = rig.team.check_in(rig.reports)
    rig.load(rig.a)
    before = rig.team.gateway.get("/timetable")
    expect before.json_at("sensors.0.route") == "[1,2,0]"

    rig.team.zero(2)
    rig.prepare(rig.b)
    expect rig.team.gateway.get("/timetable").json_at("slots") == before.json_at("slots")
    expect rig.team.status(rig.b) == "ready"
    expect rig.team.readiness(rig.b).json_at("needs_unloading") == "false"

    other = rig.team.readiness(rig.team.add_stage([each("leg", "brace")]))
    expect other.text_at("status") == "needs_timetable"
    expect other.json_at("needs_unloading") == "true"
  })
}

test "the bridge needs unloading only for want of a true zero, whatever the stage's status"
    with scenarios {
  with_server(() => {
    rig = new_rig("ann", ["deck", "deck"])
    for stage in [rig.a, rig.b] { rig.load(stage) }
    rig.unload(rig.a)
    rig.team.zero(1)
    wait(30s)
    stage = each(rig.a, rig.b, rig.c)
    expect rig.team.readiness(stage).json_at("needs_unloading") == "false"
    _ = rig.team.captain.delete("/sensors/2")
    expect rig.team.readiness(stage).json_at("needs_unloading") == "true"
  })
}

test "one team's weights are nothing to another team, or to a gateway" with scenarios {
  with_server(() => {
    ann = new_rig("ann", ["deck", "leg"])
    ann.load(ann.a)
    bo = new_rig("bo", ["deck", "leg"]).team
    bo.expect_weights(0, [])
    expect bo.first_sensor("zeroed") == "true" and bo.first_sensor("zeroed_under_kg") == "null"
    expect bo.record(ann.a).status() == 404
    expect bo.captain.post("{ann.a}/unload", "").status() == 404

    gateway = ann.team.gateway
    expect gateway.get("/bridge").status() == 401 and gateway.get("{ann.a}/record").status() == 401
    expect gateway.post("{ann.a}/unload", "").status() == 401
    ann.team.expect_weights(100, [ann.a])
  })
}

// Sensor 1 is on the deck and 2 on the leg. The first stage is ready, and the second isn't planned.
data Drafts { team: Team, first: Text, second: Text }

fn new_drafts() -> Drafts {
  team = zeroed_team("ann", ["deck", "leg"])
  paths = [
    `{"name":"first","critical_beams":["deck"],"weight_kg":500}`,
    `{"name":"second","critical_beams":["deck"],"weight_kg":25}`,
  ].map(draft => "/stages/{team.captain.post("/stages", draft).text_at("id")}")
  team.confirm(team.plan(paths[0]))
  Drafts { team, first: paths[0], second: paths[1] }
}

// Returns the corrected stage's JSON.
fn Team.correct(self, stage: Str, correction: Str) -> Text {
  reply = @captain.patch(stage, correction)
  expect reply.status() == 200
  reply.body
}

fn Team.listed(self, index: Int) -> Text { @captain.get("/stages").json_at("stages.{index}") }

// How a stage that has never been loaded is shown.
fn stage_json(path: Str, name: Str, critical_beams: List<Text>, weight_kg: Int) -> Text {
  fields = json.object()
    .put("id", id_in(path))
    .put("name", name)
    .put("critical_beams", critical_beams)
    .put("weight_kg", weight_kg)
    .finish()
  fields.trim_suffix(`}`) + `,"loaded_at":null,"unloaded_at":null}`
}

test "a stage whose weight is corrected stays ready, and is loaded with the new weight"
    with scenarios {
  with_server(() => {
    Drafts { team, first, .. } = new_drafts()
    timetable = team.gateway.get("/timetable").body
    expect team.status(first) == "ready"
    expect team.correct(first, `{"weight_kg":50}`) == stage_json(first, "first", ["deck"], 50)
    expect team.gateway.get("/timetable").body == timetable and team.status(first) == "ready"

    expect team.captain.post("{first}/load", "").status() == 204
    team.expect_weights(50, [first])
    expect team.record(first).int_at("total_kg") == 50
  })
}

test "a corrected stage keeps its place in the list, and survives a crash" with scenarios {
  with_server(() => {
    Drafts { team, first, second } = new_drafts()
    _ = team.correct(first, `{"name":"midspan","weight_kg":0}`)
    kill()
    start([])
    expect team.listed(0) == stage_json(first, "midspan", ["deck"], 0)
    expect team.listed(1) == stage_json(second, "second", ["deck"], 25)
    expect team.status(first) == "ready"
  })
}

test "a stage is planned for its corrected beams, and leaves another's timetable alone till then"
    with scenarios {
  with_server(() => {
    Drafts { team, first, second } = new_drafts()
    timetable = team.gateway.get("/timetable").body
    expect team.correct(second, `{"critical_beams":["leg"]}`)
      == stage_json(second, "second", ["leg"], 25)
    expect team.gateway.get("/timetable").body == timetable and team.status(first) == "ready"

    planned = team.captain.post("{second}/timetable", `{}`)
    expect planned.int_at("sensors.0.sampling_hz") == 40
    expect planned.int_at("sensors.1.sampling_hz") == 160
  })
}

test "a stage's readiness goes by its corrected beams" with scenarios {
  with_server(() => {
    Drafts { team, first, second } = new_drafts()
    expect team.captain.post("{first}/load", "").status() == 204
    expect team.correct(second, `{"critical_beams":["brace","leg","brace"]}`)
      == stage_json(second, "second", ["brace", "leg", "brace"], 25)
    with_brace = team.readiness(second)
    expect with_brace.text_at("status") == "needs_timetable"
    expect with_brace.json_at("uncovered_beams") == `["brace"]`
    expect with_brace.json_at("needs_unloading") == "true"

    _ = team.correct(second, `{"critical_beams":["leg"]}`)
    leg_only = team.readiness(second)
    expect leg_only.json_at("uncovered_beams") == "[]"
    expect leg_only.json_at("needs_unloading") == "false"
  })
}

test "new beams for the timetable's own stage take a new timetable, which has to be confirmed"
    with scenarios {
  with_server(() => {
    Drafts { team, first, .. } = new_drafts()
    _ = team.correct(first, `{"critical_beams":["leg"]}`)
    replaced = team.gateway.get("/timetable")
    expect replaced.text_at("stage") == id_in(first) and readings_in(replaced) == [40, 160]
    expect team.status(first) == "not_ready"
    expect team.readiness(first).json_at("on_old_timetable") == "[1,2]"
    expect is_conflict(team.captain.post("{first}/load", ""), "not_ready")

    team.confirm(replaced.text_at("id"))
    expect team.status(first) == "ready"
  })
}

test "a correction that repeats the stage's beams keeps its timetable" with scenarios {
  with_server(() => {
    Drafts { team, first, .. } = new_drafts()
    timetable = team.gateway.get("/timetable").body
    expect team.correct(first, `{"name":"midspan","critical_beams":["deck"],"weight_kg":50}`)
      == stage_json(first, "midspan", ["deck"], 50)
    expect team.gateway.get("/timetable").body == timetable and team.status(first) == "ready"
  })
}

test "correcting beams doesn't make a team's first timetable" with scenarios {
  with_server(() => {
    team = new_team("ann", ["deck"])
    stage = team.add_stage(["dekc"])
    _ = team.correct(stage, `{"critical_beams":["deck"]}`)
    expect team.gateway.get("/timetable").status() == 404
    expect team.readiness(stage).json_at("uncovered_beams") == `["deck"]`
  })
}

test "a correction that's empty or bad changes nothing" with scenarios {
  with_server(() => {
    Drafts { team, second, .. } = new_drafts()
    unchanged = stage_json(second, "second", ["deck"], 25)
    expect team.correct(second, `{}`) == unchanged
    bad_corrections: List<Text> = [
      `{"name":"third","weight_kg":10001}`,
      `{"name":""}`,
      json.object().put("name", "é".repeat(201)).finish(),
      `{"name":null}`,
      `{"critical_beams":[]}`,
      `{"critical_beams":["Deck"]}`,
      json.object().put("critical_beams", List.filled_by(256, i => "beam-{i}")).finish(),
      `{"critical_beams":null}`,
      `{"weight_kg":-1}`,
      `{"weight_kg":2.5}`,
      `{"weight_kg":null}`,
      `{"id":"x"}`,
      `{"name":"third","loaded_at":null}`,
    ]

    for bad in bad_corrections {
      expect team.captain.patch(second, bad).status() == 400 and team.listed(1) == unchanged
    }

    expect team.correct(second, `{"weight_kg":10000}`)
      == stage_json(second, "second", ["deck"], 10_000)
  })
}

test "only its own captain can correct a stage, and only while it exists" with scenarios {
  with_server(() => {
    Drafts { team, second, .. } = new_drafts()
    correction = each(`{"name":"third"}`, `{}`)
    expect sign_up("bo").patch(second, correction).status() == 404
    expect team.gateway.patch(second, correction).status() == 401
    expect team.listed(1) == stage_json(second, "second", ["deck"], 25)
    expect team.captain.delete(second).status() == 204
    expect team.captain.patch(second, correction).status() == 404
  })
}

test "a stage that has been loaded accepts only a correction that changes nothing" with scenarios {
  with_server(() => {
    Drafts { team, first, .. } = new_drafts()
    expect team.captain.post("{first}/load", "").status() == 204
    if each(false, true) {
      expect team.captain.post("{first}/unload", "").status() == 204
    }

    paths: List<Text> = ["/stages", "/bridge", "/timetable", "{first}/record"]
    before = paths.map(path => team.captain.get(path).body)

    for correction in [`{"name":"midspan"}`, `{"weight_kg":50}`, `{"critical_beams":["leg"]}`] {
      expect is_conflict(team.captain.patch(first, correction), "already_loaded")
    }

    for correction in [`{}`, `{"name":"first","critical_beams":["deck"],"weight_kg":500}`] {
      expect team.correct(first, correction) == team.listed(0)
    }

    expect paths.map(path => team.captain.get(path).body) == before
  })
}

test "a weight's correction that races with its load is accepted just if the load has it"
    with scenarios {
  with_server(() => {
    Drafts { team, first, .. } = new_drafts()
    statuses = simulate(only: [], () => tasks.map_index(2, i => {
      if i == 0 {
        return team.captain.patch(first, `{"weight_kg":50}`).status()
      }

      team.captain.post("{first}/load", "").status()
    }))

    total_kg = team.record(first).int_at("total_kg")
    expect (statuses[0], statuses[1], total_kg) is (200, 204, 50) | (409, 204, 500)
    team.expect_weights(total_kg, [first])
  })
}

test "corrections that race with each other and a load are each applied whole, or refused"
    with scenarios {
  with_server(() => {
    Drafts { team, first, .. } = new_drafts()
    statuses = simulate(only: [], () => tasks.map_index(4, i => match i {
      0 => team.captain.patch(first, `{"name":"midspan"}`).status()
      1 => team.captain.patch(first, `{"weight_kg":50}`).status()
      2 => team.captain.post("{first}/load", "").status()
      else => team.captain.patch(first, `{"critical_beams":["leg"]}`).status()
    }))

    [naming, weighing, loading, replanning] = statuses else panic("four requests were sent")
    listed = team.captain.get("/stages")
    weight_kg = listed.int_at("stages.0.weight_kg")
    expect (naming, listed.text_at("stages.0.name")) is (200, "midspan") | (409, "first")
    expect (weighing, weight_kg) is (200, 50) | (409, 500)
    if loading == 204 {
      expect replanning == 409 and listed.json_at("stages.0.critical_beams") == `["deck"]`
      expect team.record(first).int_at("total_kg") == weight_kg
    } else {
      expect statuses == [200, 200, 409, 200] and team.status(first) == "not_ready"
      expect listed.json_at("stages.0.critical_beams") == `["leg"]`
    }
  })
}

// This doesn't ask for readiness. `simulate` repeats each read to see that a refused write changed
// nothing, and would blame the write when the sensors fell silent.
test "whatever fails, a stage's beams and its timetable are corrected together" with scenarios {
  with_server(() => {
    Drafts { team, first, .. } = new_drafts()
    timetable = team.gateway.get("/timetable").body
    reply = simulate(() => team.captain.patch(first, `{"critical_beams":["leg"],"weight_kg":50}`))
    if team.listed(0) == stage_json(first, "first", ["deck"], 500) {
      expect reply.end is not :status(200) and team.gateway.get("/timetable").body == timetable
    } else {
      expect team.listed(0) == stage_json(first, "first", ["leg"], 50)
      expect readings_in(team.gateway.get("/timetable")) == [40, 160]
    }
  })
}

// Creates one team. The next three tests find each route by themselves, given a stage in each
// state.
fn set_up_customer(name: Str) -> Customer {
  team = new_team(name, ["{name}-deck", "{name}-leg"])
  _ = team.add_stage(["{name}-deck"])
  _ = team.captain.delete(team.add_stage(["{name}-deck"]))
  for comes_off in [true, false] {
    stage = team.ready_stage("{name}-leg")
    _ = team.captain.post("{stage}/load", "")
    if comes_off { _ = team.captain.post("{stage}/unload", "") }
  }

  _ = team.next_stage("{name}-leg")
  spare = log_in(name)
  Customer {
    people: [team.captain, team.gateway],
    refused: [(team.gateway, "/* except /check-ins /timetable /join /login /healthz")],
    leavers: [(spare, spare.new_request("POST", "/logout", ""))],
  }
}

// This fails if one customer can see or change another's data.
test "each route keeps customers apart" with scenarios {
  set_time_limit(5m)
  access_test.run(with_server, set_up_customer)
}

// This sends thousands of generated requests, and fails if one breaks a rule in state.stet, causes
// a panic or gets a 500.
test "no sequence of requests breaks a rule" (seed: request_search.Seed) with scenarios {
  set_time_limit(120s)
  request_search.run(with_server, seed, set_up_customer)
}

// This runs in two worlds, and Ann mounts her sensor in only one. Then Bo and a guest try every
// route, and the test fails if they're sent anything different.
test "nobody else can tell that Ann has a sensor" with scenarios {
  set_time_limit(120s)
  two_worlds.run(with_server, worlds => {
    (ann, bo) = (set_up_customer("ann").people[0], set_up_customer("bo").people[0])
    _ = worlds.secretly(
      owner: ann,
      outsiders: [bo, anonymous()],
      () => ann.put("/sensors/9", `{"beam":"keel"}`),
    )
    _ = bo.delete("/stages/{ann.get("/stages").text_at("stages.0.id")}")
  })
}

// The same, for a whole test from the first sensor to the load, so that no count gives it away.
test "nobody else can tell that Ann has tested a bridge" with scenarios {
  set_time_limit(5m)
  two_worlds.run(with_server, worlds => {
    (ann, others) = (new_team("ann", []), set_up_customer("bo").people)
    _ = worlds.secretly(owner: ann.captain, outsiders: others + [anonymous()], () => {
      for id in 1..=2 { _ = ann.captain.put("/sensors/{id}", `{"beam":"keel"}`) }
      ann.captain.post("{ann.ready_stage("keel")}/load", "")
    })
  })
}

test "an old session needs the password to delete the account" with scenarios {
  with_server(() => {
    ann = sign_up("ann")
    wait(day)
    expect ann.delete("/me").status() == 403
    expect ann.call("DELETE", "/me", `{"password":"ann password"}`).status() == 204
  })
}

test "whatever fails, all of a deleted team's data goes, and no other's" with scenarios {
  set_time_limit(120s)
  with_server(() => {
    ann = new_rig("ann", ["deck"])
    ann.load(ann.a)
    bo = new_rig("bo", ["deck"])
    bo.load(bo.a)
    for _ in 0..50 { _ = bo.team.add_stage(["deck"]) }
    bo.load(bo.team.add_stage(["deck"]))

    reply = simulate(() => {
      answer = bo.team.captain.delete("/me")
      wait(3s)
      answer
    })

    if reply.end is not :status(204) {
      _ = bo.team.captain.call("DELETE", "/me", `{"password":"bo password"}`)
    }

    expect becomes_true(
      1m,
      () => ["bridges", "stages", "records"].map(name => stored_rows(name).size) == [1, 3, 1],
    )
    ann.team.expect_weights(100, [ann.a])
  })
}
