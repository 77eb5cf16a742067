// These tests run the real server on a simulated network, disk and clock.
import json
import tasks
import server/access_test { Customer }
import server/request_search
import server/scenarios {
  Reply, anonymous, becomes_true, day, kill, move_clock, set_disk_fault, start, stored_rows, wait,
}
import server/two_worlds
import ./samples { healthy, running }
import ./scenes/helpers {
  id_in, is_conflict, log_in, new_team, readings_in, sign_up, Team, zeroed_team,
}

pub fn with_server(scenario: fn()) { scenarios.run(main, scenario) }

// Readies a stage for sensor 2's beam, with sensor 1 as its relay, and returns the stage's path.
fn Team.ready_stage(self, beam: Str) -> Text {
  _ = @check_in([healthy(1, [0, 2]), healthy(2, [1])])
  _ = @captain.post("/sensors/2/zero", "")
  @next_stage(beam)
}

// The same for a later stage, which keeps sensor 2's zero.
fn Team.next_stage(self, beam: Str) -> Text {
  stage = @add_stage([beam])
  timetable = @captain.post("{stage}/timetable", `{"slot_count":9}`).text_at("id")
  _ = @check_in([running(timetable, 1, [0, 2]), running(timetable, 2, [1])])
  stage
}

// Sensor 1 is on the deck and 2 on the leg. The first stage is ready, and the second isn't planned.
data Drafts { team: Team, first: Text, second: Text }

fn new_drafts() -> Drafts {
  team = zeroed_team("ann", ["deck", "leg"])
  paths = [
    `{"name":"first","critical_beams":["deck"],"weight_kg":500}`,
    `{"name":"second","critical_beams":["deck"],"weight_kg":25}`,
  ].map(draft => "/stages/{team.captain.post("/stages", draft).text_at("id")}")
  team.confirm(team.plan(paths[0]))
  Drafts { team, first: paths[0], second: paths[1] }
}

// Returns the corrected stage's JSON.
fn Team.correct(self, stage: Str, correction: Str) -> Text {
  reply = @captain.patch(stage, correction)
  expect reply.status() == 200
  reply.body
}

fn Team.listed(self, index: Int) -> Text { @captain.get("/stages").json_at("stages.{index}") }

// How a stage that has never been loaded is shown.
fn stage_json(path: Str, name: Str, critical_beams: List<Text>, weight_kg: Int) -> Text {
  fields = json.object()
    .put("id", id_in(path))
    .put("name", name)
    .put("critical_beams", critical_beams)
    .put("weight_kg", weight_kg)
    .finish()
  fields.trim_suffix(`}`) + `,"loaded_at":null,"unloaded_at":null}`
}

test "a stage whose weight is corrected stays ready, and is loaded with the new weight"
    with scenarios {
  with_server(() => {
    Drafts { team, first, .. } = new_drafts()
    timetable = team.gateway.get("/timetable").body
    expect team.status(first) == "ready"
    expect team.correct(first, `{"weight_kg":50}`) == stage_json(first, "first", ["deck"], 50)
    expect team.gateway.get("/timetable").body == timetable and team.status(first) == "ready"

    expect team.captain.post("{first}/load", "").status() == 204
    team.expect_weights(50, [first])
    expect team.record(first).int_at("total_kg") == 50
  })
}

test "a corrected stage keeps its place in the list, and survives a crash" with scenarios {
  with_server(() => {
    Drafts { team, first, second } = new_drafts()
    _ = team.correct(first, `{"name":"midspan","weight_kg":0}`)
    kill()
    start([])
    expect team.listed(0) == stage_json(first, "midspan", ["deck"], 0)
    expect team.listed(1) == stage_json(second, "second", ["deck"], 25)
    expect team.status(first) == "ready"
  })
}

test "a stage is planned for its corrected beams, and leaves another's timetable alone till then"
    with scenarios {
  with_server(() => {
    Drafts { team, first, second } = new_drafts()
    timetable = team.gateway.get("/timetable").body
    expect team.correct(second, `{"critical_beams":["leg"]}`)
      == stage_json(second, "second", ["leg"], 25)
    expect team.gateway.get("/timetable").body == timetable and team.status(first) == "ready"

    planned = team.captain.post("{second}/timetable", `{}`)
    expect planned.int_at("sensors.0.sampling_hz") == 40
    expect planned.int_at("sensors.1.sampling_hz") == 160
  })
}

test "a stage's readiness goes by its corrected beams" with scenarios {
  with_server(() => {
    Drafts { team, first, second } = new_drafts()
    expect team.captain.post("{first}/load", "").status() == 204
    expect team.correct(second, `{"critical_beams":["brace","leg","brace"]}`)
      == stage_json(second, "second", ["brace", "leg", "brace"], 25)
    with_brace = team.readiness(second)
    expect with_brace.text_at("status") == "needs_timetable"
    expect with_brace.json_at("uncovered_beams") == `["brace"]`
    expect with_brace.json_at("needs_unloading") == "true"

    _ = team.correct(second, `{"critical_beams":["leg"]}`)
    leg_only = team.readiness(second)
    expect leg_only.json_at("uncovered_beams") == "[]"
    expect leg_only.json_at("needs_unloading") == "false"
  })
}

test "new beams for the timetable's own stage take a new timetable, which has to be confirmed"
    with scenarios {
  with_server(() => {
    Drafts { team, first, .. } = new_drafts()
    _ = team.correct(first, `{"critical_beams":["leg"]}`)
    replaced = team.gateway.get("/timetable")
    expect replaced.text_at("stage") == id_in(first) and readings_in(replaced) == [40, 160]
    expect team.status(first) == "not_ready"
    expect team.readiness(first).json_at("on_old_timetable") == "[1,2]"
    expect is_conflict(team.captain.post("{first}/load", ""), "not_ready")

    team.confirm(replaced.text_at("id"))
    expect team.status(first) == "ready"
  })
}

test "a correction that repeats the stage's beams keeps its timetable" with scenarios {
  with_server(() => {
    Drafts { team, first, .. } = new_drafts()
    timetable = team.gateway.get("/timetable").body
    expect team.correct(first, `{"name":"midspan","critical_beams":["deck"],"weight_kg":50}`)
      == stage_json(first, "midspan", ["deck"], 50)
    expect team.gateway.get("/timetable").body == timetable and team.status(first) == "ready"
  })
}

test "correcting beams doesn't make a team's first timetable" with scenarios {
  with_server(() => {
    team = new_team("ann", ["deck"])
    stage = team.add_stage(["dekc"])
    _ = team.correct(stage, `{"critical_beams":["deck"]}`)
    expect team.gateway.get("/timetable").status() == 404
    expect team.readiness(stage).json_at("uncovered_beams") == `["deck"]`
  })
}

test "a correction that's empty or bad changes nothing" with scenarios {
  with_server(() => {
    Drafts { team, second, .. } = new_drafts()
    unchanged = stage_json(second, "second", ["deck"], 25)
    expect team.correct(second, `{}`) == unchanged
    bad_corrections: List<Text> = [
      `{"name":"third","weight_kg":10001}`,
      `{"name":""}`,
      json.object().put("name", "é".repeat(201)).finish(),
      `{"name":null}`,
      `{"critical_beams":[]}`,
      `{"critical_beams":["Deck"]}`,
      json.object().put("critical_beams", List.filled_by(256, i => "beam-{i}")).finish(),
      `{"critical_beams":null}`,
      `{"weight_kg":-1}`,
      `{"weight_kg":2.5}`,
      `{"weight_kg":null}`,
      `{"id":"x"}`,
      `{"name":"third","loaded_at":null}`,
    ]

    for bad in bad_corrections {
      expect team.captain.patch(second, bad).status() == 400 and team.listed(1) == unchanged
    }

    expect team.correct(second, `{"weight_kg":10000}`)
      == stage_json(second, "second", ["deck"], 10_000)
  })
}

test "only its own captain can correct a stage, and only while it exists" with scenarios {
  with_server(() => {
    Drafts { team, second, .. } = new_drafts()
    correction = each(`{"name":"third"}`, `{}`)
    expect sign_up("bo").patch(second, correction).status() == 404
    expect team.gateway.patch(second, correction).status() == 401
    expect team.listed(1) == stage_json(second, "second", ["deck"], 25)
    expect team.captain.delete(second).status() == 204
    expect team.captain.patch(second, correction).status() == 404
  })
}

test "a stage that has been loaded accepts only a correction that changes nothing" with scenarios {
  with_server(() => {
    Drafts { team, first, .. } = new_drafts()
    expect team.captain.post("{first}/load", "").status() == 204
    if each(false, true) {
      expect team.captain.post("{first}/unload", "").status() == 204
    }

    paths: List<Text> = ["/stages", "/bridge", "/timetable", "{first}/record"]
    before = paths.map(path => team.captain.get(path).body)

    for correction in [`{"name":"midspan"}`, `{"weight_kg":50}`, `{"critical_beams":["leg"]}`] {
      expect is_conflict(team.captain.patch(first, correction), "already_loaded")
    }

    for correction in [`{}`, `{"name":"first","critical_beams":["deck"],"weight_kg":500}`] {
      expect team.correct(first, correction) == team.listed(0)
    }

    expect paths.map(path => team.captain.get(path).body) == before
  })
}

test "a weight's correction that races with its load is accepted just if the load has it"
    with scenarios {
  with_server(() => {
    Drafts { team, first, .. } = new_drafts()
    statuses = simulate(only: [], () => tasks.map_index(2, i => {
      if i == 0 {
        return team.captain.patch(first, `{"weight_kg":50}`).status()
      }

      team.captain.post("{first}/load", "").status()
    }))

    total_kg = team.record(first).int_at("total_kg")
    expect (statuses[0], statuses[1], total_kg) is (200, 204, 50) | (409, 204, 500)
    team.expect_weights(total_kg, [first])
  })
}

test "corrections that race with each other and a load are each applied whole, or refused"
    with scenarios {
  with_server(() => {
    Drafts { team, first, .. } = new_drafts()
    statuses = simulate(only: [], () => tasks.map_index(4, i => match i {
      0 => team.captain.patch(first, `{"name":"midspan"}`).status()
      1 => team.captain.patch(first, `{"weight_kg":50}`).status()
      2 => team.captain.post("{first}/load", "").status()
      else => team.captain.patch(first, `{"critical_beams":["leg"]}`).status()
    }))

    [naming, weighing, loading, replanning] = statuses else panic("four requests were sent")
    listed = team.captain.get("/stages")
    weight_kg = listed.int_at("stages.0.weight_kg")
    expect (naming, listed.text_at("stages.0.name")) is (200, "midspan") | (409, "first")
    expect (weighing, weight_kg) is (200, 50) | (409, 500)
    if loading == 204 {
      expect replanning == 409 and listed.json_at("stages.0.critical_beams") == `["deck"]`
      expect team.record(first).int_at("total_kg") == weight_kg
    } else {
      expect statuses == [200, 200, 409, 200] and team.status(first) == "not_ready"
      expect listed.json_at("stages.0.critical_beams") == `["leg"]`
    }
  })
}

// This doesn't ask for readiness. `simulate` repeats each read to see that a refused write changed
// nothing, and would blame the write when the sensors fell silent.
test "whatever fails, a stage's beams and its timetable are corrected together" with scenarios {
  with_server(() => {
    Drafts { team, first, .. } = new_drafts()
    timetable = team.gateway.get("/timetable").body
    reply = simulate(() => team.captain.patch(first, `{"critical_beams":["leg"],"weight_kg":50}`))
    if team.listed(0) == stage_json(first, "first", ["deck"], 500) {
      expect reply.end is not :status(200) and team.gateway.get("/timetable").body == timetable
    } else {
      expect team.listed(0) == stage_json(first, "first", ["leg"], 50)
      expect readings_in(team.gateway.get("/timetable")) == [40, 160]
    }
  })
}

// Creates one team. The next three tests find each route by themselves, given a stage in each
// state.
fn set_up_customer(name: Str) -> Customer {
  team = new_team(name, ["{name}-deck", "{name}-leg"])
  _ = team.add_stage(["{name}-deck"])
  _ = team.captain.delete(team.add_stage(["{name}-deck"]))
  for comes_off in [true, false] {
    stage = team.ready_stage("{name}-leg")
    _ = team.captain.post("{stage}/load", "")
    if comes_off { _ = team.captain.post("{stage}/unload", "") }
  }

  _ = team.next_stage("{name}-leg")
  spare = log_in(name)
  Customer {
    people: [team.captain, team.gateway],
    refused: [(team.gateway, "/* except /check-ins /timetable /join /login /healthz")],
    leavers: [(spare, spare.new_request("POST", "/logout", ""))],
  }
}

// This fails if one customer can see or change another's data.
test "each route keeps customers apart" with scenarios {
  set_time_limit(5m)
  access_test.run(with_server, set_up_customer)
}

// This sends thousands of generated requests, and fails if one breaks a rule in state.stet, causes
// a panic or gets a 500.
test "no sequence of requests breaks a rule" (seed: request_search.Seed) with scenarios {
  set_time_limit(120s)
  request_search.run(with_server, seed, set_up_customer)
}

// This runs in two worlds, and Ann mounts her sensor in only one. Then Bo and a guest try every
// route, and the test fails if they're sent anything different.
test "nobody else can tell that Ann has a sensor" with scenarios {
  set_time_limit(120s)
  two_worlds.run(with_server, worlds => {
    (ann, bo) = (set_up_customer("ann").people[0], set_up_customer("bo").people[0])
    _ = worlds.secretly(
      owner: ann,
      outsiders: [bo, anonymous()],
      () => ann.put("/sensors/9", `{"beam":"keel"}`),
    )
    _ = bo.delete("/stages/{ann.get("/stages").text_at("stages.0.id")}")
  })
}

// The same, for a whole test from the first sensor to the load, so that no count gives it away.
test "nobody else can tell that Ann has tested a bridge" with scenarios {
  set_time_limit(5m)
  two_worlds.run(with_server, worlds => {
    (ann, others) = (new_team("ann", []), set_up_customer("bo").people)
    _ = worlds.secretly(owner: ann.captain, outsiders: others + [anonymous()], () => {
      for id in 1..=2 { _ = ann.captain.put("/sensors/{id}", `{"beam":"keel"}`) }
      ann.captain.post("{ann.ready_stage("keel")}/load", "")
    })
  })
}
