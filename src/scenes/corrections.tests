// Correcting a stage's name, weight and critical beams.
import json
import tasks
import server/scenarios
import ../main { with_server }
import ./helpers { id_in, is_conflict, new_team, readings_in, restart, sign_up, Team, zeroed_team }

with scenarios

// Returns the corrected stage's JSON.
fn Team.correct(self, stage: Str, correction: Str) -> Text {
  reply = @captain.patch(stage, correction)
  expect reply.status() == 200
  reply.body
}

fn Team.listed(self, index: Int) -> Text { @captain.get("/stages").json_at("stages.{index}") }

// How a stage that has never been loaded is shown.
fn stage_json(path: Str, name: Str, critical_beams: List<Text>, weight_kg: Int) -> Text {
  fields = json.object()
    .put("id", id_in(path))
    .put("name", name)
    .put("critical_beams", critical_beams)
    .put("weight_kg", weight_kg)
    .finish()
  fields.trim_suffix(`}`) + `,"loaded_at":null,"unloaded_at":null}`
}

test "a stage whose weight is corrected stays ready, and is loaded with the new weight" {
  with_server(() => {
    team = zeroed_team("ann", ["deck", "leg"])
    first = team.add_ready_stage(500, "first")
    timetable = team.gateway.get("/timetable").body
    expect team.status(first) == "ready"
    expect team.correct(first, `{"weight_kg":50}`) == stage_json(first, "first", ["deck"], 50)
    expect team.gateway.get("/timetable").body == timetable and team.status(first) == "ready"

    team.load(first)
    team.expect_weights(50, [first])
    expect team.record(first).int_at("total_kg") == 50
  })
}

test "a corrected stage keeps its place in the list, and survives a crash" {
  with_server(() => {
    team = zeroed_team("ann", ["deck", "leg"])
    first = team.add_ready_stage(500, "first")
    second = team.add_stage(["deck"], 25, "second")
    _ = team.correct(first, `{"name":"midspan","weight_kg":0}`)
    restart()
    expect team.listed(0) == stage_json(first, "midspan", ["deck"], 0)
    expect team.listed(1) == stage_json(second, "second", ["deck"], 25)
    expect team.status(first) == "ready"
  })
}

test "a stage is planned for its corrected beams, and leaves another's timetable alone till then" {
  with_server(() => {
    team = zeroed_team("ann", ["deck", "leg"])
    first = team.add_ready_stage(500, "first")
    second = team.add_stage(["deck"], 25, "second")
    timetable = team.gateway.get("/timetable").body
    expect team.correct(second, `{"critical_beams":["leg"]}`)
      == stage_json(second, "second", ["leg"], 25)
    expect team.gateway.get("/timetable").body == timetable and team.status(first) == "ready"

    planned = team.try_plan(second)
    expect planned.int_at("sensors.0.sampling_hz") == 40
    expect planned.int_at("sensors.1.sampling_hz") == 160
  })
}

test "a stage's readiness goes by its corrected beams" {
  with_server(() => {
    team = zeroed_team("ann", ["deck", "leg"])
    first = team.add_ready_stage(500, "first")
    second = team.add_stage(["deck"], 25, "second")
    team.load(first)
    expect team.correct(second, `{"critical_beams":["brace","leg","brace"]}`)
      == stage_json(second, "second", ["brace", "leg", "brace"], 25)
    with_brace = team.readiness(second)
    expect with_brace.text_at("status") == "needs_timetable"
    expect with_brace.json_at("uncovered_beams") == `["brace"]`
    expect with_brace.json_at("needs_unloading") == "true"

    _ = team.correct(second, `{"critical_beams":["leg"]}`)
    leg_only = team.readiness(second)
    expect leg_only.json_at("uncovered_beams") == "[]"
    expect leg_only.json_at("needs_unloading") == "false"
  })
}

test "new beams for the timetable's own stage take a new timetable, which has to be confirmed" {
  with_server(() => {
    team = zeroed_team("ann", ["deck", "leg"])
    first = team.add_ready_stage(500, "first")
    _ = team.correct(first, `{"critical_beams":["leg"]}`)
    replaced = team.gateway.get("/timetable")
    expect replaced.text_at("stage") == id_in(first) and readings_in(replaced) == [40, 160]
    expect team.status(first) == "not_ready"
    expect team.readiness(first).json_at("on_old_timetable") == "[1,2]"
    expect is_conflict(team.try_load(first), "not_ready")

    team.confirm(replaced.text_at("id"))
    expect team.status(first) == "ready"
  })
}

test "the same beams in another order take a new timetable too" {
  with_server(() => {
    team = zeroed_team("ann", ["deck", "leg"])
    stage = team.add_stage(["deck", "leg"])
    team.prepare(stage)
    before = team.gateway.get("/timetable")
    expect team.status(stage) == "ready"

    _ = team.correct(stage, `{"critical_beams":["leg","deck"]}`)
    after = team.gateway.get("/timetable")
    expect after.text_at("id") != before.text_at("id")
    expect after.json_at("slots") == before.json_at("slots")
    expect team.status(stage) == "not_ready"
    expect team.readiness(stage).json_at("on_old_timetable") == "[1,2]"
  })
}

test "a correction that repeats the stage's beams keeps its timetable" {
  with_server(() => {
    team = zeroed_team("ann", ["deck", "leg"])
    first = team.add_ready_stage(500, "first")
    timetable = team.gateway.get("/timetable").body
    expect team.correct(first, `{"name":"midspan","critical_beams":["deck"],"weight_kg":50}`)
      == stage_json(first, "midspan", ["deck"], 50)
    expect team.gateway.get("/timetable").body == timetable and team.status(first) == "ready"
  })
}

test "correcting beams doesn't make a team's first timetable" {
  with_server(() => {
    team = new_team("ann", ["deck"])
    stage = team.add_stage(["dekc"])
    _ = team.correct(stage, `{"critical_beams":["deck"]}`)
    expect team.gateway.get("/timetable").status() == 404
    expect team.readiness(stage).json_at("uncovered_beams") == `["deck"]`
  })
}

test "a correction that's empty or bad changes nothing" {
  with_server(() => {
    team = zeroed_team("ann", ["deck", "leg"])
    _ = team.add_ready_stage(500, "first")
    second = team.add_stage(["deck"], 25, "second")
    unchanged = stage_json(second, "second", ["deck"], 25)
    expect team.correct(second, `{}`) == unchanged
    bad_corrections: List<Text> = [
      `{"name":"third","weight_kg":10001}`,
      `{"name":""}`,
      json.object().put("name", "é".repeat(201)).finish(),
      `{"name":null}`,
      `{"critical_beams":[]}`,
      `{"critical_beams":["Deck"]}`,
      json.object().put("critical_beams", List.filled_by(256, i => "beam-{i}")).finish(),
      `{"critical_beams":null}`,
      `{"weight_kg":-1}`,
      `{"weight_kg":2.5}`,
      `{"weight_kg":null}`,
      `{"id":"x"}`,
      `{"name":"third","loaded_at":null}`,
    ]

    for bad in bad_corrections {
      expect team.captain.patch(second, bad).status() == 400 and team.listed(1) == unchanged
    }

    expect team.correct(second, `{"weight_kg":10000}`)
      == stage_json(second, "second", ["deck"], 10_000)
  })
}

test "only its own captain can correct a stage, and only while it exists" {
  with_server(() => {
    team = zeroed_team("ann", ["deck", "leg"])
    _ = team.add_ready_stage(500, "first")
    second = team.add_stage(["deck"], 25, "second")
    correction = each(`{"name":"third"}`, `{}`)
    expect sign_up("bo").patch(second, correction).status() == 404
    expect team.gateway.patch(second, correction).status() == 401
    expect team.listed(1) == stage_json(second, "second", ["deck"], 25)
    expect team.captain.delete(second).status() == 204
    expect team.captain.patch(second, correction).status() == 404
  })
}

test "a stage that has been loaded accepts only a correction that changes nothing" {
  with_server(() => {
    team = zeroed_team("ann", ["deck", "leg"])
    first = team.add_ready_stage(500, "first")
    team.load(first)
    if each(false, true) { team.unload(first) }

    paths: List<Text> = ["/stages", "/bridge", "/timetable", "{first}/record"]
    before = paths.map(path => team.captain.get(path).body)

    for correction in [`{"name":"midspan"}`, `{"weight_kg":50}`, `{"critical_beams":["leg"]}`] {
      expect is_conflict(team.captain.patch(first, correction), "already_loaded")
    }

    for correction in [`{}`, `{"name":"first","critical_beams":["deck"],"weight_kg":500}`] {
      expect team.correct(first, correction) == team.listed(0)
    }

    expect paths.map(path => team.captain.get(path).body) == before
  })
}

test "a weight's correction that races with its load is accepted just if the load has it" {
  with_server(() => {
    team = zeroed_team("ann", ["deck", "leg"])
    first = team.add_ready_stage(500, "first")
    statuses = simulate(only: [], () => tasks.map_index(2, i => {
      if i == 0 {
        return team.captain.patch(first, `{"weight_kg":50}`).status()
      }

      team.try_load(first).status()
    }))

    total_kg = team.record(first).int_at("total_kg")
    expect (statuses[0], statuses[1], total_kg) is (200, 204, 50) | (409, 204, 500)
    team.expect_weights(total_kg, [first])
  })
}

test "corrections that race with each other and a load are each applied whole, or refused" {
  with_server(() => {
    team = zeroed_team("ann", ["deck", "leg"])
    first = team.add_ready_stage(500, "first")
    statuses = simulate(only: [], () => tasks.map_index(4, i => match i {
      0 => team.captain.patch(first, `{"name":"midspan"}`).status()
      1 => team.captain.patch(first, `{"weight_kg":50}`).status()
      2 => team.try_load(first).status()
      else => team.captain.patch(first, `{"critical_beams":["leg"]}`).status()
    }))

    [naming, weighing, loading, replanning] = statuses else panic("four requests were sent")
    listed = team.captain.get("/stages")
    weight_kg = listed.int_at("stages.0.weight_kg")
    expect (naming, listed.text_at("stages.0.name")) is (200, "midspan") | (409, "first")
    expect (weighing, weight_kg) is (200, 50) | (409, 500)
    if loading == 204 {
      expect replanning == 409 and listed.json_at("stages.0.critical_beams") == `["deck"]`
      expect team.record(first).int_at("total_kg") == weight_kg
    } else {
      expect statuses == [200, 200, 409, 200] and team.status(first) == "not_ready"
      expect listed.json_at("stages.0.critical_beams") == `["leg"]`
    }
  })
}

// This doesn't ask for readiness. `simulate` repeats each read to see that a refused write changed
// nothing, and would blame the write when the sensors fell silent.
test "whatever fails, a stage's beams and its timetable are corrected together" {
  with_server(() => {
    team = zeroed_team("ann", ["deck", "leg"])
    first = team.add_ready_stage(500, "first")
    _ = team.add_stage(["deck"], 25, "second")
    timetable = team.gateway.get("/timetable").body
    reply = simulate(() => team.captain.patch(first, `{"critical_beams":["leg"],"weight_kg":50}`))
    if team.listed(0) == stage_json(first, "first", ["deck"], 500) {
      expect reply.end is not :status(200) and team.gateway.get("/timetable").body == timetable
    } else {
      expect team.listed(0) == stage_json(first, "first", ["leg"], 50)
      expect readings_in(team.gateway.get("/timetable")) == [40, 160]
    }
  })
}
