// Zeroing sensors, on a bare bridge and under load.
import server/scenarios { wait }
import ../main { with_server }
import ../samples { healthy, running }
import ../sensor { CheckIn }
import ./helpers { is_conflict, new_team, zeroed_team }

with scenarios

test "a zero needs a responding sensor, and lasts until it restarts or moves" {
  with_server(() => {
    team = new_team("ann", ["deck"])
    expect team.try_zero(2).status() == 404
    expect is_conflict(team.try_zero(1), "sensor_silent")
    _ = team.check_in([healthy(1, [0])])
    team.zero(1)

    wait(1h)
    _ = team.check_in([healthy(1, [0])])
    team.mount(1, "deck")
    expect team.first_sensor("zeroed") == "true"

    if each(true, false) {
      _ = team.check_in([CheckIn { ..healthy(1, [0]), boot: 2 }])
    } else {
      team.mount(1, "leg")
    }

    _ = team.check_in([healthy(1, [0])])
    expect team.first_sensor("zeroed") == "false"
  })
}

test "a sensor that's zeroed under load covers nothing until it's zeroed on a bare bridge" {
  with_server(() => {
    var team = zeroed_team("ann", ["deck", "leg"])
    a = team.add_loaded_stage(100)
    team.reports[0].boot = 2
    _ = team.check_in(team.reports)
    b = team.add_stage(["deck"], 50)
    team.prepare(b)
    restarted = team.readiness(b)
    expect restarted.text_at("status") == "not_ready"
      and restarted.json_at("needs_zeroing") == "[1]"
    expect restarted.json_at("needs_unloading") == "true"

    team.zero(1)
    under_load = team.readiness(b)
    expect under_load.text_at("status") == "not_ready"
    expect under_load.json_at("uncovered_beams") == `["deck"]`
    expect under_load.json_at("needs_zeroing") == "[]"
    expect under_load.json_at("needs_unloading") == "true"
    expect under_load.json_at("sensors")
      == `[{"id":1,"beam":"deck","critical":true,"problems":["zeroed_under_load"]}]`
    expect is_conflict(team.try_load(b), "not_ready")
    expect team.first_sensor("zeroed") == "true" and team.first_sensor("zeroed_under_kg") == "100"

    team.unload(a)
    bare = team.readiness(b)
    expect bare.text_at("status") == "not_ready" and bare.json_at("needs_zeroing") == "[1]"
    expect bare.json_at("needs_unloading") == "false"

    team.zero(1)
    expect team.status(b) == "ready" and team.first_sensor("zeroed_under_kg") == "null"
  })
}

test "a zero under a stage of 0 kg replaces a true one, and lasts until a restart or a move" {
  with_server(() => {
    team = zeroed_team("ann", ["deck", "leg"])
    weightless = team.add_loaded_stage()
    team.expect_weights(0, [weightless])
    team.zero(1)
    a = team.add_stage(["deck"], 100)
    team.prepare(a)
    expect team.first_sensor("zeroed_under_kg") == "0"
    expect team.readiness(a).json_at("sensors.0.problems") == `["zeroed_under_load"]`

    (change, problems) =
      each(("restart", `["not_zeroed"]`), ("move", `["silent","not_zeroed","no_route"]`))
    if change == "restart" {
      timetable = team.timetable()
      _ = team.check_in([CheckIn { ..running(timetable, 1, [0]), boot: 2 }])
    } else {
      team.mount(1, "leg")
    }

    expect team.first_sensor("zeroed_under_kg") == "null"
    expect team.readiness(a).json_at("sensors.0.problems") == problems
  })
}

test "a sensor that's zeroed under load keeps its slots, and can relay" {
  with_server(() => {
    team = zeroed_team("ann", ["deck", "leg"], [(0, 2), (2, 1)])
    _ = team.add_loaded_stage(100)
    before = team.gateway.get("/timetable")
    expect before.json_at("sensors.0.route") == "[1,2,0]"

    team.zero(2)
    b = team.add_ready_stage(50)
    expect team.gateway.get("/timetable").json_at("slots") == before.json_at("slots")
    expect team.status(b) == "ready"
    expect team.readiness(b).json_at("needs_unloading") == "false"

    other = team.readiness(team.add_stage([each("leg", "brace")]))
    expect other.text_at("status") == "needs_timetable"
    expect other.json_at("needs_unloading") == "true"
  })
}

test "the bridge needs unloading only for want of a true zero, whatever the stage's status" {
  with_server(() => {
    team = zeroed_team("ann", ["deck", "deck"])
    (a, b) = (team.add_loaded_stage(100), team.add_loaded_stage(50))
    c = team.add_stage(["deck"], 25)
    team.unload(a)
    team.zero(1)
    wait(30s)
    stage = each(a, b, c)
    expect team.readiness(stage).json_at("needs_unloading") == "false"
    team.unmount(2)
    expect team.readiness(stage).json_at("needs_unloading") == "true"
  })
}
