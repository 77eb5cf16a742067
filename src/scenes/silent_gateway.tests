// What changes while no batch of check-ins has come for 30 seconds.
import server/scenarios { wait }
import ../main { with_server }
import ../samples { healthy, running }
import ../sensor { CheckIn }
import ./helpers { is_conflict, new_team, relayed, restart, zeroed_team }

with scenarios

test "silence puts no sensor on the list to replace while the gateway is silent too" {
  with_server(() => {
    team = zeroed_team("ann", ["deck", "leg"])
    stage = team.add_stage(["deck"])
    timetable = team.plan(stage)
    _ = team.check_in([
      running(timetable, 1, [0]),
      CheckIn { ..running(timetable, 2, [0]), battery_percent: 10 },
    ])

    wait(30s)
    expect team.check_in([healthy(1, [0]), healthy(1, [0])]).status() == 400
    stopped = team.readiness(stage)
    expect stopped.json_at("needs_replacement") == "[2]"
    expect stopped.text_at("status") == "not_ready" and stopped.json_at("gateway_silent") == "true"
    expect stopped.json_at("sensors.0.problems") == `["silent"]`
    expect stopped.json_at("sensors.1.problems") == `["silent","low_battery"]`

    _ = team.check_in([])
    if each(false, true) { restart() }

    resumed = team.readiness(stage)
    expect resumed.json_at("gateway_silent") == "false"
    expect resumed.json_at("needs_replacement") == "[1,2]"
  })
}

test "while the gateway is silent, planning again is neither advised nor accepted" {
  with_server(() => {
    team = zeroed_team("ann", ["leg", "deck"], relayed)
    stage = team.add_ready_stage()
    before = team.gateway.get("/timetable")
    wait(31s)
    report = team.readiness(stage)
    expect report.json_at("needs_new_timetable") == "[]"
    expect report.json_at("sensors.1.problems") == `["silent","route_broken"]`

    for path in [stage, team.add_stage(["leg"])] {
      expect is_conflict(team.try_plan(path), "gateway_silent")
    }

    expect team.try_plan("/stages/missing").status() == 404
    expect team.try_plan(stage, `{"slot_count":0}`).status() == 400
    expect team.gateway.get("/timetable").body == before.body

    team.confirm(before.text_at("id"))
    expect team.status(stage) == "ready"
  })
}

test "a team's first plan is accepted before any batch" {
  with_server(() => {
    team = new_team("ann", ["deck"])
    stage = team.add_stage(["deck"])
    expect team.try_plan(stage).status() == 201
    expect is_conflict(team.try_plan(stage), "gateway_silent")
  })
}

test "a move, a deletion or a correction replaces the timetable though the gateway is silent" {
  with_server(() => {
    team = zeroed_team("ann", ["deck", "leg"])
    stage = team.add_ready_stage()
    earlier = team.timetable()
    wait(31s)
    _ = match each("move", "correct", "delete") {
      "move" => team.captain.put("/sensors/2", `{"beam":"brace"}`)
      "correct" => team.captain.patch(stage, `{"critical_beams":["leg"]}`)
      else => team.captain.delete("/sensors/2")
    }

    expect team.timetable() != earlier
  })
}
