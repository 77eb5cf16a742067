// The readiness report, and what it takes to cover a beam.
import server/scenarios { wait }
import ../main { with_server }
import ../samples { healthy, running }
import ../sensor { CheckIn }
import ./helpers { is_conflict, new_team, relayed, zeroed_team }

with scenarios

test "the captain is told what to mend, and then the weight goes on" {
  with_server(() => {
    team = new_team("ann", ["leg", "deck", "brace"])
    (first, second) = (team.add_stage(["deck"]), team.add_stage(["deck", "leg"]))
    _ = team.check_in([CheckIn { ..healthy(1, [0, 2]), battery_percent: 9 }, healthy(2, [1])])
    expect team.status(first) == "needs_timetable"

    timetable = team.plan(first)
    report = team.readiness(first)
    expect report.text_at("status") == "not_ready"
    expect report.json_at("uncovered_beams") == `["deck"]`
    expect report.json_at("needs_zeroing") == "[1,2,3]"
    expect report.json_at("needs_replacement") == "[1,3]"
    expect report.json_at("needs_new_timetable") == "[3]"
    expect report.json_at("sensors.1")
      == `{"id":2,"beam":"deck","critical":true,"problems":["not_zeroed","timetable_unconfirmed"]}`
    expect is_conflict(team.try_load(first), "not_ready")

    team.zero(2)
    _ = team.check_in([running(timetable, 1, [0, 2]), running(timetable, 2, [1])])
    expect team.status(first) == "ready" and team.status(second) == "needs_timetable"
    team.load(first)
    expect is_conflict(team.try_load(second), "not_ready")

    _ = team.plan(second)
    expect team.status(first) == "loaded" and team.status(second) == "not_ready"
    expect is_conflict(team.captain.delete(first), "already_loaded")
    expect team.captain.delete("/me").status() == 204
  })
}

test "a stage stops being ready when its sensors fall silent" {
  with_server(() => {
    team = new_team("ann", ["leg", "deck"], relayed)
    _ = team.check_in(team.reports)
    team.zero(2)  // A relay needs no zero.
    stage = team.add_ready_stage()
    expect team.status(stage) == "ready"
    wait(30s)
    expect team.status(stage) == "not_ready"
    expect is_conflict(team.try_load(stage), "not_ready")
  })
}

test "a sensor that has sent nothing doesn't cover its beam, but can relay" {
  with_server(() => {
    team = zeroed_team("ann", ["leg", "deck"], relayed)
    stage = team.add_stage(["deck"])
    timetable = team.plan(stage)
    (relay, critical) = (running(timetable, 1, [0, 2]), running(timetable, 2, [1]))
    _ = team.check_in([relay, CheckIn { ..critical, messages_missed: each(0, 100) }])

    _ = team.check_in([relay, CheckIn { ..critical, messages_sent: 0 }])
    report = team.readiness(stage)
    expect report.text_at("status") == "not_ready"
    expect report.json_at("uncovered_beams") == `["deck"]`
    expect report.json_at("sensors")
      == `[{"id":2,"beam":"deck","critical":true,"problems":["nothing_sent"]}]`
    for list in ["needs_zeroing", "needs_replacement", "needs_new_timetable"] {
      expect report.json_at(list) == "[]"
    }

    expect is_conflict(team.try_load(stage), "not_ready")

    _ = team.check_in([
      CheckIn { ..relay, messages_sent: 0 },
      CheckIn { ..critical, messages_sent: 1 },
    ])
    expect team.status(stage) == "ready"
    expect team.readiness(stage).json_at("sensors")
      == `[{"id":1,"beam":"leg","critical":false,"problems":["nothing_sent"]}]`
  })
}

test "a critical beam that's named twice is uncovered once, at its first place" {
  with_server(() => {
    team = new_team("ann", [])
    report = team.readiness(team.add_stage(["chord", "brace", "chord"]))
    expect report.json_at("uncovered_beams") == `["chord","brace"]`
    expect report.text_at("status") == "needs_timetable"
    expect report.json_at("on_old_timetable") == "[]" and report.json_at("gateway_silent") == "true"
  })
}

test "a sensor that's deleted and mounted again starts afresh, though its boot is the same" {
  with_server(() => {
    team = zeroed_team("ann", ["deck", "leg"])
    stage = team.add_ready_stage()
    expect team.status(stage) == "ready"
    team.unmount(1)
    team.mount(1, "deck")
    team.confirm(team.timetable())

    report = team.readiness(stage)
    expect report.json_at("sensors.0")
      == `{"id":1,"beam":"deck","critical":true,"problems":["not_zeroed","no_route"]}`
    expect report.json_at("sensors.1")
      == `{"id":2,"beam":"leg","critical":false,"problems":["no_slots"]}`
    expect report.json_at("needs_zeroing") == "[1]"
    expect report.json_at("needs_new_timetable") == "[1,2]"
  })
}
