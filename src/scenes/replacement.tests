// Which sensors are blamed for missed messages. silent_gateway.tests has those blamed for silence.
import server/scenarios { wait }
import ../main { with_server }
import ../samples { healthy, running }
import ../sensor { CheckIn }
import ./helpers { zeroed_team }

with scenarios

test "of a line of sensors that miss messages, only the one nearest the gateway is to be replaced" {
  with_server(() => {
    team = zeroed_team("ann", ["leg", "leg", "deck"], [(0, 1), (1, 2), (2, 3)])
    var reports = copy team.reports
    stage = team.add_stage(["deck"])
    timetable = team.plan(stage)
    (missed, status, to_replace) = each(
      ([50, 50, 50], "ready", "[1]"),
      ([50, 50, 100], "not_ready", "[1]"),
      ([20, 50, 50], "ready", "[2]"),
      ([21, 0, 50], "ready", "[1]"),
    )

    for i, edit report in reports {
      report.timetable = timetable
      report.messages_missed = u32(missed[i])
    }

    _ = team.check_in(reports)
    shown = team.readiness(stage)
    expect shown.text_at("status") == status
    expect shown.json_at("needs_replacement") == to_replace
    expect shown.body.count("missing_messages") == missed.count(count => count > 20)
  })
}

test "a sensor that's still sending to a dead relay isn't to be replaced until it has switched" {
  with_server(() => {
    team = zeroed_team("ann", ["leg", "deck", "leg"], [(0, 1), (1, 2), (2, 3), (3, 0)])
    stage = team.add_stage(["deck"])
    earlier = team.plan(stage)
    team.confirm(earlier)
    expect team.gateway.get("/timetable").json_at("sensors.1.route") == "[2,1,0]"

    wait(31s)
    cut_off = CheckIn { ..running(earlier, 2, [3]), messages_missed: 100 }
    _ = team.check_in([cut_off, running(earlier, 3, [0, 2])])
    (is_deleted, while_stuck, once_switched) = each((false, "[1]", "[1,2]"), (true, "[]", "[2]"))
    if is_deleted { team.unmount(1) } else { _ = team.plan(stage) }

    current = team.timetable()
    _ = team.check_in([cut_off, running(current, 3, [0, 2])])
    report = team.readiness(stage)
    expect report.json_at("needs_replacement") == while_stuck
    expect report.body.contains(
      `{"id":2,"beam":"deck","critical":true,"problems":["timetable_unconfirmed"]}`
    )

    _ = team.check_in([CheckIn { ..cut_off, timetable: current }, running(current, 3, [0, 2])])
    expect team.readiness(stage).json_at("needs_replacement") == once_switched
  })
}

test "a sensor isn't to be replaced for its losses while a stuck one could talk over it" {
  with_server(() => {
    team = zeroed_team("ann", ["deck", "leg"])
    stage = team.add_ready_stage()
    earlier = team.timetable()
    current = team.plan(stage)
    _ = team.check_in([
      CheckIn { ..running(current, 1, [0]), messages_missed: 80 },
      CheckIn { ..running(earlier, 2, [0]), battery_percent: 10 },
    ])
    report = team.readiness(stage)
    expect report.json_at("needs_replacement") == "[2]"
    expect report.json_at("sensors.0.problems") == `["missing_messages"]`

    _ = team.send_batch([1, 2], [running(current, 2, [0])])
    expect team.status(stage) == "ready"
    expect team.readiness(stage).json_at("needs_replacement") == "[1]"
  })
}

test "before the first plan, a radio that names any timetable excuses another's losses" {
  with_server(() => {
    team = zeroed_team("ann", ["deck", "leg"])
    stage = team.add_stage(["deck"])
    lossy = CheckIn { ..healthy(1, [0]), messages_missed: 21 }
    _ = team.check_in([lossy, running("stale", 2, [0])])
    stuck = team.readiness(stage)
    expect stuck.text_at("status") == "needs_timetable"
    expect stuck.json_at("on_old_timetable") == "[2]" and stuck.json_at("needs_replacement") == "[]"

    _ = team.send_batch([1, 2], [healthy(2, [0])])
    idle = team.readiness(stage)
    expect idle.json_at("on_old_timetable") == "[]" and idle.json_at("needs_replacement") == "[1]"
  })
}
