// Making timetables: routes, shares and interference, and when the service plans by itself.
import server/scenarios
import ../main { with_server }
import ../samples { healthy }
import ../sensor { CheckIn }
import ./helpers { is_conflict, Link, new_team, readings_in, relayed, restart, zeroed_team }

with scenarios

test "the gateway is given each sensor's rate, route and turns" {
  with_server(() => {
    team = new_team("ann", ["leg", "deck"], relayed)
    expect team.check_in(team.reports).json_at("timetable") == "null"
    expect team.gateway.get("/timetable").status() == 404

    stage = team.add_stage(["deck"])
    expect team.try_plan(stage, `{"slot_count":0}`).status() == 400
    planned = team.try_plan(stage, `{"slot_count":10,"slot_ms":40}`)
    expect planned.json_at("sensors.0")
      == `{"id":1,"route":[1,0],"readings_per_frame":1,"sampling_hz":2.5}`
    expect planned.json_at("sensors.1")
      == `{"id":2,"route":[2,1,0],"readings_per_frame":4,"sampling_hz":10}`
    expect planned.json_at("slots.0") == `[{"sender":2,"receiver":1}]`
    expect planned.json_at("slots.1") == `[{"sender":1,"receiver":0}]`
    expect planned.int_at("slots.size") == 10 and planned.int_at("frame_ms") == 400

    restart()
    expect team.check_in([healthy(1, [0, 2])]).text_at("timetable") == planned.text_at("id")
    expect team.gateway.get("/timetable").body == planned.body
    expect is_conflict(team.captain.delete(stage), "stage_is_current")

    expect team.captain.delete("/sensors/2").status() == 204
    expect team.captain.delete("/sensors/2").status() == 404
    expect team.gateway.get("/timetable").int_at("sensors.size") == 1
  })
}

test "each of a stage's critical beams gets its share" {
  with_server(() => {
    team = new_team("ann", ["deck", "leg", "arch", "brace"])
    _ = team.check_in(team.reports)
    stage = team.add_stage(["arch", "deck", "brace"])
    expect readings_in(team.try_plan(stage, `{"slot_count":26}`)) == [8, 2, 8, 8]
  })
}

test "each sensor on a critical beam gets a whole share, whatever its health" {
  with_server(() => {
    team = new_team("ann", ["deck", "deck", "deck", "deck", "deck", "leg"])
    var reports = copy team.reports
    if each(false, true) {
      for edit report in reports[1..5] { report.messages_missed = 100 }
    }

    _ = team.check_in(reports)
    planned = team.try_plan(team.add_stage(["deck"]))
    expect readings_in(planned) == [39, 38, 38, 38, 38, 9]
  })
}

test "critical beams take turns within a round" {
  with_server(() => {
    team = new_team("ann", ["deck", "deck", "deck", "chord"])
    _ = team.check_in(team.reports)
    stage = team.add_stage(["chord", "deck"])
    expect readings_in(team.try_plan(stage, `{"slot_count":2}`)) == [1, 0, 0, 1]
    expect readings_in(team.try_plan(stage, `{"slot_count":8}`)) == [2, 2, 2, 2]
  })
}

// Sensor 1 relays for sensor 2, and sensor 3 for sensor 4.
const two_branches: List<Link> = [(0, 1), (1, 2), (0, 3), (3, 4)]

test "a timetable that the service replaces keeps what the captain asked for" {
  with_server(() => {
    team = new_team("ann", ["leg", "deck", "leg", "arch"], two_branches)
    _ = team.check_in(team.reports)
    (stage, size) = (team.add_stage(["deck", "arch"]), `{"slot_count":30,"slot_ms":7}`)
    first = team.try_plan(stage, size)

    _ = match each("collide", "move", "correct", "delete") {
      "collide" => team.check_in([healthy(1, [0, 2, 3]), healthy(3, [0, 4])])
      "move" => team.captain.put("/sensors/4", `{"beam":"leg"}`)
      "correct" => team.captain.patch(stage, `{"critical_beams":["leg"]}`)
      else => team.captain.delete("/sensors/4")
    }

    replaced = team.gateway.get("/timetable")
    expect replaced.text_at("id") != first.text_at("id")
    expect replaced.int_at("slot_ms") == 7 and replaced.int_at("frame_ms") == 210

    again = team.try_plan(stage, size)
    expect replaced.body.replace(replaced.text_at("id"), again.text_at("id")) == again.body
  })
}

test "a sensor that's moved keeps its interference, and one that's deleted doesn't" {
  with_server(() => {
    team = new_team("ann", ["leg", "deck", "leg", "arch"], two_branches)
    (stage, is_deleted) = (team.add_stage(["deck", "arch"]), each(true, false))
    _ = team.check_in([healthy(3, [0, 2, 4])])
    if is_deleted { team.unmount(2) } else { team.mount(2, "brace") }

    // Sensor 3 no longer hears sensor 2, so only what's remembered keeps their turns apart.
    team.mount(2, "deck")
    _ = team.check_in(team.reports)
    planned = team.try_plan(stage)
    expect planned.body.contains(`[{"sender":2,"receiver":1},{"sender":4,"receiver":3}`)
      == is_deleted
  })
}

test "planning again goes around a relay that passes nothing on" {
  with_server(() => {
    // Sensor 2 can reach the gateway through sensor 1, or through sensors 6, 5, 4 and 3.
    team = new_team("ann", ["leg", "deck", "leg", "leg", "leg", "leg"])
    reports = [
      CheckIn { ..healthy(1, [0, 2]), messages_missed: 100 },
      healthy(2, [1, 6]),
      healthy(3, [0, 4]),
      healthy(4, [3, 5]),
      healthy(5, [4, 6]),
      healthy(6, [2, 5]),
    ]

    _ = team.check_in(reports)
    team.zero(2)
    stage = team.add_stage(["deck"])
    timetable = team.plan(stage)
    _ = team.check_in(reports.map(report => CheckIn { ..report, timetable }))
    expect team.readiness(stage).json_at("needs_new_timetable") == "[]"
    expect team.status(stage) == "ready"
  })
}

test "a frame has up to 1,000 slots, each of 1 to 60,000 ms" {
  with_server(() => {
    team = zeroed_team("ann", ["deck", "leg"])
    stage = team.add_stage(["deck"])
    longest = team.try_plan(stage, `{"slot_count":1000,"slot_ms":60000}`)
    expect longest.status() == 201 and longest.int_at("frame_ms") == 60_000_000
    expect readings_in(longest) == [800, 200]

    for bad in [`{"slot_count":1001}`, `{"slot_ms":0}`, `{"slot_ms":60001}`] {
      expect team.try_plan(stage, bad).status() == 400
      expect team.gateway.get("/timetable").body == longest.body
    }
  })
}
