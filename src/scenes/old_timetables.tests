// A radio that runs an old timetable could talk over the rest, so it holds up the load.
import server/scenarios { move_clock, wait }
import ../main { with_server }
import ../samples { healthy, running }
import ../sensor { CheckIn }
import ./helpers { is_conflict, restart, Team, zeroed_team }

with scenarios

// Plans the stage, and only sensor 1 switches to it. Returns the timetable that 2 is stuck on.
fn Team.plan_with_2_stuck(self, stage: Str) -> Text {
  @prepare(@add_stage(["leg"]))
  earlier = @timetable()
  _ = @check_in([running(@plan(stage), 1, [0]), running(earlier, 2, [0])])
  earlier
}

fn Team.expect_held_up(self, stage: Str, on_old_timetable: Str) {
  report = @readiness(stage)
  expect report.text_at("status") == "not_ready"
  expect report.json_at("on_old_timetable") == on_old_timetable
  expect report.json_at("needs_replacement") == "[]"
  expect is_conflict(@try_load(stage), "not_ready")
}

test "a sensor on the old timetable holds up the load until it switches, stops or falls silent" {
  with_server(() => {
    team = zeroed_team("ann", ["deck", "leg"])
    stage = team.add_stage(["deck"])
    earlier = team.plan_with_2_stuck(stage)
    team.expect_held_up(stage, "[2]")
    expect team.readiness(stage).json_at("uncovered_beams") == "[]"

    current = team.timetable()
    switched = running(current, 1, [0])
    match each("switches", "stops", "falls silent") {
      "switches" => _ = team.check_in([switched, running(current, 2, [0])])
      "stops" => _ = team.check_in([switched, healthy(2, [0])])
      else => for _ in 0..2 {
        wait(15s)
        _ = team.check_in([switched])
      }
    }

    expect team.status(stage) == "ready"
    expect team.readiness(stage).json_at("on_old_timetable") == "[]"
    team.load(stage)

    _ = team.check_in([switched, running(earlier, 2, [0])])
    expect team.status(stage) == "loaded"
  })
}

test "a stuck sensor that's moved holds up the load until it switches, stops or falls silent" {
  with_server(() => {
    team = zeroed_team("ann", ["deck", "leg"])
    stage = team.add_stage(["deck"])
    _ = team.plan_with_2_stuck(stage)
    team.mount(2, "brace")
    current = team.timetable()
    _ = team.check_in([running(current, 1, [0])])
    if each(false, true) { restart() }

    team.expect_held_up(stage, "[2]")
    expect team.readiness(stage).json_at("sensors.0.problems")
      == `["silent","not_zeroed","no_route"]`

    (pause, from_stuck, to_replace): (Duration, List<CheckIn>, Str) =
      each((0s, [running(current, 2, [0])], "[]"), (0s, [healthy(2, [0])], "[]"), (31s, [], "[2]"))
    wait(pause)
    _ = team.check_in([running(current, 1, [0])] + from_stuck)
    expect team.status(stage) == "ready"
    expect team.readiness(stage).json_at("needs_replacement") == to_replace
  })
}

test "a stuck radio holds up the load though it's deleted, or was never mounted" {
  with_server(() => {
    team = zeroed_team("ann", ["deck", "leg"])
    stage = team.add_stage(["deck"])
    earlier = team.plan_with_2_stuck(stage)
    team.unmount(2)
    switched = running(team.timetable(), 1, [0])
    _ = team.check_in([switched])
    team.expect_held_up(stage, "[2]")
    for _ in 0..4 {
      wait(10s)
      expect team.check_in([switched, running(earlier, 2, [0])]).json_at("unknown_sensors") == "[2]"
      expect team.captain.get("/sensors").int_at("sensors.size") == 1
      team.expect_held_up(stage, "[2]")
    }

    _ = team.check_in([switched, healthy(2, [0])])
    expect team.status(stage) == "ready"
    _ = team.check_in([switched, running(earlier, 9, [0])])
    team.expect_held_up(stage, "[9]")

    restart()
    team.expect_held_up(stage, "[9]")
    team.mount(9, "leg")
    team.expect_held_up(stage, "[9]")
  })
}

test "a stuck sensor holds up the load after the clock is set back and the service restarts" {
  with_server(() => {
    team = zeroed_team("ann", ["deck", "leg"])
    stage = team.add_stage(["deck"])
    _ = team.plan_with_2_stuck(stage)
    move_clock(-50s)
    restart()
    _ = team.check_in([running(team.timetable(), 1, [0])])
    team.expect_held_up(stage, "[2]")
  })
}
