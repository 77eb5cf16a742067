// Recording that a weight has gone on, and that it has come off.
import tasks
import time
import server/scenarios { move_clock, set_disk_fault, wait }
import ../main { with_server }
import ../samples { healthy }
import ../sensor { CheckIn }
import ./helpers { is_conflict, new_team, relayed, zeroed_team }

with scenarios

// The service keeps its dates in whole milliseconds.
fn now_in_ms() -> Moment { Moment.from_ms(Clock.now().ms()) }

test "a load is listed with the time that it happened, however often it's sent" {
  with_server(() => {
    team = zeroed_team("ann", ["leg", "deck"], relayed)
    stage = team.add_ready_stage()
    wait(10s)
    expect team.captain.get("/stages").json_at("stages.0.loaded_at") == "null"
    sent_at = now_in_ms()
    team.load(stage)
    answered_at = Clock.now()

    wait(10s)
    expect is_conflict(team.try_load(stage), "already_loaded")
    loaded_at = time.parse(team.captain.get("/stages").text_at("stages.0.loaded_at"))
    expect loaded_at is some(at) and sent_at <= at <= answered_at
  })
}

test "when loads race with a sensor's restart, the weight is recorded at most once" {
  with_server(() => {
    team = zeroed_team("ann", ["leg", "deck"], relayed)
    stage = team.add_stage(["deck"])
    team.prepare(stage, `{"slot_count":9}`)  // With a small frame, more orders are tried.
    statuses = simulate(only: [], () => tasks.map_index(3, i => {
      if i == 1 {
        return team.check_in([CheckIn { ..healthy(2, [1]), boot: 2 }]).status()
      }

      team.try_load(stage).status()
    }))

    if team.status(stage) == "loaded" {
      expect statuses.sorted() == [200, 204, 409]
    } else {
      expect statuses == [409, 200, 409] and team.status(stage) == "not_ready"
    }
  })
}

// Afterward, `simulate` repeats each of a scene's writes on a full disk, and each read to see that
// nothing changed. It blames the write if the sensors fall silent just then. So a new request in a
// scene that asks for readiness can make it fail, with "had changed once there was room".
test "whatever fails, an acknowledged load is kept and a retry gets the same answer" {
  with_server(() => {
    team = new_team("ann", ["leg", "deck"], relayed)
    _ = team.check_in(team.reports)
    team.zero(2)
    stage = team.add_ready_stage()
    captain = team.captain.with_header("idempotency-key", "first weight")
    reply = simulate(() => captain.post("{stage}/load", ""))
    if reply.end is :status(204) { expect team.status(stage) == "loaded" }

    // The fault may have outlasted the sensors' check-ins.
    team.confirm(team.timetable())
    expect captain.post("{stage}/load", "").status() == 204 and team.status(stage) == "loaded"
    expect team.record(stage).status() == 200
  })
}

test "a weight comes off once, and its stage can't then be loaded or deleted" {
  with_server(() => {
    team = zeroed_team("ann", ["deck", "leg"])
    stage = team.add_stage(["deck"], 100)
    expect is_conflict(team.try_unload(stage), "not_loaded")
    expect team.record(stage).status() == 404
    team.prepare(stage)
    team.load(stage)
    before = team.captain.get("/stages")
    expect before.json_at("stages.0.unloaded_at") == "null"

    wait(10s)
    sent_at = now_in_ms()
    team.unload(stage)
    answered_at = Clock.now()

    wait(10s)
    expect is_conflict(team.try_unload(stage), "not_loaded")
    expect is_conflict(team.try_load(stage), "already_loaded")
    expect is_conflict(team.captain.delete(stage), "already_loaded")
    expect team.status(stage) == "unloaded"

    after = team.captain.get("/stages")
    expect after.text_at("stages.0.loaded_at") == before.text_at("stages.0.loaded_at")
    unloaded_at = time.parse(after.text_at("stages.0.unloaded_at"))
    expect unloaded_at is some(at) and sent_at <= at <= answered_at
  })
}

test "a weight comes off whatever the state of the sensors, the timetable or the clock" {
  with_server(() => {
    team = zeroed_team("ann", ["deck", "leg"])
    stage = team.add_loaded_stage(100)
    match each("silence", "no sensor", "another timetable", "clock set back") {
      "silence" => wait(30s)
      "no sensor" => team.unmount(1)
      "another timetable" => _ = team.plan(team.add_stage(["deck"], 50))
      else => move_clock(-1h)
    }

    team.unload(stage)
    expect team.status(stage) == "unloaded"
  })
}

// This fault refuses every write, even one that would go in the store's reserve.
test "a weight stays on until its unloading can be saved" {
  with_server(() => {
    team = zeroed_team("ann", ["deck"])
    stage = team.add_loaded_stage(100)
    set_disk_fault(:full)
    expect team.try_unload(stage).status() == 507
    team.expect_weights(100, [stage])
    set_disk_fault(:ok)
    team.unload(stage)
  })
}

test "whatever fails, a weight comes off exactly when its stage is unloaded" {
  with_server(() => {
    team = zeroed_team("ann", ["deck"])
    stage = team.add_stage(["deck"], 100)
    for kg in [50, 25] { _ = team.add_stage(["deck"], kg) }
    team.prepare(stage)
    team.load(stage)
    reply = simulate(() => team.try_unload(stage))
    if team.status(stage) != "unloaded" {
      expect reply.end is not :status(204)
      team.expect_weights(100, [stage])
      team.unload(stage)
    }

    team.expect_weights(0, [])
  })
}

test "of two unloadings that race, just one is accepted" {
  with_server(() => {
    team = zeroed_team("ann", ["deck"])
    stage = team.add_loaded_stage(100)
    statuses = simulate(only: [], () => tasks.map_index(2, _ => team.try_unload(stage).status()))
    expect statuses.sorted() == [204, 409]
  })
}
