// The total that's on the bridge, and the record of how things stood at each load.
import tasks
import server/scenarios { move_clock, wait }
import ../main { with_server }
import ../samples { running }
import ./helpers { restart, zeroed_team }

with scenarios

test "the bridge has the weights that are on, in the order that they were loaded" {
  with_server(() => {
    team = zeroed_team("ann", ["deck", "leg"])
    a = team.add_stage(["deck"], 100)
    b = team.add_stage(["deck"], 50)
    c = team.add_stage(["deck"], 25)
    team.expect_weights(0, [])
    clock_change = each(0s, -1h)
    for stage in [b, a, c] {
      team.prepare(stage)
      team.load(stage)
      move_clock(clock_change)
      _ = team.check_in(team.reports)
    }

    team.expect_weights(175, [b, a, c])
    team.unload(a)
    team.expect_weights(75, [b, c])

    listed = team.captain.get("/stages").body
    restart()
    team.expect_weights(75, [b, c])
    expect team.captain.get("/stages").body == listed and team.status(a) == "unloaded"
    expect [a, b, c].map(stage => team.record(stage).int_at("total_kg")) == [150, 50, 175]

    wait(30s)
    team.unload(b)
    team.expect_weights(25, [c])
  })
}

test "when unloadings race with a load and a zero, each weight is counted once" {
  with_server(() => {
    team = zeroed_team("ann", ["deck", "deck"])
    a = team.add_loaded_stage(100)
    b = team.add_ready_stage(50)
    paths: List<Text> = ["{a}/unload", "{a}/unload", "{b}/load", "/sensors/1/zero"]
    statuses =
      simulate(only: [], () => tasks.map_index(4, i => team.captain.post(paths[i], "").status()))
    expect statuses[..2].sorted() == [204, 409] and statuses[2..] == [204, 204]
    team.expect_weights(50, [b])
    expect team.first_sensor("zeroed_under_kg") is "null" | "50" | "100" | "150"
  })
}

test "a record says how things stood at its load, whatever happens later" {
  with_server(() => {
    team = zeroed_team("ann", ["deck", "deck", "leg"])
    team.mount(4, "brace")
    a = team.add_loaded_stage(100)
    team.zero(2)
    b = team.add_loaded_stage(50)

    (first, second) = (team.record(a), team.record(b))
    expect second.text_at("loaded_at") == team.captain.get("/stages").text_at("stages.1.loaded_at")
    expect second.int_at("total_kg") == 150
    expect second.text_at("timetable") == team.timetable()
    sensors = [
      `{"id":1,"beam":"deck","sampling_hz":89,"zeroed_under_kg":null,"problems":[]}`,
      `{"id":2,"beam":"deck","sampling_hz":89,"zeroed_under_kg":100,"problems":["zeroed_under_load"]}`,
      `{"id":3,"beam":"leg","sampling_hz":22,"zeroed_under_kg":null,"problems":[]}`,
      `{"id":4,"beam":"brace","sampling_hz":0,"zeroed_under_kg":null,"problems":["silent","not_zeroed","no_route"]}`,
    ]

    expect second.json_at("sensors") == "[{sensors.join(",")}]"
    expect first.json_at("sensors.1.zeroed_under_kg") == "null"
    expect first.json_at("sensors.1.problems") == "[]"

    team.mount(1, "leg")
    team.unmount(3)
    for stage in [a, b] { team.unload(stage) }
    team.zero(2)
    _ = team.plan(team.add_stage(["deck"], 25))
    if each(false, true) { restart() }

    expect team.record(a).body == first.body and team.record(b).body == second.body
  })
}

test "a record has a silent sensor's rate, and outlasts planning its stage again" {
  with_server(() => {
    team = zeroed_team("ann", ["deck", "leg"])
    stage = team.add_ready_stage()
    expect team.status(stage) == "ready"
    wait(31s)
    _ = team.send_batch([1, 2], [running(team.timetable(), 1, [0])])
    team.load(stage)
    record = team.record(stage)
    expect record.json_at("sensors.0")
      == `{"id":1,"beam":"deck","sampling_hz":160,"zeroed_under_kg":null,"problems":[]}`
    expect record.json_at("sensors.1")
      == `{"id":2,"beam":"leg","sampling_hz":40,"zeroed_under_kg":null,"problems":["silent"]}`

    again = team.try_plan(stage)
    expect again.status() == 201
    expect again.json_at("sensors")
      == `[{"id":1,"route":[1,0],"readings_per_frame":200,"sampling_hz":200}]`
    expect team.status(stage) == "loaded" and team.record(stage).body == record.body
  })
}
