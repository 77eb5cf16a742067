// Searches that try every route of the real server. The tests of each rule are in scenes/.
import server/access_test { Customer }
import server/request_search
import server/scenarios { anonymous }
import server/two_worlds
import ./samples { healthy }
import ./scenes/helpers { log_in, new_team, relayed, Team }

with scenarios

pub fn with_server(scenario: fn()) { scenarios.run(main, scenario) }

// Adds a stage for sensor 2's beam, and readies it. The searches send thousands of requests, so its
// frame is small.
fn Team.add_small_stage(self, beam: Str) -> Text {
  stage = @add_stage([beam])
  @prepare(stage, `{"slot_count":9}`)
  stage
}

// Creates a team with a stage in each state. The searches find each route by themselves, so a new
// one needs a line here only if it takes a new kind of row, or a gateway may call it.
fn set_up_customer(name: Str) -> Customer {
  team = new_team(name, ["{name}-deck", "{name}-leg"], relayed)
  _ = team.add_stage(["{name}-deck"])
  _ = team.captain.delete(team.add_stage(["{name}-deck"]))
  for comes_off in [true, false] {
    _ = team.check_in(team.reports)
    team.zero(2)
    stage = team.add_small_stage("{name}-leg")
    team.load(stage)
    if comes_off { team.unload(stage) }
  }

  _ = team.add_small_stage("{name}-leg")
  spare = log_in(name)
  Customer {
    people: [team.captain, team.gateway],
    refused: [(team.gateway, "/* except /check-ins /timetable /join /login /healthz")],
    leavers: [(spare, spare.new_request("POST", "/logout", ""))],
  }
}

// This fails if one customer can see or change another's data.
test "each route keeps customers apart" {
  set_time_limit(5m)
  access_test.run(with_server, set_up_customer)
}

// This sends thousands of generated requests, and fails if one breaks a rule in state.stet, causes
// a panic or gets a 500.
test "no sequence of requests breaks a rule" (seed: request_search.Seed) {
  set_time_limit(120s)
  request_search.run(with_server, seed, set_up_customer)
}

// This runs in two worlds, and Ann mounts her sensor in only one. Then Bo and a guest try every
// route, and the test fails if they're sent anything different.
test "nobody else can tell that Ann has a sensor" {
  set_time_limit(120s)
  two_worlds.run(with_server, worlds => {
    (ann, bo) = (set_up_customer("ann").people[0], set_up_customer("bo").people[0])
    _ = worlds.secretly(
      owner: ann,
      outsiders: [bo, anonymous()],
      () => ann.put("/sensors/9", `{"beam":"keel"}`),
    )
    _ = bo.delete("/stages/{ann.get("/stages").text_at("stages.0.id")}")
  })
}

// The same, for a whole test from the first sensor to the load, so that no count gives it away.
test "nobody else can tell that Ann has tested a bridge" {
  set_time_limit(5m)
  two_worlds.run(with_server, worlds => {
    ann = Team { ..new_team("ann", []), reports: [healthy(1, [0, 2]), healthy(2, [1])] }
    others = set_up_customer("bo").people
    _ = worlds.secretly(owner: ann.captain, outsiders: others + [anonymous()], () => {
      for id in 1..=2 { ann.mount(id, "keel") }
      _ = ann.check_in(ann.reports)
      ann.zero(2)
      ann.try_load(ann.add_small_stage("keel"))
    })
  })
}
