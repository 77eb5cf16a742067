// On a small machine, one team fills the store and then leaves, and another has to be able to load.
import error
import exec
import json
import tasks
import web
import ./launch { Batch, CheckIn, start, Team }

data StoreFull {}

fn post(client: web.Client, path: Url, body: Str) -> web.Response {
  request = web.Request { method: "POST", body: :json(body) }
  reply = client.send(path, request)
  if reply.status() == 507 { fail StoreFull {} }
  reply.require_success(request)
}

fn check_in(team: Team, timetable: Text?) {
  batch = Batch { gateway_hears: [1], sensors: [CheckIn { id: 1, hears: [0], timetable }] }
  _ = post(team.gateway, "/check-ins", json.encode(batch))
}

// Signs up a team that has one zeroed sensor, on the deck.
fn zeroed_team(name: Str) -> Team {
  team = Team(name)
  team.mount(1, "deck")
  check_in(team, none)
  team.zero(1)
  team
}

fn add_stage(team: Team, critical_beams: List<Text>) -> Text {
  draft = json.object().put("name", "midspan").put("critical_beams", critical_beams).finish()
  post(team.captain, "/stages", draft).json().at("id").text()
}

fn plan(team: Team, stage: Str) -> Text {
  post(team.captain, "/stages/{stage}/timetable", `{}`).json().at("id").text()
}

fn load(team: Team, stage: Str, timetable: Text) {
  check_in(team, timetable)
  _ = post(team.captain, "/stages/{stage}/load", `{}`)
}

// Returns false if the store is too full for it.
fn has_room_for(change: fn() fails StoreFull | error.Error | json.Error) -> Bool {
  change() catch StoreFull(_) { return false }
  true
}

fn wait_for_room(change: fn() fails StoreFull | error.Error | json.Error) {
  deadline = Clock.monotonic() + 1m
  while not has_room_for(change) {
    if Clock.monotonic() > deadline { panic("the store is still full after a minute") }
    _ = tasks.sleep(200ms)
  }
}

const longest_beams: List<Text> = List.filled_by(255, i => i.zero_pad(64))

// Which of a team's rows take up the room.
type Filling = stages | records

fn add_filler(team: Team, filling: Filling) {
  match filling {
    :stages => _ = add_stage(team, longest_beams)
    :records => {
      stage = add_stage(team, ["deck"])
      load(team, stage, plan(team, stage))
    }
  }
}

// Returns how many stages it took.
fn fill_store(team: Team, filling: Filling) -> Int {
  for id in 2..=255 { team.mount(id, longest_beams[id - 1]) }
  var count = 0
  while has_room_for(() => add_filler(team, filling)) { count += 1 }
  count
}

fn fill_and_leave(memory: Setting, filling: Filling) {
  small: List<exec.EnvVar> = [exec.EnvVar { name: "STET_MEMORY", value: memory }]
  var server = start(small)
  ann = zeroed_team("ann-{filling.name}")
  var counts = List<Int>()
  for is_killed in [true, false] {
    stage = add_stage(ann, ["deck"])
    check_in(ann, none)
    timetable = plan(ann, stage)

    bo = zeroed_team("bo")
    counts.push(fill_store(bo, filling))
    _ = ann.captain.get("/stages/{stage}/readiness")
    _ = bo.captain.request("/me", web.Request { method: "DELETE" })
    if is_killed {
      _ = exec.stop(server, :kill, 0s)
      server = start(small)
    }

    wait_for_room(() => load(ann, stage, timetable))
    for _ in 0..100 { wait_for_room(() => _ = add_stage(ann, longest_beams)) }
  }

  // A restart frees a little room by itself, so Ann's load doesn't show that the data went.
  Console.print("{filling.name}: the store was full after {counts}")
  if counts[1] < counts[0] / 2 { panic("most of the room didn't come back after the kill") }
  _ = exec.stop(server, :term, 10s)
}

fn main() {
  fill_and_leave("128M", :records)
  fill_and_leave("256M", :stages)
}
