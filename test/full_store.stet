// On a small machine, one team fills the store and then leaves, and another has to be able to load.
import error
import exec
import json { Json }
import settings
import tasks
import web
import ./launch { start }

data Joined is Json { token: Text }
data NewKey is Json { key: Text }
data Team { captain: web.Client, gateway: web.Client }

// Signs up a team that has one zeroed sensor, on the deck.
fn new_team(url: Url, name: Str) -> Team {
  var captain = web.Client { site: web.site(url) }
  login = json.object().put("name", name).put("password", "a long password").finish()
  captain.auth = web.bearer_from_secret(captain.post_json<Joined>("/join", login).token, url)
  key = captain.post_json<NewKey>("/keys", `{"label":"gateway"}`).key
  gateway = web.Client { site: web.site(url), auth: web.bearer_from_secret(copy key, url) }
  team = Team { captain, gateway }

  team.mount(1, "deck")
  team.check_in(none)
  _ = team.captain.request("/sensors/1/zero", web.Request { method: "POST" })
  team
}

fn Team.mount(self, id: Int, beam: Str) {
  body = json.object().put("beam", beam).finish()
  _ = @captain.request("/sensors/{id}", web.Request { method: "PUT", body: :json(body) })
}

data CheckIn is Json {
  id: Int,
  timetable: Text?,
  hears: List<Int> = [0],
  boot: Int = 1,
  battery_percent: Int = 90,
  messages_sent: Int = 100,
  messages_missed: Int = 0,
}

data Batch is Json { gateway_hears: List<Int>, sensors: List<CheckIn> }

data StoreFull {}

fn post(client: web.Client, path: Url, body: Str) -> web.Response {
  request = web.Request { method: "POST", body: :json(body) }
  reply = client.send(path, request)
  if reply.status() == 507 { fail StoreFull {} }
  reply.require_success(request)
}

fn Team.check_in(self, timetable: Text?) {
  batch = Batch { gateway_hears: [1], sensors: [CheckIn { id: 1, timetable }] }
  _ = post(@gateway, "/check-ins", json.encode(batch))
}

fn Team.add_stage(self, critical_beams: List<Text>) -> Text {
  draft = json.object().put("name", "midspan").put("critical_beams", critical_beams).finish()
  post(@captain, "/stages", draft).json().at("id").text()
}

fn Team.plan(self, stage: Str) -> Text {
  post(@captain, "/stages/{stage}/timetable", `{}`).json().at("id").text()
}

fn Team.load(self, stage: Str, timetable: Text) {
  @check_in(timetable)
  _ = post(@captain, "/stages/{stage}/load", `{}`)
}

// Returns false if the store is too full for it.
fn has_room_for(change: fn() fails StoreFull | error.Error | json.Error) -> Bool {
  change() catch StoreFull(_) { return false }
  true
}

fn wait_for_room(change: fn() fails StoreFull | error.Error | json.Error) {
  deadline = Clock.monotonic() + 1m
  while not has_room_for(change) {
    if Clock.monotonic() > deadline { panic("the store is still full after a minute") }
    _ = tasks.sleep(200ms)
  }
}

const longest_beams: List<Text> = List.filled_by(255, i => i.zero_pad(64))

// Which of a team's rows take up the room.
type Filling = stages | records

fn Team.add_filler(self, filling: Filling) {
  match filling {
    :stages => _ = @add_stage(longest_beams)
    :records => {
      stage = @add_stage(["deck"])
      @load(stage, @plan(stage))
    }
  }
}

// Returns how many stages it took.
fn Team.fill_store(self, filling: Filling) -> Int {
  for id in 2..=255 { @mount(id, longest_beams[id - 1]) }
  var count = 0
  while has_room_for(() => @add_filler(filling)) { count += 1 }
  count
}

fn fill_and_leave(url: Url, memory: Setting, filling: Filling) {
  small: List<exec.EnvVar> = [exec.EnvVar { name: "STET_MEMORY", value: memory }]
  var server = start(small)
  ann = new_team(url, "ann-{filling.name}")
  var counts = List<Int>()
  for is_killed in [true, false] {
    stage = ann.add_stage(["deck"])
    ann.check_in(none)
    timetable = ann.plan(stage)

    bo = new_team(url, "bo")
    counts.push(bo.fill_store(filling))
    _ = ann.captain.get("/stages/{stage}/readiness")
    _ = bo.captain.request("/me", web.Request { method: "DELETE" })
    if is_killed {
      _ = exec.stop(server, :kill, 0s)
      server = start(small)
    }

    wait_for_room(() => ann.load(stage, timetable))
    for _ in 0..100 { wait_for_room(() => _ = ann.add_stage(longest_beams)) }
  }

  // A restart frees a little room by itself, so Ann's load doesn't show that the data went.
  Console.print("{filling.name}: the store was full after {counts}")
  if counts[1] < counts[0] / 2 { panic("most of the room didn't come back after the kill") }
  _ = exec.stop(server, :term, 10s)
}

fn main() {
  url = settings.url("URL") else panic("URL isn't set")
  fill_and_leave(url, "128M", :records)
  fill_and_leave(url, "256M", :stages)
}
