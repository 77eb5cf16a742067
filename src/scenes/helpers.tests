// What the scenes share. A scene runs the real server on a simulated network, disk and clock.
import json
import server/scenarios { Reply, TestClient, anonymous, as_user, kill, start }
import ../radio { Address, gateway }
import ../samples { healthy }
import ../sensor { CheckIn, SensorId }

// Kills the server, and starts it again on the same data.
pub fn restart() {
  kill()
  start([])
}

pub fn sign_up(name: Str) -> TestClient {
  as_user(name).with_login(anonymous().post("/join", "name={name}&password={name}+password", :form))
}

pub fn log_in(name: Str) -> TestClient {
  as_user(name)
    .with_login(anonymous().post("/login", "name={name}&password={name}+password", :form))
}

// Setting up a team.

// `reports` is what its sensors say when all is well, but for the timetable that they run.
pub data Team { captain: TestClient, gateway: TestClient, key_id: Text, reports: List<CheckIn> }

// Two radios that hear each other.
pub type Link = (Address, Address)

// Sensor 1 relays for sensor 2.
pub const relayed: List<Link> = [(0, 1), (1, 2)]

// A sensor that's in none of the links is linked straight to the gateway.
fn neighbors(id: SensorId, links: [Link]) -> List<Address> {
  linked = links.filter(((a, b)) => a == id or b == id).map(((a, b)) => if a == id { b } else { a })
  if linked.is_empty() { [gateway] } else { linked.sorted() }
}

fn mount_sensor(captain: TestClient, id: SensorId, beam: Str) {
  expect captain.put("/sensors/{id}", json.object().put("beam", beam).finish()).status() == 204
}

// Signs up a team, and mounts sensor 1 on the first beam, sensor 2 on the second, and so on.
pub fn new_team(name: Str, beams: [Str], links: List<Link> = []) -> Team {
  captain = sign_up(name)
  for index, beam in beams { mount_sensor(captain, index + 1, beam) }
  key = captain.post("/keys", `{"label":"gateway"}`)
  Team {
    captain,
    gateway: as_user("{name}-gateway").with_login(key, "key"),
    key_id: key.text_at("id"),
    reports: List.filled_by(beams.size, i => healthy(i + 1, neighbors(i + 1, links))),
  }
}

// A new team whose sensors have all checked in, and have true zeros.
pub fn zeroed_team(name: Str, beams: [Str], links: List<Link> = []) -> Team {
  team = new_team(name, beams, links)
  _ = team.check_in(team.reports)
  for report in team.reports { team.zero(report.id) }
  team
}

// The gateway's requests.

// The gateway hears the sensors that hear it.
pub fn Team.check_in(self, reports: [CheckIn]) -> Reply {
  @send_batch(reports.filter(report => report.hears.has(0)).map(report => report.id), reports)
}

pub fn Team.send_batch(self, heard: List<Address>, reports: [CheckIn]) -> Reply {
  @gateway.post(
    "/check-ins",
    json.object().put("gateway_hears", heard).put("sensors", reports).finish(),
  )
}

// Every sensor reports that it's well, and runs this timetable.
pub fn Team.confirm(self, timetable: Str) {
  _ = @check_in(@reports.map(report => CheckIn { ..report, timetable }))
}

// The current timetable's id.
pub fn Team.timetable(self) -> Text { @gateway.get("/timetable").text_at("id") }

// The captain's changes. One that starts with `try_` returns the reply, and the others expect to be
// accepted. A stage is known by its path.

pub fn Team.mount(self, id: SensorId, beam: Str) { mount_sensor(@captain, id, beam) }
pub fn Team.unmount(self, id: SensorId) { expect @captain.delete("/sensors/{id}").status() == 204 }

pub fn Team.try_zero(self, id: SensorId) -> Reply { @captain.post("/sensors/{id}/zero", "") }
pub fn Team.zero(self, id: SensorId) { expect @try_zero(id).status() == 204 }

data NewStage is json.Json { name: Text, critical_beams: List<Text>, weight_kg: Int? }

pub fn Team.add_stage(
  self,
  critical_beams: List<Text>,
  weight_kg: Int? = none,
  name: Text? = none,
) -> Text {
  new = NewStage { name: name else "{@captain.name} midspan", critical_beams, weight_kg }
  "/stages/{@captain.post("/stages", json.encode(new)).text_at("id")}"
}

pub fn Team.try_plan(self, stage: Str, frame: Str = `{}`) -> Reply {
  @captain.post("{stage}/timetable", frame)
}

// Returns the new timetable's id.
pub fn Team.plan(self, stage: Str, frame: Str = `{}`) -> Text {
  @try_plan(stage, frame).text_at("id")
}

// Plans the stage, and has every sensor confirm. That makes a zeroed team's stage ready.
pub fn Team.prepare(self, stage: Str, frame: Str = `{}`) { @confirm(@plan(stage, frame)) }

pub fn Team.try_load(self, stage: Str) -> Reply { @captain.post("{stage}/load", "") }
pub fn Team.load(self, stage: Str) { expect @try_load(stage).status() == 204 }

pub fn Team.try_unload(self, stage: Str) -> Reply { @captain.post("{stage}/unload", "") }
pub fn Team.unload(self, stage: Str) { expect @try_unload(stage).status() == 204 }

// Adds a stage for the deck, and prepares it.
pub fn Team.add_ready_stage(self, weight_kg: Int? = none, name: Text? = none) -> Text {
  stage = @add_stage(["deck"], weight_kg, name)
  @prepare(stage)
  stage
}

pub fn Team.add_loaded_stage(self, weight_kg: Int? = none) -> Text {
  stage = @add_ready_stage(weight_kg)
  @load(stage)
  stage
}

// What the captain sees.

pub fn Team.readiness(self, stage: Str) -> Reply { @captain.get("{stage}/readiness") }
pub fn Team.status(self, stage: Str) -> Text { @readiness(stage).text_at("status") }
pub fn Team.record(self, stage: Str) -> Reply { @captain.get("{stage}/record") }

// A field of sensor 1, as `GET /sensors` gives it.
pub fn Team.first_sensor(self, field: Str) -> Text {
  @captain.get("/sensors").json_at("sensors.0.{field}")
}

pub fn Team.expect_weights(self, total_kg: Int, stages: [Text]) {
  expect @captain.get("/bridge").body
    == json.object()
      .put("total_kg", total_kg)
      .put("stages", stages.map(path => id_in(path)))
      .finish()
}

pub fn id_in(path: Str) -> Text { path.trim_prefix("/stages/") }

pub fn is_conflict(reply: Reply, code: Str) -> Bool {
  reply.status() == 409 and reply.text_at("error") == code
}

// The readings that the gateway is told to take from each sensor, in order of address.
pub fn readings_in(timetable: Reply) -> List<Int> {
  List.filled_by(
    timetable.int_at("sensors.size"),
    i => timetable.int_at("sensors.{i}.readings_per_frame"),
  )
}
