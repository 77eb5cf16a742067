// Starts the built server on a journal that commit bc6f368 wrote, before stages had weights. In it,
// Ann has loaded one stage, and Bo has loaded his second stage and then his first. Each then zeroed
// sensor 1.
import exec
import io
import json
import web
import ./launch { sign_in, start }

const journal: [u8] = embed "before_weights.journal"

data Stage { id: Text, weight_kg: Int, unloaded_at: Moment? }
data Stages is json.Json { stages: List<Stage> }
data Sensor { zeroed: Bool, zeroed_under_kg: Int? }
data Sensors is json.Json { sensors: List<Sensor> }
data Weights is json.Json { total_kg: Int, stages: List<Text> }

fn expect_on(captain: web.Client, stages: [Text]) {
  if captain.get_json<Weights>("/bridge") != (Weights { total_kg: 0, stages }) {
    panic("the bridge should have just {stages} on it")
  }
}

fn main() {
  io.make_folders("data")
  io.save("data/state.0", "\n{"-".repeat(62)}\n")  // the spare journal, as the store left it
  io.save("data/state.1", journal)
  server = start()

  ann = sign_in("/login", "ann")
  [stage] = ann.get_json<Stages>("/stages").stages else panic("Ann should have one stage")
  if stage.weight_kg != 0 or stage.unloaded_at is not none { panic("the stage is misread") }
  expect_on(ann, [stage.id])

  record = ann.send("/stages/{stage.id}/record", web.Request {})
  if not (record is :response(reply) and reply.status == 404) {
    panic("an old load should have no record")
  }

  sensor = ann.get_json<Sensors>("/sensors").sensors[0]
  if not sensor.zeroed or sensor.zeroed_under_kg is not none { panic("an old zero should be true") }

  _ = ann.request("/stages/{stage.id}/unload", web.Request { method: "POST" })
  expect_on(ann, [])

  bo = sign_in("/login", "bo")
  expect_on(bo, bo.get_json<Stages>("/stages").stages.map(listed => listed.id).reversed())
  _ = exec.stop(server, :term, 10s)
}
