// Runs the largest bridges through the built server, from mounting the sensors to unloading, and
// kills it after each one.
import error
import exec
import json { Json }
import unix
import web
import ./launch { Batch, CheckIn, start, Team }

data Saved is Json { id: Text }
data Readiness is Json { status: Text }
data Weights is Json { stages: List<Text> }
data Record is Json { total_kg: Int, sensors: List<json.RawJson> }

const last_sensor = 255

// Which radios hear each other. The gateway is radio 0.
type Layout = line | truss | spokes | crowd

fn Layout.hears(self, a: Int, b: Int) -> Bool {
  gap = (a - b).abs()
  match self {
    :line => gap == 1
    :truss => 1 <= gap <= 8
    :spokes => gap == 15 or (min(a, b) == 0 and 1 <= gap <= 15)
    :crowd => gap > 0
  }
}

fn Layout.neighbors(self, radio: Int) -> List<Int> {
  List.filled_by(last_sensor + 1, other => Int(other)).filter(other => @hears(radio, other))
}

// The longest name that's allowed.
fn beam_of(sensor: Int) -> Text { sensor.zero_pad(64) }

fn check_in(gateway: web.Client, layout: Layout, timetable: Text?) {
  reports = List.filled_by(last_sensor, i => CheckIn {
    id: i + 1,
    hears: layout.neighbors(i + 1),
    timetable,
  })

  batch = json.encode(Batch { gateway_hears: layout.neighbors(0), sensors: reports })
  _ = timed("check-ins", () => gateway.post("/check-ins", :json(batch)))
}

fn timed<T: Owned>(label: Str, call: fn() -> T fails error.Error) -> T {
  began = Clock.monotonic()
  answer = call()
  Console.print("  {label}: {(Clock.monotonic() - began).ms()} ms")
  answer
}

fn expect_status(captain: web.Client, stage: Str, expected: Str) {
  status = timed("readiness", () => captain.get_json<Readiness>("/stages/{stage}/readiness")).status
  if status != expected { panic("the stage is {status}, and should be {expected}") }
}

fn correct(captain: web.Client, stage: Str, correction: Str) {
  _ = captain.request("/stages/{stage}", web.Request { method: "PATCH", body: :json(correction) })
}

fn main() {
  var server = start()
  for layout in Layout.all {
    Console.print(layout.name)
    team = Team(layout.name)
    Team { captain, gateway } = team
    for sensor in 1..=last_sensor { team.mount(sensor, beam_of(sensor)) }
    for sensor in 1..=last_sensor {
      if sensor % 100 == 1 { check_in(gateway, layout, none) }  // so that none falls silent
      team.zero(sensor)
    }

    // The far end of a line makes the fullest timetable, with 255 hops to each reading.
    critical =
      List.filled_by(if layout is :line { 1 } else { last_sensor }, i => beam_of(last_sensor - i))
    draft = json.object()
      .put("name", "midspan")
      .put("critical_beams", critical)
      .put("weight_kg", 10_000)
      .finish()
    stage = captain.post_json<Saved>("/stages", draft).id
    planned = timed(
      "planning",
      () => captain.post_json<Saved>("/stages/{stage}/timetable", `{"slot_count":1000}`),
    )

    // Each correction of the beams takes a new timetable, and the second restores the draft.
    correct(captain, stage, `{"critical_beams":["misspelled"],"weight_kg":1}`)
    timed("correcting", () => correct(captain, stage, draft))
    timetable = gateway.get_json<Saved>("/timetable")
    if timetable == planned { panic("the timetable wasn't replaced") }

    _ = exec.stop(server, :kill, 0s)
    server = timed("restart", () => start())
    if timed("fetching", () => gateway.get_json<Saved>("/timetable")) != timetable {
      panic("the timetable is lost")
    }

    check_in(gateway, layout, timetable.id)
    expect_status(captain, stage, "ready")
    _ = timed("loading", () => captain.request("/stages/{stage}/load", web.Request {
      method: "POST",
    }))

    expect_status(captain, stage, "loaded")
    record = timed("record", () => captain.get_json<Record>("/stages/{stage}/record"))
    if record.total_kg != 10_000 or record.sensors.size != last_sensor {
      panic("the record is wrong")
    }

    if captain.get_json<Weights>("/bridge").stages != [stage] { panic("the weight isn't on") }

    // Now every radio hears every other, so a timetable that shares any slot has to be replaced.
    check_in(gateway, :crowd, timetable.id)
    is_kept = gateway.get_json<Saved>("/timetable") == timetable
    if is_kept != (layout is :crowd) { panic("the timetable was wrongly kept or replaced") }

    _ = captain.request("/stages/{stage}/unload", web.Request { method: "POST" })
    expect_status(captain, stage, "unloaded")
  }

  // On Windows, :term is a kill.
  stopped = exec.stop(server, :term, 10s)
  if stopped is not :exited(0) and Process.system() is not :windows {
    panic("the server didn't stop cleanly")
  }
}
