// What the captain sees before a weight goes on, and the record of its going on and coming off.
import error
import json { Json }
import server/http { Request, Response, SignedIn }
import server/verbs { Verbs }
import ./access { Viewer }
import ./bridge { Bridge }
import ./readiness { Problem, Remedy }
import ./record { Record }
import ./sensor { Beam, SensorId }
import ./stage { Stage }
import ./state { current_time, database, State }

pub fn add_routes(edit router: http.Router<Text>) {
  router.write("GET /stages/:id/readiness", show)  // See `current_time`.
  router.write("POST /stages/:id/load", load)
  router.write("POST /stages/:id/unload", unload)
}

pub type Status = needs_timetable | not_ready | ready | loaded | unloaded

fn status_of(bridge: Bridge, id: Str, stage: Stage, now: Moment) -> Status {
  claim if stage.loaded_at is none {
    (result is :ready) == readiness.is_ready(bridge, id, stage.critical_beams, now)
  } else {
    if stage.unloaded_at is none { result is :loaded } else { result is :unloaded }
  }

  if stage.is_on() { return :loaded }
  if stage.loaded_at is not none { return :unloaded }
  if readiness.is_ready(bridge, id, stage.critical_beams, now) { return :ready }
  if bridge.current_stage() == id { :not_ready } else { :needs_timetable }
}

pub data Trouble { id: SensorId, beam: Beam, critical: Bool, problems: List<Problem> }

pub data Report is Json {
  status: Status,
  gateway_silent: Bool,
  uncovered_beams: List<Beam>,
  on_old_timetable: List<SensorId>,
  needs_unloading: Bool,
  needs_zeroing: List<SensorId>,
  needs_replacement: List<SensorId>,
  needs_new_timetable: List<SensorId>,
  sensors: List<Trouble>,
}

fn needing(bridge: Bridge, remedy: Remedy, now: Moment) -> List<SensorId> {
  bridge.sensors.keys().filter(id => readiness.needs(bridge, id, remedy, now)).sorted()
}

fn worth_zeroing(bridge: Bridge, is_bare: Bool, now: Moment) -> List<SensorId> {
  bridge.sensors.keys()
    .filter(
      id => readiness.needs(bridge, id, :zero, now)
        or (is_bare and readiness.needs(bridge, id, :zero_when_bare, now))
    )
    .sorted()
}

fn uncovered(bridge: Bridge, beams: [Beam], now: Moment) -> List<Beam> {
  var found = List<Beam>()
  for beam in beams {
    if not readiness.is_covered(bridge, beam, now) { found.push_unique(beam) }
  }

  found
}

fn report_on(bridge: Bridge, stage_id: Str, stage: Stage, is_bare: Bool, now: Moment) -> Report {
  claim result.status == status_of(bridge, stage_id, stage, now)
  claim result.gateway_silent == bridge.is_gateway_silent(now)
  claim every beam: Beam {
    result.uncovered_beams.has(beam)
      == (stage.critical_beams.has(beam) and not readiness.is_covered(bridge, beam, now))
  }

  // They're in the order that the stage first names them, so none is there twice.
  claim every i, beam in result.uncovered_beams {
    every earlier in result.uncovered_beams[..i] {
      stage.critical_beams.find(earlier) is some(a)
        and stage.critical_beams.find(beam) is some(b)
        and a < b
    }
  }

  claim every id: SensorId {
    result.on_old_timetable.has(id) == readiness.runs_another_timetable(bridge, id, now)
  }

  claim every id: SensorId {
    result.needs_zeroing.has(id)
      == (bridge.sensors.get(id) is some(sensor)
        and (not sensor.is_zeroed or (is_bare and sensor.zeroed_under_kg is not none)))
  }

  claim every id: SensorId {
    result.needs_replacement.has(id)
      == (bridge.sensors.has(id) and readiness.is_faulty(bridge, id, now))
  }

  claim result.needs_unloading
    == (not is_bare and any beam in stage.critical_beams {
      every _, sensor in bridge.sensors {
        sensor.beam != beam or not sensor.is_zeroed or sensor.zeroed_under_kg is not none
      }
    })

  // The captain is never told both to add a weight and to take them all off.
  claim not (result.status is :ready and result.needs_unloading)

  // Nor to plan again when no sensor could be in the plan.
  claim if result.gateway_silent { result.needs_new_timetable.is_empty() }

  var troubles = List<Trouble>()
  for id in bridge.sensors.keys().sorted() {
    (beam, problems) = (bridge.sensors[id].beam, readiness.problems(bridge, id, now))
    if problems.is_empty() { continue }
    troubles.push(Trouble { id, beam, critical: stage.critical_beams.has(beam), problems })
  }

  Report {
    status: status_of(bridge, stage_id, stage, now),
    gateway_silent: bridge.is_gateway_silent(now),
    uncovered_beams: uncovered(bridge, stage.critical_beams, now),
    on_old_timetable: readiness.on_old_timetable(bridge, now),
    needs_unloading: not is_bare
      and stage.critical_beams.any(beam => not readiness.has_true_zero(bridge, beam)),
    needs_zeroing: worth_zeroing(bridge, is_bare, now),
    needs_replacement: needing(bridge, :replace, now),
    needs_new_timetable: needing(bridge, :replan, now),
    sensors: troubles,
  }
}

fn show(caller: SignedIn<Text>, request: Request, id: Str) -> Report {
  now = current_time()
  database.read(request, state => report_for(state, access.viewer_for(caller), id, now))
}

pub fn report_for(state: State, viewer: Viewer, id: Str, now: Moment) -> Report {
  (bridge, stage) = (access.bridge(state, viewer), access.stage(state, viewer, id))
  report_on(bridge, id, stage, state.is_bare(viewer.team()), now)
}

// Readiness is tested in the same change, since it may have been lost since the captain looked.
fn load(caller: SignedIn<Text>, request: Request, id: Str) -> Response {
  database.write(request, caller, (state, tx) => {
    load_id = tx.new_id()
    viewer = access.writer_for(tx)
    stage = access.never_loaded_stage(state, viewer, id)
    bridge = access.bridge(state, viewer)
    if not readiness.is_ready(bridge, id, stage.critical_beams, tx.now) {
      fail error.conflict("the stage isn't ready", code: "not_ready")
    }

    access.save_stage(edit state, viewer, id, Stage { ..stage, loaded_at: tx.now, load_id })
    total_kg = access.total_kg(state, viewer)
    access.add_record(edit state, viewer, id, Record(bridge, total_kg, tx.now))
    http.empty(204)
  })
}

fn unload(caller: SignedIn<Text>, request: Request, id: Str) -> Response {
  database.write(request, caller, (state, tx) => {
    tx.allow_when_full()
    take_off(edit state, access.writer_for(tx), id, tx.now)
    http.empty(204)
  })
}

fn take_off(edit state: State, viewer: Viewer, id: Str, now: Moment) {
  // A team's weight that's on can always be unloaded, and no other comes off with it.
  claim succeeds
    == ((old state).carries(viewer.team(), id)
      and (old state).stages.row((viewer.team(), id))?.owner == viewer.team())
  claim if succeeds { not state.carries(viewer.team(), id) }
  claim state.stages.differs_only_at((old state).stages, (viewer.team(), id))

  stage = access.stage(state, viewer, id)
  if not stage.is_on() {
    fail error.conflict("the stage's weight isn't on", code: "not_loaded")
  }

  access.save_stage(edit state, viewer, id, Stage { ..stage, unloaded_at: now })
}
