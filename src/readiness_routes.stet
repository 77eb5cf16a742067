// The readiness report, which the captain reads before a weight goes on.
import json { Json }
import server/http { Request, SignedIn }
import server/verbs { Verbs }
import ./access { Viewer }
import ./bridge { Bridge }
import ./readiness { needs, Problem }
import ./readiness_rules as rules
import ./sensor { Beam, SensorId }
import ./stage { Stage }
import ./state { current_time, database, State }

pub fn add_routes(edit router: http.Router<Text>) {
  router.write("GET /stages/:id/readiness", show)  // See `current_time`.
}

pub type Status = needs_timetable | not_ready | ready | loaded | unloaded

fn status_of(bridge: Bridge, id: Str, stage: Stage, now: Moment) -> Status {
  claim if stage.loaded_at is none {
    (result is :ready) == readiness.is_ready(bridge, id, stage.critical_beams, now)
  } else {
    if stage.unloaded_at is none { result is :loaded } else { result is :unloaded }
  }

  if stage.is_on() { return :loaded }
  if stage.loaded_at is not none { return :unloaded }
  if readiness.is_ready(bridge, id, stage.critical_beams, now) { return :ready }
  if bridge.current_stage() == id { :not_ready } else { :needs_timetable }
}

pub data Trouble { id: SensorId, beam: Beam, critical: Bool, problems: List<Problem> }

pub data Report is Json {
  status: Status,
  gateway_silent: Bool,
  uncovered_beams: List<Beam>,
  on_old_timetable: List<SensorId>,
  needs_unloading: Bool,
  needs_zeroing: List<SensorId>,
  needs_replacement: List<SensorId>,
  needs_new_timetable: List<SensorId>,
  sensors: List<Trouble>,
}

fn ids_where(bridge: Bridge, is_listed: fn(SensorId) -> Bool) -> List<SensorId> {
  bridge.sensors.keys().filter(is_listed).sorted()
}

fn is_worth_zeroing(bridge: Bridge, id: SensorId, is_bare: Bool, now: Moment) -> Bool {
  needs(bridge, id, :zero, now) or (is_bare and needs(bridge, id, :zero_when_bare, now))
}

fn uncovered(bridge: Bridge, beams: [Beam], now: Moment) -> List<Beam> {
  var found = List<Beam>()
  for beam in beams {
    if not readiness.is_covered(bridge, beam, now) { found.push_unique(beam) }
  }

  found
}

fn report_on(bridge: Bridge, stage_id: Str, stage: Stage, is_bare: Bool, now: Moment) -> Report {
  claim result.status == status_of(bridge, stage_id, stage, now)
  claim result.gateway_silent == bridge.is_gateway_silent(now)
  claim every beam: Beam {
    result.uncovered_beams.has(beam)
      == (stage.critical_beams.has(beam) and not readiness.is_covered(bridge, beam, now))
  }

  // They're in the order that the stage first names them, so none is there twice.
  claim every i, beam in result.uncovered_beams {
    every earlier in result.uncovered_beams[..i] {
      stage.critical_beams.find(earlier) is some(a)
        and stage.critical_beams.find(beam) is some(b)
        and a < b
    }
  }

  claim every id: SensorId {
    result.on_old_timetable.has(id) == rules.just_named_another_timetable(bridge, id, now)
  }

  claim every id: SensorId {
    result.needs_zeroing.has(id)
      == (bridge.sensors.get(id) is some(sensor)
        and (not sensor.is_zeroed or (is_bare and sensor.zeroed_under_kg is not none)))
  }

  claim every id: SensorId {
    result.needs_replacement.has(id)
      == (bridge.sensors.has(id) and rules.is_faulty(bridge, id, now))
  }

  claim result.needs_unloading
    == (not is_bare and any beam in stage.critical_beams {
      every _, sensor in bridge.sensors {
        sensor.beam != beam or not sensor.is_zeroed or sensor.zeroed_under_kg is not none
      }
    })

  // The captain is never told both to add a weight and to take them all off.
  claim not (result.status is :ready and result.needs_unloading)

  // Nor to plan again when no sensor could be in the plan.
  claim if result.gateway_silent { result.needs_new_timetable.is_empty() }

  var troubles = List<Trouble>()
  for id in bridge.sensors.keys().sorted() {
    (beam, problems) = (bridge.sensors[id].beam, readiness.problems(bridge, id, now))
    if problems.is_empty() { continue }
    troubles.push(Trouble { id, beam, critical: stage.critical_beams.has(beam), problems })
  }

  Report {
    status: status_of(bridge, stage_id, stage, now),
    gateway_silent: bridge.is_gateway_silent(now),
    uncovered_beams: uncovered(bridge, stage.critical_beams, now),
    on_old_timetable: readiness.on_old_timetable(bridge, now),
    needs_unloading: not is_bare
      and stage.critical_beams.any(beam => not readiness.has_true_zero(bridge, beam)),
    needs_zeroing: ids_where(bridge, id => is_worth_zeroing(bridge, id, is_bare, now)),
    needs_replacement: ids_where(bridge, id => needs(bridge, id, :replace, now)),
    needs_new_timetable: ids_where(bridge, id => needs(bridge, id, :replan, now)),
    sensors: troubles,
  }
}

fn show(caller: SignedIn<Text>, request: Request, id: Str) -> Report {
  now = current_time()
  database.read(request, state => report_for(state, access.viewer_for(caller), id, now))
}

pub fn report_for(state: State, viewer: Viewer, id: Str, now: Moment) -> Report {
  (bridge, stage) = (access.bridge(state, viewer), access.stage(state, viewer, id))
  report_on(bridge, id, stage, state.is_bare(viewer.team()), now)
}
