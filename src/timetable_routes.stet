// The captain asks for a stage's timetable, and the gateway fetches it for the sensors.
import error
import json { Json }
import server/http { Created, Reply, Request, Response, SignedIn }
import server/verbs { Verbs }
import ./access { Viewer }
import ./bridge { Stamp }
import ./radio { Address, Transmission }
import ./routing { Route }
import ./state { database, stamp, State }
import ./timetable { Brief, SlotCount, SlotMs, Timetable }

pub fn add_routes(edit router: http.Router<Text>) {
  router.write("POST /stages/:id/timetable", plan)
  router.with(
    http.Options { caller_kinds: ["_", "key"] },
    group => group.read("GET /timetable", show),
  )
}

pub data Assignment { id: Address, route: Route, readings_per_frame: Int, sampling_hz: F64 }

pub data TimetableView is Json {
  id: Text,
  stage: Text,
  slot_ms: Int,
  frame_ms: Int,
  sensors: List<Assignment>,
  slots: List<List<Transmission>>,
}

fn view_of(current: Timetable) -> TimetableView {
  claim result.id == current.id and result.stage == current.brief.stage
  claim result.slots == current.frame.slots and result.slot_ms == current.brief.slot_ms
  claim result.frame_ms == current.brief.slot_count * result.slot_ms
  claim every sensor, _ in current.routes { result.sensors.any(given => given.id == sensor) }
  claim every given in result.sensors {
    current.routes.get(given.id) == given.route
      and given.readings_per_frame == current.frame.readings(given.id)
  }

  Timetable { id, brief, routes, frame } = current
  sensors = routes.keys().sorted().map(sensor => Assignment {
    id: sensor,
    route: routes[sensor],
    readings_per_frame: frame.readings(sensor),
    sampling_hz: current.sampling_hz(sensor),
  })

  TimetableView {
    id,
    stage: brief.stage,
    slot_ms: brief.slot_ms,
    frame_ms: current.frame_ms(),
    sensors,
    slots: frame.slots,
  }
}

fn show(caller: SignedIn<Text>, request: Request) -> TimetableView {
  database.read(request, state => view_for(state, access.viewer_for(caller)))
}

pub fn view_for(state: State, viewer: Viewer) -> TimetableView {
  view_of(error.found(access.bridge(state, viewer).timetable))
}

data FrameSize is Json { slot_count: SlotCount = 200, slot_ms: SlotMs = 5 }

fn plan(caller: SignedIn<Text>, request: Request, id: Str, size: FrameSize) -> Response {
  database.write(request, caller, (state, tx) => {
    Created(save_plan(edit state, access.writer_for(tx), id, size, stamp(edit tx))).respond()
  })
}

fn save_plan(
  edit state: State,
  viewer: Viewer,
  id: Str,
  size: FrameSize,
  at: Stamp,
) -> TimetableView {
  spec was = access.bridge(old state, viewer)

  // A timetable is never replaced while the gateway is silent, and nothing else holds up a plan.
  claim succeeds
    == (access.stored_stage(old state, viewer, id) is not none
      and (was.timetable is none or not was.is_gateway_silent(at.now)))
  claim if fails { identical(state, old state) }

  critical_beams = access.stage(state, viewer, id).critical_beams
  brief = Brief { stage: id, critical_beams, slot_count: size.slot_count, slot_ms: size.slot_ms }
  var bridge = access.bridge(state, viewer)
  if bridge.timetable is not none and bridge.is_gateway_silent(at.now) {
    fail error.conflict("the gateway has to check in first", code: "gateway_silent")
  }

  bridge.plan(brief, at)
  view = view_of(bridge.timetable else panic("a timetable was just planned"))
  access.save_bridge(edit state, viewer, bridge)
  view
}
