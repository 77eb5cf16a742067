// The captain's routes for sensors.
import error
import json { Json }
import server/http { Request, Response, SignedIn }
import server/verbs { Verbs }
import ./access { Viewer }
import ./sensor { Beam, Contact, Sensor, SensorId }
import ./state { current_time, database, stamp, State }
import ./weights

pub fn add_routes(edit router: http.Router<Text>) {
  router.write("GET /sensors", list)  // See `current_time`.
  router.write("PUT /sensors/:id", mount)
  router.write("DELETE /sensors/:id", unmount)
  router.write("POST /sensors/:id/zero", zero)
}

pub data SensorView {
  id: SensorId,
  beam: Beam,
  responding: Bool,
  zeroed: Bool,
  zeroed_under_kg: Int?,
  last_check_in: Contact?,
}

SensorView is Json { writes_null = true }

fn view_of(id: SensorId, sensor: Sensor, now: Moment) -> SensorView {
  SensorView {
    id,
    beam: sensor.beam,
    responding: sensor.is_responding(now),
    zeroed: sensor.is_zeroed,
    zeroed_under_kg: sensor.zeroed_under_kg,
    last_check_in: sensor.latest,
  }
}

pub data SensorList is Json { sensors: List<SensorView> }

fn list(caller: SignedIn<Text>) -> SensorList {
  now = current_time()
  list_for(database.state(), access.viewer_for(caller), now)
}

pub fn list_for(state: State, viewer: Viewer, now: Moment) -> SensorList {
  bridge = access.bridge(state, viewer)
  views = bridge.sensors.map((id, sensor) => view_of(id, sensor, now))
  SensorList { sensors: views.sorted_by(view => view.id) }
}

data Mounting is Json { beam: Beam }

fn mount(caller: SignedIn<Text>, request: Request, id: SensorId, mounting: Mounting) -> Response {
  database.write(request, caller, (state, tx) => {
    viewer = access.writer_for(tx)
    var bridge = access.bridge(state, viewer)
    bridge.mount(id, mounting.beam, stamp(edit tx))
    access.save_bridge(edit state, viewer, bridge)
    http.empty(204)
  })
}

fn unmount(caller: SignedIn<Text>, request: Request, id: SensorId) -> Response {
  database.write(request, caller, (state, tx) => {
    viewer = access.writer_for(tx)
    var bridge = access.bridge(state, viewer)
    if not bridge.sensors.has(id) { fail error.not_found() }
    bridge.unmount(id, stamp(edit tx))
    access.save_bridge(edit state, viewer, bridge)
    http.empty(204)
  })
}

fn zero(caller: SignedIn<Text>, request: Request, id: SensorId) -> Response {
  database.write(request, caller, (state, tx) => {
    save_zero(edit state, access.writer_for(tx), id, tx.now)
    http.empty(204)
  })
}

fn save_zero(edit state: State, viewer: Viewer, id: SensorId, now: Moment) {
  // The latest zero is the one that counts, even if an earlier one was true.
  claim if succeeds {
    access.bridge(state, viewer).sensors.get(id) is some(sensor)
      and sensor.is_zeroed
      and (sensor.zeroed_under_kg is none) == (old state).is_bare(viewer.team())
      and if sensor.zeroed_under_kg is some(kg) { kg == weights.total_kg(old state, viewer) }
  }

  claim if succeeds {
    every other, sensor in access.bridge(state, viewer).sensors {
      other == id or access.bridge(old state, viewer).sensors.get(other) == sensor
    }
  }

  var bridge = access.bridge(state, viewer)
  if not bridge.sensors.has(id) { fail error.not_found() }
  under_kg: Int? = if state.is_bare(viewer.team()) { none } else { weights.total_kg(state, viewer) }
  if not bridge.zero(id, under_kg, now) {
    fail error.conflict("the sensor has to check in first", code: "sensor_silent")
  }

  access.save_bridge(edit state, viewer, bridge)
}
