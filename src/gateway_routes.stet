// The gateway's routes, which take a key from gateway_keys.stet.
import error
import json { Json }
import server/http { Request, Response, SignedIn }
import server/verbs { Verbs }
import ./access
import ./sensor { CheckIn, Neighbors, SensorId }
import ./state { database, stamp }

pub fn add_routes(edit router: http.Router<Text>) {
  router.with(http.Options { caller_kinds: ["key"], max_body: 2 << 20 }, group => {
    group.write("POST /check-ins", check_in)
  })
}

data Batch is Json { gateway_hears: Neighbors, sensors: List<CheckIn> }

// A gateway fetches the timetable when `timetable` isn't the one that it has.
data Receipt { timetable: Text?, unknown_sensors: List<SensorId> }
Receipt is Json { writes_null = true }

fn check_in(caller: SignedIn<Text>, request: Request, batch: Batch) -> Response {
  ids = batch.sensors.map(report => report.id)
  if Set.of(ids).size < ids.size {
    fail error.bad_request("a sensor is in the batch twice", code: "duplicate_sensor")
  }

  database.write(request, caller, (state, tx) => {
    viewer = access.writer_for(tx)
    var bridge = access.bridge(state, viewer)
    bridge.check_in(batch.gateway_hears, batch.sensors, stamp(edit tx))
    unknown_sensors = ids.filter(id => not bridge.sensors.has(id))
    receipt = Receipt { timetable: bridge.timetable?.id, unknown_sensors }
    access.save_bridge(edit state, viewer, bridge)
    http.json_of(200, receipt)
  })
}
