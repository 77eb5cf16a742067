// A stage's repeating timetable: the routes, and the frame that carries readings along them.
import ./frame { Frame }
import ./radio { Address, gateway, Survey }
import ./routing { Fitness, Node, Route }
import ./sensor { Beam, Sensor, SensorId }
import ./sharing { Layout, Rotation }
import ./stage { CriticalBeams }

pub type SlotCount = Int where 1 <= it <= 1_000
pub type SlotMs = Int where 1 <= it <= 60_000

// What the captain asked for. It's kept so that the timetable can be made again.
pub data Brief {
  stage: Text,
  critical_beams: CriticalBeams,
  slot_count: SlotCount,
  slot_ms: SlotMs,
}

// `routes` has every sensor that could be reached, even if no slots were left for it.
pub data Timetable { id: Text, brief: Brief, routes: Map<Address, Route>, frame: Frame }

pub fn Timetable.frame_ms(self) -> Int { @brief.slot_count * @brief.slot_ms }

pub fn Timetable.sampling_hz(self, sensor: Address) -> F64 {
  F64(@frame.readings(sensor) * 1000) / F64(@frame_ms())
}

// Each reading travels along the route that's given for it, and arrives before the frame ends.
pub spec fn Timetable.delivers_every_reading(self) -> Bool {
  routing.is_tree(@routes) and @frame.follows(@routes) and @frame.forwards_in_time()
}

// Each routed sensor on a critical beam gets at least four times the readings of any whole beam
// that isn't critical.
pub spec fn Timetable.favors_critical_beams(self, sensors: Map<SensorId, Sensor>) -> Bool {
  every id, sensor in sensors {
    every other: Beam {
      if @routes.has(id)
          and @brief.critical_beams.has(sensor.beam)
          and not @brief.critical_beams.has(other) {
        @frame.readings(id) >= 4 * sharing.beam_readings(@frame, other, sensors)
      }
    }
  }
}

fn fitness_of(sensor: Sensor) -> Fitness {
  if sensor.missed_every_message() { return :failed }
  if sensor.is_weak() { :weak } else { :sound }
}

// The sensors that can take part, in order of address.
fn nodes_of(sensors: Map<SensorId, Sensor>, now: Moment) -> List<Node> {
  claim every id, sensor in sensors {
    if sensor.is_responding(now) { result.any(node => node.address == id) }
  }

  claim every node in result {
    node.address != gateway
      and sensors.get(node.address) is some(sensor)
      and sensor.is_responding(now)
      and sensor.latest?.report is some(report)
      and (node.fitness is :failed) == (0 < report.messages_sent <= report.messages_missed)
      and (node.fitness is not :sound)
        == (report.battery_percent < 20 or 5 * report.messages_missed > report.messages_sent)
  }

  responding = sensors.keys().filter(sensor => sensors[sensor].is_responding(now)).sorted()
  responding.map(sensor => Node { address: sensor, fitness: fitness_of(sensors[sensor]) })
}

// Plans for the sensors that are responding. They needn't be zeroed yet, so zeroing one doesn't
// take a new timetable.
pub fn Timetable.new(
  id: Str,
  brief: Brief,
  sensors: Map<SensorId, Sensor>,
  survey: Survey,
  now: Moment,
) -> Timetable {
  claim result.id == id and result.brief == brief
  claim result.frame.slots.size == brief.slot_count
  claim result.frame.is_collision_free(survey)
  claim result.delivers_every_reading()
  claim result.favors_critical_beams(sensors)
  claim routing.are_cheapest(result.routes, nodes_of(sensors, now), survey)

  // An empty frame would meet the claims above, but not this one.
  claim every address, sensor in sensors {
    if brief.critical_beams.has(sensor.beam) and result.routes.get(address) is some(route) {
      result.frame.is_full_for(route, survey)
    }
  }

  nodes = nodes_of(sensors, now)
  routes = routing.choose_routes(nodes, survey)

  var critical = Map<Beam, Rotation>(), others = Map<Beam, Rotation>()
  for at, node in nodes {
    invariant every done in nodes[..at] {
      if routes.has(done.address)
          and sensors.get(done.address) is some(sensor)
          and brief.critical_beams.has(sensor.beam) {
        critical.get(sensor.beam) is some(rotation) and rotation.has(routes[done.address])
      }
    }

    route = routes.get(node.address) else continue
    beam = sensors[node.address].beam
    edit beams = if brief.critical_beams.has(beam) { critical } else { others }
    beams.get_or_insert(beam, []).push(route)
  }

  prove every address, sensor in sensors {
    if routes.get(address) is some(route) and brief.critical_beams.has(sensor.beam) {
      route[0] == address and critical.get(sensor.beam) is some(rotation) and rotation.has(route)
    }
  }

  frame = sharing.fill_frame(
    brief.slot_count,
    critical,
    others,
    survey,
    proof_only(Layout { routes, sensors }),
  )
  Timetable { id, brief, routes, frame }
}
