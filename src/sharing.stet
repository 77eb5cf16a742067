// Shares a frame's slots among the sensors, so that those on critical beams get the most readings.
part proofs/sharing

import ./frame { Frame }
import ./radio { Address, Survey }
import ./routing { Route }
import ./sensor { Beam, Sensor, SensorId }

// Each sensor on a critical beam gets this many readings before another beam gets one.
const critical_share = 4

// The routes of one beam's sensors, in the order of their turns.
pub type Rotation = List<Route>

// Each sensor's route and beam, which only the claims need.
pub spec data Layout { routes: Map<Address, Route>, sensors: Map<SensorId, Sensor> }

pub spec fn beam_readings(frame: Frame, beam: Beam, sensors: Map<SensorId, Sensor>) -> Int {
  range_list(1, 256).sum(id => readings_on(frame, id, beam, sensors))
}

spec fn readings_on(frame: Frame, id: Int, beam: Beam, sensors: Map<SensorId, Sensor>) -> Int {
  if is_on(id, beam, sensors) { frame.readings(id) } else { 0 }
}

pub spec fn is_on(id: Int, beam: Beam, sensors: Map<SensorId, Sensor>) -> Bool {
  1 <= id <= 255 and sensors.get(id)?.beam == beam
}

pub spec fn Layout.has_rotation(self, beam: Beam, rotation: Rotation) -> Bool {
  every route in rotation {
    route.size >= 2 and @routes.get(route[0]) == route and is_on(route[0], beam, @sensors)
  }
}

// What has to be true of a frame, whichever readings are booked in it.
pub spec fn is_sound(frame: Frame, routes: Map<Address, Route>, survey: Survey) -> Bool {
  routing.is_tree(routes)
    and frame.is_collision_free(survey)
    and frame.forwards_in_time()
    and frame.follows(routes)
}

// Beams take their turns in the order of their map, and a beam's sensors in that of its rotation.
pub fn fill_frame(
  slot_count: Size,
  critical: Map<Beam, Rotation>,
  take others: Map<Beam, Rotation>,
  survey: Survey,
  layout: ProofOnly<Layout>,
) -> Frame {
  proved require routing.is_tree(layout.routes)
  proved require every beam, rotation in critical { layout.has_rotation(beam, rotation) }
  proved require every beam, rotation in others {
    layout.has_rotation(beam, rotation) and not critical.has(beam)
  }

  claim result.slots.size == slot_count
  claim is_sound(result, layout.routes, survey)
  claim every _, rotation in critical {
    every route in rotation {
      every other: Beam {
        if not critical.has(other) {
          result.readings(route[0]) >= 4 * beam_readings(result, other, layout.sensors)
        }
      }
    }
  }

  claim every _, rotation in critical {
    every route in rotation { result.is_full_for(route, survey) }
  }

  round = interleave(critical)
  var frame = Frame(slot_count), with_room = copy round, full_rounds = 0
  while not with_room.is_empty() {
    invariant with_room == round or with_room.size < round.size
    invariant every route in with_room { round.has(route) }
    invariant drops_only_full(round, with_room, frame, survey)
    invariant full_rounds >= 0 and every route in round { frame.readings(route[0]) >= full_rounds }
    invariant every beam: Beam {
      if not critical.has(beam) {
        beam_readings(frame, beam, layout.sensors) <= full_rounds / 4
      }
    }

    with_room = read_each_sensor(edit frame, with_room, survey, layout)

    // Once a critical sensor is out of room, the other beams stop, or they could catch up with it.
    if with_room.size < round.size { continue }
    full_rounds += 1
    if full_rounds % critical_share == 0 { read_each_beam(edit frame, edit others, survey, layout) }
  }

  frame
}

// Each beam's first route, then each one's second, and so on.
fn interleave(beams: Map<Beam, Rotation>) -> List<Route> {
  claim every route in result {
    any _, rotation in beams { rotation.has(route) }
  }

  claim every _, rotation in beams {
    every route in rotation { result.has(route) }
  }

  var routes = List<Route>(), place = 0
  while beams.any((_, rotation) => place < rotation.size) {
    invariant place >= 0 and every _, rotation in beams {
      every at, route in rotation { at >= place or routes.has(route) }
    }

    for _, rotation in beams {
      if place < rotation.size { routes.push(rotation[place]) }
    }

    place += 1
  }

  routes
}

// Books one more reading along each route that has room for it, and returns those routes.
fn read_each_sensor(
  edit frame: Frame,
  routes: [Route],
  survey: Survey,
  layout: ProofOnly<Layout>,
) -> List<Route> {
  proved require is_sound(frame, layout.routes, survey)
  proved require every route in routes { route.size >= 2 and layout.routes.get(route[0]) == route }
  claim is_sound(frame, layout.routes, survey) and frame.slots.size == (old frame).slots.size
  claim result == routes or result.size < routes.size
  claim every route in result {
    routes.has(route) and frame.readings(route[0]) > (old frame).readings(route[0])
  }

  claim every beam: Beam {
    if every route in routes { not is_on(route[0], beam, layout.sensors) } {
      beam_readings(frame, beam, layout.sensors) == beam_readings(old frame, beam, layout.sensors)
    }
  }

  claim only_fills(old frame, frame, survey)
  claim drops_only_full(routes, result, frame, survey)

  var booked = List<Route>()
  for at, route in routes {
    invariant booked == routes[..at] or booked.size < at

    if frame.add_reading(route, survey) { booked.push(route) }
  }

  booked
}

// Gives one more reading to each beam that has room for it.
fn read_each_beam(
  edit frame: Frame,
  edit beams: Map<Beam, Rotation>,
  survey: Survey,
  layout: ProofOnly<Layout>,
) {
  proved require is_sound(frame, layout.routes, survey)
  proved require every beam, rotation in beams { layout.has_rotation(beam, rotation) }
  claim is_sound(frame, layout.routes, survey) and frame.slots.size == (old frame).slots.size
  claim every beam: Beam { beams.has(beam) == (old beams).has(beam) }
  claim every beam, rotation in beams { layout.has_rotation(beam, rotation) }
  claim every beam: Beam {
    beam_readings(frame, beam, layout.sensors)
      == beam_readings(old frame, beam, layout.sensors)
        + (if beams.get(beam) is some(rotation) and not rotation.is_empty() { 1 } else { 0 })
  }

  claim only_fills(old frame, frame, survey)
  claim every beam, rotation in beams {
    drops_only_full((old beams)[beam], rotation, frame, survey)
  }

  for beam, edit rotation in beams {
    invariant only_fills(old frame, frame, survey)
    invariant every done, left in beams { drops_only_full((old beams)[done], left, frame, survey) }
    invariant every other: Beam {
      beam_readings(frame, other, layout.sensors)
        == beam_readings(old frame, other, layout.sensors)
          + (if not _rest.has(other) and beams.get(other) is some(left) and not left.is_empty() {
            1
          } else {
            0
          })
    }

    add_turn(edit frame, edit rotation, survey, proof_only(beam), layout)
  }
}

// A sensor whose reading doesn't fit leaves the rotation, since the frame only gets fuller.
fn add_turn(
  edit frame: Frame,
  edit rotation: Rotation,
  survey: Survey,
  beam: ProofOnly<Beam>,
  layout: ProofOnly<Layout>,
) {
  proved require is_sound(frame, layout.routes, survey), layout.has_rotation(beam, rotation)
  claim is_sound(frame, layout.routes, survey) and frame.slots.size == (old frame).slots.size
  claim layout.has_rotation(beam, rotation)
  claim rotation.size <= (old rotation).size
  claim every other: Beam {
    beam_readings(frame, other, layout.sensors)
      == beam_readings(old frame, other, layout.sensors)
        + (if not rotation.is_empty() and other == beam { 1 } else { 0 })
  }

  claim only_fills(old frame, frame, survey)
  claim drops_only_full(old rotation, rotation, frame, survey)

  while not rotation.is_empty() {
    invariant identical(frame, old frame)

    route = rotation.remove(0)
    if frame.add_reading(route, survey) {
      proof one_more_reading(old frame, frame, route[0], layout.sensors)
      rotation.push(route)
      return
    }
  }
}
