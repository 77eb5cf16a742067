// Shares a frame's slots among the beams, so that the critical ones get the most readings.
part proofs/sharing

import ./frame { Frame }
import ./radio { Address, Survey }
import ./routing { Route }
import ./sensor { Beam, Sensor, SensorId }

// Each critical beam gets this many readings before another beam gets one.
const critical_share = 4

// The routes of one beam's sensors, which take its readings in turn.
pub type Rotation = List<Route>

// Each sensor's route and beam, which only the claims need.
pub spec data Layout { routes: Map<Address, Route>, sensors: Map<SensorId, Sensor> }

pub spec fn beam_readings(frame: Frame, beam: Beam, sensors: Map<SensorId, Sensor>) -> Int {
  range_list(1, 256).sum(id => readings_on(frame, id, beam, sensors))
}

spec fn readings_on(frame: Frame, id: Int, beam: Beam, sensors: Map<SensorId, Sensor>) -> Int {
  if is_on(id, beam, sensors) { frame.readings(id) } else { 0 }
}

pub spec fn is_on(id: Int, beam: Beam, sensors: Map<SensorId, Sensor>) -> Bool {
  1 <= id <= 255 and sensors.get(id)?.beam == beam
}

pub spec fn Layout.has_rotation(self, beam: Beam, rotation: Rotation) -> Bool {
  every route in rotation {
    route.size >= 2 and @routes.get(route[0]) == route and is_on(route[0], beam, @sensors)
  }
}

// What has to be true of a frame, whichever readings are booked in it.
pub spec fn is_sound(frame: Frame, routes: Map<Address, Route>, survey: Survey) -> Bool {
  routing.is_tree(routes)
    and frame.is_collision_free(survey)
    and frame.forwards_in_time()
    and frame.follows(routes)
}

pub fn fill_frame(
  slot_count: Size,
  take critical: Map<Beam, Rotation>,
  take others: Map<Beam, Rotation>,
  survey: Survey,
  layout: ProofOnly<Layout>,
) -> Frame {
  proved require routing.is_tree(layout.routes)
  proved require every beam, rotation in critical { layout.has_rotation(beam, rotation) }
  proved require every beam, rotation in others {
    layout.has_rotation(beam, rotation) and not critical.has(beam)
  }

  claim result.slots.size == slot_count
  claim is_sound(result, layout.routes, survey)
  claim every favored: Beam, other: Beam {
    if (old critical).has(favored) and not (old critical).has(other) {
      beam_readings(result, favored, layout.sensors)
        >= 4 * beam_readings(result, other, layout.sensors)
    }
  }

  claim every _, rotation in old critical {
    every route in rotation { result.is_full_for(route, survey) }
  }

  var frame = Frame(slot_count), rounds = 0
  spec var full_rounds = 0
  loop {
    invariant every beam, rotation in critical {
      drops_only_full((old critical)[beam], rotation, frame, survey)
    }

    // Every round is full until a critical beam runs out of room, and none is after that.
    invariant full_rounds >= 0
      and (full_rounds == rounds or any _, rotation in critical { rotation.is_empty() })
    invariant every beam: Beam {
      if critical.has(beam) {
        beam_readings(frame, beam, layout.sensors) >= full_rounds
      } else {
        beam_readings(frame, beam, layout.sensors) <= full_rounds / 4
      }
    }

    served = add_round(edit frame, edit critical, survey, layout)
    if served == 0 { return frame }
    rounds += 1
    spec full_rounds += if served == critical.size { 1 } else { 0 }

    // Once any critical beam is out of room, the other beams stop, or they could catch up with it.
    if served == critical.size and rounds % critical_share == 0 {
      _ = add_round(edit frame, edit others, survey, layout)
    }
  }
}

// Gives one more reading to each beam that has room for it, and returns how many did.
fn add_round(
  edit frame: Frame,
  edit beams: Map<Beam, Rotation>,
  survey: Survey,
  layout: ProofOnly<Layout>,
) -> Int {
  proved require is_sound(frame, layout.routes, survey)
  proved require every beam, rotation in beams { layout.has_rotation(beam, rotation) }
  claim is_sound(frame, layout.routes, survey) and frame.slots.size == (old frame).slots.size
  claim every beam: Beam { beams.has(beam) == (old beams).has(beam) }
  claim every beam, rotation in beams {
    layout.has_rotation(beam, rotation) and if (old beams)[beam].is_empty() { rotation.is_empty() }
  }

  claim (result == beams.size) == every _, rotation in beams { not rotation.is_empty() }
  claim every beam: Beam {
    beam_readings(frame, beam, layout.sensors)
      == beam_readings(old frame, beam, layout.sensors)
        + (if beams.get(beam) is some(rotation) and not rotation.is_empty() { 1 } else { 0 })
  }

  claim stays_full(old frame, frame, survey)
  claim every beam, rotation in beams {
    drops_only_full((old beams)[beam], rotation, frame, survey)
  }

  claim if result == 0 {
    every _, rotation in beams { rotation.is_empty() }
  }

  var served = 0
  for beam, edit rotation in beams {
    invariant stays_full(old frame, frame, survey)
    invariant every done, left in beams { drops_only_full((old beams)[done], left, frame, survey) }
    invariant served <= beams.size - _rest.size()
    invariant (served == beams.size - _rest.size())
      == every done, left in beams { _rest.has(done) or not left.is_empty() }
    invariant every other: Beam {
      beam_readings(frame, other, layout.sensors)
        == beam_readings(old frame, other, layout.sensors)
          + (if not _rest.has(other) and beams.get(other) is some(left) and not left.is_empty() {
            1
          } else {
            0
          })
    }

    if add_turn(edit frame, edit rotation, survey, proof_only(beam), layout) { served += 1 }
  }

  served
}

// A sensor whose reading doesn't fit leaves the rotation, since the frame only gets fuller.
fn add_turn(
  edit frame: Frame,
  edit rotation: Rotation,
  survey: Survey,
  beam: ProofOnly<Beam>,
  layout: ProofOnly<Layout>,
) -> Bool {
  proved require is_sound(frame, layout.routes, survey), layout.has_rotation(beam, rotation)
  claim is_sound(frame, layout.routes, survey) and frame.slots.size == (old frame).slots.size
  claim layout.has_rotation(beam, rotation)
  claim result == not rotation.is_empty() and rotation.size <= (old rotation).size
  claim every other: Beam {
    beam_readings(frame, other, layout.sensors)
      == beam_readings(old frame, other, layout.sensors)
        + (if result and other == beam { 1 } else { 0 })
  }

  claim stays_full(old frame, frame, survey)
  claim drops_only_full(old rotation, rotation, frame, survey)

  while not rotation.is_empty() {
    invariant identical(frame, old frame)

    route = rotation.remove(0)
    if frame.add_reading(route, survey) {
      proof one_more_reading(old frame, frame, route[0], layout.sensors)
      rotation.push(route)
      return true
    }
  }

  false
}
