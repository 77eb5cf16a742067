// Shares a frame's slots among the beams, so that the critical ones get the most readings.
import ./frame { Frame }
import ./radio { Survey }
import ./routing { Route }

// Each critical beam gets this many readings before another beam gets one.
const critical_share = 4

// The routes of one beam's sensors, which take its readings in turn.
pub type Rotation = List<Route>

pub fn fill_frame(
  slot_count: Size,
  take critical: List<Rotation>,
  take others: List<Rotation>,
  survey: Survey,
) -> Frame {
  claim result.slots.size == slot_count
  claim result.is_collision_free(survey)

  var frame = Frame(slot_count), rounds = 0
  loop {
    served = add_round(edit frame, edit critical, survey)
    if served == 0 { return frame }
    rounds += 1

    // Once any critical beam is out of room, the other beams stop, or they could catch up with it.
    if served == critical.size and rounds % critical_share == 0 {
      _ = add_round(edit frame, edit others, survey)
    }
  }
}

// Gives one more reading to each beam that has room for it, and returns how many did.
fn add_round(edit frame: Frame, edit beams: List<Rotation>, survey: Survey) -> Int {
  claim frame.slots.size == (old frame).slots.size
  claim if (old frame).is_collision_free(survey) { frame.is_collision_free(survey) }

  var served = 0
  for edit rotation in beams {
    if add_turn(edit frame, edit rotation, survey) { served += 1 }
  }

  served
}

// A sensor whose reading doesn't fit leaves the rotation, since the frame only gets fuller.
fn add_turn(edit frame: Frame, edit rotation: Rotation, survey: Survey) -> Bool {
  claim frame.slots.size == (old frame).slots.size
  claim if (old frame).is_collision_free(survey) { frame.is_collision_free(survey) }

  while not rotation.is_empty() {
    route = rotation.remove(0)
    if frame.add_reading(route, survey) {
      rotation.push(route)
      return true
    }
  }

  false
}
