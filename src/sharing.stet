// Shares a frame's slots among the beams, so that the critical ones get the most readings.
import ./frame { Frame }
import ./radio { Address, Survey }
import ./routing { Route }

// Each critical beam gets this many readings before another beam gets one.
const critical_share = 4

// The routes of one beam's sensors, which take its readings in turn.
pub type Rotation = List<Route>

pub spec fn is_among(rotation: Rotation, routes: Map<Address, Route>) -> Bool {
  every route in rotation { route.size >= 2 and routes.get(route[0]) == route }
}

// What has to be true of a frame, whichever readings are booked in it.
pub spec fn is_sound(frame: Frame, routes: Map<Address, Route>, survey: Survey) -> Bool {
  routing.is_tree(routes)
    and frame.is_collision_free(survey)
    and frame.forwards_in_time()
    and frame.follows(routes)
}

pub fn fill_frame(
  slot_count: Size,
  take critical: List<Rotation>,
  take others: List<Rotation>,
  survey: Survey,
  routes: ProofOnly<Map<Address, Route>>,
) -> Frame {
  proved require routing.is_tree(routes)
  proved require every rotation in critical { is_among(rotation, routes) }
  proved require every rotation in others { is_among(rotation, routes) }
  claim result.slots.size == slot_count
  claim is_sound(result, routes, survey)

  var frame = Frame(slot_count), rounds = 0
  loop {
    served = add_round(edit frame, edit critical, survey, routes)
    if served == 0 { return frame }
    rounds += 1

    // Once any critical beam is out of room, the other beams stop, or they could catch up with it.
    if served == critical.size and rounds % critical_share == 0 {
      _ = add_round(edit frame, edit others, survey, routes)
    }
  }
}

// Gives one more reading to each beam that has room for it, and returns how many did.
fn add_round(
  edit frame: Frame,
  edit beams: List<Rotation>,
  survey: Survey,
  routes: ProofOnly<Map<Address, Route>>,
) -> Int {
  proved require is_sound(frame, routes, survey),
    every rotation in beams { is_among(rotation, routes) }
  claim is_sound(frame, routes, survey), every rotation in beams { is_among(rotation, routes) }
  claim frame.slots.size == (old frame).slots.size

  var served = 0
  for edit rotation in beams {
    if add_turn(edit frame, edit rotation, survey, routes) { served += 1 }
  }

  served
}

// A sensor whose reading doesn't fit leaves the rotation, since the frame only gets fuller.
fn add_turn(
  edit frame: Frame,
  edit rotation: Rotation,
  survey: Survey,
  routes: ProofOnly<Map<Address, Route>>,
) -> Bool {
  proved require is_sound(frame, routes, survey), is_among(rotation, routes)
  claim is_sound(frame, routes, survey), is_among(rotation, routes)
  claim frame.slots.size == (old frame).slots.size

  while not rotation.is_empty() {
    route = rotation.remove(0)
    if frame.add_reading(route, survey) {
      rotation.push(route)
      return true
    }
  }

  false
}
