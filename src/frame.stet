// One repetition of a timetable: who speaks to whom in each slot.
part proofs/frame

import server/store
import ./radio { Address, gateway, Survey, Transmission }
import ./routing { Route }

pub type Frame {
  pub readonly slots: List<List<Transmission>>,
  sources: List<Address>,  // the sensor that takes each reading
}
  // Each sensor has exactly the slots to send its own readings and all that it receives.
  claim every sensor in 1..256 {
    sent(@slots, sensor) == received(@slots, sensor) + @sources.count(source => source == sensor)
  }

pub Frame is store.Row
pub Frame is Equal

spec fn sent(slots: [List<Transmission>], address: Int) -> Int {
  slots.sum(slot => slot.count(hop => hop.sender == address))
}

spec fn received(slots: [List<Transmission>], address: Int) -> Int {
  slots.sum(slot => slot.count(hop => hop.receiver == address))
}

// No radio has two jobs in the slot, and no receiver is in range of any sender but its own.
spec fn is_clear(slot: [Transmission], survey: Survey) -> Bool {
  every i in 0..slot.size {
    every j in 0..slot.size {
      if i != j {
        slot[i].sender != slot[j].sender
          and slot[i].receiver != slot[j].receiver
          and slot[i].sender != slot[j].receiver
          and not survey.in_range(slot[i].sender, slot[j].receiver)
      }
    }
  }
}

pub spec fn Frame.is_collision_free(self, survey: Survey) -> Bool {
  every slot in @slots { is_clear(slot, survey) }
}

// Whatever a relay receives from any slot on, it has as many later slots to send in. So no reading
// is left waiting when the frame ends. This isn't a claim on the type, which would be tested each
// time that a frame is read from disk.
pub spec fn Frame.forwards_in_time(self) -> Bool {
  every relay in 1..256 {
    every from in 0..@slots.size {
      received(@slots[from..], relay) <= sent(@slots[from + 1..], relay)
    }
  }
}

// Every transmission goes to the next radio on its sender's route.
pub spec fn Frame.follows(self, routes: Map<Address, Route>) -> Bool {
  every slot in @slots {
    every hop in slot { is_first_hop(hop, routes) }
  }
}

spec fn is_first_hop(hop: Transmission, routes: Map<Address, Route>) -> Bool {
  routes.get(hop.sender) is some(route) and route.get(1) == hop.receiver
}

// No choice of slots could carry one more reading along the route.
pub spec fn Frame.is_full_for(self, route: [Address], survey: Survey) -> Bool {
  every choice: List<Size> { not would_carry(@slots, choice, route, survey) }
}

// Whether `choice` has a slot for each hop, in order, where it wouldn't collide.
spec fn would_carry(
  slots: [List<Transmission>],
  choice: [Size],
  route: [Address],
  survey: Survey,
) -> Bool {
  choice.size == route.size - 1 and every step, at in choice {
    at < slots.size
      and (step == 0 or choice[step - 1] < at)
      and every other in slots[at] { may_share(other, route[step], route[step + 1], survey) }
  }
}

spec fn may_share(other: Transmission, sender: Address, receiver: Address, survey: Survey) -> Bool {
  other.sender != sender
    and other.sender != receiver
    and other.receiver != sender
    and other.receiver != receiver
    and not survey.in_range(sender, other.receiver)
    and not survey.in_range(other.sender, receiver)
}

pub fn Frame.new(slot_count: Size) -> Frame {
  Frame { slots: List.filled(slot_count, List<Transmission>()), sources: [] }
}

pub fn Frame.readings(self, sensor: Address) -> Size {
  claim if sensor != gateway { result == sent(@slots, sensor) - received(@slots, sensor) }

  @sources.count(source => source == sensor)
}

// The survey may know more than it did when the slots were booked.
pub fn Frame.has_collision(self, survey: Survey) -> Bool {
  claim result == not @is_collision_free(survey)

  for slot in @slots {
    for i, hop in slot {
      if not fits(slot[..i], hop, survey) { return true }
    }
  }

  false
}

// Books a slot for each hop of one more reading, along a route from its sensor to the gateway.
// Returns false, and books nothing, if they don't all fit.
pub fn Frame.add_reading(edit self, route: [Address], survey: Survey) -> Bool {
  require route.size >= 2 and route[route.size - 1] == gateway
  claim every sensor: Address {
    @readings(sensor)
      == (old self).readings(sensor) + (if result and sensor == route[0] { 1 } else { 0 })
  }

  claim result or (identical(self, old self) and @is_full_for(route, survey))
  claim every other: Route {
    if (old self).is_full_for(other, survey) { @is_full_for(other, survey) }
  }

  claim if (old self).is_collision_free(survey) { @is_collision_free(survey) }
  claim if (old self).forwards_in_time() { @forwards_in_time() }
  claim every routes: Map<Address, Route> {
    if (old self).follows(routes) and routing.is_tree(routes) and routes.get(route[0]) == route {
      @follows(routes)
    }
  }

  openings = find_openings(@slots, route, survey) else return false
  @sources.push(route[0])
  for step, at in openings {
    invariant @slots.size == (old @slots).size
    invariant every i, slot in old @slots {
      every hop in slot { @slots[i].has(hop) }
    }

    invariant every later in step..openings.size {
      @slots[openings[later]] == (old @slots)[openings[later]]
    }

    invariant if (old self).is_collision_free(survey) {
      every slot in @slots { is_clear(slot, survey) }
    }

    // The reading has got as far as route[step].
    invariant every sensor in 1..256 {
      sent(@slots, sensor) + (if route[step] == sensor { 1 } else { 0 })
        == received(@slots, sensor) + @sources.count(source => source == sensor)
    }

    invariant every routes: Map<Address, Route> {
      if (old self).follows(routes) and routing.is_tree(routes) and routes.get(route[0]) == route {
        routing.is_chosen(route[step..], routes) and every slot in @slots {
          every hop in slot { is_first_hop(hop, routes) }
        }
      }
    }

    // Only the radio that holds the reading is still owed a slot for it.
    invariant if (old self).forwards_in_time() {
      every relay in 1..256 {
        every from in 0..@slots.size {
          received(@slots[from..], relay)
            <= sent(@slots[from + 1..], relay)
              + (if step > 0 and route[step] == relay and from <= openings[step - 1] {
                1
              } else {
                0
              })
        }
      }
    }

    spec earlier = @slots
    @slots[at].push(hop_of(route, step))
    proof one_more_hop(earlier, @slots, at, hop_of(route, step))
  }

  true
}

fn hop_of(route: [Address], step: Size) -> Transmission {
  Transmission { sender: route[step], receiver: route[step + 1] }
}

fn fits(slot: [Transmission], hop: Transmission, survey: Survey) -> Bool {
  slot.all(other => not survey.interfere(hop, other))
}

// Returns the earliest slot for each hop. They're in order, so a reading arrives in the frame that
// it was taken in.
fn find_openings(slots: [List<Transmission>], route: [Address], survey: Survey) -> List<Size>? {
  require route.size >= 2
  claim if result is some(found) {
    found.size == route.size - 1
      and (every step, at in found {
        at < slots.size and fits(slots[at], hop_of(route, step), survey)
      })
      and every j in 0..found.size {
        every i in 0..j { found[i] < found[j] }
      }
  }

  claim if result is none {
    every choice: List<Size> { not would_carry(slots, choice, route, survey) }
  }

  var openings = List<Size>()
  for at, slot in slots {
    // No other choice gets further in the same slots.
    invariant every choice: List<Size> {
      if would_carry(slots, choice, route, survey) { choice[openings.size] >= at }
    }

    if fits(slot, hop_of(route, openings.size), survey) { openings.push(at) }
    if openings.size == route.size - 1 { return openings }
  }

  none
}
