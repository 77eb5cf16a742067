// One repetition of a timetable: who speaks to whom in each slot.
import server/store
import ./radio { Address, gateway, Survey, Transmission }

pub type Frame {
  pub readonly slots: List<List<Transmission>>,
  sources: List<Address>,  // the sensor that takes each reading
}
  // Each sensor has exactly the slots to send its own readings and all that it receives.
  claim every sensor in 1..256 {
    sent(@slots, sensor) == received(@slots, sensor) + @sources.count(source => source == sensor)
  }

pub Frame is store.Row
pub Frame is Equal

spec fn sent(slots: [List<Transmission>], address: Int) -> Int {
  slots.sum(slot => slot.count(hop => hop.sender == address))
}

spec fn received(slots: [List<Transmission>], address: Int) -> Int {
  slots.sum(slot => slot.count(hop => hop.receiver == address))
}

// No radio has two jobs in the slot, and no receiver is in range of any sender but its own.
spec fn is_clear(slot: [Transmission], survey: Survey) -> Bool {
  every i in 0..slot.size {
    every j in 0..slot.size {
      if i != j {
        slot[i].sender != slot[j].sender
          and slot[i].receiver != slot[j].receiver
          and slot[i].sender != slot[j].receiver
          and not survey.in_range(slot[i].sender, slot[j].receiver)
      }
    }
  }
}

pub spec fn Frame.is_collision_free(self, survey: Survey) -> Bool {
  every slot in @slots { is_clear(slot, survey) }
}

pub fn Frame.new(slot_count: Size) -> Frame {
  Frame { slots: List.filled(slot_count, List<Transmission>()), sources: [] }
}

pub fn Frame.readings(self, sensor: Address) -> Size {
  claim if sensor != gateway { result == sent(@slots, sensor) - received(@slots, sensor) }

  @sources.count(source => source == sensor)
}

// The survey may know more than it did when the slots were booked.
pub fn Frame.has_collision(self, survey: Survey) -> Bool {
  claim result == not @is_collision_free(survey)

  for slot in @slots {
    for i, hop in slot {
      if not fits(slot[..i], hop, survey) { return true }
    }
  }

  false
}

// Books a slot for each hop of one more reading, along a route from its sensor to the gateway.
// Returns false, and books nothing, if they don't all fit.
pub fn Frame.add_reading(edit self, route: [Address], survey: Survey) -> Bool {
  require route.size >= 2 and route[route.size - 1] == gateway
  claim if (old self).is_collision_free(survey) { @is_collision_free(survey) }

  openings = find_openings(@slots, route, survey) else return false
  @sources.push(route[0])
  for step, at in openings {
    invariant @slots.size == (old @slots).size
    invariant every later in step..openings.size {
      @slots[openings[later]] == (old @slots)[openings[later]]
    }

    invariant if (old self).is_collision_free(survey) {
      every slot in @slots { is_clear(slot, survey) }
    }

    // The reading has got as far as route[step].
    invariant every sensor in 1..256 {
      sent(@slots, sensor) + (if route[step] == sensor { 1 } else { 0 })
        == received(@slots, sensor) + @sources.count(source => source == sensor)
    }

    @slots[at].push(hop_of(route, step))
  }

  true
}

fn hop_of(route: [Address], step: Size) -> Transmission {
  Transmission { sender: route[step], receiver: route[step + 1] }
}

fn fits(slot: [Transmission], hop: Transmission, survey: Survey) -> Bool {
  slot.all(other => not survey.interfere(hop, other))
}

// Returns the earliest slot for each hop. They're in order, so a reading arrives in the frame that
// it was taken in.
fn find_openings(slots: [List<Transmission>], route: [Address], survey: Survey) -> List<Size>? {
  require route.size >= 2
  claim if result is some(found) {
    found.size == route.size - 1
      and (every step, at in found {
        at < slots.size and fits(slots[at], hop_of(route, step), survey)
      })
      and every j in 0..found.size {
        every i in 0..j { found[i] < found[j] }
      }
  }

  var openings = List<Size>()
  for at, slot in slots {
    if fits(slot, hop_of(route, openings.size), survey) { openings.push(at) }
    if openings.size == route.size - 1 { return openings }
  }

  none
}
