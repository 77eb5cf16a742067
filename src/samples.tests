// Sample values that the tests share.
import ./bridge { Bridge, Stamp }
import ./timetable { Brief }
import ./radio { Address, Survey }
import ./sensor { CheckIn, SensorId }

pub const noon = Moment.epoch() + 12h

pub fn healthy(id: SensorId, hears: [Address]) -> CheckIn {
  CheckIn { id, boot: 1, battery_percent: 90, messages_sent: 100, messages_missed: 0, hears }
}

pub fn running(timetable: Str, id: SensorId, hears: [Address]) -> CheckIn {
  CheckIn { ..healthy(id, hears), timetable }
}

// A survey in which the two radios of each pair hear each other.
pub fn linked(pairs: [(Address, Address)]) -> Survey {
  var heard = Map<Address, List<Address>>(), survey = Survey()
  for (a, b) in pairs {
    heard.get_or_insert(a, []).push(b)
    heard.get_or_insert(b, []).push(a)
  }

  for listener, speakers in heard { survey.record(listener, speakers) }
  survey
}

// Sensors 1 to `count` stand in a line that leads away from the gateway.
pub fn chain(count: SensorId) -> Survey {
  linked(List.filled_by(count, i => (Address(i), Address(i + 1))))
}

pub fn at_noon(new_id: Str) -> Stamp { Stamp { now: noon, new_id } }

pub const deck_brief = Brief {
  stage: "first",
  critical_beams: ["deck"],
  slot_count: 40,
  slot_ms: 5,
}

// The deck's sensor 2 is relayed by sensor 1, and its sensor 4 by sensor 3. The timetable is "t1".
pub fn planned_bridge() -> Bridge {
  var bridge = Bridge()
  for id in 1..=4 {
    bridge.mount(id, if id % 2 == 0 { "deck" } else { "leg" }, at_noon("unused"))
  }

  reports = [healthy(1, [0, 2]), healthy(2, [1]), healthy(3, [0, 4]), healthy(4, [3])]
  bridge.check_in([1, 3], reports, at_noon("unused"))
  bridge.plan(deck_brief, at_noon("t1"))
  bridge
}

// The same bridge, with its deck covered by sensor 2 alone.
pub fn ready_bridge() -> Bridge {
  var bridge = planned_bridge()
  bridge.check_in([1, 3], [running("t1", 1, [0, 2]), running("t1", 2, [1])], at_noon("unused"))
  expect bridge.zero(2, none, noon)
  bridge
}
