// Sample values that the tests share.
import ./radio { Address, Survey }
import ./sensor { CheckIn, SensorId }

pub const noon = Moment.epoch() + 12h

pub fn healthy(id: SensorId, hears: [Address]) -> CheckIn {
  CheckIn { id, boot: 1, battery_percent: 90, messages_sent: 100, messages_missed: 0, hears }
}

// A survey in which the two radios of each pair hear each other.
pub fn linked(pairs: [(Address, Address)]) -> Survey {
  var heard = Map<Address, List<Address>>(), survey = Survey()
  for (a, b) in pairs {
    heard.get_or_insert(a, []).push(b)
    heard.get_or_insert(b, []).push(a)
  }

  for listener, speakers in heard { survey.record(listener, speakers) }
  survey
}

// Sensors 1 to `count` stand in a line that leads away from the gateway.
pub fn chain(count: SensorId) -> Survey {
  linked(List.filled_by(count, i => (Address(i), Address(i + 1))))
}
