// Sample values that the tests share.
import ./radio { Address }
import ./sensor { CheckIn, SensorId }

pub const noon = Moment.epoch() + 12h

pub fn healthy(id: SensorId, hears: [Address]) -> CheckIn {
  CheckIn { id, boot: 1, battery_percent: 90, messages_sent: 100, messages_missed: 0, hears }
}
