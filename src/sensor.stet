// One strain sensor, and what's known of its health.
import json
import ./radio { Address }

pub const max_sensor_id = 255

// A sensor's radio address.
pub type SensorId = Int where 1 <= it <= max_sensor_id

// Beams are matched by name, so a name has only one spelling.
pub type Beam = Text where is_beam_name(it), "must be 1 to 64 of a-z, 0-9, - and _"

fn is_beam_name(name: Str) -> Bool {
  1 <= name.size <= 64 and name.bytes.all(c => c is 'a'..='z' | '0'..='9' | '-' | '_')
}

pub type Percent = Int where 0 <= it <= 100
pub type Neighbors = List<Address> where it.size <= 256
pub type TimetableId = Text where it.size <= 64

// What a sensor reports through the gateway.
pub data CheckIn is json.Json {
  id: SensorId,
  boot: u32,  // This changes whenever the sensor restarts.
  battery_percent: Percent,
  messages_sent: u32,    // since its last check-in
  messages_missed: u32,  // those of them that didn't arrive
  hears: Neighbors,
  timetable: TimetableId? = none,  // the one that it's running
} where messages_missed <= messages_sent, "can't have missed more messages than it sent"

// A check-in, and when it reached the service.
pub data Contact { at: Moment, report: CheckIn }

// When a radio reported, and the timetable that it named. That's all that counts of a report once
// no sensor has it as its check-in. `Bridge.last_seen` gives any address's latest in this shape.
pub data Sighting { at: Moment, timetable: TimetableId? }

pub data Sensor {
  beam: Beam,
  latest: Contact? = none,
  // These two would be one variant, but they're saved, and the first is older. Merging them would
  // take an upgrade of every bridge that couldn't be rolled back. So only `zero` and `lose_zero`
  // set them, and each sets both.
  is_zeroed: Bool = false,
  zeroed_under_kg: Int? = none,  // none if the bridge was bare, or there's no zero
}

const silent_after = 30s
const min_battery_percent = 20
const max_missed_percent = 20

// How far the store's time can be ahead of a clock that was set back.
const max_store_lead = 1m

// A report is fresh for 30 seconds. These two differ only about one that's dated ahead of `now`,
// and each errs on the safe side.

// Use this where a report lets something go ahead. One that raced with a read can lie just ahead,
// and counts. One that's 30 seconds ahead or more, as after the clock was set back, doesn't.
pub fn is_surely_fresh(at: Moment, now: Moment) -> Bool {
  now - silent_after < at < now + silent_after
}

// Use this where a report holds up a load, or spares a sensor. A restart returns from the store's
// time to the clock's, and a stuck radio mustn't be overlooked for that.
pub fn may_be_fresh(at: Moment, now: Moment) -> Bool {
  now - silent_after < at <= now + max_store_lead
}

pub fn Sensor.is_responding(self, now: Moment) -> Bool {
  @latest is some(contact) and is_surely_fresh(contact.at, now)
}

pub fn Sensor.has_true_zero(self) -> Bool { @is_zeroed and @zeroed_under_kg is none }

// `under_kg` is what's on the bridge, or none if it's bare.
pub fn Sensor.zero(edit self, under_kg: Int?) {
  @is_zeroed = true
  @zeroed_under_kg = under_kg
}

fn Sensor.lose_zero(edit self) {
  @is_zeroed = false
  @zeroed_under_kg = none
}

// A sensor loses its zero when it restarts.
pub fn Sensor.check_in(edit self, report: CheckIn, now: Moment) {
  claim @is_zeroed == (old @is_zeroed and (old @latest)?.report.boot == report.boot)
  claim @zeroed_under_kg
    == if (old @latest)?.report.boot == report.boot { old @zeroed_under_kg } else { none }

  if @latest?.report.boot != report.boot { @lose_zero() }
  @latest = Contact { at: now, report }
}

pub fn Sensor.runs(self, timetable: Str) -> Bool {
  @latest is some(contact) and contact.report.timetable == timetable
}

pub fn Sensor.has_low_battery(self) -> Bool {
  @latest?.report is some(report) and report.battery_percent < min_battery_percent
}

pub fn Sensor.misses_too_many(self) -> Bool {
  @latest?.report is some(report)
    and Int(report.messages_missed) * 100 > Int(report.messages_sent) * max_missed_percent
}

pub fn Sensor.missed_every_message(self) -> Bool {
  @latest?.report is some(report)
    and report.messages_sent > 0
    and report.messages_missed == report.messages_sent
}

pub fn Sensor.sent_nothing(self) -> Bool { @latest?.report.messages_sent == 0 }

pub fn Sensor.is_weak(self) -> Bool { @has_low_battery() or @misses_too_many() }
