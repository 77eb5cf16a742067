// One team's bridge: its sensors, what they hear, and the timetable that they should be running.
import server/store
import ./radio { Address, gateway, Survey }
import ./sensor { Beam, CheckIn, Contact, is_surely_fresh, Sensor, SensorId, Sighting }
import ./timetable { Brief, Timetable }

pub type Bridge {
  pub readonly sensors: Map<SensorId, Sensor> = Map(),
  pub readonly survey: Survey = Survey(),
  pub readonly timetable: Timetable? = none,
  pub readonly last_batch_at: Moment? = none,
  // Reports that came from an unmounted radio, or before a sensor was moved or deleted. A mounted
  // sensor's own check-in is always later. Read both by `last_seen`. One map of every address's
  // sighting would be simpler, but saved bridges lack it, and each batch would save more.
  strays: Map<SensorId, Sighting> = Map(),
}
  // This is about all that's known now, and not just when the timetable was made.
  claim if @timetable is some(current) { current.frame.is_collision_free(@survey) }

  claim every method except [unmount] {
    every a: Address, b: Address {
      if (old @survey).in_range(a, b) { @survey.in_range(a, b) }
    }
  }

  // Only zeroing gives a sensor a zero or changes the weight that it was taken under, and a zero
  // doesn't follow it to another beam.
  claim every method except [zero] {
    every id, sensor in @sensors {
      if sensor.is_zeroed {
        (old @sensors).get(id) is some(was)
          and was.is_zeroed
          and was.beam == sensor.beam
          and was.zeroed_under_kg == sensor.zeroed_under_kg
      }
    }
  }

  // A sensor is only heard from by checking in.
  claim every method except [check_in] {
    every id, sensor in @sensors {
      sensor.latest is none or sensor.latest == (old @sensors).get(id)?.latest
    }
  }

  // So is the gateway.
  claim every method except [check_in] { @last_batch_at == old @last_batch_at }

  // Moving or deleting a sensor doesn't switch it off, so its latest report still stands.
  claim every method except [check_in] {
    every id: SensorId { @last_seen(id) == (old self).last_seen(id) }
  }

  // A change either makes a good timetable, or keeps the old one and leaves its sensors in place.
  claim every method {
    if @timetable is some(current) {
      (current.delivers_every_reading() and current.favors_critical_beams(@sensors))
        or (identical(@timetable, old @timetable) and every id: SensorId {
          if current.routes.has(id) and (old @sensors).get(id) is some(was) {
            @sensors.get(id)?.beam == was.beam
          }
        })
    }
  }

  // When the service replaces a timetable by itself, it keeps to what the captain asked for.
  claim every method except [plan] { @timetable?.brief == (old @timetable)?.brief }

pub Bridge is store.Row
pub Bridge is Equal

pub fn Bridge.new() -> Bridge { Bridge {} }

// The time of a change, and the id to use if it leads to a new timetable.
pub data Stamp { now: Moment, new_id: Text }

// The gateway and the sensors know a timetable only by its id, so one that changes takes a new one.
spec fn is_kept_or_renamed(before: Timetable?, after: Timetable?, stamp: Stamp) -> Bool {
  identical(after, before) or after?.id == stamp.new_id
}

pub fn Bridge.has_sensor(self, address: Address) -> Bool {
  address != gateway and @sensors.has(address)
}

// This takes the two maps, and not a Bridge, for the invariant in `check_in`. Midway through a
// batch the timetable may have a collision, which breaks the Bridge's claim, so no method can be
// called.
fn sighting_of(
  id: SensorId,
  sensors: Map<SensorId, Sensor>,
  strays: Map<SensorId, Sighting>,
) -> Sighting? {
  contact = sensors.get(id)?.latest else return strays.get(id)
  Sighting { at: contact.at, timetable: contact.report.timetable }
}

// The latest report from an address, whether or not a sensor is mounted there.
pub fn Bridge.last_seen(self, id: SensorId) -> Sighting? { sighting_of(id, @sensors, @strays) }

// The stage that the timetable was made for.
pub fn Bridge.current_stage(self) -> Text? { @timetable?.brief.stage }

pub fn Bridge.is_gateway_silent(self, now: Moment) -> Bool {
  claim if @last_batch_at is some(at) { result == not (now - 30s < at < now + 30s) }

  // A bridge that was saved before batches were dated has only its sensors' check-ins to go by.
  at = @last_batch_at else return not @sensors.any((_, sensor) => sensor.is_responding(now))
  not is_surely_fresh(at, now)
}

pub fn Bridge.plan(edit self, brief: Brief, stamp: Stamp) {
  claim @timetable?.brief == brief and @timetable?.id == stamp.new_id

  @timetable = Timetable(stamp.new_id, brief, @sensors, @survey, stamp.now)
}

fn Bridge.replan_if_routed(edit self, id: SensorId, stamp: Stamp) {
  if @timetable is some(current) and current.routes.has(id) { @plan(current.brief, stamp) }
}

// Puts a new sensor on `beam` at this address, or leaves none there. It's the only way that a
// sensor loses its check-in, so the address's latest report is kept here.
fn Bridge.reset_address(edit self, id: SensorId, beam: Beam?, stamp: Stamp) {
  if @last_seen(id) is some(sighting) { @strays[id] = sighting }
  match beam {
    some(name) => @sensors[id] = Sensor { beam: name }
    none => _ = @sensors.swap_remove(id)
  }

  @replan_if_routed(id, stamp)
}

// Adds a sensor, or moves it to another beam, where it starts afresh.
pub fn Bridge.mount(edit self, id: SensorId, beam: Beam, stamp: Stamp) {
  claim @sensors.get(id)?.beam == beam
  claim is_kept_or_renamed(old @timetable, @timetable, stamp)

  if @sensors.get(id)?.beam != beam { @reset_address(id, beam, stamp) }
}

pub fn Bridge.unmount(edit self, id: SensorId, stamp: Stamp) {
  claim not @sensors.has(id)
  claim is_kept_or_renamed(old @timetable, @timetable, stamp)
  claim every a: Address, b: Address {
    @survey.in_range(a, b) == ((old @survey).in_range(a, b) and a != id and b != id)
  }

  @survey.forget(id)
  @reset_address(id, none, stamp)
}

// Each mounted sensor's last report is its latest contact, and says just whom it hears.
spec fn are_recorded(
  reports: [CheckIn],
  sensors: Map<SensorId, Sensor>,
  survey: Survey,
  now: Moment,
) -> Bool {
  every i, report in reports {
    if sensors.get(report.id) is some(sensor)
        and every later in i + 1..reports.size { reports[later].id != report.id } {
      sensor.latest == Contact { at: now, report }
        and every other: Address { survey.hears(report.id, other) == report.hears.has(other) }
    }
  }
}

// An address's last report in a batch, or the `earlier` one if the batch has none.
spec fn seen_after(reports: [CheckIn], id: SensorId, now: Moment, earlier: Sighting?) -> Sighting? {
  report = reports.last() else return earlier
  if report.id == id { return Sighting { at: now, timetable: report.timetable } }
  seen_after(reports[..reports.size - 1], id, now, earlier)
}

// A report from a sensor that isn't mounted is only a sighting. If the others show a collision in
// the timetable, it's replaced at once.
pub fn Bridge.check_in(edit self, gateway_hears: [Address], reports: [CheckIn], stamp: Stamp) {
  claim is_kept_or_renamed(old @timetable, @timetable, stamp)
  claim @last_batch_at == stamp.now

  // Every neighbor that's reported becomes known.
  claim every heard in gateway_hears { @survey.in_range(gateway, heard) }
  claim every report in reports {
    if (old @sensors).has(report.id) {
      every heard in report.hears { @survey.in_range(report.id, heard) }
    }
  }

  // A sensor that reports a restart loses its zero.
  claim every report in reports {
    if @sensors.get(report.id) is some(sensor) and sensor.is_zeroed {
      (old @sensors).get(report.id)?.latest?.report.boot == report.boot
    }
  }

  // What's recorded of a sensor is its own report, and the time that it came.
  claim every id, sensor in @sensors {
    sensor.latest == (old @sensors).get(id)?.latest
      or (sensor.latest is some(contact)
        and contact.at == stamp.now
        and contact.report.id == id
        and reports.has(contact.report))
  }

  // No report is dropped, which would leave an older one to stand for it.
  claim every other: Address { @survey.hears(gateway, other) == gateway_hears.has(other) }
  claim are_recorded(reports, @sensors, @survey, stamp.now)

  // Just the radios that report are seen, mounted or not.
  claim every id: SensorId {
    @last_seen(id) == seen_after(reports, id, stamp.now, (old self).last_seen(id))
  }

  @last_batch_at = stamp.now
  @survey.record(gateway, gateway_hears)
  for at, report in reports {
    invariant are_recorded(reports[..at], @sensors, @survey, stamp.now)
    invariant every id: SensorId {
      sighting_of(id, @sensors, @strays)
        == seen_after(reports[..at], id, stamp.now, sighting_of(id, old @sensors, old @strays))
    }

    invariant every id, sensor in @sensors {
      if sensor.is_zeroed {
        sensor.latest?.report.boot == (old @sensors).get(id)?.latest?.report.boot
          and every done in reports[..at] {
            done.id != id or sensor.latest?.report.boot == done.boot
          }
      }
    }

    edit sensor = @sensors.get(report.id) else {
      @strays[report.id] = Sighting { at: stamp.now, timetable: report.timetable }
      continue
    }

    sensor.check_in(report, stamp.now)
    @survey.record(report.id, report.hears)
  }

  if @timetable is some(current) and current.frame.has_collision(@survey) {
    @timetable = Timetable(stamp.new_id, current.brief, @sensors, @survey, stamp.now)
  }
}

// Records that the captain has zeroed a sensor, with `under_kg` on the bridge, or none if it's
// bare. Returns false if the sensor isn't responding.
pub fn Bridge.zero(edit self, id: SensorId, under_kg: Int?, now: Moment) -> Bool {
  require @sensors.has(id)
  claim result == (old @sensors)[id].is_responding(now)
  claim every other: SensorId {
    @sensors.get(other)
      == if result and other == id {
        some(Sensor { ..(old @sensors)[id], is_zeroed: true, zeroed_under_kg: under_kg })
      } else {
        (old @sensors).get(other)
      }
  }

  if not @sensors[id].is_responding(now) { return false }
  @sensors[id].zero(under_kg)
  true
}
