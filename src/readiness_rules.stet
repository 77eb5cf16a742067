// The rules that src/readiness.stet is proved to follow. None of this runs. It has its own numbers
// and calls nothing there, so that one slip can't change both the code and its rule.
import ./bridge { Bridge }
import ./radio { Address, gateway }
import ./sensor { Beam, Contact, SensorId, Sighting }

// Such a radio could be speaking in any slot, whether or not it's mounted or has a route.
pub spec fn just_named_another_timetable(bridge: Bridge, id: SensorId, now: Moment) -> Bool {
  bridge.last_seen(id) is some(Sighting { at, timetable })
    and now - 30s < at <= now + 1m
    and timetable is some(named)
    and bridge.timetable?.id != named
}

// The owner's words: a responding sensor on the current timetable, whose latest zero was taken on a
// bare bridge, and whose latest report shows that a message arrived.
pub spec fn has_zeroed_live_sensor(bridge: Bridge, beam: Beam, now: Moment) -> Bool {
  any id, sensor in bridge.sensors {
    sensor.beam == beam
      and sensor.is_zeroed
      and sensor.zeroed_under_kg is none
      and sensor.latest is some(contact)
      and contact.at > now - 30s
      and bridge.timetable is some(current)
      and contact.report.timetable == current.id
      and current.frame.readings(id) > 0
      and contact.report.messages_missed < contact.report.messages_sent
  }
}

// Whether a sensor is responding, is running the timetable, and hasn't missed every message.
spec fn is_on_air(bridge: Bridge, address: Address, timetable: Str, now: Moment) -> Bool {
  address != gateway
    and bridge.sensors.get(address)?.latest is some(Contact { at, report })
    and now - 30s < at < now + 30s
    and report.timetable == timetable
    and (report.messages_sent == 0 or report.messages_missed < report.messages_sent)
}

// Whether a sensor's route has all its links, and each of its relays is on the air.
pub spec fn has_working_route(bridge: Bridge, id: SensorId, now: Moment) -> Bool {
  bridge.timetable is some(current)
    and current.routes.get(id) is some(route)
    and every hop in 1..route.size {
      bridge.survey.has_link(route[hop - 1], route[hop])
        and (route[hop] == gateway or is_on_air(bridge, route[hop], current.id, now))
    }
}

// Whether a sensor on the beam has a true zero, and sends readings that can get to the gateway.
pub spec fn gets_true_readings_through(bridge: Bridge, beam: Beam, now: Moment) -> Bool {
  any id, sensor in bridge.sensors {
    sensor.beam == beam
      and sensor.is_zeroed
      and sensor.zeroed_under_kg is none
      and bridge.timetable is some(current)
      and current.frame.readings(id) > 0
      and sensor.latest?.report.messages_sent != 0
      and is_on_air(bridge, id, current.id, now)
      and has_working_route(bridge, id, now)
  }
}

spec fn missed_over_a_fifth(bridge: Bridge, address: Address) -> Bool {
  address != gateway
    and bridge.sensors.get(address)?.latest?.report is some(report)
    and 5 * report.messages_missed > report.messages_sent
}

pub spec fn a_relay_missed_over_a_fifth(bridge: Bridge, id: SensorId) -> Bool {
  bridge.timetable is some(current)
    and current.routes.get(id) is some(route)
    and any hop in 1..route.size { missed_over_a_fifth(bridge, route[hop]) }
}

// Whether something is wrong with the sensor itself. Silence shows that only if the gateway is
// heard and its address isn't. Lost messages do only if its route would have carried them, or there
// are no routes yet, and no radio runs another timetable.
pub spec fn is_faulty(bridge: Bridge, id: SensorId, now: Moment) -> Bool {
  is_dead = not bridge.is_gateway_silent(now)
    and not (bridge.last_seen(id)?.at is some(at) and now - 30s < at <= now + 1m)
  report = bridge.sensors.get(id)?.latest?.report else return is_dead
  is_dead
    or report.battery_percent < 20
    or (missed_over_a_fifth(bridge, id)
      and (bridge.timetable is none or has_working_route(bridge, id, now))
      and not a_relay_missed_over_a_fifth(bridge, id)
      and every other: SensorId { not just_named_another_timetable(bridge, other, now) })
}
