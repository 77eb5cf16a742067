// What's wrong with each sensor, and whether the next weight may go on.
import ./bridge { Bridge }
import ./radio { Address, gateway }
import ./sensor { Beam, Contact, max_sensor_id, Sensor, SensorId, Sighting }

pub type Remedy = zero | zero_when_bare | replace | replan | wait

// A sensor with a problem that `disqualifies` it doesn't cover its beam.
pub table Problem       | remedy: Remedy  | disqualifies: Bool {
  silent                | :replace        | true
  low_battery           | :replace        | false
  missing_messages      | :replace        | false
  missed_every_message  | :replace        | true
  not_zeroed            | :zero           | true
  zeroed_under_load     | :zero_when_bare | true
  no_route              | :replan         | true
  no_slots              | :replan         | true
  route_broken          | :replan         | true
  timetable_unconfirmed | :wait           | true
  nothing_sent          | :wait           | true
}

fn has_problem(
  bridge: Bridge,
  id: SensorId,
  sensor: Sensor,
  problem: Problem,
  now: Moment,
) -> Bool {
  match problem {
    :silent => not sensor.is_responding(now)
    :low_battery => sensor.has_low_battery()
    // Messages that are lost while it's cut off aren't the sensor's fault.
    :missing_messages => sensor.misses_too_many() and not is_cut_off(bridge, id, now)
    :missed_every_message => sensor.missed_every_message() and not is_cut_off(bridge, id, now)
    :not_zeroed => not sensor.is_zeroed
    :zeroed_under_load => sensor.is_zeroed and not sensor.has_true_zero()
    :no_route => not (bridge.timetable is some(current) and current.routes.has(id))
    :no_slots => bridge.timetable is some(current)
      and current.routes.has(id)
      and current.frame.readings(id) == 0
    :route_broken => is_route_broken(bridge, id, now)
    :timetable_unconfirmed => bridge.timetable is some(current)
      and current.routes.get(id) is some(route)
      and not (sensor.runs(current.id)
        and all_relays(bridge, route, relay => relay.runs(current.id)))
    :nothing_sent => sensor.sent_nothing()
      and bridge.timetable is some(current)
      and sensor.runs(current.id)
      and current.frame.readings(id) > 0
  }
}

fn all_relays(bridge: Bridge, route: [Address], is_fit: fn(Sensor) -> Bool) -> Bool {
  route[1..].all(
    address => address == gateway or (bridge.sensors.get(address) is some(relay) and is_fit(relay))
  )
}

// Whether the sensor's route has lost a link, or has a relay that no longer passes readings on.
fn is_route_broken(bridge: Bridge, id: SensorId, now: Moment) -> Bool {
  current = bridge.timetable else return false
  route = current.routes.get(id) else return false
  for i in 1..route.size {
    if not bridge.survey.has_link(route[i - 1], route[i]) { return true }
  }

  not all_relays(
    bridge,
    route,
    relay => relay.is_responding(now) and not relay.missed_every_message(),
  )
}

// Whether the sensor runs an old timetable, or the current one leaves it no way to get a message
// through.
fn is_cut_off(bridge: Bridge, id: SensorId, now: Moment) -> Bool {
  claim result
    == (runs_another_timetable(bridge, id, now)
      or (bridge.timetable is not none and not has_working_route(bridge, id, now)))

  if is_on_old_timetable(bridge, id, now) { return true }
  current = bridge.timetable else return false
  route = current.routes.get(id) else return true
  is_route_broken(bridge, id, now) or not all_relays(bridge, route, relay => relay.runs(current.id))
}

// Whether something is wrong with the sensor itself. Silence shows that only if the gateway is
// heard and its address isn't. Lost messages do only if its route would have carried them, or there
// are no routes yet, and no radio runs another timetable.
pub spec fn is_faulty(bridge: Bridge, id: SensorId, now: Moment) -> Bool {
  is_dead = not bridge.is_gateway_silent(now)
    and not (bridge.last_seen(id)?.at is some(at) and now - 30s < at <= now + 1m)
  report = bridge.sensors.get(id)?.latest?.report else return is_dead
  is_dead
    or report.battery_percent < 20
    or (is_lossy(bridge, id)
      and (bridge.timetable is none or has_working_route(bridge, id, now))
      and not is_behind_lossy_relay(bridge, id)
      and every other: SensorId { not runs_another_timetable(bridge, other, now) })
}

spec fn is_lossy(bridge: Bridge, address: Address) -> Bool {
  address != gateway
    and bridge.sensors.get(address)?.latest?.report is some(report)
    and 5 * report.messages_missed > report.messages_sent
}

spec fn is_behind_lossy_relay(bridge: Bridge, id: SensorId) -> Bool {
  bridge.timetable is some(current)
    and current.routes.get(id) is some(route)
    and any hop in 1..route.size { is_lossy(bridge, route[hop]) }
}

pub fn problems(bridge: Bridge, id: SensorId, now: Moment) -> List<Problem> {
  claim if runs_another_timetable(bridge, id, now) {
    not result.has(:missing_messages) and not result.has(:missed_every_message)
  }

  Problem.all.filter(problem => has_problem(bridge, id, bridge.sensors[id], problem, now))
}

fn has_lossy_relay(bridge: Bridge, id: SensorId) -> Bool {
  bridge.timetable is some(current)
    and current.routes.get(id) is some(route)
    and not all_relays(bridge, route, relay => not relay.misses_too_many())
}

fn recent_sighting(bridge: Bridge, id: SensorId, now: Moment) -> Sighting? {
  sighting = try bridge.last_seen(id)
  if sighting.is_recent(now) { sighting } else { none }
}

// Whether the gateway, a move or another radio could be the cause of a problem that the sensor
// shows.
fn is_excused(bridge: Bridge, id: SensorId, problem: Problem, now: Moment) -> Bool {
  claim if problem is :missing_messages | :missed_every_message
      and not is_cut_off(bridge, id, now) {
    result
      == (is_behind_lossy_relay(bridge, id)
        or any other: SensorId { runs_another_timetable(bridge, other, now) })
  }

  match problem {
    :silent => bridge.is_gateway_silent(now) or recent_sighting(bridge, id, now) is not none
    :missing_messages | :missed_every_message =>
      has_lossy_relay(bridge, id) or not on_old_timetable(bridge, now).is_empty()
    :no_route | :no_slots | :route_broken => bridge.is_gateway_silent(now)
    else => false
  }
}

pub fn needs(bridge: Bridge, id: SensorId, remedy: Remedy, now: Moment) -> Bool {
  claim if remedy is :zero { result == not bridge.sensors[id].is_zeroed }
  claim if remedy is :zero_when_bare {
    result == (bridge.sensors[id].is_zeroed and bridge.sensors[id].zeroed_under_kg is not none)
  }

  claim if remedy is :replace { result == is_faulty(bridge, id, now) }
  claim if remedy is :replan and bridge.is_gateway_silent(now) { not result }

  // While any radio is out of step, a live sensor with a good battery is never to be replaced.
  claim if remedy is :replace
      and bridge.sensors.get(id)?.latest is some(Contact { at, report })
      and now - 30s < at < now + 30s
      and report.battery_percent >= 20 {
    every other: SensorId { not (result and runs_another_timetable(bridge, other, now)) }
  }

  problems(bridge, id, now)
    .any(problem => problem.remedy == remedy and not is_excused(bridge, id, problem, now))
}

// The owner's words: a responding sensor on the current timetable, whose latest zero was taken on a
// bare bridge, and whose latest report shows that a message arrived.
spec fn is_watched(bridge: Bridge, beam: Beam, now: Moment) -> Bool {
  any id, sensor in bridge.sensors {
    sensor.beam == beam
      and sensor.is_zeroed
      and sensor.zeroed_under_kg is none
      and sensor.latest is some(contact)
      and contact.at > now - 30s
      and bridge.timetable is some(current)
      and contact.report.timetable == current.id
      and current.frame.readings(id) > 0
      and contact.report.messages_missed < contact.report.messages_sent
  }
}

// Whether a sensor is responding, is running the timetable, and hasn't missed every message.
spec fn is_on_air(bridge: Bridge, address: Address, timetable: Str, now: Moment) -> Bool {
  address != gateway
    and bridge.sensors.get(address)?.latest is some(Contact { at, report })
    and now - 30s < at < now + 30s
    and report.timetable == timetable
    and (report.messages_sent == 0 or report.messages_missed < report.messages_sent)
}

// Whether a sensor's route has all its links, and each of its relays is on the air.
spec fn has_working_route(bridge: Bridge, id: SensorId, now: Moment) -> Bool {
  bridge.timetable is some(current)
    and current.routes.get(id) is some(route)
    and every hop in 1..route.size {
      bridge.survey.has_link(route[hop - 1], route[hop])
        and (route[hop] == gateway or is_on_air(bridge, route[hop], current.id, now))
    }
}

// Whether a sensor on the beam has a true zero, and sends readings that can get to the gateway.
spec fn is_reporting(bridge: Bridge, beam: Beam, now: Moment) -> Bool {
  any id, sensor in bridge.sensors {
    sensor.beam == beam
      and sensor.is_zeroed
      and sensor.zeroed_under_kg is none
      and bridge.timetable is some(current)
      and current.frame.readings(id) > 0
      and sensor.latest?.report.messages_sent != 0
      and is_on_air(bridge, id, current.id, now)
      and has_working_route(bridge, id, now)
  }
}

pub fn is_covered(bridge: Bridge, beam: Beam, now: Moment) -> Bool {
  claim if result { is_watched(bridge, beam, now) }
  claim result == is_reporting(bridge, beam, now)

  for id, sensor in bridge.sensors {
    if sensor.beam != beam { continue }
    if not Problem.all.any(
      problem => problem.disqualifies and has_problem(bridge, id, sensor, problem, now)
    ) {
      return true
    }
  }

  false
}

// Whether any sensor on the beam has a true zero, healthy or not.
pub fn has_true_zero(bridge: Bridge, beam: Beam) -> Bool {
  bridge.sensors.any((_, sensor) => sensor.beam == beam and sensor.has_true_zero())
}

// Such a sensor could be speaking in any slot, whether or not it's mounted or has a route.
pub spec fn runs_another_timetable(bridge: Bridge, id: SensorId, now: Moment) -> Bool {
  bridge.last_seen(id) is some(Sighting { at, timetable })
    and now - 30s < at <= now + 1m
    and timetable is some(named)
    and bridge.timetable?.id != named
}

fn is_on_old_timetable(bridge: Bridge, id: SensorId, now: Moment) -> Bool {
  claim result == runs_another_timetable(bridge, id, now)

  named = recent_sighting(bridge, id, now)?.timetable else return false
  bridge.timetable?.id != named
}

pub fn on_old_timetable(bridge: Bridge, now: Moment) -> List<SensorId> {
  claim every id: SensorId { result.has(id) == runs_another_timetable(bridge, id, now) }
  claim result.is_empty() == every id: SensorId { not runs_another_timetable(bridge, id, now) }

  var found = List<SensorId>()
  for id in 1..=max_sensor_id {
    if is_on_old_timetable(bridge, id, now) { found.push(id) }
  }

  found
}

// This is never stored, since a sensor can fall silent without anything being saved.
pub fn is_ready(bridge: Bridge, stage_id: Str, critical_beams: [Beam], now: Moment) -> Bool {
  claim if result {
    bridge.timetable is some(current) and current.brief.stage == stage_id
  }

  claim if result {
    every beam in critical_beams { is_watched(bridge, beam, now) }
  }

  claim if result {
    every id: SensorId { not runs_another_timetable(bridge, id, now) }
  }

  // That takes working relays too, and nothing else holds a stage back.
  claim result
    == (bridge.timetable?.brief.stage == stage_id
      and (every id: SensorId { not runs_another_timetable(bridge, id, now) })
      and every beam in critical_beams { is_reporting(bridge, beam, now) })

  bridge.current_stage() == stage_id
    and on_old_timetable(bridge, now).is_empty()
    and critical_beams.all(beam => is_covered(bridge, beam, now))
}
