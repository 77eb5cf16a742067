// What's wrong with each sensor, and whether the next weight may go on. The claims hold this code
// to the rules in src/readiness_rules.stet.
import ./bridge { Bridge }
import ./radio { Address, gateway }
import ./readiness_rules as rules
import ./sensor { Beam, Contact, max_sensor_id, may_be_fresh, Sensor, SensorId, Sighting }

pub type Remedy = zero | zero_when_bare | replace | replan | wait

// A sensor with a problem that `disqualifies` it doesn't cover its beam.
pub table Problem       | remedy: Remedy  | disqualifies: Bool {
  silent                | :replace        | true
  low_battery           | :replace        | false
  missing_messages      | :replace        | false
  missed_every_message  | :replace        | true
  not_zeroed            | :zero           | true
  zeroed_under_load     | :zero_when_bare | true
  no_route              | :replan         | true
  no_slots              | :replan         | true
  route_broken          | :replan         | true
  timetable_unconfirmed | :wait           | true
  nothing_sent          | :wait           | true
}

// A sensor's problems.

pub fn problems(bridge: Bridge, id: SensorId, now: Moment) -> List<Problem> {
  claim if rules.just_named_another_timetable(bridge, id, now) {
    not result.has(:missing_messages) and not result.has(:missed_every_message)
  }

  Problem.all.filter(problem => has_problem(bridge, id, bridge.sensors[id], problem, now))
}

fn has_problem(
  bridge: Bridge,
  id: SensorId,
  sensor: Sensor,
  problem: Problem,
  now: Moment,
) -> Bool {
  match problem {
    :silent => not sensor.is_responding(now)
    :low_battery => sensor.has_low_battery()
    :missing_messages => sensor.misses_too_many() and not are_losses_expected(bridge, id, now)
    :missed_every_message =>
      sensor.missed_every_message() and not are_losses_expected(bridge, id, now)
    :not_zeroed => not sensor.is_zeroed
    :zeroed_under_load => sensor.is_zeroed and not sensor.has_true_zero()
    :no_route => not (bridge.timetable is some(current) and current.routes.has(id))
    :no_slots => bridge.timetable is some(current)
      and current.routes.has(id)
      and current.frame.readings(id) == 0
    :route_broken => is_route_broken(bridge, id, now)
    :timetable_unconfirmed => bridge.timetable is some(current)
      and current.routes.get(id) is some(route)
      and not (sensor.runs(current.id)
        and all_relays(bridge, route, relay => relay.runs(current.id)))
    :nothing_sent => sensor.sent_nothing()
      and bridge.timetable is some(current)
      and sensor.runs(current.id)
      and current.frame.readings(id) > 0
  }
}

fn all_relays(bridge: Bridge, route: [Address], is_fit: fn(Sensor) -> Bool) -> Bool {
  route[1..].all(
    address => address == gateway or (bridge.sensors.get(address) is some(relay) and is_fit(relay))
  )
}

// Whether the sensor's route has lost a link, or has a relay that no longer passes readings on.
fn is_route_broken(bridge: Bridge, id: SensorId, now: Moment) -> Bool {
  current = bridge.timetable else return false
  route = current.routes.get(id) else return false
  for i in 1..route.size {
    if not bridge.survey.has_link(route[i - 1], route[i]) { return true }
  }

  not all_relays(
    bridge,
    route,
    relay => relay.is_responding(now) and not relay.missed_every_message(),
  )
}

// Messages that are lost in either of these cases say nothing about the sensor.
fn are_losses_expected(bridge: Bridge, id: SensorId, now: Moment) -> Bool {
  is_on_old_timetable(bridge, id, now) or is_cut_off(bridge, id, now)
}

// Whether the timetable leaves the sensor no way to get a message through.
fn is_cut_off(bridge: Bridge, id: SensorId, now: Moment) -> Bool {
  claim result == (bridge.timetable is not none and not rules.has_working_route(bridge, id, now))

  current = bridge.timetable else return false
  route = current.routes.get(id) else return true
  is_route_broken(bridge, id, now) or not all_relays(bridge, route, relay => relay.runs(current.id))
}

// Radios that are out of step.

fn recent_sighting(bridge: Bridge, id: SensorId, now: Moment) -> Sighting? {
  sighting = try bridge.last_seen(id)
  if may_be_fresh(sighting.at, now) { sighting } else { none }
}

fn is_on_old_timetable(bridge: Bridge, id: SensorId, now: Moment) -> Bool {
  claim result == rules.just_named_another_timetable(bridge, id, now)

  named = recent_sighting(bridge, id, now)?.timetable else return false
  bridge.timetable?.id != named
}

pub fn on_old_timetable(bridge: Bridge, now: Moment) -> List<SensorId> {
  claim every id: SensorId {
    result.has(id) == rules.just_named_another_timetable(bridge, id, now)
  }

  claim result.is_empty()
    == every id: SensorId { not rules.just_named_another_timetable(bridge, id, now) }

  var found = List<SensorId>()
  for id in 1..=max_sensor_id {
    if is_on_old_timetable(bridge, id, now) { found.push(id) }
  }

  found
}

// What the captain should do about a sensor.

pub fn needs(bridge: Bridge, id: SensorId, remedy: Remedy, now: Moment) -> Bool {
  claim if remedy is :zero { result == not bridge.sensors[id].is_zeroed }
  claim if remedy is :zero_when_bare {
    result == (bridge.sensors[id].is_zeroed and bridge.sensors[id].zeroed_under_kg is not none)
  }

  claim if remedy is :replace { result == rules.is_faulty(bridge, id, now) }
  claim if remedy is :replan and bridge.is_gateway_silent(now) { not result }

  // While any radio is out of step, a live sensor with a good battery is never to be replaced.
  claim if remedy is :replace
      and bridge.sensors.get(id)?.latest is some(Contact { at, report })
      and now - 30s < at < now + 30s
      and report.battery_percent >= 20 {
    every other: SensorId {
      not (result and rules.just_named_another_timetable(bridge, other, now))
    }
  }

  problems(bridge, id, now)
    .any(problem => problem.remedy == remedy and not is_excused(bridge, id, problem, now))
}

// Whether the gateway, a move or another radio could be the cause of a problem that the sensor
// shows.
fn is_excused(bridge: Bridge, id: SensorId, problem: Problem, now: Moment) -> Bool {
  claim if problem is :missing_messages | :missed_every_message
      and not are_losses_expected(bridge, id, now) {
    result
      == (rules.a_relay_missed_over_a_fifth(bridge, id)
        or any other: SensorId { rules.just_named_another_timetable(bridge, other, now) })
  }

  match problem {
    :silent => bridge.is_gateway_silent(now) or recent_sighting(bridge, id, now) is not none
    :missing_messages | :missed_every_message =>
      has_lossy_relay(bridge, id) or not on_old_timetable(bridge, now).is_empty()
    :no_route | :no_slots | :route_broken => bridge.is_gateway_silent(now)
    else => false
  }
}

fn has_lossy_relay(bridge: Bridge, id: SensorId) -> Bool {
  bridge.timetable is some(current)
    and current.routes.get(id) is some(route)
    and not all_relays(bridge, route, relay => not relay.misses_too_many())
}

// Whether a weight may go on.

pub fn is_covered(bridge: Bridge, beam: Beam, now: Moment) -> Bool {
  claim if result { rules.has_zeroed_live_sensor(bridge, beam, now) }
  claim result == rules.gets_true_readings_through(bridge, beam, now)

  for id, sensor in bridge.sensors {
    if sensor.beam != beam { continue }
    if not Problem.all.any(
      problem => problem.disqualifies and has_problem(bridge, id, sensor, problem, now)
    ) {
      return true
    }
  }

  false
}

// Whether any sensor on the beam has a true zero, healthy or not.
pub fn has_true_zero(bridge: Bridge, beam: Beam) -> Bool {
  bridge.sensors.any((_, sensor) => sensor.beam == beam and sensor.has_true_zero())
}

// This is never stored, since a sensor can fall silent without anything being saved.
pub fn is_ready(bridge: Bridge, stage_id: Str, critical_beams: [Beam], now: Moment) -> Bool {
  // What the owner asked for.
  claim if result {
    every beam in critical_beams { rules.has_zeroed_live_sensor(bridge, beam, now) }
  }

  // It also takes its own timetable, no stuck radio and working relays, and nothing else.
  claim result
    == (bridge.timetable?.brief.stage == stage_id
      and (every id: SensorId { not rules.just_named_another_timetable(bridge, id, now) })
      and every beam in critical_beams { rules.gets_true_readings_through(bridge, beam, now) })

  bridge.current_stage() == stage_id
    and on_old_timetable(bridge, now).is_empty()
    and critical_beams.all(beam => is_covered(bridge, beam, now))
}
