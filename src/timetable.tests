import random
import ./samples { deck_brief, healthy, linked, noon }
import ./sensor { CheckIn, Contact }

// Sensor 3 can reach the gateway through sensor 1 or, by one more hop, through sensors 4 and 2.
fn route_when_relay_reports(report: CheckIn) -> Route {
  sensors = Map.of([report, healthy(2, []), healthy(3, []), healthy(4, [])], latest => {
    (latest.id, Sensor { beam: "deck", latest: Contact { at: noon, report: latest } })
  })

  survey = linked([(0, 1), (1, 3), (0, 2), (2, 4), (4, 3)])
  Timetable("t1", deck_brief, sensors, survey, noon).routes[3]
}

test route_when_relay_reports {
  CheckIn { ..healthy(1, []), battery_percent: 20, messages_missed: 20 } => [3, 1, 0]
  CheckIn { ..healthy(1, []), battery_percent: 19 }                      => [3, 4, 2, 0]
  CheckIn { ..healthy(1, []), messages_missed: 21 }                      => [3, 4, 2, 0]
  CheckIn { ..healthy(1, []), messages_missed: 100 }                     => [3, 4, 2, 0]
}

type Few = Address where it <= 8
type Part = deck | arch | leg | brace
type FewSlots = SlotCount where it <= 80

// Each sensor is linked to one before it, so all of them can be reached.
test "on any bridge, critical beams get the most readings and every reading arrives" (
  mounted: [(Part, Few); 8],
  more_links: List<(Few, Few)>,
  slot_count: FewSlots,
) {
  var sensors = Map<SensorId, Sensor>()
  var links = more_links.map(((a, b)) => (Address(a), Address(b)))
  for index, (part, uplink) in mounted {
    id = index + 1
    sensors[id] = Sensor { beam: part.name, latest: Contact { at: noon, report: healthy(id, []) } }
    links.push((id, uplink % id))
  }

  brief = Brief { stage: "first", critical_beams: ["deck", "arch"], slot_count, slot_ms: 5 }
  Timetable { routes, frame, .. } = Timetable("t1", brief, sensors, linked(links), noon)
  expect routes.size == 8 and frame.slots.size == slot_count

  var by_beam = Map<Text, Int>()
  for id, sensor in sensors { by_beam.get_or_insert(sensor.beam, 0) += frame.readings(id) }
  for critical in ["deck", "arch"] {
    readings = by_beam.get(critical) else continue
    if slot_count >= 16 { expect readings > 0 }  // That's room for two of the longest routes.
    for other in ["leg", "brace"] { expect readings >= 4 * (by_beam.get(other) else 0) }
  }

  play(frame, routes)
}

// Plays one frame. Nobody sends a reading that they don't yet hold, and none is left on the way.
fn play(frame: Frame, routes: Map<Address, Route>) {
  var held = List.filled_by(256, address => Int(frame.readings(address)))
  for slot in frame.slots {
    for hop in slot {
      expect held[hop.sender] > 0 and routes[hop.sender][1] == hop.receiver
      held[hop.sender] -= 1
      held[hop.receiver] += 1
    }
  }

  expect held[1..].sum() == 0
}

type Health = well | low_battery | lossy | silent | never_heard

fn sensor_in(health: Health, id: SensorId, beam: Beam) -> Sensor {
  report = healthy(id, [])
  latest: Contact? = match health {
    :well => Contact { at: noon, report }
    :low_battery => Contact { at: noon, report: CheckIn { ..report, battery_percent: 5 } }
    :lossy => Contact { at: noon, report: CheckIn { ..report, messages_missed: 50 } }
    :silent => Contact { at: noon - 30s, report }
    :never_heard => none
  }

  Sensor { beam, latest }
}

fn beam_numbered(number: Int) -> Beam { "beam-{number}" }

// Beams 0 to `critical_count - 1` are the critical ones.
fn brief_for(critical_count: SensorId, slot_count: SlotCount) -> Brief {
  Brief {
    ..deck_brief,
    critical_beams: List.filled_by(critical_count, i => beam_numbered(i)),
    slot_count,
  }
}

// Plans a random bridge, on which some sensors are weak or silent and some are heard only one way.
fn check_rough_bridge(seed: u64, sensor_count: SensorId, slot_count: SlotCount) {
  var rng = random.new(seed)
  var sensors = Map<SensorId, Sensor>()
  var heard = Map<Address, List<Address>>()
  var responding = Set<Address>()
  (beam_count, reach) = (1 + rng.below(sensor_count), 1 + rng.below(12))
  for id in 1..=sensor_count {
    health = if rng.below(3) > 0 { Health.well } else { Health.all[rng.below(Health.all.size)] }
    sensors[id] = sensor_in(health, id, beam_numbered(rng.below(beam_count)))
    if health is not :silent | :never_heard { responding.add(id) }
    for other in max(id - reach, 0)..id {
      if rng.below(5) > 0 { heard.get_or_insert(id, []).push(other) }
      if rng.below(5) > 0 { heard.get_or_insert(other, []).push(id) }
    }
  }

  var survey = Survey()
  for listener, speakers in heard { survey.record(listener, speakers) }
  brief = brief_for(1 + rng.below(beam_count), slot_count)
  Timetable { routes, frame, .. } = Timetable("t1", brief, sensors, survey, noon)
  expect routes.all((id, _) => responding.has(id))
  play(frame, routes)

  // The readings of each beam that can be reached, and the longest of its routes.
  var readings = Map<Beam, Int>(), hops = Map<Beam, Int>()
  for id, route in routes {
    beam = sensors[id].beam
    readings.get_or_insert(beam, 0) += frame.readings(id)
    hops[beam] = max(hops.get(beam) else 0, route.size - 1)
  }

  reached = brief.critical_beams.filter(beam => readings.has(beam))
  critical = routes.keys().filter(id => reached.has(sensors[id].beam))
  least = critical.map(id => frame.readings(id)).min() else 0
  expect readings.all((beam, count) => reached.has(beam) or 4 * count <= least)
  if reached.is_empty() { return }

  // Even if no slot could be shared, there's room for this many rounds, or for each beam's first
  // turn.
  expect least >= min(slot_count / critical.sum(id => routes[id].size - 1), 4)
  if slot_count >= reached.sum(beam => hops[beam]) {
    expect reached.all(beam => readings[beam] > 0)
  }
}

type Dozens = SensorId where it <= 40

test "weak, silent and unheard sensors cost no critical beam its share" (
  seed: u64,
  sensor_count: Dozens,
  slot_count: SlotCount,
) {
  check_rough_bridge(seed, sensor_count, slot_count)
}

test "nor do they on the largest bridge, with the fewest or the most slots" {
  set_time_limit(120s)
  check_rough_bridge(u64(each(0..6)), 255, each(1, 1_000))
}

test "in a round, the critical beams take turns by lowest address, each giving its next sensor" (
  mounted: [(Part, Health); 8],
) {
  var sensors = Map<SensorId, Sensor>()
  for index, (part, health) in reverse mounted {
    sensors[index + 1] = sensor_in(health, index + 1, part.name)
  }

  brief = Brief { ..deck_brief, critical_beams: ["arch", "deck", "leg"] }
  survey = linked(sensors.keys().map(id => (gateway, Address(id))))
  Timetable { routes, frame, .. } = Timetable("t1", brief, sensors, survey, noon)

  critical = routes.keys().sorted().filter(id => sensors[id].beam != "brace")
  round = critical.sorted_by(id => {
    up_to_it = critical.filter(other => other <= id and sensors[other].beam == sensors[id].beam)
    (up_to_it.size, up_to_it[0])
  })

  for slot in 0..4 * round.size {
    expect frame.slots[slot][0].sender == round[slot % round.size]
  }
}

fn spread(counts: [Int]) -> Int { (counts.max() else 0) - (counts.min() else 0) }

// Every sensor speaks straight to the gateway, so each slot holds exactly one reading.
test "critical sensors take their readings in turn, as do the other beams and their sensors" (
  sensor_count: Dozens,
  beam_count: Dozens,
  critical_count: Dozens,
  slot_count: SlotCount,
) {
  ids = List.filled_by(sensor_count, i => SensorId(i + 1))
  sensors = Map.of(ids, id => (id, sensor_in(:well, id, beam_numbered((id - 1) % beam_count))))
  survey = linked(ids.map(id => (gateway, Address(id))))
  frame = Timetable("t1", brief_for(critical_count, slot_count), sensors, survey, noon).frame

  var critical = List<Int>(), others = List<Int>()
  for beam in 0..min(beam_count, sensor_count) {
    counts = ids.filter(id => (id - 1) % beam_count == beam).map(id => Int(frame.readings(id)))
    expect spread(counts) <= 1
    if beam < critical_count { critical.extend(counts) } else { others.push(counts.sum()) }
  }

  expect critical.sum() + others.sum() == slot_count
  expect spread(critical) <= 1 and spread(others) <= 1

  // The other beams miss a turn only if the frame ends just as it comes.
  rounds = critical.min() else panic("beam 0 is critical")
  expect others.all(count => count == rounds / 4 or count == (rounds - 1) / 4)
}
