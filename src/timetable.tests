import ./samples { deck_brief, healthy, linked, noon }
import ./sensor { CheckIn, Contact }

// Sensor 3 can reach the gateway through sensor 1 or, by one more hop, through sensors 4 and 2.
fn route_when_relay_reports(report: CheckIn) -> Route {
  sensors = Map.of([report, healthy(2, []), healthy(3, []), healthy(4, [])], latest => {
    (latest.id, Sensor { beam: "deck", latest: Contact { at: noon, report: latest } })
  })

  survey = linked([(0, 1), (1, 3), (0, 2), (2, 4), (4, 3)])
  Timetable("t1", deck_brief, sensors, survey, noon).routes[3]
}

test route_when_relay_reports {
  CheckIn { ..healthy(1, []), battery_percent: 20, messages_missed: 20 } => [3, 1, 0]
  CheckIn { ..healthy(1, []), battery_percent: 19 }                      => [3, 4, 2, 0]
  CheckIn { ..healthy(1, []), messages_missed: 21 }                      => [3, 4, 2, 0]
  CheckIn { ..healthy(1, []), messages_missed: 100 }                     => [3, 4, 2, 0]
}

type Few = Address where it <= 8
type Part = deck | arch | leg | brace
type FewSlots = SlotCount where it <= 80

// Each sensor is linked to one before it, so all of them can be reached.
test "on any bridge, critical beams get the most readings and every reading arrives" (
  mounted: [(Part, Few); 8],
  more_links: List<(Few, Few)>,
  slot_count: FewSlots,
) {
  var sensors = Map<SensorId, Sensor>()
  var links = more_links.map(((a, b)) => (Address(a), Address(b)))
  for index, (part, uplink) in mounted {
    id = index + 1
    sensors[id] = Sensor { beam: part.name, latest: Contact { at: noon, report: healthy(id, []) } }
    links.push((id, uplink % id))
  }

  brief = Brief { stage: "first", critical_beams: ["deck", "arch"], slot_count, slot_ms: 5 }
  Timetable { routes, frame, .. } = Timetable("t1", brief, sensors, linked(links), noon)
  expect routes.size == 8 and frame.slots.size == slot_count

  var by_beam = Map<Text, Int>()
  for id, sensor in sensors { by_beam.get_or_insert(sensor.beam, 0) += frame.readings(id) }
  for critical in ["deck", "arch"] {
    readings = by_beam.get(critical) else continue
    if slot_count >= 16 { expect readings > 0 }  // That's room for two of the longest routes.
    for other in ["leg", "brace"] { expect readings >= 4 * (by_beam.get(other) else 0) }
  }

  // Play one frame. Nobody sends a reading that they don't yet hold, and none is left on the way.
  var held = List.filled_by(9, address => Int(frame.readings(address)))
  for slot in frame.slots {
    for hop in slot {
      expect held[hop.sender] > 0 and routes[hop.sender][1] == hop.receiver
      held[hop.sender] -= 1
      held[hop.receiver] += 1
    }
  }

  expect held[1..].sum() == 0
}
