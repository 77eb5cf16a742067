import ./bridge { Stamp }
import ./samples { at_noon, deck_brief, healthy, noon, planned_bridge, ready_bridge, running }
import ./sensor { CheckIn }
import ./timetable { Brief }

fn may_load(bridge: Bridge, now: Moment = noon) -> Bool { is_ready(bridge, "first", ["deck"], now) }

fn after_report(report: CheckIn, now: Moment = noon) -> Bridge {
  var bridge = ready_bridge()
  bridge.check_in([1, 3], [report], Stamp { now, new_id: "t2" })
  bridge
}

test "a stage is ready once a sensor is zeroed, and it and its relay run the timetable" {
  var bridge = planned_bridge()
  expect problems(bridge, 2, noon) == [:not_zeroed, :timetable_unconfirmed]
  expect bridge.zero(2, none, noon) and not may_load(bridge)
  bridge.check_in([1, 3], [running("t1", 2, [1])], at_noon("unused"))
  expect problems(bridge, 2, noon) == [:timetable_unconfirmed] and not may_load(bridge)
  bridge.check_in([1, 3], [running("t1", 1, [0, 2])], at_noon("unused"))
  expect problems(bridge, 2, noon) == [] and may_load(bridge)
}

test "every critical beam needs a sensor, on this stage's own timetable" {
  bridge = ready_bridge()
  expect not is_ready(bridge, "second", ["deck"], noon)
  expect not is_ready(bridge, "first", ["deck", each("leg", "bare")], noon)
}

test "a weak sensor is to be replaced, but covers its beam while any message arrives" {
  weak = after_report(CheckIn { ..running("t1", 2, [1]), battery_percent: 5, messages_missed: 99 })
  expect problems(weak, 2, noon) == [:low_battery, :missing_messages] and may_load(weak)
  expect not may_load(after_report(CheckIn { ..running("t1", 2, [1]), messages_sent: 0 }))
  expect not may_load(after_report(CheckIn { ..running("t1", 2, [1]), messages_missed: 100 }))
}

test "sending nothing is a problem only for a sensor that has readings and runs the timetable" {
  idle = CheckIn { ..running("t1", 2, [1]), messages_sent: 0 }
  expect problems(after_report(idle), 2, noon + 1m) == [:silent, :route_broken, :nothing_sent]
  expect problems(after_report(CheckIn { ..idle, timetable: "t0" }), 2, noon)
    == [:timetable_unconfirmed]

  var bridge = after_report(idle)
  bridge.plan(Brief { ..deck_brief, slot_count: 1 }, at_noon("t1"))
  expect problems(bridge, 2, noon) == [:no_slots]
}

test "a relay that's cut off, or passes nothing on, breaks the route" {
  bridge = after_report(each(running("t1", 1, [0]), running("t1", 1, [2]), CheckIn {
    ..running("t1", 1, [0, 2]),
    messages_missed: 100,
  }))

  expect problems(bridge, 2, noon) == [:route_broken] and not may_load(bridge)
}

test "a silent relay breaks the route" {
  bridge = after_report(running("t1", 2, [1]), noon + 20s)
  expect may_load(bridge, noon + 29s)
  expect problems(bridge, 2, noon + 30s) == [:route_broken] and not may_load(bridge, noon + 30s)
}

test "a sensor isn't to be replaced for the messages that its silent relay lost" {
  bridge = after_report(CheckIn { ..running("t1", 2, [1]), messages_missed: 100 }, noon + 1m)
  expect problems(bridge, 2, noon + 1m) == [:route_broken] and not may_load(bridge, noon + 1m)
  expect problems(bridge, 1, noon + 1m) == [:silent, :not_zeroed]
}

test "nor once that relay has been taken off, or left out of a new timetable" {
  later = Stamp { now: noon + 1m, new_id: "t2" }
  var bridge = after_report(CheckIn { ..running("t1", 2, [1]), messages_missed: 100 }, later.now)
  if each(true, false) { bridge.unmount(1, later) } else { bridge.plan(deck_brief, later) }
  expect problems(bridge, 2, later.now) == [:no_route]
}

test "nor for those that its relay lost by restarting without the timetable" {
  var bridge = after_report(CheckIn { ..running("t1", 2, [1]), messages_missed: 100 })
  bridge.check_in([1, 3], [CheckIn { ..healthy(1, [0, 2]), boot: 2 }], at_noon("unused"))
  expect problems(bridge, 2, noon) == [:timetable_unconfirmed] and not may_load(bridge)
}

test "behind a lossy relay, only a sensor's own battery or silence has it replaced" {
  var bridge = after_report(CheckIn { ..running("t1", 2, [1]), messages_missed: 50 })
  relay = CheckIn { ..running("t1", 1, [0, 2]), messages_missed: 50 }
  bridge.check_in([1, 3], [relay], Stamp { now: noon + 20s, new_id: "unused" })
  expect problems(bridge, 2, noon + 20s) == [:missing_messages]
  expect not needs(bridge, 2, :replace, noon + 20s) and needs(bridge, 2, :replace, noon + 30s)

  flat = CheckIn { ..running("t1", 2, [1]), messages_missed: 50, battery_percent: 5 }
  bridge.check_in([1, 3], [flat], Stamp { now: noon + 30s, new_id: "unused" })
  expect needs(bridge, 2, :replace, noon + 30s)
}

test "a collision takes readiness away until the new timetable is confirmed" {
  bridge = after_report(running("t1", 1, [0, 2, 3]))
  expect problems(bridge, 2, noon) == [:timetable_unconfirmed] and not may_load(bridge)
}

test "a sensor on another timetable holds up the stage, with or without a route" {
  var bridge = ready_bridge()
  for id in [6, 5] { bridge.mount(id, "brace", at_noon("unused")) }
  reports = [running("t0", 6, []), running("t0", 5, []), running("t0", 4, [3])]
  bridge.check_in([1, 3], reports, at_noon("unused"))
  expect on_old_timetable(bridge, noon) == [4, 5, 6]
  expect is_covered(bridge, "deck", noon) and not may_load(bridge)
}

type Naming = current | stale | nothing
type Event = report(Naming) | move(Beam) | delete | pause

test "whatever the captain does with a sensor, its latest report stands for 30 seconds" (
  events: List<Event>,
) {
  var bridge = ready_bridge(), now = noon, reported_at = noon, named: Text? = none
  for i, event in events {
    stamp = Stamp { now, new_id: "t{i + 2}" }
    match event {
      :report(naming) => {
        reported_at = now
        named = match naming {
          :current => bridge.timetable?.id
          :stale => "t0"
          :nothing => none
        }

        bridge.check_in([1, 3], [CheckIn { ..healthy(4, [3]), timetable: named }], stamp)
      }
      :move(beam) => bridge.mount(4, beam, stamp)
      :delete => bridge.unmount(4, stamp)
      :pause => {
        now += 15s
        bridge.check_in([1, 3], [], Stamp { ..stamp, now })
      }
    }

    has_just_reported = now - reported_at < 30s
    expect on_old_timetable(bridge, now).has(4)
      == (has_just_reported and named is not none and named != bridge.timetable?.id)
    if bridge.sensors.has(4) {
      expect needs(bridge, 4, :replace, now) == not has_just_reported
    }
  }
}

test "a sensor that's left out of the timetable says why" {
  var bridge = ready_bridge()
  bridge.plan(Brief { ..deck_brief, slot_count: 1 }, at_noon("t1"))
  expect problems(bridge, 2, noon) == [:no_slots] and not may_load(bridge)
  bridge.mount(5, "deck", at_noon("unused"))
  expect problems(bridge, 5, noon) == [:silent, :not_zeroed, :no_route]
}

type Health = well | low_battery | lossy | passes_nothing
type Ring = List<Health> where 1 <= it.size <= 12
type OnRing = Address where it <= 12

fn Health.report(self, id: SensorId, hears: [Address]) -> CheckIn {
  report = healthy(id, hears)
  match self {
    :well => report
    :low_battery => CheckIn { ..report, battery_percent: 5 }
    :lossy => CheckIn { ..report, messages_missed: 99 }
    :passes_nothing => CheckIn { ..report, messages_missed: 100 }
  }
}

// Plans a bridge whose sensors stand in a ring with the gateway, so that each has two ways to it.
fn planned_ring(ring: [Health], shortcuts: [(OnRing, OnRing)]) -> Bridge {
  radios = ring.size + 1
  var hears = List.filled(radios, List<Address>()), bridge = Bridge()
  for radio in 0..radios {
    hears[radio] = [(radio + 1) % radios, (radio + ring.size) % radios]
  }

  for (a, b) in shortcuts {
    hears[a % radios].push_unique(b % radios)
    hears[b % radios].push_unique(a % radios)
  }

  for id in 1..radios { bridge.mount(id, "deck", at_noon("unused")) }
  reports = List.filled_by(ring.size, i => ring[i].report(i + 1, hears[i + 1]))
  bridge.check_in(hears[gateway], reports, at_noon("unused"))
  bridge.plan(deck_brief, at_noon("t1"))
  bridge
}

test "a new timetable gives a working route to each sensor that could have one" (
  ring: Ring,
  shortcuts: [(OnRing, OnRing); 2],
) {
  bridge = planned_ring(ring, shortcuts)

  // If the gateway's neighbors have one, and so do those of each working relay, then all do.
  for relay in 0..=ring.size {
    if relay != gateway
        and (ring[relay - 1] is :passes_nothing
          or problems(bridge, relay, noon).has(:route_broken)) {
      continue
    }

    for id in 1..=ring.size {
      if not bridge.survey.has_link(id, relay) { continue }
      expect not problems(bridge, id, noon).any(problem => problem is :no_route | :route_broken)
    }
  }
}

test "a relay that missed every message is still used if it's the only way" {
  bridge = planned_ring([:passes_nothing, :well, :passes_nothing], [])
  expect bridge.timetable?.routes.get(2) == [2, 1, 0]
}

test "the longest way around, all by weak relays, is better than a broken route" {
  bridge = planned_ring([Health.passes_nothing] + List.filled(254, Health.lossy), [])
  expect not problems(bridge, 2, noon).has(:route_broken)
}
