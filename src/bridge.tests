import ./samples { at_noon, deck_brief, healthy, noon, planned_bridge }

fn Bridge.current(self) -> Timetable { @timetable else panic("nothing is planned") }

fn Bridge.speak_together(self, a: Address, b: Address) -> Bool {
  @current().frame.slots.any(slot => slot.count(hop => hop.sender == a or hop.sender == b) == 2)
}

test "a newly heard neighbor replaces the timetable only if it shows a collision" {
  var bridge = planned_bridge()
  expect bridge.speak_together(1, 4)
  bridge.check_in([1, 3], [healthy(2, [1, 4])], at_noon("t2"))
  expect bridge.current().id == "t1"
  bridge.check_in([1, 3], [healthy(3, [0, 1, 4])], at_noon("t3"))
  expect bridge.current().id == "t3" and not bridge.speak_together(1, 4)
}

test "a relay that's moved or removed leaves the timetable" {
  var bridge = planned_bridge()
  bridge.mount(1, "leg", at_noon("t2"))
  bridge.mount(5, "leg", at_noon("t2"))
  expect bridge.current().id == "t1"
  if each(true, false) {
    bridge.mount(1, "arch", at_noon("t3"))
  } else {
    bridge.unmount(1, at_noon("t3"))
  }

  expect bridge.current().id == "t3" and bridge.current().routes.keys() == [3, 4]
}

test "silent sensors aren't planned for" {
  var bridge = planned_bridge()
  later = Stamp { now: noon + 1m, new_id: "t2" }
  bridge.check_in([1, 3], [healthy(1, [0, 2]), healthy(2, [1]), healthy(4, [3])], later)
  bridge.plan(deck_brief, later)
  expect bridge.current().routes.keys() == [1, 2]
}

test "zeroing marks one sensor, and the mark outlasts other changes to the bridge" {
  var bridge = planned_bridge()
  expect bridge.zero(2, none, noon) and not bridge.zero(3, none, noon + 1m)
  bridge.check_in([1, 3], [healthy(2, [1]), healthy(3, [0, 1, 4])], at_noon("t2"))
  bridge.mount(1, "arch", at_noon("t3"))
  bridge.unmount(4, at_noon("t4"))
  bridge.plan(deck_brief, at_noon("t5"))
  expect bridge.sensors.keys().filter(id => bridge.sensors[id].is_zeroed) == [2]
}

test "the gateway is silent before its first batch, and 30 seconds after its latest" {
  var bridge = Bridge()
  expect bridge.is_gateway_silent(noon)
  bridge.check_in([], [], at_noon("unused"))
  expect not bridge.is_gateway_silent(noon + 29_999ms) and bridge.is_gateway_silent(noon + 30s)
}

test "a bridge that was saved with no batch's date goes by its sensors' check-ins" {
  bridge = Bridge { ..planned_bridge(), last_batch_at: none }
  expect not bridge.is_gateway_silent(noon + 29_999ms) and bridge.is_gateway_silent(noon + 30s)
}
