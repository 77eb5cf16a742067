import ./radio { Address }
import ./samples { chain }

// A beam whose sensors speak straight to the gateway.
fn direct(sensors: [Address]) -> Rotation { sensors.map(sensor => [sensor, 0]) }

fn readings(frame: Frame, sensors: [Address]) -> List<Int> {
  sensors.map(sensor => Int(frame.readings(sensor)))
}

test "a critical beam gets four readings for each one of another beam" {
  frame = fill_frame(100, [direct([1]), direct([2])], [direct([3]), direct([4])], Survey())
  expect readings(frame, [1, 2, 3, 4]) == [40, 40, 10, 10]
}

test "a beam's sensors share its readings" {
  frame = fill_frame(30, [direct([1, 2])], [direct([3, 4, 5])], Survey())
  expect readings(frame, [1, 2, 3, 4, 5]) == [12, 12, 2, 2, 2]
}

test "when slots are scarce, each critical beam is read before any is read twice" {
  frame = fill_frame(3, [direct([1, 2]), direct([3]), direct([4])], [direct([5])], Survey())
  expect readings(frame, [1, 2, 3, 4, 5]) == [1, 0, 1, 1, 0]
}

test "a nearby beam doesn't overtake a distant critical one" {
  frame = fill_frame(12, [[[4, 3, 2, 1, 0]], direct([5])], [direct([6])], chain(4))
  expect readings(frame, [4, 5, 6]) == [3, 9, 0]
}

test "nothing is read if no critical beam can be" {
  expect readings(fill_frame(10, [], [direct([1])], Survey()), [1]) == [0]
}
