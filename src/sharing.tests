import ./samples { chain }

// A beam whose sensors speak straight to the gateway.
fn direct(sensors: [Address]) -> Rotation { sensors.map(sensor => [sensor, 0]) }

// Each beam is named after its first sensor.
fn by_beam(rotations: List<Rotation>) -> Map<Beam, Rotation> {
  Map.of(rotations, rotation => (Beam("{rotation[0][0]}"), rotation))
}

// Tests never work out a proof-only value, so any will do.
fn fill(
  slot_count: Size,
  critical: List<Rotation>,
  others: List<Rotation>,
  survey: Survey,
) -> Frame {
  fill_frame(
    slot_count,
    by_beam(critical),
    by_beam(others),
    survey,
    proof_only(Layout { routes: Map(), sensors: Map() }),
  )
}

fn readings(frame: Frame, sensors: [Address]) -> List<Int> {
  sensors.map(sensor => Int(frame.readings(sensor)))
}

test "a critical beam gets four readings for each one of another beam" {
  frame = fill(100, [direct([1]), direct([2])], [direct([3]), direct([4])], Survey())
  expect readings(frame, [1, 2, 3, 4]) == [40, 40, 10, 10]
}

test "a beam's sensors share its readings, unless it's critical" {
  frame = fill(30, [direct([1, 2])], [direct([3, 4, 5])], Survey())
  expect readings(frame, [1, 2, 3, 4, 5]) == [14, 13, 1, 1, 1]
}

test "when slots are scarce, each critical beam is read before any is read twice" {
  frame = fill(3, [direct([1, 2]), direct([3]), direct([4])], [direct([5])], Survey())
  expect readings(frame, [1, 2, 3, 4, 5]) == [1, 0, 1, 1, 0]
}

test "a nearby beam doesn't overtake a distant critical one" {
  frame = fill(12, [[[4, 3, 2, 1, 0]], direct([5])], [direct([6])], chain(4))
  expect readings(frame, [4, 5, 6]) == [3, 9, 0]
}

test "the other beams stop when one critical sensor is out of room, though its beam isn't" {
  frame = fill(12, [[[4, 3, 2, 1, 0], [5, 0]]], [direct([6])], chain(4))
  expect readings(frame, [4, 5, 6]) == [3, 9, 0]
}

test "a critical sensor that has no room still uses its beam's turn" {
  frame = fill(3, [[[4, 3, 2, 1, 0], [5, 0]], direct([6])], [], chain(4))
  expect readings(frame, [4, 5, 6]) == [0, 1, 2]
}

test "nothing is read if no critical beam can be" {
  expect readings(fill(10, [], [direct([1])], Survey()), [1]) == [0]
}
