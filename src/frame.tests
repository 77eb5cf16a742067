import ./samples { chain }

fn turns(frame: Frame) -> List<Text> {
  frame.slots.map(slot => slot.map(hop => "{hop.sender}>{hop.receiver}").join(" "))
}

test "a reading's hops are booked in order, and distant hops share a slot" {
  var frame = Frame(5)
  expect frame.add_reading([4, 3, 2, 1, 0], chain(4))
  expect frame.add_reading([1, 0], chain(4)) and frame.add_reading([1, 0], chain(4))
  expect turns(frame) == ["4>3 1>0", "3>2", "2>1", "1>0", "1>0"]
  expect frame.readings(1) == 2 and frame.readings(2) == 0 and frame.readings(4) == 1
}

test "a reading that can't reach the gateway books nothing" {
  var frame = Frame(3)
  expect frame.add_reading([2, 1, 0], chain(2))
  expect not frame.add_reading([2, 1, 0], chain(2))
  expect turns(frame) == ["2>1", "1>0", ""] and frame.readings(2) == 1
}
