fn hop(sender: Address, receiver: Address) -> Transmission { Transmission { sender, receiver } }

test "a link needs the latest report of both its ends" {
  var survey = Survey()
  survey.record(1, [2])
  expect not survey.has_link(1, 2) and not survey.has_link(2, 1)
  survey.record(2, [1])
  expect survey.has_link(1, 2) and survey.has_link(2, 1)
  survey.record(1, [])
  expect not survey.has_link(1, 2)
}

test "transmissions that share a radio interfere" {
  expect Survey().interfere(hop(1, 2), each(hop(1, 2), hop(1, 3), hop(3, 1), hop(2, 3), hop(3, 2)))
}

test "a sender interferes with a receiver in its range, even after the signal fades" {
  var survey = Survey()
  expect not survey.interfere(hop(1, 2), hop(3, 4))
  if each(true, false) { survey.record(2, [3]) } else { survey.record(3, [2]) }
  survey.record(2, [])
  survey.record(3, [])
  expect survey.interfere(hop(1, 2), hop(3, 4)) and survey.interfere(hop(3, 4), hop(1, 2))
}

test "two senders may be in range if their receivers hear only their own" {
  var survey = Survey()
  survey.record(1, [2, 3])
  survey.record(3, [1, 4])
  expect not survey.interfere(hop(1, 2), hop(3, 4))
}

test "forgetting a radio leaves the others as they were" {
  var survey = Survey()
  survey.record(1, [3, 2, 3])
  survey.record(2, [1])
  survey.forget(2)
  expect survey.hears(1, 3) and not survey.hears(1, 2) and not survey.hears(2, 1)
  expect survey.in_range(1, 3) and not survey.in_range(1, 2)
}
