import ./samples { healthy, noon }

fn reporting(report: CheckIn) -> Sensor {
  Sensor { beam: "deck", latest: Contact { at: noon, report } }
}

test "a sensor responds for 30 seconds after it checks in" {
  sensor = reporting(healthy(1, []))
  expect sensor.is_responding(noon) and sensor.is_responding(noon + 29_999ms)
  expect not sensor.is_responding(noon + 30s)
  expect not Sensor { beam: "deck" }.is_responding(noon)
}

test "setting the clock back doesn't keep a sensor responding" {
  expect not reporting(healthy(1, [])).is_responding(noon - 1h)
}

test "a sensor is weak under 20% of battery, or over 20% of messages missed" {
  expect not reporting(CheckIn { ..healthy(1, []), battery_percent: 20, messages_missed: 20 })
    .is_weak()
  expect not reporting(CheckIn { ..healthy(1, []), messages_sent: 0 }).is_weak()
  expect reporting(CheckIn { ..healthy(1, []), battery_percent: 19 }).is_weak()
  expect reporting(CheckIn { ..healthy(1, []), messages_missed: 21 }).is_weak()
}
