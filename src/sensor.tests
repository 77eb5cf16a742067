import ./samples { healthy, noon }

fn reporting(report: CheckIn) -> Sensor {
  Sensor { beam: "deck", latest: Contact { at: noon, report } }
}

test "a sensor responds for 30 seconds after it checks in" {
  sensor = reporting(healthy(1, []))
  expect sensor.is_responding(noon) and sensor.is_responding(noon + 29_999ms)
  expect not sensor.is_responding(noon + 30s)
  expect not Sensor { beam: "deck" }.is_responding(noon)
}

test "setting the clock back doesn't keep a sensor responding" {
  expect not reporting(healthy(1, [])).is_responding(noon - 1h)
}
