// One team's bridge and its sensors.
import server/store
import ./radio { Address, gateway, Survey }
import ./sensor { Beam, CheckIn, Contact, Sensor, SensorId }

pub type Bridge {
  pub readonly sensors: Map<SensorId, Sensor> = Map(),
  pub readonly survey: Survey = Survey(),
}

pub Bridge is store.Row
pub Bridge is Equal

pub fn Bridge.new() -> Bridge { Bridge {} }

// Adds a sensor, or moves it to another beam.
pub fn Bridge.mount(edit self, id: SensorId, beam: Beam) {
  if @sensors.get(id)?.beam != beam { @sensors[id] = Sensor { beam } }
}

// Reports from sensors that aren't mounted are left out.
pub fn Bridge.check_in(edit self, gateway_hears: [Address], reports: [CheckIn], now: Moment) {
  @survey.record(gateway, gateway_hears)
  for report in reports {
    edit sensor = @sensors.get(report.id) else continue
    sensor.latest = Contact { at: now, report }
    @survey.record(report.id, report.hears)
  }
}
