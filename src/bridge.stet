// One team's bridge and its sensors.
import server/store
import ./sensor { Beam, Sensor, SensorId }

pub type Bridge { pub readonly sensors: Map<SensorId, Sensor> = Map() }
pub Bridge is store.Row
pub Bridge is Equal

pub fn Bridge.new() -> Bridge { Bridge {} }

// Adds a sensor, or moves it to another beam.
pub fn Bridge.mount(edit self, id: SensorId, beam: Beam) { @sensors[id] = Sensor { beam } }
