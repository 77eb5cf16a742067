// How things stood when a stage was loaded.
import json { Json }
import ./bridge { Bridge }
import ./readiness { Problem }
import ./sensor { Beam, SensorId }

pub data SensorRecord {
  id: SensorId,
  beam: Beam,
  sampling_hz: F64,
  zeroed_under_kg: Int?,
  problems: List<Problem>,
}

pub SensorRecord is Json { writes_null = true }

// `total_kg` includes the stage's own weight.
pub data Record is Json {
  loaded_at: Moment,
  total_kg: Int,
  timetable: Text,
  sensors: List<SensorRecord>,
}

pub fn Record.new(bridge: Bridge, total_kg: Int, now: Moment) -> Record {
  claim result.loaded_at == now and result.total_kg == total_kg
  claim bridge.timetable?.id == result.timetable
  claim every id, _ in bridge.sensors { result.sensors.any(noted => noted.id == id) }
  claim every i in 1..result.sensors.size { result.sensors[i - 1].id < result.sensors[i].id }
  claim every noted in result.sensors {
    bridge.sensors.get(noted.id) is some(sensor)
      and noted.beam == sensor.beam
      and noted.zeroed_under_kg == sensor.zeroed_under_kg
  }

  current = bridge.timetable else panic("a stage is loaded only with a timetable")
  sensors = bridge.sensors.keys().sorted().map(id => SensorRecord {
    id,
    beam: bridge.sensors[id].beam,
    sampling_hz: current.sampling_hz(id),
    zeroed_under_kg: bridge.sensors[id].zeroed_under_kg,
    problems: readiness.problems(bridge, id, now),
  })

  Record { loaded_at: now, total_kg, timetable: current.id, sensors }
}
