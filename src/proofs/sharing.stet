// How a beam's readings follow from those of its sensors.
part of sharing

proof fn one_more_reading(
  earlier: Frame,
  frame: Frame,
  source: SensorId,
  sensors: Map<SensorId, Sensor>,
) {
  require every id: Address {
    frame.readings(id) == earlier.readings(id) + (if id == source { 1 } else { 0 })
  }

  claim every beam: Beam {
    beam_readings(frame, beam, sensors)
      == beam_readings(earlier, beam, sensors) + (if is_on(source, beam, sensors) { 1 } else { 0 })
  } by {
    sum_differs_at(
      range_list(1, 256),
      source - 1,
      id => readings_on(frame, id, beam, sensors),
      id => readings_on(earlier, id, beam, sensors),
    )
  }
}

// No sensor loses a reading, and no route gains room.
spec fn only_fills(earlier: Frame, frame: Frame, survey: Survey) -> Bool {
  (every id: Address { frame.readings(id) >= earlier.readings(id) }) and every route: Route {
    if earlier.is_full_for(route, survey) { frame.is_full_for(route, survey) }
  }
}

// A route leaves its rotation only when the frame has no room for it.
spec fn drops_only_full(earlier: [Route], rotation: [Route], frame: Frame, survey: Survey) -> Bool {
  every route in earlier { rotation.has(route) or frame.is_full_for(route, survey) }
}
