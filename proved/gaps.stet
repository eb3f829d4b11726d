// What a missing reading does, and what its junk doesn't.
part of proved

pub fn a_gap_carries_the_prediction(
  tracker: Tracker,
  readings: [F64?],
  temperatures: [F64?],
  sensor: Size,
) -> ProofOnly<Bool> {
  require readings.size == tracker.sensor_count(), sensor < readings.size
  require temperatures.size == readings.size, readings[sensor] is none

  claim succeeds and result

  var next = tracker
  next.step_with_temperatures(readings, temperatures)
  spec before = tracker.filter(sensor)
  spec after = next.filter(sensor)
  proof a_gap_shrinks_no_variance(before, temperatures[sensor], tracker.steps)
  proof_only(
    identical(after.tilt, before.tilt + before.rate)
      and identical(after.rate, before.rate)
      and identical(next.sway(sensor), tracker.sway(sensor))
      and not (after.tilt_variance < before.tilt_variance
        or after.rate_variance < before.rate_variance)
      and after.last_heard == before.last_heard
      and after.rejected == before.rejected
      and after.status == before.status
      and identical(after.streak, before.streak)
  )
}

// The junk can be in gaps, or in temperatures that are missing or can't be used.
pub fn junk_has_no_effect(
  tracker: Tracker,
  clean: Rows,
  dirty: Rows,
  sensor: Size,
) -> ProofOnly<Bool> {
  require sensor < tracker.sensor_count(), clean.values.size % tracker.sensor_count() == 0
  require dirty.values.size == clean.values.size
  proved require every i in 0..clean.values.size {
    identical(clean.reading(i), dirty.reading(i))
      and identical(usable(clean.temperature(i)), usable(dirty.temperature(i)))
  }

  claim succeeds and result

  var a = tracker, b = tracker
  feed(edit a, clean)
  feed(edit b, dirty)

  spec width = tracker.sensor_count()
  spec readings = plain.column(clean.values, clean.present, sensor, width)
  prove identical(plain.column(dirty.values, dirty.present, sensor, width), readings)
  proof only_usable_temperatures_count(
    tracker.filter(sensor),
    readings,
    plain.column(clean.temperatures, clean.measured, sensor, width),
    plain.column(dirty.temperatures, dirty.measured, sensor, width),
    tracker.steps,
  )
  proof_only(identical(a.filter(sensor), b.filter(sensor)))
}
