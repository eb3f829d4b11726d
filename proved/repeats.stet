// How repeats are counted, and what they do to a verdict.
part of proved

// Each reading within range adds to the streak or starts another, whatever else becomes of it.
pub fn a_streak_counts_equal_readings(
  tracker: Tracker,
  readings: [F64?],
  temperatures: [F64?],
  sensor: Size,
) -> ProofOnly<Bool> {
  require readings.size == tracker.sensor_count(), sensor < readings.size
  require temperatures.size == readings.size

  claim succeeds and result

  var next = tracker
  next.step_with_temperatures(readings, temperatures)
  spec f = tracker.filter(sensor)
  proof_only(
    if f.streak is some(before) and readings[sensor] is some(x) and x.abs() <= f.range {
      next.filter(sensor).streak is some(after)
        and identical(after.reading, x)
        and after.length == (if x == before.reading { before.length + 1 } else { 1 })
        and after.max_repeats == before.max_repeats
    } else {
      identical(next.filter(sensor).streak, f.streak)
    }
  )
}

// Whatever a sensor with a limit has read before, it can't vouch for its wall once it has stuck.
pub fn no_wall_is_steady_while_its_sensor_is_stuck(
  tracker: Tracker,
  batch: Rows,
  stuck_at: F64,
  limits: Alarm,
  sensor: Size,
) -> Bool {
  require sensor < tracker.sensor_count(), batch.values.size % tracker.sensor_count() == 0

  spec readings = batch.readings_of(sensor, tracker.sensor_count())
  proved require every reading in readings { reading is none or reading == stuck_at }
  proved require tracker.filter(sensor).streak is some(streak)
    and readings.count(reading => reading is not none) - 1 > streak.max_repeats

  claim succeeds and result

  spec degrees = batch.temperatures_of(sensor, tracker.sensor_count())
  proof columns_are_plain(batch, sensor, tracker.sensor_count())
  proof a_stuck_reading_is_rejected(
    tracker.filter(sensor),
    readings,
    degrees,
    stuck_at,
    tracker.steps,
  )
  var next = tracker
  feed(edit next, batch)
  next.verdict(sensor, limits) is not :steady
}
