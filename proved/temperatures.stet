// What a temperature does, and when it does nothing. `junk_has_no_effect` covers unusable ones.
part of proved

// Whatever the reading is, a usable temperature moves the wall's, and nothing else does.
pub fn a_wall_follows_its_thermometer(
  tracker: Tracker,
  readings: [F64?],
  temperatures: [F64?],
  sensor: Size,
) -> ProofOnly<Bool> {
  require readings.size == tracker.sensor_count(), sensor < readings.size
  require temperatures.size == readings.size

  claim succeeds and result

  var next = tracker
  next.step_with_temperatures(readings, temperatures)
  spec f = tracker.filter(sensor)
  proof_only(
    match (f.sway, next.filter(sensor).sway) {
      (some(before), some(after)) => identical(
        next.wall_temperature(sensor),
        wall_after(before, temperatures[sensor], next.steps),
      )
        and after.last_measured
          == (if usable(temperatures[sensor]) is none { before.last_measured } else { next.steps })
        and identical((after.lag, after.max_age), (before.lag, before.max_age))
      (none, none) => next.wall_temperature(sensor) is none and next.sway(sensor) is none
      else => false
    }
  )
}

// `step` gives no temperatures, and an uncorrected sensor ignores any that it's given.
pub fn a_step_needs_no_temperatures(
  tracker: Tracker,
  readings: [F64?],
  temperatures: [F64?],
  sensor: Size,
) -> ProofOnly<Bool> {
  require readings.size == tracker.sensor_count(), sensor < readings.size
  require temperatures.size == readings.size
  proved require temperatures[sensor] is none or tracker.filter(sensor).sway is none

  claim succeeds and result

  var given = tracker, without = tracker
  given.step_with_temperatures(readings, temperatures)
  without.step(readings)
  proof_only(
    identical(given.filter(sensor), without.filter(sensor)) and given.steps == without.steps
  )
}

// The same for `feed`.
pub fn a_batch_needs_no_temperatures(
  tracker: Tracker,
  batch: Rows,
  sensor: Size,
) -> ProofOnly<Bool> {
  require sensor < tracker.sensor_count(), batch.values.size % tracker.sensor_count() == 0
  proved require tracker.filter(sensor).sway is none or every flag in batch.measured { not flag }

  claim succeeds and result

  var given = tracker, without = tracker
  feed(edit given, batch)
  without.feed(batch.values, batch.present)

  spec f = tracker.filter(sensor)
  spec readings = plain.column(batch.values, batch.present, sensor, tracker.sensor_count())
  spec degrees = plain.column(batch.temperatures, batch.measured, sensor, tracker.sensor_count())
  spec outage = plain.outage(readings.size)
  prove f.sway is none or identical(degrees, outage)
  prove if f.sway is none {
    identical(
      plain.after_all(f, readings, degrees, tracker.steps),
      plain.after_all(f, readings, outage, tracker.steps),
    )
  } by {
    plain.temperatures_are_ignored(f, readings, degrees, outage, tracker.steps)
  }

  proof_only(
    identical(given.filter(sensor), without.filter(sensor)) and given.steps == without.steps
  )
}
