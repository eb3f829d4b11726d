// What a remount keeps, and what a replacement doesn't.
part of proved

// So saying it again does nothing more, and saying it of a sensor with no estimate does nothing.
pub fn a_remount_only_starts_a_wait(
  tracker: Tracker,
  limits: Alarm,
  sensor: Size,
) -> ProofOnly<Bool> {
  require sensor < tracker.sensor_count()

  claim result

  var next = tracker
  next.remount(sensor)
  spec f = tracker.filter(sensor)
  spec waiting = Filter { ..f, status: Status { ..f.status, awaits_zero: true } }
  proof_only(
    identical(next.filter(sensor), if tracker.estimate(sensor) is none { f } else { waiting })
      and next.verdict(sensor, limits) == tracker.verdict(sensor, limits)
  )
}

// The rules for gaps and unreal readings show that the wait lasts until this.
pub fn a_new_zero_restarts_only_the_tilt(
  tracker: Tracker,
  readings: [F64?],
  gaps: [F64?],
  temperatures: [F64?],
  limits: Alarm,
  sensor: Size,
) -> ProofOnly<Bool> {
  require readings.size == tracker.sensor_count(), gaps.size == readings.size, sensor < gaps.size
  require temperatures.size == readings.size, gaps[sensor] is none, tracker.steps < Size.largest()
  proved require tracker.filter(sensor).status.awaits_zero
  proved require readings[sensor] is some(x)
    and is_real(x, temperatures[sensor], tracker.filter(sensor), tracker.steps + 1)

  claim succeeds and result

  var given = tracker, missed = tracker
  given.step_with_temperatures(readings, temperatures)
  missed.step_with_temperatures(gaps, temperatures)
  spec after = given.filter(sensor)
  spec gap = gap_beside(given.filter(sensor), missed.filter(sensor))
  spec was_marked = tracker.verdict(sensor) is :jumped
  proof_only(
    identical(after, restarted(gap, readings[sensor] else 0.0, given.steps, was_marked))
      // However wild it is, it can't make a wall seem to lean or to stand still.
      and identical(drift_of(after), drift_of(gap))
      // It leaves no alarm of its own, and hides no earlier jump.
      and given.verdict(sensor, limits)
        == (if was_marked { :jumped } else { limits.verdict(given.estimate(sensor)) })
  )
}

// Nothing that the old sensor read, or that was learned from it, can mislead the new one. It goes
// on just like one that's added at the same time, and is given the same readings.
pub fn a_replaced_sensor_has_no_past(
  tracker: Tracker,
  sensor: Size,
  settings: Settings,
  batch: Rows,
) -> ProofOnly<Bool> {
  require sensor < tracker.sensor_count(), batch.values.size % (tracker.sensor_count() + 1) == 0

  spec last = tracker.sensor_count()
  spec readings = batch.readings_of(sensor, last + 1)
  spec degrees = batch.temperatures_of(sensor, last + 1)
  proved require identical(batch.readings_of(last, last + 1), readings)
  proved require identical(batch.temperatures_of(last, last + 1), degrees)

  claim succeeds and result

  proof columns_are_plain(batch, sensor, last + 1)
  proof columns_are_plain(batch, last, last + 1)
  var next = tracker
  next.replace(sensor, settings)
  added = next.add_sensor(settings)
  proof a_mark_alters_nothing_else(
    next.filter(sensor),
    next.filter(added),
    readings,
    degrees,
    next.steps,
  )
  feed(edit next, batch)
  proof_only(identical(unmarked(next.filter(sensor)), unmarked(next.filter(added))))
}
