// When a sensor can't vouch for its wall.
part of proved

// A sensor whose reading was thrown away, for whatever reason, can't vouch for its wall until it
// gives another.
pub fn no_wall_is_steady_after_a_rejected_reading(
  take tracker: Tracker,
  readings: [F64?],
  temperatures: [F64?],
  gaps: Size,
  limits: Alarm,
  sensor: Size,
) -> Bool {
  require readings.size == tracker.sensor_count(), sensor < readings.size
  require temperatures.size == readings.size

  claim succeeds and result

  before = tracker.rejected_count(sensor)
  tracker.step_with_temperatures(readings, temperatures)
  if tracker.rejected_count(sensor) == before { return true }

  proof an_outage_is_unheard(tracker.filter(sensor), gaps, tracker.steps)
  tracker.skip(gaps)
  tracker.verdict(sensor, limits) is not :steady
}

// However sure of its wall a sensor was, it can't vouch for it once the logger's been off too long.
pub fn no_wall_is_steady_after_a_long_outage(
  take tracker: Tracker,
  steps: Size,
  limits: Alarm,
  sensor: Size,
) -> Bool {
  require sensor < tracker.sensor_count(), tracker.interval * steps > limits.max_silence

  claim result

  proof an_outage_is_unheard(tracker.filter(sensor), steps, tracker.steps)
  tracker.skip(steps)
  tracker.verdict(sensor, limits) is not :steady
}
