// No state is lost in a save, and no input causes a panic.
part of proved

// A save is only refused if some number was a NaN or vast, and it's tested that none becomes so.
pub fn a_restored_tracker_is_the_same(tracker: Tracker) -> ProofOnly<Bool> {
  claim result

  sensors = tracker.sensor_count()
  restored = Tracker.restore(tracker.save()) catch _ {
    return proof_only(any i in 0..sensors { not tracker.filter(i).is_bounded() })
  }

  proof_only(
    restored.sensor_count() == sensors
      and restored.steps == tracker.steps
      and restored.interval == tracker.interval
      and every i in 0..sensors { identical(restored.filter(i), tracker.filter(i)) }
  )
}

// The other claims only speak of calls that return. A count of steps stops at 2^56.
pub fn no_readings_cause_a_panic(
  edit tracker: Tracker,
  readings: [F64?],
  values: [F64],
  present: [Bool],
  width: Int?,
  gaps: Size,
) {
  require tracker.steps + 1 + values.size + gaps <= Size.largest()

  claim never panics

  tracker.step(readings) catch _ {}
  tracker.feed(values, present, width) catch _ {}
  tracker.skip(gaps)
}

pub fn no_temperatures_cause_a_panic(
  edit tracker: Tracker,
  readings: [F64?],
  degrees: [F64?],
  values: [F64],
  present: [Bool],
  temperatures: [F64],
  measured: [Bool],
  width: Int?,
) {
  require tracker.steps + 1 + values.size <= Size.largest()

  claim never panics

  tracker.step_with_temperatures(readings, degrees) catch _ {}
  tracker.feed_with_temperatures(values, present, temperatures, measured, width) catch _ {}
}
