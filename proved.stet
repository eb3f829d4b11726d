// The rules that compare calls, proved of the real Tracker. Nothing runs this.
// They're stated without the plain version, so a slip in that can't hide a breach of one.
import ./model { Filter }
import ./status { Status }
import ./tests/plain
import ./tilt { Alarm, Tracker }

pub fn a_gap_carries_the_prediction(
  tracker: Tracker,
  readings: [F64?],
  sensor: Size,
) -> ProofOnly<Bool> {
  require readings.size == tracker.sensor_count(), sensor < readings.size
  require readings[sensor] is none

  claim succeeds and result

  var next = tracker
  next.step(readings)
  spec before = tracker.filter(sensor)
  spec after = next.filter(sensor)
  proof a_gap_never_narrows_a_band(before, tracker.steps)
  proof_only(
    identical(after.tilt, before.tilt + before.rate)
      and identical(after.rate, before.rate)
      and not (after.tilt_variance < before.tilt_variance
        or after.rate_variance < before.rate_variance)
      and after.last_heard == before.last_heard
      and after.rejected == before.rejected
      and after.status == before.status
  )
}

proof fn a_gap_never_narrows_a_band(f: Filter, steps: Size) {
  require f.is_sound(steps)

  spec after = plain.stepped(f, none, steps + 1)

  claim not (after.tilt_variance < f.tilt_variance or after.rate_variance < f.rate_variance)

  spec covariance = f.covariance + f.rate_variance
  never_less(f.tilt_variance, f.tilt_variance + f.covariance + covariance, f.tilt_wander_variance)
  never_less(f.rate_variance, f.rate_variance, f.rate_wander_variance)
}

proof fn never_less(floor: F64, x: F64, more: F64) {
  require not (x < floor), not (more < 0.0)

  claim not (x + more < floor)
}

// A tracker that ignored every reading would keep most of the other rules here.
pub fn a_near_reading_is_used(tracker: Tracker, readings: [F64?], sensor: Size) -> ProofOnly<Bool> {
  require readings.size == tracker.sensor_count(), sensor < readings.size
  proved require readings[sensor] is some(x)
    and x.abs() <= tracker.filter(sensor).range
    and not is_far(x, tracker.filter(sensor))

  claim succeeds and result

  var next = tracker
  next.step(readings)
  proof_only(
    next.estimate(sensor) is some(found)
      and found.silence == 0s
      and next.rejected_count(sensor) == tracker.rejected_count(sensor)
      and next.filter(sensor).status
        == Status { has_jumped: tracker.filter(sensor).status.has_jumped }
  )
}

// Whether a reading is too far from the prediction for the filter's next step.
spec fn is_far(reading: F64, f: Filter) -> Bool {
  variance =
    f.tilt_variance + f.covariance + (f.covariance + f.rate_variance) + f.tilt_wander_variance
  limit = f.jump_sigmas * (variance + f.noise_variance).sqrt()
  f.last_heard > 0 and (reading - (f.tilt + f.rate)).abs() > limit
}

pub fn an_unreal_reading_is_a_counted_gap(
  tracker: Tracker,
  readings: [F64?],
  gaps: [F64?],
  sensor: Size,
) -> ProofOnly<Bool> {
  require readings.size == tracker.sensor_count(), gaps.size == readings.size, sensor < gaps.size
  require gaps[sensor] is none
  proved require readings[sensor] is some(x)
    and (x.is_nan() or x.abs() > tracker.filter(sensor).range)

  claim succeeds and result

  var given = tracker, missed = tracker
  given.step(readings)
  missed.step(gaps)
  spec gap = missed.filter(sensor)
  spec status = Status { ..gap.status, is_latest_rejected: true }
  proof_only(
    identical(given.filter(sensor), Filter { ..gap, rejected: gap.rejected + 1, status })
      and given.rejected_count(sensor) == tracker.rejected_count(sensor) + 1
  )
}

pub fn a_far_reading_is_a_counted_gap_or_a_jump(
  tracker: Tracker,
  readings: [F64?],
  gaps: [F64?],
  sensor: Size,
) -> ProofOnly<Bool> {
  require readings.size == tracker.sensor_count(), gaps.size == readings.size, sensor < gaps.size
  require gaps[sensor] is none
  proved require readings[sensor] is some(x)
    and x.abs() <= tracker.filter(sensor).range
    and is_far(x, tracker.filter(sensor))

  claim succeeds and result

  var given = tracker, missed = tracker
  given.step(readings)
  missed.step(gaps)
  spec gap = missed.filter(sensor)
  spec if_rejected = Filter {
    ..gap,
    rejected: gap.rejected + 1,
    status: Status {
      ..gap.status,
      is_latest_rejected: true,
      far_run: min(gap.status.far_run + 1, 2),
    },
  }

  spec if_jump = Filter {
    ..gap,
    tilt: readings[sensor] else 0.0,
    tilt_variance: gap.noise_variance,
    covariance: 0.0,
    determinant: gap.noise_variance * gap.rate_variance,
    last_heard: given.steps,
    status: Status { has_jumped: true },
  }

  proof_only(
    identical(given.filter(sensor), if gap.status.far_run < 2 { if_rejected } else { if_jump })
  )
}

pub fn junk_has_no_effect(
  tracker: Tracker,
  clean: [F64],
  dirty: [F64],
  present: [Bool],
  sensor: Size,
) -> ProofOnly<Bool> {
  require sensor < tracker.sensor_count(), present.size % tracker.sensor_count() == 0
  require clean.size == present.size, dirty.size == present.size
  proved require every i in 0..present.size {
    if present[i] { identical(clean[i], dirty[i]) }
  }

  claim succeeds and result

  var a = tracker, b = tracker
  a.feed(clean, present)
  b.feed(dirty, present)
  proof_only(identical(a.filter(sensor), b.filter(sensor)))
}

// The other sensors may differ in their number, settings, history and readings.
pub fn other_sensors_have_no_effect(
  take a: Tracker,
  i: Size,
  a_values: [F64],
  a_present: [Bool],
  take b: Tracker,
  j: Size,
  b_values: [F64],
  b_present: [Bool],
  rows: Size,
) -> ProofOnly<Bool> {
  require i < a.sensor_count(), j < b.sensor_count(), a.steps == b.steps
  require a_values.size == rows * a.sensor_count(), a_present.size == a_values.size
  require b_values.size == rows * b.sensor_count(), b_present.size == b_values.size
  proved require identical(a.filter(i), b.filter(j))
  proved require every row in 0..rows {
    identical(a_values[row * a.sensor_count() + i], b_values[row * b.sensor_count() + j])
      and a_present[row * a.sensor_count() + i] == b_present[row * b.sensor_count() + j]
  }

  claim succeeds and result

  prove identical(
    plain.column(a_values, a_present, i, a.sensor_count()),
    plain.column(b_values, b_present, j, b.sensor_count()),
  )
  a.feed(a_values, a_present)
  b.feed(b_values, b_present)
  proof_only(identical(a.filter(i), b.filter(j)))
}

pub fn a_batch_can_be_split(
  tracker: Tracker,
  values: [F64],
  present: [Bool],
  rows: Size,
  sensor: Size,
) -> ProofOnly<Bool> {
  require sensor < tracker.sensor_count(), values.size % tracker.sensor_count() == 0
  require present.size == values.size, rows * tracker.sensor_count() <= values.size

  claim succeeds and result

  width = tracker.sensor_count()
  cut = rows * width
  var whole = tracker, split = tracker
  whole.feed(values, present)
  split.feed(values[..cut], present[..cut])
  split.feed(values[cut..], present[cut..])

  spec all = plain.column(values, present, sensor, width)
  prove identical(plain.column(values[..cut], present[..cut], sensor, width), all[..rows])
  prove identical(plain.column(values[cut..], present[cut..], sensor, width), all[rows..])
  proof readings_can_be_split(
    tracker.filter(sensor),
    all,
    plain.outage(all.size),
    rows,
    tracker.steps,
  )
  proof_only(identical(whole.filter(sensor), split.filter(sensor)) and whole.steps == split.steps)
}

proof fn readings_can_be_split(
  filter: Filter,
  readings: [F64?],
  temperatures: [F64?],
  cut: Int,
  steps: Int,
) {
  require 0 <= cut <= readings.size, 0 <= steps, steps + readings.size <= Size.largest()
  require temperatures.size == readings.size

  spec at_cut = plain.after_all(filter, readings[..cut], temperatures[..cut], steps)

  claim identical(
    plain.after_all(at_cut, readings[cut..], temperatures[cut..], steps + cut),
    plain.after_all(filter, readings, temperatures, steps),
  )

  last = readings.size - 1
  if cut <= last {
    readings_can_be_split(filter, readings[..last], temperatures[..last], cut, steps)
  }
}

pub fn a_step_is_a_batch_of_one_row(
  tracker: Tracker,
  readings: [F64?],
  values: [F64],
  present: [Bool],
  sensor: Size,
) -> ProofOnly<Bool> {
  require readings.size == tracker.sensor_count(), sensor < readings.size
  require values.size == readings.size, present.size == readings.size
  proved require identical(
    readings[sensor],
    if present[sensor] { some(values[sensor]) } else { none },
  )

  claim succeeds and result

  var stepped = tracker, fed = tracker
  stepped.step(readings)
  fed.feed(values, present)
  proof_only(identical(stepped.filter(sensor), fed.filter(sensor)) and stepped.steps == fed.steps)
}

pub fn a_skip_is_a_batch_of_gaps(
  tracker: Tracker,
  values: [F64],
  present: [Bool],
  rows: Size,
  sensor: Size,
) -> ProofOnly<Bool> {
  require sensor < tracker.sensor_count(), values.size == rows * tracker.sensor_count()
  require present.size == values.size
  proved require every flag in present { not flag }

  claim succeeds and result

  var skipped = tracker, fed = tracker
  skipped.skip(rows)
  fed.feed(values, present)
  proof_only(identical(skipped.filter(sensor), fed.filter(sensor)) and skipped.steps == fed.steps)
}

// However sure of its wall a sensor was, it can't vouch for it once the logger's been off too long.
pub fn no_wall_is_steady_after_a_long_outage(
  take tracker: Tracker,
  steps: Size,
  limits: Alarm,
  sensor: Size,
) -> Bool {
  require sensor < tracker.sensor_count(), tracker.interval * steps > limits.max_silence

  claim result

  proof an_outage_is_unheard(tracker.filter(sensor), steps, tracker.steps)
  tracker.skip(steps)
  tracker.verdict(sensor, limits) is not :steady
}

proof fn an_outage_is_unheard(filter: Filter, gaps: Size, steps: Size) {
  claim if steps + gaps <= Size.largest() {
    plain.after_all(filter, plain.outage(gaps), plain.outage(gaps), steps).last_heard
        == filter.last_heard
      and plain.after_all(filter, plain.outage(gaps), plain.outage(gaps), steps).status
        == filter.status
  }

  if gaps > 0 { an_outage_is_unheard(filter, gaps - 1, steps) }
}

// A sensor whose reading was thrown away, for whatever reason, can't vouch for its wall until it
// gives another.
pub fn no_wall_is_steady_after_a_rejected_reading(
  take tracker: Tracker,
  readings: [F64?],
  gaps: Size,
  limits: Alarm,
  sensor: Size,
) -> Bool {
  require readings.size == tracker.sensor_count(), sensor < readings.size

  claim succeeds and result

  before = tracker.rejected_count(sensor)
  tracker.step(readings)
  if tracker.rejected_count(sensor) == before { return true }

  proof an_outage_is_unheard(tracker.filter(sensor), gaps, tracker.steps)
  tracker.skip(gaps)
  tracker.verdict(sensor, limits) is not :steady
}

// So a jump in the middle of a batch, or before a later call, is never missed.
pub fn a_jump_is_reported_whatever_follows(
  take tracker: Tracker,
  values: [F64],
  present: [Bool],
  limits: Alarm,
  sensor: Size,
) -> Bool {
  require sensor < tracker.sensor_count(), tracker.verdict(sensor) is :jumped
  require values.size % tracker.sensor_count() == 0, present.size == values.size

  claim succeeds and result

  spec readings = plain.column(values, present, sensor, tracker.sensor_count())
  proof a_mark_stays(tracker.filter(sensor), readings, plain.outage(readings.size), tracker.steps)
  tracker.feed(values, present)
  tracker.verdict(sensor, limits) is :jumped
}

proof fn a_mark_stays(filter: Filter, readings: [F64?], temperatures: [F64?], steps: Size) {
  require filter.status.has_jumped, temperatures.size == readings.size

  claim if steps + readings.size <= Size.largest() {
    plain.after_all(filter, readings, temperatures, steps).status.has_jumped
  }

  last = readings.size - 1
  if last >= 0 {
    a_mark_stays(filter, readings[..last], temperatures[..last], steps)
  }
}

// A save is only refused if some number was a NaN or vast, and it's tested that none becomes so.
pub fn a_restored_tracker_is_the_same(tracker: Tracker) -> ProofOnly<Bool> {
  claim result

  sensors = tracker.sensor_count()
  restored = Tracker.restore(tracker.save()) catch _ {
    return proof_only(any i in 0..sensors { not tracker.filter(i).is_bounded() })
  }

  proof_only(
    restored.sensor_count() == sensors
      and restored.steps == tracker.steps
      and restored.interval == tracker.interval
      and every i in 0..sensors { identical(restored.filter(i), tracker.filter(i)) }
  )
}

// The other claims only speak of calls that return. A count of steps stops at 2^56.
pub fn no_readings_cause_a_panic(
  edit tracker: Tracker,
  readings: [F64?],
  values: [F64],
  present: [Bool],
  gaps: Size,
) {
  require tracker.steps + 1 + values.size + gaps <= Size.largest()

  claim never panics

  tracker.step(readings) catch _ {}
  tracker.feed(values, present) catch _ {}
  tracker.skip(gaps)
}
