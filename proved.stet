// The rules that compare calls, proved of the real Tracker. Nothing runs this.
// They're stated without the plain version, so a slip in that can't hide a breach of one.
// Most use the calls that take temperatures, and the last few show that the others are the same
// calls with every temperature missing.
import ./model { Filter, Sway }
import ./status { Status }
import ./tests/plain
import ./tilt { Alarm, Settings, Tracker }

pub fn a_gap_carries_the_prediction(
  tracker: Tracker,
  readings: [F64?],
  temperatures: [F64?],
  sensor: Size,
) -> ProofOnly<Bool> {
  require readings.size == tracker.sensor_count(), sensor < readings.size
  require temperatures.size == readings.size, readings[sensor] is none

  claim succeeds and result

  var next = tracker
  next.step_with_temperatures(readings, temperatures)
  spec before = tracker.filter(sensor)
  spec after = next.filter(sensor)
  proof a_gap_shrinks_no_variance(before, temperatures[sensor], tracker.steps)
  proof_only(
    identical(after.tilt, before.tilt + before.rate)
      and identical(after.rate, before.rate)
      and identical(next.sway(sensor), tracker.sway(sensor))
      and not (after.tilt_variance < before.tilt_variance
        or after.rate_variance < before.rate_variance)
      and after.last_heard == before.last_heard
      and after.rejected == before.rejected
      and after.status == before.status
      and identical(after.streak, before.streak)
  )
}

// A corrected sensor's tilt band can still narrow, if a wrong sway would mislead its tilt and its
// rate in opposite directions.
proof fn a_gap_shrinks_no_variance(f: Filter, temperature: F64?, steps: Size) {
  require f.is_sound(steps), steps < Size.largest()

  spec after = plain.stepped(f, none, steps + 1, temperature)

  claim not (after.tilt_variance < f.tilt_variance or after.rate_variance < f.rate_variance)

  spec covariance = f.covariance + f.rate_variance
  never_less(f.tilt_variance, f.tilt_variance + f.covariance + covariance, f.tilt_wander_variance)
  never_less(f.rate_variance, f.rate_variance, f.rate_wander_variance)
}

proof fn never_less(floor: F64, x: F64, more: F64) {
  require not (x < floor), not (more < 0.0)

  claim not (x + more < floor)
}

// Returns the temperature if it's usable.
spec fn usable(temperature: F64?) -> F64? {
  if temperature is some(x) and -60.0 <= x <= 80.0 { temperature } else { none }
}

// Whatever the reading is, a usable temperature moves the wall's, and nothing else does.
pub fn a_wall_follows_its_thermometer(
  tracker: Tracker,
  readings: [F64?],
  temperatures: [F64?],
  sensor: Size,
) -> ProofOnly<Bool> {
  require readings.size == tracker.sensor_count(), sensor < readings.size
  require temperatures.size == readings.size

  claim succeeds and result

  var next = tracker
  next.step_with_temperatures(readings, temperatures)
  spec f = tracker.filter(sensor)
  proof_only(
    match (f.sway, next.filter(sensor).sway) {
      (some(before), some(after)) => identical(
        next.wall_temperature(sensor),
        wall_after(before, temperatures[sensor], next.steps),
      )
        and after.last_measured
          == (if usable(temperatures[sensor]) is none { before.last_measured } else { next.steps })
        and identical((after.lag, after.max_age), (before.lag, before.max_age))
      (none, none) => next.wall_temperature(sensor) is none and next.sway(sensor) is none
      else => false
    }
  )
}

// The wall's temperature in step `now`.
spec fn wall_after(sway: Sway, temperature: F64?, now: Size) -> F64? {
  if sway.last_measured == 0 { return usable(temperature) }
  degrees = usable(temperature) else return sway.wall_temperature
  elapsed = F64(now - sway.last_measured)
  share = elapsed / (elapsed + sway.lag)
  if share == 1.0 {
    degrees
  } else {
    sway.wall_temperature + (degrees - sway.wall_temperature) * share
  }
}

// Each reading within range adds to the streak or starts another, whatever else becomes of it.
pub fn a_streak_counts_equal_readings(
  tracker: Tracker,
  readings: [F64?],
  temperatures: [F64?],
  sensor: Size,
) -> ProofOnly<Bool> {
  require readings.size == tracker.sensor_count(), sensor < readings.size
  require temperatures.size == readings.size

  claim succeeds and result

  var next = tracker
  next.step_with_temperatures(readings, temperatures)
  spec f = tracker.filter(sensor)
  proof_only(
    if f.streak is some(before) and readings[sensor] is some(x) and x.abs() <= f.range {
      next.filter(sensor).streak is some(after)
        and identical(after.reading, x)
        and after.length == (if x == before.reading { before.length + 1 } else { 1 })
        and after.max_repeats == before.max_repeats
    } else {
      identical(next.filter(sensor).streak, f.streak)
    }
  )
}

// Whether a reading in step `now` is within range, isn't a repeat beyond the sensor's limit, and
// has any temperature that it needs.
spec fn is_real(reading: F64, temperature: F64?, f: Filter, now: Int) -> Bool {
  if not (reading.abs() <= f.range) { return false }
  if f.streak is some(s) and reading == s.reading and s.length > s.max_repeats { return false }
  sway = f.sway else return true
  usable(temperature) is not none
    or (sway.last_measured > 0 and now - sway.last_measured <= sway.max_age)
}

// Whether a reading is too far from the prediction for the filter's next step, which is `now`. A
// new zero never is.
spec fn is_far(reading: F64, temperature: F64?, f: Filter, now: Size) -> Bool {
  if f.status.awaits_zero { return false }

  variance =
    f.tilt_variance + f.covariance + (f.covariance + f.rate_variance) + f.tilt_wander_variance
  sway = f.sway else {
    limit = f.jump_sigmas * (variance + f.noise_variance).sqrt()
    return f.last_heard > 0 and (reading - (f.tilt + f.rate)).abs() > limit
  }

  warmth = (wall_after(sway, temperature, now) else sway.wall_temperature) - 10.0
  slope = sway.tilt_slope + sway.rate_slope + warmth
  limit = f.jump_sigmas * (variance + f.noise_variance + slope * slope * sway.variance).sqrt()
  f.last_heard > 0 and (reading - sway.value * warmth - (f.tilt + f.rate)).abs() > limit
}

// A tracker that ignored every reading would keep most of the other rules here.
pub fn a_near_reading_is_used(
  tracker: Tracker,
  readings: [F64?],
  temperatures: [F64?],
  sensor: Size,
) -> ProofOnly<Bool> {
  require readings.size == tracker.sensor_count(), sensor < readings.size
  require temperatures.size == readings.size, tracker.steps < Size.largest()
  proved require readings[sensor] is some(x)
    and is_real(x, temperatures[sensor], tracker.filter(sensor), tracker.steps + 1)
    and not is_far(x, temperatures[sensor], tracker.filter(sensor), tracker.steps + 1)

  claim succeeds and result

  var next = tracker
  next.step_with_temperatures(readings, temperatures)
  proof_only(
    next.estimate(sensor) is some(found)
      and found.silence == 0s
      and next.rejected_count(sensor) == tracker.rejected_count(sensor)
      and next.filter(sensor).status
        == Status { has_jumped: tracker.filter(sensor).status.has_jumped }
  )
}

// The rules that compare a reading with a gap leave its streak to `a_streak_counts_equal_readings`.
spec fn gap_beside(given: Filter, missed: Filter) -> Filter {
  Filter { ..missed, streak: given.streak }
}

pub fn an_unreal_reading_is_a_counted_gap(
  tracker: Tracker,
  readings: [F64?],
  gaps: [F64?],
  temperatures: [F64?],
  sensor: Size,
) -> ProofOnly<Bool> {
  require readings.size == tracker.sensor_count(), gaps.size == readings.size, sensor < gaps.size
  require temperatures.size == readings.size, gaps[sensor] is none
  proved require readings[sensor] is some(x)
    and not is_real(x, temperatures[sensor], tracker.filter(sensor), tracker.steps + 1)

  claim succeeds and result

  var given = tracker, missed = tracker
  given.step_with_temperatures(readings, temperatures)
  missed.step_with_temperatures(gaps, temperatures)
  spec gap = gap_beside(given.filter(sensor), missed.filter(sensor))
  spec status = Status { ..gap.status, is_latest_rejected: true }
  proof an_unreal_reading_is_rejected(
    tracker.filter(sensor),
    readings[sensor],
    temperatures[sensor],
    given.steps,
  )
  proof_only(
    identical(given.filter(sensor), Filter { ..gap, rejected: gap.rejected + 1, status })
      and given.rejected_count(sensor) == tracker.rejected_count(sensor) + 1
  )
}

proof fn an_unreal_reading_is_rejected(f: Filter, reading: F64?, temperature: F64?, now: Size) {
  require f.is_sound(now - 1), reading is some(x) and not is_real(x, temperature, f, now)

  spec given = plain.stepped(f, reading, now, temperature)
  spec gap = gap_beside(given, plain.stepped(f, none, now, temperature))
  spec status = Status { ..gap.status, is_latest_rejected: true }

  claim gap.rejected == f.rejected
  claim identical(given, Filter { ..gap, rejected: gap.rejected + 1, status })
}

pub fn a_far_reading_is_a_counted_gap_or_a_jump(
  tracker: Tracker,
  readings: [F64?],
  gaps: [F64?],
  temperatures: [F64?],
  sensor: Size,
) -> ProofOnly<Bool> {
  require readings.size == tracker.sensor_count(), gaps.size == readings.size, sensor < gaps.size
  require temperatures.size == readings.size, gaps[sensor] is none, tracker.steps < Size.largest()
  proved require readings[sensor] is some(x)
    and is_real(x, temperatures[sensor], tracker.filter(sensor), tracker.steps + 1)
    and is_far(x, temperatures[sensor], tracker.filter(sensor), tracker.steps + 1)

  claim succeeds and result

  var given = tracker, missed = tracker
  given.step_with_temperatures(readings, temperatures)
  missed.step_with_temperatures(gaps, temperatures)
  spec gap = gap_beside(given.filter(sensor), missed.filter(sensor))
  spec if_rejected = Filter {
    ..gap,
    rejected: gap.rejected + 1,
    status: Status {
      ..gap.status,
      is_latest_rejected: true,
      far_run: min(gap.status.far_run + 1, 2),
    },
  }

  spec if_jump = restarted(gap, readings[sensor] else 0.0, given.steps, has_jumped: true)

  proof_only(
    identical(given.filter(sensor), if gap.status.far_run < 2 { if_rejected } else { if_jump })
  )
}

// What a jump or a new zero in step `now` makes of the filter that a gap would have left.
spec fn restarted(gap: Filter, reading: F64, now: Size, has_jumped: Bool) -> Filter {
  Filter {
    ..with_tilt_from(gap, reading),
    tilt_variance: gap.noise_variance,
    covariance: 0.0,
    determinant: gap.noise_variance * gap.rate_variance,
    last_heard: now,
    status: Status { has_jumped },
  }
}

// The tilt is the reading less any sway, and so it's as wrong as that sway is.
spec fn with_tilt_from(f: Filter, reading: F64) -> Filter {
  sway = f.sway else return Filter { ..f, tilt: reading }
  warmth = sway.wall_temperature - 10.0
  Filter { ..f, tilt: reading - sway.value * warmth, sway: Sway { ..sway, tilt_slope: -warmth } }
}

// So saying it again does nothing more, and saying it of a sensor with no estimate does nothing.
pub fn a_remount_only_starts_a_wait(
  tracker: Tracker,
  limits: Alarm,
  sensor: Size,
) -> ProofOnly<Bool> {
  require sensor < tracker.sensor_count()

  claim result

  var next = tracker
  next.remount(sensor)
  spec f = tracker.filter(sensor)
  spec waiting = Filter { ..f, status: Status { ..f.status, awaits_zero: true } }
  proof_only(
    identical(next.filter(sensor), if tracker.estimate(sensor) is none { f } else { waiting })
      and next.verdict(sensor, limits) == tracker.verdict(sensor, limits)
  )
}

// The rules for gaps and unreal readings show that the wait lasts until this.
pub fn a_new_zero_restarts_only_the_tilt(
  tracker: Tracker,
  readings: [F64?],
  gaps: [F64?],
  temperatures: [F64?],
  limits: Alarm,
  sensor: Size,
) -> ProofOnly<Bool> {
  require readings.size == tracker.sensor_count(), gaps.size == readings.size, sensor < gaps.size
  require temperatures.size == readings.size, gaps[sensor] is none, tracker.steps < Size.largest()
  proved require tracker.filter(sensor).status.awaits_zero
  proved require readings[sensor] is some(x)
    and is_real(x, temperatures[sensor], tracker.filter(sensor), tracker.steps + 1)

  claim succeeds and result

  var given = tracker, missed = tracker
  given.step_with_temperatures(readings, temperatures)
  missed.step_with_temperatures(gaps, temperatures)
  spec after = given.filter(sensor)
  spec gap = gap_beside(given.filter(sensor), missed.filter(sensor))
  spec was_marked = tracker.verdict(sensor) is :jumped
  proof_only(
    identical(after, restarted(gap, readings[sensor] else 0.0, given.steps, was_marked))
      // However wild it is, it can't make a wall seem to lean or to stand still.
      and identical(drift_of(after), drift_of(gap))
      // It leaves no alarm of its own, and hides no earlier jump.
      and given.verdict(sensor, limits)
        == (if was_marked { :jumped } else { limits.verdict(given.estimate(sensor)) })
  )
}

// All that the bands of the rate and the sway are worked out from.
spec fn drift_of(f: Filter) -> (F64, F64, (F64, F64, F64)?) {
  sway = f.sway else return (f.rate, f.rate_variance, none)
  (f.rate, f.rate_variance, some((sway.value, sway.variance, sway.rate_slope)))
}

// The arguments of `feed_with_temperatures`.
pub data Batch { values: [F64], present: [Bool], temperatures: [F64], measured: [Bool] }
  where present.size == values.size, temperatures.size == values.size, measured.size == values.size

fn feed(edit tracker: Tracker, batch: Batch) {
  tracker.feed_with_temperatures(batch.values, batch.present, batch.temperatures, batch.measured)
}

spec fn Batch.reading(self, i: Int) -> F64? {
  require 0 <= i < @values.size

  if @present[i] { @values[i] } else { none }
}

spec fn Batch.temperature(self, i: Int) -> F64? {
  require 0 <= i < @values.size

  if @measured[i] { @temperatures[i] } else { none }
}

// The junk can be in gaps, or in temperatures that are missing or can't be used.
pub fn junk_has_no_effect(
  tracker: Tracker,
  clean: Batch,
  dirty: Batch,
  sensor: Size,
) -> ProofOnly<Bool> {
  require sensor < tracker.sensor_count(), clean.values.size % tracker.sensor_count() == 0
  require dirty.values.size == clean.values.size
  proved require every i in 0..clean.values.size {
    identical(clean.reading(i), dirty.reading(i))
      and identical(usable(clean.temperature(i)), usable(dirty.temperature(i)))
  }

  claim succeeds and result

  var a = tracker, b = tracker
  feed(edit a, clean)
  feed(edit b, dirty)

  spec width = tracker.sensor_count()
  spec readings = plain.column(clean.values, clean.present, sensor, width)
  prove identical(plain.column(dirty.values, dirty.present, sensor, width), readings)
  proof only_usable_temperatures_count(
    tracker.filter(sensor),
    readings,
    plain.column(clean.temperatures, clean.measured, sensor, width),
    plain.column(dirty.temperatures, dirty.measured, sensor, width),
    tracker.steps,
  )
  proof_only(identical(a.filter(sensor), b.filter(sensor)))
}

proof fn only_usable_temperatures_count(
  filter: Filter,
  readings: [F64?],
  a: [F64?],
  b: [F64?],
  steps: Size,
) {
  require steps + readings.size <= Size.largest(), a.size == readings.size, b.size == readings.size
  require every i in 0..a.size { identical(usable(a[i]), usable(b[i])) }

  claim identical(
    plain.after_all(filter, readings, a, steps),
    plain.after_all(filter, readings, b, steps),
  )

  last = readings.size - 1
  if last >= 0 {
    only_usable_temperatures_count(filter, readings[..last], a[..last], b[..last], steps)
  }
}

// The other sensors may differ in their number, settings, history, readings and temperatures.
pub fn other_sensors_have_no_effect(
  take a: Tracker,
  i: Size,
  a_batch: Batch,
  take b: Tracker,
  j: Size,
  b_batch: Batch,
  rows: Size,
) -> ProofOnly<Bool> {
  require i < a.sensor_count(), j < b.sensor_count(), a.steps == b.steps
  require a_batch.values.size == rows * a.sensor_count()
  require b_batch.values.size == rows * b.sensor_count()
  proved require identical(a.filter(i), b.filter(j))
  proved require every row in 0..rows {
    (a_at, b_at) = (row * a.sensor_count() + i, row * b.sensor_count() + j)
    identical(a_batch.reading(a_at), b_batch.reading(b_at))
      and identical(a_batch.temperature(a_at), b_batch.temperature(b_at))
  }

  claim succeeds and result

  prove identical(
    plain.column(a_batch.values, a_batch.present, i, a.sensor_count()),
    plain.column(b_batch.values, b_batch.present, j, b.sensor_count()),
  )
  prove identical(
    plain.column(a_batch.temperatures, a_batch.measured, i, a.sensor_count()),
    plain.column(b_batch.temperatures, b_batch.measured, j, b.sensor_count()),
  )
  feed(edit a, a_batch)
  feed(edit b, b_batch)
  proof_only(identical(a.filter(i), b.filter(j)))
}

// Nothing that the old sensor read, or that was learned from it, can mislead the new one. It goes
// on just like one that's added at the same time, and is given the same readings.
pub fn a_replaced_sensor_has_no_past(
  tracker: Tracker,
  sensor: Size,
  settings: Settings,
  batch: Batch,
) -> ProofOnly<Bool> {
  require sensor < tracker.sensor_count(), batch.values.size % (tracker.sensor_count() + 1) == 0

  spec last = tracker.sensor_count()
  spec readings = plain.column(batch.values, batch.present, sensor, last + 1)
  spec degrees = plain.column(batch.temperatures, batch.measured, sensor, last + 1)
  proved require identical(plain.column(batch.values, batch.present, last, last + 1), readings)
  proved require identical(
    plain.column(batch.temperatures, batch.measured, last, last + 1),
    degrees,
  )

  claim succeeds and result

  var next = tracker
  next.replace(sensor, settings)
  added = next.add_sensor(settings)
  proof a_mark_alters_nothing_else(
    next.filter(sensor),
    next.filter(added),
    readings,
    degrees,
    next.steps,
  )
  feed(edit next, batch)
  proof_only(identical(unmarked(next.filter(sensor)), unmarked(next.filter(added))))
}

spec fn unmarked(f: Filter) -> Filter {
  Filter { ..f, status: Status { ..f.status, has_jumped: false } }
}

proof fn a_mark_alters_nothing_else(
  a: Filter,
  b: Filter,
  readings: [F64?],
  temperatures: [F64?],
  steps: Size,
) {
  require identical(unmarked(a), unmarked(b)), temperatures.size == readings.size

  claim if steps + readings.size <= Size.largest() {
    identical(
      unmarked(plain.after_all(a, readings, temperatures, steps)),
      unmarked(plain.after_all(b, readings, temperatures, steps)),
    )
  }

  last = readings.size - 1
  if last >= 0 {
    a_mark_alters_nothing_else(a, b, readings[..last], temperatures[..last], steps)
  }
}

pub fn a_batch_can_be_split(
  tracker: Tracker,
  batch: Batch,
  rows: Size,
  sensor: Size,
) -> ProofOnly<Bool> {
  require sensor < tracker.sensor_count(), batch.values.size % tracker.sensor_count() == 0
  require rows * tracker.sensor_count() <= batch.values.size

  claim succeeds and result

  Batch { values, present, temperatures, measured } = batch
  width = tracker.sensor_count()
  cut = rows * width
  var whole = tracker, split = tracker
  feed(edit whole, batch)
  split.feed_with_temperatures(values[..cut], present[..cut], temperatures[..cut], measured[..cut])
  split.feed_with_temperatures(values[cut..], present[cut..], temperatures[cut..], measured[cut..])

  proof a_column_can_be_split(values, present, sensor, width, rows)
  proof a_column_can_be_split(temperatures, measured, sensor, width, rows)
  proof readings_can_be_split(
    tracker.filter(sensor),
    plain.column(values, present, sensor, width),
    plain.column(temperatures, measured, sensor, width),
    rows,
    tracker.steps,
  )
  proof_only(identical(whole.filter(sensor), split.filter(sensor)) and whole.steps == split.steps)
}

proof fn a_column_can_be_split(
  values: [F64],
  present: [Bool],
  sensor: Size,
  width: Size,
  rows: Size,
) {
  require sensor < width, values.size % width == 0, present.size == values.size
  require rows * width <= values.size

  spec cut = rows * width
  spec all = plain.column(values, present, sensor, width)

  claim rows <= all.size
  claim identical(plain.column(values[..cut], present[..cut], sensor, width), all[..rows])
  claim identical(plain.column(values[cut..], present[cut..], sensor, width), all[rows..])
}

proof fn readings_can_be_split(
  filter: Filter,
  readings: [F64?],
  temperatures: [F64?],
  cut: Int,
  steps: Int,
) {
  require 0 <= cut <= readings.size, 0 <= steps, steps + readings.size <= Size.largest()
  require temperatures.size == readings.size

  spec at_cut = plain.after_all(filter, readings[..cut], temperatures[..cut], steps)

  claim identical(
    plain.after_all(at_cut, readings[cut..], temperatures[cut..], steps + cut),
    plain.after_all(filter, readings, temperatures, steps),
  )

  last = readings.size - 1
  if cut <= last {
    readings_can_be_split(filter, readings[..last], temperatures[..last], cut, steps)
  }
}

pub fn a_step_is_a_batch_of_one_row(
  tracker: Tracker,
  readings: [F64?],
  temperatures: [F64?],
  batch: Batch,
  sensor: Size,
) -> ProofOnly<Bool> {
  require readings.size == tracker.sensor_count(), sensor < readings.size
  require temperatures.size == readings.size, batch.values.size == readings.size
  proved require identical(readings[sensor], batch.reading(sensor))
  proved require identical(temperatures[sensor], batch.temperature(sensor))

  claim succeeds and result

  var stepped = tracker, fed = tracker
  stepped.step_with_temperatures(readings, temperatures)
  feed(edit fed, batch)
  proof_only(identical(stepped.filter(sensor), fed.filter(sensor)) and stepped.steps == fed.steps)
}

pub fn a_skip_is_a_batch_of_gaps(
  tracker: Tracker,
  values: [F64],
  present: [Bool],
  rows: Size,
  sensor: Size,
) -> ProofOnly<Bool> {
  require sensor < tracker.sensor_count(), values.size == rows * tracker.sensor_count()
  require present.size == values.size
  proved require every flag in present { not flag }

  claim succeeds and result

  var skipped = tracker, fed = tracker
  skipped.skip(rows)
  fed.feed(values, present)
  proof_only(identical(skipped.filter(sensor), fed.filter(sensor)) and skipped.steps == fed.steps)
}

// However sure of its wall a sensor was, it can't vouch for it once the logger's been off too long.
pub fn no_wall_is_steady_after_a_long_outage(
  take tracker: Tracker,
  steps: Size,
  limits: Alarm,
  sensor: Size,
) -> Bool {
  require sensor < tracker.sensor_count(), tracker.interval * steps > limits.max_silence

  claim result

  proof an_outage_is_unheard(tracker.filter(sensor), steps, tracker.steps)
  tracker.skip(steps)
  tracker.verdict(sensor, limits) is not :steady
}

proof fn an_outage_is_unheard(filter: Filter, gaps: Size, steps: Size) {
  claim if steps + gaps <= Size.largest() {
    plain.after_all(filter, plain.outage(gaps), plain.outage(gaps), steps).last_heard
        == filter.last_heard
      and plain.after_all(filter, plain.outage(gaps), plain.outage(gaps), steps).status
        == filter.status
  }

  if gaps > 0 { an_outage_is_unheard(filter, gaps - 1, steps) }
}

// A sensor whose reading was thrown away, for whatever reason, can't vouch for its wall until it
// gives another.
pub fn no_wall_is_steady_after_a_rejected_reading(
  take tracker: Tracker,
  readings: [F64?],
  temperatures: [F64?],
  gaps: Size,
  limits: Alarm,
  sensor: Size,
) -> Bool {
  require readings.size == tracker.sensor_count(), sensor < readings.size
  require temperatures.size == readings.size

  claim succeeds and result

  before = tracker.rejected_count(sensor)
  tracker.step_with_temperatures(readings, temperatures)
  if tracker.rejected_count(sensor) == before { return true }

  proof an_outage_is_unheard(tracker.filter(sensor), gaps, tracker.steps)
  tracker.skip(gaps)
  tracker.verdict(sensor, limits) is not :steady
}

// Whatever a sensor with a limit has read before, it can't vouch for its wall once it has stuck.
pub fn no_wall_is_steady_while_its_sensor_is_stuck(
  tracker: Tracker,
  batch: Batch,
  stuck_at: F64,
  limits: Alarm,
  sensor: Size,
) -> Bool {
  require sensor < tracker.sensor_count(), batch.values.size % tracker.sensor_count() == 0

  spec readings = plain.column(batch.values, batch.present, sensor, tracker.sensor_count())
  spec degrees = plain.column(batch.temperatures, batch.measured, sensor, tracker.sensor_count())
  proved require every reading in readings { reading is none or reading == stuck_at }
  proved require tracker.filter(sensor).streak is some(streak)
    and readings.count(reading => reading is not none) - 1 > streak.max_repeats

  claim succeeds and result

  proof a_stuck_reading_is_rejected(
    tracker.filter(sensor),
    readings,
    degrees,
    stuck_at,
    tracker.steps,
  )
  var next = tracker
  feed(edit next, batch)
  next.verdict(sensor, limits) is not :steady
}

proof fn a_stuck_reading_is_rejected(
  f: Filter,
  readings: [F64?],
  temperatures: [F64?],
  stuck_at: F64,
  steps: Size,
) {
  require f.is_sound(steps), temperatures.size == readings.size
  require every reading in readings { reading is none or reading == stuck_at }

  spec count = readings.count(reading => reading is not none)

  claim if steps + readings.size <= Size.largest() and f.streak is some(before) {
    spec after = plain.after_all(f, readings, temperatures, steps)
    identical(after.range, f.range)
      and after.streak is some(streak)
      and streak.max_repeats == before.max_repeats
      and (if count > 0 and stuck_at.abs() <= f.range {
        streak.reading == stuck_at and streak.length >= count
      })
      and (if count - 1 > before.max_repeats { after.status.is_latest_rejected })
  }

  last = readings.size - 1
  if last >= 0 {
    a_stuck_reading_is_rejected(f, readings[..last], temperatures[..last], stuck_at, steps)
  }
}

// So a jump in the middle of a batch, or before a later call, is never missed.
pub fn a_jump_is_reported_whatever_follows(
  take tracker: Tracker,
  batch: Batch,
  limits: Alarm,
  sensor: Size,
) -> Bool {
  require sensor < tracker.sensor_count(), tracker.verdict(sensor) is :jumped
  require batch.values.size % tracker.sensor_count() == 0

  claim succeeds and result

  spec readings = plain.column(batch.values, batch.present, sensor, tracker.sensor_count())
  spec degrees = plain.column(batch.temperatures, batch.measured, sensor, tracker.sensor_count())
  proof a_mark_stays(tracker.filter(sensor), readings, degrees, tracker.steps)
  feed(edit tracker, batch)
  tracker.verdict(sensor, limits) is :jumped
}

proof fn a_mark_stays(filter: Filter, readings: [F64?], temperatures: [F64?], steps: Size) {
  require filter.status.has_jumped, temperatures.size == readings.size

  claim if steps + readings.size <= Size.largest() {
    plain.after_all(filter, readings, temperatures, steps).status.has_jumped
  }

  last = readings.size - 1
  if last >= 0 {
    a_mark_stays(filter, readings[..last], temperatures[..last], steps)
  }
}

// A save is only refused if some number was a NaN or vast, and it's tested that none becomes so.
pub fn a_restored_tracker_is_the_same(tracker: Tracker) -> ProofOnly<Bool> {
  claim result

  sensors = tracker.sensor_count()
  restored = Tracker.restore(tracker.save()) catch _ {
    return proof_only(any i in 0..sensors { not tracker.filter(i).is_bounded() })
  }

  proof_only(
    restored.sensor_count() == sensors
      and restored.steps == tracker.steps
      and restored.interval == tracker.interval
      and every i in 0..sensors { identical(restored.filter(i), tracker.filter(i)) }
  )
}

// The other claims only speak of calls that return. A count of steps stops at 2^56.
pub fn no_readings_cause_a_panic(
  edit tracker: Tracker,
  readings: [F64?],
  values: [F64],
  present: [Bool],
  width: Int?,
  gaps: Size,
) {
  require tracker.steps + 1 + values.size + gaps <= Size.largest()

  claim never panics

  tracker.step(readings) catch _ {}
  tracker.feed(values, present, width) catch _ {}
  tracker.skip(gaps)
}

pub fn no_temperatures_cause_a_panic(
  edit tracker: Tracker,
  readings: [F64?],
  degrees: [F64?],
  values: [F64],
  present: [Bool],
  temperatures: [F64],
  measured: [Bool],
  width: Int?,
) {
  require tracker.steps + 1 + values.size <= Size.largest()

  claim never panics

  tracker.step_with_temperatures(readings, degrees) catch _ {}
  tracker.feed_with_temperatures(values, present, temperatures, measured, width) catch _ {}
}

// `step` gives no temperatures, and an uncorrected sensor ignores any that it's given.
pub fn a_step_needs_no_temperatures(
  tracker: Tracker,
  readings: [F64?],
  temperatures: [F64?],
  sensor: Size,
) -> ProofOnly<Bool> {
  require readings.size == tracker.sensor_count(), sensor < readings.size
  require temperatures.size == readings.size
  proved require temperatures[sensor] is none or tracker.filter(sensor).sway is none

  claim succeeds and result

  var given = tracker, without = tracker
  given.step_with_temperatures(readings, temperatures)
  without.step(readings)
  proof_only(
    identical(given.filter(sensor), without.filter(sensor)) and given.steps == without.steps
  )
}

// The same for `feed`.
pub fn a_batch_needs_no_temperatures(
  tracker: Tracker,
  batch: Batch,
  sensor: Size,
) -> ProofOnly<Bool> {
  require sensor < tracker.sensor_count(), batch.values.size % tracker.sensor_count() == 0
  proved require tracker.filter(sensor).sway is none or every flag in batch.measured { not flag }

  claim succeeds and result

  var given = tracker, without = tracker
  feed(edit given, batch)
  without.feed(batch.values, batch.present)

  spec f = tracker.filter(sensor)
  spec readings = plain.column(batch.values, batch.present, sensor, tracker.sensor_count())
  spec degrees = plain.column(batch.temperatures, batch.measured, sensor, tracker.sensor_count())
  spec outage = plain.outage(readings.size)
  prove f.sway is none or identical(degrees, outage)
  prove if f.sway is none {
    identical(
      plain.after_all(f, readings, degrees, tracker.steps),
      plain.after_all(f, readings, outage, tracker.steps),
    )
  } by {
    plain.temperatures_are_ignored(f, readings, degrees, outage, tracker.steps)
  }

  proof_only(
    identical(given.filter(sensor), without.filter(sensor)) and given.steps == without.steps
  )
}
