// The plain version, which runs one filter by itself. The package has to agree with it to the last
// bit, so don't share this arithmetic with the package, or change its order in just one of them.
// Only claims and tests call it.
import ../alarm { Alarm, Verdict }
import ../estimate { Band, Estimate }
import ../model { Interval, Settings, Streak, Sway }
import ../status { Status }

// Only the records are shared.
pub type Filter = model.Filter

const seconds_per_year = 365.25 * 86_400.0

pub fn new_filter(settings: Settings, interval: Interval) -> Filter {
  years = interval.float_seconds() / seconds_per_year
  (rate_spread, rate_wander) = (settings.initial_rate_spread * years, settings.rate_wander * years)
  Filter {
    tilt: 0.0,
    rate: 0.0,
    tilt_variance: settings.range * settings.range,
    covariance: 0.0,
    rate_variance: rate_spread * rate_spread,
    determinant: (settings.range * settings.range) * (rate_spread * rate_spread),
    last_heard: 0,
    rejected: 0,
    sway: new_sway(settings, interval),
    streak: new_streak(settings),
    range: settings.range,
    noise_variance: settings.noise * settings.noise,
    tilt_wander_variance: settings.tilt_wander * settings.tilt_wander * years,
    rate_wander_variance: rate_wander * rate_wander * years,
    jump_sigmas: settings.jump_sigmas,
  }
}

fn new_sway(settings: Settings, interval: Interval) -> Sway? {
  if not (settings.sway_spread > 0.0) { return none }

  Sway {
    value: 0.0,
    variance: settings.sway_spread * settings.sway_spread,
    tilt_slope: 0.0,
    rate_slope: 0.0,
    wall_temperature: 0.0,
    last_measured: 0,
    lag: F64(settings.lag.micros()) / F64(interval.micros()),
    max_age: settings.lag.micros() / interval.micros(),
  }
}

fn new_streak(settings: Settings) -> Streak? {
  Streak { reading: 0.0, length: 0, max_repeats: try settings.max_repeats }
}

// Takes step number `now`, in which the sensor may have given a reading, a temperature or both.
pub fn step(edit filter: Filter, reading: F64?, now: Size, temperature: F64? = none) {
  predict(edit filter)
  if edit filter.sway is some(sway) and temperature is some(degrees) and -60.0 <= degrees <= 80.0 {
    warm(edit sway, degrees, now)
  }

  value = reading else return
  is_in_range = -filter.range <= value <= filter.range
  if is_in_range and edit filter.streak is some(streak) { follow(edit streak, value) }

  if not is_in_range or has_repeated_too_often(filter) or lacks_temperature(filter, now) {
    reject(edit filter)
  } else if filter.status.awaits_zero {
    restart(edit filter, value)
    filter.status.awaits_zero = false
    hear(edit filter, now)
  } else if not is_far(filter, value) {
    correct(edit filter, value)
    hear(edit filter, now)
  } else if filter.status.far_run < 2 {
    reject(edit filter)
    filter.status.far_run += 1
  } else {
    restart(edit filter, value)
    filter.status.has_jumped = true
    hear(edit filter, now)
  }
}

// The same, in a form that a claim can call.
pub fn stepped(filter: Filter, reading: F64?, now: Size, temperature: F64? = none) -> Filter {
  claim if filter.is_sound(now - 1) { result.is_sound(now) }

  var next = filter
  step(edit next, reading, now, temperature)
  next
}

fn predict(edit f: Filter) {
  covariance = f.covariance + f.rate_variance
  f.tilt += f.rate
  f.tilt_variance = f.tilt_variance + f.covariance + covariance + f.tilt_wander_variance
  f.covariance = covariance
  f.determinant += f.tilt_wander_variance * f.rate_variance
  f.determinant += f.rate_wander_variance * f.tilt_variance
  f.rate_variance += f.rate_wander_variance
  if edit f.sway is some(sway) { sway.tilt_slope += sway.rate_slope }
}

fn warm(edit sway: Sway, degrees: F64, now: Size) {
  elapsed = F64(now - sway.last_measured)
  share = elapsed / (elapsed + sway.lag)

  // Going the whole way by the sum could miss by a rounding.
  if sway.last_measured == 0 or share == 1.0 {
    sway.wall_temperature = degrees
  } else {
    sway.wall_temperature += (degrees - sway.wall_temperature) * share
  }

  sway.last_measured = now
}

fn follow(edit streak: Streak, value: F64) {
  if value != streak.reading { streak.length = 0 }
  streak.reading = value
  streak.length +%= 1  // This never wraps, as `is_sound` shows.
}

// A streak's first reading isn't a repeat.
fn has_repeated_too_often(f: Filter) -> Bool {
  streak = f.streak else return false
  streak.length -% 1 > streak.max_repeats
}

fn lacks_temperature(f: Filter, now: Size) -> Bool {
  sway = f.sway else return false
  sway.last_measured == 0 or now - sway.last_measured > sway.max_age
}

fn less_sway(f: Filter, value: F64) -> F64 {
  sway = f.sway else return value
  value - sway.value * (sway.wall_temperature - 10.0)
}

// How much higher the reading would be predicted, if the sway were 1 more.
fn reading_slope(sway: Sway) -> F64 { sway.tilt_slope + (sway.wall_temperature - 10.0) }

// The variance of the difference between a reading and its prediction.
fn error_variance(f: Filter) -> F64 {
  if_known = f.tilt_variance + f.noise_variance
  sway = f.sway else return if_known
  if_known + reading_slope(sway) * reading_slope(sway) * sway.variance
}

// Takes a filter that has made its prediction.
pub fn is_far(f: Filter, value: F64) -> Bool {
  sigma = error_variance(f).sqrt()
  f.last_heard != 0 and (less_sway(f, value) - f.tilt).abs() > f.jump_sigmas * sigma
}

fn correct(edit f: Filter, value: F64) {
  (error, whole_precision) = (less_sway(f, value) - f.tilt, 1.0 / error_variance(f))

  // Correct the tilt and the rate as if the sway were known.
  precision = 1.0 / (f.tilt_variance + f.noise_variance)
  pull = error * precision
  f.tilt += f.tilt_variance * pull
  f.rate += f.covariance * pull

  // Then correct the sway, and move those two along with it.
  if edit f.sway is some(sway) {
    slope = reading_slope(sway)
    change = sway.variance * slope * whole_precision * error
    sway.value += change
    sway.variance *= (f.tilt_variance + f.noise_variance) * whole_precision
    sway.tilt_slope -= f.tilt_variance * (slope * precision)
    sway.rate_slope -= f.covariance * (slope * precision)
    f.tilt += sway.tilt_slope * change
    f.rate += sway.rate_slope * change
  }

  shrink = f.noise_variance * precision
  f.rate_variance = (f.rate_variance * f.noise_variance + f.determinant) * precision
  f.tilt_variance *= shrink
  f.covariance *= shrink
  f.determinant *= shrink
}

fn restart(edit f: Filter, value: F64) {
  f.tilt = less_sway(f, value)
  if edit f.sway is some(sway) { sway.tilt_slope = -(sway.wall_temperature - 10.0) }
  f.tilt_variance = f.noise_variance
  f.covariance = 0.0
  f.determinant = f.noise_variance * f.rate_variance
}

fn hear(edit f: Filter, now: Int) {
  f.last_heard = now
  f.status.is_latest_rejected = false
  f.status.far_run = 0
}

fn reject(edit f: Filter) {
  f.rejected +%= 1  // This never wraps, as `is_sound` shows.
  f.status.is_latest_rejected = true
}

pub fn acknowledged(f: Filter) -> Filter {
  Filter { ..f, status: Status { ..f.status, has_jumped: false } }
}

pub fn remounted(f: Filter) -> Filter {
  if f.last_heard == 0 { return f }
  Filter { ..f, status: Status { ..f.status, awaits_zero: true } }
}

pub fn replaced(f: Filter, settings: Settings, interval: Interval) -> Filter {
  Filter { ..new_filter(settings, interval), status: Status { has_jumped: f.status.has_jumped } }
}

pub fn reading_of(value: F64, is_present: Bool) -> F64? {
  if is_present { value } else { none }
}

// The filter after a step for each of `readings`, when `steps` have been taken already.
pub spec fn after_all(
  filter: Filter,
  readings: [F64?],
  temperatures: [F64?],
  steps: Int,
) -> Filter {
  require 0 <= steps, steps + readings.size <= Size.largest(), temperatures.size == readings.size

  claim if filter.is_sound(steps) { result.is_sound(steps + readings.size) }

  if readings.size == 0 { return filter }
  last = readings.size - 1
  before = after_all(filter, readings[..last], temperatures[..last], steps)
  stepped(before, readings[last], steps + readings.size, temperatures[last])
}

pub proof fn temperatures_are_ignored(
  filter: Filter,
  readings: [F64?],
  a: [F64?],
  b: [F64?],
  steps: Int,
) {
  require 0 <= steps, steps + readings.size <= Size.largest()
  require filter.sway is none, a.size == readings.size, b.size == readings.size

  claim identical(after_all(filter, readings, a, steps), after_all(filter, readings, b, steps))
  claim after_all(filter, readings, a, steps).sway is none

  last = readings.size - 1
  if last >= 0 {
    temperatures_are_ignored(filter, readings[..last], a[..last], b[..last], steps)
  }
}

// One sensor's readings or temperatures in a batch, whose rows have `width` values.
pub spec fn column(values: [F64], present: [Bool], sensor: Int, width: Int) -> [F64?] {
  require 0 <= sensor < width, values.size == present.size

  claim result.size == values.size / width

  range_list(0, values.size / width)
    .map(row => reading_of(values[row * width + sensor], present[row * width + sensor]))
}

pub spec fn outage(steps: Size) -> [F64?] { range_list(0, steps).map(_ => none) }

// The same as `column`, for a batch that may have no temperatures.
pub spec fn column_or_outage(
  values: [F64],
  present: [Bool],
  sensor: Int,
  width: Int,
  rows: Size,
) -> [F64?] {
  require 0 <= sensor < width, values.size == present.size

  if values.size == 0 { outage(rows) } else { column(values, present, sensor, width) }
}

// Runs one sensor's filter from the first step through all the rows, which have `width` readings.
pub fn run(
  edit filter: Filter,
  sensor: Size,
  width: Size,
  values: [F64],
  present: [Bool],
  temperatures: [F64] = [],
  measured: [Bool] = [],
) {
  for row in 0..values.size / width {
    at = row * width + sensor
    temperature = if measured.is_empty() {
      none
    } else {
      reading_of(temperatures[at], measured[at])
    }

    step(edit filter, reading_of(values[at], present[at]), row + 1, temperature)
  }
}

pub fn estimate(f: Filter, now: Int, interval: Interval) -> Estimate? {
  require 0 <= f.last_heard <= now

  if f.last_heard == 0 { return none }

  years = interval.float_seconds() / seconds_per_year
  (tilt_variance, rate_variance) = whole_variances(f)
  Estimate {
    tilt: Band { value: f.tilt, sigma: tilt_variance.sqrt() },
    rate: Band { value: f.rate / years, sigma: rate_variance.sqrt() / years },
    silence: interval * (now - f.last_heard),
  }
}

// Returns the variances of the tilt and the rate, with what the doubt about the sway adds to them.
pub fn whole_variances(f: Filter) -> (F64, F64) {
  claim if f.is_sound(Size.largest()) { not (result.0 < 0.0 or result.1 < 0.0) }

  sway = f.sway else return (f.tilt_variance, f.rate_variance)
  (
    f.tilt_variance + sway.tilt_slope * sway.tilt_slope * sway.variance,
    f.rate_variance + sway.rate_slope * sway.rate_slope * sway.variance,
  )
}

pub fn sway(f: Filter) -> Band? {
  s = try f.sway
  if f.last_heard == 0 { none } else { Band { value: s.value, sigma: s.variance.sqrt() } }
}

pub fn wall_temperature(f: Filter) -> F64? {
  s = try f.sway
  if s.last_measured == 0 { none } else { s.wall_temperature }
}

pub fn verdict(f: Filter, now: Int, interval: Interval, limits: Alarm = Alarm {}) -> Verdict {
  require 0 <= f.last_heard <= now

  if f.status.has_jumped { return :jumped }
  found = limits.verdict(estimate(f, now, interval))
  if found is :steady and f.status.is_latest_rejected { :unsure } else { found }
}

// Returns the bits of a filter, to compare. `==` on floats would take -0.0 for 0.0.
pub fn bits(f: Filter) -> List<u64> {
  state = [f.tilt, f.rate, f.tilt_variance, f.covariance, f.rate_variance, f.determinant]
  tuning = [
    f.range,
    f.noise_variance,
    f.tilt_wander_variance,
    f.rate_wander_variance,
    f.jump_sigmas,
  ]
  Status { is_latest_rejected, has_jumped, far_run, awaits_zero } = f.status
  flags = [is_latest_rejected, has_jumped, awaits_zero]
  counts = [f.last_heard, f.rejected, far_run] + flags.map(flag => Int(flag))
  var own = state.map(x => x.bits()) + tuning.map(x => x.bits()) + counts.map(n => u64(n))
  if f.streak is some(streak) {
    own.extend([streak.reading.bits(), u64(streak.length), u64(streak.max_repeats)])
  }

  s = f.sway else return own
  numbers = [s.value, s.variance, s.tilt_slope, s.rate_slope, s.wall_temperature, s.lag]
  own + numbers.map(x => x.bits()) + [u64(s.last_measured), u64(s.max_age)]
}

// The same for an estimate, where `==` would also fail on a NaN.
pub fn estimate_bits(found: Estimate?) -> [u64; 5]? {
  e = try found
  (tilt, rate, silence) = (e.tilt, e.rate, u64(e.silence.micros()))
  [tilt.value.bits(), tilt.sigma.bits(), rate.value.bits(), rate.sigma.bits(), silence]
}
