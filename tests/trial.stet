// Makes any call of a tracker, and the same of a plain filter for each sensor, and compares them.
// tilt.tests runs small trials, and tests/mixed.stet runs large ones on the built package.
import random { Rng }
import tilt { Alarm, Amount, Interval, Lag, PositiveAmount, Settings, Tracker }
import ./plain
import ./samples {
  Readings, any_corrected_settings, any_junk, any_readings, any_settings, any_temperatures, stick,
  with_any_limit,
}

// Every call that changes a tracker, and how often a large trial makes it.
pub table Call           | weight: Size {
  add_sensors            | 10
  step                   | 10
  step_with_temperatures | 30
  feed                   | 9
  feed_with_temperatures | 21
  skip                   | 10
  acknowledge            | 10
  remount                | 10
  replace                | 10
  restore                | 10
}

// Returns how many rows or sensors a large trial gives the call.
pub fn Call.any_count(self, edit rng: Rng, width: Size) -> Size {
  match self {
    :add_sensors | :replace => rng.between(1, 9)
    // A hundred rows of a wide tracker are shared among the cores.
    :feed | :feed_with_temperatures => [0, 1, 2, 7, 100][rng.below(5)]
    :skip => if rng.chance(0.03) { 10_000 } else { rng.below(50) }
    :acknowledge | :remount => rng.between(1, width + 1)
    :step | :step_with_temperatures | :restore => 1
  }
}

// What a trial's sensors and readings are like.
pub data Mix {
  share_corrected: F64,
  // These may have a limit on repeats.
  share_limited: F64,
  // How many of the sensors that are added together have other settings than the one before.
  share_unlike: F64,
  // Whether the settings go to the ends of their ranges, and the readings to the ends of those.
  is_extreme: Bool,
}

pub type Trial {
  pub readonly tracker: Tracker,
  pub readonly filters: List<plain.Filter>,
  steps: Size = 0,
  interval: Interval,
  mix: Mix,
  // What each sensor may stick at.
  latest: List<F64> = [],
  rng: Rng,
}

pub data Mismatch { what: Text, sensor: Int, step: Size }

pub Mismatch is Shown {
  fn text(self) -> Text { "sensor {@sensor} has the wrong {@what} at step {@step}" }
}

pub fn Trial.new(
  sensors: Size,
  settings: Settings,
  interval: Interval,
  mix: Mix,
  take rng: Rng,
) -> Trial {
  filters = List.filled(sensors, plain.new_filter(settings, interval))
  Trial { tracker: Tracker(sensors, settings, interval), filters, interval, mix, rng }
}

// Makes a call, with `count` rows or for `count` sensors where it takes any, and then compares.
pub fn Trial.make(edit self, call: Call, count: Size) {
  width = @filters.size
  match call {
    :add_sensors => @add_sensors(count)
    :step => {
      row = @any_rows(1).optionals()
      @tracker.step(row)
      @step_plainly(row)
    }
    :step_with_temperatures => {
      (row, degrees) = (@any_rows(1).optionals(), any_temperatures(edit @rng, width).optionals())
      @tracker.step_with_temperatures(row, degrees)
      @step_plainly(row, degrees)
    }
    :feed => {
      batch = @any_rows(count)
      @tracker.feed(batch.values, batch.present)
      @feed_plainly(batch.optionals(), List.filled(count * width, none))
    }
    :feed_with_temperatures => {
      (batch, degrees) = (@any_rows(count), any_temperatures(edit @rng, count * width))
      @tracker.feed_with_temperatures(batch.values, batch.present, degrees.values, degrees.present)
      @feed_plainly(batch.optionals(), degrees.optionals())
    }
    :skip => {
      @tracker.skip(count)
      for _ in 0..count { @step_plainly(List.filled(width, none)) }
    }
    :acknowledge => for sensor in @any_sensors(count) {
      @tracker.acknowledge(sensor)
      @filters[sensor] = plain.acknowledged(@filters[sensor])
    }
    :remount => for sensor in @any_sensors(count) {
      @tracker.remount(sensor)
      @filters[sensor] = plain.remounted(@filters[sensor])
    }
    :replace => for sensor in @any_sensors(count) {
      settings = @mix.any_settings(edit @rng)
      @tracker.replace(sensor, settings)
      @filters[sensor] = plain.replaced(@filters[sensor], settings, @interval)
    }
    :restore => @tracker = Tracker.restore(@tracker.save())
  }

  @compare()
}

// The same sensor can come more than once.
fn Trial.any_sensors(edit self, count: Size) -> List<Int> {
  width = @filters.size
  if width == 0 { [] } else { List.filled_by(count, _ => @rng.below(width)) }
}

fn Trial.add_sensors(edit self, count: Size) {
  var settings = @mix.any_settings(edit @rng)
  for _ in 0..count {
    if @rng.chance(@mix.share_unlike) { settings = @mix.any_settings(edit @rng) }
    if @tracker.add_sensor(settings) != @filters.size { @fail_at("number", @filters.size) }
    @filters.push(plain.new_filter(settings, @interval))
  }
}

fn Trial.feed_plainly(edit self, readings: [F64?], temperatures: [F64?]) {
  width = @filters.size
  if width == 0 { return }
  for at in 0..readings.size by width {
    @step_plainly(readings[at..at + width], temperatures[at..at + width])
  }
}

fn Trial.step_plainly(edit self, row: [F64?], temperatures: [F64?] = []) {
  @steps += 1
  for sensor, reading in row {
    temperature = if temperatures.is_empty() { none } else { temperatures[sensor] }
    plain.step(edit @filters[sensor], reading, @steps, temperature)
  }
}

fn Trial.compare(self) {
  if @tracker.steps != @steps or @tracker.sensor_count() != @filters.size { @fail_at("counts", 0) }
  if @tracker.interval != @interval { @fail_at("interval", 0) }
  for sensor, filter in @filters {
    expected = plain.estimate(filter, @steps, @interval)
    if plain.estimate_bits(@tracker.estimate(sensor)) != plain.estimate_bits(expected) {
      @fail_at("estimate", sensor)
    }

    if expected is some(e)
        and not [e.tilt, e.rate].all(band => band.value.is_finite() and band.sigma.is_finite()) {
      @fail_at("kind of number", sensor)
    }

    for limits in [Alarm {}, Alarm { max_rate: 2.0, sigmas: 1.0, max_silence: 0s }] {
      if @tracker.verdict(sensor, limits) != plain.verdict(filter, @steps, @interval, limits) {
        @fail_at("verdict", sensor)
      }
    }

    if @tracker.rejected_count(sensor) != filter.rejected { @fail_at("rejected count", sensor) }

    // `==` also fails on a NaN.
    if @tracker.sway(sensor) != plain.sway(filter) { @fail_at("sway", sensor) }
    if @tracker.wall_temperature(sensor) != plain.wall_temperature(filter) {
      @fail_at("wall temperature", sensor)
    }
  }
}

fn Trial.fail_at(self, what: Str, sensor: Int) -> never {
  fail Mismatch { what, sensor, step: @steps }
}

pub fn Mix.any_settings(self, edit rng: Rng) -> Settings {
  settings = match (@is_extreme, rng.chance(@share_corrected)) {
    (false, false) => any_settings(edit rng)
    (false, true) => any_corrected_settings(edit rng)
    (true, false) => any_odd_settings(edit rng)
    (true, true) => any_odd_corrected_settings(edit rng)
  }

  if rng.chance(@share_limited) { with_any_limit(edit rng, settings) } else { settings }
}

// Returns ordinary settings, the defaults, or ones at the ends of their ranges.
fn any_odd_settings(edit rng: Rng) -> Settings {
  if rng.chance(0.4) { return any_settings(edit rng) }
  if rng.chance(0.4) { return Settings {} }

  positives: [PositiveAmount; 3] = [1e-12, 1.0, 1e12]
  amounts: [Amount; 6] = [0.0, 5e-324, 1e-150, 1e-12, 1.0, 1e12]
  Settings {
    noise: positives[rng.below(3)],
    range: positives[rng.below(3)],
    tilt_wander: amounts[rng.below(6)],
    rate_wander: amounts[rng.below(6)],
    initial_rate_spread: amounts[rng.below(6)],
    jump_sigmas: positives[rng.below(3)],
  }
}

fn any_odd_corrected_settings(edit rng: Rng) -> Settings {
  spreads: [Amount; 6] = [5e-324, 1e-150, 0.01, 0.1, 1.0, 1e12]
  lags: [Lag; 5] = [0s, 1us, 24h, 20_000h, (1 << 60) * 1us]
  settings = any_odd_settings(edit rng)
  Settings { ..settings, sway_spread: spreads[rng.below(6)], lag: lags[rng.below(5)] }
}

fn Trial.any_rows(edit self, rows: Size) -> Readings {
  width = @filters.size
  var batch = if @mix.is_extreme {
    @any_odd_rows(rows)
  } else {
    any_readings(edit @rng, rows * width)
  }

  @latest.grow_to(width, 0.0)
  if @rng.chance(@mix.share_limited.sqrt()) { stick(edit @rng, edit batch, edit @latest) }
  batch
}

// Half of the batches are quiet, so that some walls become steady.
fn Trial.any_odd_rows(edit self, rows: Size) -> Readings {
  (share_present, share_odd) = (@rng.float() * 1.5, if @rng.chance(0.5) { 0.0 } else { 0.3 })
  var batch = Readings { values: [], present: [] }
  for _ in 0..rows {
    for filter in @filters {
      edges = [filter.range, filter.range.nextafter(F64.infinity()), 0.0, 5e-324, 1e-300]
      odd = if @rng.chance(0.5) { any_junk(edit @rng) } else { edges[@rng.below(edges.size)] }
      size = if @rng.chance(share_odd) { odd } else { 0.1 * min(filter.range, 1.0) * @rng.float() }
      batch.values.push(if @rng.chance(0.5) { size } else { -size })
      batch.present.push(@rng.chance(min(share_present, 1.0)))
    }
  }

  batch
}
