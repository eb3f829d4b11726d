// Compares the built package with the plain version on what the demo's data lacks: any width, mixed
// and extreme settings, odd readings and temperatures, repeats, jumps, acknowledgments, remounts,
// added and replaced sensors, skips and restores. test/full_size.sh builds and runs it.
import random { Rng }
import tilt { Alarm, Amount, Interval, Lag, PositiveAmount, Settings, Tracker }
import ./plain
import ./samples { Readings, any_junk, any_settings, any_temperatures, stick, with_any_limit }

// The wider ones are at the edges of the ring for single rows, and of the strips that cores share.
const widths: List<Size> = List.filled_by(42, i => Size(i)) + [64, 65, 127, 128, 129, 136, 257, 515]
const intervals: [Interval; 5] = [1us, 1h, 240h, 8766h, 300_000_000h]

// A tracker, and a plain filter for each of its sensors.
type Trial {
  tracker: Tracker,
  filters: List<plain.Filter> = [],
  steps: Size = 0,
  kinds: Kinds,
  latest: List<F64> = [],
  rng: Rng,
}

// How many of a trial's sensors are corrected, and how many may have a limit on repeats.
type Kinds { share_corrected: F64, share_limited: F64 }

type Mismatch { what: Text, sensor: Int, step: Size }

fn main() -> u8 {
  for seed in 0..80 * widths.size {
    run(seed) catch e {
      Log.line("with seed {seed}, sensor {e.sensor} has the wrong {e.what} at step {e.step}")
      return 1
    }
  }

  0
}

fn run(seed: Size) {
  var rng = random.new(seed)
  (width, interval) = (widths[seed % widths.size], intervals[rng.below(intervals.size)])

  // Some trackers start with like sensors, which share their settings, and the rest are mixed.
  alike = if rng.chance(0.5) { width } else { 0 }

  // Half of them never have a corrected sensor, and so keep to the loops without sways. The same
  // goes for limits.
  shares = [0.0, 0.0, 0.0, 0.05, 0.5, 1.0]
  kinds = Kinds { share_corrected: shares[rng.below(6)], share_limited: shares[rng.below(6)] }
  settings = any_odd_settings(edit rng, kinds)
  var trial = Trial {
    tracker: Tracker(alike, settings, interval),
    filters: List.filled(alike, plain.new_filter(settings, interval)),
    kinds,
    rng,
  }

  trial.add_sensors(width - alike)
  for _ in 0..30 {
    trial.make_any_call()
    trial.compare()
  }
}

fn Trial.make_any_call(edit self) {
  width = @filters.size
  match @rng.below(13) {
    0 => @add_sensors(@rng.between(1, 9))
    1 => @tracker = Tracker.restore(@tracker.save()) catch _ { @fail_at("saved state", 0) }
    2 => {
      rows = if @rng.chance(0.03) { 10_000 } else { @rng.below(50) }
      @tracker.skip(rows)
      for _ in 0..rows { @step_plainly(List.filled(width, none)) }
    }
    3..=5 if width > 0 => {
      // A hundred rows of a wide tracker are shared among the cores.
      batch = @any_rows([0, 1, 2, 7, 100][@rng.below(5)])
      if @rng.chance(0.3) {
        @tracker.feed(batch.values, batch.present) catch _ { @fail_at("shape", 0) }
        for row in batch.optionals().chunks(width) { @step_plainly(row) }
        return
      }

      degrees = any_temperatures(edit @rng, batch.values.size)
      @tracker.feed_with_temperatures(
        batch.values, batch.present, degrees.values, degrees.present,
      ) catch _ {
        @fail_at("shape", 0)
      }

      (readings, temperatures) = (batch.optionals(), degrees.optionals())
      for at in 0..readings.size by width {
        @step_plainly(readings[at..at + width], temperatures[at..at + width])
      }
    }
    6 => for sensor in 0..width {
      if @rng.chance(0.5) { continue }
      @tracker.acknowledge(sensor)
      @filters[sensor] = plain.acknowledged(@filters[sensor])
    }
    7 => for sensor in 0..width {
      if @rng.chance(0.7) { continue }
      @tracker.remount(sensor)
      @filters[sensor] = plain.remounted(@filters[sensor])
    }
    8 => for _ in 0..min(width, @rng.between(1, 9)) {
      (sensor, settings) = (@rng.below(width), any_odd_settings(edit @rng, @kinds))
      @tracker.replace(sensor, settings)
      @filters[sensor] = plain.replaced(@filters[sensor], settings, @tracker.interval)
    }
    9..=11 => {
      (row, degrees) = (@any_rows(1).optionals(), any_temperatures(edit @rng, width).optionals())
      @tracker.step_with_temperatures(row, degrees) catch _ { @fail_at("shape", 0) }
      @step_plainly(row, degrees)
    }
    else => {
      row = @any_rows(1).optionals()
      @tracker.step(row) catch _ { @fail_at("shape", 0) }
      @step_plainly(row)
    }
  }
}

// Adds them in runs that have the same settings.
fn Trial.add_sensors(edit self, count: Size) {
  var settings = any_odd_settings(edit @rng, @kinds)
  for _ in 0..count {
    if @rng.chance(0.2) { settings = any_odd_settings(edit @rng, @kinds) }
    _ = @tracker.add_sensor(settings)
    @filters.push(plain.new_filter(settings, @tracker.interval))
  }
}

fn Trial.step_plainly(edit self, row: [F64?], temperatures: [F64?] = []) {
  @steps += 1
  for sensor, reading in row {
    temperature = if temperatures.is_empty() { none } else { temperatures[sensor] }
    plain.step(edit @filters[sensor], reading, @steps, temperature)
  }
}

fn Trial.compare(self) {
  if @tracker.steps != @steps or @tracker.sensor_count() != @filters.size { @fail_at("counts", 0) }
  for sensor, filter in @filters {
    expected = plain.estimate(filter, @steps, @tracker.interval)
    if plain.estimate_bits(@tracker.estimate(sensor)) != plain.estimate_bits(expected) {
      @fail_at("estimate", sensor)
    }

    if expected is some(e)
        and not [e.tilt, e.rate].all(band => band.value.is_finite() and band.sigma.is_finite()) {
      @fail_at("kind of number", sensor)
    }

    for limits in [Alarm {}, Alarm { max_rate: 2.0, sigmas: 1.0, max_silence: 0s }] {
      if @tracker.verdict(sensor, limits)
          != plain.verdict(filter, @steps, @tracker.interval, limits) {
        @fail_at("verdict", sensor)
      }
    }

    if @tracker.rejected_count(sensor) != filter.rejected { @fail_at("rejected count", sensor) }

    // `==` also fails on a NaN.
    if @tracker.sway(sensor) != plain.sway(filter) { @fail_at("sway", sensor) }
    if @tracker.wall_temperature(sensor) != plain.wall_temperature(filter) {
      @fail_at("wall temperature", sensor)
    }
  }
}

fn Trial.fail_at(self, what: Str, sensor: Int) -> never {
  fail Mismatch { what, sensor, step: @steps }
}

fn any_odd_settings(edit rng: Rng, kinds: Kinds) -> Settings {
  var settings = any_odd_uncorrected_settings(edit rng)
  if rng.chance(kinds.share_limited) { settings = with_any_limit(edit rng, settings) }
  if not rng.chance(kinds.share_corrected) { return settings }

  spreads: [Amount; 6] = [5e-324, 1e-150, 0.01, 0.1, 1.0, 1e12]
  lags: [Lag; 5] = [0s, 1us, 24h, 20_000h, (1 << 60) * 1us]
  Settings { ..settings, sway_spread: spreads[rng.below(6)], lag: lags[rng.below(5)] }
}

// Returns ordinary settings, the defaults, or ones at the ends of their ranges.
fn any_odd_uncorrected_settings(edit rng: Rng) -> Settings {
  if rng.chance(0.4) { return any_settings(edit rng) }
  if rng.chance(0.4) { return Settings {} }

  positives: [PositiveAmount; 3] = [1e-12, 1.0, 1e12]
  amounts: [Amount; 6] = [0.0, 5e-324, 1e-150, 1e-12, 1.0, 1e12]
  Settings {
    noise: positives[rng.below(3)],
    range: positives[rng.below(3)],
    tilt_wander: amounts[rng.below(6)],
    rate_wander: amounts[rng.below(6)],
    initial_rate_spread: amounts[rng.below(6)],
    jump_sigmas: positives[rng.below(3)],
  }
}

// Half of the batches are quiet, so that some walls become steady.
fn Trial.any_rows(edit self, rows: Size) -> Readings {
  (share_present, share_odd) = (@rng.float() * 1.5, if @rng.chance(0.5) { 0.0 } else { 0.3 })
  var batch = Readings { values: [], present: [] }
  for _ in 0..rows {
    for filter in @filters {
      edges = [filter.range, filter.range.nextafter(F64.infinity()), 0.0, 5e-324, 1e-300]
      odd = if @rng.chance(0.5) { any_junk(edit @rng) } else { edges[@rng.below(edges.size)] }
      size = if @rng.chance(share_odd) { odd } else { 0.1 * min(filter.range, 1.0) * @rng.float() }
      batch.values.push(if @rng.chance(0.5) { size } else { -size })
      batch.present.push(@rng.chance(min(share_present, 1.0)))
    }
  }

  @latest.grow_to(@filters.size, 0.0)
  if @rng.chance(@kinds.share_limited.sqrt()) { stick(edit @rng, edit batch, edit @latest) }
  batch
}
