// Estimates the tilt and drift of a building's walls from noisy sensor readings with gaps in them.

pub module

import ./alarm
import ./bank { Bank }
import ./bank/lanes { lanes }
import ./estimate
import ./model { Filter }
import ./readout { Readout }
import ./snapshot
import ./status { Status }
import ./tests/plain

pub type Lag = model.Lag
pub type RepeatLimit = model.RepeatLimit

pub type Settings = model.Settings
pub type Amount = model.Amount
pub type PositiveAmount = model.PositiveAmount
pub type Interval = model.Interval
pub type Estimate = estimate.Estimate
pub type Band = estimate.Band
pub type Alarm = alarm.Alarm
pub type Verdict = alarm.Verdict
pub type RestoreError = snapshot.RestoreError

// The readings weren't whole rows, with one value and one flag for each sensor. If a batch's stated
// width was wrong, these are the values and flags in one of its rows.
pub data WrongShape { sensors: Size, values: Int, flags: Int }

WrongShape is Shown {
  fn text(self) -> Text {
    "{@values} values and {@flags} flags aren't the right number for {@sensors} sensors"
  }
}

// There wasn't one temperature, and one flag for it, for each reading.
pub data WrongTemperatures { readings: Size, temperatures: Size, flags: Size }

WrongTemperatures is Shown {
  fn text(self) -> Text {
    "{@temperatures} temperatures and {@flags} flags don't match {@readings} readings"
  }
}

// A filter for each sensor. Sensors are numbered from 0, and time moves one interval in each step.
pub type Tracker {
  bank: Bank,
  readout: Readout,
  pub readonly interval: Interval,
  pub readonly steps: Size,
} where readout.size() == bank.blocks.size * lanes
  claim every i in 0..@bank.size { @bank.get(i).is_sound(@steps) }
  // The kept estimates are never stale.
  claim @readout.interval == @interval
  claim every i in 0..@bank.size { @readout.is_current(i, @bank.get(i), @steps) }
  claim every method { @interval == old @interval }

pub fn Tracker.new(
  sensors: Size,
  settings: Settings = Settings {},
  interval: Interval = 1h,
) -> Tracker {
  claim never panics
  claim result.sensor_count() == sensors and result.interval == interval and result.steps == 0
  claim every i in 0..sensors {
    identical(result.filter(i), plain.new_filter(settings, interval))
  }

  bank = Bank.filled(sensors, Filter(settings, interval))
  Tracker { readout: Readout.of(bank, 0, interval), bank, interval, steps: 0 }
}

pub fn Tracker.sensor_count(self) -> Size { @bank.size }

// All that's remembered of a sensor, which its estimate is worked out from.
internal spec fn Tracker.filter(self, sensor: Int) -> Filter {
  require 0 <= sensor < @sensor_count()

  @bank.get(sensor)
}

// Adds a sensor at the end of each later row, and returns its number.
pub fn Tracker.add_sensor(edit self, settings: Settings = Settings {}) -> Int {
  claim result == old @sensor_count() and @sensor_count() == result + 1 and @steps == old @steps
  claim identical(@filter(result), plain.new_filter(settings, @interval))
  claim every i in 0..result { identical(@filter(i), (old self).filter(i)) }
  claim never panics

  @bank.push(Filter(settings, @interval))
  @readout.grow_to(@bank.blocks.size * lanes)
  @readout.forget(@bank.size - 1)
  @bank.size - 1
}

// Takes one step, with a reading or none for each sensor.
pub fn Tracker.step(edit self, readings: [F64?]) fails WrongShape {
  claim fails == (readings.size != old @sensor_count())
  claim if fails { identical(self, old self) } else { @steps == old @steps + 1 }
  claim @sensor_count() == old @sensor_count()
  claim if succeeds {
    every i in 0..@sensor_count() {
      identical(@filter(i), plain.stepped((old self).filter(i), readings[i], @steps))
    }
  }

  check_row(readings.size, @bank.size)
  @steps += 1
  @bank.step(readings, @steps)
  @readout.update(@bank, @steps)
}

// The same, with a temperature in °C or none for each sensor too. Only corrected sensors use them.
pub fn Tracker.step_with_temperatures(edit self, readings: [F64?], temperatures: [F64?])
    fails WrongShape | WrongTemperatures {
  claim succeeds == (readings.size == old @sensor_count() and temperatures.size == readings.size)
  claim if fails { identical(self, old self) } else { @steps == old @steps + 1 }
  claim @sensor_count() == old @sensor_count()
  claim if succeeds {
    every i in 0..@sensor_count() {
      identical(
        @filter(i),
        plain.stepped((old self).filter(i), readings[i], @steps, temperatures[i]),
      )
    }
  }

  check_row(readings.size, @bank.size)
  check_temperatures(readings.size, temperatures.size, temperatures.size)
  @steps += 1
  @bank.step(readings, @steps, temperatures)
  @readout.update(@bank, @steps)
}

// Takes a step for each row of `values`, oldest first. A row has a value for each sensor, and
// `present` has a flag for each value. Where that's false, the value can be anything.
//
// `width` is how many values the caller laid out in each row. Without it, rows that were meant for
// another number of sensors are taken whenever the total happens to divide.
pub fn Tracker.feed(edit self, values: [F64], present: [Bool], width: Int? = none)
    fails WrongShape {
  spec sensors = old @sensor_count()
  spec is_whole_rows = if sensors == 0 { values.is_empty() } else { values.size % sensors == 0 }
  spec fits = is_whole_rows and present.size == values.size and (width is none or width == sensors)

  claim succeeds == fits
  claim if fails { identical(self, old self) }
  claim if succeeds {
    @steps == old @steps + (if sensors == 0 { 0 } else { values.size / sensors })
  }

  claim @sensor_count() == sensors
  claim if succeeds {
    every i in 0..sensors {
      identical(
        @filter(i),
        plain.after_all(
          (old self).filter(i),
          plain.column(values, present, i, sensors),
          plain.outage(values.size / sensors),
          old @steps,
        ),
      )
    }
  }

  rows = count_rows(values.size, present.size, @bank.size, width)
  @bank.feed(values, present, @steps)
  @steps += rows
  @readout.update(@bank, @steps)
}

// The same, with a temperature in °C for each value, and in `measured` a flag for each of those.
// Where that's false, the temperature can be anything. Only corrected sensors use them.
pub fn Tracker.feed_with_temperatures(
  edit self,
  values: [F64],
  present: [Bool],
  temperatures: [F64],
  measured: [Bool],
  width: Int? = none,
) fails WrongShape | WrongTemperatures {
  spec sensors = old @sensor_count()
  spec is_whole_rows = if sensors == 0 { values.is_empty() } else { values.size % sensors == 0 }
  spec fits = is_whole_rows and present.size == values.size and (width is none or width == sensors)
  spec has_temperatures = temperatures.size == values.size and measured.size == values.size

  claim succeeds == (fits and has_temperatures)
  claim (fails WrongShape) == not fits
  claim if fails { identical(self, old self) }
  claim if succeeds {
    @steps == old @steps + (if sensors == 0 { 0 } else { values.size / sensors })
  }

  claim @sensor_count() == sensors
  claim if succeeds {
    every i in 0..sensors {
      identical(
        @filter(i),
        plain.after_all(
          (old self).filter(i),
          plain.column(values, present, i, sensors),
          plain.column(temperatures, measured, i, sensors),
          old @steps,
        ),
      )
    }
  }

  rows = count_rows(values.size, present.size, @bank.size, width)
  check_temperatures(values.size, temperatures.size, measured.size)
  @bank.feed(values, present, @steps, temperatures, measured)
  @steps += rows
  @readout.update(@bank, @steps)
}

fn check_row(readings: Int, sensors: Size) fails WrongShape {
  if readings != sensors {
    fail WrongShape { sensors, values: readings, flags: readings }
  }
}

fn count_rows(values: Size, flags: Size, sensors: Size, width: Int?) -> Size fails WrongShape {
  if width is some(stated) { check_row(stated, sensors) }
  rows = if sensors == 0 { 0 } else { values / sensors }
  if values != rows * sensors or flags != values { fail WrongShape { sensors, values, flags } }
  rows
}

fn check_temperatures(readings: Size, temperatures: Size, flags: Size) fails WrongTemperatures {
  if temperatures != readings or flags != readings {
    fail WrongTemperatures { readings, temperatures, flags }
  }
}

// Takes steps in which no sensor gave a reading, as when the logger was off. It costs as much as
// feeding that many rows, since a shortcut would round differently.
pub fn Tracker.skip(edit self, steps: Size) {
  claim @sensor_count() == old @sensor_count() and @steps == old @steps + steps
  claim every i in 0..@sensor_count() {
    identical(
      @filter(i),
      plain.after_all((old self).filter(i), plain.outage(steps), plain.outage(steps), old @steps),
    )
  }

  values = List.filled(@bank.size, F64.nan())
  present = List.filled(@bank.size, false)
  for done in 0..steps {
    invariant @bank.size == old @bank.size and @steps == old @steps + done
    invariant every i in 0..@bank.size {
      identical(
        @filter(i),
        plain.after_all((old self).filter(i), plain.outage(done), plain.outage(done), old @steps),
      )
    }

    spec before = @bank
    @bank.feed(values, present, @steps)
    @steps += 1

    // Without this, the proof needs a long search.
    prove every i in 0..@bank.size {
      identical(@bank.get(i), plain.stepped(before.get(i), none, @steps))
    }
  }

  @readout.update(@bank, @steps)
}

// Returns a sensor's estimate as of the last step, or none if it has never given a usable reading.
// A corrected sensor's tilt is the tilt at 10 °C.
pub inline fn Tracker.estimate(self, sensor: Int) -> Estimate? {
  require 0 <= sensor < @sensor_count()

  spec f = @filter(sensor)
  spec expected = plain.estimate(f, @steps, @interval)

  claim never panics
  claim (result is none) == (expected is none)
  claim if result is some(e) and expected is some(p) {
    identical(e.tilt.value, p.tilt.value) and e.silence == p.silence
  }

  claim if readout.is_arithmetic_right(
    plain.whole_variances(f).0,
    f.rate,
    plain.whole_variances(f).1,
    model.in_years(@interval),
  ) {
    identical(result, expected)
  }

  @readout.estimate(sensor)
}

// Returns the tilt per °C of a corrected sensor's wall, once the sensor has an estimate.
pub fn Tracker.sway(self, sensor: Int) -> Band? {
  require 0 <= sensor < @sensor_count()

  claim identical(result, plain.sway(@filter(sensor)))
  claim (result is none) == (@filter(sensor).sway is none or @estimate(sensor) is none)
  claim never panics

  found = try @bank.sway(sensor)
  if @estimate(sensor) is none { return none }
  Band { value: found.value, sigma: found.variance.sqrt() }
}

// Returns the temperature in °C of a corrected sensor's wall, once it has had a usable one.
pub fn Tracker.wall_temperature(self, sensor: Int) -> F64? {
  require 0 <= sensor < @sensor_count()

  claim identical(result, plain.wall_temperature(@filter(sensor)))
  claim never panics

  found = try @bank.sway(sensor)
  if found.last_measured == 0 { none } else { found.wall_temperature }
}

pub inline fn Tracker.verdict(self, sensor: Int, limits: Alarm = Alarm {}) -> Verdict {
  require 0 <= sensor < @sensor_count()

  spec status = @filter(sensor).status
  spec by_estimate = limits.verdict(@estimate(sensor))

  claim (result is :jumped) == status.has_jumped
  claim if status.is_latest_rejected { result is not :steady }

  // Otherwise all that's claimed of an Alarm holds here, though the default one's verdicts are
  // kept.
  claim if not status.has_jumped {
    result
      == if status.is_latest_rejected and by_estimate is :steady { :unsure } else { by_estimate }
  }

  claim never panics

  @readout.verdict_by(limits, sensor)
}

// Clears the mark that a jump left on a sensor, if there is one. A later jump marks it again.
pub fn Tracker.acknowledge(edit self, sensor: Int) {
  require 0 <= sensor < @sensor_count()

  claim @sensor_count() == old @sensor_count() and @steps == old @steps
  claim identical(@filter(sensor), plain.acknowledged((old self).filter(sensor)))
  claim every i in 0..@sensor_count() { i == sensor or identical(@filter(i), (old self).filter(i)) }
  claim every i in 0..@sensor_count() { identical(@estimate(i), (old self).estimate(i)) }
  claim never panics

  @bank.acknowledge(sensor)
  @readout.set_status(sensor, @bank.status(sensor))
}

// Says that a sensor was refitted, so its next usable reading is a new zero, and restarts its tilt.
// It does nothing if the sensor has no estimate. The mark of an earlier jump stays until it's
// acknowledged, since that move may have been real.
pub fn Tracker.remount(edit self, sensor: Int) {
  require 0 <= sensor < @sensor_count()

  claim @sensor_count() == old @sensor_count() and @steps == old @steps
  claim identical(@filter(sensor), plain.remounted((old self).filter(sensor)))
  claim every i in 0..@sensor_count() { i == sensor or identical(@filter(i), (old self).filter(i)) }
  claim every i in 0..@sensor_count() { identical(@estimate(i), (old self).estimate(i)) }
  claim never panics

  @bank.remount(sensor)
  @readout.set_status(sensor, @bank.status(sensor))
}

// Starts a sensor afresh, just like one that's added with these settings. It keeps only its number,
// and the mark of a jump that nobody has acknowledged.
pub fn Tracker.replace(edit self, sensor: Int, settings: Settings) {
  require 0 <= sensor < @sensor_count()

  claim @sensor_count() == old @sensor_count() and @steps == old @steps
  claim identical(@filter(sensor), plain.replaced((old self).filter(sensor), settings, @interval))
  claim @estimate(sensor) is none
  claim @verdict(sensor) == if (old self).verdict(sensor) is :jumped { :jumped } else { :silent }
  claim every i in 0..@sensor_count() { i == sensor or identical(@filter(i), (old self).filter(i)) }
  claim every i in 0..@sensor_count() {
    i == sensor or identical(@estimate(i), (old self).estimate(i))
  }

  claim never panics

  kept = Status { has_jumped: @bank.status(sensor).has_jumped }
  @bank.set(sensor, Filter { ..Filter(settings, @interval), status: kept })
  @readout.forget(sensor)
  @readout.set_status(sensor, kept)
}

// Counts a sensor's readings that were marked present, but were outside its range, not numbers,
// repeats beyond its limit, far from the prediction and not a jump, or lacked a fresh temperature.
// Each acted as a gap.
pub fn Tracker.rejected_count(self, sensor: Int) -> Int {
  require 0 <= sensor < @sensor_count()

  claim result == @filter(sensor).rejected and 0 <= result <= @steps
  claim never panics

  @bank.get(sensor).rejected
}

// Returns the whole state, settings included, for the caller to keep wherever it likes.
pub fn Tracker.save(self) -> List<u8> {
  claim never panics

  snapshot.encode(@interval, @steps, @bank)
}

// Returns a tracker that goes on exactly as the one that was saved would have.
pub fn Tracker.restore(saved: [u8]) -> Tracker fails RestoreError {
  claim (fails :damaged) == not snapshot.has_checksum(saved)
  claim never panics

  state = snapshot.decode(saved)
  (bank, interval, steps) = (Bank.of(state.filters), state.interval, state.steps)
  Tracker { readout: Readout.of(bank, steps, interval), bank, interval, steps }
}
