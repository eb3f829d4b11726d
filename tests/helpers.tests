// The helpers that every test of a whole tracker uses.
import math { tau }
import tilt { Band, Estimate, Settings, Tracker, Verdict }
import ./plain

// In hours.
pub const year = 8766
pub const settling_time = 2 * year

// Returns a tracker whose sensors have read exactly 0 every hour for two years, and are steady.
pub fn settled(
  sensors: Size = 1,
  settings: Settings = Settings {},
  temperature: F64? = none,
) -> Tracker {
  var tracker = Tracker(sensors, settings)
  flags = List.filled(settling_time * sensors, true)
  zeros = flags.map(_ => 0.0)
  match temperature {
    some(degrees) => tracker.feed_with_temperatures(zeros, flags, flags.map(_ => degrees), flags)
    none => tracker.feed(zeros, flags)
  }

  for sensor in 0..sensors { expect tracker.verdict(sensor) == :steady }
  tracker
}

pub fn known(tracker: Tracker, sensor: Int = 0) -> Estimate {
  tracker.estimate(sensor) else panic("no estimate")
}

pub fn known_sway(tracker: Tracker, sensor: Int = 0) -> Band {
  tracker.sway(sensor) else panic("no sway")
}

// The air's temperature in °C.
pub fn seasons(hour: Int) -> F64 { 10.0 + 10.0 * (tau * F64(hour) / F64(year)).sin() }

// How far a wall that leans by `rate` a year has moved.
pub fn lean(rate: F64, hour: Int) -> F64 { rate * F64(hour) / F64(year) }

// Returns a reading or a temperature for each hour from `first` to `last`.
pub fn hourly(first: Size, last: Size, at: fn(Int) -> F64) -> List<F64?> {
  List.filled_by(last - first + 1, i => some(at(first + i)))
}

// Gives every sensor each reading in turn, with any temperature for it. Returns each sensor's
// verdict after each. Copies get the same in one batch, and with a restore after every step, and
// they all have to agree. With `acknowledges`, each jump is acknowledged once its verdict is read.
pub fn give(
  edit tracker: Tracker,
  readings: [F64?],
  temperatures: [F64?] = [],
  acknowledges: Bool = false,
) -> List<List<Verdict>> {
  width = tracker.sensor_count()
  values = readings.flat_map(reading => List.filled(width, reading))
  var degrees = temperatures.flat_map(temperature => List.filled(width, temperature))
  degrees.grow_to(values.size, none)

  var batched = copy tracker, restored = Tracker.restore(tracker.save())
  batched.feed_with_temperatures(
    values.map(x => x else 0.0),
    values.map(x => x is not none),
    degrees.map(x => x else 0.0),
    degrees.map(x => x is not none),
  )

  var verdicts = List.filled(width, List<Verdict>())
  for at in 0..values.size by width {
    (row, its_degrees) = (values[at..at + width], degrees[at..at + width])
    if temperatures.is_empty() {
      tracker.step(row)
    } else {
      tracker.step_with_temperatures(row, its_degrees)
    }

    restored.step_with_temperatures(row, its_degrees)
    restored = Tracker.restore(restored.save())
    for sensor in 0..width {
      expect restored.verdict(sensor) == tracker.verdict(sensor)
      verdicts[sensor].push(tracker.verdict(sensor))
      if acknowledges {
        tracker.acknowledge(sensor)
        restored.acknowledge(sensor)
        batched.acknowledge(sensor)
      }
    }
  }

  for sensor in 0..width {
    expect_alike(batched, sensor, tracker, sensor)
    expect_alike(restored, sensor, tracker, sensor)
  }

  verdicts
}

// Returns each verdict with how many times in a row it came.
pub fn runs(verdicts: [Verdict]) -> List<(Verdict, Int)> {
  verdicts.chunks_by(verdict => verdict).map(run => (run[0], Int(run.size)))
}

pub fn count(verdicts: [Verdict], wanted: Verdict) -> Int {
  verdicts.count(verdict => verdict == wanted)
}

// Compares all that a caller can read of two sensors.
pub fn expect_alike(a: Tracker, i: Int, b: Tracker, j: Int) {
  expect plain.estimate_bits(a.estimate(i)) == plain.estimate_bits(b.estimate(j))
  expect a.sway(i) == b.sway(j) and a.wall_temperature(i) == b.wall_temperature(j)
  expect a.verdict(i) == b.verdict(j) and a.rejected_count(i) == b.rejected_count(j)
}
