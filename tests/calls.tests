// Gives a tracker rows in each of the ways that a caller could, which all have to agree.
import tilt { Estimate, Tracker, Verdict }
import ./plain

pub fn known(tracker: Tracker, sensor: Int = 0) -> Estimate {
  tracker.estimate(sensor) else panic("no estimate")
}

// Gives every sensor each reading in turn, with any temperature for it. Returns each sensor's
// verdicts, as how many times in a row it had each.
pub fn give(
  edit tracker: Tracker,
  readings: [F64?],
  temperatures: [F64?] = [],
) -> List<List<(Verdict, Int)>> {
  width = tracker.sensor_count()
  values = readings.flat_map(reading => List.filled(width, reading))
  var degrees = temperatures.flat_map(temperature => List.filled(width, temperature))
  degrees.grow_to(values.size, none)

  var batched = copy tracker, restored = Tracker.restore(tracker.save())
  batched.feed_with_temperatures(
    values.map(x => x else 0.0),
    values.map(x => x is not none),
    degrees.map(x => x else 0.0),
    degrees.map(x => x is not none),
  )

  var verdicts = List.filled(width, List<Verdict>())
  for at in 0..values.size by width {
    tracker.step_with_temperatures(values[at..at + width], degrees[at..at + width])
    restored.step_with_temperatures(values[at..at + width], degrees[at..at + width])
    restored = Tracker.restore(restored.save())
    for sensor in 0..width {
      expect restored.verdict(sensor) == tracker.verdict(sensor)
      verdicts[sensor].push(tracker.verdict(sensor))
    }
  }

  for sensor in 0..width {
    expect_alike(batched, sensor, tracker, sensor)
    expect_alike(restored, sensor, tracker, sensor)
  }

  verdicts.map(own => own.chunks_by(verdict => verdict).map(run => (run[0], Int(run.size))))
}

// Compares all that a caller can read of two sensors.
pub fn expect_alike(a: Tracker, i: Int, b: Tracker, j: Int) {
  expect plain.estimate_bits(a.estimate(i)) == plain.estimate_bits(b.estimate(j))
  expect a.sway(i) == b.sway(j) and a.wall_temperature(i) == b.wall_temperature(j)
  expect a.verdict(i) == b.verdict(j) and a.rejected_count(i) == b.rejected_count(j)
}
