// What a caller sees when a sensor gives junk, or its wall moves suddenly.
import random
import tilt { Alarm, Estimate, Settings, Tracker, Verdict }

// Returns a tracker of one sensor, which has read exactly 0 every hour for two years.
fn still_wall(settings: Settings = Settings {}) -> Tracker {
  var tracker = Tracker(1, settings)
  tracker.feed(List.filled(17_532, 0.0), List.filled(17_532, true))
  expect tracker.verdict(0) == :steady
  tracker
}

fn known(tracker: Tracker, sensor: Int = 0) -> Estimate {
  tracker.estimate(sensor) else panic("no estimate")
}

// Takes a step for each reading, and returns the verdict after each.
fn verdicts(edit wall: Tracker, readings: [F64?]) -> List<Verdict> {
  var found = List<Verdict>()
  for reading in readings {
    wall.step([reading])
    found.push(wall.verdict(0))
  }

  found
}

test "a wall that reads beyond its range is unsure, and then silent" {
  var wall = still_wall()
  expect verdicts(edit wall, List.filled(168, some(600.0))) == List.filled(168, Verdict.unsure)
  expect verdicts(edit wall, List.filled(32, some(600.0))) == List.filled(32, Verdict.silent)
  expect wall.rejected_count(0) == 200
}

test "a rejected reading leaves a wall unsure until one is used, even after a restore" {
  var wall = still_wall()
  expect verdicts(edit wall, [each(F64.nan(), -600.0), none]) == [:unsure, :unsure]
  wall = Tracker.restore(wall.save())
  expect wall.verdict(0, Alarm { max_rate: 1e6 }) == :unsure
  expect verdicts(edit wall, [none, 0.0, none]) == [:unsure, :steady, :steady]
}

test "one wild reading acts as a gap, and the wall is steady again after it" {
  var wall = still_wall(), twin = still_wall()
  expect verdicts(edit wall, [400.0]) == [:unsure] and wall.rejected_count(0) == 1
  twin.step([none])
  expect wall.estimate(0) == twin.estimate(0)
  expect verdicts(edit wall, List.filled(8766, some(0.0))).all(verdict => verdict is :steady)
}

// The junk is of any size, up to ten times the range. The twin has gaps in its place.
test "one or two junk readings barely move a settled wall's estimate" (seed: u32) {
  var rng = random.new(seed), pair = Tracker(2)
  tilt = 100.0 * rng.normal()
  for _ in 0..2000 { pair.step([some(tilt + 0.1 * rng.normal()); 2]) }

  for _ in 0..rng.between(1, 2) {
    junk = tilt + rng.normal().sign() * F64(10).pow(4.7 * rng.float() - 1.0)
    pair.step([junk, none])
  }

  for _ in 0..100 {
    (found, twin) = (known(pair, 0), known(pair, 1))
    expect twin.tilt.low() <= found.tilt.value <= twin.tilt.high()
    expect twin.rate.low() <= found.rate.value <= twin.rate.high()
    pair.step([some(tilt + 0.1 * rng.normal()); 2])
  }
}
