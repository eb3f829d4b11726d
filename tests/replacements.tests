// What a caller sees when a sensor is replaced, and what was learned of the old one no longer
// holds.
import tilt { Settings, Tracker, Verdict }
import ./helpers { count, expect_alike, give, hourly, known, known_sway, runs, seasons }

const corrected = Settings { sway_spread: 0.1 }

// Gives a wall that's still but for its sway the hours from `first` to `last`.
fn sway_by(edit wall: Tracker, sway: F64, first: Size, last: Size) -> List<Verdict> {
  readings = hourly(first, last, hour => sway * (seasons(hour) - 10.0))
  give(edit wall, readings, hourly(first, last, seasons))[0]
}

test "a still wall whose sway changes is never drifting if its sensor is replaced" {
  settings = Settings { ..corrected, lag: 0s }
  var wall = Tracker(1, settings)
  _ = sway_by(edit wall, 0.02, 1, 17_532)
  var remounted = copy wall
  remounted.remount(0)
  verdicts = sway_by(edit remounted, 0.04, 17_533, 61_362)
  expect count(verdicts, :drifting) == 11_770

  wall.replace(0, settings)
  expect wall.steps == 17_532 and wall.verdict(0) == :silent
  expect wall.estimate(0) is none and wall.sway(0) is none and wall.wall_temperature(0) is none
  expect runs(sway_by(edit wall, 0.04, 17_533, 61_362)) == [(:unsure, 3813), (:steady, 40_017)]
  sway = known_sway(wall)
  expect sway.value.to_fixed(5) == "0.04000" and sway.sigma.to_fixed(6) == "0.000135"
}

test "a replaced sensor is like one that's added then, and its neighbors are as they were" {
  var tracker = Tracker(3)
  is_restored = each(false, true)
  for _ in 0..100 { tracker.step([4.0, 0.0, -1.4]) }
  var untouched = copy tracker
  tracker.replace(1, corrected)
  if is_restored { tracker = Tracker.restore(tracker.save()) }
  expect tracker.add_sensor(corrected) == 3
  if is_restored { tracker = Tracker.restore(tracker.save()) }

  var batched = copy tracker
  values = [4.0, 1.0, -1.4, 1.0, 4.0, 1.2, -1.4, 1.2]
  degrees = [15.0, 15.0, 15.0, 15.0, 20.0, 20.0, 20.0, 20.0]
  batched.feed_with_temperatures(values, [true; 8], degrees, [true; 8])
  for at in [0, 4] {
    row = values[at..at + 4].map(x => some(x))
    tracker.step_with_temperatures(row, degrees[at..at + 4].map(x => some(x)))
    if is_restored { tracker = Tracker.restore(tracker.save()) }
    untouched.step(row[..3])
  }

  expect tracker.sway(1) is not none and batched.save() == tracker.save()
  expect_alike(tracker, 1, tracker, 3)
  for sensor in [0, 2] { expect_alike(tracker, sensor, untouched, sensor) }
}

test "a replaced sensor keeps a jump that nobody has acknowledged, and no waiting remount" {
  var wall = Tracker(1)
  _ = give(edit wall, List.filled(100, some(0.0)) + [5.0, 5.0, 5.0])
  wall.remount(0)
  wall.replace(0, Settings { noise: 0.2 })
  if each(false, true) { wall = Tracker.restore(wall.save()) }
  expect wall.verdict(0) == :jumped and wall.estimate(0) is none and wall.rejected_count(0) == 0

  expect give(edit wall, [1.0, 1.2])[0] == [:jumped, :jumped]
  found = known(wall).tilt
  expect found.value.to_fixed(4) == "1.1000" and found.sigma.to_fixed(6) == "0.141421"
  wall.acknowledge(0)
  expect wall.verdict(0) == :unsure
}

test "a replaced sensor's first reading isn't a repeat of the old one's last" {
  settings = Settings { max_repeats: 0 }
  var wall = Tracker(1, settings)
  _ = give(edit wall, [1.0, 1.0])
  wall.replace(0, settings)
  _ = give(edit wall, [1.0])
  expect wall.rejected_count(0) == 0 and wall.estimate(0) is not none
}

test "a tracker whose last corrected or limited sensor is replaced is saved as if it never had one" {
  var tracker = Tracker(2, Settings { ..corrected, max_repeats: 3 })
  for sensor in 0..2 { tracker.replace(sensor, Settings {}) }
  expect tracker.save() == Tracker(2).save()
}
