// What a caller sees when a sensor sticks, and repeats its last reading.
import tilt { Band, Settings, Tracker }
import ./helpers { give, hourly, known, lean, runs, settling_time, year }

// Returns the first sensor's count of rejected readings after each.
fn rejections(edit tracker: Tracker, readings: [F64?], temperature: F64? = none) -> List<Int> {
  var counts = List<Int>()
  for reading in readings {
    _ = give(edit tracker, [reading], [temperature])
    counts.push(tracker.rejected_count(0))
  }

  counts
}

test "a stuck sensor goes silent, and its neighbor with no limit calls a leaning wall steady" {
  var pair = Tracker(1, Settings { max_repeats: 24 })
  _ = pair.add_sensor()
  leaning = hourly(1, settling_time, hour => lean(0.2, hour))
  _ = give(edit pair, leaning)
  verdicts = give(edit pair, List.filled(year, leaning[leaning.size - 1]))
  expect runs(verdicts[0]) == [(:drifting, 2365), (:silent, 6401)]
  expect pair.rejected_count(0) == 8742
  expect known(pair).tilt.value.to_fixed(5) == "0.59997"
  expect known(pair).rate.value.to_fixed(5) == "0.19998"
  expect runs(verdicts[1]) == [(:drifting, 943), (:unsure, 6399), (:steady, 1424)]
  expect pair.rejected_count(1) == 0
}

test "gaps, NaNs and readings out of range neither end a streak nor add to it" {
  var wall = Tracker(1, Settings { max_repeats: 1 })
  readings = [some(1.0), 1.0, none, F64.nan(), 600.0, 1.0, 1.2, 1.2, 1.2]
  expect rejections(edit wall, readings) == [0, 0, 0, 1, 2, 3, 3, 3, 4]
  found = known(wall).tilt
  expect found.value.to_fixed(4) == "1.1000" and found.sigma.to_fixed(6) == "0.050003"
}

test "a remount doesn't end a streak, and a rejected repeat isn't its new zero" {
  var wall = Tracker(1, Settings { max_repeats: 0 })
  _ = give(edit wall, [1.0])
  wall.remount(0)
  expect rejections(edit wall, [1.0, 5.0]) == [1, 1]
  expect known(wall).tilt == Band { value: 5.0, sigma: 0.1 }
}

test "a first reading of 0 isn't a repeat, and -0.0 repeats it" {
  var wall = Tracker(1, Settings { max_repeats: 0 })
  expect rejections(edit wall, [0.0, -0.0, 0.0]) == [0, 1, 2]
}

test "a far reading starts a streak, and its rejected repeats don't make a jump" {
  var wall = Tracker(1, Settings { max_repeats: 1 })
  expect rejections(edit wall, [0.0, 9.0, 9.0, 9.0, 9.0]) == [0, 1, 2, 3, 4]
  expect wall.verdict(0) == :unsure and known(wall).tilt.value == 0.0

  // Nor did they end the run of far readings.
  expect rejections(edit wall, [9.1]) == [4] and wall.verdict(0) == :jumped
}

test "a corrected sensor's streak is of its readings as they're given, used or not" {
  var wall = Tracker(1, Settings { sway_spread: 0.1, lag: 0s, max_repeats: 0 })
  expect rejections(edit wall, [1.0]) == [1]
  expect rejections(edit wall, [1.0, 1.1], 15.0) == [2, 2]
  expect rejections(edit wall, [1.1], 20.0) == [3] and wall.wall_temperature(0) == 20.0

  // A different reading ends the streak, though it has no temperature.
  expect rejections(edit wall, [1.2]) == [4]
  expect rejections(edit wall, [1.1], 15.0) == [4]
}

test "the largest limit is never reached" {
  var wall = Tracker(1, Settings { max_repeats: Int.max_value() })
  expect rejections(edit wall, [1.0, 1.0, 1.0]) == [0, 0, 0]
}
