// What a caller sees when a sensor is refitted, and comes back with another zero.
import tilt { Band, Settings, Tracker, Verdict }
import ./helpers {
  count, give, hourly, known, known_sway, lean, seasons, settled, settling_time, year,
}
import ./plain

test "a still wall stays steady through a remount, and its neighbor with none is drifting" {
  var pair = settled(2)
  pair.remount(0)
  first = give(edit pair, [0.3])
  found = known(pair)
  expect found.tilt == Band { value: 0.3, sigma: 0.1 }
  expect found.rate.value == 0.0 and found.rate.sigma.to_fixed(6) == "0.019606"

  rest = give(edit pair, List.filled(8765, some(0.3)))
  expect first[0] + rest[0] == List.filled(8766, Verdict.steady)
  expect count(first[1] + rest[1], :drifting) == 5569
}

test "a new zero is never far, and later readings are judged as usual" {
  var wall = settled()
  wall.remount(0)
  expect give(edit wall, [40.0])[0] == [:steady]
  expect known(wall).tilt.value == 40.0 and wall.rejected_count(0) == 0
  expect give(edit wall, [42.0, 42.0, 42.0])[0] == [:unsure, :unsure, :jumped]
}

test "a leaning wall stays drifting through a remount, and its neighbor with none is steady" {
  var pair = Tracker(2)
  _ = give(edit pair, hourly(1, settling_time, hour => lean(0.2, hour)))
  pair.remount(0)
  shifted = hourly(settling_time + 1, settling_time + year, hour => lean(0.2, hour) - 0.4)
  verdicts = give(edit pair, shifted)
  expect verdicts[0] == List.filled(8766, Verdict.drifting)
  expect known(pair).tilt.value.to_fixed(4) == "0.2000"
  expect known(pair).rate.value.to_fixed(4) == "0.2000"
  expect count(verdicts[1], :steady) == 658
}

test "a remount waits through gaps, rejected readings and restores, and in a batch" {
  var wall = settled(), verdicts = List<Verdict>()
  is_restored = each(false, true)
  for _ in 0..2 {
    wall.remount(0)
    if is_restored { wall = Tracker.restore(wall.save()) }
  }

  var batched = copy wall
  readings = List<F64?>.filled(24, none) + [some(F64.nan()), 600.0, 2.0]
  for reading in readings {
    expect known(wall).tilt.value == 0.0
    wall.step([reading])
    if is_restored { wall = Tracker.restore(wall.save()) }
    verdicts.push(wall.verdict(0))
  }

  expect verdicts == List.filled(24, Verdict.steady) + [:unsure, :unsure, :steady]
  expect known(wall).tilt == Band { value: 2.0, sigma: 0.1 } and wall.rejected_count(0) == 2

  // The gaps hold a value that would do for a new zero.
  batched.feed(readings.map(r => r else 7.0), readings.map(r => r is not none))
  expect batched.save() == wall.save() and batched.verdict(0) == :steady
}

test "a new zero ends a run of far readings, and isn't its third" {
  var wall = settled()
  expect give(edit wall, [2.0, 2.0])[0] == [:unsure, :unsure]
  wall.remount(0)
  expect wall.verdict(0) == :unsure
  expect give(edit wall, [5.0, 7.0, 7.0])[0] == [:steady, :unsure, :unsure]
  expect known(wall).tilt.value == 5.0 and wall.rejected_count(0) == 4
}

test "a corrected sensor's new zero needs a temperature, and keeps the sway" {
  var wall = Tracker(1, Settings { sway_spread: 0.1, lag: 0s })
  degrees = List.filled_by(43_830, i => seasons(i + 1))
  flags = degrees.map(_ => true)
  wall.feed_with_temperatures(degrees.map(t => 0.02 * (t - 10.0)), flags, degrees, flags)
  before = copy wall
  wall.remount(0)
  expect wall.steps == 43_830 and wall.wall_temperature(0) == before.wall_temperature(0)

  wall.step_with_temperatures([2.2], [none])
  expect wall.verdict(0) == :unsure
  wall.step_with_temperatures([2.2], [20.0])
  expect wall.verdict(0) == :steady and wall.rejected_count(0) == 1
  (found, sway) = (known(wall).tilt, known_sway(wall))
  expect found.value.to_fixed(4) == "2.0000" and found.sigma.to_fixed(6) == "0.100009"
  expect sway.value.to_fixed(5) == "0.02000" and sway.sigma.to_fixed(6) == "0.000135"
  expect wall.sway(0) == before.sway(0)
}

test "remounting a sensor that has no estimate does nothing" {
  var pair = Tracker(2)
  _ = give(edit pair, List.filled(each(0, 1), some(600.0)))
  before = pair.save()
  pair.remount(0)
  expect pair.save() == before

  _ = give(edit pair, [1.0, 1.2])
  found = known(pair).tilt
  expect found.value.to_fixed(4) == "1.1000" and found.sigma.to_fixed(6) == "0.070711"
  expect plain.estimate_bits(pair.estimate(0)) == plain.estimate_bits(pair.estimate(1))
}

// It's the one reading that the quick look for far ones would let by.
test "a new zero that's just what was predicted still restarts the tilt" {
  var wall = settled()
  wall.remount(0)
  wall.step([0.0])
  expect known(wall).tilt == Band { value: 0.0, sigma: 0.1 }
}

test "a remount doesn't hide a jump that nobody has acknowledged" {
  var wall = settled()
  expect give(edit wall, [2.0, 2.0, 2.0])[0] == [:unsure, :unsure, :jumped]
  wall.remount(0)
  expect give(edit wall, [none, 5.0, 5.0])[0] == [:jumped, :jumped, :jumped]
  expect known(wall).tilt.value == 5.0 and wall.rejected_count(0) == 2
  wall.acknowledge(0)
  expect wall.verdict(0) == :steady
}

test "acknowledging a jump doesn't cancel a remount" {
  var wall = settled()
  _ = give(edit wall, [2.0, 2.0, 2.0])
  wall.remount(0)
  wall.acknowledge(0)
  expect give(edit wall, [5.0])[0] == [:steady] and known(wall).tilt.value == 5.0
}

test "a junk new zero is believed, until a jump undoes it" {
  var wall = settled()
  wall.remount(0)
  expect give(edit wall, [400.0, 0.3, 0.3, 0.3])[0] == [:steady, :unsure, :unsure, :jumped]
  expect known(wall).tilt.value == 0.3 and known(wall).rate.value == 0.0
}

test "a new zero waits for a reading that isn't a repeat and has a temperature" {
  var wall = Tracker(1, Settings { sway_spread: 0.1, max_repeats: 1 })
  _ = give(edit wall, [1.0, 1.0], [15.0, 15.0])
  wall.remount(0)
  wall.skip(200)
  expect give(edit wall, [1.0], [20.0])[0] == [:silent] and wall.rejected_count(0) == 1
  wall.skip(24)
  expect give(edit wall, [3.0], [none])[0] == [:silent] and wall.rejected_count(0) == 2
  expect give(edit wall, [3.0], [20.0])[0] == [:unsure] and wall.rejected_count(0) == 2
  expect give(edit wall, [3.0], [20.0])[0] == [:unsure] and wall.rejected_count(0) == 3
  found = known(wall).tilt
  expect found.value.to_fixed(4) == "3.0000" and found.sigma.to_fixed(4) == "0.9795"
  expect wall.wall_temperature(0).map(degrees => degrees.to_fixed(3)) == "19.754"
}
