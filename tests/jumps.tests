// What a caller sees when a sensor gives junk, or its wall moves suddenly.
import random
import tilt { Alarm, Band, Estimate, Settings, Tracker, Verdict }
import ./helpers { give, known, settled }

test "a wall that reads beyond its range is unsure, and then silent" {
  var wall = settled()
  expect give(edit wall, List.filled(168, some(600.0)))[0] == List.filled(168, Verdict.unsure)
  expect give(edit wall, List.filled(32, some(600.0)))[0] == List.filled(32, Verdict.silent)
  expect wall.rejected_count(0) == 200
}

test "a rejected reading leaves a wall unsure until one is used, even after a restore" {
  var wall = settled()
  expect give(edit wall, [each(F64.nan(), -600.0), none])[0] == [:unsure, :unsure]
  wall = Tracker.restore(wall.save())
  expect wall.verdict(0, Alarm { max_rate: 1e6 }) == :unsure
  expect give(edit wall, [none, 0.0, none])[0] == [:unsure, :steady, :steady]
}

test "one wild reading acts as a gap, and the wall is steady again after it" {
  var wall = settled(), twin = settled()
  expect give(edit wall, [400.0])[0] == [:unsure] and wall.rejected_count(0) == 1
  twin.step([none])
  expect wall.estimate(0) == twin.estimate(0)
  expect give(edit wall, List.filled(8766, some(0.0)))[0].all(verdict => verdict is :steady)
}

// The junk is of any size, up to ten times the range. The twin has gaps in its place.
test "one or two junk readings barely move a settled wall's estimate" (seed: u32) {
  var rng = random.new(seed), pair = Tracker(2)
  tilt = 100.0 * rng.normal()
  for _ in 0..2000 { pair.step([some(tilt + 0.1 * rng.normal()); 2]) }

  for _ in 0..rng.between(1, 2) {
    junk = tilt + rng.normal().sign() * F64(10).pow(4.7 * rng.float() - 1.0)
    pair.step([junk, none])
  }

  for _ in 0..100 {
    (found, twin) = (known(pair, 0), known(pair, 1))
    expect twin.tilt.low() <= found.tilt.value <= twin.tilt.high()
    expect twin.rate.low() <= found.rate.value <= twin.rate.high()
    pair.step([some(tilt + 0.1 * rng.normal()); 2])
  }
}

test "a reading is used within jump_sigmas of the prediction, and rejected beyond" {
  var near = settled(), far = settled(), lenient = settled(1, Settings { jump_sigmas: 30.0 })
  expect give(edit near, [1.0])[0] == [:steady] and known(near).tilt.value.to_fixed(6) == "0.001367"
  expect give(edit far, [1.01])[0] == [:unsure] and known(far).tilt.value == 0.0
  lenient.step([2.0])
  expect known(lenient).tilt.value.to_fixed(6) == "0.002734" and lenient.rejected_count(0) == 0
}

// The first reading leaves a variance of 1/2, so the next has one of 3/2. The limit's square is
// often rounded, and that mustn't matter.
test "a reading exactly at the limit isn't far, and the next number is" {
  (sigmas, sign) = (F64(each(1..=16)) / 20.0, each(-1.0, 1.0))
  settings = Settings {
    noise: 1.0,
    range: 1.0,
    tilt_wander: 0.0,
    rate_wander: 0.0,
    initial_rate_spread: 0.0,
    jump_sigmas: sigmas,
  }

  var pair = Tracker(2, settings)
  pair.step([0.0, 0.0])
  limit = sigmas * F64(1.5).sqrt()
  pair.step([sign * limit, sign * limit.nextafter(1.0)])
  expect pair.rejected_count(0) == 0 and pair.rejected_count(1) == 1
}

test "a reading that's used ends a run" {
  var wall = settled()
  expect give(edit wall, [2.0, 2.0, 0.0, 2.0, 2.0])[0]
    == [:unsure, :unsure, :steady, :unsure, :unsure]
  expect known(wall).tilt.value == 0.0 and wall.rejected_count(0) == 4
}

test "the third far reading becomes the tilt, whichever sides the three fell on" {
  var wall = settled(), twin = settled()
  _ = give(edit wall, [each(2.0, -2.0), each(2.0, -300.0), 2.0])
  twin.skip(3)
  expect known(wall)
    == Estimate { tilt: Band { value: 2.0, sigma: 0.1 }, rate: known(twin).rate, silence: 0s }
  expect wall.rejected_count(0) == 2
}

test "a sensor's first usable reading is never far" {
  var tracker = Tracker(1, Settings { jump_sigmas: 1e-12 })
  _ = give(edit tracker, [none, F64.nan(), 600.0, 400.0])
  expect known(tracker).tilt.value.is_near(400.0, 1e-3) and tracker.rejected_count(0) == 2
}

test "a wall that starts to read 2.0 has jumped after three readings, until it's acknowledged" {
  var wall = settled()
  expect give(edit wall, [2.0, 2.0, 2.0])[0] == [:unsure, :unsure, :jumped]
  found = known(wall)
  expect found.tilt == Band { value: 2.0, sigma: 0.1 } and wall.rejected_count(0) == 2
  expect found.rate.value == 0.0 and found.rate.sigma.to_fixed(6) == "0.019611"

  wall.acknowledge(0)
  expect wall.verdict(0) == :steady and known(wall) == found
  expect give(edit wall, [0.0, 0.0, 0.0])[0] == [:unsure, :unsure, :jumped]
}

// The move is of any size from just over the limit, and may be undone before the caller looks.
test "a wall that has moved suddenly never becomes steady by itself" (seed: u32) {
  var rng = random.new(seed), wall = Tracker(1)
  wall.feed(List.filled(100, 0.0), List.filled(100, true))
  lenient = Alarm { max_rate: 1e6, max_silence: 8766h }
  expect wall.verdict(0, lenient) == :steady

  moved = rng.normal().sign() * 1.1 * F64(400).pow(rng.float())
  values = List.filled(rng.between(3, 50), moved) + List.filled(rng.below(2) * 50, 0.0)
  wall.feed(values, values.map(_ => true))
  for _ in 0..20 {
    expect wall.verdict(0, lenient) != :steady
    match rng.below(4) {
      0 => wall.step([values.last()])
      1 => wall.skip(rng.below(50))
      2 => wall.remount(0)
      else => wall = Tracker.restore(wall.save())
    }
  }
}

test "a jump in a long batch isn't missed, and comes ahead of silence" {
  var wall = settled()
  wall.feed(List.filled(8766, 2.0), List.filled(8766, true))
  expect wall.verdict(0) == :jumped and wall.rejected_count(0) == 2
  expect known(wall).tilt.value == 2.0 and known(wall).rate.value == 0.0

  wall.skip(200)
  expect wall.verdict(0) == :jumped and wall.verdict(0, Alarm { max_silence: 0s }) == :jumped
  wall.acknowledge(0)
  expect wall.verdict(0) == :silent
}

test "a jump comes ahead of drift, and acknowledging one sensor leaves the others marked" {
  var pair = Tracker(2)
  for hour in 0..1000 { pair.step([some(F64(hour) / 100.0); 2]) }
  pair.feed([50.0; 6], [true; 6])
  pair.acknowledge(1)
  expect pair.verdict(0) == :jumped and pair.verdict(1) == :drifting
}

type Interruption = nothing | restore | acknowledge

test "a run goes on through gaps, unreal readings, restores and acknowledgments" {
  var wall = settled()
  interruption = each(Interruption.all)
  for reading in [some(2.0), none, F64.nan(), 2.0, 600.0] {
    expect give(edit wall, [reading])[0] == [:unsure]
    saved = wall.save()
    match interruption {
      :nothing => {}
      :restore => wall = Tracker.restore(saved)
      :acknowledge => wall.acknowledge(0)
    }

    expect wall.verdict(0) == :unsure and wall.save() == saved
  }

  expect give(edit wall, [2.0])[0] == [:jumped]
  expect known(wall).tilt.value == 2.0 and wall.rejected_count(0) == 4
}

test "a junk first reading is undone by a jump" {
  var tracker = Tracker(1)
  expect give(edit tracker, [400.0, 0.0, 0.0, 0.0])[0] == [:unsure, :unsure, :unsure, :jumped]
  expect known(tracker).tilt == Band { value: 0.0, sigma: 0.1 } and tracker.rejected_count(0) == 2
}
