// Where the tracker can mislead. README.md gives each of these as a limit.
import random
import tilt { Settings, Tracker }
import ./helpers { count, give, hourly, known, lean, runs, seasons, settled, settling_time, year }

test "after a move within the jump limit, the estimate lags for months" {
  var wall = settled(), watched = copy wall, hours_outside = 0
  expect runs(give(edit wall, List.filled(2 * year, some(0.3)))[0])
    == [(:steady, 22), (:unsure, 192), (:drifting, 5569), (:unsure, 5869), (:steady, 5880)]
  expect wall.rejected_count(0) == 0

  for _ in 0..2 * year {
    watched.step([0.3])
    tilt = known(watched).tilt
    if not (tilt.low() <= 0.3 <= tilt.high()) { hours_outside += 1 }
  }

  expect hours_outside == 6099
}

test "a wall that starts to lean smoothly and fast has its rate understated" {
  var wall = settled()
  verdicts = give(edit wall, hourly(1, year, hour => lean(100.0, hour)), acknowledges: true)[0]
  expect count(verdicts, :jumped) == 49
  expect wall.verdict(0) == :drifting and wall.rejected_count(0) == 98
  found = known(wall)
  expect found.tilt.value.to_fixed(3) == "99.794"
  expect found.rate.value.to_fixed(3) == "2.526" and found.rate.sigma.to_fixed(4) == "0.0354"
}

test "a wall that slips again and again can be steady, if each jump is acknowledged" {
  var wall = settled()
  slips = hourly(1, 12 * 730, hour => 1.5 * F64(hour.ceil_div(730)))
  verdicts = give(edit wall, slips, acknowledges: true)[0]
  expect count(verdicts, :jumped) == 12 and wall.rejected_count(0) == 24
  expect count(verdicts, :steady) == 2644 and count(verdicts, :unsure) == 6104
  found = known(wall)
  expect found.tilt.value.to_fixed(4) == "18.0000"
  expect found.rate.value.to_fixed(4) == "0.0000" and found.rate.sigma.to_fixed(5) == "0.03182"
}

test "a wrong lag can hide a lean" {
  var masonry = seasons(1), readings = List<F64?>()
  for hour in 1..=5 * year {
    masonry += (seasons(hour) - masonry) / 25.0
    readings.push(0.1 * (masonry - 10.0) + lean(0.2, hour))
  }

  var pair = Tracker(1, Settings { sway_spread: 0.1 })
  _ = pair.add_sensor(Settings { sway_spread: 0.1, lag: 240h })
  verdicts = give(edit pair, readings, hourly(1, 5 * year, seasons))
  expect runs(verdicts[0]) == [(:unsure, 3835), (:drifting, 5 * year - 3835)]
  expect count(verdicts[1], :steady) == 1582 and known(pair, 1).rate.value.to_fixed(4) == "0.5367"
}

test "junk after an outage can spoil a young sensor's rate" {
  var wall = Tracker(1)
  _ = give(edit wall, List.filled(168, some(0.0)))
  wall.skip(2160)
  verdicts = give(edit wall, [some(2.0)] + List.filled(year, some(0.0)), acknowledges: true)[0]
  expect runs(verdicts)
    == [(:drifting, 3), (:jumped, 1), (:drifting, 986), (:unsure, 3701), (:steady, 4076)]
  expect wall.rejected_count(0) == 2
}

// Returns how many of 500 new sensors on still walls are drifting or jumped in their first year.
fn false_alarms(real_noise: F64) -> Int {
  var rng = random.new(1), tracker = Tracker(500), flagged = Set<Int>()
  for _ in 0..year {
    tracker.feed(List.filled_by(500, _ => real_noise * rng.normal()), [true; 500])
    for sensor in 0..500 {
      if tracker.verdict(sensor) is :drifting | :jumped { flagged.add(sensor) }
    }
  }

  flagged.size
}

test "a noise that's set too low flags still walls" {
  expect [0.1, 0.2, 0.3].map(false_alarms) == [0, 117, 386]
}

test "a stuck sensor that flickers isn't caught" {
  var wall = Tracker(1, Settings { max_repeats: 24 })
  _ = give(edit wall, hourly(1, settling_time, hour => lean(0.2, hour)))
  verdicts = give(edit wall, hourly(1, year, hour => if hour % 2 == 1 { 0.401 } else { 0.4 }))[0]
  expect runs(verdicts) == [(:drifting, 965), (:unsure, 6399), (:steady, 1402)]
  expect wall.rejected_count(0) == 0
}

test "with the defaults, a still wall is barely steady on daily readings, and never on weekly" {
  var daily = Tracker(1, interval: 24h), weekly = Tracker(1, interval: 168h)
  zeros = List.filled(1000, some(0.0))
  expect runs(give(edit daily, zeros)[0]) == [(:unsure, 524), (:steady, 476)]
  expect known(daily).rate.sigma.to_fixed(5) == "0.02471"
  expect runs(give(edit weekly, zeros)[0]) == [(:unsure, 1000)]
  expect known(weekly).rate.sigma.to_fixed(5) == "0.03025"
}
