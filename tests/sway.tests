// What a caller sees when a wall sways with the temperature.
import tilt { Settings, Tracker, Verdict, WrongShape, WrongTemperatures }
import ./helpers { count, give, hourly, known, known_sway, lean, seasons, settled }

const corrected = Settings { sway_spread: 0.1 }
const unlagged = Settings { sway_spread: 0.1, lag: 0s }

// A corrected sensor with no lag and an uncorrected neighbor, and their verdicts after each hour.
type History { pair: Tracker, verdicts: List<Verdict>, neighbors: List<Verdict> }

fn through_seasons(hours: Size, sway: F64, rate: F64 = 0.0) -> History {
  var pair = Tracker(1, unlagged)
  _ = pair.add_sensor()
  readings = hourly(1, hours, hour => sway * (seasons(hour) - 10.0) + lean(rate, hour))
  verdicts = give(edit pair, readings, hourly(1, hours, seasons))
  History { pair, verdicts: verdicts[0], neighbors: verdicts[1] }
}

fn warm_wall() -> Tracker { settled(1, corrected, temperature: 20.0) }

test "a still wall that sways with the seasons is steady, unless it's uncorrected" {
  History { pair, verdicts, neighbors } = through_seasons(43_830, sway: 0.02)
  expect not verdicts.has(:drifting) and verdicts[3999..].all(verdict => verdict is :steady)
  (found, sway) = (known(pair), known_sway(pair))
  expect found.tilt.value.abs().to_fixed(4) == "0.0000"
    and found.tilt.sigma.to_fixed(5) == "0.00376"
  expect found.rate.value.abs().to_fixed(4) == "0.0000"
    and found.rate.sigma.to_fixed(6) == "0.019609"
  expect sway.value.to_fixed(5) == "0.02000" and sway.sigma.to_fixed(6) == "0.000135"

  expect count(neighbors, :drifting) == 33_257
  expect pair.sway(1) is none and pair.wall_temperature(1) is none
}

test "a wall that leans as it sways is drifting" {
  History { pair, verdicts, .. } = through_seasons(43_830, sway: 0.02, rate: 0.2)
  expect not verdicts.has(:steady) and verdicts[3999..].all(verdict => verdict is :drifting)
  expect known(pair).tilt.value.to_fixed(4) == "1.0000"
    and known(pair).rate.value.to_fixed(4) == "0.2000"
  expect known_sway(pair).value.to_fixed(5) == "0.02000"
}

test "a wall follows the thermometer by the time since its last temperature" {
  var wall = Tracker(1, corrected)
  expect wall.wall_temperature(0) is none
  for degrees in [10.0, 35.0] { _ = give(edit wall, [none], [degrees]) }
  expect wall.wall_temperature(0) == 11.0
  wall.skip(23)
  expect wall.wall_temperature(0) == 11.0
  expect give(edit wall, [none], [35.0])[0] == [:silent] and wall.wall_temperature(0) == 23.0
  expect wall.sway(0) is none and wall.rejected_count(0) == 0
}

test "a first reading is only used with a temperature from -60 to 80" {
  for i, degrees in [some(-60.0), 80.0, 80.5, -60.5, none] {
    var wall = Tracker(1, corrected)
    is_used = i < 2
    _ = give(edit wall, [1.0], [degrees])
    expect (wall.estimate(0) is not none) == is_used and (wall.sway(0) is not none) == is_used
    expect wall.rejected_count(0) == Int(not is_used)
  }
}

test "a temperature that never changes shows nothing of the sway, and the tilt's band says so" {
  wall = warm_wall()
  (found, sway) = (known(wall), known_sway(wall))
  expect wall.verdict(0) == :steady
  expect sway.value == 0.0 and sway.sigma.to_fixed(4) == "0.1000"
  expect found.tilt.value == 0.0 and found.tilt.sigma.to_fixed(4) == "1.0000"
  expect found.rate.sigma.to_fixed(6) == "0.019603"
}

type Outage = missing | nan | too_hot | too_cold | restored | old_call

test "readings are rejected once the last temperature is older than the lag" {
  var wall = warm_wall(), verdicts = List<Verdict>()
  outage = each(Outage.all)
  for _ in 0..200 {
    match outage {
      :missing => wall.step_with_temperatures([0.0], [none])
      :nan => wall.step_with_temperatures([0.0], [F64.nan()])
      :too_hot => wall.step_with_temperatures([0.0], [85.0])
      :too_cold => wall.step_with_temperatures([0.0], [-127.0])
      :restored => {
        wall.step_with_temperatures([0.0], [none])
        wall = Tracker.restore(wall.save())
      }
      :old_call => wall.step([0.0])
    }

    verdicts.push(wall.verdict(0))
  }

  expect verdicts
    == List.filled(24, Verdict.steady)
      + List.filled(168, Verdict.unsure)
      + List.filled(8, Verdict.silent)
  expect wall.rejected_count(0) == 176
  expect give(edit wall, [0.0], [20.0])[0] == [:steady]
}

test "a reading with no temperature doesn't end or add to a run, and a jump keeps the sway" {
  var pair = through_seasons(43_830, sway: 0.02).pair
  before = known_sway(pair)
  for degrees in [some(20.0), none, 20.0] {
    expect give(edit pair, [2.2], [degrees])[0] == [:unsure]
  }

  expect give(edit pair, [2.2], [20.0])[0] == [:jumped] and pair.rejected_count(0) == 3
  expect known(pair).tilt.value.to_fixed(4) == "2.0000"
    and known(pair).tilt.sigma.to_fixed(6) == "0.100009"
  expect known_sway(pair) == before
}

test "a jump is found though the sway is unknown, and the new tilt is as doubtful" {
  var wall = warm_wall(), twin = warm_wall()
  for verdict in [Verdict.unsure, :unsure, :jumped] {
    expect give(edit wall, [2.0], [20.0])[0] == [verdict]
    _ = give(edit twin, [none], [20.0])
  }

  expect known(wall).tilt.value.to_fixed(4) == "2.0000"
    and known(wall).tilt.sigma.to_fixed(5) == "1.00499"
  expect known_sway(wall) == known_sway(warm_wall()) and known(wall).rate == known(twin).rate
}

test "a cold snap isn't a jump, unless the sensor is uncorrected" {
  var pair = through_seasons(17_532, sway: 0.1).pair
  for _ in 0..3 { expect give(edit pair, [-2.0], [-10.0])[0] == [:steady] }
  expect pair.rejected_count(0) == 0 and known(pair).tilt.value.abs().to_fixed(4) == "0.0000"
  expect pair.verdict(1) == :jumped
}

test "the range applies to a reading as it's given" {
  var wall = Tracker(1, Settings { ..unlagged, range: 3.0, sway_spread: 1.0 })
  for _ in 0..50 {
    _ = give(edit wall, [0.0], [10.0])
    _ = give(edit wall, [1.0], [20.0])
  }

  // Less its sway, the first is about 0, and the second is about 4, so it's a jump.
  _ = give(edit wall, [4.0], [50.0])
  expect wall.rejected_count(0) == 1
  for _ in 0..3 { _ = give(edit wall, [2.0], [-10.0]) }
  expect wall.verdict(0) == :jumped and known(wall).tilt.value.is_near(4.0, 0.01)
}

test "a lag needn't be a whole number of steps" {
  for (lag, used) in [(0s, 1), (1h - 1us, 1), (1h, 2), (150m, 3)] {
    var wall = Tracker(1, Settings { ..corrected, lag })
    _ = give(edit wall, [0.0], [20.0])
    wall.feed([0.0; 9], [true; 9])
    expect wall.rejected_count(0) == 10 - used
  }
}

// A sum of Durations would stop at the longest, and the wall would go all the way.
test "the longest lag and interval still move a wall half way" {
  longest = (1 << 60) * 1us
  var wall = Tracker(1, Settings { ..corrected, lag: longest }, interval: longest)
  for degrees in [10.0, 30.0] { _ = give(edit wall, [none], [degrees]) }
  expect wall.wall_temperature(0) == 20.0
}

test "any spread above 0 corrects a sensor, even after a restore" {
  for (sway_spread, is_corrected) in [(5e-324, true), (0.0, false), (-0.0, false)] {
    var wall = Tracker.restore(Tracker(1, Settings { sway_spread }).save())
    wall.step([0.0])
    expect wall.rejected_count(0) == Int(is_corrected)
  }
}

test "the wrong number of temperatures is refused, and changes nothing" {
  var pair = Tracker(2, each(corrected, Settings {}))
  (before, count) = (pair.save(), each(0, 1, 3, 6))
  (degrees, flags) = (List.filled(count, 20.0), List.filled(count, true))
  expect pair.step_with_temperatures(
    [1.0, 1.0],
    degrees.map(x => some(x)),
  ) fails WrongTemperatures { readings: 2, .. }
  expect pair.feed_with_temperatures([1.0; 4], [true; 4], degrees, flags) fails WrongTemperatures {
    readings: 4,
    ..,
  }

  expect pair.feed_with_temperatures(
    [1.0; 4],
    [true; 4],
    [20.0; 4],
    flags,
  ) fails WrongTemperatures { temperatures: 4, .. }
  expect pair.feed_with_temperatures(
    [1.0; 4],
    [true; 4],
    degrees,
    [true; 4],
  ) fails WrongTemperatures { flags: 4, .. }

  expect pair.step_with_temperatures([1.0], [20.0]) fails WrongShape { .. }
  expect pair.feed_with_temperatures([1.0], [true], [20.0], [true]) fails WrongShape { .. }
  expect pair.save() == before
}
