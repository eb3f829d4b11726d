import codec
import random { Rng }
import ./tests/helpers { known, known_sway }
import ./tests/plain
import ./tests/samples {
  any_junk, any_mixed_settings, any_readings, any_settings, any_temperatures,
}
import ./tests/trial { Call, Mix, Trial }

fn Tracker.bits(self) -> List<List<u64>> { @bank.filters().map(plain.bits) }

fn any_tracker(edit rng: Rng, sensors: Size) -> Tracker {
  var tracker = Tracker(0, interval: 240h)
  for _ in 0..sensors { _ = tracker.add_sensor(any_settings(edit rng)) }
  tracker
}

fn any_mixed_tracker(edit rng: Rng, sensors: Size) -> Tracker {
  var tracker = Tracker(0, interval: 240h)
  for _ in 0..sensors { _ = tracker.add_sensor(any_mixed_settings(edit rng)) }
  tracker
}

type Few = Int where 0 <= it <= 5

type Calls = List<(Call, Few)> where it.size <= 20

test "any mix of calls agrees with plain filters run one by one" (
  calls: Calls,
  seed: u32,
  has_sway: Bool,
  has_limits: Bool,
) {
  mix = Mix {
    share_corrected: if has_sway { 0.5 } else { 0.0 },
    share_limited: if has_limits { 1.0 } else { 0.0 },
    share_unlike: 1.0,
    is_extreme: false,
  }

  var trial = Trial(3, Settings {}, 240h, mix, random.new(seed))
  for (call, count) in calls {
    trial.make(call, count)

    // A trial only compares what a caller can read.
    expect trial.tracker.bits() == trial.filters.map(plain.bits)
  }
}

test "the junk in a gap has no effect" (seed: u32) {
  var rng = random.new(seed)
  var clean = any_tracker(edit rng, 11), dirty = copy clean
  batch = any_readings(edit rng, 11 * 20)
  clean.feed(batch.optionals().map(r => r else 0.0), batch.present)
  dirty.feed(batch.optionals().map(r => r else any_junk(edit rng)), batch.present)
  expect clean.bits() == dirty.bits()
}

test "a sensor gets the same estimate among others as it does alone" (seed: u32) {
  var rng = random.new(seed)
  var crowd = Tracker(11), alone = Tracker(1)
  sensor = rng.below(11)
  for _ in 0..20 {
    row = any_readings(edit rng, 11).optionals()
    crowd.step(row)
    alone.step([row[sensor]])
    expect crowd.bits()[sensor] == alone.bits()[0]
    expect crowd.estimate(sensor) == alone.estimate(0)
  }
}

test "an unusable temperature acts as a missing one, whatever junk it holds" (seed: u32) {
  var rng = random.new(seed)
  var clean = any_mixed_tracker(edit rng, 11), dirty = copy clean
  (batch, degrees) = (any_readings(edit rng, 11 * 20), any_temperatures(edit rng, 11 * 20))
  usable = degrees.optionals().map(t => t is some(x) and -60.0 <= x <= 80.0)
  zeroed = List.filled_by(usable.size, i => if usable[i] { degrees.values[i] } else { 0.0 })
  clean.feed_with_temperatures(batch.values, batch.present, zeroed, usable)
  dirty.feed_with_temperatures(batch.values, batch.present, degrees.values, degrees.present)
  expect clean.save() == dirty.save()
}

// Alone, an uncorrected sensor is stepped by the loops that know nothing of sway.
test "no sensor is altered by its neighbors, nor an uncorrected one by temperatures" (seed: u32) {
  var rng = random.new(seed), crowd = Tracker(0, interval: 240h)
  sensors = List.filled_by(11, _ => any_mixed_settings(edit rng))
  for settings in sensors { _ = crowd.add_sensor(settings) }
  sensor = rng.below(11)
  var alone = Tracker(1, sensors[sensor], 240h)
  for _ in 0..20 {
    row = any_readings(edit rng, 11).optionals()
    degrees = any_temperatures(edit rng, 11).optionals()
    crowd.step_with_temperatures(row, degrees)
    own = if sensors[sensor].sway_spread > 0.0 { degrees[sensor] } else { none }
    alone.step_with_temperatures([row[sensor]], [own])
    expect crowd.bits()[sensor] == alone.bits()[0] and crowd.verdict(sensor) == alone.verdict(0)
    expect plain.estimate_bits(crowd.estimate(sensor)) == plain.estimate_bits(alone.estimate(0))
  }
}

// The twin has no remount, and a gap in place of each new zero.
test "whatever a new zero reads, the rate and the sway are as after a gap" (seed: u32) {
  var rng = random.new(seed)
  var tracker = if each(false, true) {
    any_mixed_tracker(edit rng, 11)
  } else {
    any_tracker(edit rng, 11)
  }

  for _ in 0..10 {
    tracker.step_with_temperatures(
      any_readings(edit rng, 11).optionals(),
      any_temperatures(edit rng, 11).optionals(),
    )
  }

  var twin = copy tracker
  for sensor in 0..11 { tracker.remount(sensor) }
  zeros = tracker.bank.filters().map(f => some(f.range * (2.0 * rng.float() - 1.0)))
  degrees = zeros.map(_ => some(140.0 * rng.float() - 60.0))
  tracker.step_with_temperatures(zeros, degrees)
  twin.step_with_temperatures([none; 11], degrees)
  for sensor in 0..11 {
    gap = twin.estimate(sensor) else continue
    expect known(tracker, sensor).rate == gap.rate and tracker.sway(sensor) == twin.sway(sensor)
    expect known(tracker, sensor).silence == 0s
    expect tracker.rejected_count(sensor) == twin.rejected_count(sensor)
    expect (tracker.verdict(sensor) is :jumped) == (twin.verdict(sensor) is :jumped)
  }
}

test "in a gap the tilt follows the rate, and the bands widen" {
  var tracker = Tracker(1, interval: 6h)
  for i in 1..=1461 { tracker.step([12.0 + 0.5 * F64(i) / 1461.0]) }
  before = known(tracker)
  expect before.tilt.value.is_near(12.5, 1e-4) and before.rate.value.is_near(0.5, 1e-3)
  expect before.silence == 0s

  tracker.skip(1461)
  after = known(tracker)
  expect after.tilt.value.is_near(before.tilt.value + before.rate.value, 1e-9)
  expect after.rate.value == before.rate.value and after.silence == 8766h
  expect after.tilt.sigma > before.tilt.sigma and after.rate.sigma > before.rate.sigma
}

test "a sensor has no estimate until its first usable reading" {
  var tracker = Tracker(2)
  tracker.step([none, F64.nan()])
  tracker.step([none, -999.0])
  expect tracker.estimate(0) is none and tracker.estimate(1) is none
  expect tracker.rejected_count(0) == 0 and tracker.rejected_count(1) == 2

  tracker.step([none, 70.0])
  first = known(tracker, 1)
  expect first.tilt.low().is_near(69.6, 1e-4) and first.tilt.high(1.0).is_near(70.1, 1e-4)
  expect first.rate.sigma.is_near(1.0, 1e-4)
}

test "a new sensor has nothing of the readings that its lane saw while it was spare" {
  var tracker = Tracker(2)
  tracker.feed([1.0, F64.nan()].repeat(8), [true; 16])
  for sensor in 2..4 {
    expect tracker.add_sensor() == sensor
    expect tracker.estimate(sensor) is none and tracker.verdict(sensor) == :silent
    expect tracker.bits()[sensor] == Tracker(1).bits()[0]
  }
}

test "a new sensor has no mark from a jump that its lane saw while it was spare" {
  var tracker = Tracker(1)
  tracker.feed([0.0, 0.0, 0.0, 9.0, 9.0, 9.0], [true; 6])
  expect tracker.add_sensor() == 1
  expect tracker.verdict(1) == :silent
  expect tracker.bits()[1] == Tracker(1).bits()[0]
}

test "readings that aren't whole rows are refused, and change nothing" {
  var tracker = Tracker(2)
  expect tracker.feed([1.0; 3], [true; 3]) fails WrongShape { sensors: 2, values: 3, flags: 3 }
  expect tracker.feed([1.0; 4], [true; 2]) fails WrongShape { sensors: 2, values: 4, flags: 2 }
  expect tracker.step([none; 4]) fails WrongShape { sensors: 2, values: 4, flags: 4 }
  expect tracker.steps == 0 and tracker.bits() == Tracker(2).bits()

  var empty = Tracker(0)
  expect empty.feed([], []) succeeds
  expect empty.feed([1.0], [true]) fails WrongShape { .. }
}

test "a batch that was laid out before a sensor was added is refused, if it states its width" {
  var tracker = Tracker(3)
  _ = tracker.add_sensor()
  before = tracker.save()
  values = [4.0, 0.0, -1.4].repeat(each(24, 0))
  flags = values.map(_ => true)
  expect tracker.feed(values, flags, width: 3) fails WrongShape { sensors: 4, .. }
  expect tracker.feed_with_temperatures(values, flags, values, flags, width: 3) fails WrongShape {
    sensors: 4,
    ..,
  }

  expect tracker.save() == before
}

test "a wrong width is refused ahead of any other fault, and the failure gives both numbers" {
  var tracker = Tracker(each(0, 4))
  (count, width) = (tracker.sensor_count(), each(-1, 3, 8))
  tracker.feed_with_temperatures([1.0; 7], [true; 8], [], [], width) catch e {
    expect e is WrongShape(_)
    expect "{e}" == "{width} values and {width} flags aren't the right number for {count} sensors"
    return
  }

  expect false
}

test "a batch with the right width, or with none, is taken as whole rows" {
  var tracker = Tracker(3)
  _ = tracker.add_sensor()
  width = each(some(4), none)
  tracker.feed([1.0; 72], [true; 72], width)
  expect tracker.steps == 18
  tracker.feed_with_temperatures([1.0; 72], [true; 72], [15.0; 72], [true; 72], width)
  expect tracker.steps == 36
}

test "a tracker with no sensors still counts its rows and skips" {
  var tracker = Tracker(0)
  tracker.feed([], [])
  expect tracker.steps == 0
  tracker.step([])
  expect tracker.steps == 1
  tracker.skip(3)
  expect tracker.steps == 4
}

test "the bands are as wide as the real errors, for walls that move as the settings say" {
  settings = Settings { noise: 0.2, tilt_wander: 0.05, rate_wander: 0.3, initial_rate_spread: 1.0 }
  (sensors, years) = (1000, 1.0 / 36.0)
  var rng = random.new(7), tracker = Tracker(sensors, settings, 8766h / 36)
  var tilts = List.filled_by(sensors, _ => 20.0 * rng.normal())
  var rates = List.filled_by(sensors, _ => rng.normal())
  for _ in 0..72 {
    for i in 0..sensors {
      tilts[i] += rates[i] * years + 0.05 * years.sqrt() * rng.normal()
      rates[i] += 0.3 * years.sqrt() * rng.normal()
    }

    values = tilts.map(tilt => tilt + 0.2 * rng.normal())
    tracker.feed(values, values.map(_ => rng.chance(0.7)))
  }

  // An error's square, in sigmas, averages 1. The mean of 1,000 has a standard deviation of 0.045.
  var tilt_sum = 0.0, rate_sum = 0.0
  for i in 0..sensors {
    found = known(tracker, i)
    tilt_sum += ((found.tilt.value - tilts[i]) / found.tilt.sigma).powi(2)
    rate_sum += ((found.rate.value - rates[i]) / found.rate.sigma).powi(2)
  }

  expect 0.87 < tilt_sum / F64(sensors) < 1.13
  expect 0.87 < rate_sum / F64(sensors) < 1.13
}

test "so are a corrected sensor's, for walls that also sway as the settings say" {
  settings = Settings { noise: 0.2, tilt_wander: 0.05, rate_wander: 0.3, sway_spread: 0.1, lag: 0s }
  (sensors, years) = (1000, 1.0 / 36.0)
  var rng = random.new(7), tracker = Tracker(sensors, settings, 8766h / 36)
  var tilts = List.filled_by(sensors, _ => 20.0 * rng.normal())
  var rates = List.filled_by(sensors, _ => rng.normal())
  sways = List.filled_by(sensors, _ => 0.1 * rng.normal())

  // In a spring that only gets warmer, a sway looks much like a drift.
  for step in 0..18 {
    for i in 0..sensors {
      tilts[i] += rates[i] * years + 0.05 * years.sqrt() * rng.normal()
      rates[i] += 0.3 * years.sqrt() * rng.normal()
    }

    degrees = tilts.map(_ => F64(step) + 10.0 + rng.normal())
    values =
      List.filled_by(sensors, i => tilts[i] + sways[i] * (degrees[i] - 10.0) + 0.2 * rng.normal())
    (present, measured) = (values.map(_ => rng.chance(0.8)), values.map(_ => rng.chance(0.9)))
    tracker.feed_with_temperatures(values, present, degrees, measured)
  }

  var sums = [0.0; 3]
  for i in 0..sensors {
    bands = [known(tracker, i).tilt, known(tracker, i).rate, known_sway(tracker, i)]
    for j, truth in [tilts[i], rates[i], sways[i]] {
      sums[j] += ((bands[j].value - truth) / bands[j].sigma).powi(2)
    }
  }

  expect sums.all(sum => 0.87 < sum / F64(sensors) < 1.13)
}

test "a year of noisy readings sorts still, leaning, dead and new sensors" {
  var rng = random.new(3), tracker = Tracker(4)
  for hour in 0..8766 {
    lean = 0.3 * F64(hour) / 8766.0
    row = [2.0, 2.0 + lean, 2.0 - lean, 2.0].map(tilt => tilt + 0.1 * rng.normal())
    tracker.feed(row, [true, true, true, hour < 8500])
  }

  _ = tracker.add_sensor()
  expect tracker.verdict(4) == :silent
  tracker.step([none, none, none, none, 1.0])
  verdicts = List.filled_by(5, sensor => tracker.verdict(sensor))
  expect verdicts == [:steady, :drifting, :drifting, :silent, :unsure]
  expect tracker.verdict(1, Alarm { max_rate: 1.0 }) == :steady
}

test "a tracker can be restored whatever its settings" (
  settings: Settings,
  interval: Interval,
  readings: List<F64?>,
) {
  var tracker = Tracker(1, settings, interval)
  for reading in readings { tracker.step([reading]) }
  restored = Tracker.restore(tracker.save())
  expect restored.bank.filters() == tracker.bank.filters()
  expect restored.bits() == tracker.bits() and restored.estimate(0) == tracker.estimate(0)
}

fn small_tracker() -> Tracker {
  var tracker = Tracker(1, interval: 6h)
  _ = tracker.add_sensor(Settings { noise: 0.5, range: 20.0 })
  tracker.step([4.0, 21.0])
  tracker.step([4.25, -1.5])
  tracker.step([4.5, none])
  tracker
}

// The proof that a save reads back would still hold if the writer and the reader changed together.
test "a save has the bytes that callers already hold" {
  saved = codec.from_base64(concat([
    "dGlsdCB2MwoA2HUHBQAAAAcAAAAAAAAAAwAAAAAAAAADAAAAAAAAAAAAAAAAACJA45Wplyn8978AAAAA",
    "AAAAAHxZY1RVj/g+KmqO1tApLr4AAAAAAAAAAHwUrkfheoQ/dSKkREf7zz/fPz4e73uEPwAAAAAAAAAA",
    "dBu1K6Knwz4XA8Qpl3CvPqgMPBDdb58+BcPeF55wnz69AJ0GmXCfPt396PWhHjQ+/oGE8Jlrfz7j/nhB",
    "LB80PgcAAAAAAAAAAgAAAAAAAAAFAAAAAAAAAAIAAAAAAAAAAgAAAAAAAAACAAAAAAAAAAIAAAAAAAAA",
    "AQAAAAAAAAAJAAAAAAAAAAAAAAAAQH9AAAAAAAAANEAAAAAAAEB/QHwUrkfheoQ/AAAAAAAA0D98FK5H",
    "4XqEPw08noKXX3I+DTyegpdfcj4NPJ6Cl19yPhvft+bmTlQ9G9+35uZOVD0b37fm5k5UPQAAAAAAACRA",
    "AAAAAAAAJEAAAAAAAAAIQB4MbbA=",
  ]))

  var tracker = small_tracker()
  tracker.step([none, 21.0])
  _ = tracker.add_sensor(Settings { jump_sigmas: 3.0 })
  for third in [0.0, 1.0, 1.0] { tracker.step([9.0, none, third]) }
  expect saved == tracker.save()
}

fn small_swaying_tracker() -> Tracker {
  var tracker = Tracker(1, interval: 6h)
  _ = tracker.add_sensor(Settings { sway_spread: 0.1, lag: 15h })
  tracker.step_with_temperatures([4.0, 2.0], [15.0, 15.0])
  tracker.step_with_temperatures([4.25, 2.5], [none, 30.0])
  tracker.step([4.5, 2.25])
  tracker
}

test "a save with a corrected sensor has the bytes that callers already hold" {
  saved = codec.from_base64(concat([
    "dGlsdCB2NAoA2HUHBQAAAAMAAAAAAAAAAgAAAAAAAAACAAAAAAAAAF5H2pIGABFA8D42D4rU+T98WWNU",
    "VY/4Pp1oNxCR/9K+v8HJlpFPaz+/wcmWkU9rP8QAWT/Ib58+xABZP8hvnz78UoL812+fPvxSgvzXb58+",
    "cdpeUJLTGj5x2l5QktMaPgMAAAAAAAAAAwAAAAAAAAAAAAAAAAAAAAAAAAAAAAAAAAAAAAAAAAAAAAAA",
    "AAAAAAAAAAAAQH9AAAAAAABAf0B8FK5H4XqEP3wUrkfheoQ/DTyegpdfcj4NPJ6Cl19yPhvft+bmTlQ9",
    "G9+35uZOVD0AAAAAAAAkQAAAAAAAACRAAAAAAAAAAAA8B1L7jLW0PwAAAAAAAAAAmw6KR+i9SD8AAAAA",
    "AAAAADBREuDubR/AAAAAAAAAAADoWw+dbFAqvwAAAAAAAAAAkiRJkiRJM0AAAAAAAAAAAAIAAAAAAAAA",
    "AAAAAAAAAAAAAAAAAAAEQP//////////AgAAAAAAAACO9Zkb",
  ]))

  expect saved == small_swaying_tracker().save()
}

test "a waiting remount changes just its sensor's status in a save" {
  var tracker = small_tracker()
  before = tracker.save()
  tracker.remount(1)
  var expected = copy before[..before.size - 4]
  expected[40 + 8 * (8 * 2 + 1)] = 12  // After the header, eight columns and the first sensor.
  expect tracker.save()[..expected.size] == expected
}

test "a save with a limit on repeats has another tag, and three more columns at its end" {
  (sway_spread, tag) = each((Amount(0.0), "tilt v5\n"), (Amount(0.1), "tilt v6\n"))
  var with_limit = Tracker(1, Settings { sway_spread, max_repeats: 7 })
  var without = Tracker(1, Settings { sway_spread })
  _ = (with_limit.add_sensor(), without.add_sensor())
  with_limit.feed([4.0; 4], [true; 4])
  without.feed([4.0; 4], [true; 4])

  (saved, usual) = (with_limit.save(), without.save())
  var expected = concat([tag, usual[8..usual.size - 4]])
  for word in [F64(4).bits(), 0, 2, 0, 7, ~u64(0)] { expected.put_le64(word) }
  expect saved[..saved.size - 4] == expected
}

test "a tracker that the second version saved is restored" {
  saved = codec.from_base64(concat([
    "dGlsdCB2MgoA2HUHBQAAAAMAAAAAAAAAAgAAAAAAAAACAAAAAAAAAF5H2pIGABFAx1vkkyn89798WWNU",
    "VY/4PipqjtbQKS6+v8HJlpFPaz+4Qdec5vrPP8QAWT/Ib58+vB9+r6V6nz78UoL812+fPlkJJQSZcJ8+",
    "cdpeUJLTGj5llOmbkmt/PgMAAAAAAAAAAgAAAAAAAAAAAAAAAAAAAAEAAAAAAAAAAAAAAABAf0AAAAAA",
    "AAA0QHwUrkfheoQ/AAAAAAAA0D8NPJ6Cl19yPg08noKXX3I+G9+35uZOVD0b37fm5k5UPbUi9Q4=",
  ]))

  tracker = small_tracker()
  restored = Tracker.restore(saved else panic("it's base64"))
  expect restored.save() == tracker.save() and restored.estimate(1) == tracker.estimate(1)
}

test "a tracker that the first version saved is restored" {
  saved = codec.from_base64(concat([
    "g5oVpUsBnaIMPAIMCDUg5DK+QEFOO104nqCf9a63uw724l5H2pIGABFA4g08noKXX3I+4hvft+bmTlQ9",
    "4nxZY1RVj/g+4nHaXlCS0xo+4r/ByZaRT2s/4nwUrkfheoQ/AAPixABZP8hvnz7i/FKC/Ndvnz7iAAAA",
    "AABAf0Dix1vkkyn897/iDTyegpdfcj7iG9+35uZOVD3iKmqO1tApLr7iZZTpm5Jrfz7iuEHXnOb6zz/i",
    "AAAAAAAA0D8BAuK8H36vpXqfPuJZCSUEmXCfPuIAAAAAAAA0QBwA2HUHBQOkAVs+",
  ]))

  tracker = small_tracker()
  restored = Tracker.restore(saved else panic("it's base64"))
  expect restored.save() == tracker.save() and restored.estimate(1) == tracker.estimate(1)
}

expect Tracker.restore(Tracker(0).save()).sensor_count() == 0

test "in the first month, the defaults flag a fast drift and none of 500 still walls" {
  var rng = random.new(5), tracker = Tracker(501)
  for hour in 0..30 * 24 {
    var row = List.filled_by(501, _ => 0.1 * rng.normal())
    row[500] += 50.0 * F64(hour) / 8766.0
    tracker.feed(row, [true; 501])
    if hour % 24 == 23 {
      flagged = List.filled_by(501, i => i).filter(i => tracker.verdict(i) is :drifting)
      expect flagged.all(i => i == 500)
      expect hour < 7 * 24 or flagged == [500]
    }
  }
}

test "a save whose numbers would overflow is refused" {
  good = Filter { ..Filter(Settings { tilt_wander: 0.0, rate_wander: 0.0 }, 1h), last_heard: 1 }
  bad = each(
    Filter { ..good, rate: 1e308 },
    Filter { ..good, tilt_variance: 0.0, determinant: 1e307 },
    Filter { ..good, rate_wander_variance: 1e160 },
    Filter { ..good, tilt_variance: 0.0, rate_variance: 0.0, noise_variance: 5e-324 },
  )

  expect Tracker.restore(snapshot.encode(1h, 1, Bank.of([good]))) succeeds
  expect Tracker.restore(snapshot.encode(1h, 1, Bank.of([bad]))) fails :not_a_tracker
}

test "an empty or cut-off save is refused as damaged" {
  saved = small_tracker().save()
  expect Tracker.restore(saved[..each(0, 3, 100, saved.size - 1)]) fails :damaged
}
