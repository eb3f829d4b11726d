import random
import ./model { Amount, Interval, PositiveAmount, Settings }
import ./tests/plain
import ./tests/samples {
  Readings, any_mixed_settings, any_readings, any_settings, any_temperatures, with_any_limit,
}

const no_temperatures = Readings { values: [], present: [] }

fn run_bank(filters: [Filter], readings: Readings, temperatures: Readings) -> List<Filter> {
  var bank = Bank.of(filters)
  bank.feed(readings.values, readings.present, 0, temperatures.values, temperatures.present)
  bank.filters()
}

fn run_bank_by_row(filters: [Filter], readings: Readings, temperatures: Readings) -> List<Filter> {
  var bank = Bank.of(filters)
  (degrees, width) = (temperatures.optionals(), temperatures.values.size.sign() * bank.size)
  for i, row in readings.optionals().chunks(bank.size).list() {
    bank.step(row, i + 1, degrees[i * width..(i + 1) * width])
  }

  bank.filters()
}

fn expect_same_as_plain(
  sensors: [Settings],
  interval: Interval,
  readings: Readings,
  temperatures: Readings = no_temperatures,
) {
  filters = sensors.map(settings => Filter(settings, interval))
  stepped = run_bank(filters, readings, temperatures)
  by_row = run_bank_by_row(filters, readings, temperatures)
  expect stepped.size == sensors.size
  for sensor, settings in sensors {
    var filter = plain.new_filter(settings, interval)
    plain.run(
      edit filter,
      sensor,
      sensors.size,
      readings.values,
      readings.present,
      temperatures.values,
      temperatures.present,
    )
    expect plain.bits(stepped[sensor]) == plain.bits(filter)
    expect plain.bits(by_row[sensor]) == plain.bits(filter)
  }
}

test "every lane agrees with the plain version, whatever the number of sensors" (seed: u32) {
  var rng = random.new(seed)
  for size in 1..=2 * lanes + 1 {
    sensors = List.filled_by(size, _ => any_settings(edit rng))
    expect_same_as_plain(sensors, 240h, any_readings(edit rng, size * 12))
  }
}

test "lanes of both kinds agree with the plain version, with temperatures or without" (seed: u32) {
  var rng = random.new(seed)
  for size in 1..=2 * lanes + 1 {
    sensors = List.filled_by(size, _ => any_mixed_settings(edit rng))
    temperatures = any_temperatures(edit rng, if rng.chance(0.9) { size * 12 } else { 0 })
    expect_same_as_plain(sensors, 240h, any_readings(edit rng, size * 12), temperatures)
  }
}

test "sensors keep their own settings when runs of them share a tuning" (seed: u32) {
  var rng = random.new(seed), sensors = List<Settings>()
  kinds = [any_settings(edit rng), any_settings(edit rng)]
  for _ in 0..4 { sensors.grow_by(rng.between(1, 20), kinds[rng.below(2)]) }
  filters = sensors.map(settings => Filter(settings, 240h))
  expect Bank.of(filters).filters() == filters
  expect_same_as_plain(sensors, 240h, any_readings(edit rng, sensors.size * 3))
}

test "sensors that differ only in jump_sigmas keep their own" {
  filter = Filter(Settings {}, 1h)
  filters = List.filled(each(1, lanes), filter) + [Filter { ..filter, jump_sigmas: 30.0 }]
  expect Bank.of(filters).filters() == filters
}

test "a setting of -0.0 isn't taken for its neighbor's 0.0" {
  filter = Filter(Settings { tilt_wander: 0.0 }, 1h)
  filters = List.filled(each(1, lanes), filter) + [Filter { ..filter, tilt_wander_variance: -0.0 }]
  expect Bank.of(filters).filters().map(plain.bits) == filters.map(plain.bits)
}

test "like sensors share one tuning, however the bank was made" {
  (size, filter) = (each(0, 1, lanes, 100), Filter(Settings {}, 1h))
  expect Bank.filled(size, filter) == Bank.of(List.filled(size, filter))
  expect Bank.filled(size, filter).tunings.size <= 1
}

test "sensors keep their own sways, wherever the first corrected one comes" (seed: u32) {
  var rng = random.new(seed), filters = List.filled(rng.below(20), Filter(Settings {}, 1h))
  expect Bank.of(filters).sways.is_empty()
  for _ in 0..20 { filters.push(Filter(any_mixed_settings(edit rng), 1h)) }
  expect Bank.of(filters).filters() == filters
}

test "sensors keep their own streaks, wherever the first with a limit comes" (seed: u32) {
  var rng = random.new(seed)
  first = Filter(each(Settings {}, Settings { max_repeats: 3 }), 1h)
  var bank = Bank.filled(rng.below(20), first), filters = List.filled(bank.size, first)
  expect bank.streaks.is_empty() == (first.streak is none or bank.size == 0)
  for _ in 0..20 {
    filters.push(Filter(with_any_limit(edit rng, Settings {}), 1h))
    bank.push(filters[bank.size])
  }

  expect bank.filters() == filters
}

test "any filter can be set without altering another, however they share tunings" (seed: u32) {
  var rng = random.new(seed)
  kinds = List.filled_by(3, _ => Filter(with_any_limit(edit rng, any_mixed_settings(edit rng)), 1h))
  var filters = List.filled(rng.between(1, 40), kinds[0])
  var bank = Bank.filled(filters.size, kinds[0])
  for _ in 0..10 {
    (i, filter) = (rng.below(filters.size + 1), kinds[rng.below(3)])
    if i == filters.size or rng.chance(0.2) {
      filters.push(filter)
      bank.push(filter)
    } else {
      filters[i] = filter
      bank.set(i, filter)
    }

    expect bank.filters() == filters
    expect bank.sways.is_empty() == filters.all(f => f.sway is none)
    expect bank.streaks.is_empty() == filters.all(f => f.streak is none)
  }
}

test "an uncorrected sensor that joins corrected ones has no sway" {
  var bank = Bank.filled(each(1, lanes), Filter(Settings { sway_spread: 0.1 }, 1h))
  bank.push(Filter(Settings {}, 1h))
  expect bank.sway(0) is not none and bank.sway(bank.size - 1) is none
}

test "a batch that's cut into strips agrees with the plain version" {
  var rng = random.new(2)
  size = strip_size * lanes + each(1, lanes, strip_size * lanes + 3)
  sensors = List.filled_by(size, _ => any_settings(edit rng))
  expect_same_as_plain(sensors, 240h, any_readings(edit rng, min_for_threads.round_up(size)))
}

test "a batch with temperatures that's cut into strips agrees with the plain version" {
  var rng = random.new(2)
  size = strip_size * lanes + each(1, lanes, strip_size * lanes + 3)
  sensors = List.filled_by(size, _ => any_mixed_settings(edit rng))
  count = min_for_threads.round_up(size)
  expect_same_as_plain(
    sensors,
    240h,
    any_readings(edit rng, count),
    any_temperatures(edit rng, count),
  )
}

test "every mask of a block agrees with the plain version" {
  var rng = random.new(1)
  sensors = List.filled_by(lanes, _ => any_settings(edit rng))
  present = List.filled_by(lanes << lanes, i => ((i / lanes) >> (i % lanes)) & 1 == 1)
  values = present.map(is_present => if is_present { rng.normal() } else { F64.nan() })
  expect_same_as_plain(sensors, 1h, Readings { values, present })
}

test "the most extreme settings, readings and gaps keep a filter's numbers sound" {
  var filters = List<Filter>()
  intervals: [Interval; 3] = [1us, 1h, 300_000_000h]
  positives: [PositiveAmount; 2] = [1e-12, 1e12]
  amounts: [Amount; 3] = [0.0, 1e-12, 1e12]
  for i in 0..2 * 3 * 4 * 27 {
    settings = Settings {
      noise: positives[i % 2],
      range: positives[i / 2 % 2],
      tilt_wander: amounts[i / 4 % 3],
      rate_wander: amounts[i / 12 % 3],
      initial_rate_spread: amounts[i / 36 % 3],
      jump_sigmas: positives[i / 324],
    }

    filters.push(Filter(settings, intervals[i / 108 % 3]))
  }

  var bank = Bank.of(filters)
  for now in 1..=300 {
    values = filters.map(f => if now % 2 == 0 { f.range } else { -f.range })
    bank.feed(values, List.filled(bank.size, now % 100 < 4), now - 1)
    for f in bank.filters() {
      expect f.tilt.is_finite() and f.rate.is_finite() and f.last_heard > 0

      // Each reading is at the edge of the range, so it can only be rejected for being far.
      can_be_far = f.jump_sigmas == 1e-12 or f.noise_variance < f.range * f.range
      expect f.rejected == 0 or can_be_far
      spreads = [f.tilt_variance, f.covariance, f.rate_variance, f.determinant]
      expect spreads.all(x => 0.0 <= x < 1e100)
    }
  }
}
