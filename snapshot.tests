import random
import ./model { Settings }
import ./tests/samples { any_mixed_settings, any_readings, any_settings, with_any_limit }

fn with_filter(filter: Filter) -> List<u8> { encode(1h, 5, Bank.of([filter])) }

// This is how the first version saved it.
fn with_filter_as_before(filter: Filter) -> List<u8> {
  with_checksum(bytes.encode(Snapshot { interval: 1h, steps: 5, filters: [filter] }))
}

fn with_checksum(take body: List<u8>) -> List<u8> {
  body.put_le32(crc.crc32(0, body))
  body
}

test "what was encoded is decoded, however the settings are shared" (seed: u32) {
  var rng = random.new(seed), filters = List<Filter>()
  kinds = [any_settings(edit rng), any_settings(edit rng)]
  for _ in 0..rng.below(4) {
    filters.grow_by(rng.between(1, 20), Filter(kinds[rng.below(2)], 2h))
  }

  var stepped = Bank.of(filters)
  readings = any_readings(edit rng, 3 * filters.size)
  stepped.feed(readings.values, readings.present, 0)
  expected = Snapshot { interval: 2h, steps: 3, filters: stepped.filters() }
  expect decode(encode(2h, 3, stepped)) == expected

  // Nothing of the spare lanes is saved.
  expect encode(2h, 3, Bank.of(expected.filters)) == encode(2h, 3, stepped)
}

const corrected = Settings { sway_spread: 0.1 }
const limited = Settings { max_repeats: 24 }
const both = Settings { ..corrected, max_repeats: 24 }

test "every field of a sway is decoded, among sensors that have none" (seed: u32) {
  var rng = random.new(seed)
  var filters = List.filled_by(rng.below(30), _ => Filter(any_mixed_settings(edit rng), 2h))
  for edit filter in filters {
    edit sway = filter.sway else continue
    (sway.value, sway.tilt_slope, sway.rate_slope) = (rng.normal(), rng.normal(), rng.normal())
    (sway.wall_temperature, sway.last_measured) = (rng.normal(), rng.below(4))
  }

  expect decode(encode(2h, 3, Bank.of(filters))) == Snapshot { interval: 2h, steps: 3, filters }
}

test "every field of a streak is decoded, among sensors that have none" (seed: u32) {
  var rng = random.new(seed), filters = List<Filter>()
  has_sway = each(false, true)
  for _ in 0..rng.below(30) {
    settings = if has_sway { any_mixed_settings(edit rng) } else { any_settings(edit rng) }
    var filter = Filter(with_any_limit(edit rng, settings), 2h)
    if edit filter.streak is some(s) { (s.reading, s.length) = (rng.normal(), rng.below(4)) }
    filters.push(filter)
  }

  expect decode(encode(2h, 3, Bank.of(filters))) == Snapshot { interval: 2h, steps: 3, filters }
}

test "a flipped bit or a missing end is noticed anywhere" {
  filter = Filter(Settings {}, 1h)
  saved = each(
    with_filter(filter),
    with_filter_as_before(filter),
    with_filter(Filter(corrected, 1h)),
    with_filter(Filter(both, 1h)),
  )
  expect decode(saved) succeeds
  for at in 0..saved.size {
    expect decode(saved[..at]) fails :damaged
    for bit in 0..8 {
      var flipped = copy saved
      flipped[at] ^= u8(1 << bit)
      expect decode(flipped) fails :damaged
    }
  }
}

test "a good checksum on something else is refused" {
  expect decode(with_checksum(copy "a shopping list".bytes)) fails :not_a_tracker
}

test "a good checksum on the wrong size, or on an impossible header, is refused" {
  saved =
    encode(1h, 5, Bank.of(List.filled(9, Filter(each(Settings {}, corrected, limited, both), 1h))))
  body = saved[..saved.size - 4]
  for size in 0..body.size {
    expect decode(with_checksum(body[..size])) fails :not_a_tracker
  }

  expect decode(with_checksum(body + [0])) fails :not_a_tracker

  // The words are the interval, and the counts of steps, sensors and tunings.
  for (word, n) in [(0, 0), (0, -1), (1, -1), (2, 0), (2, 10), (2, 1 << 56), (3, 0), (3, 1 << 61)] {
    var changed = copy body
    changed.store_le64(tag_size + 8 * word, u64.wrap(n))
    expect decode(with_checksum(changed)) fails :not_a_tracker
  }
}

test "a filter that no tracker could hold is refused" {
  good = Filter(Settings {}, 1h)
  bad = [
    Filter { ..good, tilt: F64.nan() },
    Filter { ..good, rate_variance: -1.0 },
    Filter { ..good, tilt_wander_variance: F64.infinity() },
    Filter { ..good, noise_variance: 0.0 },
    Filter { ..good, jump_sigmas: 0.0 },
    Filter { ..good, jump_sigmas: F64.nan() },
    Filter { ..good, jump_sigmas: 2e12 },
    Filter { ..good, last_heard: 6 },
    Filter { ..good, rejected: -1 },
  ]

  for filter in bad {
    expect decode(with_filter(filter)) fails :not_a_tracker
    expect decode(with_filter_as_before(filter)) fails :not_a_tracker
  }
}

test "every status is decoded" {
  flags = (each(false, true), each(false, true), each(false, true))
  filter = Filter {
    ..Filter(each(Settings {}, corrected), 1h),
    status: Status {
      is_latest_rejected: flags.0,
      has_jumped: flags.1,
      far_run: each(0, 1, 2),
      awaits_zero: flags.2,
    },
  }

  expect decode(with_filter(filter)).filters == [filter]
}

test "a status that no tracker could hold is refused" {
  saved = with_filter(Filter(Settings {}, 1h))
  var body = copy saved[..saved.size - 4]
  body.store_le64(header_size + 8 * 8, each(24, 1 << 32, ~u64(0)))
  expect decode(with_checksum(body)) fails :not_a_tracker
}

test "a sway that no tracker could hold is refused" {
  filter = Filter(corrected, 1h)
  good = filter.sway else panic("it's corrected")
  bad = each(
    Sway { ..good, value: F64.nan() },
    Sway { ..good, variance: -1.0 },
    Sway { ..good, variance: 1e100 },
    Sway { ..good, tilt_slope: -1e100 },
    Sway { ..good, rate_slope: 1e100 },
    Sway { ..good, wall_temperature: F64.infinity() },
    Sway { ..good, last_measured: 6 },
    Sway { ..good, lag: -1.0 },
    Sway { ..good, lag: F64.nan() },
  )

  expect decode(with_filter(Filter { ..filter, sway: bad })) fails :not_a_tracker
}

test "a negative step or age in a sway is refused" {
  saved = with_filter(Filter(corrected, 1h))
  var body = copy saved[..saved.size - 4]
  body.store_le64(header_size + 8 * (14 + each(5, 7)), u64.wrap(-2))
  expect decode(with_checksum(body)) fails :not_a_tracker
}

test "a streak that no tracker could hold is refused" {
  saved = with_filter(Filter(limited, 1h))
  var body = copy saved[..saved.size - 4]

  // The columns are the reading, the length and the limit.
  (column, word) = each((0, F64.nan().bits()), (1, 6), (1, u64.wrap(-1)), (2, u64.wrap(-2)))
  body.store_le64(header_size + 8 * (14 + column), word)
  expect decode(with_checksum(body)) fails :not_a_tracker
}
