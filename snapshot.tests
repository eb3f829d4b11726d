import ./model { Settings }

fn with_filter(filter: Filter) -> List<u8> {
  encode(Snapshot { interval: 1h, steps: 5, filters: [filter] })
}

test "a flipped bit or a missing end is noticed anywhere" {
  saved = with_filter(Filter(Settings {}, 1h))
  expect decode(saved) succeeds
  for at in 0..saved.size {
    expect decode(saved[..at]) fails :damaged
    for bit in 0..8 {
      var flipped = copy saved
      flipped[at] ^= u8(1 << bit)
      expect decode(flipped) fails :damaged
    }
  }
}

test "a good checksum on something else is refused" {
  var other = copy "a shopping list".bytes
  other.put_le32(crc.crc32(0, other))
  expect decode(other) fails :not_a_tracker
}

test "a filter that no tracker could hold is refused" {
  good = Filter(Settings {}, 1h)
  bad = [
    Filter { ..good, tilt: F64.nan() },
    Filter { ..good, rate_variance: -1.0 },
    Filter { ..good, tilt_wander_variance: F64.infinity() },
    Filter { ..good, noise_variance: 0.0 },
    Filter { ..good, last_heard: 6 },
    Filter { ..good, rejected: -1 },
  ]

  for filter in bad { expect decode(with_filter(filter)) fails :not_a_tracker }
}
