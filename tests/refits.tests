// Follows README.md's advice at a refit that takes the thermometer down too.
import math { tau }
import random
import tilt { Settings, Tracker }
import ./helpers { lean, seasons, settling_time, year }

// How long README.md says to hold readings back.
const advised_lags = 3

// A leaning wall that sways by 0.1 per °C, and follows the air with the default lag.
data Wall { rate: F64 = 0.2, sway: F64 = 0.1, daily_swing: F64 = 8.0 }

// The sensor is off for `gap` hours from `start`, and goes back with its readings held back for
// `lags`. Returns how many hours of the next year its wall isn't drifting.
fn hours_missed(wall: Wall, start: Int, gap: Int, lags: Int) -> Int {
  var tracker = Tracker(1, Settings { sway_spread: 0.1 }), masonry = 10.0, missed = 0
  for hour in 1..=start + gap + year {
    air = seasons(hour) + wall.daily_swing * (tau * F64(hour) / 24.0).sin()
    masonry = if hour == 1 { air } else { masonry + (air - masonry) / 25.0 }
    reading = lean(wall.rate, hour) + wall.sway * (masonry - 10.0)

    if hour == start + 1 { tracker.remount(0) }
    is_off = start < hour <= start + gap
    is_held = start < hour <= start + gap + 24 * lags
    tracker.step_with_temperatures(
      [if is_held { none } else { reading }],
      [if is_off { none } else { air }],
    )
    if hour > start and tracker.verdict(0) is not :drifting { missed += 1 }
  }

  missed
}

test "a leaning wall stays drifting through a three-day refit, whatever hour it ends at" {
  expect hours_missed(Wall {}, settling_time, each(72..96), advised_lags) == 0
}

test "a leaning wall stays drifting through any refit of up to a month, in any season" (seed: u32) {
  var rng = random.new(seed)
  wall = Wall {
    rate: [-0.2, 0.2][rng.below(2)],
    sway: [-0.1, 0.1, 0.1 * rng.float()][rng.below(3)],
    daily_swing: [8.0, 8.0 * rng.float()][rng.below(2)],
  }

  start = settling_time + rng.below(year)
  expect hours_missed(wall, start, rng.between(1, 720), advised_lags) == 0
}
