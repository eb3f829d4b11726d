// Checks that no filter overflows in all the 2^56 steps that a tracker can take.
// The plain version stands in for the tracker, whose filters are proved to be the same.
import random { Rng }
import ./bank { Bank }
import ./snapshot
import ./tilt { Tracker }

// The shortest interval gives the largest yearly rates, and the longest the largest variances.
const intervals: [Interval; 3] = [1us, 1h, longest]
const longest = (1 << 60) * 1us

fn can_restore(filter: Filter, steps: Size, interval: Interval) -> Bool {
  _ = Tracker.restore(snapshot.encode(interval, steps, Bank.of([filter]))) catch _ { return false }
  true
}

// Gives what stepping through an outage would, apart from rounding, however long it is.
fn after_outage(f: Filter, steps: Size) -> Filter {
  (n, tilt_wander, rate_wander) = (F64(steps), f.tilt_wander_variance, f.rate_wander_variance)
  (sum, squares) = (n * (n - 1.0) / 2.0, n * (n - 1.0) * (2.0 * n - 1.0) / 6.0)
  growth = 2.0 * f.covariance + tilt_wander
  rate_variances = n * f.rate_variance + sum * rate_wander
  tilt_variances = n * f.tilt_variance
    + (sum + n) * growth
    + (squares + n * n) * f.rate_variance
    + n * n * (n * n - 1.0) / 12.0 * rate_wander
  Filter {
    ..f,
    sway: f.sway.map(s => Sway { ..s, tilt_slope: s.tilt_slope + n * s.rate_slope }),
    tilt: f.tilt + n * f.rate,
    tilt_variance: f.tilt_variance + n * growth + n * n * f.rate_variance + squares * rate_wander,
    covariance: f.covariance + rate_variances,
    rate_variance: f.rate_variance + n * rate_wander,
    determinant: f.determinant + tilt_wander * rate_variances + rate_wander * tilt_variances,
  }
}

fn state_of(f: Filter) -> List<F64> {
  own: List<F64> = [f.tilt, f.rate, f.tilt_variance, f.covariance, f.rate_variance, f.determinant]
  s = f.sway else return own
  own + [s.value, s.variance, s.tilt_slope, s.rate_slope, s.wall_temperature]
}

test "the shortcut through an outage agrees with stepping through it" {
  var filter = plain.new_filter(Settings { sway_spread: each(0.0, 0.1) }, 8766h)
  plain.step(edit filter, 3.0, 1, 25.0)
  steps = each(0, 1, 2, 1000)
  expected = state_of(after_outage(filter, steps))
  for i in 0..steps { plain.step(edit filter, none, i + 2) }
  for i, x in state_of(filter) { expect (x / expected[i]).is_near(1.0, 1e-9) }
}

// Returns the filter and its count of steps after each of many wild readings, wild temperatures and
// vast outages. Half of the futures have remounts too.
fn any_future(edit rng: Rng, take filter: Filter, take now: Size) -> List<(Filter, Size)> {
  var future: List<(Filter, Size)> = [(filter, now)]
  share_remounted = if rng.chance(0.5) { 0.0 } else { rng.float() }
  for to_come in reverse 0..30 {
    if rng.chance(share_remounted) { filter = plain.remounted(filter) }
    if rng.chance(0.4) {
      steps = (Size.largest() - now - to_come) >> [0, 1, rng.below(56)][rng.below(3)]
      filter = after_outage(filter, steps)
      now += steps
    } else {
      now += 1
      reading = filter.range * [-1.0, 1.0, rng.float()][rng.below(3)]
      temperatures = [some(-60.0), 80.0, 10.0, F64(10).nextafter(80.0), 80.0 * rng.float(), none]
      plain.step(edit filter, reading, now, temperatures[rng.below(temperatures.size)])
    }

    future.push((filter, now))
  }

  future
}

fn expect_finite(filter: Filter, now: Size, interval: Interval) {
  expect state_of(filter).all(x => x.is_finite())
  if plain.sway(filter) is some(band) {
    expect band.low(1e12).is_finite() and band.high(1e12).is_finite()
  }

  if plain.estimate(filter, now, interval) is some(e) {
    expect [e.tilt, e.rate].all(band => band.low(1e12).is_finite() and band.high(1e12).is_finite())
  }
}

fn with_number(f: Filter, field: Int, x: F64) -> Filter {
  match field {
    0 => Filter { ..f, tilt: x }
    1 => Filter { ..f, rate: x }
    2 => Filter { ..f, tilt_variance: x }
    3 => Filter { ..f, covariance: x }
    4 => Filter { ..f, rate_variance: x }
    5 => Filter { ..f, determinant: x }
    6 => Filter { ..f, range: x }
    7 => Filter { ..f, noise_variance: x }
    8 => Filter { ..f, tilt_wander_variance: x }
    9 => Filter { ..f, rate_wander_variance: x }
    10 => Filter { ..f, jump_sigmas: x }
    else => Filter { ..f, sway: f.sway.map(s => with_sway_number(s, field, x)) }
  }
}

fn with_sway_number(s: Sway, field: Int, x: F64) -> Sway {
  match field {
    11 => Sway { ..s, value: x }
    12 => Sway { ..s, variance: x }
    13 => Sway { ..s, tilt_slope: x }
    14 => Sway { ..s, rate_slope: x }
    15 => Sway { ..s, wall_temperature: x }
    else => Sway { ..s, lag: x }
  }
}

// Moves most of a filter's numbers as near to some target as `restore` lets them go. It finds that
// by halving, so it knows nothing of the limits that it's there to test.
fn any_hand_made_filter(edit rng: Rng, interval: Interval, is_corrected: Bool) -> Filter {
  settings = Settings { sway_spread: if is_corrected { 0.1 } else { 0.0 }, lag: longest }
  var filter = plain.stepped(plain.new_filter(settings, interval), 1.0, 1, 20.0)

  // The next reading of a sensor that hasn't been heard is believed, however far it is.
  if rng.chance(0.2) { filter.last_heard = 0 }
  for field in 0..(if is_corrected { 17 } else { 11 }) {
    if rng.chance(0.2) { continue }
    sign = if rng.chance(0.2) { -1.0 } else { 1.0 }
    var taken = Int(F64(1).bits())
    var beyond = [-1, Int.max_value() - 1, Int(rng.next() >> 1)][rng.below(3)]
    while (beyond - taken).abs() > 1 {
      middle = taken + (beyond - taken) / 2
      changed = with_number(filter, field, sign * F64.from_bits(u64(middle)))
      if can_restore(changed, 1, interval) {
        (filter, taken) = (changed, middle)
      } else {
        beyond = middle
      }
    }
  }

  filter
}

test "whatever restore takes stays finite" (seed: u32) {
  var rng = random.new(seed)
  interval = intervals[rng.below(3)]
  start = any_hand_made_filter(edit rng, interval, is_corrected: each(false, true))
  for _ in 0..10 {
    for (filter, now) in any_future(edit rng, start, 1) { expect_finite(filter, now, interval) }
  }
}

// Refusing one of these would lose a real building's history.
fn expect_restorable(filter: Filter, now: Size, interval: Interval) {
  expect can_restore(filter, now, interval)
  expect_finite(filter, now, interval)
}

test "the most extreme settings can be restored after the longest outage" {
  settings = Settings {
    noise: each(1e-12, 1e12),
    range: each(1e-12, 1e12),
    tilt_wander: each(0.0, 1e12),
    rate_wander: each(0.0, 1e12),
    initial_rate_spread: each(0.0, 1e12),
    jump_sigmas: each(1e-12, 1e12),
    sway_spread: each(0.0, 1e12),
    lag: longest,
  }

  for interval in intervals {
    filter = after_outage(plain.new_filter(settings, interval), Size.largest())
    expect_restorable(filter, Size.largest(), interval)
  }
}

// Returns a setting at either end of its range, or of any size between.
fn any_amount(edit rng: Rng, least: F64) -> F64 {
  sizes = [0.0, 1e12, 1e12 * F64(10).pow(-24.0 * rng.float()), F64(10).pow(-170.0 * rng.float())]
  max(sizes[rng.below(sizes.size)], least)
}

test "whatever settings, readings and outages lead to can be restored" (seed: u32) {
  var rng = random.new(seed)
  settings = Settings {
    noise: any_amount(edit rng, 1e-12),
    range: any_amount(edit rng, 1e-12),
    tilt_wander: any_amount(edit rng, 0.0),
    rate_wander: any_amount(edit rng, 0.0),
    initial_rate_spread: any_amount(edit rng, 0.0),
    jump_sigmas: any_amount(edit rng, 1e-12),
    sway_spread: if each(false, true) { any_amount(edit rng, 5e-324) } else { 0.0 },
    lag: [0s, 1us, 24h, longest][rng.below(4)],
  }

  for interval in intervals {
    for (filter, now) in any_future(edit rng, plain.new_filter(settings, interval), 0) {
      expect_restorable(filter, now, interval)
    }
  }
}
