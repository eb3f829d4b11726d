import random { Rng }
import ./bank { Bank }
import ./model { Filter, Settings, Sway }
import ./tests/plain

// Returns 0, an infinity, a NaN or any float at all now and then, and otherwise one near `usual`.
fn any_size(edit rng: Rng, usual: F64) -> F64 {
  odd = [0.0, 5e-324, 1e-300, 1e300, F64.infinity(), F64.nan(), F64.from_bits(rng.next() >> 1)]
  if rng.chance(0.05) { odd[rng.below(odd.size)] } else { usual * rng.float() }
}

fn any_filter(edit rng: Rng, now: Size, interval: Interval) -> Filter {
  years = model.in_years(interval)
  gap = [0, rng.below(400), rng.below(now + 1), now][rng.below(4)]
  Filter {
    ..Filter(Settings {}, interval),
    tilt: rng.normal(),
    rate: any_size(edit rng, 0.3 * years) * rng.normal().sign(),
    tilt_variance: any_size(edit rng, 1.0),
    rate_variance: any_size(edit rng, 0.001 * years * years),
    last_heard: max(now - gap, 0),
    status: if rng.chance(0.7) { Status {} } else { Status.of(rng.below(status_count)) },
  }
}

fn any_sway(edit rng: Rng, interval: Interval) -> Sway {
  fresh = Filter(Settings { sway_spread: 1.0 }, interval).sway else panic("it's corrected")
  Sway {
    ..fresh,
    variance: any_size(edit rng, 0.01),
    tilt_slope: any_size(edit rng, 10.0) * rng.normal().sign(),
    rate_slope: any_size(edit rng, model.in_years(interval)) * rng.normal().sign(),
  }
}

test "any filters give the plain version's estimates and verdicts" (seed: u32) {
  var rng = random.new(seed)
  intervals: [Interval; 4] = [1us, 1h, 240h, 300_000_000h]
  nows: [Size; 3] = [1, 1000, 1 << 56]
  for interval in intervals {
    now = nows[rng.below(3)]
    var filters = List.filled_by(rng.below(60), _ => any_filter(edit rng, now, interval))
    share_corrected = if rng.chance(0.5) { 0.0 } else { rng.float() }
    for edit filter in filters {
      if rng.chance(share_corrected) { filter.sway = any_sway(edit rng, interval) }
    }

    readout = Readout.of(Bank.of(filters), now, interval)
    for i, filter in filters {
      expected = plain.estimate(filter, now, interval)
      expect plain.estimate_bits(readout.estimate(i)) == plain.estimate_bits(expected)
      for limits in [
        Alarm {},
        Alarm { max_rate: 0.2 },
        Alarm { sigmas: 1.0 },
        Alarm { max_silence: 0s },
      ] {
        expect readout.verdict_by(limits, i) == plain.verdict(filter, now, interval, limits)
      }
    }
  }
}

// `restore` takes -0.0 for a variance, and the quick division would lose its sign.
test "a variance of -0.0 gives the plain version's sigma" {
  filter = Filter { ..Filter(Settings {}, 1h), rate: 1.0, rate_variance: -0.0, last_heard: 1 }
  found = Readout.of(Bank.filled(2 * lanes, filter), 1, 1h).estimate(0)
  expect plain.estimate_bits(found) == plain.estimate_bits(plain.estimate(filter, 1, 1h))
}

test "the usual verdict is Alarm's at the very edges of the limits" {
  sigma = each(0.0, 0.01, 0.025, 0.3, F64.infinity(), F64.nan())
  silence = each(0s, 168h, 168h + 1us)
  for edge in [0.1 + 4.0 * sigma, 0.1 - 4.0 * sigma, -0.1 + 4.0 * sigma, -0.1 - 4.0 * sigma] {
    for value in [edge.nextafter(-9.0), edge, edge.nextafter(9.0)] {
      band = Band { value, sigma }
      expected = Alarm {}.verdict(Estimate { tilt: band, rate: band, silence })
      expect usual_verdict(value, sigma, silence) == Int(expected)
    }
  }
}
