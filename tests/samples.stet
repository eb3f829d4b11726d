// Random sensors and readings, for the other tests.
import random { Rng }
import ../model { Lag, RepeatLimit, Settings }

// Rows of readings, one after another.
pub data Readings { values: List<F64>, present: List<Bool> }

pub fn Readings.optionals(self) -> List<F64?> {
  List.filled_by(@values.size, i => if @present[i] { some(@values[i]) } else { none })
}

pub fn any_settings(edit rng: Rng) -> Settings {
  Settings {
    noise: 0.01 + rng.float(),
    range: F64(rng.between(5, 10)),
    tilt_wander: rng.float(),
    rate_wander: rng.float(),
    initial_rate_spread: 20.0 * rng.float(),
    jump_sigmas: [0.1, 1.0, 3.0, 10.0, 1e12][rng.below(5)],
  }
}

// The lags are around the other tests' interval of 240h.
pub fn any_corrected_settings(edit rng: Rng) -> Settings {
  lags: [Lag; 5] = [0s, 24h, 240h, 700h, 100_000h]
  Settings { ..any_settings(edit rng), sway_spread: 0.01 + rng.float(), lag: lags[rng.below(5)] }
}

pub fn any_mixed_settings(edit rng: Rng) -> Settings {
  if rng.chance(0.5) { any_corrected_settings(edit rng) } else { any_settings(edit rng) }
}

pub fn with_any_limit(edit rng: Rng, settings: Settings) -> Settings {
  limits: [RepeatLimit?; 6] = [none, 0, 1, 2, 5, Int.max_value()]
  Settings { ..settings, max_repeats: limits[rng.below(6)] }
}

// Has sensors stick, by putting back much of what their `latest` values were.
pub fn stick(edit rng: Rng, edit readings: Readings, edit latest: [F64]) {
  share_stuck = rng.float()
  for i in 0..readings.values.size {
    if rng.chance(share_stuck) { readings.values[i] = latest[i % latest.size] }
    if rng.chance(0.8) { latest[i % latest.size] = readings.values[i] }
  }
}

// Some of these are in a sensor's range, or right on its edge.
pub fn any_junk(edit rng: Rng) -> F64 {
  junk = [F64.nan(), F64.infinity(), -F64.infinity(), F64.max_value(), -999.0, 7.0, -7.0, -0.0]
  if rng.chance(0.7) { junk[rng.below(junk.size)] } else { F64.from_bits(rng.next()) }
}

// Returns good readings, gaps, and junk that's marked present, in shares that vary by the call.
pub fn any_readings(edit rng: Rng, count: Size) -> Readings {
  share_present = rng.float() * 1.2
  Readings {
    values: List.filled_by(count, _ => if rng.chance(0.2) {
      any_junk(edit rng)
    } else {
      rng.normal()
    }),
    present: List.filled_by(count, _ => rng.float() < share_present),
  }
}

// The same for temperatures, some of which are at the edges of what's usable.
pub fn any_temperatures(edit rng: Rng, count: Size) -> Readings {
  edges = [-60.0, 80.0, F64(-60).nextafter(-99.0), F64(80).nextafter(99.0)]
  var found = any_readings(edit rng, count)
  for edit value in found.values {
    value = if rng.chance(0.1) { edges[rng.below(4)] } else { 10.0 + 5.0 * value }
  }

  found
}
