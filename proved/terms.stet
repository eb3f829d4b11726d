// The terms that the rules are stated in.
part of proved

// A batch, as the arguments of `feed_with_temperatures`.
pub data Rows { values: [F64], present: [Bool], temperatures: [F64], measured: [Bool] }
  where present.size == values.size, temperatures.size == values.size, measured.size == values.size

fn feed(edit tracker: Tracker, batch: Rows) {
  tracker.feed_with_temperatures(batch.values, batch.present, batch.temperatures, batch.measured)
}

spec fn Rows.reading(self, i: Int) -> F64? {
  require 0 <= i < @values.size

  if @present[i] { @values[i] } else { none }
}

spec fn Rows.temperature(self, i: Int) -> F64? {
  require 0 <= i < @values.size

  if @measured[i] { @temperatures[i] } else { none }
}

// One sensor's readings, in rows of `width`.
spec fn Rows.readings_of(self, sensor: Int, width: Int) -> [F64?] {
  require 0 <= sensor < width

  range_list(0, @values.size / width).map(row => @reading(row * width + sensor))
}

spec fn Rows.temperatures_of(self, sensor: Int, width: Int) -> [F64?] {
  require 0 <= sensor < width

  range_list(0, @values.size / width).map(row => @temperature(row * width + sensor))
}

// Returns the temperature if it's usable.
spec fn usable(temperature: F64?) -> F64? {
  if temperature is some(x) and -60.0 <= x <= 80.0 { temperature } else { none }
}

// The wall's temperature in step `now`.
spec fn wall_after(sway: Sway, temperature: F64?, now: Size) -> F64? {
  if sway.last_measured == 0 { return usable(temperature) }
  degrees = usable(temperature) else return sway.wall_temperature
  elapsed = F64(now - sway.last_measured)
  share = elapsed / (elapsed + sway.lag)
  if share == 1.0 {
    degrees
  } else {
    sway.wall_temperature + (degrees - sway.wall_temperature) * share
  }
}

// Whether a reading in step `now` is within range, isn't a repeat beyond the sensor's limit, and
// has any temperature that it needs.
spec fn is_real(reading: F64, temperature: F64?, f: Filter, now: Int) -> Bool {
  if not (reading.abs() <= f.range) { return false }
  if f.streak is some(s) and reading == s.reading and s.length > s.max_repeats { return false }
  sway = f.sway else return true
  usable(temperature) is not none
    or (sway.last_measured > 0 and now - sway.last_measured <= sway.max_age)
}

// Whether a reading is too far from the prediction for the filter's next step, which is `now`. A
// new zero never is.
spec fn is_far(reading: F64, temperature: F64?, f: Filter, now: Size) -> Bool {
  if f.status.awaits_zero { return false }

  variance =
    f.tilt_variance + f.covariance + (f.covariance + f.rate_variance) + f.tilt_wander_variance
  sway = f.sway else {
    limit = f.jump_sigmas * (variance + f.noise_variance).sqrt()
    return f.last_heard > 0 and (reading - (f.tilt + f.rate)).abs() > limit
  }

  warmth = (wall_after(sway, temperature, now) else sway.wall_temperature) - 10.0
  slope = sway.tilt_slope + sway.rate_slope + warmth
  limit = f.jump_sigmas * (variance + f.noise_variance + slope * slope * sway.variance).sqrt()
  f.last_heard > 0 and (reading - sway.value * warmth - (f.tilt + f.rate)).abs() > limit
}

// The rules that compare a reading with a gap leave its streak to `a_streak_counts_equal_readings`.
spec fn gap_beside(given: Filter, missed: Filter) -> Filter {
  Filter { ..missed, streak: given.streak }
}

// What a jump or a new zero in step `now` makes of the filter that a gap would have left.
spec fn restarted(gap: Filter, reading: F64, now: Size, has_jumped: Bool) -> Filter {
  Filter {
    ..with_tilt_from(gap, reading),
    tilt_variance: gap.noise_variance,
    covariance: 0.0,
    determinant: gap.noise_variance * gap.rate_variance,
    last_heard: now,
    status: Status { has_jumped },
  }
}

// The tilt is the reading less any sway, and so it's as wrong as that sway is.
spec fn with_tilt_from(f: Filter, reading: F64) -> Filter {
  sway = f.sway else return Filter { ..f, tilt: reading }
  warmth = sway.wall_temperature - 10.0
  Filter { ..f, tilt: reading - sway.value * warmth, sway: Sway { ..sway, tilt_slope: -warmth } }
}

// All that the bands of the rate and the sway are worked out from.
spec fn drift_of(f: Filter) -> (F64, F64, (F64, F64, F64)?) {
  sway = f.sway else return (f.rate, f.rate_variance, none)
  (f.rate, f.rate_variance, some((sway.value, sway.variance, sway.rate_slope)))
}

spec fn unmarked(f: Filter) -> Filter {
  Filter { ..f, status: Status { ..f.status, has_jumped: false } }
}
