// Holds the sways of a bank that has corrected sensors, and steps it. Its lanes can be of either
// kind. A bank with no corrected sensor runs none of this.
part of bank

// The `max_age` of a lane that isn't corrected, whose other numbers all stay 0.
pub const uncorrected = -1

pub type AgeWord = Int where it >= uncorrected

// The fields of eight Sways.
pub data SwayBlock {
  value: [F64; lanes] = [0.0; lanes],
  variance: [F64; lanes] = [0.0; lanes],
  tilt_slope: [F64; lanes] = [0.0; lanes],
  rate_slope: [F64; lanes] = [0.0; lanes],
  wall_temperature: [F64; lanes] = [0.0; lanes],
  last_measured: [Size; lanes] = [0; lanes],
  lag: [F64; lanes] = [0.0; lanes],
  max_age: [AgeWord; lanes] = [uncorrected; lanes],
}

fn SwayBlock.of(sway: Sway) -> SwayBlock {
  SwayBlock {
    value: [sway.value; lanes],
    variance: [sway.variance; lanes],
    tilt_slope: [sway.tilt_slope; lanes],
    rate_slope: [sway.rate_slope; lanes],
    wall_temperature: [sway.wall_temperature; lanes],
    last_measured: [sway.last_measured; lanes],
    lag: [sway.lag; lanes],
    max_age: [sway.max_age; lanes],
  }
}

pub inline fn SwayBlock.is_corrected(self, k: Lane) -> Bool { @max_age[k] != uncorrected }

pub inline fn SwayBlock.get(self, k: Lane) -> Sway? {
  if not @is_corrected(k) { return none }

  Sway {
    value: @value[k],
    variance: @variance[k],
    tilt_slope: @tilt_slope[k],
    rate_slope: @rate_slope[k],
    wall_temperature: @wall_temperature[k],
    last_measured: @last_measured[k],
    lag: @lag[k],
    max_age: @max_age[k],
  }
}

fn SwayBlock.set(edit self, k: Lane, sway: Sway?) {
  claim identical(@get(k), sway)
  claim every j in 0..lanes { j == k or identical(@get(j), (old self).get(j)) }

  from = if sway is some(found) { SwayBlock.of(found) } else { SwayBlock {} }
  @value[k] = from.value[k]
  @variance[k] = from.variance[k]
  @tilt_slope[k] = from.tilt_slope[k]
  @rate_slope[k] = from.rate_slope[k]
  @wall_temperature[k] = from.wall_temperature[k]
  @last_measured[k] = from.last_measured[k]
  @lag[k] = from.lag[k]
  @max_age[k] = from.max_age[k]
}

// Steps a block and its sways. tests/plain.stet has the same arithmetic in the same order.
inline fn SwayBlock.step(
  edit self,
  edit block: Block,
  tuning: Tuning,
  readings: InputBlock,
  temperatures: InputBlock,
  now: Size,
) {
  claim every k in 0..lanes {
    identical(
      filter_of((block, self), tuning, k),
      plain.stepped(
        filter_of((old block, old self), tuning, k),
        readings.get(k),
        now,
        temperatures.get(k),
      ),
    )
  }

  for k in 0..lanes {
    invariant every j in 0..lanes {
      spec before = filter_of((old block, old self), tuning, j)
      identical(
        filter_of((block, self), tuning, j),
        if j < k {
          plain.stepped(before, readings.get(j), now, temperatures.get(j))
        } else {
          before
        },
      )
    }

    @step_lane(edit block, tuning, k, readings, temperatures, now)
  }
}

inline fn SwayBlock.warm(edit self, k: Lane, degrees: F64, is_present: Bool, now: Size) {
  is_usable = is_present & (lowest_temperature <= degrees) & (degrees <= highest_temperature)
  is_used = is_usable & @is_corrected(k)
  elapsed = F64(now - @last_measured[k])
  share = elapsed / (elapsed + @lag[k])
  wall = @wall_temperature[k]
  is_whole_way = (@last_measured[k] == 0) | (share == 1.0)
  moved = if is_whole_way { degrees } else { wall + (degrees - wall) * share }
  @wall_temperature[k] = if is_used { moved } else { wall }
  @last_measured[k] = if is_used { now } else { @last_measured[k] }
}

// An uncorrected lane is masked out of each sum, since even adding 0 would lose the sign of a -0.0.
inline fn SwayBlock.step_lane(
  edit self,
  edit block: Block,
  tuning: Tuning,
  k: Lane,
  readings: InputBlock,
  temperatures: InputBlock,
  now: Size,
) {
  spec before = filter_of((old block, old self), tuning, k)

  claim identical(
    filter_of((block, self), tuning, k),
    plain.stepped(before, readings.get(k), now, temperatures.get(k)),
  )
  claim every j in 0..lanes {
    j == k
      or identical(filter_of((block, self), tuning, j), filter_of((old block, old self), tuning, j))
  }

  @warm(k, temperatures.values[k], temperatures.flags[k] != 0, now)

  // Predict the reading, and judge it.
  (reading, flag) = (readings.values[k], readings.flags[k])
  is_corrected = @is_corrected(k)
  (tilt, tilt_variance) = block.predicted_tilt(tuning, k)
  covariance = block.covariance[k] + block.rate_variance[k]
  tilt_slope = @tilt_slope[k] + @rate_slope[k]
  warmth = @wall_temperature[k] - reference_temperature
  slope = tilt_slope + warmth
  value = if is_corrected { reading - @value[k] * warmth } else { reading }
  if_known = tilt_variance + tuning.noise_variance[k]
  error_variance = if is_corrected { if_known + slope * slope * @variance[k] } else { if_known }

  is_fresh = (@last_measured[k] != 0) & (now - @last_measured[k] <= @max_age[k])
  is_real = (flag != 0) & (reading.abs() <= tuning.range[k]) & (is_fresh | (not is_corrected))
  limit = tuning.jump_sigmas[k] * error_variance.sqrt()
  is_far = (block.last_heard[k] != 0) & ((value - tilt).abs() > limit)
  is_unusual = is_real & (is_far | block.awaits_zero(k))

  // Step the tilt and the rate as if the sway were known.
  (is_near, is_restart) = block.step_lane(tuning, k, value, flag, is_real, is_unusual, now)

  // Then correct the sway, and move those two along with it.
  learns = is_near & is_corrected
  (precision, whole_precision) = (1.0 / if_known, 1.0 / error_variance)
  change = @variance[k] * slope * whole_precision * (value - tilt)
  new_tilt_slope = tilt_slope - tilt_variance * (slope * precision)
  new_rate_slope = @rate_slope[k] - covariance * (slope * precision)
  if_unlearned = if is_restart & is_corrected { -warmth } else { tilt_slope }

  @value[k] = if learns { @value[k] + change } else { @value[k] }
  @variance[k] = if learns { @variance[k] * (if_known * whole_precision) } else { @variance[k] }
  @tilt_slope[k] = if learns { new_tilt_slope } else { if_unlearned }
  @rate_slope[k] = if learns { new_rate_slope } else { @rate_slope[k] }
  block.tilt[k] = if learns { block.tilt[k] + new_tilt_slope * change } else { block.tilt[k] }
  block.rate[k] = if learns { block.rate[k] + new_rate_slope * change } else { block.rate[k] }
}
