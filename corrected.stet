// Holds the sways of a bank that has corrected sensors.
part of bank

// The `max_age` of a lane that isn't corrected, whose other numbers all stay 0.
pub const uncorrected = -1

pub type AgeWord = Int where it >= uncorrected

// The fields of eight Sways.
pub data SwayBlock {
  value: [F64; lanes] = [0.0; lanes],
  variance: [F64; lanes] = [0.0; lanes],
  tilt_slope: [F64; lanes] = [0.0; lanes],
  rate_slope: [F64; lanes] = [0.0; lanes],
  wall_temperature: [F64; lanes] = [0.0; lanes],
  last_measured: [Size; lanes] = [0; lanes],
  lag: [F64; lanes] = [0.0; lanes],
  max_age: [AgeWord; lanes] = [uncorrected; lanes],
}

fn SwayBlock.of(sway: Sway) -> SwayBlock {
  SwayBlock {
    value: [sway.value; lanes],
    variance: [sway.variance; lanes],
    tilt_slope: [sway.tilt_slope; lanes],
    rate_slope: [sway.rate_slope; lanes],
    wall_temperature: [sway.wall_temperature; lanes],
    last_measured: [sway.last_measured; lanes],
    lag: [sway.lag; lanes],
    max_age: [sway.max_age; lanes],
  }
}

pub inline fn SwayBlock.get(self, k: Lane) -> Sway? {
  if @max_age[k] == uncorrected { return none }

  Sway {
    value: @value[k],
    variance: @variance[k],
    tilt_slope: @tilt_slope[k],
    rate_slope: @rate_slope[k],
    wall_temperature: @wall_temperature[k],
    last_measured: @last_measured[k],
    lag: @lag[k],
    max_age: @max_age[k],
  }
}

fn SwayBlock.set(edit self, k: Lane, sway: Sway?) {
  claim identical(@get(k), sway)
  claim every j in 0..lanes { j == k or identical(@get(j), (old self).get(j)) }

  from = if sway is some(found) { SwayBlock.of(found) } else { SwayBlock {} }
  @value[k] = from.value[k]
  @variance[k] = from.variance[k]
  @tilt_slope[k] = from.tilt_slope[k]
  @rate_slope[k] = from.rate_slope[k]
  @wall_temperature[k] = from.wall_temperature[k]
  @last_measured[k] = from.last_measured[k]
  @lag[k] = from.lag[k]
  @max_age[k] = from.max_age[k]
}
