// What a filter says about its wall, in a conservator's units.
import ./model { PositiveAmount }

// Hundreds of walls are each looked at thousands of times, so a band of three raises false alarms.
pub const default_sigmas = 4.0

// An estimated number, and the standard deviation of its error.
pub data Band { value: F64, sigma: F64 }

pub fn Band.low(self, sigmas: PositiveAmount = default_sigmas) -> F64 {
  claim if @value.is_finite() and @sigma >= 0.0 { result <= @value }

  @value - sigmas * @sigma
}

pub fn Band.high(self, sigmas: PositiveAmount = default_sigmas) -> F64 {
  claim if @value.is_finite() and @sigma >= 0.0 { result >= @value }

  @value + sigmas * @sigma
}

pub data Estimate {
  // In the readings' unit.
  tilt: Band,
  // In the readings' unit per year.
  rate: Band,
  // How long the prediction has been carried forward. It's 0s just if the last step's reading was
  // used, so a rejected reading doesn't end it.
  silence: Duration,
}
