// The plain version, which runs one filter by itself. The package has to agree with it to the last
// bit, so don't share this arithmetic with the package, or change its order in just one of them.
import ../model { Filter }

// Takes step number `now`, in which the sensor may have given a reading.
pub fn step(edit filter: Filter, reading: F64?, now: Int) {
  predict(edit filter)
  value = reading else return
  if -filter.range <= value <= filter.range {
    correct(edit filter, value)
    filter.last_heard = now
  } else {
    filter.rejected += 1
  }
}

fn predict(edit f: Filter) {
  covariance = f.covariance + f.rate_variance
  f.tilt += f.rate
  f.tilt_variance = f.tilt_variance + f.covariance + covariance + f.tilt_wander_variance
  f.covariance = covariance
  f.determinant += f.tilt_wander_variance * f.rate_variance
  f.determinant += f.rate_wander_variance * f.tilt_variance
  f.rate_variance += f.rate_wander_variance
}

fn correct(edit f: Filter, value: F64) {
  precision = 1.0 / (f.tilt_variance + f.noise_variance)
  pull = (value - f.tilt) * precision
  f.tilt += f.tilt_variance * pull
  f.rate += f.covariance * pull

  shrink = f.noise_variance * precision
  f.rate_variance = (f.rate_variance * f.noise_variance + f.determinant) * precision
  f.tilt_variance *= shrink
  f.covariance *= shrink
  f.determinant *= shrink
}
