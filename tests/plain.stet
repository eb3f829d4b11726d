// The plain version, which runs one filter by itself. The package has to agree with it to the last
// bit, so don't share this arithmetic with the package, or change its order in just one of them.
import ../model { Filter }

// Takes step number `now`, in which the sensor may have given a reading.
pub fn step(edit filter: Filter, reading: F64?, now: Int) {
  predict(edit filter)
  value = reading else return
  if -filter.range <= value <= filter.range {
    correct(edit filter, value)
    filter.last_heard = now
  } else {
    filter.rejected += 1
  }
}

fn predict(edit f: Filter) {
  covariance = f.covariance + f.rate_variance
  f.tilt += f.rate
  f.tilt_variance = f.tilt_variance + f.covariance + covariance + f.tilt_wander_variance
  f.covariance = covariance
  f.determinant += f.tilt_wander_variance * f.rate_variance
  f.determinant += f.rate_wander_variance * f.tilt_variance
  f.rate_variance += f.rate_wander_variance
}

fn correct(edit f: Filter, value: F64) {
  precision = 1.0 / (f.tilt_variance + f.noise_variance)
  pull = (value - f.tilt) * precision
  f.tilt += f.tilt_variance * pull
  f.rate += f.covariance * pull

  shrink = f.noise_variance * precision
  f.rate_variance = (f.rate_variance * f.noise_variance + f.determinant) * precision
  f.tilt_variance *= shrink
  f.covariance *= shrink
  f.determinant *= shrink
}

// Runs one sensor's filter from the first step through all the rows, which have `width` readings.
pub fn run(edit filter: Filter, sensor: Size, width: Size, values: [F64], present: [Bool]) {
  for row in 0..values.size / width {
    at = row * width + sensor
    step(edit filter, if present[at] { values[at] } else { none }, row + 1)
  }
}

// Returns all of a filter's bits, to compare. `==` on floats would take -0.0 for 0.0.
pub fn bits(f: Filter) -> List<u64> {
  state = [f.tilt, f.rate, f.tilt_variance, f.covariance, f.rate_variance, f.determinant]
  settings = [f.range, f.noise_variance, f.tilt_wander_variance, f.rate_wander_variance]
  counts = [f.last_heard, f.rejected]
  state.map(x => x.bits()) + settings.map(x => x.bits()) + counts.map(n => u64(n))
}
