// Checks that the plain version is a Kalman filter, since everything else is compared with it.
import random

type Matrix = [[F64; 2]; 2]

fn times(a: Matrix, b: Matrix) -> Matrix {
  var product = [[0.0; 2]; 2]
  for i in 0..2 {
    for j in 0..2 { product[i][j] = a[i][0] * b[0][j] + a[i][1] * b[1][j] }
  }

  product
}

fn is_close(a: F64, b: F64) -> Bool { (a - b).abs() <= 1e-9 * b.abs() + 1e-12 }

test "the plain version agrees with the textbook's matrices" (seed: u32) {
  settings = Settings {
    noise: 0.3,
    range: 20.0,
    tilt_wander: 0.2,
    rate_wander: 0.7,
    initial_rate_spread: 3.0,
    jump_sigmas: 1e12,  // The textbook uses every reading.
  }

  // The textbook's filter works in years, and takes ten steps in each.
  dt = 0.1
  var filter = new_filter(settings, 31_557_600s / 10), rng = random.new(seed)
  var tilt = 0.0, rate = 0.0, p: Matrix = [[400.0, 0.0], [0.0, 9.0]]
  for now in 1..=60 {
    reading = if rng.chance(0.6) { some(5.0 + rng.normal()) } else { none }
    step(edit filter, reading, now)

    tilt += rate * dt
    p = times(times([[1.0, dt], [0.0, 1.0]], p), [[1.0, 0.0], [dt, 1.0]])
    p[0][0] += 0.04 * dt
    p[1][1] += 0.49 * dt
    if reading is some(value) {
      gain = [p[0][0] / (p[0][0] + 0.09), p[1][0] / (p[0][0] + 0.09)]
      (tilt, rate) = (tilt + gain[0] * (value - tilt), rate + gain[1] * (value - tilt))
      p = times([[1.0 - gain[0], 0.0], [-gain[1], 1.0]], p)
    }

    expect is_close(filter.tilt, tilt) and is_close(filter.rate / dt, rate)
    expect is_close(filter.tilt_variance, p[0][0])
    expect is_close(filter.covariance / dt, p[0][1])
    expect is_close(filter.rate_variance / (dt * dt), p[1][1])
  }
}

// The textbook's subtraction loses every digit here, since the variance falls by 30 powers of ten.
test "two precise readings a long way apart give the rate that geometry does" {
  settings = Settings { noise: 1e-9, tilt_wander: 0.0, rate_wander: 0.0, initial_rate_spread: 1e3 }
  var filter = new_filter(settings, 8766h)
  for now in 1..=1001 {
    step(edit filter, if now == 1 { 2.0 } else if now == 1001 { 5.0 } else { none }, now)
  }

  expect is_close(filter.rate, 0.003)
  expect is_close(filter.rate_variance / 2e-24, 1.0)
}
