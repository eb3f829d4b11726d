// Checks that the plain version is a Kalman filter, since everything else is compared with it.
import random

type Matrix = [[F64; 2]; 2]

fn times(a: Matrix, b: Matrix) -> Matrix {
  var product = [[0.0; 2]; 2]
  for i in 0..2 {
    for j in 0..2 { product[i][j] = a[i][0] * b[0][j] + a[i][1] * b[1][j] }
  }

  product
}

fn is_close(a: F64, b: F64) -> Bool { (a - b).abs() <= 1e-9 * b.abs() + 1e-12 }

test "the plain version agrees with the textbook's matrices" (seed: u32) {
  settings = Settings {
    noise: 0.3,
    range: 20.0,
    tilt_wander: 0.2,
    rate_wander: 0.7,
    initial_rate_spread: 3.0,
    jump_sigmas: 1e12,  // The textbook uses every reading.
  }

  // The textbook's filter works in years, and takes ten steps in each.
  dt = 0.1
  var filter = new_filter(settings, 31_557_600s / 10), rng = random.new(seed)
  var tilt = 0.0, rate = 0.0, p: Matrix = [[400.0, 0.0], [0.0, 9.0]]
  for now in 1..=60 {
    reading = if rng.chance(0.6) { some(5.0 + rng.normal()) } else { none }
    step(edit filter, reading, now)

    tilt += rate * dt
    p = times(times([[1.0, dt], [0.0, 1.0]], p), [[1.0, 0.0], [dt, 1.0]])
    p[0][0] += 0.04 * dt
    p[1][1] += 0.49 * dt
    if reading is some(value) {
      gain = [p[0][0] / (p[0][0] + 0.09), p[1][0] / (p[0][0] + 0.09)]
      (tilt, rate) = (tilt + gain[0] * (value - tilt), rate + gain[1] * (value - tilt))
      p = times([[1.0 - gain[0], 0.0], [-gain[1], 1.0]], p)
    }

    expect is_close(filter.tilt, tilt) and is_close(filter.rate / dt, rate)
    expect is_close(filter.tilt_variance, p[0][0])
    expect is_close(filter.covariance / dt, p[0][1])
    expect is_close(filter.rate_variance / (dt * dt), p[1][1])
  }
}

// The textbook's subtraction loses every digit here, since the variance falls by 30 powers of ten.
test "two precise readings a long way apart give the rate that geometry does" {
  settings = Settings { noise: 1e-9, tilt_wander: 0.0, rate_wander: 0.0, initial_rate_spread: 1e3 }
  var filter = new_filter(settings, 8766h)
  for now in 1..=1001 {
    step(edit filter, if now == 1 { 2.0 } else if now == 1001 { 5.0 } else { none }, now)
  }

  expect is_close(filter.rate, 0.003)
  expect is_close(filter.rate_variance / 2e-24, 1.0)
}

// The textbook's filter for a tilt, a rate and a sway, which works in years.
type Textbook { state: [F64; 3] = [0.0; 3], p: [[F64; 3]; 3] }

fn dot(a: [F64; 3], b: [F64; 3]) -> F64 { a[0] * b[0] + a[1] * b[1] + a[2] * b[2] }

// Multiplies the state by a matrix.
fn Textbook.transform(edit self, m: [[F64; 3]; 3]) {
  before = copy self
  for i in 0..3 {
    @state[i] = dot(m[i], before.state)
    for j in 0..3 {
      @p[i][j] = dot(m[i], [dot(before.p[0], m[j]), dot(before.p[1], m[j]), dot(before.p[2], m[j])])
    }
  }
}

// Returns false, and changes nothing, if the reading is over `sigmas` from its prediction.
fn Textbook.observe(edit self, h: [F64; 3], value: F64, noise_variance: F64, sigmas: F64) -> Bool {
  ph = [dot(@p[0], h), dot(@p[1], h), dot(@p[2], h)]
  (error, variance) = (value - dot(h, @state), dot(h, ph) + noise_variance)
  if error.abs() > sigmas * variance.sqrt() { return false }

  for i in 0..3 {
    @state[i] += ph[i] / variance * error
    for j in 0..3 { @p[i][j] -= ph[i] * ph[j] / variance }
  }

  true
}

test "with a sway, jumps and remounts, it agrees with the textbook's matrices" (seed: u32) {
  // There are ten steps in a year, and the lag is two and a half of them.
  (dt, interval) = (0.1, 31_557_600s / 10)
  settings = Settings {
    noise: 0.3,
    range: 20.0,
    tilt_wander: 0.2,
    rate_wander: 0.7,
    initial_rate_spread: 3.0,
    jump_sigmas: 1.0,
    sway_spread: 0.5,
    lag: interval * 5 / 2,
  }

  var filter = new_filter(settings, interval), rng = random.new(seed)
  var book = Textbook { p: [[400.0, 0.0, 0.0], [0.0, 9.0, 0.0], [0.0, 0.0, 0.25]] }
  var wall: F64? = none, age = 0.0, is_first = true, run = 0, is_remounted = false
  share_remounted = each(0.0, 0.1)
  for now in 1..=60 {
    if rng.chance(share_remounted) {
      filter = remounted(filter)
      is_remounted = not is_first
    }

    reading = if rng.chance(0.7) { some(5.0 + rng.normal()) } else { none }
    temperature = if rng.chance(0.6) { some(40.0 * rng.float()) } else { none }
    step(edit filter, reading, now, temperature)

    book.transform([[1.0, dt, 0.0], [0.0, 1.0, 0.0], [0.0, 0.0, 1.0]])
    book.p[0][0] += 0.04 * dt
    book.p[1][1] += 0.49 * dt
    age += 1.0
    if temperature is some(t) {
      wall = if wall is some(w) { w + (t - w) * age / (age + 2.5) } else { t }
      age = 0.0
    }

    if reading is some(value) and wall is some(w) and age <= 2.5 {
      is_used = not is_remounted
        and book.observe([1.0, 0.0, w - 10.0], value, 0.09, if is_first { 1e9 } else { 1.0 })
      is_first = false
      run = if is_used { 0 } else { run + 1 }
      if run == 3 or is_remounted {
        // The new tilt is the reading, less the sway's part and the noise.
        book.transform([[0.0, 0.0, 10.0 - w], [0.0, 1.0, 0.0], [0.0, 0.0, 1.0]])
        book.state[0] += value
        book.p[0][0] += 0.09
        (run, is_remounted) = (0, false)
      }
    }

    sway = filter.sway else panic("it's corrected")
    (tilt_variance, rate_variance) = whole_variances(filter)
    expect filter.status.far_run == run and sway.wall_temperature.is_near(wall else 0.0, 1e-12)
    for i, x in [filter.tilt, filter.rate / dt, sway.value] {
      expect x.is_near(book.state[i], 1e-7)
    }

    for i, x in [tilt_variance, rate_variance / (dt * dt), sway.variance] {
      expect is_close(x, book.p[i][i])
    }
  }
}
