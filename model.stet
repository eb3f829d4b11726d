// What a filter assumes about its sensor, and what it remembers.
//
// Each wall has a tilt and a rate. In each step the tilt moves by the rate, both wander a little at
// random, and the sensor may report the tilt plus noise. A corrected sensor also reports its wall's
// sway, which is constant, times how far the wall is above the reference temperature.
import ./status { Status }
import ./tests/plain

// The bounds on these two keep every product of variances far inside an F64's range, however long
// the interval or the outage.
pub type Amount = F64 where 0.0 <= it <= 1e12
pub type PositiveAmount = F64 where 1e-12 <= it <= 1e12

// The time from one row of readings to the next.
pub type Interval = Duration where it > 0s

pub type Lag = Duration where it >= 0s

pub type RepeatLimit = Int where it >= 0

pub const year = 8766h

// In °C. A temperature is usable if it's from the lowest to the highest.
pub const reference_temperature = 10.0
pub const lowest_temperature = -60.0
pub const highest_temperature = 80.0

const default_jump_sigmas = 10.0

// Describes one sensor and its wall. The defaults are for tilts in mm/m, but any unit will do.
pub data Settings {
  // The standard deviation of one reading's error.
  noise: PositiveAmount = 0.1,
  // A reading further than this from zero can't be real, and is rejected.
  range: PositiveAmount = 500.0,
  // The standard deviation of a year's random settling, which is on top of the drift.
  tilt_wander: Amount = 0.01,
  // The standard deviation of a year's change in the yearly rate. With more, the filter notices a
  // change sooner, and its bands are wider.
  rate_wander: Amount = 0.03,
  // The standard deviation of the yearly rate before any reading. With more, the first weeks' noise
  // is more easily taken for drift. With less, a fast drift is underestimated for longer.
  initial_rate_spread: Amount = 1.0,
  // A reading is far if it's more than this many standard deviations from the predicted reading,
  // which includes any sway. Two far readings in a run are rejected, and a third is a jump.
  jump_sigmas: PositiveAmount = default_jump_sigmas,
  // The standard deviation of the wall's sway, which is its tilt per °C, before any reading. If
  // it's above 0, the sensor is corrected: it learns the sway, and needs temperatures.
  sway_spread: Amount = 0.0,
  // How slowly the masonry follows the thermometer. A corrected sensor's reading is rejected if its
  // latest usable temperature is older than this.
  lag: Lag = 24h,
  // How many times in a row the sensor may repeat a reading. Any more repeats are rejected, since
  // it may be stuck. With none, there's no limit.
  max_repeats: RepeatLimit? = none,
}

// One sensor's Kalman filter. Its unit of time is the step. The fields that have defaults are
// missing from older saves.
//
// A corrected sensor's variances, covariance and determinant are what they'd be if its sway were
// known, so they're updated just as another sensor's are. Its Sway holds the rest of the doubt.
pub data Filter {
  tilt: F64,
  rate: F64,
  tilt_variance: F64,
  covariance: F64,
  rate_variance: F64,
  // This is tilt_variance * rate_variance - covariance^2. Carrying it along lets the variances be
  // updated with no subtraction, so rounding can't make one negative after a long outage.
  determinant: F64,
  // The step of the last reading that was used. Steps count from 1, so 0 means that none was.
  last_heard: Int,
  // How many readings were marked present but weren't used.
  rejected: Int,
  status: Status = Status {},
  // This is none just if the sensor isn't corrected.
  sway: Sway? = none,
  // This is none just if the sensor has no limit on repeats.
  streak: Streak? = none,

  // These come from the settings, and never change.
  range: F64,
  noise_variance: F64,
  tilt_wander_variance: F64,
  rate_wander_variance: F64,
  jump_sigmas: F64 = default_jump_sigmas,
}

pub type Age = Int where it >= 0

// What a corrected sensor's filter knows of its wall's temperature and sway.
pub data Sway {
  value: F64,
  variance: F64,
  // If the true sway is 1 more than `value`, the best guesses at the tilt and the rate are this
  // much more than the filter's. So each one's whole variance has its slope^2 * variance on top of
  // the filter's, and it never takes a subtraction to update one.
  tilt_slope: F64,
  rate_slope: F64,
  // This means nothing until there's been a usable temperature.
  wall_temperature: F64,
  // The step of the last usable temperature, or 0 if there's been none.
  last_measured: Size,

  // These never change. They're the lag in steps, and the same rounded down exactly.
  lag: F64,
  max_age: Age,
}

// A sensor's latest reading within range, whether or not it was used, and how often it has come.
pub data Streak {
  reading: F64,
  // This counts the first time too, so it's 0 until there's been such a reading.
  length: Int,
  // This never changes.
  max_repeats: RepeatLimit,
}

// After any number of steps, no variance is negative, the settings' numbers are about as limited as
// Settings are, and no count is beyond the steps. This allows a NaN, which `is_bounded` doesn't.
pub spec fn Filter.is_sound(self, steps: Int) -> Bool {
  not (@tilt_variance < 0.0 or @covariance < 0.0 or @rate_variance < 0.0 or @determinant < 0.0)
    and 1e-12 <= @range <= 1e12
    and 1e-25 <= @noise_variance <= 1e25
    and 0.0 <= @tilt_wander_variance <= 1e40
    and 0.0 <= @rate_wander_variance <= 1e40
    and 1e-12 <= @jump_sigmas <= 1e12
    and 0 <= @last_heard <= steps
    and 0 <= @rejected <= steps
    and (if @sway is some(sway) { sway.is_sound(steps) })
    and (if @streak is some(streak) { 0 <= streak.length <= steps })
}

pub spec fn Sway.is_sound(self, steps: Int) -> Bool {
  not (@variance < 0.0) and @last_measured <= steps and 0.0 <= @lag <= 1e25
}

// The most extreme settings take a variance to 1e88 in 2^56 steps, and the determinant to 1e142.
// It's tested that no filter gets from its settings to these, or from these to an overflow.
pub const max_state = 1e100
pub const max_determinant = 1e150

// The same for a sway's slopes, which reach about 1e19 and get squared, and for its variance and
// its wall's temperature, which never grow beyond the first variance and the usable temperatures.
pub const max_sway_factor = 1e40

pub spec fn Filter.is_bounded(self) -> Bool {
  state = [@tilt, @rate, @tilt_variance, @covariance, @rate_variance]
  state.all(x => x.abs() <= max_state)
    and @determinant.abs() <= max_determinant
    and (if @sway is some(sway) { sway.is_bounded() })
    and (if @streak is some(streak) { streak.reading.abs() <= max_state })
}

pub spec fn Sway.is_bounded(self) -> Bool {
  factors = [@variance, @tilt_slope, @rate_slope, @wall_temperature]
  @value.abs() <= max_state and factors.all(x => x.abs() <= max_sway_factor)
}

// Returns a filter that only knows that the tilt is somewhere in the sensor's range.
pub fn Filter.new(settings: Settings, interval: Interval) -> Filter {
  claim identical(result, plain.new_filter(settings, interval))
  claim result.is_sound(0)
  claim result.streak?.max_repeats == settings.max_repeats

  years = in_years(interval)
  tilt_variance = square(settings.range)
  rate_variance = square(settings.initial_rate_spread * years)
  Filter {
    tilt: 0.0,
    rate: 0.0,
    tilt_variance,
    covariance: 0.0,
    rate_variance,
    determinant: tilt_variance * rate_variance,
    last_heard: 0,
    rejected: 0,
    sway: if settings.sway_spread > 0.0 { Sway(settings, interval) } else { none },
    streak: settings.max_repeats.map(limit => Streak {
      reading: 0.0,
      length: 0,
      max_repeats: limit,
    }),
    range: settings.range,
    noise_variance: square(settings.noise),
    tilt_wander_variance: square(settings.tilt_wander) * years,
    rate_wander_variance: square(settings.rate_wander * years) * years,
    jump_sigmas: settings.jump_sigmas,
  }
}

fn Sway.new(settings: Settings, interval: Interval) -> Sway {
  claim every age: Size {
    (age <= result.max_age) == (age * interval.micros() <= settings.lag.micros())
  }

  Sway {
    value: 0.0,
    variance: square(settings.sway_spread),
    tilt_slope: 0.0,
    rate_slope: 0.0,
    wall_temperature: 0.0,
    last_measured: 0,
    lag: F64(settings.lag.micros()) / F64(interval.micros()),
    max_age: settings.lag / interval,
  }
}

pub fn in_years(time: Duration) -> F64 {
  // So any interval can be a Divisor.
  claim if time > 0s { 1e-14 <= result <= 1e5 }

  time.float_seconds() / year.float_seconds()
}

fn square(x: F64) -> F64 { x * x }
