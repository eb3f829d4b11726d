// Eight filters side by side, and the arithmetic that steps them.
part of bank

// The fields of eight Filters that change as they step, apart from their sways and streaks.
pub data Block {
  tilt: [F64; lanes],
  rate: [F64; lanes],
  tilt_variance: [F64; lanes],
  covariance: [F64; lanes],
  rate_variance: [F64; lanes],
  determinant: [F64; lanes],
  last_heard: [Size; lanes],
  rejected: [Int; lanes],
  status: [StatusWord; lanes],
}

fn Block.of(filter: Filter) -> Block {
  Block {
    tilt: [filter.tilt; lanes],
    rate: [filter.rate; lanes],
    tilt_variance: [filter.tilt_variance; lanes],
    covariance: [filter.covariance; lanes],
    rate_variance: [filter.rate_variance; lanes],
    determinant: [filter.determinant; lanes],
    last_heard: [Size(filter.last_heard); lanes],
    rejected: [filter.rejected; lanes],
    status: [filter.status.word(); lanes],
  }
}

// Returns a lane's filter, without any sway or streak.
pub inline fn Block.get(self, tuning: Tuning, k: Lane) -> Filter {
  Filter {
    tilt: @tilt[k],
    rate: @rate[k],
    tilt_variance: @tilt_variance[k],
    covariance: @covariance[k],
    rate_variance: @rate_variance[k],
    determinant: @determinant[k],
    last_heard: @last_heard[k],
    rejected: @rejected[k],
    status: Status.of(@status[k]),
    range: tuning.range[k],
    noise_variance: tuning.noise_variance[k],
    tilt_wander_variance: tuning.tilt_wander_variance[k],
    rate_wander_variance: tuning.rate_wander_variance[k],
    jump_sigmas: tuning.jump_sigmas[k],
  }
}

fn Block.set(edit self, k: Lane, filter: Filter) {
  @tilt[k] = filter.tilt
  @rate[k] = filter.rate
  @tilt_variance[k] = filter.tilt_variance
  @covariance[k] = filter.covariance
  @rate_variance[k] = filter.rate_variance
  @determinant[k] = filter.determinant
  @last_heard[k] = filter.last_heard
  @rejected[k] = filter.rejected
  @status[k] = filter.status.word()
}

inline fn Block.step(edit self, tuning: Tuning, readings: InputBlock, now: Size) {
  claim every k in 0..lanes {
    identical(@get(tuning, k), plain.stepped((old self).get(tuning, k), readings.get(k), now))
  }

  // A reading is unusual if it's far or a new zero. Those are rare, and the square root that finds
  // the far ones would nearly double the time. Each of these calls is compiled by itself, so the
  // second has none of that work.
  if @may_have_unusual(tuning, readings) {
    @step_lanes(tuning, readings, now, may_be_unusual: true)
  } else {
    @step_lanes(tuning, readings, now, may_be_unusual: false)
  }
}

// Returns false if it's plain, with no square root, that none of the readings is unusual.
inline fn Block.may_have_unusual(self, tuning: Tuning, readings: InputBlock) -> Bool {
  claim result or every k in 0..lanes { not is_unusual_for(@get(tuning, k), readings.get(k)) }

  var doubts: u8 = 0
  for k in 0..lanes {
    invariant doubts != 0
      or every j in 0..k { not is_unusual_for(@get(tuning, j), readings.get(j)) }

    (value, flag) = (readings.values[k], readings.flags[k])
    (tilt, tilt_variance) = @predicted_tilt(tuning, k)
    is_real = (flag != 0) & (value.abs() <= tuning.range[k])
    is_close = ((value - tilt).abs() < tuning.least_limit[k]) & (tilt_variance >= 0.0)
    is_usual = is_close & (not @awaits_zero(k))
    doubts |= if is_real & (not is_usual) { u8(1) << k } else { 0 }

    proof close_is_not_far(@get(tuning, k), value)
  }

  doubts != 0
}

inline fn Block.awaits_zero(self, k: Lane) -> Bool { status.awaits_zero(@status[k]) }

// Returns a lane's tilt after the next step, and its variance, before any reading corrects them.
inline fn Block.predicted_tilt(self, tuning: Tuning, k: Lane) -> (F64, F64) {
  covariance = @covariance[k] + @rate_variance[k]
  variance = @tilt_variance[k] + @covariance[k] + covariance + tuning.tilt_wander_variance[k]
  (@tilt[k] + @rate[k], variance)
}

// tests/plain.stet has the same arithmetic in the same order, and is easier to read.
//
// Without `may_be_unusual`, it's only right if no reading is unusual. That's a condition in the
// claim, and mustn't become a `proved require`: an importer has to prove each of those that it
// reaches, with most of our claims and none of our saved proofs, and then couldn't release.
inline fn Block.step_lanes(
  edit self,
  tuning: Tuning,
  readings: InputBlock,
  now: Size,
  may_be_unusual: Bool,
) {
  claim every k in 0..lanes {
    spec before = (old self).get(tuning, k)
    if may_be_unusual or not is_unusual_for(before, readings.get(k)) {
      identical(@get(tuning, k), plain.stepped(before, readings.get(k), now))
    }
  }

  for k in 0..lanes {
    // The lanes before `k` have stepped, and the rest are untouched.
    invariant every j in 0..k {
      spec before = (old self).get(tuning, j)
      if may_be_unusual or not is_unusual_for(before, readings.get(j)) {
        identical(@get(tuning, j), plain.stepped(before, readings.get(j), now))
      }
    }

    invariant every j in k..lanes { identical(@get(tuning, j), (old self).get(tuning, j)) }

    @judge_and_step(tuning, k, readings, now, may_be_unusual)
  }
}

// This is one pass of that loop. With claims of its own, its proof is short enough for an importer.
inline fn Block.judge_and_step(
  edit self,
  tuning: Tuning,
  k: Lane,
  readings: InputBlock,
  now: Size,
  may_be_unusual: Bool,
) {
  spec before = (old self).get(tuning, k)

  claim if may_be_unusual or not is_unusual_for(before, readings.get(k)) {
    identical(@get(tuning, k), plain.stepped(before, readings.get(k), now))
  }

  claim every j in 0..lanes {
    j == k or identical(@get(tuning, j), (old self).get(tuning, j))
  }

  (value, flag) = (readings.values[k], readings.flags[k])
  (tilt, tilt_variance) = @predicted_tilt(tuning, k)
  is_real = (flag != 0) & (value.abs() <= tuning.range[k])
  limit = tuning.jump_sigmas[k] * (tilt_variance + tuning.noise_variance[k]).sqrt()
  is_far = (@last_heard[k] != 0) & ((value - tilt).abs() > limit)
  is_unusual = may_be_unusual & is_real & (is_far | @awaits_zero(k))
  _ = @step_lane(tuning, k, value, flag, is_real, is_unusual, now)
}

// Steps a lane whose reading has been judged. Returns whether it was near, and whether it
// restarted the tilt, as a jump or a new zero does.
inline fn Block.step_lane(
  edit self,
  tuning: Tuning,
  k: Lane,
  value: F64,
  flag: Flag,
  is_real: Bool,
  is_unusual: Bool,
  now: Size,
) -> (Bool, Bool) {
  // Predict.
  (tilt, tilt_variance) = @predicted_tilt(tuning, k)
  covariance = @covariance[k] + @rate_variance[k]
  rate_variance = @rate_variance[k] + tuning.rate_wander_variance[k]
  determinant = @determinant[k]
    + tuning.tilt_wander_variance[k] * @rate_variance[k]
    + tuning.rate_wander_variance[k] * tilt_variance

  // Every lane works out a correction, even from junk, and the mask chooses which ones keep it.
  // Multiplying by the mask wouldn't do, since 0 times a NaN is a NaN.
  is_near = is_real & (not is_unusual)
  is_restart = is_unusual & status.is_ready_to_restart(@status[k])
  is_used = is_near | is_restart

  precision = 1.0 / (tilt_variance + tuning.noise_variance[k])
  pull = (value - tilt) * precision
  corrected_rate_variance = (rate_variance * tuning.noise_variance[k] + determinant) * precision
  shrink = if is_near { tuning.noise_variance[k] * precision } else { 1.0 }

  @tilt[k] = if is_restart { value } else if is_near { tilt + tilt_variance * pull } else { tilt }
  @rate[k] = if is_near { @rate[k] + covariance * pull } else { @rate[k] }
  @rate_variance[k] = if is_near { corrected_rate_variance } else { rate_variance }
  @tilt_variance[k] = if is_restart { tuning.noise_variance[k] } else { tilt_variance * shrink }
  @covariance[k] = if is_restart { 0.0 } else { covariance * shrink }
  @determinant[k] = if is_restart {
    tuning.noise_variance[k] * rate_variance
  } else {
    determinant * shrink
  }

  @last_heard[k] = if is_used { now } else { @last_heard[k] }
  @status[k] = status.word_after(@status[k], flag, is_used, is_unusual)

  // This never wraps, since it's at most the number of steps.
  @rejected[k] = @rejected[k] +% (if is_used { 0 } else { flag })

  // A lane that kept no correction was only multiplied by 1.
  proof times_one(tilt_variance, shrink)
  proof times_one(covariance, shrink)
  proof times_one(determinant, shrink)
  (is_near, is_restart)
}
