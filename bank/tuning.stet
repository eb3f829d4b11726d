// The numbers that come from the sensors' settings, which like sensors share.
part of bank

// The fields of eight Filters that come from the settings.
pub type Tuning {
  pub readonly range: [F64; lanes],
  pub readonly noise_variance: [F64; lanes],
  pub readonly tilt_wander_variance: [F64; lanes],
  pub readonly rate_wander_variance: [F64; lanes],
  pub readonly jump_sigmas: [F64; lanes],
  // A reading that's closer than this to the prediction isn't far, however sure the filter is.
  least_limit: [F64; lanes],
}
  claim every k in 0..lanes {
    identical(@least_limit[k], @jump_sigmas[k] * @noise_variance[k].sqrt())
  }

pub spec fn Tuning.is_uniform(self) -> Bool {
  every k in 0..lanes {
    identical(@range[k], @range[0])
      and identical(@noise_variance[k], @noise_variance[0])
      and identical(@tilt_wander_variance[k], @tilt_wander_variance[0])
      and identical(@rate_wander_variance[k], @rate_wander_variance[0])
      and identical(@jump_sigmas[k], @jump_sigmas[0])
  }
}

inline fn tuning_of(tunings: [Tuning], block: Size) -> read Tuning {
  require tunings.size > 0

  tunings[min(block, tunings.size - 1)]
}

fn Tuning.of(filter: Filter) -> Tuning {
  Tuning {
    range: [filter.range; lanes],
    noise_variance: [filter.noise_variance; lanes],
    tilt_wander_variance: [filter.tilt_wander_variance; lanes],
    rate_wander_variance: [filter.rate_wander_variance; lanes],
    jump_sigmas: [filter.jump_sigmas; lanes],
    least_limit: [filter.jump_sigmas * filter.noise_variance.sqrt(); lanes],
  }
}

// This compares bits, since `==` would give a sensor its neighbor's 0.0 in place of its own -0.0.
inline fn Tuning.suits(self, k: Lane, filter: Filter) -> Bool {
  @range[k].bits() == filter.range.bits()
    and @noise_variance[k].bits() == filter.noise_variance.bits()
    and @tilt_wander_variance[k].bits() == filter.tilt_wander_variance.bits()
    and @rate_wander_variance[k].bits() == filter.rate_wander_variance.bits()
    and @jump_sigmas[k].bits() == filter.jump_sigmas.bits()
}

fn Tuning.suits_all(self, filter: Filter) -> Bool {
  for k in 0..lanes {
    if not @suits(k, filter) { return false }
  }

  true
}

// Sets the lanes from `first` up to `end`.
fn Tuning.set(edit self, first: Lane, end: Int, filter: Filter) {
  require first < end <= lanes

  @range[first..end].fill(filter.range)
  @noise_variance[first..end].fill(filter.noise_variance)
  @tilt_wander_variance[first..end].fill(filter.tilt_wander_variance)
  @rate_wander_variance[first..end].fill(filter.rate_wander_variance)
  @jump_sigmas[first..end].fill(filter.jump_sigmas)
  @least_limit[first..end].fill(filter.jump_sigmas * filter.noise_variance.sqrt())
}
