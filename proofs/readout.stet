// What each stage of the readout has worked out for a block.
part of readout

spec fn Roots.are_of(self, block: Block) -> Bool {
  every k in 0..lanes {
    identical(@of_rate_variance[k], block.rate_variance[k].sqrt())
      and identical((@rough[k], @slope[k]), arithmetic.rough_root(block.tilt_variance[k]))
  }
}

spec fn Figures.are_of(self, block: Block, years: Moderate) -> Bool {
  every k in 0..lanes { @are_of_lane(block, k, years) }
}

spec fn Figures.are_of_lane(self, block: Block, k: Lane, years: Moderate) -> Bool {
  are_figures_of(@tilt_sigma[k], Band { value: @rate[k], sigma: @rate_sigma[k] }, block, k, years)
}

spec fn are_figures_of(
  tilt_sigma: F64,
  rate: Band,
  block: Block,
  k: Lane,
  years: Moderate,
) -> Bool {
  not is_arithmetic_right(block.tilt_variance[k], block.rate[k], block.rate_variance[k], years)
    or (identical(tilt_sigma, block.tilt_variance[k].sqrt())
      and identical(rate.value, block.rate[k] / years)
      and identical(rate.sigma, block.rate_variance[k].sqrt() / years))
}

spec fn is_estimate_of(
  found: Estimate?,
  block: Block,
  k: Lane,
  now: Size,
  interval: Interval,
) -> Bool {
  // No tracker has heard from the future.
  if block.last_heard[k] > now { return true }

  e = found else return block.last_heard[k] == 0
  block.last_heard[k] != 0
    and identical(e.tilt.value, block.tilt[k])
    and e.silence == interval * (now - block.last_heard[k])
    and are_figures_of(e.tilt.sigma, e.rate, block, k, model.in_years(interval))
}
