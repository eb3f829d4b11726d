// What each stage of the readout has worked out for a block.
part of readout

spec fn Roots.are_of(self, block: Block) -> Bool {
  every k in 0..lanes {
    identical(@of_rate_variance[k], block.rate_variance[k].sqrt())
      and identical((@rough[k], @slope[k]), arithmetic.rough_root(block.tilt_variance[k]))
  }
}

spec fn Figures.are_of(self, block: Block, years: Moderate) -> Bool {
  every k in 0..lanes { @are_of_lane(block, k, years) }
}

spec fn Figures.are_of_lane(self, block: Block, k: Lane, years: Moderate) -> Bool {
  rate = Band { value: @rate[k], sigma: @rate_sigma[k] }
  are_figures_of(@tilt_sigma[k], rate, Known.of(block, k), years)
}

// The numbers that an estimate is worked out from.
spec data Known { tilt: F64, rate: F64, tilt_variance: F64, rate_variance: F64, last_heard: Int }

spec fn Known.of(block: Block, k: Lane) -> Known {
  Known {
    tilt: block.tilt[k],
    rate: block.rate[k],
    tilt_variance: block.tilt_variance[k],
    rate_variance: block.rate_variance[k],
    last_heard: block.last_heard[k],
  }
}

spec fn are_figures_of(tilt_sigma: F64, rate: Band, known: Known, years: Moderate) -> Bool {
  not is_arithmetic_right(known.tilt_variance, known.rate, known.rate_variance, years)
    or (identical(tilt_sigma, known.tilt_variance.sqrt())
      and identical(rate.value, known.rate / years)
      and identical(rate.sigma, known.rate_variance.sqrt() / years))
}

spec fn is_estimate_of(found: Estimate?, known: Known, now: Size, interval: Interval) -> Bool {
  // No tracker has heard from the future, or from before its first step.
  if not (0 <= known.last_heard <= now) { return true }

  e = found else return known.last_heard == 0
  known.last_heard != 0
    and identical(e.tilt.value, known.tilt)
    and e.silence == interval * (now - known.last_heard)
    and are_figures_of(e.tilt.sigma, e.rate, known, model.in_years(interval))
}

// Lane `i` of the readout has the estimate and status of its lane in the block.
spec fn Readout.shows(self, i: Int, block: Block, now: Size) -> Bool {
  require 0 <= i < @size()

  is_estimate_of(@estimate(i), Known.of(block, i % lanes), now, @interval)
    and @status(i) == Status.of(block.status[i % lanes])
}
