// Every sensor's estimate and usual verdict, worked out by vectors whenever the filters have moved.
// That's several times faster than working out each one when it's asked for.
import ./alarm { Alarm, Verdict }
import ./arithmetic { Divisor, Moderate }
import ./bank { Bank, Block, SwayBlock }
import ./bank/lanes { Lane, lanes }
import ./estimate { Band, Estimate }
import ./model { Filter, Interval }
import ./status { Status, status_count }
import ./tests/plain

part proofs/readout

const zeros = [0.0; lanes]

// Two things in a byte, since vectors can't hold variants or records: the position of the default
// Alarm's verdict on an estimate, plus `status_unit` times the sensor's StatusWord.
type Code = u8 where it < code_count

// An Alarm never says `jumped`, which is the last Verdict, so its positions are all below this.
const status_unit = 4

claim every verdict: Verdict { verdict is :jumped or Int(verdict) < status_unit }

const code_count = status_count * status_unit

// The verdict on a wall for each Code. Looking it up is quicker than testing the status.
const verdicts: List<Verdict> = List.filled_by(
  code_count,
  code => Status.of(code / status_unit).overrule(Verdict.all[code % status_unit]),
)

// The silence of a sensor that has had no reading.
const unheard = -1us

// A Duration stops at this many microseconds.
const longest = 1 << 60

// Each column has an item for each lane of the bank.
pub type Readout {
  tilt: List<F64> = [],
  tilt_sigma: List<F64> = [],
  rate: List<F64> = [],
  rate_sigma: List<F64> = [],
  silence: List<Duration> = [],
  code: List<Code> = [],

  // The interval in two units, and the fewest steps that take over `longest`.
  pub readonly interval: Interval,
  years: Divisor,
  max_gap: Int,
}
  where tilt.size == silence.size,
    tilt_sigma.size == silence.size,
    rate.size == silence.size,
    rate_sigma.size == silence.size,
    code.size == silence.size
  // A kept verdict is the default Alarm's, for the estimate that's kept beside it.
  claim every i in 0..@silence.size {
    @code[i] % status_unit == usual_verdict(@rate[i], @rate_sigma[i], @silence[i])
  }
  claim identical(@years, Divisor(model.in_years(@interval)))
  claim @max_gap == longest / @interval.micros() + 1

// Says that lane `i` has the estimate and status that its filter gives at step `now`.
pub spec fn Readout.is_current(self, i: Int, f: Filter, now: Size) -> Bool {
  require 0 <= i < @size()

  (tilt_variance, rate_variance) = plain.whole_variances(f)
  known = Known {
    tilt: f.tilt,
    rate: f.rate,
    tilt_variance,
    rate_variance,
    last_heard: f.last_heard,
  }

  is_estimate_of(@estimate(i), known, now, @interval) and @status(i) == f.status
}

// Always true, though that's only tested. Nothing else is supposed of the kept estimates.
pub spec fn is_arithmetic_right(
  tilt_variance: F64,
  rate: F64,
  rate_variance: F64,
  years: Moderate,
) -> Bool {
  arithmetic.is_root_right(tilt_variance)
    and arithmetic.is_quotient_right(rate, years)
    and arithmetic.is_quotient_right(rate_variance.sqrt(), years)
}

pub fn Readout.of(bank: Bank, now: Size, interval: Interval) -> Readout {
  claim result.size() == bank.blocks.size * lanes and result.interval == interval
  claim every i in 0..bank.size { result.is_current(i, bank.get(i), now) }

  var readout = Readout {
    interval,
    years: Divisor(model.in_years(interval)),
    max_gap: longest / interval.micros() + 1,
  }

  readout.grow_to(bank.blocks.size * lanes)
  readout.update(bank, now)
  readout
}

pub fn Readout.size(self) -> Size { @silence.size }

// Adds lanes that have had no reading.
pub fn Readout.grow_to(edit self, size: Size) {
  @tilt.grow_to(size, 0.0)
  @tilt_sigma.grow_to(size, 0.0)
  @rate.grow_to(size, 0.0)
  @rate_sigma.grow_to(size, 0.0)
  @silence.grow_to(size, unheard)
  @code.grow_to(size, u8(Int(Verdict.silent)))
}

// Marks a lane as having had no reading. A spare one may have had some of the next row's.
pub fn Readout.forget(edit self, i: Int) {
  require 0 <= i < @size()

  (@silence[i], @code[i]) = (unheard, u8(Int(Verdict.silent)))
}

// Returns none if the sensor has had no reading, since its tilt of 0 would then be made up.
pub inline fn Readout.estimate(self, i: Int) -> Estimate? {
  require 0 <= i < @size()

  if @silence[i] < 0s { return none }
  Estimate {
    tilt: Band { value: @tilt[i], sigma: @tilt_sigma[i] },
    rate: Band { value: @rate[i], sigma: @rate_sigma[i] },
    silence: @silence[i],
  }
}

pub inline fn Readout.status(self, i: Int) -> Status {
  require 0 <= i < @size()

  Status.of(@code[i] / status_unit)
}

// Updates a lane whose filter has changed only in its status.
pub fn Readout.set_status(edit self, i: Int, status: Status) {
  require 0 <= i < @size()

  @code[i] = @code[i] % status_unit + u8(status.word() * status_unit)
}

pub inline fn Readout.verdict_by(self, limits: Alarm, i: Int) -> Verdict {
  require 0 <= i < @size()

  claim result == @status(i).overrule(limits.verdict(@estimate(i)))

  if limits == Alarm {} { return verdicts[@code[i]] }
  verdicts[@code[i] / status_unit * status_unit + Int(limits.verdict(@estimate(i)))]
}

pub fn Readout.update(edit self, bank: Bank, now: Size) {
  require @size() == bank.blocks.size * lanes

  claim @size() == old @size() and @interval == old @interval
  claim every i in 0..bank.size { @is_current(i, bank.get(i), now) }

  if bank.sways.is_empty() {
    @update_blocks(bank.blocks, now)
  } else {
    @update_with_sways(bank.blocks, bank.sways, now)
  }
}

simd fn Readout.update_with_sways(edit self, blocks: [Block], sways: [SwayBlock], now: Size) {
  require @size() == blocks.size * lanes, sways.size == blocks.size

  claim @size() == old @size() and @interval == old @interval
  claim every i in 0..@size() { @shows(i, widened(blocks[i / lanes], sways[i / lanes]), now) }

  for i in 0..blocks.size {
    invariant every j in 0..i * lanes {
      @shows(j, widened(blocks[j / lanes], sways[j / lanes]), now)
    }

    block = widened(blocks[i], sways[i])
    @fill(block, i * lanes, now, Figures.slowly(block, @years))
  }
}

// Returns a block with the whole variances of its tilts and rates, which allow for their sways.
inline fn widened(block: Block, sways: SwayBlock) -> Block {
  var whole = copy block
  for k in 0..lanes {
    (tilt_slope, rate_slope) = (sways.tilt_slope[k], sways.rate_slope[k])
    tilt_variance = block.tilt_variance[k] + tilt_slope * tilt_slope * sways.variance[k]
    rate_variance = block.rate_variance[k] + rate_slope * rate_slope * sways.variance[k]
    whole.tilt_variance[k] = if sways.is_corrected(k) {
      tilt_variance
    } else {
      block.tilt_variance[k]
    }

    whole.rate_variance[k] = if sways.is_corrected(k) {
      rate_variance
    } else {
      block.rate_variance[k]
    }
  }

  whole
}

simd fn Readout.update_blocks(edit self, blocks: [Block], now: Size) {
  require @size() == blocks.size * lanes

  claim @size() == old @size() and @interval == old @interval
  claim every i in 0..@size() { @shows(i, blocks[i / lanes], now) }

  // The last block goes straight to the divider. That's sooner done for a small tracker, and its
  // spare lanes may have rates of 0, which the quick way can't vouch for.
  if blocks.is_empty() { return }
  last = blocks.size - 1
  @fill(blocks[last], last * lanes, now, Figures.slowly(blocks[last], @years))
  if last == 0 { return }

  // The roots are started a block ahead, so that the rest doesn't wait for them.
  var roots = Roots.of(blocks[0])
  for i in 0..last {
    invariant roots.are_of(blocks[i])  // They were started in the pass before.
    invariant every j in 0..@size() {
      if j < i * lanes or j >= last * lanes { @shows(j, blocks[j / lanes], now) }
    }

    next = Roots.of(blocks[i + 1])
    @fill(blocks[i], i * lanes, now, Figures.quickly(blocks[i], @years, roots))
    roots = next
  }
}

// One of a block's roots goes to the divider and the other to the multipliers, to keep both busy.
type Roots {
  of_rate_variance: [F64; lanes] = zeros,
  rough: [F64; lanes] = zeros,
  slope: [F64; lanes] = zeros,
}

inline fn Roots.of(block: Block) -> Roots {
  claim result.are_of(block)

  var roots = Roots {}
  for k in 0..lanes {
    roots.of_rate_variance[k] = block.rate_variance[k].sqrt()
    (roots.rough[k], roots.slope[k]) = arithmetic.rough_root(block.tilt_variance[k])
  }

  roots
}

// The parts of a block's estimates that take a root or a division.
type Figures {
  tilt_sigma: [F64; lanes] = zeros,
  rate: [F64; lanes] = zeros,
  rate_sigma: [F64; lanes] = zeros,
}

inline fn Figures.slowly(block: Block, years: Divisor) -> Figures {
  claim result.are_of(block, years.value)

  var out = Figures {}
  for k in 0..lanes {
    out.rate[k] = block.rate[k] / years.value
    out.rate_sigma[k] = block.rate_variance[k].sqrt() / years.value
    out.tilt_sigma[k] = block.tilt_variance[k].sqrt()
  }

  out
}

// Returns the same bits as `slowly`, which it falls back on if it isn't sure of every lane.
//
// The claim is conditional because a `proved require` would break importers, as the comment on
// `Block.step_lanes` explains.
inline fn Figures.quickly(block: Block, years: Divisor, roots: Roots) -> Figures {
  spec is_prepared = roots.are_of(block) and identical(years, Divisor(years.value))

  claim if is_prepared { result.are_of(block, years.value) }

  var out = Figures {}, sure: u8 = 0
  for k in 0..lanes {
    invariant Int(sure) < 1 << k
    invariant every j in 0..k {
      if is_prepared and (sure >> j) & 1 == 1 { out.are_of_lane(block, j, years.value) }
    }

    (root, is_exact) = arithmetic.exact_root(block.tilt_variance[k], roots.rough[k], roots.slope[k])
    (rate, is_rate_exact) = years.divide(block.rate[k])
    (rate_sigma, is_sigma_exact) = years.divide(roots.of_rate_variance[k])
    (out.tilt_sigma[k], out.rate[k], out.rate_sigma[k]) = (root, rate, rate_sigma)

    is_sure = is_exact & is_rate_exact & is_sigma_exact
    sure |= if is_sure { u8(1) << k } else { 0 }
  }

  if sure != 0xff { out = Figures.slowly(block, years) }
  out
}

// Writes a block's estimates and codes to the lanes from `at` on. The claim about the estimates is
// conditional for the same reason as that of `Figures.quickly`.
inline fn Readout.fill(edit self, block: Block, at: Size, now: Size, figures: Figures) {
  require at + lanes <= @size()

  claim @size() == old @size() and @interval == old @interval
  claim if figures.are_of(block, old @years.value) {
    every i in at..at + lanes {
      is_estimate_of(@estimate(i), Known.of(block, i - at), now, @interval)
    }
  }

  claim every i in at..at + lanes { @status(i) == Status.of(block.status[i - at]) }
  claim every i in 0..@size() {
    if i < at or i >= at + lanes {
      identical(@estimate(i), (old self).estimate(i)) and @status(i) == (old self).status(i)
    }
  }

  var codes = [0; lanes]
  for k in 0..lanes {
    // This is `interval * gap`. The product never wraps, since it's at most twice `longest`.
    gap = now - block.last_heard[k]
    time = (min(gap, @max_gap) *% @interval.micros()) * 1us
    silence = if block.last_heard[k] == 0 { unheard } else { time }
    codes[k] =
      usual_verdict(figures.rate[k], figures.rate_sigma[k], silence) + block.status[k] * status_unit

    @tilt[at + k] = block.tilt[k]
    @tilt_sigma[at + k] = figures.tilt_sigma[k]
    @rate[at + k] = figures.rate[k]
    @rate_sigma[at + k] = figures.rate_sigma[k]
    @silence[at + k] = silence
  }

  for k in 0..lanes { @code[at + k] = u8(codes[k]) }
}

// Returns the position of the default Alarm's verdict, with no branches.
inline fn usual_verdict(rate: F64, sigma: F64, silence: Duration) -> Int {
  spec band = Band { value: rate, sigma }

  claim if silence < 0s { result == Int(Verdict.silent) }
  claim if silence >= 0s {
    result == Int(Alarm {}.verdict(Estimate { tilt: band, rate: band, silence }))
  }

  usual = Alarm {}
  (low, high) = (rate - usual.sigmas * sigma, rate + usual.sigmas * sigma)
  is_within = (-usual.max_rate <= low) & (high <= usual.max_rate)
  is_beyond = (low > usual.max_rate) | (high < -usual.max_rate)
  if_heard = if is_within { Int(Verdict.steady) } else { Int(Verdict.unsure) }
  if_not_drifting = if silence > usual.max_silence { Int(Verdict.silent) } else { if_heard }
  if_known = if is_beyond { Int(Verdict.drifting) } else { if_not_drifting }
  if silence < 0s { Int(Verdict.silent) } else { if_known }
}
