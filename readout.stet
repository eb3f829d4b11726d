// Every sensor's estimate and usual verdict, worked out by vectors whenever the filters have moved.
// That's several times faster than working out each one when it's asked for.
import hint
import ./alarm { Alarm, Verdict }
import ./arithmetic { Divisor, largest, smallest }
import ./bank { Block, lanes }
import ./estimate { Band, Estimate }
import ./model { Interval }

// How many blocks ahead the roots are taken, so that the rest doesn't wait for them.
const lead = 3

type Row = [F64; lanes]

// A Verdict's position, since vectors can't hold variants.
type VerdictCode = u8 where it < 4

// The silence of a sensor that has had no reading.
const unheard = -1us

// A Duration stops at this many microseconds.
const longest = 1 << 60

// Each column has an item for each lane of the bank.
pub type Readout {
  tilt: List<F64> = [],
  tilt_sigma: List<F64> = [],
  rate: List<F64> = [],
  rate_sigma: List<F64> = [],
  silence: List<Duration> = [],
  // By the default Alarm.
  verdict: List<VerdictCode> = [],

  // The interval in two units, and the fewest steps that take over `longest`.
  years: Divisor,
  micros: Int,
  max_gap: Int,
}
  where tilt.size == silence.size,
    tilt_sigma.size == silence.size,
    rate.size == silence.size,
    rate_sigma.size == silence.size,
    verdict.size == silence.size

pub fn Readout.of(blocks: [Block], now: Size, interval: Interval) -> Readout {
  micros = interval.micros()
  var readout = Readout {
    years: Divisor(model.in_years(interval)),
    micros,
    max_gap: longest / micros + 1,
  }

  readout.grow_to(blocks.size * lanes)
  readout.update(blocks, now)
  readout
}

pub fn Readout.size(self) -> Size { @silence.size }

// Adds lanes that have had no reading.
pub fn Readout.grow_to(edit self, size: Size) {
  @tilt.grow_to(size, 0.0)
  @tilt_sigma.grow_to(size, 0.0)
  @rate.grow_to(size, 0.0)
  @rate_sigma.grow_to(size, 0.0)
  @silence.grow_to(size, unheard)
  @verdict.grow_to(size, u8(Int(Verdict.silent)))
}

// Marks a lane as having had no reading. A spare one may have had some of the next row's.
pub fn Readout.forget(edit self, i: Int) {
  require 0 <= i < @size()

  (@silence[i], @verdict[i]) = (unheard, u8(Int(Verdict.silent)))
}

// Returns none if the sensor has had no reading, since its tilt of 0 would then be made up.
pub inline fn Readout.estimate(self, i: Int) -> Estimate? {
  require 0 <= i < @size()

  if @silence[i] < 0s { return none }
  Estimate {
    tilt: Band { value: @tilt[i], sigma: @tilt_sigma[i] },
    rate: Band { value: @rate[i], sigma: @rate_sigma[i] },
    silence: @silence[i],
  }
}

pub inline fn Readout.verdict_by(self, limits: Alarm, i: Int) -> Verdict {
  require 0 <= i < @size()

  if limits == Alarm {} { Verdict.all[@verdict[i]] } else { limits.verdict(@estimate(i)) }
}

pub simd fn Readout.update(edit self, blocks: [Block], now: Size) {
  require @size() == blocks.size * lanes

  // The last block goes straight to the divider. That's the sooner done for a small tracker, and
  // the rates of its spare lanes may be 0, which the quick way can't vouch for.
  if blocks.is_empty() { return }
  last = blocks.size - 1
  @fill_slowly(blocks[last], last * lanes, now)
  if last == 0 { return }

  for i in 0..last + lead {
    if i < last { @take_roots(blocks[i], i * lanes) }
    if i >= lead { @fill_from_roots(blocks[i - lead], (i - lead) * lanes, now) }
  }
}

inline fn Readout.fill_slowly(edit self, block: Block, at: Size, now: Size) {
  require at + lanes <= @size()

  var rate = [0.0; lanes], sigma = [0.0; lanes]
  for k in 0..lanes {
    rate[k] = block.rate[k] / @years.value
    sigma[k] = block.rate_variance[k].sqrt() / @years.value
    @tilt_sigma[at + k] = block.tilt_variance[k].sqrt()
  }

  @fill(block, at, now, rate, sigma)
}

// Sets both sigmas, but leaves the rate's in units of a step. One root goes to the divider and the
// other to the multipliers, which keeps both busy.
inline fn Readout.take_roots(edit self, block: Block, at: Size) {
  require at + lanes <= @size()

  var sure: u8 = 0
  for k in 0..lanes {
    @rate_sigma[at + k] = block.rate_variance[k].sqrt()
    (root, is_sure) = arithmetic.square_root(block.tilt_variance[k])
    @tilt_sigma[at + k] = root
    sure |= if is_sure { u8(1) << k } else { 0 }
  }

  if sure != 0xff {
    hint.cold_path()
    for k in 0..lanes { @tilt_sigma[at + k] = block.tilt_variance[k].sqrt() }
  }
}

inline fn Readout.fill_from_roots(edit self, block: Block, at: Size, now: Size) {
  require at + lanes <= @size()

  var rate = [0.0; lanes], sigma = [0.0; lanes], sure: u8 = 0
  for k in 0..lanes {
    rate[k] = @years.divide(block.rate[k])
    sigma[k] = @years.divide(@rate_sigma[at + k])

    // A sigma is never too small, since it's either 0 or the root of a float.
    is_sure = (rate[k].abs() >= smallest) & (rate[k].abs() + sigma[k] <= largest)
    sure |= if is_sure { u8(1) << k } else { 0 }
  }

  if sure != 0xff {
    hint.cold_path()
    for k in 0..lanes {
      rate[k] = block.rate[k] / @years.value
      sigma[k] = @rate_sigma[at + k] / @years.value
    }
  }

  @fill(block, at, now, rate, sigma)
}

// Sets every column but `tilt_sigma`, given the yearly rate and its sigma.
inline fn Readout.fill(edit self, block: Block, at: Size, now: Size, rate: Row, sigma: Row) {
  require at + lanes <= @size()

  var codes = [0; lanes]
  for k in 0..lanes {
    // This is `interval * gap`. The product never wraps, since it's at most twice `longest`.
    gap = now - block.last_heard[k]
    time = (min(gap, @max_gap) *% @micros) * 1us
    silence = if block.last_heard[k] == 0 { unheard } else { time }
    code = usual_verdict(rate[k], sigma[k], silence)
    codes[k] = if block.last_heard[k] == 0 { Int(Verdict.silent) } else { code }

    @tilt[at + k] = block.tilt[k]
    @rate[at + k] = rate[k]
    @rate_sigma[at + k] = sigma[k]
    @silence[at + k] = silence
  }

  for k in 0..lanes { @verdict[at + k] = u8(codes[k]) }
}

// This has to agree with `Alarm.verdict`. It takes no branches, and needs a sigma of 0 or more.
inline fn usual_verdict(rate: F64, sigma: F64, silence: Duration) -> Int {
  usual = Alarm {}
  (speed, reach) = (rate.abs(), usual.sigmas * sigma)
  if_heard = if speed + reach <= usual.max_rate { Int(Verdict.steady) } else { Int(Verdict.unsure) }
  if_not_drifting = if silence > usual.max_silence { Int(Verdict.silent) } else { if_heard }
  if speed - reach > usual.max_rate { Int(Verdict.drifting) } else { if_not_drifting }
}
