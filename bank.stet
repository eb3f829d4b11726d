// Holds many filters side by side, one in each lane, and steps them all together.
import ./model { Filter }

// Eight F64s fill one AVX-512 vector, or two of AVX2's.
const lanes = 8

type Lane = Int where 0 <= it < lanes

// The fields of eight Filters.
type Block {
  tilt: [F64; lanes] = [0.0; lanes],
  rate: [F64; lanes] = [0.0; lanes],
  tilt_variance: [F64; lanes] = [0.0; lanes],
  covariance: [F64; lanes] = [0.0; lanes],
  rate_variance: [F64; lanes] = [0.0; lanes],
  determinant: [F64; lanes] = [0.0; lanes],
  last_heard: [Int; lanes] = [0; lanes],
  rejected: [Int; lanes] = [0; lanes],
  range: [F64; lanes] = [0.0; lanes],
  noise_variance: [F64; lanes] = [0.0; lanes],
  tilt_wander_variance: [F64; lanes] = [0.0; lanes],
  rate_wander_variance: [F64; lanes] = [0.0; lanes],
}

// The last block may have spare lanes, which never get a reading.
pub type Bank { blocks: List<Block> = [], pub readonly size: Size = 0 }
  where blocks.size == (size + lanes - 1) / lanes

pub fn Bank.of(filters: [Filter]) -> Bank {
  var bank = Bank {}
  for filter in filters { bank.push(filter) }
  bank
}

pub fn Bank.push(edit self, filter: Filter) {
  if @size % lanes == 0 { @blocks.push(Block {}) }
  @blocks[@size / lanes].set(@size % lanes, filter)
  @size += 1
}

pub fn Bank.get(self, i: Int) -> Filter {
  require 0 <= i < @size

  @blocks[i / lanes].get(i % lanes)
}

pub fn Bank.filters(self) -> List<Filter> { List.filled_by(@size, i => @get(i)) }

// Takes step number `now` in every filter.
pub fn Bank.step(edit self, values: [F64], present: [Bool], now: Int) {
  require values.size == @size, present.size == @size

  full = @size / lanes
  split = full * lanes
  step_blocks(edit @blocks[..full], values[..split], present[..split], now)
  if split == @size { return }

  var last_values = [0.0; lanes], last_present = [false; lanes]
  last_values[..@size - split].copy_from(values[split..])
  last_present[..@size - split].copy_from(present[split..])
  step_blocks(edit @blocks[full..], last_values, last_present, now)
}

// Taking one step in every block is faster than keeping one block in registers for several steps.
// The blocks don't wait for each other's divisions, and the readings are read in order.
simd fn step_blocks(edit blocks: [Block], values: [F64], present: [Bool], now: Int) {
  require values.size == blocks.size * lanes, present.size == values.size

  for i in 0..blocks.size {
    at = i * lanes
    blocks[i].step(values[at..at + lanes], present[at..at + lanes], now)
  }
}

// tests/plain.stet has the same arithmetic in the same order, and is easier to read.
inline fn Block.step(edit self, values: [F64], present: [Bool], now: Int) {
  require values.size == lanes, present.size == lanes

  for k in 0..lanes {
    // Predict.
    tilt = @tilt[k] + @rate[k]
    covariance = @covariance[k] + @rate_variance[k]
    tilt_variance = @tilt_variance[k] + @covariance[k] + covariance + @tilt_wander_variance[k]
    rate_variance = @rate_variance[k] + @rate_wander_variance[k]
    determinant = @determinant[k]
      + @tilt_wander_variance[k] * @rate_variance[k]
      + @rate_wander_variance[k] * tilt_variance

    // Every lane works out a correction, even from junk, and the mask chooses which ones keep it.
    // Multiplying by the mask wouldn't do, since 0 times a NaN is a NaN.
    is_in_range = values[k].abs() <= @range[k]
    is_used = present[k] & is_in_range
    precision = 1.0 / (tilt_variance + @noise_variance[k])
    pull = (values[k] - tilt) * precision
    corrected_rate_variance = (rate_variance * @noise_variance[k] + determinant) * precision
    shrink = if is_used { @noise_variance[k] * precision } else { 1.0 }

    @tilt[k] = if is_used { tilt + tilt_variance * pull } else { tilt }
    @rate[k] = if is_used { @rate[k] + covariance * pull } else { @rate[k] }
    @rate_variance[k] = if is_used { corrected_rate_variance } else { rate_variance }
    @tilt_variance[k] = tilt_variance * shrink
    @covariance[k] = covariance * shrink
    @determinant[k] = determinant * shrink
    @last_heard[k] = if is_used { now } else { @last_heard[k] }

    // This never wraps, since it's at most the number of steps.
    @rejected[k] = @rejected[k] +% Int(present[k] & (not is_in_range))
  }
}

fn Block.get(self, k: Lane) -> Filter {
  Filter {
    tilt: @tilt[k],
    rate: @rate[k],
    tilt_variance: @tilt_variance[k],
    covariance: @covariance[k],
    rate_variance: @rate_variance[k],
    determinant: @determinant[k],
    last_heard: @last_heard[k],
    rejected: @rejected[k],
    range: @range[k],
    noise_variance: @noise_variance[k],
    tilt_wander_variance: @tilt_wander_variance[k],
    rate_wander_variance: @rate_wander_variance[k],
  }
}

fn Block.set(edit self, k: Lane, filter: Filter) {
  @tilt[k] = filter.tilt
  @rate[k] = filter.rate
  @tilt_variance[k] = filter.tilt_variance
  @covariance[k] = filter.covariance
  @rate_variance[k] = filter.rate_variance
  @determinant[k] = filter.determinant
  @last_heard[k] = filter.last_heard
  @rejected[k] = filter.rejected
  @range[k] = filter.range
  @noise_variance[k] = filter.noise_variance
  @tilt_wander_variance[k] = filter.tilt_wander_variance
  @rate_wander_variance[k] = filter.rate_wander_variance
}
