// Holds many filters side by side, one in each lane, and steps them all together.
import parallel
import ./bank/inputs { Flag, InputBlock, are_words_of, flagged_item, item }
import ./bank/lanes { Lane, lanes }
import ./model {
  Filter, Streak, Sway, highest_temperature, lowest_temperature, reference_temperature,
}
import ./status {
  Status, StatusWord, awaiting_unit, far_unit, jumped_bit, max_far_run, rejected_bit,
}
import ./tests/plain

part corrected, streaks, proofs/bank

// How far ahead a batch is fetched from memory.
const rows_ahead = 4

// A large batch is shared among the cores, in strips of this many blocks.
const strip_size = 16
const min_for_threads = 10_000

// A single row is fetched this many readings ahead, and unpacked `lead` blocks ahead into a ring.
const readings_ahead = 256
const lead = 4
const ring_size = 8

// The fields of eight Filters that change as they step, apart from their sways and streaks.
pub data Block {
  tilt: [F64; lanes],
  rate: [F64; lanes],
  tilt_variance: [F64; lanes],
  covariance: [F64; lanes],
  rate_variance: [F64; lanes],
  determinant: [F64; lanes],
  last_heard: [Size; lanes],
  rejected: [Int; lanes],
  status: [StatusWord; lanes],
}

// Their other fields, which come from the settings.
pub type Tuning {
  pub readonly range: [F64; lanes],
  pub readonly noise_variance: [F64; lanes],
  pub readonly tilt_wander_variance: [F64; lanes],
  pub readonly rate_wander_variance: [F64; lanes],
  pub readonly jump_sigmas: [F64; lanes],
  // A reading that's closer than this to the prediction isn't far, however sure the filter is.
  least_limit: [F64; lanes],
}
  claim every k in 0..lanes {
    identical(@least_limit[k], @jump_sigmas[k] * @noise_variance[k].sqrt())
  }

// The last block may have spare lanes, which are stepped like the others, and never looked at.
//
// Each block has the tuning with its own number. If the tunings run out, the last one is the same
// in every lane, and serves the rest. That lets 500 like sensors fit in the processor's nearest
// cache.
//
// There are no sways until there's a corrected sensor, and then each block has its own. The same
// goes for streaks, and a sensor with a limit on repeats.
pub type Bank {
  pub readonly blocks: List<Block> = [],
  pub readonly tunings: List<Tuning> = [],
  pub readonly sways: List<SwayBlock> = [],
  pub readonly streaks: List<StreakBlock> = [],
  pub readonly size: Size = 0,
}
  where blocks.size == (size + lanes - 1) / lanes,
    min(blocks.size, 1) <= tunings.size <= blocks.size,
    sways.size == 0 or sways.size == blocks.size,
    streaks.size == 0 or streaks.size == blocks.size
  claim @tunings.size == @blocks.size or @tunings[@tunings.size - 1].is_uniform()

pub spec fn Tuning.is_uniform(self) -> Bool {
  every k in 0..lanes {
    identical(@range[k], @range[0])
      and identical(@noise_variance[k], @noise_variance[0])
      and identical(@tilt_wander_variance[k], @tilt_wander_variance[0])
      and identical(@rate_wander_variance[k], @rate_wander_variance[0])
      and identical(@jump_sigmas[k], @jump_sigmas[0])
  }
}

pub fn Bank.filled(size: Size, filter: Filter) -> Bank {
  claim result.size == size and every i in 0..size { identical(result.get(i), filter) }

  blocks = List.filled((size + lanes - 1) / lanes, Block.of(filter))
  sways = if filter.sway is some(sway) { List.filled(blocks.size, SwayBlock.of(sway)) } else { [] }
  streaks = if filter.streak is some(s) { List.filled(blocks.size, StreakBlock.of(s)) } else { [] }
  Bank { blocks, tunings: List.filled(min(size, 1), Tuning.of(filter)), sways, streaks, size }
}

pub fn Bank.of(filters: [Filter]) -> Bank {
  require filters.all(filter => 0 <= filter.last_heard <= Size.largest())

  claim never panics
  claim result.size == filters.size
  claim every i, filter in filters { identical(result.get(i), filter) }

  var bank = Bank {}
  bank.blocks.reserve_exact(filters.size.ceil_div(lanes))
  for filter in filters { bank.push(filter) }
  bank
}

pub fn Bank.push(edit self, filter: Filter) {
  claim @size == old @size + 1 and identical(@get(old @size), filter)
  claim every i in 0..old @size { identical(@get(i), (old self).get(i)) }

  (i, k) = (@size / lanes, @size % lanes)
  if @size == 0 { @tunings.push(Tuning.of(filter)) }
  shared = tuning_of(@tunings, i)
  if not (if k == 0 { shared.suits_all(filter) } else { shared.suits(k, filter) }) {
    @tunings.grow_to(i + 1, shared)
    @tunings[i].set(k, lanes, filter)  // The spare lanes after it get the same.
  }

  if k == 0 { @blocks.push(Block.of(filter)) } else { @blocks[i].set(k, filter) }
  if filter.sway is not none or @sways.size > 0 {
    @sways.grow_to(i + 1, SwayBlock {})
    @sways[i].set(k, filter.sway)
  }

  if filter.streak is not none or @streaks.size > 0 {
    @streaks.grow_to(i + 1, StreakBlock {})
    @streaks[i].set(k, filter.streak)
  }

  @size += 1
}

pub fn Bank.set(edit self, i: Int, filter: Filter) {
  require 0 <= i < @size, 0 <= filter.last_heard <= Size.largest()

  claim never panics
  claim @size == old @size and identical(@get(i), filter)
  claim every j in 0..@size { j == i or identical(@get(j), (old self).get(j)) }

  (b, k) = (i / lanes, i % lanes)
  shared = tuning_of(@tunings, b)
  if not shared.suits(k, filter) {
    // The block gets a tuning of its own, and any later blocks keep the one that they shared.
    @tunings.grow_to(min(b + 2, @blocks.size), shared)
    @tunings[b].set(k, k + 1, filter)
  }

  @blocks[b].set(k, filter)
  @set_sway(i, filter.sway)
  @set_streak(i, filter.streak)
}

// A bank that loses its last sway goes back to the faster loops, and the smaller saves.
fn Bank.set_sway(edit self, i: Int, sway: Sway?) {
  require 0 <= i < @size

  claim identical(self, Bank { ..old self, sways: @sways }) and identical(@sway(i), sway)
  claim every j in 0..@size { j == i or identical(@sway(j), (old self).sway(j)) }

  if sway is none and @sway(i) is none { return }
  @sways.grow_to(@blocks.size, SwayBlock {})
  @sways[i / lanes].set(i % lanes, sway)
  if sway is none and every j in 0..@size { @sway(j) is none } { @sways = [] }
}

// So does one that loses its last streak.
fn Bank.set_streak(edit self, i: Int, streak: Streak?) {
  require 0 <= i < @size

  claim identical(self, Bank { ..old self, streaks: @streaks }) and identical(@streak(i), streak)
  claim every j in 0..@size { j == i or identical(@streak(j), (old self).streak(j)) }

  if streak is none and @streak(i) is none { return }
  @streaks.grow_to(@blocks.size, StreakBlock {})
  @streaks[i / lanes].set(i % lanes, streak)
  if streak is none and every j in 0..@size { @streak(j) is none } { @streaks = [] }
}

pub fn Bank.get(self, i: Int) -> Filter {
  require 0 <= i < @size

  own = @blocks[i / lanes].get(tuning_of(@tunings, i / lanes), i % lanes)
  Filter { ..own, sway: @sway(i), streak: @streak(i) }
}

pub inline fn Bank.sway(self, i: Int) -> Sway? {
  require 0 <= i < @size

  if @sways.is_empty() { none } else { @sways[i / lanes].get(i % lanes) }
}

inline fn Bank.streak(self, i: Int) -> Streak? {
  require 0 <= i < @size

  if @streaks.is_empty() { none } else { @streaks[i / lanes].get(i % lanes) }
}

pub inline fn Bank.status(self, i: Int) -> Status {
  require 0 <= i < @size

  Status.of(@blocks[i / lanes].status[i % lanes])
}

pub fn Bank.acknowledge(edit self, i: Int) {
  require 0 <= i < @size

  claim @size == old @size and identical(@get(i), plain.acknowledged((old self).get(i)))
  claim every j in 0..@size { j == i or identical(@get(j), (old self).get(j)) }

  @blocks[i / lanes].status[i % lanes] = Status { ..@status(i), has_jumped: false }.word()
}

pub fn Bank.remount(edit self, i: Int) {
  require 0 <= i < @size

  claim @size == old @size and identical(@get(i), plain.remounted((old self).get(i)))
  claim every j in 0..@size { j == i or identical(@get(j), (old self).get(j)) }

  if @blocks[i / lanes].last_heard[i % lanes] == 0 { return }
  @blocks[i / lanes].status[i % lanes] = Status { ..@status(i), awaits_zero: true }.word()
}

pub fn Bank.filters(self) -> List<Filter> { List.filled_by(@size, i => @get(i)) }

inline fn tuning_of(tunings: [Tuning], block: Size) -> read Tuning {
  require tunings.size > 0

  tunings[min(block, tunings.size - 1)]
}

// Takes step number `now`, with a reading or none for each filter. There's a temperature or none
// for each too, or else no temperatures.
pub fn Bank.step(edit self, readings: [F64?], now: Size, temperatures: [F64?] = []) {
  require readings.size == @size, temperatures.size == 0 or temperatures.size == @size
  require now > 0

  claim @size == old @size
  claim every i in 0..@size {
    identical(@get(i), plain.stepped((old self).get(i), readings[i], now, item(temperatures, i)))
  }

  if @size == 0 { return }
  if not @streaks.is_empty() {
    // Only batches are screened for repeats.
    (values, present) = unpacked(readings)
    (degrees, measured) = unpacked(temperatures)
    @feed(values, present, now - 1, degrees, measured)
  } else if @sways.is_empty() {
    step_blocks(edit @blocks[..], @tunings, readings, now)
  } else {
    step_with_sways(edit @blocks[..], edit @sways[..], @tunings, readings, temperatures, now)
  }
}

fn unpacked(items: [F64?]) -> (List<F64>, List<Bool>) {
  (items.map(item => item else 0.0), items.map(item => item is not none))
}

// This takes the two halves of `InputBlock.of` apart. Copying a block's readings a few blocks ahead
// overlaps that with the arithmetic, and no load has to wait for the copies.
simd fn step_blocks(edit blocks: [Block], tunings: [Tuning], readings: [F64?], now: Size) {
  require blocks.size == (readings.size + lanes - 1) / lanes, tunings.size > 0

  claim every b in 0..blocks.size {
    has_stepped(blocks[b], (old blocks)[b], tuning_of(tunings, b), readings, b, now)
  }

  var ring = [[inputs.missing; lanes]; ring_size]
  for i in 0..blocks.size + lead {
    // The last `lead` blocks before `i` wait in the ring, and those before them have stepped.
    invariant every b in 0..max(i - lead, 0) {
      has_stepped(blocks[b], (old blocks)[b], tuning_of(tunings, b), readings, b, now)
    }

    invariant every b in max(i - lead, 0)..i {
      b >= blocks.size or are_words_of(ring[b % ring_size], readings, b * lanes)
    }

    // A block is untouched until it leaves the ring. Without this, the proof needs a long search.
    invariant every b in max(i - lead, 0)..blocks.size { identical(blocks[b], (old blocks)[b]) }

    at = i * lanes
    if at < readings.size {
      readings.prefetch(at + readings_ahead)
      readings.prefetch(at + readings_ahead + lanes / 2)
      inputs.copy_words(edit ring[i % ring_size], readings, at)
    }

    if i < lead { continue }
    ready = i - lead
    blocks[ready].step(tuning_of(tunings, ready), InputBlock.of_words(ring[ready % ring_size]), now)
  }
}

// Whole rows of `width` readings, which follow the `steps` that have been taken already.
type Batch {
  values: [F64],
  present: [Bool],
  temperatures: [F64],
  measured: [Bool],
  width: Size,
  steps: Size,
}
  where values.size == present.size,
    temperatures.size == measured.size,
    temperatures.size == 0 or temperatures.size == values.size,
    width > 0,
    values.size % width == 0,
    steps + values.size / width <= Size.largest()

inline fn Batch.rows(self) -> Size { @values.size / @width }

// Returns one row, as a batch of its own.
inline fn Batch.row(self, row: Size) -> Batch {
  require row < @rows()

  (start, end) = (row * @width, (row + 1) * @width)
  (from, to) = if @temperatures.is_empty() { (0, 0) } else { (start, end) }
  Batch {
    values: @values[start..end],
    present: @present[start..end],
    temperatures: @temperatures[from..to],
    measured: @measured[from..to],
    width: @width,
    steps: @steps + row,
  }
}

// Takes a step for each row of `values`, after the `steps` that have been taken already. There's a
// temperature and its flag for each value, or else no temperatures.
pub fn Bank.feed(
  edit self,
  values: [F64],
  present: [Bool],
  steps: Size,
  temperatures: [F64] = [],
  measured: [Bool] = [],
) {
  require values.size == present.size, temperatures.size == measured.size
  require temperatures.size == 0 or temperatures.size == values.size
  require @size == 0 or (values.size % @size == 0 and steps + values.size / @size <= Size.largest())

  claim @size == old @size
  claim every i in 0..@size {
    identical(
      @get(i),
      plain.after_all(
        (old self).get(i),
        plain.column(values, present, i, @size),
        plain.column_or_outage(temperatures, measured, i, @size, values.size / @size),
        steps,
      ),
    )
  }

  if @size == 0 { return }
  batch = Batch { values, present, temperatures, measured, width: @size, steps }
  if @streaks.is_empty() { @feed_filters(batch) } else { @feed_screened(batch) }
}

// Takes the batch's steps, with no regard to streaks.
fn Bank.feed_filters(edit self, batch: Batch) {
  require batch.width == @size

  claim @size == old @size and identical(@streaks, old @streaks)
  claim every i in 0..@size {
    identical(
      without_streak(@get(i)),
      batch.after_rows(without_streak((old self).get(i)), i, batch.rows()),
    )
  }

  prove every i in 0..@size {
    if @sways.is_empty() {
      identical(
        batch.after_rows(without_streak(@get(i)), i, batch.rows()),
        plain.after_all(
          without_streak(@get(i)),
          batch.column(i),
          plain.outage(batch.rows()),
          batch.steps,
        ),
      )
    }
  } by {
    if @sways.is_empty() {
      plain.temperatures_are_ignored(
        without_streak(@get(i)),
        batch.column(i),
        batch.temperature_column(i),
        plain.outage(batch.rows()),
        batch.steps,
      )
    }
  }

  count = batch.values.size
  is_small = @blocks.size <= strip_size or count < min_for_threads or count == @size
  match (@sways.is_empty(), is_small) {
    (true, true) => feed_blocks(edit @blocks[..], 0, @tunings, batch)
    (true, false) => feed_strips(edit @blocks[..], @tunings, batch)
    (false, true) => feed_with_sways(edit @blocks[..], edit @sways[..], 0, @tunings, batch)
    (false, false) => feed_strips_with_sways(edit @blocks[..], edit @sways[..], @tunings, batch)
  }
}

fn feed_strips(edit blocks: [Block], tunings: [Tuning], batch: Batch) {
  require blocks.size == (batch.width + lanes - 1) / lanes, tunings.size > 0

  claim every b in 0..blocks.size {
    has_fed(blocks[b], (old blocks)[b], tunings, b, batch, batch.rows())
  }

  blocks.parallel_chunks(strip_size, (first, edit strip) => {
    // The strips before this one have been fed, and the rest are untouched.
    invariant every b in 0..min(first, blocks.size) {
      has_fed(blocks[b], (old blocks)[b], tunings, b, batch, batch.rows())
    }

    invariant every b in first..blocks.size { identical(blocks[b], (old blocks)[b]) }

    // A core fetches past the end of what it's working on. In the list, that would take the next
    // strip's blocks from their own core in every row, and more than double the time.
    var own = [strip[0]; strip_size]
    own[..strip.size].copy_from(strip)
    feed_blocks(edit own[..strip.size], first, tunings, batch)
    strip.copy_from(own[..strip.size])
  })
}

// Feeds the blocks that start at number `first` their part of each row.
//
// Taking one step in every block is faster than keeping one block in registers for several steps.
// The blocks don't wait for each other's divisions, and the readings are read in order.
simd fn feed_blocks(edit blocks: [Block], first: Size, tunings: [Tuning], batch: Batch) {
  require tunings.size > 0
  require blocks.size > 0, (first + blocks.size - 1) * lanes < batch.width

  claim every b in 0..blocks.size {
    has_fed(blocks[b], (old blocks)[b], tunings, first + b, batch, batch.rows())
  }

  for row in 0..batch.rows() {
    invariant every b in 0..blocks.size {
      has_fed(blocks[b], (old blocks)[b], tunings, first + b, batch, row)
    }

    feed_row(edit blocks, first, tunings, batch, row)
  }
}

inline fn feed_row(edit blocks: [Block], first: Size, tunings: [Tuning], batch: Batch, row: Size) {
  require tunings.size > 0, row < batch.rows()
  require blocks.size > 0, (first + blocks.size - 1) * lanes < batch.width

  claim every b in 0..blocks.size {
    has_taken_row(blocks[b], (old blocks)[b], tunings, first + b, batch, row)
  }

  Batch { values, present, width, steps, .. } = batch
  (start, now) = (row * width + first * lanes, steps + row + 1)

  // Spare lanes run on into the next row, so only the end of the batch needs padding. Choosing for
  // each block, as `InputBlock.of_flagged` does, is a little slower.
  whole = min(blocks.size, (values.size - start) / lanes)
  for i in 0..whole {
    invariant every b in 0..i {
      has_taken_row(blocks[b], (old blocks)[b], tunings, first + b, batch, row)
    }

    at = start + i * lanes
    values.prefetch(at + rows_ahead * width)
    present.prefetch(at + rows_ahead * width)
    blocks[i].step(tuning_of(tunings, first + i), InputBlock.whole(values, present, at), now)
  }

  if whole < blocks.size {
    readings = InputBlock.padded(values, present, start + whole * lanes)
    blocks[whole].step(tuning_of(tunings, first + whole), readings, now)
  }
}

inline fn Block.step(edit self, tuning: Tuning, readings: InputBlock, now: Size) {
  claim every k in 0..lanes {
    identical(@get(tuning, k), plain.stepped((old self).get(tuning, k), readings.get(k), now))
  }

  // A reading is unusual if it's far or a new zero. Those are rare, and the square root that finds
  // the far ones would nearly double the time. Each of these calls is compiled by itself, so the
  // second has none of that work.
  if @may_have_unusual(tuning, readings) {
    @step_lanes(tuning, readings, now, may_be_unusual: true)
  } else {
    @step_lanes(tuning, readings, now, may_be_unusual: false)
  }
}

// Returns false if it's plain, with no square root, that none of the readings is unusual.
inline fn Block.may_have_unusual(self, tuning: Tuning, readings: InputBlock) -> Bool {
  claim result or every k in 0..lanes { not is_unusual_for(@get(tuning, k), readings.get(k)) }

  var doubts: u8 = 0
  for k in 0..lanes {
    invariant doubts != 0
      or every j in 0..k { not is_unusual_for(@get(tuning, j), readings.get(j)) }

    (value, flag) = (readings.values[k], readings.flags[k])
    (tilt, tilt_variance) = @predicted_tilt(tuning, k)
    is_real = (flag != 0) & (value.abs() <= tuning.range[k])
    is_close = ((value - tilt).abs() < tuning.least_limit[k]) & (tilt_variance >= 0.0)
    is_usual = is_close & (not @awaits_zero(k))
    doubts |= if is_real & (not is_usual) { u8(1) << k } else { 0 }

    proof close_is_not_far(@get(tuning, k), value)
  }

  doubts != 0
}

inline fn Block.awaits_zero(self, k: Lane) -> Bool { @status[k] >= awaiting_unit }

// Returns a lane's tilt after the next step, and its variance, before any reading corrects them.
inline fn Block.predicted_tilt(self, tuning: Tuning, k: Lane) -> (F64, F64) {
  covariance = @covariance[k] + @rate_variance[k]
  variance = @tilt_variance[k] + @covariance[k] + covariance + tuning.tilt_wander_variance[k]
  (@tilt[k] + @rate[k], variance)
}

// tests/plain.stet has the same arithmetic in the same order, and is easier to read.
inline fn Block.step_lanes(
  edit self,
  tuning: Tuning,
  readings: InputBlock,
  now: Size,
  may_be_unusual: Bool,
) {
  claim every k in 0..lanes {
    spec before = (old self).get(tuning, k)
    if may_be_unusual or not is_unusual_for(before, readings.get(k)) {
      identical(@get(tuning, k), plain.stepped(before, readings.get(k), now))
    }
  }

  for k in 0..lanes {
    (value, flag) = (readings.values[k], readings.flags[k])
    (tilt, tilt_variance) = @predicted_tilt(tuning, k)
    is_real = (flag != 0) & (value.abs() <= tuning.range[k])
    limit = tuning.jump_sigmas[k] * (tilt_variance + tuning.noise_variance[k]).sqrt()
    is_far = (@last_heard[k] != 0) & ((value - tilt).abs() > limit)
    is_unusual = may_be_unusual & is_real & (is_far | @awaits_zero(k))
    _ = @step_lane(tuning, k, value, flag, is_real, is_unusual, now)

    spec before = (old self).get(tuning, k)
    prove if may_be_unusual or not is_unusual_for(before, readings.get(k)) {
      identical(@get(tuning, k), plain.stepped(before, readings.get(k), now))
    }
  }
}

// Steps a lane whose reading has been judged. Returns whether it was near, and whether it
// restarted the tilt, as a jump or a new zero does.
inline fn Block.step_lane(
  edit self,
  tuning: Tuning,
  k: Lane,
  value: F64,
  flag: Flag,
  is_real: Bool,
  is_unusual: Bool,
  now: Size,
) -> (Bool, Bool) {
  // Predict.
  (tilt, tilt_variance) = @predicted_tilt(tuning, k)
  covariance = @covariance[k] + @rate_variance[k]
  rate_variance = @rate_variance[k] + tuning.rate_wander_variance[k]
  determinant = @determinant[k]
    + tuning.tilt_wander_variance[k] * @rate_variance[k]
    + tuning.rate_wander_variance[k] * tilt_variance

  // Every lane works out a correction, even from junk, and the mask chooses which ones keep it.
  // Multiplying by the mask wouldn't do, since 0 times a NaN is a NaN.
  is_near = is_real & (not is_unusual)
  is_restart = is_unusual & (@awaits_zero(k) | (@status[k] >= max_far_run * far_unit))
  is_jump = is_restart & (not @awaits_zero(k))
  is_used = is_near | is_restart

  precision = 1.0 / (tilt_variance + tuning.noise_variance[k])
  pull = (value - tilt) * precision
  corrected_rate_variance = (rate_variance * tuning.noise_variance[k] + determinant) * precision
  shrink = if is_near { tuning.noise_variance[k] * precision } else { 1.0 }

  @tilt[k] = if is_restart { value } else if is_near { tilt + tilt_variance * pull } else { tilt }
  @rate[k] = if is_near { @rate[k] + covariance * pull } else { @rate[k] }
  @rate_variance[k] = if is_near { corrected_rate_variance } else { rate_variance }
  @tilt_variance[k] = if is_restart { tuning.noise_variance[k] } else { tilt_variance * shrink }
  @covariance[k] = if is_restart { 0.0 } else { covariance * shrink }
  @determinant[k] = if is_restart {
    tuning.noise_variance[k] * rate_variance
  } else {
    determinant * shrink
  }

  @last_heard[k] = if is_used { now } else { @last_heard[k] }

  if_unused = (@status[k] | (flag * rejected_bit)) + (if is_unusual { far_unit } else { 0 })
  @status[k] = if is_jump {
    jumped_bit
  } else if is_used {
    @status[k] & jumped_bit
  } else {
    if_unused
  }

  // This never wraps, since it's at most the number of steps.
  @rejected[k] = @rejected[k] +% (if is_used { 0 } else { flag })

  // A lane that kept no correction was only multiplied by 1.
  proof times_one(tilt_variance, shrink)
  proof times_one(covariance, shrink)
  proof times_one(determinant, shrink)
  (is_near, is_restart)
}

fn Block.of(filter: Filter) -> Block {
  Block {
    tilt: [filter.tilt; lanes],
    rate: [filter.rate; lanes],
    tilt_variance: [filter.tilt_variance; lanes],
    covariance: [filter.covariance; lanes],
    rate_variance: [filter.rate_variance; lanes],
    determinant: [filter.determinant; lanes],
    last_heard: [Size(filter.last_heard); lanes],
    rejected: [filter.rejected; lanes],
    status: [filter.status.word(); lanes],
  }
}

// Returns a lane's filter, without any sway or streak.
pub inline fn Block.get(self, tuning: Tuning, k: Lane) -> Filter {
  Filter {
    tilt: @tilt[k],
    rate: @rate[k],
    tilt_variance: @tilt_variance[k],
    covariance: @covariance[k],
    rate_variance: @rate_variance[k],
    determinant: @determinant[k],
    last_heard: @last_heard[k],
    rejected: @rejected[k],
    status: Status.of(@status[k]),
    range: tuning.range[k],
    noise_variance: tuning.noise_variance[k],
    tilt_wander_variance: tuning.tilt_wander_variance[k],
    rate_wander_variance: tuning.rate_wander_variance[k],
    jump_sigmas: tuning.jump_sigmas[k],
  }
}

fn Block.set(edit self, k: Lane, filter: Filter) {
  @tilt[k] = filter.tilt
  @rate[k] = filter.rate
  @tilt_variance[k] = filter.tilt_variance
  @covariance[k] = filter.covariance
  @rate_variance[k] = filter.rate_variance
  @determinant[k] = filter.determinant
  @last_heard[k] = filter.last_heard
  @rejected[k] = filter.rejected
  @status[k] = filter.status.word()
}

fn Tuning.of(filter: Filter) -> Tuning {
  Tuning {
    range: [filter.range; lanes],
    noise_variance: [filter.noise_variance; lanes],
    tilt_wander_variance: [filter.tilt_wander_variance; lanes],
    rate_wander_variance: [filter.rate_wander_variance; lanes],
    jump_sigmas: [filter.jump_sigmas; lanes],
    least_limit: [filter.jump_sigmas * filter.noise_variance.sqrt(); lanes],
  }
}

// This compares bits, since `==` would give a sensor its neighbor's 0.0 in place of its own -0.0.
inline fn Tuning.suits(self, k: Lane, filter: Filter) -> Bool {
  @range[k].bits() == filter.range.bits()
    and @noise_variance[k].bits() == filter.noise_variance.bits()
    and @tilt_wander_variance[k].bits() == filter.tilt_wander_variance.bits()
    and @rate_wander_variance[k].bits() == filter.rate_wander_variance.bits()
    and @jump_sigmas[k].bits() == filter.jump_sigmas.bits()
}

fn Tuning.suits_all(self, filter: Filter) -> Bool {
  for k in 0..lanes {
    if not @suits(k, filter) { return false }
  }

  true
}

// Sets the lanes from `first` up to `end`.
fn Tuning.set(edit self, first: Lane, end: Int, filter: Filter) {
  require first < end <= lanes

  @range[first..end].fill(filter.range)
  @noise_variance[first..end].fill(filter.noise_variance)
  @tilt_wander_variance[first..end].fill(filter.tilt_wander_variance)
  @rate_wander_variance[first..end].fill(filter.rate_wander_variance)
  @jump_sigmas[first..end].fill(filter.jump_sigmas)
  @least_limit[first..end].fill(filter.jump_sigmas * filter.noise_variance.sqrt())
}
