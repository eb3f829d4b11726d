// Holds many filters side by side, one in each lane, and steps them all together.
//
// This file stores and finds them. The parts in bank/ do the rest:
// - block, tuning, corrected and streaks each hold some of a Filter's fields, and work on those.
// - step takes a single row, feed takes a batch, and strips shares a batch among the cores.
import parallel
import ./bank/inputs { InputBlock, are_words_of, flagged_item, item }
import ./bank/lanes { Flag, Lane, lanes }
import ./model {
  Filter, Streak, Sway, highest_temperature, lowest_temperature, reference_temperature,
}
import ./status { Status, StatusWord }
import ./tests/plain

part bank/block, bank/tuning, bank/corrected, bank/streaks
part bank/step, bank/feed, bank/strips, proofs/bank

// The last block may have spare lanes, which are stepped like the others, and never looked at.
//
// Each block has the tuning with its own number. If the tunings run out, the last one is the same
// in every lane, and serves the rest. That lets 500 like sensors fit in the processor's nearest
// cache.
//
// There are no sways until there's a corrected sensor, and then each block has its own. The same
// goes for streaks, and a sensor with a limit on repeats.
pub type Bank {
  pub readonly blocks: List<Block> = [],
  pub readonly tunings: List<Tuning> = [],
  pub readonly sways: List<SwayBlock> = [],
  pub readonly streaks: List<StreakBlock> = [],
  pub readonly size: Size = 0,
}
  where blocks.size == (size + lanes - 1) / lanes,
    min(blocks.size, 1) <= tunings.size <= blocks.size,
    sways.size == 0 or sways.size == blocks.size,
    streaks.size == 0 or streaks.size == blocks.size
  claim @tunings.size == @blocks.size or @tunings[@tunings.size - 1].is_uniform()

pub fn Bank.filled(size: Size, filter: Filter) -> Bank {
  claim result.size == size and every i in 0..size { identical(result.get(i), filter) }

  blocks = List.filled((size + lanes - 1) / lanes, Block.of(filter))
  sways = if filter.sway is some(sway) { List.filled(blocks.size, SwayBlock.of(sway)) } else { [] }
  streaks = if filter.streak is some(s) { List.filled(blocks.size, StreakBlock.of(s)) } else { [] }
  Bank { blocks, tunings: List.filled(min(size, 1), Tuning.of(filter)), sways, streaks, size }
}

pub fn Bank.of(filters: [Filter]) -> Bank {
  require filters.all(filter => 0 <= filter.last_heard <= Size.largest())

  claim never panics
  claim result.size == filters.size
  claim every i, filter in filters { identical(result.get(i), filter) }

  var bank = Bank {}
  bank.blocks.reserve_exact(filters.size.ceil_div(lanes))
  for filter in filters { bank.push(filter) }
  bank
}

pub fn Bank.push(edit self, filter: Filter) {
  claim @size == old @size + 1 and identical(@get(old @size), filter)
  claim every i in 0..old @size { identical(@get(i), (old self).get(i)) }

  (i, k) = (@size / lanes, @size % lanes)
  if @size == 0 { @tunings.push(Tuning.of(filter)) }
  shared = tuning_of(@tunings, i)
  if not (if k == 0 { shared.suits_all(filter) } else { shared.suits(k, filter) }) {
    @tunings.grow_to(i + 1, shared)
    @tunings[i].set(k, lanes, filter)  // The spare lanes after it get the same.
  }

  if k == 0 {
    @blocks.push(Block.of(filter))
    if not @sways.is_empty() { @sways.push(SwayBlock {}) }
    if not @streaks.is_empty() { @streaks.push(StreakBlock {}) }
  } else {
    @blocks[i].set(k, filter)
  }

  @size += 1
  @set_sway(@size - 1, filter.sway)
  @set_streak(@size - 1, filter.streak)
}

pub fn Bank.set(edit self, i: Int, filter: Filter) {
  require 0 <= i < @size, 0 <= filter.last_heard <= Size.largest()

  claim never panics
  claim @size == old @size and identical(@get(i), filter)
  claim every j in 0..@size { j == i or identical(@get(j), (old self).get(j)) }

  (b, k) = (i / lanes, i % lanes)
  shared = tuning_of(@tunings, b)
  if not shared.suits(k, filter) {
    // The block gets a tuning of its own, and any later blocks keep the one that they shared.
    @tunings.grow_to(min(b + 2, @blocks.size), shared)
    @tunings[b].set(k, k + 1, filter)
  }

  @blocks[b].set(k, filter)
  @set_sway(i, filter.sway)
  @set_streak(i, filter.streak)
}

// A bank that loses its last sway goes back to the faster loops, and the smaller saves.
inline fn Bank.set_sway(edit self, i: Int, sway: Sway?) {
  require 0 <= i < @size

  claim identical(self, Bank { ..old self, sways: @sways }) and identical(@sway(i), sway)
  claim every j in 0..@size { j == i or identical(@sway(j), (old self).sway(j)) }

  if sway is none and @sway(i) is none { return }
  @sways.grow_to(@blocks.size, SwayBlock {})
  @sways[i / lanes].set(i % lanes, sway)
  if sway is none and every j in 0..@size { @sway(j) is none } { @sways = [] }
}

// So does one that loses its last streak.
inline fn Bank.set_streak(edit self, i: Int, streak: Streak?) {
  require 0 <= i < @size

  claim identical(self, Bank { ..old self, streaks: @streaks }) and identical(@streak(i), streak)
  claim every j in 0..@size { j == i or identical(@streak(j), (old self).streak(j)) }

  if streak is none and @streak(i) is none { return }
  @streaks.grow_to(@blocks.size, StreakBlock {})
  @streaks[i / lanes].set(i % lanes, streak)
  if streak is none and every j in 0..@size { @streak(j) is none } { @streaks = [] }
}

pub fn Bank.get(self, i: Int) -> Filter {
  require 0 <= i < @size

  own = @blocks[i / lanes].get(tuning_of(@tunings, i / lanes), i % lanes)
  Filter { ..own, sway: @sway(i), streak: @streak(i) }
}

pub inline fn Bank.sway(self, i: Int) -> Sway? {
  require 0 <= i < @size

  if @sways.is_empty() { none } else { @sways[i / lanes].get(i % lanes) }
}

inline fn Bank.streak(self, i: Int) -> Streak? {
  require 0 <= i < @size

  if @streaks.is_empty() { none } else { @streaks[i / lanes].get(i % lanes) }
}

pub inline fn Bank.status(self, i: Int) -> Status {
  require 0 <= i < @size

  Status.of(@blocks[i / lanes].status[i % lanes])
}

pub fn Bank.acknowledge(edit self, i: Int) {
  require 0 <= i < @size

  claim @size == old @size and identical(@get(i), plain.acknowledged((old self).get(i)))
  claim every j in 0..@size { j == i or identical(@get(j), (old self).get(j)) }

  @blocks[i / lanes].status[i % lanes] = Status { ..@status(i), has_jumped: false }.word()
}

pub fn Bank.remount(edit self, i: Int) {
  require 0 <= i < @size

  claim @size == old @size and identical(@get(i), plain.remounted((old self).get(i)))
  claim every j in 0..@size { j == i or identical(@get(j), (old self).get(j)) }

  if @blocks[i / lanes].last_heard[i % lanes] == 0 { return }
  @blocks[i / lanes].status[i % lanes] = Status { ..@status(i), awaits_zero: true }.word()
}

pub fn Bank.filters(self) -> List<Filter> { List.filled_by(@size, i => @get(i)) }
