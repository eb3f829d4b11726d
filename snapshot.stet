// A tracker's state as bytes. After a tag, they're all little-endian words of 64 bits:
// - the interval in microseconds, and the counts of steps, sensors and settings
// - a column for each of the first nine fields of a Filter, with a word for each sensor
// - a column for each of its last five, with a word for each of the settings. Any sensors beyond
//   those have the same settings as the last of them.
// - if any sensor is corrected, a column for each field of a Sway, with a word for each sensor. One
//   that isn't corrected has a `max_age` of -1.
// - if any sensor has a limit on repeats, the same for each field of a Streak. One that has no
//   limit has a `max_repeats` of -1.
//
// A checksum goes at the end, since a flipped bit in a float would otherwise still read as a
// number, and bend that sensor's estimates for years.
import bytes { Bytes }
import crc
import ./bank { Bank, StreakBlock, SwayBlock, uncorrected, unlimited }
import ./bank/lanes { Lane, lanes }
import ./model { Age, Filter, Interval, RepeatLimit, Streak, Sway }
import ./status { Status, StatusWord }

part proofs/snapshot

// How many columns each kind of save has. The second version had none for `status` and
// `jump_sigmas`. A tracker is saved in the first of the others that has room for it.
table Layout | tag: Str | state_columns: Size | setting_columns: Size | sway_columns: Size
    | streak_columns: Size {
  second | "tilt v2\n" | 8 | 4 | 0 | 0
  third  | "tilt v3\n" | 9 | 5 | 0 | 0
  fourth | "tilt v4\n" | 9 | 5 | 8 | 0
  fifth  | "tilt v5\n" | 9 | 5 | 0 | 3
  sixth  | "tilt v6\n" | 9 | 5 | 8 | 3
}

fn layout_for(filters: Bank) -> Layout {
  match (filters.sways.is_empty(), filters.streaks.is_empty()) {
    (true, true) => :third
    (false, true) => :fourth
    (true, false) => :fifth
    (false, false) => :sixth
  }
}

fn layout_of(body: [u8]) -> Layout? {
  if body.starts_with(Layout.sixth.tag) { return :sixth }
  if body.starts_with(Layout.fifth.tag) { return :fifth }
  if body.starts_with(Layout.fourth.tag) { return :fourth }
  if body.starts_with(Layout.third.tag) { return :third }
  if body.starts_with(Layout.second.tag) { :second } else { none }
}

const tag_size = 8
const header_size = tag_size + 4 * 8

// The first version saved this in Stet's own format, which never starts with a tag.
pub data Snapshot { interval: Interval, steps: Size, filters: List<Filter> }
Snapshot is Bytes

pub type RestoreError = damaged | not_a_tracker

RestoreError is Shown {
  fn text(self) -> Text {
    match self {
      :damaged => "the saved state doesn't match its checksum"
      :not_a_tracker => "the saved state isn't a tracker that this version can read"
    }
  }
}

pub fn encode(interval: Interval, steps: Size, filters: Bank) -> List<u8> {
  claim if decode(result) returns found { found.is_of(interval, steps, filters) }
  claim if every i in 0..filters.size {
    filters.get(i).is_sound(steps) and filters.get(i).is_bounded()
  } {
    decode(result) succeeds
  }

  settings = min(filters.size, filters.tunings.size * lanes)
  layout = layout_for(filters)
  sways_start = header_size + 8 * (9 * filters.size + 5 * settings)
  streaks_start = sways_start + 8 * layout.sway_columns * filters.size
  size = streaks_start + 8 * layout.streak_columns * filters.size
  var out = List.filled(size + 4, u8(0))
  out[..tag_size].copy_from(layout.tag)
  for i, n in [interval.micros(), steps, filters.size, settings] {
    out.store_le64(tag_size + 8 * i, u64(n))
  }

  prove has_header(out[..header_size], layout, interval, steps, filters.size, settings)
  write_columns(edit out[header_size..sways_start], filters, settings)
  if layout.sway_columns > 0 {
    write_sways(edit out[sways_start..streaks_start], filters.sways, filters.size)
  }

  if layout.streak_columns > 0 {
    write_streaks(edit out[streaks_start..size], filters.streaks, filters.size)
  }

  out.store_le32(size, crc.crc32(0, out[..size]))
  prove has_checksum(out)
  proof columns_read_back(out[..size], interval, steps, filters)
  out
}

simd fn write_columns(edit out: [u8], filters: Bank, settings: Size) {
  require settings == min(filters.size, filters.tunings.size * lanes)
  require out.size == 72 * filters.size + 40 * settings

  claim has_columns(out, filters, settings)

  (blocks, tunings, size) = (filters.blocks[..], filters.tunings[..], 8 * filters.size)
  write_column(edit out.chunk(0, size), blocks, (block, k) => block.tilt[k].bits())
  write_column(edit out.chunk(1, size), blocks, (block, k) => block.rate[k].bits())
  write_column(edit out.chunk(2, size), blocks, (block, k) => block.tilt_variance[k].bits())
  write_column(edit out.chunk(3, size), blocks, (block, k) => block.covariance[k].bits())
  write_column(edit out.chunk(4, size), blocks, (block, k) => block.rate_variance[k].bits())
  write_column(edit out.chunk(5, size), blocks, (block, k) => block.determinant[k].bits())
  write_column(edit out.chunk(6, size), blocks, (block, k) => u64.wrap(block.last_heard[k]))
  write_column(edit out.chunk(7, size), blocks, (block, k) => u64.wrap(block.rejected[k]))
  write_column(edit out.chunk(8, size), blocks, (block, k) => u64(block.status[k]))

  edit rest = out[9 * size..]
  write_column(edit rest.chunk(0, 8 * settings), tunings, (tuning, k) => tuning.range[k].bits())
  write_column(
    edit rest.chunk(1, 8 * settings),
    tunings,
    (tuning, k) => tuning.noise_variance[k].bits(),
  )
  write_column(
    edit rest.chunk(2, 8 * settings),
    tunings,
    (tuning, k) => tuning.tilt_wander_variance[k].bits(),
  )
  write_column(
    edit rest.chunk(3, 8 * settings),
    tunings,
    (tuning, k) => tuning.rate_wander_variance[k].bits(),
  )
  write_column(
    edit rest.chunk(4, 8 * settings),
    tunings,
    (tuning, k) => tuning.jump_sigmas[k].bits(),
  )
}

simd fn write_sways(edit out: [u8], sways: [SwayBlock], sensors: Size) {
  require out.size == 64 * sensors, sensors <= sways.size * lanes

  claim has_sways(out, sways, sensors)

  size = 8 * sensors
  write_column(edit out.chunk(0, size), sways, (sway, k) => sway.value[k].bits())
  write_column(edit out.chunk(1, size), sways, (sway, k) => sway.variance[k].bits())
  write_column(edit out.chunk(2, size), sways, (sway, k) => sway.tilt_slope[k].bits())
  write_column(edit out.chunk(3, size), sways, (sway, k) => sway.rate_slope[k].bits())
  write_column(edit out.chunk(4, size), sways, (sway, k) => sway.wall_temperature[k].bits())
  write_column(edit out.chunk(5, size), sways, (sway, k) => u64(sway.last_measured[k]))
  write_column(edit out.chunk(6, size), sways, (sway, k) => sway.lag[k].bits())
  write_column(edit out.chunk(7, size), sways, (sway, k) => u64.wrap(sway.max_age[k]))
}

simd fn write_streaks(edit out: [u8], streaks: [StreakBlock], sensors: Size) {
  require out.size == 24 * sensors, sensors <= streaks.size * lanes

  claim has_streaks(out, streaks, sensors)

  size = 8 * sensors
  write_column(edit out.chunk(0, size), streaks, (streak, k) => streak.reading[k].bits())
  write_column(edit out.chunk(1, size), streaks, (streak, k) => u64.wrap(streak.length[k]))
  write_column(edit out.chunk(2, size), streaks, (streak, k) => u64.wrap(streak.max_repeats[k]))
}

inline fn write_column<T: Plain>(edit out: [u8], groups: [T], word: fn(T, Lane) -> u64) {
  require out.size <= groups.size * lanes * 8

  claim every j in 0..out.size / 8 { out.load_le64(8 * j) == word(groups[j / lanes], j % lanes) }

  whole = out.size / (8 * lanes)
  for i in 0..whole {
    var words = [u64(0); lanes]
    for k in 0..lanes { words[k] = word(groups[i], k) }
    for k in 0..lanes {
      invariant every j in 0..i * lanes + k {
        out.load_le64(8 * j) == word(groups[j / lanes], j % lanes)
      }

      out.store_le64(8 * (i * lanes + k), words[k])
    }
  }

  for k in 0..out.size / 8 % lanes {
    invariant every j in 0..whole * lanes + k {
      out.load_le64(8 * j) == word(groups[j / lanes], j % lanes)
    }

    out.store_le64(8 * (whole * lanes + k), word(groups[whole], k))
  }
}

pub fn decode(saved: [u8]) -> Snapshot fails RestoreError {
  claim if has_checksum(saved)
      and layout_of(saved[..saved.size - 4]) is some(layout)
      and read_columns(saved[..saved.size - 4], layout) is some(found) {
    succeeds == every f in found.filters { f.is_sound(found.steps) and f.is_bounded() }
  }

  claim (fails :damaged) == not has_checksum(saved)
  claim if succeeds {
    every f in result.filters { f.is_sound(result.steps) }
  }

  checksum = saved.le32(saved.size - 4) else fail :damaged
  body = saved[..saved.size - 4]
  if crc.crc32(0, body) != checksum { fail :damaged }

  found = if layout_of(body) is some(layout) {
    read_columns(body, layout)
  } else {
    bytes.try_decode<Snapshot>(body)
  }

  snapshot = found else fail :not_a_tracker
  if not snapshot.filters.all(f => is_plausible(f, snapshot.steps)) { fail :not_a_tracker }
  snapshot
}

fn read_columns(body: [u8], layout: Layout) -> Snapshot? {
  interval = try Interval.of(try Duration.checked_from_micros(try body.le_i64(tag_size)))
  steps = try Size.of(try body.le_i64(tag_size + 8))
  sensors = try Size.of(try body.le_i64(tag_size + 16))
  settings = try Size.of(try body.le_i64(tag_size + 24))
  if not (min(sensors, 1) <= settings <= sensors) { return none }

  columns = body[header_size..]
  state_words = layout.state_columns * sensors
  filter_words = state_words + layout.setting_columns * settings
  sways_end = filter_words + layout.sway_columns * sensors
  if columns.size % 8 != 0 or columns.size / 8 != sways_end + layout.streak_columns * sensors {
    return none
  }

  (states, tunings) = (columns[..8 * state_words], columns[8 * state_words..8 * filter_words])
  (sways, streaks) = (columns[8 * filter_words..8 * sways_end], columns[8 * sways_end..])
  var filters = List<Filter>()
  filters.reserve_exact(sensors)
  for i in 0..sensors {
    filters.push(try read_sensor(layout, states, tunings, sways, streaks, i, sensors, settings))
  }

  Snapshot { interval, steps, filters }
}

fn read_sensor(
  layout: Layout,
  states: [u8],
  tunings: [u8],
  sways: [u8],
  streaks: [u8],
  i: Int,
  sensors: Size,
  settings: Size,
) -> Filter? {
  require states.size == 8 * layout.state_columns * sensors, 0 <= i < sensors
  require tunings.size == 8 * layout.setting_columns * settings, settings > 0
  require sways.size == 8 * layout.sway_columns * sensors
  require streaks.size == 8 * layout.streak_columns * sensors

  claim never panics

  var filter = try read_filter(layout, states, tunings, i, sensors, settings)
  if layout.sway_columns > 0 and is_corrected(sways, i, sensors) {
    filter.sway = some(try read_sway(sways, i, sensors))
  }

  if layout.streak_columns > 0 and has_limit(streaks, i, sensors) {
    filter.streak = some(try read_streak(streaks, i, sensors))
  }

  filter
}

// Returns a filter without any sway or streak.
fn read_filter(
  layout: Layout,
  states: [u8],
  tunings: [u8],
  i: Int,
  sensors: Size,
  settings: Size,
) -> Filter? {
  require states.size == 8 * layout.state_columns * sensors, 0 <= i < sensors
  require tunings.size == 8 * layout.setting_columns * settings, settings > 0

  shared = min(i, settings - 1)
  var filter = Filter {
    tilt: F64.from_bits(word_at(states, 0, sensors, i)),
    rate: F64.from_bits(word_at(states, 1, sensors, i)),
    tilt_variance: F64.from_bits(word_at(states, 2, sensors, i)),
    covariance: F64.from_bits(word_at(states, 3, sensors, i)),
    rate_variance: F64.from_bits(word_at(states, 4, sensors, i)),
    determinant: F64.from_bits(word_at(states, 5, sensors, i)),
    last_heard: Int.wrap(word_at(states, 6, sensors, i)),
    rejected: Int.wrap(word_at(states, 7, sensors, i)),
    range: F64.from_bits(word_at(tunings, 0, settings, shared)),
    noise_variance: F64.from_bits(word_at(tunings, 1, settings, shared)),
    tilt_wander_variance: F64.from_bits(word_at(tunings, 2, settings, shared)),
    rate_wander_variance: F64.from_bits(word_at(tunings, 3, settings, shared)),
  }

  if layout is not :second {
    filter.status = Status.of(try StatusWord.of(Int.wrap(word_at(states, 8, sensors, i))))
    filter.jump_sigmas = F64.from_bits(word_at(tunings, 4, settings, shared))
  }

  filter
}

fn is_corrected(sways: [u8], i: Int, sensors: Size) -> Bool {
  require sways.size == 64 * sensors, 0 <= i < sensors

  Int.wrap(word_at(sways, 7, sensors, i)) != uncorrected
}

fn read_sway(sways: [u8], i: Int, sensors: Size) -> Sway? {
  require sways.size == 64 * sensors, 0 <= i < sensors

  Sway {
    value: F64.from_bits(word_at(sways, 0, sensors, i)),
    variance: F64.from_bits(word_at(sways, 1, sensors, i)),
    tilt_slope: F64.from_bits(word_at(sways, 2, sensors, i)),
    rate_slope: F64.from_bits(word_at(sways, 3, sensors, i)),
    wall_temperature: F64.from_bits(word_at(sways, 4, sensors, i)),
    last_measured: try Size.of(Int.wrap(word_at(sways, 5, sensors, i))),
    lag: F64.from_bits(word_at(sways, 6, sensors, i)),
    max_age: try Age.of(Int.wrap(word_at(sways, 7, sensors, i))),
  }
}

fn has_limit(streaks: [u8], i: Int, sensors: Size) -> Bool {
  require streaks.size == 24 * sensors, 0 <= i < sensors

  Int.wrap(word_at(streaks, 2, sensors, i)) != unlimited
}

fn read_streak(streaks: [u8], i: Int, sensors: Size) -> Streak? {
  require streaks.size == 24 * sensors, 0 <= i < sensors

  Streak {
    reading: F64.from_bits(word_at(streaks, 0, sensors, i)),
    length: Int.wrap(word_at(streaks, 1, sensors, i)),
    max_repeats: try RepeatLimit.of(Int.wrap(word_at(streaks, 2, sensors, i))),
  }
}

inline fn word_at(columns: [u8], column: Size, height: Size, i: Int) -> u64 {
  require 0 <= i < height, (column + 1) * 8 * height <= columns.size

  columns.chunk(column, 8 * height).load_le64(8 * i)
}

// A checksum doesn't show that a tracker wrote the bytes, and an absurd number would overflow
// later.
fn is_plausible(f: Filter, steps: Size) -> Bool {
  claim result == (f.is_sound(steps) and f.is_bounded())

  [f.tilt, f.rate].all(x => x.abs() <= model.max_state)
    and [f.tilt_variance, f.covariance, f.rate_variance].all(x => 0.0 <= x <= model.max_state)
    and 0.0 <= f.determinant <= model.max_determinant
    and [f.range, f.jump_sigmas].all(x => 1e-12 <= x <= 1e12)
    and 1e-25 <= f.noise_variance <= 1e25
    and [f.tilt_wander_variance, f.rate_wander_variance].all(x => 0.0 <= x <= 1e40)
    and [f.last_heard, f.rejected].all(n => 0 <= n <= steps)
    and (if f.sway is some(sway) { is_plausible_sway(sway, steps) } else { true })
    and (if f.streak is some(streak) { is_plausible_streak(streak, steps) } else { true })
}

fn is_plausible_sway(s: Sway, steps: Size) -> Bool {
  claim result == (s.is_sound(steps) and s.is_bounded())

  s.value.abs() <= model.max_state
    and 0.0 <= s.variance <= model.max_sway_factor
    and [s.tilt_slope, s.rate_slope, s.wall_temperature].all(x => x.abs() <= model.max_sway_factor)
    and s.last_measured <= steps
    and 0.0 <= s.lag <= 1e25
}

fn is_plausible_streak(s: Streak, steps: Size) -> Bool {
  s.reading.abs() <= model.max_state and 0 <= s.length <= steps
}
