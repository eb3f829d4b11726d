// A tracker's state as bytes. snapshot/layout.stet says what goes where.
//
// A checksum goes at the end, since a flipped bit in a float would otherwise still read as a
// number, and bend that sensor's estimates for years.
import bytes { Bytes }
import crc
import ./bank { Bank, StreakBlock, SwayBlock, uncorrected, unlimited }
import ./bank/lanes { Lane, lanes }
import ./model { Age, Filter, Interval, RepeatLimit, Streak, Sway }
import ./status { Status, StatusWord }

part snapshot/layout, proofs/snapshot

// The first version saved this in Stet's own format, which never starts with a tag.
pub data Snapshot { interval: Interval, steps: Size, filters: List<Filter> }
Snapshot is Bytes

pub type RestoreError = damaged | not_a_tracker

RestoreError is Shown {
  fn text(self) -> Text {
    match self {
      :damaged => "the saved state doesn't match its checksum"
      :not_a_tracker => "the saved state isn't a tracker that this version can read"
    }
  }
}

pub fn encode(interval: Interval, steps: Size, bank: Bank) -> List<u8> {
  claim if decode(result) returns found { found.is_of(interval, steps, bank) }
  claim if every i in 0..bank.size { bank.get(i).is_sound(steps) and bank.get(i).is_bounded() } {
    decode(result) succeeds
  }

  shape = Shape.of(bank)
  size = shape.body_size()
  var out = List.filled(size + checksum_size, u8(0))
  out[..tag_size].copy_from(shape.layout.tag)
  for i, n in [interval.micros(), steps, shape.sensors, shape.tunings] {
    out.store_le64(tag_size + word_size * i, u64(n))
  }

  prove has_header(out[..header_size], shape, interval, steps)
  (tunings_start, sways_start) = (shape.tunings_start(), shape.sways_start())
  write_filters(edit out[header_size..tunings_start], edit out[tunings_start..sways_start], bank)
  if shape.layout.sway_columns > 0 {
    write_sways(edit out[sways_start..shape.streaks_start()], bank.sways, shape.sensors)
  }

  if shape.layout.streak_columns > 0 {
    write_streaks(edit out[shape.streaks_start()..size], bank.streaks, shape.sensors)
  }

  out.store_le32(size, crc.crc32(0, out[..size]))
  prove has_checksum(out)
  proof columns_read_back(out[..size], interval, steps, bank)
  out
}

simd fn write_filters(edit states: [u8], edit tunings: [u8], bank: Bank) {
  require states.size == section_size(fullest.state_columns, bank.size)
  require tunings.size == section_size(fullest.tuning_columns, saved_tunings(bank))

  claim has_filters(
    Section { bytes: states, height: bank.size },
    Section { bytes: tunings, height: saved_tunings(bank) },
    bank,
  )

  (blocks, size) = (bank.blocks[..], word_size * bank.size)
  write_column(edit states.chunk(0, size), blocks, (block, k) => block.tilt[k].bits())
  write_column(edit states.chunk(1, size), blocks, (block, k) => block.rate[k].bits())
  write_column(edit states.chunk(2, size), blocks, (block, k) => block.tilt_variance[k].bits())
  write_column(edit states.chunk(3, size), blocks, (block, k) => block.covariance[k].bits())
  write_column(edit states.chunk(4, size), blocks, (block, k) => block.rate_variance[k].bits())
  write_column(edit states.chunk(5, size), blocks, (block, k) => block.determinant[k].bits())
  write_column(edit states.chunk(6, size), blocks, (block, k) => u64.wrap(block.last_heard[k]))
  write_column(edit states.chunk(7, size), blocks, (block, k) => u64.wrap(block.rejected[k]))
  write_column(edit states.chunk(8, size), blocks, (block, k) => u64(block.status[k]))

  (groups, length) = (bank.tunings[..], word_size * saved_tunings(bank))
  write_column(edit tunings.chunk(0, length), groups, (own, k) => own.range[k].bits())
  write_column(edit tunings.chunk(1, length), groups, (own, k) => own.noise_variance[k].bits())
  write_column(
    edit tunings.chunk(2, length),
    groups,
    (own, k) => own.tilt_wander_variance[k].bits(),
  )
  write_column(
    edit tunings.chunk(3, length),
    groups,
    (own, k) => own.rate_wander_variance[k].bits(),
  )
  write_column(edit tunings.chunk(4, length), groups, (own, k) => own.jump_sigmas[k].bits())
}

simd fn write_sways(edit out: [u8], sways: [SwayBlock], sensors: Count) {
  require out.size == section_size(fullest.sway_columns, sensors), sensors <= sways.size * lanes

  claim has_sways(Section { bytes: out, height: sensors }, sways)

  size = word_size * sensors
  write_column(edit out.chunk(0, size), sways, (sway, k) => sway.value[k].bits())
  write_column(edit out.chunk(1, size), sways, (sway, k) => sway.variance[k].bits())
  write_column(edit out.chunk(2, size), sways, (sway, k) => sway.tilt_slope[k].bits())
  write_column(edit out.chunk(3, size), sways, (sway, k) => sway.rate_slope[k].bits())
  write_column(edit out.chunk(4, size), sways, (sway, k) => sway.wall_temperature[k].bits())
  write_column(edit out.chunk(5, size), sways, (sway, k) => u64(sway.last_measured[k]))
  write_column(edit out.chunk(6, size), sways, (sway, k) => sway.lag[k].bits())
  write_column(edit out.chunk(7, size), sways, (sway, k) => u64.wrap(sway.max_age[k]))
}

simd fn write_streaks(edit out: [u8], streaks: [StreakBlock], sensors: Count) {
  require out.size == section_size(fullest.streak_columns, sensors), sensors <= streaks.size * lanes

  claim has_streaks(Section { bytes: out, height: sensors }, streaks)

  size = word_size * sensors
  write_column(edit out.chunk(0, size), streaks, (streak, k) => streak.reading[k].bits())
  write_column(edit out.chunk(1, size), streaks, (streak, k) => u64.wrap(streak.length[k]))
  write_column(edit out.chunk(2, size), streaks, (streak, k) => u64.wrap(streak.max_repeats[k]))
}

inline fn write_column<T: Plain>(edit out: [u8], groups: [T], word: fn(T, Lane) -> u64) {
  require out.size <= groups.size * lanes * word_size

  claim every j in 0..out.size / word_size {
    out.load_le64(word_size * j) == word(groups[j / lanes], j % lanes)
  }

  whole = out.size / (word_size * lanes)
  for i in 0..whole {
    var words = [u64(0); lanes]
    for k in 0..lanes { words[k] = word(groups[i], k) }
    for k in 0..lanes {
      invariant every j in 0..i * lanes + k {
        out.load_le64(word_size * j) == word(groups[j / lanes], j % lanes)
      }

      out.store_le64(word_size * (i * lanes + k), words[k])
    }
  }

  for k in 0..out.size / word_size % lanes {
    invariant every j in 0..whole * lanes + k {
      out.load_le64(word_size * j) == word(groups[j / lanes], j % lanes)
    }

    out.store_le64(word_size * (whole * lanes + k), word(groups[whole], k))
  }
}

pub fn decode(saved: [u8]) -> Snapshot fails RestoreError {
  claim if has_checksum(saved)
      and layout_of(saved[..saved.size - checksum_size]) is some(layout)
      and read_columns(saved[..saved.size - checksum_size], layout) is some(found) {
    succeeds == every f in found.filters { f.is_sound(found.steps) and f.is_bounded() }
  }

  claim (fails :damaged) == not has_checksum(saved)
  claim if succeeds {
    every f in result.filters { f.is_sound(result.steps) }
  }

  checksum = saved.le32(saved.size - checksum_size) else fail :damaged
  body = saved[..saved.size - checksum_size]
  if crc.crc32(0, body) != checksum { fail :damaged }

  found = if layout_of(body) is some(layout) {
    read_columns(body, layout)
  } else {
    bytes.try_decode<Snapshot>(body)
  }

  snapshot = found else fail :not_a_tracker
  if not snapshot.filters.all(f => is_plausible(f, snapshot.steps)) { fail :not_a_tracker }
  snapshot
}

fn read_columns(body: [u8], layout: Layout) -> Snapshot? {
  interval = try Interval.of(try Duration.checked_from_micros(try body.le_i64(tag_size)))
  steps = try Size.of(try body.le_i64(tag_size + word_size))
  sensors = try Count.of(try body.le_i64(tag_size + 2 * word_size))
  tunings = try Count.of(try body.le_i64(tag_size + 3 * word_size))
  shape = Shape { layout, sensors, tunings }
  if not (min(sensors, 1) <= tunings <= sensors) or body.size != shape.body_size() { return none }

  sections = shape.sections(body)
  var filters = List<Filter>()
  filters.reserve_exact(sensors)
  for i in 0..sensors { filters.push(try read_sensor(sections, i)) }
  Snapshot { interval, steps, filters }
}

fn read_sensor(sections: Sections, i: Int) -> Filter? {
  require sections.has_sensor(i)

  claim never panics

  Sections { layout, states, tunings, sways, streaks } = sections
  var filter = try read_filter(layout, states, tunings, i)
  if layout.sway_columns > 0 and is_corrected(sways, i) {
    filter.sway = some(try read_sway(sways, i))
  }

  if layout.streak_columns > 0 and has_limit(streaks, i) {
    filter.streak = some(try read_streak(streaks, i))
  }

  filter
}

// Returns a filter without any sway or streak.
fn read_filter(layout: Layout, states: Section, tunings: Section, i: Int) -> Filter? {
  require states.has(layout.state_columns, i), tunings.has(layout.tuning_columns, 0)

  shared = min(i, tunings.height - 1)
  var filter = Filter {
    tilt: F64.from_bits(states.word(0, i)),
    rate: F64.from_bits(states.word(1, i)),
    tilt_variance: F64.from_bits(states.word(2, i)),
    covariance: F64.from_bits(states.word(3, i)),
    rate_variance: F64.from_bits(states.word(4, i)),
    determinant: F64.from_bits(states.word(5, i)),
    last_heard: Int.wrap(states.word(6, i)),
    rejected: Int.wrap(states.word(7, i)),
    range: F64.from_bits(tunings.word(0, shared)),
    noise_variance: F64.from_bits(tunings.word(1, shared)),
    tilt_wander_variance: F64.from_bits(tunings.word(2, shared)),
    rate_wander_variance: F64.from_bits(tunings.word(3, shared)),
  }

  if layout is not :second {
    filter.status = Status.of(try StatusWord.of(Int.wrap(states.word(8, i))))
    filter.jump_sigmas = F64.from_bits(tunings.word(4, shared))
  }

  filter
}

fn is_corrected(sways: Section, i: Int) -> Bool {
  require sways.has(fullest.sway_columns, i)

  Int.wrap(sways.word(7, i)) != uncorrected
}

fn read_sway(sways: Section, i: Int) -> Sway? {
  require sways.has(fullest.sway_columns, i)

  Sway {
    value: F64.from_bits(sways.word(0, i)),
    variance: F64.from_bits(sways.word(1, i)),
    tilt_slope: F64.from_bits(sways.word(2, i)),
    rate_slope: F64.from_bits(sways.word(3, i)),
    wall_temperature: F64.from_bits(sways.word(4, i)),
    last_measured: try Size.of(Int.wrap(sways.word(5, i))),
    lag: F64.from_bits(sways.word(6, i)),
    max_age: try Age.of(Int.wrap(sways.word(7, i))),
  }
}

fn has_limit(streaks: Section, i: Int) -> Bool {
  require streaks.has(fullest.streak_columns, i)

  Int.wrap(streaks.word(2, i)) != unlimited
}

fn read_streak(streaks: Section, i: Int) -> Streak? {
  require streaks.has(fullest.streak_columns, i)

  Streak {
    reading: F64.from_bits(streaks.word(0, i)),
    length: Int.wrap(streaks.word(1, i)),
    max_repeats: try RepeatLimit.of(Int.wrap(streaks.word(2, i))),
  }
}

// A checksum doesn't show that a tracker wrote the bytes, and an absurd number would overflow
// later.
fn is_plausible(f: Filter, steps: Size) -> Bool {
  claim result == (f.is_sound(steps) and f.is_bounded())

  [f.tilt, f.rate].all(x => x.abs() <= model.max_state)
    and [f.tilt_variance, f.covariance, f.rate_variance].all(x => 0.0 <= x <= model.max_state)
    and 0.0 <= f.determinant <= model.max_determinant
    and [f.range, f.jump_sigmas].all(x => 1e-12 <= x <= 1e12)
    and 1e-25 <= f.noise_variance <= 1e25
    and [f.tilt_wander_variance, f.rate_wander_variance].all(x => 0.0 <= x <= 1e40)
    and [f.last_heard, f.rejected].all(n => 0 <= n <= steps)
    and (if f.sway is some(sway) { is_plausible_sway(sway, steps) } else { true })
    and (if f.streak is some(streak) { is_plausible_streak(streak, steps) } else { true })
}

fn is_plausible_sway(s: Sway, steps: Size) -> Bool {
  claim result == (s.is_sound(steps) and s.is_bounded())

  s.value.abs() <= model.max_state
    and 0.0 <= s.variance <= model.max_sway_factor
    and [s.tilt_slope, s.rate_slope, s.wall_temperature].all(x => x.abs() <= model.max_sway_factor)
    and s.last_measured <= steps
    and 0.0 <= s.lag <= 1e25
}

fn is_plausible_streak(s: Streak, steps: Size) -> Bool {
  s.reading.abs() <= model.max_state and 0 <= s.length <= steps
}
