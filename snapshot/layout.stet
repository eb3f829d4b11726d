// Where everything goes in a save. After a tag, it's all little-endian words of 64 bits:
// - the header, which has the interval in microseconds, and the counts of steps, sensors and
//   tunings
// - the states, which are a column for each field of a Block, with a word for each sensor
// - the tunings, which are a column for each field of a Filter that comes from the settings, with a
//   word for each tuning. Any sensors beyond those have the same tuning as the last of them.
// - the sways, if any sensor is corrected, which are a column for each field of a Sway, with a word
//   for each sensor. One that isn't corrected has a `max_age` of -1.
// - the streaks, if any sensor has a limit on repeats, which are the same for each field of a
//   Streak. One that has no limit has a `max_repeats` of -1.
part of snapshot

const word_size = 8
const tag_size = 8
const header_size = tag_size + 4 * word_size
const checksum_size = 4

// How many columns each kind of save has. The second version had none for `status` and
// `jump_sigmas`. A tracker is saved in the first of the others that has room for it.
table Layout | tag: Str | state_columns: Size | tuning_columns: Size | sway_columns: Size
    | streak_columns: Size {
  second | "tilt v2\n" | 8 | 4 | 0 | 0
  third  | "tilt v3\n" | 9 | 5 | 0 | 0
  fourth | "tilt v4\n" | 9 | 5 | 8 | 0
  fifth  | "tilt v5\n" | 9 | 5 | 0 | 3
  sixth  | "tilt v6\n" | 9 | 5 | 8 | 3
}

// A section that's written at all has as many columns as it does in this layout.
const fullest = Layout.sixth

fn layout_for(bank: Bank) -> Layout {
  match (bank.sways.is_empty(), bank.streaks.is_empty()) {
    (true, true) => :third
    (false, true) => :fourth
    (true, false) => :fifth
    (false, false) => :sixth
  }
}

fn layout_of(body: [u8]) -> Layout? {
  if body.starts_with(Layout.sixth.tag) { return :sixth }
  if body.starts_with(Layout.fifth.tag) { return :fifth }
  if body.starts_with(Layout.fourth.tag) { return :fourth }
  if body.starts_with(Layout.third.tag) { return :third }
  if body.starts_with(Layout.second.tag) { :second } else { none }
}

// No memory holds more, and the size of a save with this many can't overflow.
type Count = Int where 0 <= it <= 1 << 52

// All that decides where a save's sections are. Their starts are in bytes.
type Shape { layout: Layout, sensors: Count, tunings: Count }

inline fn Shape.of(bank: Bank) -> Shape {
  Shape { layout: layout_for(bank), sensors: bank.size, tunings: saved_tunings(bank) }
}

// There's one for each sensor that has a lane in one of the bank's tunings.
inline fn saved_tunings(bank: Bank) -> Count { min(bank.size, bank.tunings.size * lanes) }

inline fn Shape.tunings_start(self) -> Int {
  header_size + section_size(@layout.state_columns, @sensors)
}

inline fn Shape.sways_start(self) -> Int {
  @tunings_start() + section_size(@layout.tuning_columns, @tunings)
}

inline fn Shape.streaks_start(self) -> Int {
  @sways_start() + section_size(@layout.sway_columns, @sensors)
}

// The size of everything before the checksum.
inline fn Shape.body_size(self) -> Int {
  @streaks_start() + section_size(@layout.streak_columns, @sensors)
}

inline fn section_size(columns: Size, height: Count) -> Int { columns * height * word_size }

// Some columns, one after another, with `height` words in each.
type Section { bytes: [u8], height: Count }

// Whether it has just this many columns, and they have a word number `i`.
inline fn Section.has(self, columns: Size, i: Int) -> Bool {
  @bytes.size == section_size(columns, @height) and 0 <= i < @height
}

inline fn Section.word(self, column: Size, i: Int) -> u64 {
  require 0 <= i < @height, (column + 1) * word_size * @height <= @bytes.size

  @bytes.chunk(column, word_size * @height).load_le64(word_size * i)
}

type Sections {
  layout: Layout,
  states: Section,
  tunings: Section,
  sways: Section,
  streaks: Section,
}

inline fn Shape.sections(self, body: [u8]) -> Sections {
  require body.size == @body_size()

  Sections {
    layout: @layout,
    states: Section { bytes: body[header_size..@tunings_start()], height: @sensors },
    tunings: Section { bytes: body[@tunings_start()..@sways_start()], height: @tunings },
    sways: Section { bytes: body[@sways_start()..@streaks_start()], height: @sensors },
    streaks: Section { bytes: body[@streaks_start()..], height: @sensors },
  }
}

inline fn Sections.has_sensor(self, i: Int) -> Bool {
  @states.has(@layout.state_columns, i)
    and @tunings.has(@layout.tuning_columns, 0)
    and @sways.has(@layout.sway_columns, i)
    and @streaks.has(@layout.streak_columns, i)
}
