// Unpacks a caller's readings or temperatures into the form that vectors can use.
import ../tests/plain
import ./lanes { Flag, Lane, lanes }

const no_flags: [Flag; lanes] = [0; lanes]

// A block's readings, or its temperatures, in one step.
pub data InputBlock { values: [F64; lanes], flags: [Flag; lanes] }

pub spec fn InputBlock.get(self, k: Lane) -> F64? { plain.reading_of(@values[k], @flags[k] == 1) }

// Returns a row's items from `at` on. Any that are past the end are missing.
pub inline fn InputBlock.of(items: [F64?], at: Size) -> InputBlock {
  claim every k in 0..lanes { identical(result.get(k), item(items, at + k)) }

  // With a named constant in place of this array, the words go through memory, which is slower.
  var words = [missing; lanes]
  copy_words(edit words, items, at)
  InputBlock.of_words(words)
}

// The same for a batch.
pub inline fn InputBlock.of_flagged(values: [F64], present: [Bool], at: Size) -> InputBlock {
  require values.size == present.size

  claim every k in 0..lanes {
    identical(result.get(k), flagged_item(values, present, at + k))
  }

  if at + lanes <= values.size {
    InputBlock.whole(values, present, at)
  } else {
    InputBlock.padded(values, present, at)
  }
}

// The first case of `InputBlock.of_flagged`, in which no lane is past the end.
pub inline fn InputBlock.whole(values: [F64], present: [Bool], at: Size) -> InputBlock {
  require values.size == present.size, at + lanes <= values.size

  claim every k in 0..lanes {
    identical(result.get(k), flagged_item(values, present, at + k))
  }

  // With an InputBlock in place of these two arrays, the build makes no version for AVX-512.
  var found = [0.0; lanes], flags = no_flags
  for k in 0..lanes { found[k] = values[at + k] }
  for k in 0..lanes { flags[k] = Int(present[at + k]) }
  InputBlock { values: found, flags }
}

// The second case.
pub inline fn InputBlock.padded(values: [F64], present: [Bool], at: Size) -> InputBlock {
  require values.size == present.size, at + lanes > values.size

  claim every k in 0..lanes {
    identical(result.get(k), flagged_item(values, present, at + k))
  }

  var found = [0.0; lanes], flags = no_flags
  for j in 0..values.size - at {
    invariant every k in 0..lanes {
      flags[k] == if k < j { Int(present[at + k]) } else { 0 }
    }

    set_lane(edit found, j, values[at + j])
    set_lane(edit flags, j, Int(present[at + j]))
  }

  InputBlock { values: found, flags }
}

// Vectors can't load optionals, so those are first copied out one by one, as a word each.
pub type Words = [u64; lanes]

// No reading has these bits. They're a NaN's, but `bits()` gives one other pattern for every NaN.
pub const missing = ~u64(0)

// The first half of `InputBlock.of`.
pub inline fn copy_words(edit words: Words, items: [F64?], at: Size) {
  claim are_words_of(words, items, at)

  if at + lanes <= items.size {
    for k in 0..lanes { words[k] = word_of(items[at + k]) }
  } else {
    var last = [missing; lanes]
    for j in 0..items.size - at { set_lane(edit last, j, word_of(items[at + j])) }

    words = last
  }
}

// The second half.
pub inline fn InputBlock.of_words(words: Words) -> InputBlock {
  claim every k in 0..lanes { identical(result.get(k), item_of(words[k])) }

  var block = InputBlock { values: [0.0; lanes], flags: no_flags }
  for k in 0..lanes {
    block.values[k] = F64.from_bits(words[k])
    block.flags[k] = if words[k] == missing { 0 } else { 1 }
  }

  block
}

// Choosing between integers takes no branch, which would be mispredicted at each dropout.
inline fn word_of(reading: F64?) -> u64 {
  claim identical(item_of(result), reading)

  if reading is some(x) { x.bits() } else { missing }
}

// This keeps the array in a register. A load of a vector that was just stored lane by lane stalls.
inline fn set_lane<T: Plain>(edit array: [T; lanes], lane: Int, value: T) {
  for k in 0..lanes {
    array[k] = if k == lane { value } else { array[k] }
  }
}

pub spec fn item(items: [F64?], i: Int) -> F64? {
  if 0 <= i < items.size { items[i] } else { none }
}

pub spec fn flagged_item(values: [F64], present: [Bool], i: Int) -> F64? {
  require values.size == present.size

  if 0 <= i < values.size { plain.reading_of(values[i], present[i]) } else { none }
}

spec fn item_of(word: u64) -> F64? { plain.reading_of(F64.from_bits(word), word != missing) }

pub spec fn are_words_of(words: Words, items: [F64?], at: Int) -> Bool {
  every k in 0..lanes { identical(item_of(words[k]), item(items, at + k)) }
}
