// Takes a bank through a single row, whose readings are optionals.
part of bank

// A single row is fetched this many readings ahead, and unpacked `lead` blocks ahead into a ring.
const readings_ahead = 256
const lead = 4
const ring_size = 8

// Takes step number `now`, with a reading or none for each filter. There's a temperature or none
// for each too, or else no temperatures.
pub fn Bank.step(edit self, readings: [F64?], now: Size, temperatures: [F64?] = []) {
  require readings.size == @size, temperatures.size == 0 or temperatures.size == @size
  require now > 0

  claim @size == old @size
  claim every i in 0..@size {
    identical(@get(i), plain.stepped((old self).get(i), readings[i], now, item(temperatures, i)))
  }

  if @size == 0 { return }
  if not @streaks.is_empty() {
    // Only batches are screened for repeats.
    (values, present) = unpacked(readings)
    (degrees, measured) = unpacked(temperatures)
    @feed(values, present, now - 1, degrees, measured)
  } else if @sways.is_empty() {
    step_blocks(edit @blocks[..], @tunings, readings, now)
  } else {
    step_with_sways(edit @blocks[..], edit @sways[..], @tunings, readings, temperatures, now)
  }
}

fn unpacked(items: [F64?]) -> (List<F64>, List<Bool>) {
  (items.map(item => item else 0.0), items.map(item => item is not none))
}

// This takes the two halves of `InputBlock.of` apart. Copying a block's readings a few blocks ahead
// overlaps that with the arithmetic, and no load has to wait for the copies.
simd fn step_blocks(edit blocks: [Block], tunings: [Tuning], readings: [F64?], now: Size) {
  require blocks.size == (readings.size + lanes - 1) / lanes, tunings.size > 0

  claim every b in 0..blocks.size {
    has_stepped(blocks[b], (old blocks)[b], tuning_of(tunings, b), readings, b, now)
  }

  var ring = [[inputs.missing; lanes]; ring_size]
  for i in 0..blocks.size + lead {
    // The last `lead` blocks before `i` wait in the ring, and those before them have stepped.
    invariant every b in 0..max(i - lead, 0) {
      has_stepped(blocks[b], (old blocks)[b], tuning_of(tunings, b), readings, b, now)
    }

    invariant every b in max(i - lead, 0)..i {
      b >= blocks.size or are_words_of(ring[b % ring_size], readings, b * lanes)
    }

    // A block is untouched until it leaves the ring. Without this, the proof needs a long search.
    invariant every b in max(i - lead, 0)..blocks.size { identical(blocks[b], (old blocks)[b]) }

    at = i * lanes
    if at < readings.size {
      readings.prefetch(at + readings_ahead)
      readings.prefetch(at + readings_ahead + lanes / 2)
      inputs.copy_words(edit ring[i % ring_size], readings, at)
    }

    if i < lead { continue }
    ready = i - lead
    blocks[ready].step(tuning_of(tunings, ready), InputBlock.of_words(ring[ready % ring_size]), now)
  }
}

// This is a loop of its own so that `step_blocks` does none of the work of sways.
simd fn step_with_sways(
  edit blocks: [Block],
  edit sways: [SwayBlock],
  tunings: [Tuning],
  readings: [F64?],
  temperatures: [F64?],
  now: Size,
) {
  require blocks.size == (readings.size + lanes - 1) / lanes, sways.size == blocks.size
  require tunings.size > 0

  claim every b in 0..blocks.size {
    has_stepped_with_sways(
      (blocks[b], sways[b]),
      ((old blocks)[b], (old sways)[b]),
      tunings,
      readings,
      temperatures,
      b,
      now,
    )
  }

  for i in 0..blocks.size {
    (own, degrees) = (InputBlock.of(readings, i * lanes), InputBlock.of(temperatures, i * lanes))
    sways[i].step(edit blocks[i], tuning_of(tunings, i), own, degrees, now)
  }
}
