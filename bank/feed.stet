// Takes a bank through a batch of rows, whose readings are values and flags.
part of bank

// How far ahead a batch is fetched from memory.
const rows_ahead = 4

// Whole rows of `width` readings, which follow the `steps` that have been taken already.
type Batch {
  values: [F64],
  present: [Bool],
  temperatures: [F64],
  measured: [Bool],
  width: Size,
  steps: Size,
}
  where values.size == present.size,
    temperatures.size == measured.size,
    temperatures.size == 0 or temperatures.size == values.size,
    width > 0,
    values.size % width == 0,
    steps + values.size / width <= Size.largest()

inline fn Batch.rows(self) -> Size { @values.size / @width }

// Returns one row, as a batch of its own.
inline fn Batch.row(self, row: Size) -> Batch {
  require row < @rows()

  (start, end) = (row * @width, (row + 1) * @width)
  (from, to) = if @temperatures.is_empty() { (0, 0) } else { (start, end) }
  Batch {
    values: @values[start..end],
    present: @present[start..end],
    temperatures: @temperatures[from..to],
    measured: @measured[from..to],
    width: @width,
    steps: @steps + row,
  }
}

// Takes a step for each row of `values`, after the `steps` that have been taken already. There's a
// temperature and its flag for each value, or else no temperatures.
pub fn Bank.feed(
  edit self,
  values: [F64],
  present: [Bool],
  steps: Size,
  temperatures: [F64] = [],
  measured: [Bool] = [],
) {
  require values.size == present.size, temperatures.size == measured.size
  require temperatures.size == 0 or temperatures.size == values.size
  require @size == 0 or (values.size % @size == 0 and steps + values.size / @size <= Size.largest())

  claim @size == old @size
  claim every i in 0..@size {
    identical(
      @get(i),
      plain.after_all(
        (old self).get(i),
        plain.column(values, present, i, @size),
        plain.column_or_outage(temperatures, measured, i, @size, values.size / @size),
        steps,
      ),
    )
  }

  if @size == 0 { return }
  batch = Batch { values, present, temperatures, measured, width: @size, steps }
  if @streaks.is_empty() { @feed_filters(batch) } else { @feed_screened(batch) }
}

// Takes the batch's steps, with no regard to streaks.
fn Bank.feed_filters(edit self, batch: Batch) {
  require batch.width == @size

  claim @size == old @size and identical(@streaks, old @streaks)
  claim every i in 0..@size {
    identical(
      without_streak(@get(i)),
      batch.after_rows(without_streak((old self).get(i)), i, batch.rows()),
    )
  }

  prove every i in 0..@size {
    if @sways.is_empty() {
      identical(
        batch.after_rows(without_streak(@get(i)), i, batch.rows()),
        plain.after_all(
          without_streak(@get(i)),
          batch.column(i),
          plain.outage(batch.rows()),
          batch.steps,
        ),
      )
    }
  } by {
    if @sways.is_empty() {
      plain.temperatures_are_ignored(
        without_streak(@get(i)),
        batch.column(i),
        batch.temperature_column(i),
        plain.outage(batch.rows()),
        batch.steps,
      )
    }
  }

  match (@sways.is_empty(), is_worth_sharing(batch, @blocks.size)) {
    (true, false) => feed_blocks(edit @blocks[..], 0, @tunings, batch)
    (true, true) => feed_strips(edit @blocks[..], @tunings, batch)
    (false, false) => feed_with_sways(edit @blocks[..], edit @sways[..], 0, @tunings, batch)
    (false, true) => feed_strips_with_sways(edit @blocks[..], edit @sways[..], @tunings, batch)
  }
}

// Feeds the blocks that start at number `first` their part of each row.
//
// Taking one step in every block is faster than keeping one block in registers for several steps.
// The blocks don't wait for each other's divisions, and the readings are read in order.
simd fn feed_blocks(edit blocks: [Block], first: Size, tunings: [Tuning], batch: Batch) {
  require tunings.size > 0
  require blocks.size > 0, (first + blocks.size - 1) * lanes < batch.width

  claim every b in 0..blocks.size {
    has_fed(blocks[b], (old blocks)[b], tunings, first + b, batch, batch.rows())
  }

  for row in 0..batch.rows() {
    invariant every b in 0..blocks.size {
      has_fed(blocks[b], (old blocks)[b], tunings, first + b, batch, row)
    }

    feed_row(edit blocks, first, tunings, batch, row)
  }
}

inline fn feed_row(edit blocks: [Block], first: Size, tunings: [Tuning], batch: Batch, row: Size) {
  require tunings.size > 0, row < batch.rows()
  require blocks.size > 0, (first + blocks.size - 1) * lanes < batch.width

  claim every b in 0..blocks.size {
    has_taken_row(blocks[b], (old blocks)[b], tunings, first + b, batch, row)
  }

  Batch { values, present, width, steps, .. } = batch
  (start, now) = (row * width + first * lanes, steps + row + 1)

  // Spare lanes run on into the next row, so only the end of the batch needs padding. Choosing for
  // each block, as `InputBlock.of_flagged` does, is a little slower.
  whole = min(blocks.size, (values.size - start) / lanes)
  for i in 0..whole {
    invariant every b in 0..i {
      has_taken_row(blocks[b], (old blocks)[b], tunings, first + b, batch, row)
    }

    at = start + i * lanes
    values.prefetch(at + rows_ahead * width)
    present.prefetch(at + rows_ahead * width)
    blocks[i].step(tuning_of(tunings, first + i), InputBlock.whole(values, present, at), now)
  }

  if whole < blocks.size {
    readings = InputBlock.padded(values, present, start + whole * lanes)
    blocks[whole].step(tuning_of(tunings, first + whole), readings, now)
  }
}

// The same for blocks and their sways. These are loops of their own so that a bank with no
// corrected sensor fetches no temperatures, and does none of the work of sways.
simd fn feed_with_sways(
  edit blocks: [Block],
  edit sways: [SwayBlock],
  first: Size,
  tunings: [Tuning],
  batch: Batch,
) {
  require sways.size == blocks.size, tunings.size > 0
  require blocks.size > 0, (first + blocks.size - 1) * lanes < batch.width

  claim every b in 0..blocks.size {
    has_fed_with_sways(
      (blocks[b], sways[b]),
      ((old blocks)[b], (old sways)[b]),
      tunings,
      first + b,
      batch,
      batch.rows(),
    )
  }

  for row in 0..batch.rows() {
    invariant every b in 0..blocks.size {
      has_fed_with_sways(
        (blocks[b], sways[b]),
        ((old blocks)[b], (old sways)[b]),
        tunings,
        first + b,
        batch,
        row,
      )
    }

    feed_row_with_sways(edit blocks, edit sways, first, tunings, batch, row)
  }
}

// Spare lanes aren't looked at, so they can run on into the next row.
inline fn feed_row_with_sways(
  edit blocks: [Block],
  edit sways: [SwayBlock],
  first: Size,
  tunings: [Tuning],
  batch: Batch,
  row: Size,
) {
  require sways.size == blocks.size, tunings.size > 0, row < batch.rows()
  require blocks.size > 0, (first + blocks.size - 1) * lanes < batch.width

  claim every b in 0..blocks.size {
    has_taken_row_with_sways(
      (blocks[b], sways[b]),
      ((old blocks)[b], (old sways)[b]),
      tunings,
      first + b,
      batch,
      row,
    )
  }

  Batch { values, present, temperatures, measured, width, steps } = batch
  (start, now) = (row * width + first * lanes, steps + row + 1)
  for i in 0..blocks.size {
    at = start + i * lanes
    values.prefetch(at + rows_ahead * width)
    present.prefetch(at + rows_ahead * width)
    temperatures.prefetch(at + rows_ahead * width)
    measured.prefetch(at + rows_ahead * width)
    readings = InputBlock.of_flagged(values, present, at)
    degrees = InputBlock.of_flagged(temperatures, measured, at)
    sways[i].step(edit blocks[i], tuning_of(tunings, first + i), readings, degrees, now)
  }
}
