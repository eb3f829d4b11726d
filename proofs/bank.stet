// What each of the bank's loops has done so far, in terms of the plain version.
//
// Keep the `require` lines that bound the tunings by `Size.max_items()`, though no real list is
// longer. A spec function's lists have no limit, and `tuning_of` is ordinary code, which needs one.
// Without them, the proofs can pass here and fail in an importer's project.
part of bank

proof fn times_one(x: F64, factor: F64) {
  claim if identical(factor, 1.0) { identical(x * factor, x) }

  prove identical(x * 1.0, x)
}

// There's a reading within range, and it's a new zero, or far from the next step's prediction.
spec fn is_unusual_for(filter: Filter, reading: F64?) -> Bool {
  value = reading else return false
  value.abs() <= filter.range
    and (filter.status.awaits_zero or plain.is_far(plain.stepped(filter, none, 0), value))
}

// The prediction's variance can only widen the limit, however the sum and the root are rounded.
proof fn close_is_not_far(filter: Filter, value: F64) {
  spec f = plain.stepped(filter, none, 0)

  claim if f.sway is none
      and (value - f.tilt).abs() < f.jump_sigmas * f.noise_variance.sqrt()
      and f.tilt_variance >= 0.0 {
    not plain.is_far(f, value)
  }
}

// Block number `b` has taken its part of a single row.
spec fn has_stepped(
  block: Block,
  before: Block,
  tuning: Tuning,
  readings: [F64?],
  b: Size,
  now: Size,
) -> Bool {
  every k in 0..lanes {
    if b * lanes + k < readings.size {
      identical(
        block.get(tuning, k),
        plain.stepped(before.get(tuning, k), readings[b * lanes + k], now),
      )
    }
  }
}

// Block number `b` has taken its part of one of the batch's rows.
spec fn has_taken_row(
  block: Block,
  before: Block,
  tunings: [Tuning],
  b: Size,
  batch: Batch,
  row: Size,
) -> Bool {
  require 0 < tunings.size <= Size.max_items(), row < batch.rows()

  (tuning, at, now) = (tuning_of(tunings, b), row * batch.width + b * lanes, batch.steps + row + 1)
  every k in 0..lanes {
    identical(
      block.get(tuning, k),
      plain.stepped(before.get(tuning, k), flagged_item(batch.values, batch.present, at + k), now),
    )
  }
}

// Block number `b` has taken its part of the batch's first rows.
spec fn has_fed(
  block: Block,
  before: Block,
  tunings: [Tuning],
  b: Size,
  batch: Batch,
  rows: Size,
) -> Bool {
  require 0 < tunings.size <= Size.max_items(), rows <= batch.rows()

  tuning = tuning_of(tunings, b)
  every k in 0..lanes {
    if b * lanes + k < batch.width {
      identical(
        block.get(tuning, k),
        plain.after_all(
          before.get(tuning, k),
          batch.column(b * lanes + k)[..rows],
          plain.outage(rows),
          batch.steps,
        ),
      )
    }
  }
}

// A sensor's filter after the batch's first rows.
spec fn Batch.after_rows(self, filter: Filter, sensor: Int, rows: Size) -> Filter {
  require 0 <= sensor < @width, rows <= @rows()

  plain.after_all(filter, @column(sensor)[..rows], @temperature_column(sensor)[..rows], @steps)
}

spec fn Batch.column(self, sensor: Int) -> [F64?] {
  require 0 <= sensor < @width

  plain.column(@values, @present, sensor, @width)
}

spec fn Batch.temperature_column(self, sensor: Int) -> [F64?] {
  require 0 <= sensor < @width

  plain.column_or_outage(@temperatures, @measured, sensor, @width, @rows())
}

type BlockWithSways = (Block, SwayBlock)

spec fn filter_of(pair: BlockWithSways, tuning: Tuning, k: Lane) -> Filter {
  Filter { ..pair.0.get(tuning, k), sway: pair.1.get(k) }
}

// These three say of a block and its sways what those above say of a block alone.
spec fn has_stepped_with_sways(
  pair: BlockWithSways,
  before: BlockWithSways,
  tunings: [Tuning],
  readings: [F64?],
  temperatures: [F64?],
  b: Size,
  now: Size,
) -> Bool {
  require 0 < tunings.size <= Size.max_items()

  (tuning, at) = (tuning_of(tunings, b), b * lanes)
  every k in 0..lanes {
    identical(
      filter_of(pair, tuning, k),
      plain.stepped(
        filter_of(before, tuning, k),
        item(readings, at + k),
        now,
        item(temperatures, at + k),
      ),
    )
  }
}

spec fn has_taken_row_with_sways(
  pair: BlockWithSways,
  before: BlockWithSways,
  tunings: [Tuning],
  b: Size,
  batch: Batch,
  row: Size,
) -> Bool {
  require 0 < tunings.size <= Size.max_items(), row < batch.rows()

  (tuning, at, now) = (tuning_of(tunings, b), row * batch.width + b * lanes, batch.steps + row + 1)
  every k in 0..lanes {
    identical(
      filter_of(pair, tuning, k),
      plain.stepped(
        filter_of(before, tuning, k),
        flagged_item(batch.values, batch.present, at + k),
        now,
        flagged_item(batch.temperatures, batch.measured, at + k),
      ),
    )
  }
}

spec fn has_fed_with_sways(
  pair: BlockWithSways,
  before: BlockWithSways,
  tunings: [Tuning],
  b: Size,
  batch: Batch,
  rows: Size,
) -> Bool {
  require 0 < tunings.size <= Size.max_items(), rows <= batch.rows()

  tuning = tuning_of(tunings, b)
  every k in 0..lanes {
    if b * lanes + k < batch.width {
      identical(
        filter_of(pair, tuning, k),
        batch.after_rows(filter_of(before, tuning, k), b * lanes + k, rows),
      )
    }
  }
}

spec fn without_streak(filter: Filter) -> Filter { Filter { ..filter, streak: none } }

// `after` is the streak that a reading leaves, and the value that the filter gets in its place.
spec fn is_screened(before: Streak?, range: F64, reading: F64?, after: (Streak?, F64)) -> Bool {
  if before is some(streak) and reading is some(x) and x.abs() <= range {
    repeats = if x == streak.reading { streak.length } else { 0 }
    identical(after.0, some(Streak { ..streak, reading: x, length: repeats +% 1 }))
      and (if repeats > streak.max_repeats { after.1.is_nan() } else { identical(after.1, x) })
  } else {
    identical(after.0, before) and (if reading is some(x) { identical(after.1, x) })
  }
}

// A filter that's stepped without its streak, on what screening left, ends as the plain one does.
proof fn screening_is_enough(
  before: Filter,
  after: Filter,
  row: Batch,
  sensor: Size,
  screened: F64,
) {
  require sensor < row.width, row.values.size == row.width

  spec reading = flagged_item(row.values, row.present, sensor)
  spec kept = plain.reading_of(screened, row.present[sensor])
  spec degrees = flagged_item(row.temperatures, row.measured, sensor)

  require is_screened(before.streak, before.range, reading, (after.streak, screened))
  require identical(
    without_streak(after),
    plain.stepped(without_streak(before), kept, row.steps + 1, degrees),
  )

  claim identical(after, row.stepped(before, sensor))
}

// A sensor's filter after a batch of one row.
spec fn Batch.stepped(self, filter: Filter, sensor: Int) -> Filter {
  require @values.size == @width

  reading = flagged_item(@values, @present, sensor)
  plain.stepped(filter, reading, @steps + 1, flagged_item(@temperatures, @measured, sensor))
}
