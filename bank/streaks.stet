// Holds the streaks of a bank that has sensors with a limit on repeats. Its lanes can be of either
// kind. A bank with no such sensor runs none of this.
part of bank

// The `max_repeats` of a lane that has no limit.
pub const unlimited = -1

pub type LimitWord = Int where it >= unlimited

// The fields of eight Streaks.
pub data StreakBlock {
  reading: [F64; lanes] = [0.0; lanes],
  length: [Int; lanes] = [0; lanes],
  max_repeats: [LimitWord; lanes] = [unlimited; lanes],
}

fn StreakBlock.of(streak: Streak) -> StreakBlock {
  StreakBlock {
    reading: [streak.reading; lanes],
    length: [streak.length; lanes],
    max_repeats: [streak.max_repeats; lanes],
  }
}

inline fn StreakBlock.has_limit(self, k: Lane) -> Bool { @max_repeats[k] != unlimited }

pub inline fn StreakBlock.get(self, k: Lane) -> Streak? {
  if not @has_limit(k) { return none }

  Streak { reading: @reading[k], length: @length[k], max_repeats: @max_repeats[k] }
}

fn StreakBlock.set(edit self, k: Lane, streak: Streak?) {
  claim identical(@get(k), streak)
  claim every j in 0..lanes { j == k or identical(@get(j), (old self).get(j)) }

  from = if streak is some(found) { StreakBlock.of(found) } else { StreakBlock {} }
  @reading[k] = from.reading[k]
  @length[k] = from.length[k]
  @max_repeats[k] = from.max_repeats[k]
}

// Takes a step for each row, with a NaN in place of each repeat that's beyond its limit. The other
// loops reject that as they do a reading out of range, so they needn't know about streaks.
fn Bank.feed_screened(edit self, batch: Batch) {
  require batch.width == @size, @streaks.size > 0

  claim @size == old @size
  claim every i in 0..@size {
    identical(@get(i), batch.after_rows((old self).get(i), i, batch.rows()))
  }

  var screened = List.filled(@streaks.size * lanes, 0.0)
  for row in 0..batch.rows() {
    invariant every i in 0..@size {
      identical(@get(i), batch.after_rows((old self).get(i), i, row))
    }

    @feed_screened_row(batch.row(row), edit screened[..])
  }
}

inline fn Bank.feed_screened_row(edit self, row: Batch, edit screened: [F64]) {
  require row.width == @size, row.values.size == @size, screened.size == @streaks.size * lanes
  require @streaks.size > 0

  claim @size == old @size and @streaks.size == old @streaks.size
  claim every i in 0..@size { identical(@get(i), row.stepped((old self).get(i), i)) }

  screen(edit @streaks[..], @tunings, row.values, row.present, edit screened)
  @feed_filters(Batch { ..row, values: screened[..@size] })

  prove every i in 0..@size { identical(@get(i), row.stepped((old self).get(i), i)) } by {
    screening_is_enough((old self).get(i), @get(i), row, i, screened[i])
  }
}

// Has the streaks follow one row, and copies it to `screened` with those NaNs.
simd fn screen(
  edit streaks: [StreakBlock],
  tunings: [Tuning],
  values: [F64],
  present: [Bool],
  edit screened: [F64],
) {
  require values.size == present.size, screened.size == streaks.size * lanes, tunings.size > 0

  claim every i in 0..screened.size {
    is_screened(
      (old streaks)[i / lanes].get(i % lanes),
      tuning_of(tunings, i / lanes).range[i % lanes],
      flagged_item(values, present, i),
      (streaks[i / lanes].get(i % lanes), screened[i]),
    )
  }

  for b in 0..streaks.size {
    at = b * lanes
    kept = streaks[b].screen(tuning_of(tunings, b), InputBlock.of_flagged(values, present, at))
    for k in 0..lanes { screened[at + k] = kept[k] }
  }
}

inline fn StreakBlock.screen(edit self, tuning: Tuning, readings: InputBlock) -> [F64; lanes] {
  claim every k in 0..lanes {
    is_screened((old self).get(k), tuning.range[k], readings.get(k), (@get(k), result[k]))
  }

  var kept = [0.0; lanes]
  for k in 0..lanes {
    value = readings.values[k]
    counts = (readings.flags[k] != 0) & (value.abs() <= tuning.range[k]) & @has_limit(k)
    repeats = if value == @reading[k] { @length[k] } else { 0 }
    kept[k] = if counts & (repeats > @max_repeats[k]) { F64.nan() } else { value }
    @reading[k] = if counts { value } else { @reading[k] }

    // This never wraps, since it's at most the number of steps.
    @length[k] = if counts { repeats +% 1 } else { @length[k] }
  }

  kept
}
