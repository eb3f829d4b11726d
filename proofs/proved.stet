// The lemmas that the rules in proved/ need, in the same order. They're about the plain version,
// which every call is proved to follow.
part of proved

// A corrected sensor's tilt band can still narrow, if a wrong sway would mislead its tilt and its
// rate in opposite directions.
proof fn a_gap_shrinks_no_variance(f: Filter, temperature: F64?, steps: Size) {
  require f.is_sound(steps), steps < Size.largest()

  spec after = plain.stepped(f, none, steps + 1, temperature)

  claim not (after.tilt_variance < f.tilt_variance or after.rate_variance < f.rate_variance)

  spec covariance = f.covariance + f.rate_variance
  never_less(f.tilt_variance, f.tilt_variance + f.covariance + covariance, f.tilt_wander_variance)
  never_less(f.rate_variance, f.rate_variance, f.rate_wander_variance)
}

proof fn never_less(floor: F64, x: F64, more: F64) {
  require not (x < floor), not (more < 0.0)

  claim not (x + more < floor)
}

proof fn only_usable_temperatures_count(
  filter: Filter,
  readings: [F64?],
  a: [F64?],
  b: [F64?],
  steps: Size,
) {
  require steps + readings.size <= Size.largest(), a.size == readings.size, b.size == readings.size
  require every i in 0..a.size { identical(usable(a[i]), usable(b[i])) }

  claim identical(
    plain.after_all(filter, readings, a, steps),
    plain.after_all(filter, readings, b, steps),
  )

  last = readings.size - 1
  if last >= 0 {
    only_usable_temperatures_count(filter, readings[..last], a[..last], b[..last], steps)
  }
}

proof fn an_unreal_reading_is_rejected(f: Filter, reading: F64?, temperature: F64?, now: Size) {
  require f.is_sound(now - 1), reading is some(x) and not is_real(x, temperature, f, now)

  spec given = plain.stepped(f, reading, now, temperature)
  spec gap = gap_beside(given, plain.stepped(f, none, now, temperature))
  spec status = Status { ..gap.status, is_latest_rejected: true }

  claim gap.rejected == f.rejected
  claim identical(given, Filter { ..gap, rejected: gap.rejected + 1, status })
}

proof fn a_mark_stays(filter: Filter, readings: [F64?], temperatures: [F64?], steps: Size) {
  require filter.status.has_jumped, temperatures.size == readings.size

  claim if steps + readings.size <= Size.largest() {
    plain.after_all(filter, readings, temperatures, steps).status.has_jumped
  }

  last = readings.size - 1
  if last >= 0 {
    a_mark_stays(filter, readings[..last], temperatures[..last], steps)
  }
}

proof fn columns_are_plain(batch: Rows, sensor: Size, width: Int) {
  require sensor < width

  claim identical(
    batch.readings_of(sensor, width),
    plain.column(batch.values, batch.present, sensor, width),
  )
  claim identical(
    batch.temperatures_of(sensor, width),
    plain.column(batch.temperatures, batch.measured, sensor, width),
  )
}

proof fn a_stuck_reading_is_rejected(
  f: Filter,
  readings: [F64?],
  temperatures: [F64?],
  stuck_at: F64,
  steps: Size,
) {
  require f.is_sound(steps), temperatures.size == readings.size
  require every reading in readings { reading is none or reading == stuck_at }

  spec count = readings.count(reading => reading is not none)

  claim if steps + readings.size <= Size.largest() and f.streak is some(before) {
    spec after = plain.after_all(f, readings, temperatures, steps)
    identical(after.range, f.range)
      and after.streak is some(streak)
      and streak.max_repeats == before.max_repeats
      and (if count > 0 and stuck_at.abs() <= f.range {
        streak.reading == stuck_at and streak.length >= count
      })
      and (if count - 1 > before.max_repeats { after.status.is_latest_rejected })
  }

  last = readings.size - 1
  if last >= 0 {
    a_stuck_reading_is_rejected(f, readings[..last], temperatures[..last], stuck_at, steps)
  }
}

proof fn a_mark_alters_nothing_else(
  a: Filter,
  b: Filter,
  readings: [F64?],
  temperatures: [F64?],
  steps: Size,
) {
  require identical(unmarked(a), unmarked(b)), temperatures.size == readings.size

  claim if steps + readings.size <= Size.largest() {
    identical(
      unmarked(plain.after_all(a, readings, temperatures, steps)),
      unmarked(plain.after_all(b, readings, temperatures, steps)),
    )
  }

  last = readings.size - 1
  if last >= 0 {
    a_mark_alters_nothing_else(a, b, readings[..last], temperatures[..last], steps)
  }
}

proof fn a_column_can_be_split(
  values: [F64],
  present: [Bool],
  sensor: Size,
  width: Size,
  rows: Size,
) {
  require sensor < width, values.size % width == 0, present.size == values.size
  require rows * width <= values.size

  spec cut = rows * width
  spec all = plain.column(values, present, sensor, width)

  claim rows <= all.size
  claim identical(plain.column(values[..cut], present[..cut], sensor, width), all[..rows])
  claim identical(plain.column(values[cut..], present[cut..], sensor, width), all[rows..])
}

proof fn readings_can_be_split(
  filter: Filter,
  readings: [F64?],
  temperatures: [F64?],
  cut: Int,
  steps: Int,
) {
  require 0 <= cut <= readings.size, 0 <= steps, steps + readings.size <= Size.largest()
  require temperatures.size == readings.size

  spec at_cut = plain.after_all(filter, readings[..cut], temperatures[..cut], steps)

  claim identical(
    plain.after_all(at_cut, readings[cut..], temperatures[cut..], steps + cut),
    plain.after_all(filter, readings, temperatures, steps),
  )

  last = readings.size - 1
  if cut <= last {
    readings_can_be_split(filter, readings[..last], temperatures[..last], cut, steps)
  }
}

proof fn an_outage_is_unheard(filter: Filter, gaps: Size, steps: Size) {
  claim if steps + gaps <= Size.largest() {
    plain.after_all(filter, plain.outage(gaps), plain.outage(gaps), steps).last_heard
        == filter.last_heard
      and plain.after_all(filter, plain.outage(gaps), plain.outage(gaps), steps).status
        == filter.status
  }

  if gaps > 0 { an_outage_is_unheard(filter, gaps - 1, steps) }
}
