// What becomes of a reading that's near, of one that isn't real, and of one that's far.
part of proved

// A tracker that ignored every reading would keep most of the other rules here.
pub fn a_near_reading_is_used(
  tracker: Tracker,
  readings: [F64?],
  temperatures: [F64?],
  sensor: Size,
) -> ProofOnly<Bool> {
  require readings.size == tracker.sensor_count(), sensor < readings.size
  require temperatures.size == readings.size, tracker.steps < Size.largest()
  proved require readings[sensor] is some(x)
    and is_real(x, temperatures[sensor], tracker.filter(sensor), tracker.steps + 1)
    and not is_far(x, temperatures[sensor], tracker.filter(sensor), tracker.steps + 1)

  claim succeeds and result

  var next = tracker
  next.step_with_temperatures(readings, temperatures)
  proof_only(
    next.estimate(sensor) is some(found)
      and found.silence == 0s
      and next.rejected_count(sensor) == tracker.rejected_count(sensor)
      and next.filter(sensor).status
        == Status { has_jumped: tracker.filter(sensor).status.has_jumped }
  )
}

pub fn an_unreal_reading_is_a_counted_gap(
  tracker: Tracker,
  readings: [F64?],
  gaps: [F64?],
  temperatures: [F64?],
  sensor: Size,
) -> ProofOnly<Bool> {
  require readings.size == tracker.sensor_count(), gaps.size == readings.size, sensor < gaps.size
  require temperatures.size == readings.size, gaps[sensor] is none
  proved require readings[sensor] is some(x)
    and not is_real(x, temperatures[sensor], tracker.filter(sensor), tracker.steps + 1)

  claim succeeds and result

  var given = tracker, missed = tracker
  given.step_with_temperatures(readings, temperatures)
  missed.step_with_temperatures(gaps, temperatures)
  spec gap = gap_beside(given.filter(sensor), missed.filter(sensor))
  spec status = Status { ..gap.status, is_latest_rejected: true }
  proof an_unreal_reading_is_rejected(
    tracker.filter(sensor),
    readings[sensor],
    temperatures[sensor],
    given.steps,
  )
  proof_only(
    identical(given.filter(sensor), Filter { ..gap, rejected: gap.rejected + 1, status })
      and given.rejected_count(sensor) == tracker.rejected_count(sensor) + 1
  )
}

pub fn a_far_reading_is_a_counted_gap_or_a_jump(
  tracker: Tracker,
  readings: [F64?],
  gaps: [F64?],
  temperatures: [F64?],
  sensor: Size,
) -> ProofOnly<Bool> {
  require readings.size == tracker.sensor_count(), gaps.size == readings.size, sensor < gaps.size
  require temperatures.size == readings.size, gaps[sensor] is none, tracker.steps < Size.largest()
  proved require readings[sensor] is some(x)
    and is_real(x, temperatures[sensor], tracker.filter(sensor), tracker.steps + 1)
    and is_far(x, temperatures[sensor], tracker.filter(sensor), tracker.steps + 1)

  claim succeeds and result

  var given = tracker, missed = tracker
  given.step_with_temperatures(readings, temperatures)
  missed.step_with_temperatures(gaps, temperatures)
  spec gap = gap_beside(given.filter(sensor), missed.filter(sensor))
  spec if_rejected = Filter {
    ..gap,
    rejected: gap.rejected + 1,
    status: Status {
      ..gap.status,
      is_latest_rejected: true,
      far_run: min(gap.status.far_run + 1, 2),
    },
  }

  spec if_jump = restarted(gap, readings[sensor] else 0.0, given.steps, has_jumped: true)

  proof_only(
    identical(given.filter(sensor), if gap.status.far_run < 2 { if_rejected } else { if_jump })
  )
}

// So a jump in the middle of a batch, or before a later call, is never missed.
pub fn a_jump_is_reported_whatever_follows(
  take tracker: Tracker,
  batch: Rows,
  limits: Alarm,
  sensor: Size,
) -> Bool {
  require sensor < tracker.sensor_count(), tracker.verdict(sensor) is :jumped
  require batch.values.size % tracker.sensor_count() == 0

  claim succeeds and result

  spec readings = plain.column(batch.values, batch.present, sensor, tracker.sensor_count())
  spec degrees = plain.column(batch.temperatures, batch.measured, sensor, tracker.sensor_count())
  proof a_mark_stays(tracker.filter(sensor), readings, degrees, tracker.steps)
  feed(edit tracker, batch)
  tracker.verdict(sensor, limits) is :jumped
}
