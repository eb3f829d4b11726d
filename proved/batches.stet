// A sensor's filter depends on its own readings, and not on how or beside what they come.
part of proved

// The other sensors may differ in their number, settings, history, readings and temperatures.
pub fn other_sensors_have_no_effect(
  take a: Tracker,
  i: Size,
  a_batch: Rows,
  take b: Tracker,
  j: Size,
  b_batch: Rows,
  rows: Size,
) -> ProofOnly<Bool> {
  require i < a.sensor_count(), j < b.sensor_count(), a.steps == b.steps
  require a_batch.values.size == rows * a.sensor_count()
  require b_batch.values.size == rows * b.sensor_count()
  proved require identical(a.filter(i), b.filter(j))
  proved require every row in 0..rows {
    (a_at, b_at) = (row * a.sensor_count() + i, row * b.sensor_count() + j)
    identical(a_batch.reading(a_at), b_batch.reading(b_at))
      and identical(a_batch.temperature(a_at), b_batch.temperature(b_at))
  }

  claim succeeds and result

  prove identical(
    plain.column(a_batch.values, a_batch.present, i, a.sensor_count()),
    plain.column(b_batch.values, b_batch.present, j, b.sensor_count()),
  )
  prove identical(
    plain.column(a_batch.temperatures, a_batch.measured, i, a.sensor_count()),
    plain.column(b_batch.temperatures, b_batch.measured, j, b.sensor_count()),
  )
  feed(edit a, a_batch)
  feed(edit b, b_batch)
  proof_only(identical(a.filter(i), b.filter(j)))
}

pub fn a_batch_can_be_split(
  tracker: Tracker,
  batch: Rows,
  rows: Size,
  sensor: Size,
) -> ProofOnly<Bool> {
  require sensor < tracker.sensor_count(), batch.values.size % tracker.sensor_count() == 0
  require rows * tracker.sensor_count() <= batch.values.size

  claim succeeds and result

  Rows { values, present, temperatures, measured } = batch
  width = tracker.sensor_count()
  cut = rows * width
  var whole = tracker, split = tracker
  feed(edit whole, batch)
  split.feed_with_temperatures(values[..cut], present[..cut], temperatures[..cut], measured[..cut])
  split.feed_with_temperatures(values[cut..], present[cut..], temperatures[cut..], measured[cut..])

  proof a_column_can_be_split(values, present, sensor, width, rows)
  proof a_column_can_be_split(temperatures, measured, sensor, width, rows)
  proof readings_can_be_split(
    tracker.filter(sensor),
    plain.column(values, present, sensor, width),
    plain.column(temperatures, measured, sensor, width),
    rows,
    tracker.steps,
  )
  proof_only(identical(whole.filter(sensor), split.filter(sensor)) and whole.steps == split.steps)
}

pub fn a_step_is_a_batch_of_one_row(
  tracker: Tracker,
  readings: [F64?],
  temperatures: [F64?],
  batch: Rows,
  sensor: Size,
) -> ProofOnly<Bool> {
  require readings.size == tracker.sensor_count(), sensor < readings.size
  require temperatures.size == readings.size, batch.values.size == readings.size
  proved require identical(readings[sensor], batch.reading(sensor))
  proved require identical(temperatures[sensor], batch.temperature(sensor))

  claim succeeds and result

  var stepped = tracker, fed = tracker
  stepped.step_with_temperatures(readings, temperatures)
  feed(edit fed, batch)
  proof_only(identical(stepped.filter(sensor), fed.filter(sensor)) and stepped.steps == fed.steps)
}

pub fn a_skip_is_a_batch_of_gaps(
  tracker: Tracker,
  values: [F64],
  present: [Bool],
  rows: Size,
  sensor: Size,
) -> ProofOnly<Bool> {
  require sensor < tracker.sensor_count(), values.size == rows * tracker.sensor_count()
  require present.size == values.size
  proved require every flag in present { not flag }

  claim succeeds and result

  var skipped = tracker, fed = tracker
  skipped.skip(rows)
  fed.feed(values, present)
  proof_only(identical(skipped.filter(sensor), fed.filter(sensor)) and skipped.steps == fed.steps)
}
