// Compares the built package with the plain version, on all five years of the demo's readings.
// test/full_size.sh builds and runs it.
import tilt { Settings, Tracker }
import ../demo/building { Batch, Building, sensor_count, total_hours }
import ./plain

fn main() -> u8 {
  if passes(Settings {}) and passes(Settings { sway_spread: 0.1 }) { 0 } else { 1 }
}

// The walls only sway if their sensors are corrected, but there are always temperatures.
fn passes(settings: Settings) -> Bool {
  var site = Building(seed: 1173, has_sway: settings.sway_spread > 0.0)
  batch = site.read(total_hours)
  Batch { values, present, temperatures, measured } = batch

  start = Clock.monotonic()
  var tracker = Tracker(sensor_count, settings)
  tracker.feed_with_temperatures(values, present, temperatures, measured)
  middle = Clock.monotonic()
  var filters = List.filled(sensor_count, plain.new_filter(settings, 1h))
  for sensor in 0..sensor_count {
    plain.run(edit filters[sensor], sensor, sensor_count, values, present, temperatures, measured)
  }

  Console.print("vectors: {middle - start}, plain: {Clock.monotonic() - middle}")
  for sensor, wall in site.walls {
    if tracker.estimate(sensor) != plain.estimate(filters[sensor], total_hours, 1h)
        or tracker.sway(sensor) != plain.sway(filters[sensor])
        or tracker.rejected_count(sensor) != filters[sensor].rejected {
      Log.line("the package and the plain version disagree on sensor {sensor}")
      return false
    }

    if (tracker.verdict(sensor) is :drifting) != (wall.rate != 0.0) {
      Log.line("wall {sensor} has the wrong verdict")
      return false
    }
  }

  agrees_by_row_and_day(settings, batch, tracker.save())
}

fn row_at(start: Int, values: [F64], present: [Bool]) -> List<F64?> {
  List.filled_by(sensor_count, i => plain.reading_of(values[start + i], present[start + i]))
}

// Compares every estimate and verdict after every row, and the saved state after every day.
fn agrees_by_row_and_day(settings: Settings, batch: Batch, saved_at_end: [u8]) -> Bool {
  var by_row = Tracker(sensor_count, settings), by_day = Tracker(sensor_count, settings)
  var filters = List.filled(sensor_count, plain.new_filter(settings, 1h))
  for now in 1..=total_hours {
    (start, end) = ((now - 1) * sensor_count, now * sensor_count)
    row = row_at(start, batch.values, batch.present)
    temperatures = row_at(start, batch.temperatures, batch.measured)
    by_row.step_with_temperatures(row, temperatures)
    for sensor, reading in row {
      plain.step(edit filters[sensor], reading, now, temperatures[sensor])
      expected = plain.estimate(filters[sensor], now, 1h)
      if plain.estimate_bits(by_row.estimate(sensor)) != plain.estimate_bits(expected)
          or by_row.verdict(sensor) != plain.verdict(filters[sensor], now, 1h) {
        Log.line("the package and the plain version disagree on sensor {sensor} at step {now}")
        return false
      }
    }

    if now % 24 == 0 {
      day_start = end - 24 * sensor_count
      by_day.feed_with_temperatures(
        batch.values[day_start..end],
        batch.present[day_start..end],
        batch.temperatures[day_start..end],
        batch.measured[day_start..end],
      )
      if by_day.save() != by_row.save() {
        Log.line("days and rows give different states at step {now}")
        return false
      }

      by_day = Tracker.restore(by_day.save())
    }
  }

  if by_row.save() != saved_at_end { Log.line("one batch and rows give different states") }
  by_row.save() == saved_at_end
}
