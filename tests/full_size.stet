// Compares the built package with the plain version, on all five years of the demo's readings.
// test/full_size.sh builds and runs it.
import tilt { Settings, Tracker }
import ../demo/building { Batch, Building, sensor_count, total_hours }
import ./plain

fn main() -> u8 {
  var site = Building(seed: 1173)
  batch = site.read(total_hours)

  start = Clock.monotonic()
  var tracker = Tracker(sensor_count)
  tracker.feed(batch.values, batch.present)
  middle = Clock.monotonic()
  var filters = List.filled(sensor_count, plain.new_filter(Settings {}, 1h))
  for sensor in 0..sensor_count {
    plain.run(edit filters[sensor], sensor, sensor_count, batch.values, batch.present)
  }

  Console.print("vectors: {middle - start}, plain: {Clock.monotonic() - middle}")
  for sensor, wall in site.walls {
    if tracker.estimate(sensor) != plain.estimate(filters[sensor], total_hours, 1h)
        or tracker.rejected_count(sensor) != filters[sensor].rejected {
      Log.line("the package and the plain version disagree on sensor {sensor}")
      return 1
    }

    if (tracker.verdict(sensor) is :drifting) != (wall.rate != 0.0) {
      Log.line("wall {sensor} has the wrong verdict")
      return 1
    }
  }

  if not agrees_by_row_and_day(batch, tracker.save()) { return 1 }
  0
}

// Compares every estimate and verdict after every row, and the saved state after every day.
fn agrees_by_row_and_day(batch: Batch, saved_at_end: [u8]) -> Bool {
  var by_row = Tracker(sensor_count), by_day = Tracker(sensor_count)
  var filters = List.filled(sensor_count, plain.new_filter(Settings {}, 1h))
  for now in 1..=total_hours {
    (start, end) = ((now - 1) * sensor_count, now * sensor_count)
    row = List.filled_by(sensor_count, i => if batch.present[start + i] {
      some(batch.values[start + i])
    } else {
      none
    })

    by_row.step(row)
    for sensor, reading in row {
      plain.step(edit filters[sensor], reading, now)
      expected = plain.estimate(filters[sensor], now, 1h)
      if plain.estimate_bits(by_row.estimate(sensor)) != plain.estimate_bits(expected)
          or by_row.verdict(sensor) != plain.verdict(filters[sensor], now, 1h) {
        Log.line("the package and the plain version disagree on sensor {sensor} at step {now}")
        return false
      }
    }

    if now % 24 == 0 {
      day_start = end - 24 * sensor_count
      by_day.feed(batch.values[day_start..end], batch.present[day_start..end])
      if by_day.save() != by_row.save() {
        Log.line("days and rows give different states at step {now}")
        return false
      }

      by_day = Tracker.restore(by_day.save())
    }
  }

  if by_row.save() != saved_at_end { Log.line("one batch and rows give different states") }
  by_row.save() == saved_at_end
}
