// Compares the built package with the plain version, on all five years of the demo's readings.
// test/full_size.sh builds and runs it.
import tilt { Settings, Tracker }
import ../demo/building { Building, sensor_count, total_hours }
import ./plain

fn main() -> u8 {
  var site = Building(seed: 1173)
  batch = site.read(total_hours)

  start = Clock.monotonic()
  var tracker = Tracker(sensor_count)
  tracker.feed(batch.values, batch.present)
  middle = Clock.monotonic()
  var filters = List.filled(sensor_count, plain.Filter(Settings {}, 1h))
  for sensor in 0..sensor_count {
    plain.run(edit filters[sensor], sensor, sensor_count, batch.values, batch.present)
  }

  Console.print("vectors: {middle - start}, plain: {Clock.monotonic() - middle}")
  for sensor, wall in site.walls {
    if tracker.estimate(sensor) != plain.estimate(filters[sensor], total_hours, 1h)
        or tracker.rejected_count(sensor) != filters[sensor].rejected {
      Log.line("the package and the plain version disagree on sensor {sensor}")
      return 1
    }

    if (tracker.verdict(sensor) is :drifting) != (wall.rate != 0.0) {
      Log.line("wall {sensor} has the wrong verdict")
      return 1
    }
  }

  0
}
