// Times the package on five years of the demo's readings, as an ordinary caller would use it.
// It takes the names of the ways to time, and with none, it times the three of the tuning ticket.
import tilt { Alarm, Settings, Tracker, Verdict }
import ../demo/building { Batch, Building, sensor_count, total_hours }

const repeats = 10
const limited = Settings { max_repeats: 24 }

// Adds up all that was read, so that no work can be dropped, and two builds can be compared.
data Totals { numbers: F64 = 0.0, silence: Int = 0, verdicts: Int = 0, saved_bytes: Int = 0 }

fn Totals.read(edit self, tracker: Tracker) {
  @read_with(tracker, sensor => tracker.verdict(sensor))
}

fn Totals.read_with(edit self, tracker: Tracker, verdict: fn(Int) -> Verdict) {
  var numbers = 0.0, silence = 0, verdicts = 0
  for sensor in 0..tracker.sensor_count() {
    if tracker.estimate(sensor) is some(found) {
      numbers += (found.tilt.value + found.tilt.sigma) + (found.rate.value + found.rate.sigma)
      silence +%= found.silence.micros()
    }

    verdicts += Int(verdict(sensor))
  }

  @numbers += numbers
  @silence +%= silence
  @verdicts += verdicts
}

fn one_batch(batch: Batch, width: Size, settings: Settings = Settings {}) -> Totals {
  var tracker = Tracker(width, settings), totals = Totals {}
  tracker.feed(batch.values, batch.present)
  totals.read(tracker)
  totals
}

fn by_day(batch: Batch, take tracker: Tracker) -> Totals {
  var totals = Totals {}
  day = 24 * tracker.sensor_count()
  for start in 0..batch.values.size by day {
    end = min(start + day, batch.values.size)
    tracker.feed(batch.values[start..end], batch.present[start..end])
    totals.read(tracker)
    totals.saved_bytes += tracker.save().size
  }

  totals
}

fn by_row(
  readings: [F64?],
  width: Size,
  own_alarm: Alarm? = none,
  settings: Settings = Settings {},
) -> Totals {
  var tracker = Tracker(width, settings), totals = Totals {}
  for start in 0..readings.size by width {
    tracker.step(readings[start..start + width])
    if own_alarm is some(alarm) {
      totals.read_with(tracker, sensor => tracker.verdict(sensor, alarm))
    } else {
      totals.read(tracker)
    }
  }

  totals
}

fn by_fed_row(batch: Batch, reads_each_row: Bool) -> Totals {
  var tracker = Tracker(sensor_count), totals = Totals {}
  for start in 0..batch.values.size by sensor_count {
    end = start + sensor_count
    tracker.feed(batch.values[start..end], batch.present[start..end])
    if reads_each_row or end == batch.values.size { totals.read(tracker) }
  }

  totals
}

// Returns a tracker in which no two sensors have the same settings.
fn mixed_tracker() -> Tracker {
  var tracker = Tracker(0)
  for i in 0..sensor_count {
    _ = tracker.add_sensor(Settings { noise: 0.1 + F64(i) / 1e4 })
  }

  tracker
}

fn corrected_tracker() -> Tracker { Tracker(sensor_count, Settings { sway_spread: 0.1 }) }

// Feeds corrected sensors a number of rows at a time.
fn corrected_batches(batch: Batch, rows: Size) -> Totals {
  var tracker = corrected_tracker(), totals = Totals {}
  Batch { values, present, temperatures, measured } = batch
  for start in 0..values.size by rows * sensor_count {
    end = min(start + rows * sensor_count, values.size)
    tracker.feed_with_temperatures(
      values[start..end],
      present[start..end],
      temperatures[start..end],
      measured[start..end],
    )
    totals.read(tracker)
    totals.saved_bytes += tracker.save().size
  }

  totals
}

fn corrected_rows(readings: [F64?], temperatures: [F64?]) -> Totals {
  var tracker = corrected_tracker(), totals = Totals {}
  for start in 0..readings.size by sensor_count {
    end = start + sensor_count
    tracker.step_with_temperatures(readings[start..end], temperatures[start..end])
    totals.read(tracker)
  }

  totals
}

fn run(way: Str, batch: Batch, readings: [F64?], temperatures: [F64?]) -> Totals {
  match way {
    "batch" => one_batch(batch, sensor_count)
    "days" => by_day(batch, Tracker(sensor_count))
    "rows" => by_row(readings, sensor_count)
    "batch-corrected" => corrected_batches(batch, total_hours)
    "days-corrected" => corrected_batches(batch, 24)
    "rows-corrected" => corrected_rows(readings, temperatures)
    "batch-limited" => one_batch(batch, sensor_count, limited)
    "days-limited" => by_day(batch, Tracker(sensor_count, limited))
    "rows-limited" => by_row(readings, sensor_count, settings: limited)
    // The rest are there to show that other uses haven't paid for the first three. Those with
    // another width mix several walls in each sensor, so many of their readings are far.
    "rows-own-alarm" => by_row(readings, sensor_count, Alarm { max_rate: 0.2 })
    "rows-of-3" => by_row(readings[..3_000_000], 3)
    "rows-of-1" => by_row(readings[..1_000_000], 1)
    "fed-rows" => by_fed_row(batch, reads_each_row: true)
    "fed-rows-unread" => by_fed_row(batch, reads_each_row: false)
    "days-mixed" => by_day(batch, mixed_tracker())
    "batch-of-3" => one_batch(batch, 3)
    "batch-of-wide-rows" => one_batch(batch, total_hours * 5)
    else => panic("there's no such way")
  }
}

fn main() {
  var ways = Env.args().map(arg => "{arg}")
  if ways.is_empty() { ways = ["batch", "days", "rows"] }

  var site = Building(seed: 1173, has_sway: false)
  batch = site.read(total_hours)
  readings = optionals(batch.values, batch.present)
  temperatures = optionals(batch.temperatures, batch.measured)

  for way in ways {
    var times = List<Duration>(), totals = Totals {}
    for _ in 0..repeats {
      start = Clock.monotonic()
      totals = run(way, batch, readings, temperatures)
      times.push(Clock.monotonic() - start)
    }

    times.sort()
    Console.print("{way}: median {in_ms(times[repeats / 2])}, best {in_ms(times[0])}, {totals}")
  }
}

fn optionals(values: [F64], present: [Bool]) -> List<F64?> {
  List.filled_by(values.size, i => if present[i] { some(values[i]) } else { none })
}

fn in_ms(time: Duration) -> Text { "{(time.float_seconds() * 1e3).to_fixed(1)} ms" }
