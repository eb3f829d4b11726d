// Times the package on five years of the demo's readings, as an ordinary caller would use it.
// It takes the names of the ways to time, and with none, it times batch, days and rows.
import tilt { Alarm, Settings, Tracker, Verdict }
import ../demo/building { Batch, Building, sensor_count, total_hours }

// How many times each way is timed.
const rounds = 10

const corrected = Settings { sway_spread: 0.1 }
const limited = Settings { max_repeats: 24 }

// Adds up all that was read, so that no work can be dropped, and two builds can be compared.
data Totals { numbers: F64 = 0.0, silence: Int = 0, verdicts: Int = 0, saved_bytes: Int = 0 }

fn Totals.read(edit self, tracker: Tracker, own_alarm: Alarm?) {
  match own_alarm {
    some(alarm) => @read_with(tracker, sensor => tracker.verdict(sensor, alarm))
    none => @read_with(tracker, sensor => tracker.verdict(sensor))
  }
}

fn Totals.read_with(edit self, tracker: Tracker, verdict: fn(Int) -> Verdict) {
  var numbers = 0.0, silence = 0, verdicts = 0
  for sensor in 0..tracker.sensor_count() {
    if tracker.estimate(sensor) is some(found) {
      numbers += (found.tilt.value + found.tilt.sigma) + (found.rate.value + found.rate.sigma)
      silence +%= found.silence.micros()
    }

    verdicts += Int(verdict(sensor))
  }

  @numbers += numbers
  @silence +%= silence
  @verdicts += verdicts
}

// The demo's data, in the forms that `feed` and `step` take.
data Input { batch: Batch, readings: List<F64?>, temperatures: List<F64?> }

// One way to use a tracker. Corrected sensors are given temperatures, and others aren't.
data Way {
  call: Call,
  width: Size = sensor_count,
  settings: Settings = Settings {},
  // No two sensors have the same settings.
  is_mixed: Bool = false,
  // How many of the readings are used.
  count: Size = sensor_count * total_hours,
  // The tracker is read after each call, and not just the last.
  reads_each: Bool = true,
  own_alarm: Alarm? = none,
  // It's saved after each call.
  saves: Bool = false,
}

// A `feed` has this many rows.
type Call = step | feed(Size) | feed_all

fn way_named(name: Str) -> Way {
  batch = Way { call: :feed_all }
  days = Way { call: :feed(24), saves: true }
  rows = Way { call: :step }
  match name {
    "batch" => batch
    "days" => days
    "rows" => rows
    "batch-corrected" => Way { ..batch, settings: corrected, saves: true }
    "days-corrected" => Way { ..days, settings: corrected }
    "rows-corrected" => Way { ..rows, settings: corrected }
    "batch-limited" => Way { ..batch, settings: limited }
    "days-limited" => Way { ..days, settings: limited }
    "rows-limited" => Way { ..rows, settings: limited }
    // The rest are there to show that other uses haven't paid for the first three. Those with
    // another width mix several walls in each sensor, so many of their readings are far.
    "rows-own-alarm" => Way { ..rows, own_alarm: Alarm { max_rate: 0.2 } }
    "rows-of-3" => Way { ..rows, width: 3, count: 3_000_000 }
    "rows-of-1" => Way { ..rows, width: 1, count: 1_000_000 }
    "fed-rows" => Way { call: :feed(1) }
    "fed-rows-unread" => Way { call: :feed(1), reads_each: false }
    "days-mixed" => Way { ..days, is_mixed: true }
    "batch-of-3" => Way { ..batch, width: 3 }
    "batch-of-wide-rows" => Way { ..batch, width: total_hours * 5 }
    else => panic("there's no such way")
  }
}

fn Way.new_tracker(self) -> Tracker {
  if not @is_mixed { return Tracker(@width, @settings) }

  var tracker = Tracker(0)
  for i in 0..@width {
    _ = tracker.add_sensor(Settings { ..@settings, noise: 0.1 + F64(i) / 1e4 })
  }

  tracker
}

fn Way.run(self, input: Input) -> Totals {
  var tracker = @new_tracker(), totals = Totals {}
  per_call = match @call {
    :step => @width
    :feed(rows) => rows * @width
    :feed_all => @count
  }

  for start in 0..@count by per_call {
    end = min(start + per_call, @count)
    @give(edit tracker, input, start, end)
    if @reads_each or end == @count { totals.read(tracker, @own_alarm) }
    if @saves { totals.saved_bytes += tracker.save().size }
  }

  totals
}

inline fn Way.give(self, edit tracker: Tracker, input: Input, start: Size, end: Size) {
  Batch { values, present, temperatures, measured } = input.batch
  match (@call is :step, @settings.sway_spread > 0.0) {
    (true, false) => tracker.step(input.readings[start..end])
    (true, true) =>
      tracker.step_with_temperatures(input.readings[start..end], input.temperatures[start..end])
    (false, false) => tracker.feed(values[start..end], present[start..end])
    (false, true) => tracker.feed_with_temperatures(
      values[start..end],
      present[start..end],
      temperatures[start..end],
      measured[start..end],
    )
  }
}

fn main() {
  var names = Env.args().map(arg => "{arg}")
  if names.is_empty() { names = ["batch", "days", "rows"] }

  var site = Building(seed: 1173, has_sway: false)
  batch = site.read(total_hours)
  readings = optionals(batch.values, batch.present)
  temperatures = optionals(batch.temperatures, batch.measured)
  input = Input { batch, readings, temperatures }

  for name in names {
    way = way_named(name)
    var times = List<Duration>(), totals = Totals {}
    for _ in 0..rounds {
      start = Clock.monotonic()
      totals = way.run(input)
      times.push(Clock.monotonic() - start)
    }

    times.sort()
    Console.print("{name}: median {in_ms(times[rounds / 2])}, best {in_ms(times[0])}, {totals}")
  }
}

fn optionals(values: [F64], present: [Bool]) -> List<F64?> {
  List.filled_by(values.size, i => if present[i] { some(values[i]) } else { none })
}

fn in_ms(time: Duration) -> Text { "{(time.float_seconds() * 1e3).to_fixed(1)} ms" }
