// Compares the built package with the plain version on what the demo's data lacks: any width, mixed
// and extreme settings, odd readings and temperatures, repeats, jumps, acknowledgments, remounts,
// added and replaced sensors, skips and restores. test/full_size.sh builds and runs it.
import random
import tilt { Interval }
import ./trial { Call, Mix, Trial }

// The wider ones are at the edges of the ring for single rows, and of the strips that cores share.
const widths: List<Size> = List.filled_by(42, i => Size(i)) + [64, 65, 127, 128, 129, 136, 257, 515]
const intervals: [Interval; 5] = [1us, 1h, 240h, 8766h, 300_000_000h]

// Each call is here as many times as its weight.
const calls: List<Call> = Call.all.flat_map(call => List.filled(call.weight, call))

fn main() -> u8 {
  for seed in 0..80 * widths.size {
    run(seed) catch e {
      Log.line("with seed {seed}: {e}")
      return 1
    }
  }

  0
}

fn run(seed: Size) {
  var rng = random.new(seed)
  (width, interval) = (widths[seed % widths.size], intervals[rng.below(intervals.size)])

  // Some trackers start with like sensors, which share their settings, and the rest are mixed.
  alike = if rng.chance(0.5) { width } else { 0 }

  // Half of them never have a corrected sensor, and so keep to the loops without sways. The same
  // goes for limits.
  shares = [0.0, 0.0, 0.0, 0.05, 0.5, 1.0]
  mix = Mix {
    share_corrected: shares[rng.below(6)],
    share_limited: shares[rng.below(6)],
    share_unlike: 0.2,
    is_extreme: true,
  }

  var trial = Trial(alike, mix.any_settings(edit rng), interval, mix, random.new(rng.next() >> 1))
  trial.make(:add_sensors, width - alike)
  for _ in 0..30 {
    call = calls[rng.below(calls.size)]
    trial.make(call, call.any_count(edit rng, trial.filters.size))
  }
}
