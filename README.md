# tilt
A Stet package that turns noisy, gappy readings from wall sensors into each wall's tilt and rate of drift, with uncertainty bands. Each sensor has its own Kalman filter, and SIMD steps eight of them at a time.

## Using it
In your project, run `stet add PATH/TO/THIS/FOLDER heritage/tilt`.

```stet
import heritage/tilt { Settings, Tracker }

fn main() {
  // Three sensors that are read every hour, in mm/m.
  var tracker = Tracker(3, Settings { noise: 0.05 }, interval: 1h)

  // One hour's readings, as they arrive. The second sensor gave none.
  tracker.step([4.02, none, -1.37])

  // Two more hours in a batch. A value whose flag is false is ignored.
  tracker.feed([3.98, -999.0, -1.41, 4.05, 0.66, -1.35], [true, false, true, true, true, true])

  // The logger was off for a day.
  tracker.skip(24)

  // Keep these bytes anywhere, and carry on from them later.
  saved = tracker.save()
  tracker = Tracker.restore(saved)

  for sensor in 0..tracker.sensor_count() {
    found = tracker.estimate(sensor) else continue  // It has never given a reading.
    Console.print("{sensor}: {found.tilt.low().to_fixed(2)} to {found.tilt.high().to_fixed(2)} mm/m")
    Console.print("   {found.rate.value.to_fixed(2)} mm/m a year, {tracker.verdict(sensor)}")
  }
}
```

Each row is one interval after the last, so give a step to every interval, even one with no readings. `add_sensor(settings)` adds a sensor with its own settings at any time. A reading that's NaN or outside the sensor's `range` is treated as missing, and `rejected_count(sensor)` counts those.

| Setting | Default | Meaning |
|-|-|-|
| `noise` | 0.1 | The standard deviation of a reading's error |
| `range` | 500 | How far from zero a real reading can be. Junk inside it is believed, so keep it tight |
| `tilt_wander` | 0.01 | The standard deviation of a year's random settling |
| `rate_wander` | 0.03 | The same for a year's change in the rate. More reacts sooner, with wider bands |
| `initial_rate_spread` | 1 | The same for the yearly rate, before any reading |

A band reaches four standard deviations each way, or as many as you pass to `low` and `high`. It's only as honest as the settings. The filter averages out a daily swing, but takes a seasonal one for drift, so correct the readings for temperature first.

`verdict(sensor, Alarm { max_rate: 0.1, sigmas: 4.0, max_silence: 168h })`, whose defaults those are, returns the first of these that fits:

| Verdict | When |
|-|-|
| `drifting` | The rate's whole band is beyond `max_rate`, in either direction |
| `silent` | The sensor has had no usable reading for over `max_silence`, or ever |
| `steady` | The whole band is within `max_rate` |
| `unsure` | The band straddles the limit, as it does for the first few months |

## The demo
    stet build demo/main.stet -o tmp/demo && tmp/demo

It invents five years of hourly readings for 500 sensors, with outages, a power cut and junk, and finds the six walls that lean. On a Xeon it runs in about 0.3 s, most of which is spent inventing the readings.

## Speed
    stet build bench/main.stet -o tmp/bench && tmp/bench

That works through the demo's 21.9 million readings in three ways. The plain version takes about 300 ms just to filter them. These are the times on a Xeon:

| Way | AVX-512, four cores | AVX-512, one core | AVX2, four cores |
|-|-|-|-|
| One batch, with every estimate and verdict read at the end | 6 ms | 26 ms | 15 ms |
| A day at a time, with them all read and the state saved after each | 26 ms | 37 ms | 38 ms |
| A row at a time, with them all read after each | 97 ms | 97 ms | 170 ms |

- `step`, `feed` and `skip` each end by working out every estimate, and its verdict by the default Alarm, so reading one costs next to nothing. If you won't read them after each row, feed several rows in one call.
- A batch of 10,000 readings or more, in several rows of over 128 sensors, is shared among the cores. The answers are the same on any number of them, and `STET_CORES=1` keeps a program to one.
- A tracker takes 105 bytes for each sensor, and saves 64. Each is up to 32 more if the sensors' settings differ.

## What's proved, and what's tested
Proved:
- `step` and `feed` refuse exactly the input that has the wrong shape, and then change nothing. Otherwise the count of steps goes up by one for each row.
- Given an estimate, an Alarm only says `steady` if the rate's whole band is within the limit and the silence isn't too long. It says `drifting` if the band lies wholly beyond the limit, and never if any of it is within. Working out the estimate and its band is only tested. With the default Alarm, a tracker uses a quicker copy of this rule, and it's only tested that the two agree.

Only tested:
- The filters, estimates and verdicts agree to the last bit with the plain version in tests/plain.stet, for any mix of single rows, batches, skips, new sensors and restores. Optimized builds are compared with it after every row of the demo's data.
- The quick square root and division in arithmetic.stet give the same bits as the ordinary ones.
- Junk in a gap has no effect, and one sensor's readings never alter another's estimates.
- The plain version agrees with the textbook's Kalman filter, and the bands match the real errors of simulated walls.
- Extreme settings and readings leave every number finite, and no variance negative.
- `restore` reads what this version and the first one saved, and refuses bytes with a flipped bit or a missing end.

Checked at run time: a sensor's number, and the ranges of the settings, where a mistake panics. For a setting from outside, `Amount.of(x)` and `PositiveAmount.of(x)` return none if it's out of range.
