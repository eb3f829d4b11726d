# tilt
The walls of an old building can lean so slowly that the noise of their sensors hides it. This Stet package is for the software that watches them. You give it the readings, gaps and all, and it tells you each wall's tilt, how fast that's changing, how sure it is of both, and whether to worry.

## A first example
This program invents a year of noisy hourly readings for two walls. One stands still, and the other leans by 0.3 mm/m a year.

```stet
import random
import heritage/tilt { Tracker }

fn main() {
  // By default, a tracker expects a reading every hour, with a noise of 0.1 mm/m.
  var tracker = Tracker(2), rng = random.new(1)
  for hour in 1..=8766 {
    still = 4.0 + 0.1 * rng.normal()
    leaning = 4.0 + 0.3 * F64(hour) / 8766.0 + 0.1 * rng.normal()

    // Each step takes a reading from each sensor, or none if it gave none.
    tracker.step([still, if hour % 10 == 0 { none } else { leaning }])
  }

  for wall in 0..tracker.sensor_count() {
    found = tracker.estimate(wall) else continue  // Its sensor has never given a reading.
    Console.print("Wall {wall} is {tracker.verdict(wall)}.")
    Console.print("  Its tilt is {found.tilt.value.to_fixed(2)} mm/m.")
    (low, high) = (found.rate.low().to_fixed(2), found.rate.high().to_fixed(2))
    Console.print("  It moves by {low} to {high} mm/m a year.")
  }
}
```

It prints:

```text
Wall 0 is steady.
  Its tilt is 3.99 mm/m.
  It moves by -0.09 to 0.07 mm/m a year.
Wall 1 is drifting.
  Its tilt is 4.30 mm/m.
  It moves by 0.22 to 0.38 mm/m a year.
```

The range from `low` to `high` is called a *band*. A wall is `steady` when its rate's whole band is within 0.1 a year of zero, and `drifting` when it's all beyond that. Until the readings can tell, which usually takes some months, the wall is `unsure`.

To run it, make a project with `stet new walls tool empty`, and put the program in walls/src/main.stet. Then run these in that folder:

    stet add PATH/TO/THIS/FOLDER heritage/tilt
    stet check --fix
    stet run

There's nothing more to do before `stet prove` or `stet release`. If a claim of your own relies on this package's, your project proves those again, which takes about a minute the first time.

## The demo
    stet build demo/main.stet -o tmp/demo && tmp/demo

Run that in this folder. It invents five years of hourly readings and temperatures for 500 sensors, with outages, a power cut and junk. All the walls sway with the weather, and it finds the six that lean. On a Xeon it runs in about 0.7 s, most of which is spent inventing the readings.

## What you can rely on
Each sensor has its own Kalman filter, and vector instructions step eight of them at a time.

It's **proved** that each of those filters matches, to the last bit, a plain version that runs by itself. The junk in a gap has no effect, one sensor never alters another, and it makes no difference how you split the readings into batches. No reading or saved state can cause a panic, and a verdict always follows from its band by the rules below.

It's **only tested** that the plain version is a correct Kalman filter, that the bands are as wide as the real errors, that the numbers stay finite, and that a quick square root and division give the same bits as the ordinary ones. Nothing proves that a wall's true tilt is inside its band, so read the limits in each section before you trust a verdict.

The rest of this page gives the detailed rules, and ends with [the full list of what's proved and tested](#whats-proved-and-whats-tested).

## Feeding a tracker
Readings can come a row at a time or in batches, and a tracker can be saved and restored at any point.

```stet
import heritage/tilt { Settings, Tracker }

fn main() {
  // Three sensors that are read every hour, in mm/m.
  var tracker = Tracker(3, Settings { noise: 0.05 }, interval: 1h)

  // One hour's readings, as they arrive. The second sensor gave none.
  tracker.step([4.02, none, -1.37])

  // Two more hours, in a batch of two rows of three. A value whose flag is false is ignored.
  values = [3.98, -999.0, -1.41, 4.05, 0.66, -1.35]
  tracker.feed(values, [true, false, true, true, true, true], width: 3)

  // The logger was off for a day.
  tracker.skip(24)

  // Keep these bytes anywhere, and carry on from them later.
  saved = tracker.save()
  tracker = Tracker.restore(saved)
  Console.print("{tracker.steps} hours")  // 27 hours
}
```

Each row is one interval after the last, so give a step to every interval, even one with no readings. `add_sensor(settings)` adds a sensor with its own settings at any time. A reading that's NaN or outside the sensor's `range` is *rejected*: it acts as a gap, and `rejected_count(sensor)` counts it.

State each batch's `width`, which is how many values you laid out in a row. If that isn't the number of sensors, the batch changes nothing, even if it's empty, and fails with the `WrongShape` that one row of that width would, which gives both numbers. With no width, only the total is checked, so after a fourth sensor is added, 24 rows of three are taken as 18 rows of four.

## Settings
| Setting | Default | Meaning |
|-|-|-|
| `noise` | 0.1 | The standard deviation of a reading's error |
| `range` | 500 | How far from zero a real reading can be. Junk inside it can be believed, so keep it tight |
| `tilt_wander` | 0.01 | The standard deviation of a year's random settling |
| `rate_wander` | 0.03 | The same for a year's change in the rate. More reacts sooner, with wider bands |
| `initial_rate_spread` | 1 | The same for the yearly rate, before any reading |
| `jump_sigmas` | 10 | How many standard deviations from the prediction a reading can be before it's *far* |
| `sway_spread` | 0 | The standard deviation of the wall's tilt per °C, before any reading. Above 0, the sensor is *corrected* for temperature |
| `lag` | 24h | How slowly a corrected sensor's masonry follows its thermometer |
| `max_repeats` | none | How many times in a row a sensor may repeat a reading, before it's taken to be stuck. With none, there's no limit |

A band reaches four standard deviations each way, or as many as you pass to `low` and `high`. It's only as honest as the settings, which have these limits:
- A `noise` that's set too low flags still walls. Of 500 new sensors with the default of 0.1, 117 were `drifting` or `jumped` at some time in their first year when their real noise was 0.2, and 386 when it was 0.3. When it was 0.1, none was.
- The filter averages out a daily swing of up to a few times `noise`, but takes a seasonal one for drift, unless you correct the sensor for temperature, as below.
- The defaults suit hourly readings, and don't follow the interval. With daily ones, most still walls stay `unsure` for good, and with weekly ones all do, unless you lower `rate_wander` or raise the Alarm's `max_rate`.

## Verdicts
`verdict(sensor, Alarm { max_rate: 0.1, sigmas: 4.0, max_silence: 168h })`, whose defaults those are, returns the first of these that fits:

| Verdict | When |
|-|-|
| `jumped` | The sensor has had a jump since you last called `acknowledge(sensor)` |
| `drifting` | The rate's whole band is beyond `max_rate`, in either direction |
| `silent` | None of the sensor's readings has been used for over `max_silence`, or ever. Rejected ones don't count |
| `steady` | The whole band is within `max_rate`, and the latest present reading wasn't rejected |
| `unsure` | The band straddles the limit, as it does for the first few months, or that reading was rejected |

Ask the tracker for a wall's verdict. An Alarm's own `verdict` sees only an estimate, which doesn't show jumps or rejected readings.

## Correcting for temperature
Give a sensor a `sway_spread`, and a temperature in °C with its readings. It then learns its wall's *sway*, which is the tilt per °C, and tells that from a lean.

```stet
import heritage/tilt { Settings, Tracker }

fn main() {
  // The first sensor is corrected. The second isn't, and ignores its temperatures.
  var tracker = Tracker(1, Settings { sway_spread: 0.1, lag: 24h })
  _ = tracker.add_sensor()

  // One hour's readings and temperatures. Either can be missing without the other.
  tracker.step_with_temperatures([4.02, -1.37], [14.5, none])

  // Two more hours. The temperatures have flags of their own.
  (values, present) = ([3.98, -1.41, -999.0, -1.35], [true, true, false, true])
  (temperatures, measured) = ([15.0, 0.0, 15.5, 0.0], [true, false, true, false])
  tracker.feed_with_temperatures(values, present, temperatures, measured, width: 2)

  if tracker.sway(0) is some(sway) and tracker.wall_temperature(0) is some(degrees) {
    Console.print("{sway.low().to_fixed(3)} to {sway.high().to_fixed(3)} mm/m per °C")
    Console.print("The wall is at {degrees.to_fixed(1)} °C.")
  }
}
```

- `step`, `feed` and `skip` give no temperatures. The wrong number of them fails with `WrongTemperatures`, and changes nothing.
- A temperature is *usable* if it's present and from -60 to 80 °C. Any other acts as a missing one, and isn't counted.
- The first usable one becomes the *wall temperature*. Each later one moves that toward itself by elapsed / (elapsed + `lag`) of the way, before that step's reading, where elapsed is the time since the previous usable one.
- A reading is taken to be tilt + sway × (wall temperature − 10) + noise, so the estimate is of the tilt at 10 °C. The tilt, the rate and the sway are estimated together, and each one's band allows for the others. The tilt's stays wide until the temperature has varied, unless the wall is near 10 °C.
- A reading is rejected if the sensor has had no usable temperature, or the latest is more than `lag` old. `range` applies to the reading as it's given.
- `wall_temperature(sensor)` is none until there's been a usable temperature, and `sway(sensor)` until there's an estimate. For an uncorrected sensor both are always none.

The limits are:
- The lag isn't learned, and a badly wrong one can leave false drift or hide a real lean. A wall that sways by 0.1 and leans by 0.2 a year was `steady` for 1,582 hours of five years with a lag of 240h, and never with its true lag of 24h.
- A wrong temperature that's usable is believed, and can spoil the sway for years. With a sway of 0.1, a first one of -40 °C left a still wall `drifting` for nearly half of five years. If you find one, replace the sensor, as below.
- To correct an existing sensor, replace it, or feed its history again to a new tracker.
- After a long gap in the temperatures, the wall temperature is mostly the next one, and can be some degrees out for a few lags. The same goes for the start. Readings are still used then, which can flag a young sensor's still wall: with a sway of 0.1, that happened in 10 trials of 60, for about a week on average. It can also hide a lean after a remount, as below. Readings don't wait by themselves, so **hold back a sensor's readings for three lags,** at the start and after such a gap, by giving its temperatures with the readings missing. That's no guarantee, since a twentieth or so of the wall's error is still left.

## Wild readings and jumps
A reading that passes the other rules is *far* if it's more than `jump_sigmas` standard deviations from that step's predicted reading, sway included, counting both the prediction's whole variance and the noise's. A sensor's first usable reading is never far, nor is its first after a remount.

- The first and second far readings in a run are rejected. Any reading that's used ends the run. Gaps, NaNs, and readings that are out of range, repeat too often or lack a temperature neither end it nor add to it.
- The third is a *jump*, whichever sides the three fell on. The tilt becomes that reading, with `noise` as its sigma, and the rate goes on as in a gap. For a corrected sensor it's the reading less the sway's part, with that part's doubt too, and the sway stays as it was.
- The verdict is then `jumped` until you call `acknowledge(sensor)`, which changes nothing else. The run, the mark and whether the latest reading was rejected are all saved.

Readings can't always tell junk from a move, so these rules have limits:
- A move within the limit, which is about 1 mm/m with the defaults, is still followed slowly. The estimate lags for months, and its band doesn't widen. After a settled wall moved by 0.3, its tilt's band left out the truth for 6,099 hours, and the wall was `drifting` for 5,569, though it never moved again.
- Three junk readings in a run look like a jump. So do the good readings that follow a junk first one.
- A wall beyond its sensor's range looks like a broken sensor: it's `unsure`, and then `silent`.
- A jump adds nothing to the rate, so a wall that keeps jumping has its rate understated. If each jump is acknowledged, it can even be `steady`. One that slipped by 1.5 every month was `steady` for 2,644 hours of a year in which it moved by 18, so keep your own count of jumps.
- A wall that starts to lean smoothly and fast has its rate understated too, since its readings outrun the prediction and are taken for jumps. A year after a settled wall began to lean by 100 a year, it had had 49 jumps. It was `drifting`, but its rate was only 2.5, with a sigma of 0.035.
- Junk after an outage can spoil a young sensor's rate, since the prediction is then too doubtful for the junk to be far. One sensor read 0 for a week, nothing for 90 days, 2.0 once and then 0. The jump that followed mended only its tilt, and once that was acknowledged, it was `drifting` for 986 more hours.

## Stuck sensors
A sensor that sticks at its last reading looks like a wall that has stopped moving. **With no limit on repeats, a stuck sensor can be `steady`,** and one on a wall that leans by 0.2 a year is so after ten months. A coarse sensor on a still wall repeats too, so there's no limit unless you give one, as in `Settings { max_repeats: 24 }`. Choose more than a working sensor of that kind ever gives.

- A *repeat* is a reading within range that equals the sensor's previous one within range, whether or not that was used.
- A different reading within range ends the *streak*. Gaps, NaNs, readings out of range and remounts neither end it nor add to it.
- Each repeat in a streak beyond the limit is rejected, just as a reading out of range is. So the wall isn't `steady` from then on, and in time it's `silent`, unless it's still `drifting` or `jumped`. The limit and the streak are saved.

The limits are:
- A stuck sensor that flickers, even in its last digit, isn't caught.
- The repeats up to the limit are believed.
- A real move isn't a jump until it has three far readings that aren't rejected as repeats. So with a limit of 0 or 1, a coarse sensor can show one as `unsure`, and then `silent`.

## Remounting a sensor
A sensor that's refitted never goes back with quite the same zero, and the shift can pass for drift, or hide it, for months. So call `remount(sensor)` between the old mounting's last reading and the new one's first.

```stet
import heritage/tilt { Tracker }

fn main() {
  var tracker = Tracker(2)
  tracker.step([4.02, -1.37])

  // The first sensor is off the wall for three hours, and goes back reading 0.3 more.
  tracker.remount(0)
  for _ in 0..3 { tracker.step([none, -1.39]) }
  tracker.step([4.32, -1.41])

  if tracker.estimate(0) is some(found) { Console.print(found.tilt.value.to_fixed(2)) }  // 4.32
}
```

- The call takes no step, and changes no estimate or verdict. It does nothing for a sensor that has no estimate, or whose remount is already waiting.
- The sensor's next reading that's within range, isn't a repeat beyond its limit, and has any temperature that it needs, is its *new zero*. Until then, gaps and rejected readings act as usual, and the remount waits, even across a save and restore.
- The new zero restarts the tilt as a jump does, and ends any run of far readings. The rate, the sway and their bands go on as in a gap. Later readings are judged as usual.
- It raises no alarm, so the verdict is then whatever the rate's band gives. But an earlier jump that nobody has acknowledged may have been a real move, so that's still `jumped` until you call `acknowledge(sensor)`.

The limits are:
- The call must come before the new mounting's readings, so split a batch at the refit. It doesn't undo readings that were already fed.
- A junk new zero is believed, if it's within range. If the good readings that follow are far from it, they look like a jump.
- Any sudden move of the wall during the refit is lost, since it can't be told from the shift.
- Tilts from then on are in the new mounting's terms, and can't be compared with earlier ones.
- If a corrected sensor's thermometer was down too, the new zero takes in the wall temperature's error, which then passes for a change in the rate. So hold its readings back for three lags once the temperatures return. Of 24 leaning walls with a sway of 0.1 and about three days without temperatures, nine stopped being `drifting`, for up to 284 days. Holding back for one lag left five, for up to 59 days, and three lags left none.
- The sway is kept. If it has changed, the verdicts can be wrong for years, so replace the sensor instead.

## Replacing a sensor
The tracker can't tell when what it has learned no longer holds. `replace(sensor, settings)` has it start that sensor afresh.

- **Remount** if the same sensor goes back on the same wall, and only its zero has changed. The wall keeps its rate and its verdict.
- **Replace** if the sway may have changed, as with another sensor or another place on the wall, if a wrong temperature was believed, or to change the settings. A still wall whose sway went from 0.02 to 0.04 was `drifting` for 11,770 hours of five years when it was only remounted, and for none when it was replaced.

```stet
import heritage/tilt { Settings, Tracker }

fn main() {
  var tracker = Tracker(2)
  tracker.step([4.02, -1.37])

  // The first sensor gives way to a finer one.
  tracker.replace(0, Settings { noise: 0.02, max_repeats: 24 })
  Console.print("{tracker.verdict(0)}")  // silent
  tracker.step([0.31, -1.39])
  Console.print("{tracker.verdict(0)}")  // unsure
}
```

- The call takes no step, and alters no other sensor. As with a remount, split a batch at the change.
- The sensor keeps its number, and any jump that nobody has acknowledged. In all else it's a newly added sensor with those settings: it has no estimate, sway, wall temperature, streak, waiting remount or rejected readings.
- **A replaced sensor is `unsure` for months,** while the rate is learned again, even if its wall was `drifting`. For that still wall, it took five.

## Speed
    stet build bench/main.stet -o tmp/bench && tmp/bench

That works through 21.9 million readings like the demo's in three ways, with no sensor corrected. The plain version takes about a second just to filter them. These are the times on a Xeon:

| Way | AVX-512, four cores | AVX-512, one core | AVX2, four cores |
|-|-|-|-|
| One batch, with every estimate and verdict read at the end | 9 ms | 29 ms | 17 ms |
| A day at a time, with them all read and the state saved after each | 29 ms | 39 ms | 44 ms |
| A row at a time, with them all read after each | 99 ms | 100 ms | 180 ms |
| The first with every sensor corrected (`tmp/bench batch-corrected`) | 33 ms | 111 ms | 75 ms |
| The second (`days-corrected`) | 76 ms | 136 ms | 143 ms |
| The third (`rows-corrected`) | 286 ms | 284 ms | 384 ms |

- `step`, `feed` and `skip` each end by working out every estimate, and its verdict by the default Alarm, so reading one costs next to nothing. If you won't read them after each row, feed several rows in one call.
- A batch of 10,000 readings or more, in several rows of over 128 sensors, is shared among the cores. The answers are the same on any number of them, and `STET_CORES=1` keeps a program to one.
- A reading that's `jump_sigmas` times `noise` or more from its prediction needs a closer look. If most are, filtering takes about 60% longer.
- A tracker takes 113 bytes for each sensor, and saves 72. If the sensors' settings differ, it takes up to 48 more, and saves up to 40 more.
- While a tracker has a corrected sensor, all its sensors are stepped at the corrected speed, and each takes and saves 64 bytes more.
- While it has one with a limit on repeats, its batches stay on one core, and take about twice as long as they otherwise would there (`tmp/bench batch-limited days-limited rows-limited`). Each sensor takes and saves 24 bytes more.
- `replace` is quick, but one that takes away a correction or a limit looks through the sensors for another that has one.

## What's proved, and what's tested
A sensor's *filter* is all that the tracker remembers of it, and its estimate and verdict are worked out from that. A sensor is *marked* from a jump until you acknowledge it. The *plain version*, in tests/plain.stet, runs one filter by itself. The top of proved.stet names the claims behind each heading below, and `stet prove --list-claims` prints them.

These rules are proved for any number of sensors, corrected or not, and any settings. `step` and `feed` stand for their versions with temperatures too.
- **The plain version's results.** A new sensor, and every sensor after `step`, `feed`, `skip`, `acknowledge`, `remount` or `replace`, has the plain version's filter to the last bit. Adding a sensor alters no other.
- **Gaps.** With no reading, the tilt moves by the rate, the rate and the sway stay, and neither of an uncorrected sensor's variances shrinks. The junk in a gap has no effect on the filter.
- **Temperatures.** A usable one moves the wall temperature as described above, and nothing else in a step does. One that's missing, NaN or outside -60 to 80 °C has no effect. An uncorrected sensor's filter is the same with any temperatures as with none.
- **Readings.** One that's within range, isn't a repeat beyond its limit, has any temperature that it needs and isn't far is used, as the plain version uses it, and ends the sensor's silence and any run of far readings. A reading acts as a gap, and is counted as rejected, if it's NaN, is out of range, is a repeat beyond its limit, lacks a temperature that it needs, or is the first or second far one in a run. Unlike a gap, one within range still counts for the streak.
- **Repeats.** A sensor has the limit in its settings. Each reading within range adds to its streak or starts another, and nothing else in a step does either. After a batch in which all of a sensor's readings are the same, with more repeats among them than its limit, its wall isn't steady.
- **Jumps.** The third far reading in a run restarts the tilt as described above, and marks the sensor. Nothing else marks it, and no reading, remount or replacement clears the mark. `acknowledge` clears it, and changes no estimate, no run and no other sensor.
- **Remounts.** `remount` starts a wait if the sensor has an estimate, and changes nothing else, in that sensor or any other. Short of a replacement, only the next reading that's within range, isn't a repeat beyond its limit and has any temperature that it needs ends the wait. That reading restarts the tilt as a jump would, and leaves the rate, the sway and their variances as a gap would. The verdict is then whatever the rate's band gives, unless the sensor was already marked.
- **Replacements.** `replace` takes no step, and changes no other sensor's filter or estimate. The sensor then has no estimate, and is `silent`, or `jumped` if it was. Given the same readings and temperatures, it has the same filter as a sensor that's added at that time, apart from the mark.
- **Neighbors.** A sensor's filter doesn't depend on the other sensors' number, settings, readings or temperatures.
- **Batches.** The filters are the same however the rows are split among `feed`, `step` and `skip`. `step` and `feed` refuse exactly the input that has the wrong shape or states the wrong width, and then change nothing. Otherwise the count of steps goes up by one for each row.
- **Estimates.** Estimates and verdicts are up to date after every call. A sensor has an estimate just when the plain version does, with the same tilt, silence, sway and wall temperature. For the rate, and the sigmas of the tilt and the rate, see below.
- **Verdicts.** With any Alarm, the default one included, `verdict` follows the table of verdicts, for the band that `estimate` returns. No wall is steady while it's marked, or while its latest present reading was rejected, or after a `skip` that's longer than `max_silence`.
- **Saving.** Restoring a save gives the same filters, interval and count of steps. It's refused only if a filter held a NaN, or a number beyond 1e40. Bytes are refused as `damaged` just when their checksum is wrong or missing.
- **No variance is ever negative.**
- **No panics.** While memory lasts, no call of a tracker panics, whatever readings, temperatures, widths or saved bytes it's given. The only exceptions are the caller's mistakes that are listed at the end.

The proofs stop here:
- They show that the rules are followed, and not that a wall's true tilt or rate is inside its band. A wrong reading or temperature that passes the rules is believed, and can make a leaning wall `steady` or a still one `drifting`.
- The rate, and the sigmas of the tilt and the rate, are read from the filter with a quick square root and division. It's only tested that those give the same bits as the ordinary ones. So what the rules above mean for these three numbers, and for the verdicts that come from them, rests on those tests.
- A band is proved to contain its own estimate, if that's finite and its sigma is at least 0. That it reaches the number of sigmas that you ask for is only tested, and an Alarm of your own relies on that.
- The proofs are about the source, and take it as given that work shared among cores has a plain loop's result.

These are only tested:
- Every number stays finite, and small enough to be restored, with extreme settings, readings, temperatures, remounts and outages. The numbers of a hand-made save that `restore` takes stay finite too. Outages of up to 10,000 steps are stepped through, and longer ones, up to 2^56, are worked out by a formula.
- One or two junk readings leave a settled, uncorrected wall's tilt and rate within the bands that gaps would have given.
- The plain version is a correct Kalman filter. While no reading is far, it agrees with the textbook's, and the bands match the real errors of simulated walls. With a sway, it agrees with the textbook's filter of three states, through far readings, jumps and remounts too, and all three bands match.
- A sensor that has no limit on repeats, and is never remounted or replaced, has the bits that it had before there were any of those, and if it's uncorrected, before there was sway. The tests are two small trackers' saved bytes.
- The real vector instructions, with AVX-512 and without, agree with the plain version. test/full_size.sh compares them after every row of the demo's data, and on trackers that start with 0 to 515 sensors, with mixed and extreme settings, odd readings and temperatures, repeats, jumps, acknowledgments, remounts, added and replaced sensors, skips and restores.
- Holding readings back for three lags keeps a settled wall that leans by 0.2 a year `drifting` through a refit of up to a month with no temperatures. Those walls have no noise, and sway by up to 0.1.
- The figures in the limits on noise, lags, moves, jumps and junk after an outage are those of tests/limits.tests.
- An importer can prove and release. test/importers.sh does both for each example above, and for a program whose claims rely on the package's. It also releases a library that wraps a tracker, for Python and JavaScript, and checks that the first example prints what's shown.
- A save keeps its layout, saves in all the older formats can be restored, and bytes with a flipped bit or a missing end are refused.

Some of a caller's mistakes panic. It's checked at run time that a sensor exists, that settings, an Alarm's limits and a band's sigmas are within their ranges, that the interval is above 0, that a count of sensors or of steps to skip isn't negative, and that the count of steps stays within 2^56. For a setting from outside, `Amount.of(x)` and `PositiveAmount.of(x)` return none if it's out of range.
