# Notes

## Rules that must always hold
They hold for every sensor, whether or not it's corrected or has a limit on repeats. Its *results* are its estimates, sway, wall temperature, verdicts, rejections, jumps and new zeros.

1. When a reading is missing, its sensor's prediction is carried forward. The junk in a gap, or in an unusable temperature, has no effect.
2. One sensor's readings, temperatures or replacement never alter another's results.
3. The results are exactly those of a plain version that runs each filter by itself.
4. The results are the same however the rows are split into batches, and whether or not the tracker was saved and restored on the way. Every older save still opens.
5. No batch is taken if its stated width isn't the number of sensors, and a batch that's refused changes nothing.
6. No reading, temperature or outage can turn an estimate into a NaN or an infinity, or a variance negative.
7. A wall is only called steady, or drifting, if its whole band says so. It's never called steady while its sensor is silent, while its latest present reading was rejected, or while it has a jump that nobody has acknowledged.
8. Only `acknowledge` clears the mark of a jump. A remount and a replacement don't.
9. A rejected reading, such as one out of range or a repeat beyond its limit, leaves that step's tilt, rate, sway and bands exactly as a gap would. Whatever a new zero reads, it does the same for the rate, the sway and their bands.
10. An uncorrected sensor ignores temperatures. A corrected one never uses a reading without a usable temperature that's at most its lag old.
11. A replaced sensor's estimates are exactly a new one's, whatever its past.
12. A program that imports the package can be proved and released. An importer has to prove every `proved require` that it reaches, so only the module `proved` has any.

## Other rules
- A year is 365.25 days.
- A reading exactly at the edge of its sensor's range is used.
- A sensor's settings are fixed until it's replaced, and the tracker's interval for good. Both are saved with the state. An Alarm isn't saved.
- A tracker is saved in the third format, or in the fourth if it has a corrected sensor. If any sensor has a limit on repeats, those become the fifth and the sixth. Earlier versions refuse a format that they don't know as `not_a_tracker`.
- A waiting remount is saved in any of those formats, and versions without remounts refuse that save as `not_a_tracker`. With none waiting, they can read the third and the fourth.
- A new zero is a used reading, so it ends the sensor's silence.
- Saves in the first three formats are restored with their sensors uncorrected. Those in the first two also get the default `jump_sigmas`, no run, no mark and no latest reading rejected.
- Repeats are found in the readings as they're given, before any correction for sway, and 0.0 equals -0.0.
- A sensor is corrected however little its `sway_spread` is above 0, even if the square of that rounds to 0.
- A temperature's age is a whole number of intervals. So if the lag is less than the interval, a reading needs a temperature in its own step.
- A corrected sensor's tilt band can narrow in a gap, since the tilt's error and the rate's can offset each other through the sway.
- An empty list of temperatures is the wrong number, unless there are no readings either. That's checked even if no sensor is corrected, and after the readings' own shape.
- Any wrong width, even a negative one, is refused as the wrong shape, ahead of the batch's other faults.
- Settings other than `lag` and `max_repeats` go up to 1e12, and `noise`, `range`, `jump_sigmas` and `sigmas` are at least 1e-12, so that the variances can't overflow or vanish.
- `restore` refuses, as `not_a_tracker`, a save whose numbers are far beyond any that a tracker can reach, even if its checksum is good. A hand-made save that's within those limits is believed.
- A tracker with no sensors takes an empty batch as no steps, and an empty row as one.
