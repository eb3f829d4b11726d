# Notes

## Rules that must always hold
1. When a reading is missing, its sensor's prediction is carried forward, and the junk in the gap has no effect.
2. One sensor's readings never alter another's estimates.
3. The estimates are exactly those of a plain version that runs each filter by itself.
4. The estimates are the same however the readings are split into batches, and whether or not the tracker was saved and restored on the way. A batch that's refused changes nothing.
5. No reading and no outage can turn an estimate into a NaN or an infinity, or a variance negative.
6. A wall is only called steady, or drifting, if its whole band says so, and a sensor that has gone silent is never called steady.
7. A wall is never called steady while it has a jump that nobody has acknowledged, or while its latest present reading was rejected.
8. A rejected reading leaves that step's tilt, rate and bands exactly as a gap would.
9. Rejections, jumps and new zeros are exactly the plain version's, whatever the other sensors read, however the rows are batched, and across a save and restore at any point.
10. An uncorrected sensor that has no limit on repeats and is never remounted or replaced has the estimates and verdicts, to the last bit, of versions without sway, whatever temperatures it's given.
11. A corrected sensor never uses a reading without a usable temperature that's at most its lag old, and the junk in an unusable temperature has no effect.
12. Rules 1 to 9 also hold for corrected sensors, their temperatures and their sway.
13. Whatever a new zero reads, it leaves the rate, the sway and their bands exactly as a gap would.
14. A sensor that has no limit on repeats and is never remounted or replaced has the estimates and verdicts, to the last bit, of versions without remounts, and every older save still opens.
15. A program that imports the package can be proved and released. An importer has to prove every `proved require` that it reaches, so only proved.stet has any.
16. A repeat beyond its sensor's limit is rejected just as a reading out of range is, so rules 1 to 9 hold for it too.
17. A sensor that has no limit on repeats and is never replaced has the estimates and verdicts, to the last bit, of versions without limits and replacements.
18. A replaced sensor's estimates are exactly a new one's, whatever its past, and no other sensor's change.
19. Only `acknowledge` clears the mark of a jump. A remount and a replacement don't.
20. No batch is taken if its stated width isn't the number of sensors.

## Other rules
- A year is 365.25 days.
- A reading exactly at the edge of its sensor's range is used.
- An uncorrected sensor that never has a far reading, a remount, a replacement or a rejected repeat has the same estimates, to the last bit, as in versions without `jump_sigmas`.
- A sensor's settings are fixed until it's replaced, and the tracker's interval for good. Both are saved with the state. An Alarm isn't saved.
- A tracker is saved in the third format, or in the fourth if it has a corrected sensor. If any sensor has a limit on repeats, those become the fifth and the sixth. Earlier versions refuse a format that they don't know as `not_a_tracker`.
- A waiting remount is saved in any of those formats, and versions without remounts refuse that save as `not_a_tracker`. With none waiting, they can read the third and the fourth.
- A remount changes no verdict until its new zero is in. The new zero is a used reading, so it ends the sensor's silence.
- Saves in the first three formats are restored with their sensors uncorrected. Those in the first two also get the default `jump_sigmas`, no run, no mark and no latest reading rejected.
- Repeats are found in the readings as they're given, before any correction for sway, and 0.0 equals -0.0.
- A sensor is corrected however little its `sway_spread` is above 0, even if the square of that rounds to 0.
- A temperature's age is a whole number of intervals. So if the lag is less than the interval, a reading needs a temperature in its own step.
- A corrected sensor's tilt band can narrow in a gap, since the tilt's error and the rate's can offset each other through the sway.
- An empty list of temperatures is the wrong number, unless there are no readings either. That's checked even if no sensor is corrected, and after the readings' own shape.
- Any wrong width, even a negative one, is refused as the wrong shape, ahead of the batch's other faults.
- Settings other than `lag` and `max_repeats` go up to 1e12, and `noise`, `range`, `jump_sigmas` and `sigmas` are at least 1e-12, so that the variances can't overflow or vanish.
- `restore` refuses, as `not_a_tracker`, a save whose numbers are far beyond any that a tracker can reach, even if its checksum is good. A hand-made save that's within those limits is believed.
- A tracker with no sensors takes an empty batch as no steps, and an empty row as one.
