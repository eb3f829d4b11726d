# Notes

## Open questions
- Should callers still be able to call `Alarm.verdict(estimate)`? An estimate doesn't show a jump or a rejected reading, since one after a rejection has to equal one after a gap. So that call can say `steady` where `Tracker.verdict` doesn't. It's kept for those who use it, and rule 7 is about `Tracker.verdict`.

## Rules that must always hold
1. When a reading is missing, its sensor's prediction is carried forward, and the junk in the gap has no effect.
2. One sensor's readings never alter another's estimates.
3. The estimates are exactly those of a plain version that runs each filter by itself.
4. The estimates are the same however the readings are split into batches, and whether or not the tracker was saved and restored on the way. A batch that's refused changes nothing.
5. No reading and no outage can turn an estimate into a NaN or an infinity, or a variance negative.
6. A wall is only called steady, or drifting, if its whole band says so, and a sensor that has gone silent is never called steady.
7. A wall is never called steady while it has a jump that nobody has acknowledged, or while its latest present reading was rejected.
8. A rejected reading leaves that step's tilt, rate and bands exactly as a gap would.
9. Rejections and jumps are exactly the plain version's, whatever the other sensors read, however the rows are batched, and across a save and restore at any point.

## Other rules
- A year is 365.25 days.
- A reading exactly at the edge of its sensor's range is used.
- A sensor that never has a far reading has the same estimates, to the last bit, as in versions without `jump_sigmas`.
- A sensor's settings and the tracker's interval are fixed once they're given, and are saved with the state. An Alarm isn't saved.
- State is saved in a third format, which earlier versions refuse as `not_a_tracker`. Both older formats can still be restored, with the default `jump_sigmas`, no run, no mark and no latest reading rejected.
- Settings go up to 1e12, and `noise`, `range`, `jump_sigmas` and `sigmas` are at least 1e-12, so that the variances can't overflow or vanish.
- `restore` refuses, as `not_a_tracker`, a save whose numbers are far beyond any that a tracker can reach, even if its checksum is good. A hand-made save that's within those limits is believed.
- A tracker with no sensors takes an empty batch as no steps, and an empty row as one.
