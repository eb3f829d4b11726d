# Reviews

## 2027-01-07, at 6927d3b
One bug was found, in releasing a program that uses the package. No estimate or verdict broke the rules.

### Bug: a program that imports the package can't be released
**Input.** Run `stet new app tool`, and remove its sample test, script and src/rules.stet. Put README.md's first example in src/main.stet. Then run `stet add PATH/TO/THIS/FOLDER heritage/tilt`, `stet check --fix` and `stet release`, with stet 20270105-b000e3838.

**The right answer** is a program in out/. SPEC.md asks for a package that other programs import, and a release is how they ship. The same steps work with the package at edbfcc2, just before remounts.

**What happened.** After about a minute it exits with 1, and builds nothing:

    release: FAILED: 3 claims aren't proved (deps/heritage.tilt/bank.stet:95, deps/heritage.tilt/corrected.stet:346, deps/heritage.tilt/tilt.stet:50).

A program that only calls `Tracker(1)`, `step([4.02])` and `verdict(0)` fails too, at corrected.stet:346 and tilt.stet:387. Running it again, `--thorough`, `--no-tests` and copying in the package's proofs/found don't help. The importing program's `stet run`, `stet build` and `stet prove deps` all pass, and so does `stet release` in the package's own folder.

### For the owner to decide
Each of these follows the rules as written, but could hurt a user. Readings are hourly and have no noise, and settings are the defaults. A *settled* sensor has had 17,532 hours of readings, which are 0 unless they're given.

1. **One wrong temperature can give false verdicts for years, and README.md's limits don't say so.** Take a sway spread of 0.1, air at 10 + 10 sin(2π × hour / 8766) °C, and a still wall that sways by 0.1 with the default lag. In five years it's never `drifting`. If just the first temperature reads -40, it's `drifting` for 21,552 hours, the last in its fourth year, and nothing is rejected. Its sway ends at 0.0939, with a sigma of 0.00013. If the wall leans by 0.2 a year, it's `steady` for 1,872 hours. Holding back the first day's readings cuts those to 7,108 and 240. A first temperature of 0 flags the still wall for 3,056 hours, and a settled sensor's thermometer that sticks at 0 for 30 days flags it for 18,008. Should wild temperatures be rejected, or the sway be able to recover?
2. **A move within the jump limit misleads for months, where README.md says that the estimate "lags for days".** A settled wall moves by 0.3. The tilt takes 20 days to get half way, and the truth is outside its band for 6,099 hours. The wall is `steady` for the first 22 hours, and later `drifting` for 5,569. A settled wall that leans by 0.2 a year and slips back by 0.4 is `steady` for 658 hours.
3. **A wall that keeps jumping is `steady` once each jump is acknowledged.** A settled wall slips by 1.5 every 730 hours. After a year it has moved by 18, its rate is 0 with a sigma of 0.03, and it has been `steady` for 2,644 hours. Each slip is reported as `jumped`, but README.md's first example acknowledges every jump as soon as it's printed.
4. **A wrong lag can hide a lean,** as well as leaving the false drift that README.md names. With the lag set to 240h, the leaning wall in 1 is `steady` for 1,582 hours, with every temperature right.
5. **One junk reading after an outage can spoil a young sensor's rate.** It reads 0 for a week, nothing for 90 days, 2.0 once and then 0. Its rate becomes 6.3 a year. The jump that follows mends only the tilt, so once that's acknowledged it's `drifting` for 986 more hours.
6. **A remount can swallow a real move, and keeps an earlier jump.** A settled wall moves by 5, and is remounted after two readings. It's `steady` from the next, and never `jumped`, as the ticket's case 5 asks. Remounted after four, it stays `jumped`, though the ticket promises a clean slate. That's the open question in NOTES.md, and keeping the mark is the safer choice.

### What else was tried
- An independent filter in 90-digit decimals was compared with optimized builds, with AVX-512 and without, over 400 random runs of rows, batches, skips, junk, jumps, remounts, added sensors and restores. Of 332,528 estimates, with their verdicts and counts, only those of 21 sensors differed by over a thousandth of a sigma. All 21 had `jump_sigmas` at 1e12, which lets in junk that's a vast number of sigmas out. That looks like rounding, since those that were looked at had the right sigmas, verdicts and counts.
- Five earlier commits were built, which between them write the first three formats. Their saves open, and go on to the same bits.
- Saves that were cut short or doubled are refused. 120,000 that were altered and given a good checksum caused no panic, and no estimate that isn't finite.
- A million sensors with different settings were added, stepped, remounted, saved and restored in 0.6 s. Skipping a month of seconds for 500 sensors takes 2 s, or 7 s if they're corrected. Subnormal junk in every gap makes a batch about six times slower.
- README.md's three examples and the demo run, and print what they should.

## 2027-01-07, again, at 02b53ff
No new bug was found. The code is the same as in the review above, so this one looked elsewhere: at threads, other languages, and sensors and walls that change.

### The bug above is still open, and stops more than a program's release
- In the same project, with README.md's first example, plain `stet prove` exits with 3, and names the same three claims. It should pass, as it does with the package at edbfcc2. So an importer's own checks fail before they try to ship.
- A small library that wraps a Tracker in `export fn`s can't be released either. `stet release --lib python` and `--lib js` fail at corrected.stet:346, tilt.stet:50 and tilt.stet:387, though `stet build --lib` works.
- `stet publish` passes in the package's folder, so it doesn't catch this. It does warn that importers will have to prove the claims that they rely on, and names bank.stet:490, corrected.stet:289 and readout.stet:270.

### For the owner to decide
These follow the rules as written too. As above, readings are hourly, settings are the defaults, and a *settled* sensor has had 17,532 hours. There's no noise except in 12. The sensors in 7 and 8 have a sway spread of 0.1, and air at 10 + 10 sin(2π × hour / 8766) °C, which their walls follow with the default lag.

7. **A sway that changes gives false verdicts for years, and a remount doesn't help.** A settled still wall sways by 0.02. Its sensor is remounted, and then sways by 0.04, as a replacement with its own response to heat might. It's `drifting` for 11,801 hours of the next five years, and its sway ends at 0.0347, with a sigma of 0.00012. If the wall leans by 0.2 a year, it's `steady` for 1,924 hours. With the sway unchanged, the still wall is `steady` throughout. README.md's limits don't say that the sway has to stay the same. Should a caller be able to have it learned again?
8. **A refit that takes the thermometer down too can silence a real alarm for nine months.** Add 8 sin(2π × hour / 24) °C to the air. A settled wall sways by 0.1 and leans by 0.2 a year. It has no readings or temperatures for 77 hours, is remounted, and goes back with no shift at all. It's `unsure` for 6,771 hours of the next year, where with no `remount` it's `drifting` for them all. A still wall is `unsure` for just as long. Holding readings back for one lag, as README.md advises, leaves 1,346 hours, and three lags leave none. README.md gives that risk only for a young sensor, and not under remounts.
9. **A wall that starts to lean fast can have its rate understated 40 times over, with a narrow band.** A settled still wall starts to lean smoothly by 100 a year, and each jump is acknowledged. After a year it has had 49, and its rate is 2.53, with a sigma of 0.035. At 365 a year, its rate is 0.67, and it's `unsure` for 3,386 hours. Jumps begin somewhere from 15 to 20 a year. It's flagged within days, but someone who reads the rate to judge the danger is misled. README.md gives this limit for a wall that "keeps jumping", and this one never does.
10. **A stuck sensor vouches for its wall.** A settled wall leans by 0.2 a year, and its sensor then repeats its last reading for good. The verdict is `unsure` after 943 hours, and `steady` after 7,343. Nothing is rejected, and it's never `silent`. README.md doesn't mention it.
11. **A batch that was laid out before `add_sensor` can be taken, with its sensors mixed up.** Three sensors have read 4.0, 0 and -1.4 for two years, and a fourth is added. The next day's 24 rows of three are taken as 18 rows of four, with no failure, and each sensor is given the others' readings. Should `feed` be told the width of a row?
12. **A `noise` that's set too low flags many still walls.** Of 500 new sensors whose real noise is 0.2, 98 are `drifting` or `jumped` at some time in their first year, and with 0.3, 375 are. With 0.1, none is. README.md says that a band is only as honest as the settings, but a caller has no measure of how well they fit.

### What else was tried
- The package was built into libraries for Python, JavaScript and Wasm, and given 120 random runs of rows, batches, skips, junk, remounts and added sensors, with odd settings and intervals from 1us to a year. After each of the 1,680 calls, all three had the same saves, estimates and verdicts, to the last bit. So did the Python one with `STET_CORES` at 1, 2, 3, 4 and 64.
- Batches that are shared among the cores give the same saves inside a caller's own parallel loop or tasks, from eight Python threads at once, and after a fork. Changing a copy of a tracker leaves the original alone.
- The demo was run with 40 other seeds. Each ended with six walls `drifting`, and only one still wall in the 20,000 was ever flagged. Without optimizing, by `stet run`, the demo takes under 4 s.
- A still wall with no noise is `steady` after two years at intervals from a minute to a day, and `unsure` at a week. A daily swing of two or three times `noise` flagged one of 200 new sensors in 2,000 hours, and five times flagged 39.
- A thermometer that's dead or reads in kelvins leaves its sensor `silent`. Saves that are empty or all zeros are refused.
- Readings or temperatures that stay at exactly 0 for years made a batch two or three times as slow, or about eight times with a `rate_wander` of 3,000.
- Builds for ARM, macOS and Windows weren't tried, since this toolchain lacks their runtimes.
