# Reviews

## 2027-01-07, at 6927d3b
One bug was found, in releasing a program that uses the package. No estimate or verdict broke the rules.

### Bug: a program that imports the package can't be released
**Input.** Run `stet new app tool`, and remove its sample test, script and src/rules.stet. Put README.md's first example in src/main.stet. Then run `stet add PATH/TO/THIS/FOLDER heritage/tilt`, `stet check --fix` and `stet release`, with stet 20270105-b000e3838.

**The right answer** is a program in out/. SPEC.md asks for a package that other programs import, and a release is how they ship. The same steps work with the package at edbfcc2, just before remounts.

**What happened.** After about a minute it exits with 1, and builds nothing:

    release: FAILED: 3 claims aren't proved (deps/heritage.tilt/bank.stet:95, deps/heritage.tilt/corrected.stet:346, deps/heritage.tilt/tilt.stet:50).

A program that only calls `Tracker(1)`, `step([4.02])` and `verdict(0)` fails too, at corrected.stet:346 and tilt.stet:387. Running it again, `--thorough`, `--no-tests` and copying in the package's proofs/found don't help. The importing program's `stet run`, `stet build` and `stet prove deps` all pass, and so does `stet release` in the package's own folder.

### For the owner to decide
Each of these follows the rules as written, but could hurt a user. Readings are hourly and have no noise, and settings are the defaults. A *settled* sensor has had 17,532 hours of readings, which are 0 unless they're given.

1. **One wrong temperature can give false verdicts for years, and README.md's limits don't say so.** Take a sway spread of 0.1, air at 10 + 10 sin(2π × hour / 8766) °C, and a still wall that sways by 0.1 with the default lag. In five years it's never `drifting`. If just the first temperature reads -40, it's `drifting` for 21,552 hours, the last in its fourth year, and nothing is rejected. Its sway ends at 0.0939, with a sigma of 0.00013. If the wall leans by 0.2 a year, it's `steady` for 1,872 hours. Holding back the first day's readings cuts those to 7,108 and 240. A first temperature of 0 flags the still wall for 3,056 hours, and a settled sensor's thermometer that sticks at 0 for 30 days flags it for 18,008. Should wild temperatures be rejected, or the sway be able to recover?
2. **A move within the jump limit misleads for months, where README.md says that the estimate "lags for days".** A settled wall moves by 0.3. The tilt takes 20 days to get half way, and the truth is outside its band for 6,099 hours. The wall is `steady` for the first 22 hours, and later `drifting` for 5,569. A settled wall that leans by 0.2 a year and slips back by 0.4 is `steady` for 658 hours.
3. **A wall that keeps jumping is `steady` once each jump is acknowledged.** A settled wall slips by 1.5 every 730 hours. After a year it has moved by 18, its rate is 0 with a sigma of 0.03, and it has been `steady` for 2,644 hours. Each slip is reported as `jumped`, but README.md's first example acknowledges every jump as soon as it's printed.
4. **A wrong lag can hide a lean,** as well as leaving the false drift that README.md names. With the lag set to 240h, the leaning wall in 1 is `steady` for 1,582 hours, with every temperature right.
5. **One junk reading after an outage can spoil a young sensor's rate.** It reads 0 for a week, nothing for 90 days, 2.0 once and then 0. Its rate becomes 6.3 a year. The jump that follows mends only the tilt, so once that's acknowledged it's `drifting` for 986 more hours.
6. **A remount can swallow a real move, and keeps an earlier jump.** A settled wall moves by 5, and is remounted after two readings. It's `steady` from the next, and never `jumped`, as the ticket's case 5 asks. Remounted after four, it stays `jumped`, though the ticket promises a clean slate. That's the open question in NOTES.md, and keeping the mark is the safer choice.

### What else was tried
- An independent filter in 90-digit decimals was compared with optimized builds, with AVX-512 and without, over 400 random runs of rows, batches, skips, junk, jumps, remounts, added sensors and restores. Of 332,528 estimates, with their verdicts and counts, only those of 21 sensors differed by over a thousandth of a sigma. All 21 had `jump_sigmas` at 1e12, which lets in junk that's a vast number of sigmas out. That looks like rounding, since those that were looked at had the right sigmas, verdicts and counts.
- Five earlier commits were built, which between them write the first three formats. Their saves open, and go on to the same bits.
- Saves that were cut short or doubled are refused. 120,000 that were altered and given a good checksum caused no panic, and no estimate that isn't finite.
- A million sensors with different settings were added, stepped, remounted, saved and restored in 0.6 s. Skipping a month of seconds for 500 sensors takes 2 s, or 7 s if they're corrected. Subnormal junk in every gap makes a batch about six times slower.
- README.md's three examples and the demo run, and print what they should.
