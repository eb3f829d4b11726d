// The rules that compare calls, proved of the real Tracker. Nothing runs this.
//
// These are the claims behind each heading in README.md's list of what's proved. A name that starts
// with `Tracker.` stands for the claims on that call in tilt.stet, and the others are in proved/.
//
// The plain version's results
//   Tracker.new, and each call that changes a tracker
// Gaps (gaps.stet)
//   a_gap_carries_the_prediction, junk_has_no_effect
// Temperatures (temperatures.stet, gaps.stet)
//   a_wall_follows_its_thermometer, a_step_needs_no_temperatures, a_batch_needs_no_temperatures,
//   junk_has_no_effect
// Readings (readings.stet)
//   a_near_reading_is_used, an_unreal_reading_is_a_counted_gap,
//   a_far_reading_is_a_counted_gap_or_a_jump
// Repeats (repeats.stet)
//   a_streak_counts_equal_readings, no_wall_is_steady_while_its_sensor_is_stuck, and `Filter.new`
//   in model.stet
// Jumps (readings.stet)
//   a_far_reading_is_a_counted_gap_or_a_jump, a_jump_is_reported_whatever_follows,
//   Tracker.acknowledge
// Remounts (refits.stet)
//   a_remount_only_starts_a_wait, a_new_zero_restarts_only_the_tilt, Tracker.remount
// Replacements (refits.stet)
//   a_replaced_sensor_has_no_past, Tracker.replace
// Neighbors (batches.stet)
//   other_sensors_have_no_effect
// Batches (batches.stet)
//   a_batch_can_be_split, a_step_is_a_batch_of_one_row, a_skip_is_a_batch_of_gaps, Tracker.step,
//   Tracker.feed
// Estimates
//   Tracker.estimate, Tracker.sway, Tracker.wall_temperature, and the claims on the type Tracker
// Verdicts (verdicts.stet)
//   no_wall_is_steady_after_a_rejected_reading, no_wall_is_steady_after_a_long_outage,
//   Tracker.verdict, and `Alarm.verdict` in alarm.stet
// Saving (safety.stet)
//   a_restored_tracker_is_the_same, Tracker.restore
// No variance is ever negative
//   The type Tracker's claim that each filter `is_sound`, and `whole_variances` in tests/plain.stet
// No panics (safety.stet)
//   no_readings_cause_a_panic, no_temperatures_cause_a_panic, and `never panics` on the other calls
//
// Each rule's conditions and result are stated without the plain version, so a slip in that can't
// hide a breach of one. They use only the terms in proved/terms.stet. A rule's `proof` and `prove`
// steps do use the plain version, as do their lemmas in proofs/proved.stet.
//
// Most rules use the calls that take temperatures, and proved/temperatures.stet shows that the
// others are the same calls with every temperature missing.
import ./model { Filter, Sway }
import ./status { Status }
import ./tests/plain
import ./tilt { Alarm, Settings, Tracker }

part proved/gaps, proved/temperatures, proved/readings, proved/repeats, proved/refits
part proved/batches, proved/verdicts, proved/safety
part proved/terms, proofs/proved
