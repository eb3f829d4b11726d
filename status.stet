// What's known of a sensor and its readings, that its estimate doesn't show.
import ./alarm { Verdict }
import ./bank/lanes { Flag }

// This many far readings in a run are rejected, and the next is a jump.
const max_far_run = 2

pub type FarRun = Int where 0 <= it <= max_far_run

pub data Status {
  // The latest reading that was present wasn't used.
  is_latest_rejected: Bool = false,
  // There's been a jump that the caller hasn't acknowledged.
  has_jumped: Bool = false,
  // How many far readings there have been since one was last used.
  far_run: FarRun = 0,
  // The sensor was remounted, and hasn't yet given its new zero.
  awaits_zero: Bool = false,
}

// Takes the verdict on a sensor's estimate, and returns the one on its wall.
pub inline fn Status.overrule(self, verdict: Verdict) -> Verdict {
  if @has_jumped { return :jumped }
  if @is_latest_rejected and verdict is :steady { :unsure } else { verdict }
}

// A Status as one number, which is how vectors and saves hold it. Only this file knows its layout,
// which can't change without a new format for saves.
pub type StatusWord = Int where 0 <= it < status_count

const rejected_bit = 1
const jumped_bit = 2
const far_unit = 4
const awaiting_unit = (max_far_run + 1) * far_unit
pub const status_count = 2 * awaiting_unit

pub inline fn Status.of(word: StatusWord) -> Status {
  Status {
    is_latest_rejected: word & rejected_bit != 0,
    has_jumped: word & jumped_bit != 0,
    far_run: word % awaiting_unit / far_unit,
    awaits_zero: word >= awaiting_unit,
  }
}

pub fn Status.word(self) -> StatusWord {
  claim Status.of(result) == self

  Int(@is_latest_rejected) * rejected_bit
    + Int(@has_jumped) * jumped_bit
    + @far_run * far_unit
    + Int(@awaits_zero) * awaiting_unit
}

// The rest work on a word without taking it apart, since vectors can't hold records.

pub inline fn awaits_zero(word: StatusWord) -> Bool {
  claim result == Status.of(word).awaits_zero

  word >= awaiting_unit
}

// Whether an unusual reading, which is a new zero or a far one, would restart the tilt.
// One comparison does for both, since a waiting remount is worth more than any run.
pub inline fn is_ready_to_restart(word: StatusWord) -> Bool {
  claim result == (Status.of(word).awaits_zero or Status.of(word).far_run == max_far_run)

  word >= max_far_run * far_unit
}

// Returns the word after a step. `present` is 1 if the step had a reading, and 0 if not. An unusual
// reading is only used if the word is ready to restart.
pub inline fn word_after(
  word: StatusWord,
  present: Flag,
  is_used: Bool,
  is_unusual: Bool,
) -> StatusWord {
  is_jump = is_unusual & is_ready_to_restart(word) & (not awaits_zero(word))
  if_unused = (word | (present * rejected_bit)) + (if is_unusual { far_unit } else { 0 })
  if is_jump { jumped_bit } else if is_used { word & jumped_bit } else { if_unused }
}
