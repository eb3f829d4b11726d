// What's known of a sensor and its readings, that its estimate doesn't show.
import ./alarm { Verdict }

// This many far readings in a run are rejected, and the next is a jump.
pub const max_far_run = 2

pub type FarRun = Int where 0 <= it <= max_far_run

pub data Status {
  // The latest reading that was present wasn't used.
  is_latest_rejected: Bool = false,
  // There's been a jump that the caller hasn't acknowledged.
  has_jumped: Bool = false,
  // How many far readings there have been since one was last used.
  far_run: FarRun = 0,
  // The sensor was remounted, and hasn't yet given its new zero.
  awaits_zero: Bool = false,
}

// Takes the verdict on a sensor's estimate, and returns the one on its wall.
pub inline fn Status.overrule(self, verdict: Verdict) -> Verdict {
  if @has_jumped { return :jumped }
  if @is_latest_rejected and verdict is :steady { :unsure } else { verdict }
}

// A Status as one number, which is how vectors and saves hold it.
pub type StatusWord = Int where 0 <= it < status_count

pub const rejected_bit = 1
pub const jumped_bit = 2
pub const far_unit = 4
pub const awaiting_unit = (max_far_run + 1) * far_unit
pub const status_count = 2 * awaiting_unit

pub inline fn Status.of(word: StatusWord) -> Status {
  Status {
    is_latest_rejected: word & rejected_bit != 0,
    has_jumped: word & jumped_bit != 0,
    far_run: word % awaiting_unit / far_unit,
    awaits_zero: word >= awaiting_unit,
  }
}

pub fn Status.word(self) -> StatusWord {
  claim Status.of(result) == self

  Int(@is_latest_rejected) * rejected_bit
    + Int(@has_jumped) * jumped_bit
    + @far_run * far_unit
    + Int(@awaits_zero) * awaiting_unit
}
