// What a sensor's readings have shown, that its estimate doesn't.
import ./alarm { Verdict }

pub data Status {
  // The latest reading that was present wasn't used.
  is_latest_rejected: Bool = false,
}

// Takes the verdict on a sensor's estimate, and returns the one on its wall.
pub inline fn Status.overrule(self, verdict: Verdict) -> Verdict {
  if @is_latest_rejected and verdict is :steady { :unsure } else { verdict }
}

// A Status as one number, which is how vectors and saves hold it.
pub type StatusWord = Int where 0 <= it < 2

pub const rejected_bit = 1

pub inline fn Status.of(word: StatusWord) -> Status {
  Status { is_latest_rejected: word & rejected_bit != 0 }
}

pub fn Status.word(self) -> StatusWord {
  claim Status.of(result) == self

  Int(@is_latest_rejected) * rejected_bit
}
