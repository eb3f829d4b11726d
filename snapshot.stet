// A tracker's state as bytes. It lists whole filters, so it doesn't depend on the number of lanes.
import bytes { Bytes }
import crc
import ./model { Filter, Interval }

pub data Snapshot { interval: Interval, steps: Size, filters: List<Filter> }
Snapshot is Bytes

pub type RestoreError = damaged | not_a_tracker

RestoreError is Shown {
  fn text(self) -> Text {
    match self {
      :damaged => "the saved state doesn't match its checksum"
      :not_a_tracker => "the saved state isn't a tracker that this version can read"
    }
  }
}

// A checksum goes at the end, since a flipped bit in a float would otherwise still read as a
// number, and bend that sensor's estimates for years.
pub fn encode(snapshot: Snapshot) -> List<u8> {
  var out = bytes.encode(snapshot)
  out.put_le32(crc.crc32(0, out))
  out
}

pub fn decode(saved: [u8]) -> Snapshot fails RestoreError {
  checksum = saved.le32(saved.size - 4) else fail :damaged
  body = saved[..saved.size - 4]
  if crc.crc32(0, body) != checksum { fail :damaged }

  snapshot = bytes.try_decode<Snapshot>(body) else fail :not_a_tracker
  if not snapshot.filters.all(f => is_plausible(f, snapshot.steps)) { fail :not_a_tracker }
  snapshot
}

fn is_plausible(f: Filter, steps: Size) -> Bool {
  spreads = [f.tilt_variance, f.covariance, f.rate_variance, f.determinant]
  wanders = [f.tilt_wander_variance, f.rate_wander_variance]
  [f.tilt, f.rate].all(x => x.is_finite())
    and spreads.all(x => 0.0 <= x < F64.infinity())
    and wanders.all(x => 0.0 <= x < F64.infinity())
    and [f.range, f.noise_variance].all(x => 0.0 < x < F64.infinity())
    and [f.last_heard, f.rejected].all(n => 0 <= n <= steps)
}
