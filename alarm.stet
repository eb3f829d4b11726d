// Decides which walls to worry about.
import ./estimate { Estimate, default_sigmas }
import ./model { Amount, PositiveAmount }

pub data Alarm {
  // The fastest drift in either direction that's no worry, in the readings' unit per year.
  max_rate: Amount = 0.1,
  // How far the rate's band reaches on each side, in standard deviations.
  sigmas: PositiveAmount = default_sigmas,
  // How long a sensor can go without a reading and still vouch for its wall.
  max_silence: Duration = 168h,
}

pub type Verdict =
  // The rate's whole band is within the limit, and the sensor's latest reading was used.
  | steady
  // The band is partly within the limit, and partly beyond it, or the latest reading was rejected.
  | unsure
  // The whole band is beyond the limit.
  | drifting
  // The sensor has had no reading for too long, or never had one.
  | silent
  // The wall has moved suddenly, and the caller hasn't acknowledged it. This has to stay last,
  // since readout.stet's Code only has room for those before it.
  | jumped

// Judges an estimate alone, which doesn't show jumps or rejected readings. For the verdict on a
// wall, call `Tracker.verdict`.
pub fn Alarm.verdict(self, estimate: Estimate?) -> Verdict {
  // Any rate that's in the band of a steady wall is safe, and its sensor was heard from lately.
  claim if result is :steady {
    estimate is some(e) and e.silence <= @max_silence and every rate: F64 {
      if e.rate.low(@sigmas) <= rate <= e.rate.high(@sigmas) { rate.abs() <= @max_rate }
    }
  }

  // No rate that's in the band of a drifting wall is safe.
  claim if result is :drifting {
    estimate is some(e) and every rate: F64 {
      if e.rate.low(@sigmas) <= rate <= e.rate.high(@sigmas) { rate.abs() > @max_rate }
    }
  }

  // A band that's all beyond the limit is always flagged, even if its sensor has since died.
  claim if estimate is some(e)
      and (e.rate.low(@sigmas) > @max_rate or e.rate.high(@sigmas) < -@max_rate) {
    result is :drifting
  }

  // A sensor is silent just when it's been quiet for too long, and its wall isn't flagged.
  claim (result is :silent) == match estimate {
    some(e) => e.silence > @max_silence and result is not :drifting
    none => true
  }

  // A wall that was heard from lately, and whose whole band is safe, is always called steady.
  claim if estimate is some(e)
      and e.silence <= @max_silence
      and -@max_rate <= e.rate.low(@sigmas) <= e.rate.high(@sigmas) <= @max_rate {
    result is :steady
  }

  // A band with a NaN in it has no rates for the claims above to speak of, and vouches for nothing.
  claim if estimate is some(e) and (e.rate.value.is_nan() or e.rate.sigma.is_nan()) {
    result is :unsure | :silent
  }

  claim result is not :jumped

  found = estimate else return :silent
  (low, high) = (found.rate.low(@sigmas), found.rate.high(@sigmas))
  if low > @max_rate or high < -@max_rate { return :drifting }
  if found.silence > @max_silence { return :silent }
  if -@max_rate <= low and high <= @max_rate { :steady } else { :unsure }
}
