import ./estimate { Band }

// The limit is 4, and the band reaches 2 on each side of the rate.
fn verdict_for(rate: F64, silence: Duration) -> Verdict {
  tilt = Band { value: 0.0, sigma: 1.0 }
  alarm = Alarm { max_rate: 4.0, sigmas: 2.0, max_silence: 24h }
  alarm.verdict(Estimate { tilt, rate: Band { value: rate, sigma: 1.0 }, silence })
}

test verdict_for {
  0.0, 0s  => :steady
  2.0, 0s  => :steady
  -2.0, 0s => :steady
  2.1, 0s  => :unsure
  -2.1, 0s => :unsure
  6.0, 0s  => :unsure
  -6.0, 0s => :unsure
  6.1, 0s  => :drifting
  -6.1, 0s => :drifting
  0.0, 24h => :steady
  0.0, 25h => :silent
  5.0, 25h => :silent
  6.1, 25h => :drifting
}

expect verdict_for(F64.nan(), 0s) == :unsure
expect Alarm {}.verdict(none) == :silent

// The claims hold whatever the defaults are, and README.md promises these.
expect Alarm {} == Alarm { max_rate: 0.1, sigmas: 4.0, max_silence: 168h }
