// The terms of the claims about the noise band.

import math { pi }
import ../crossings { HalfCycle }
import ../tally { Sample, Tally }

// The error is beyond the band by more than numbers of this size can round, or by its whole width.
spec fn is_beyond(error: F64, noise_band: F64, size: F64) -> Bool {
  error > noise_band and error - noise_band > min(noise_band, 2.220446049250313e-16 * size)
}

pub spec fn reads_outside(sample: Sample, noise_band: F64) -> Bool {
  size = sample.target.abs() + sample.measurement.abs() + noise_band
  is_beyond((sample.target - sample.measurement).abs(), noise_band, size)
}

pub spec fn averages_outside(tally: Tally, noise_band: F64) -> Bool {
  readings = 2.0 * (tally.mean_target().abs() + tally.target_swing())
  is_beyond(tally.mean_error(), noise_band, readings + (tally.intervals + 4.0) * noise_band)
}

// Ten half cycles were each outside the band on average, or else both for an unbroken quarter of
// their time and by more area than a sine that fills it.
pub spec fn swings_outside(halves: [HalfCycle], noise_band: F64) -> Bool {
  halves.size == 10 and every half in halves {
    averages_outside(half.tally, noise_band)
      or (half.longest_stay > 0.25 * half.tally.seconds
        and half.tally.mean_error() > noise_band * 2.0 / pi)
  }
}
