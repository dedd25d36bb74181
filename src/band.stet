// Says what's outside a noise band. Floats only come close to the decimals that were typed, so
// 20.1 - 20 is over 0.1. An error is on the band's edge if rounding could explain the difference.

import ./tally { Sample, Tally }

pub fn is_outside(sample: Sample, noise_band: F64) -> Bool {
  exceeds(sample.error().abs(), noise_band, magnitude_of(sample, noise_band))
}

// How far a reading is outside the band. This is exactly 0 on the edge, and negative further in.
pub fn excess(sample: Sample, noise_band: F64) -> F64 {
  distance = sample.error().abs() - noise_band
  if distance.abs() <= rounding(noise_band, magnitude_of(sample, noise_band)) {
    0.0
  } else {
    distance
  }
}

// A mean has the rounding of its readings, and a little more for each interval that was summed.
pub fn is_mean_outside(tally: Tally, noise_band: F64) -> Bool {
  target = tally.mean_target().abs() + tally.target_swing()
  exceeds(tally.mean_error(), noise_band, 2.0 * target + (tally.intervals + 4.0) * noise_band)
}

fn magnitude_of(sample: Sample, noise_band: F64) -> F64 {
  sample.target.abs() + sample.measurement.abs() + noise_band
}

fn exceeds(error: F64, noise_band: F64, magnitude: F64) -> Bool {
  error > noise_band and error - noise_band > rounding(noise_band, magnitude)
}

// What rounding may add to an error that comes from numbers this large. It never more than doubles
// a band, so one of 0 stays exact.
fn rounding(noise_band: F64, magnitude: F64) -> F64 { min(noise_band, F64.epsilon() * magnitude) }
