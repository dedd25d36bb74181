// Follows one loop's samples, and knows whether it's swinging now.

import ./crossings { Crossings, HalfCycle }
import ./swing { Swing, cycles_needed, recognize }
import ./tally { Interval }
import ./terms/noise { reads_outside, swings_outside }

pub type Detector {
  pub readonly noise_band: F64,
  pub readonly swing: Swing? = none,
  crossings: Crossings = Crossings.new(),
  pub readonly recent: List<HalfCycle> = [],
  pub readonly since_half_cycle: Duration = 0s,
}
  claim if @swing is not none { swings_outside(@recent, @noise_band) }
  claim if @swing is some(swing) { @since_half_cycle <= swing.period * 3 / 2 }

pub fn Detector.new(noise_band: F64) -> Detector { Detector { noise_band } }

// Returns the half cycle that this interval shows to be over, if there is one.
pub fn Detector.follow(edit self, interval: Interval) -> HalfCycle? {
  claim if not reads_outside(interval.to, @noise_band) { result is none }
  claim identical(@noise_band, old @noise_band)

  // The half cycles that it goes by are the latest ones.
  claim if result is some(half) {
    identical(@recent, (old @recent)[if old @recent.size == 10 { 1 } else { 0 }..] + [half])
  } else {
    identical(@recent, old @recent)
  }

  @since_half_cycle += interval.length()
  if @swing is some(swing) and @since_half_cycle > swing.longest_pause() { @swing = none }

  half = try @crossings.follow(interval, @noise_band)
  @since_half_cycle = 0s
  if @recent.is_empty() { @recent.reserve(2 * cycles_needed) }  // This is most of a loop's memory.
  if @recent.size == 2 * cycles_needed { _ = @recent.remove(0) }
  @recent.push(half)

  // Ringing that dies out isn't news, but a known swing is followed while it fades.
  found = recognize(@recent, @noise_band)
  if @swing is not none or found?.is_sustained == true { @swing = found }
  half
}
