// The terms of the claims about a loop's state as a whole.

import ../monitor { Monitor }
import ./advice { is_lowered }

pub spec fn has_same_settings(a: Monitor, b: Monitor) -> Bool {
  a.name == b.name
    and identical(a.gain.floor, b.gain.floor)
    and a.gain.decimals == b.gain.decimals
    and identical(a.detector.noise_band, b.detector.noise_band)
}

// Advice only stands while there's a swing, and a swing or a trial comes from samples.
pub spec fn is_grounded(monitor: Monitor) -> Bool {
  is_swinging = monitor.detector.swing is not none
  (is_swinging or monitor.gain.stage is not :proposed(_))
    and if is_swinging or is_lowered(monitor) { monitor.latest is not none }
}

// The loop had sources at its latest sample.
pub spec fn has_sources(monitor: Monitor) -> Bool {
  monitor.following is some(following) and not following.sources.is_empty()
}
