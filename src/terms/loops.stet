// The terms of the claims about a loop's state as a whole, and how it stands with the others.

import ../groups { GroupId }
import ../monitor { Monitor }
import ../tracer { Tracer }
import ../turns { Turns }
import ./advice { is_lowered }

pub spec fn has_same_settings(a: Monitor, b: Monitor) -> Bool {
  a.name == b.name
    and identical(a.gain.floor, b.gain.floor)
    and a.gain.decimals == b.gain.decimals
    and identical(a.detector.noise_band, b.detector.noise_band)
}

// Advice only stands while there's a swing, and a swing or a trial comes from samples.
pub spec fn is_grounded(monitor: Monitor) -> Bool {
  is_swinging = monitor.detector.swing is not none
  (is_swinging or monitor.gain.stage is not :proposed(_))
    and if is_swinging or is_lowered(monitor) { monitor.latest is not none }
}

// The loop had sources at its latest sample.
pub spec fn has_sources(monitor: Monitor) -> Bool {
  monitor.following is some(following) and not following.sources.is_empty()
}

// The tracer knows of the loop's swing, and the loop won't wrongly think that it has no sources.
pub spec fn is_tracked(name: Str, monitor: Monitor, tracer: Tracer) -> Bool {
  if tracer.is_active and monitor.swinging_group() is some(id) {
    tracer.is_swinging(name, id) and (has_sources(monitor) or tracer.is_clear_or_stale(name, id))
  }
}

// The loop holds its group's turn if it's under trial, and no other loop has lost a turn.
pub spec fn keeps_turns(name: Str, monitor: Monitor, before: Turns, after: Turns) -> Bool {
  (if monitor.gain.is_under_trial() { monitor.group is some(own) and after.holder(own) == name })
    and every id: GroupId {
      if before.holder(id) is some(other) and other != name { after.holder(id) == other }
    }
}
