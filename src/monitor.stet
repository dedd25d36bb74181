// All that the watchdog keeps about one loop.

import ./detector { Detector }
import ./events { Event }
import ./groups { GroupId }
import ./tally { Interval, Sample }

pub type Monitor {
  name: Text,
  pub readonly detector: Detector,
  pub readonly latest: Sample? = none,
  pub group: GroupId? = none,
}

pub fn Monitor.new(name: Str, noise_band: F64) -> Monitor {
  Monitor { name, detector: Detector.new(noise_band) }
}

// Returns true if the sample shows that a half cycle is over.
pub fn Monitor.observe(edit self, sample: Sample, edit events: List<Event>) -> Bool {
  previous = replace(edit @latest, sample) else return false
  was_swinging = @detector.swing is not none
  half = @detector.follow(Interval { from: previous, to: sample })
  match (was_swinging, @detector.swing) {
    (false, some(swing)) => events.push(:swinging(@name, swing.period))
    (true, none) => events.push(:stopped(@name))
    else => {}
  }

  half is not none
}
