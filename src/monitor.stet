// All that the watchdog keeps about one loop.

import ./detector { Detector }
import ./events { Event }
import ./tally { Interval, Sample }

pub type Monitor {
  name: Text,
  pub readonly detector: Detector,
  pub readonly latest: Sample? = none,
}

pub fn Monitor.new(name: Str, noise_band: F64) -> Monitor {
  Monitor { name, detector: Detector.new(noise_band) }
}

pub fn Monitor.observe(edit self, sample: Sample, edit events: List<Event>) {
  previous = replace(edit @latest, sample) else return
  was_swinging = @detector.swing is not none
  _ = @detector.follow(Interval { from: previous, to: sample })
  match (was_swinging, @detector.swing) {
    (false, some(swing)) => events.push(:swinging(@name, swing.period))
    (true, none) => events.push(:stopped(@name))
    else => {}
  }
}
