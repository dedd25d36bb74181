// All that the watchdog keeps about one loop.

import ./detector { Detector }
import ./diagnosis { Cause, evident_cause }
import ./events { Event }
import ./groups { GroupId }
import ./tally { Interval, Sample }

pub type Monitor {
  name: Text,
  pub readonly detector: Detector,
  pub readonly latest: Sample? = none,
  pub readonly cause: Cause? = none,
  pub group: GroupId? = none,
}

pub fn Monitor.new(name: Str, noise_band: F64) -> Monitor {
  Monitor { name, detector: Detector.new(noise_band) }
}

// Returns true if the sample shows that a half cycle is over.
pub fn Monitor.observe(edit self, sample: Sample, edit events: List<Event>) -> Bool {
  previous = replace(edit @latest, sample) else return false
  was_swinging = @detector.swing is not none
  half = @detector.follow(Interval { from: previous, to: sample })
  match (was_swinging, @detector.swing) {
    (false, some(swing)) => {
      @cause = none
      events.push(:swinging(@name, swing.period))
    }
    (true, none) => events.push(:stopped(@name))
    else => {}
  }

  if half is not none and @detector.swing is some(swing) {
    @report(evident_cause(swing), edit events)
  }

  half is not none
}

fn Monitor.report(edit self, cause: Cause?, edit events: List<Event>) {
  if cause is some(known) and cause != @cause { events.push(:diagnosed(@name, known)) }
  @cause = cause
}
