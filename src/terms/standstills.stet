// The terms of the claims about an output that stands still in a trial.

import ../monitor { Monitor }
import ../tally { Interval, Sample }
import ../trial { Trial }
import ./noise { reads_outside }

spec fn is_still(interval: Interval) -> Bool { interval.to.output == interval.from.output }

// The output moved in a trial's first `count` samples. A move in the very first doesn't count.
pub spec fn has_moved(history: [Interval], count: Int) -> Bool {
  any at in 1..min(count, history.size) { not is_still(history[at]) }
}

// A still output is at rest exactly on target, and anywhere in the band once it has moved.
spec fn may_rest(sample: Sample, has_moved_before: Bool, noise_band: F64) -> Bool {
  sample.error() == 0.0 or (has_moved_before and not reads_outside(sample, noise_band))
}

// One of a trial's samples found the output still and not at rest, and it hasn't moved since.
pub spec fn ends_in_suspect_standstill(history: [Interval], noise_band: F64) -> Bool {
  any at in 0..history.size {
    not may_rest(history[at].to, has_moved(history, at), noise_band)
      and every since in at..history.size { is_still(history[since]) }
  }
}

pub spec fn is_suspect_after(trial: Trial, last: Interval) -> Bool {
  ends_in_suspect_standstill(trial.stillness.history + [last], trial.noise_band)
}

// A trial is running, and with this sample its output is in a suspect standstill.
pub spec fn may_be_idle(monitor: Monitor, sample: Sample) -> Bool {
  monitor.gain.stage is :trying(_, trial)
    and monitor.latest is some(from)
    and is_suspect_after(trial, Interval { from, to: sample })
}
