// The terms of the claims about trials. They spell out README's numbers, and don't use the code's
// constants or tests, so that a slip there doesn't change both.

import ./monitor { Monitor }
import ./options { Options }
import ./swing { Swing }
import ./tally { Interval, Sample, Tally }
import ./trial { Trial }

// What a trial has measured, once it has taken this interval too. It leaves out three periods.
pub spec fn measured(trial: Trial, interval: Interval) -> Tally {
  is_settled = trial.whole.seconds >= 3.0 * trial.before.period.float_seconds()
  if is_settled { trial.after.plus(interval) } else { trial.after }
}

// The swing is smaller by `easing` than it was, and than eight more cycles of its old trend would
// have left it. The mean error is no larger.
spec fn really_eased(before: Swing, after: Tally, options: Options) -> Bool {
  after.error_swing() < before.size * (1.0 - options.easing)
    and after.error_swing() < before.size * (1.0 - options.easing) * before.growth.powi(8)
    and after.mean_error() <= before.mean_error
}

// The error moved, by more than rounding and not onto the target, and the output didn't.
spec fn goes_unanswered(interval: Interval, swing: Swing) -> Bool {
  interval.to.output == interval.from.output
    and interval.to.error() != 0.0
    and (interval.to.error() - interval.from.error()).abs() > 1e-9 * swing.size
}

// Whether a trial that ends with this interval may keep its gain.
pub spec fn earns_keep(trial: Trial, last: Interval, options: Options) -> Bool {
  after = measured(trial, last)
  after.seconds >= 5.0 * trial.before.period.float_seconds()
    and really_eased(trial.before, after, options)
    and not goes_unanswered(last, trial.before)
}

// This very gain was confirmed, and with this sample its trial has earned a `keep`.
pub spec fn may_keep(monitor: Monitor, gain: F64, sample: Sample, options: Options) -> Bool {
  monitor.gain.stage is :trying(confirmed, trial)
    and identical(gain, confirmed)
    and monitor.latest is some(from)
    and earns_keep(trial, Interval { from, to: sample }, options)
}

// A sample never sets a trial running, and one that goes on has counted it exactly once.
pub spec fn counts_sample(before: Monitor, after: Monitor, sample: Sample) -> Bool {
  if not identical(after.latest, some(sample)) { return false }
  :trying(gain, trial) = after.gain.stage else return true
  :trying(confirmed, so_far) = before.gain.stage else return false
  from = before.latest else return identical(after.gain, before.gain)
  interval = Interval { from, to: sample }
  identical((gain, trial.before), (confirmed, so_far.before))
    and identical(trial.whole, so_far.whole.plus(interval))
    and identical(trial.after, measured(so_far, interval))
}

// No trial has been set running, and one that goes on is as it was.
pub spec fn measures_nothing(before: Monitor, after: Monitor) -> Bool {
  identical(after.latest, before.latest)
    and if after.gain.stage is :trying(_, _) { identical(after.gain, before.gain) }
}

// Confirming the advised gain, and no other, sets its trial running against the present swing.
pub spec fn starts_if_advised(before: Monitor, after: Monitor, confirmed: F64) -> Bool {
  if before.gain.stage is :proposed(advised) and confirmed == advised {
    after.gain.stage is :trying(gain, trial)
      and identical(gain, advised)
      and identical(some(trial.before), before.detector.swing)
      and identical((trial.whole, trial.after), (Tally.empty(), Tally.empty()))
  } else {
    measures_nothing(before, after)
  }
}
