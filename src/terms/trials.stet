// The terms of the claims about what a trial measures, and how it may end.

import ../monitor { Monitor }
import ../options { Options }
import ../swing { Swing }
import ../tally { Interval, Sample, Tally }
import ../trial { Trial }
import ./advice { is_lowered }
import ./noise { averages_outside }
import ./standstills { is_suspect_after, may_be_idle }
import ./waits { forgets_nothing }

// What a trial has measured, once it has taken this interval too. It leaves out three periods.
pub spec fn measured(trial: Trial, interval: Interval) -> Tally {
  is_settled = trial.whole.seconds >= 3.0 * trial.before.period.float_seconds()
  if is_settled { trial.after.plus(interval) } else { trial.after }
}

// The part of that which comes after four measured periods.
pub spec fn measured_last(trial: Trial, interval: Interval) -> Tally {
  is_late = measured(trial, interval).seconds > 4.0 * trial.before.period.float_seconds()
  if is_late { trial.ending.plus(interval) } else { trial.ending }
}

spec fn is_long_enough(after: Tally, swing: Swing) -> Bool {
  after.seconds >= 5.0 * swing.period.float_seconds()
}

// The swing is smaller by `easing` than it was, and than eight more cycles of its old trend would
// have left it.
pub spec fn shrank(before: Swing, after: Tally, options: Options) -> Bool {
  after.error_swing() < before.size * (1.0 - options.easing)
    and after.error_swing() < before.size * (1.0 - options.easing) * before.growth.powi(8)
}

// The mean error shrank by more than `easing`, or is inside the band and no larger than before.
pub spec fn came_closer(before: Swing, after: Tally, noise_band: F64, options: Options) -> Bool {
  after.mean_error() <= before.mean_error
    and (after.mean_error() < before.mean_error * (1.0 - options.easing)
      or not averages_outside(after, noise_band))
}

// The measured samples came at least three to a period, or at three quarters of their earlier rate.
pub spec fn kept_pace(before: Swing, after: Tally) -> Bool {
  after.mean_gap() is some(gap) and (gap * 3 <= before.period or gap * 3 <= before.mean_gap * 4)
}

// The trial's history has gained just this interval, and is judged by the same band.
pub spec fn records(before: Trial, after: Trial, interval: Interval) -> Bool {
  identical(after.stillness.history, before.stillness.history + [interval])
    and identical(after.noise_band, before.noise_band)
}

// Whether a trial that ends with this interval may keep its gain.
pub spec fn earns_keep(trial: Trial, last: Interval, options: Options) -> Bool {
  after = measured(trial, last)
  is_long_enough(after, trial.before)
    and kept_pace(trial.before, after)
    and shrank(trial.before, after, options)
    and came_closer(trial.before, after, trial.noise_band, options)
    and measured_last(trial, last).error_swing() < trial.before.size * (1.0 - options.easing)
    and not is_suspect_after(trial, last)
}

// This very gain was confirmed, and with this sample its trial has earned a `keep`.
pub spec fn may_keep(monitor: Monitor, gain: F64, sample: Sample, options: Options) -> Bool {
  monitor.gain.stage is :trying(confirmed, trial)
    and identical(gain, confirmed)
    and monitor.latest is some(from)
    and earns_keep(trial, Interval { from, to: sample }, options)
}

// A sample never sets a trial running, and one that goes on has counted it exactly once.
pub spec fn counts_sample(before: Monitor, after: Monitor, sample: Sample) -> Bool {
  if not identical(after.latest, some(sample)) { return false }
  :trying(gain, trial) = after.gain.stage else return true
  :trying(confirmed, so_far) = before.gain.stage else return false
  from = before.latest else return identical(after.gain, before.gain)
  interval = Interval { from, to: sample }
  identical((gain, trial.before), (confirmed, so_far.before))
    and identical(trial.whole, so_far.whole.plus(interval))
    and identical(trial.after, measured(so_far, interval))
    and identical(trial.ending, measured_last(so_far, interval))
    and records(so_far, trial, interval)
}

// No trial has been set running, and one that goes on is as it was.
pub spec fn measures_nothing(before: Monitor, after: Monitor) -> Bool {
  identical(after.latest, before.latest)
    and forgets_nothing(before, after)
    and if after.gain.stage is :trying(_, _) { identical(after.gain, before.gain) }
}

// Confirming the advised gain, and no other, sets its trial running against the present swing.
// Confirming it again changes nothing.
pub spec fn starts_if_advised(before: Monitor, after: Monitor, confirmed: F64) -> Bool {
  if before.gain.stage is :proposed(advised) and confirmed == advised {
    after.gain.stage is :trying(gain, trial)
      and identical(gain, advised)
      and forgets_nothing(before, after)
      and identical(some(trial.before), before.detector.swing)
      and identical((trial.whole, trial.after), (Tally.empty(), Tally.empty()))
      and identical(trial.ending, Tally.empty())
      and trial.stillness.history.size == 0
      and identical(trial.noise_band, before.detector.noise_band)
  } else {
    measures_nothing(before, after) and if is_lowered(before) { identical(after, before) }
  }
}

// The loop's gain is lowered, and it hasn't been heard from in three quarters of a period.
pub spec fn is_lost(monitor: Monitor, now: Moment) -> Bool {
  swing = if monitor.gain.stage is :trying(_, trial) {
    some(trial.before)
  } else {
    monitor.detector.swing
  }

  is_heard = monitor.latest is some(latest)
    and swing is some(known)
    and now - latest.time <= known.period * 3 / 4
  is_lowered(monitor) and not is_heard
}

// A running trial has to end with this sample, since it follows a gap, or it completes the
// measuring and there's no suspect standstill to wait for.
pub spec fn is_due(monitor: Monitor, sample: Sample) -> Bool {
  :trying(_, trial) = monitor.gain.stage else return false
  if is_lost(monitor, sample.time) { return true }
  monitor.latest is some(from)
    and not may_be_idle(monitor, sample)
    and is_long_enough(measured(trial, Interval { from, to: sample }), trial.before)
}
