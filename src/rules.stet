// The terms of the claims about trials. They spell out README's numbers, and don't use the code's
// constants or tests, so that a slip there doesn't change both.

import math { pi }
import ./crossings { HalfCycle }
import ./events { Event }
import ./monitor { Monitor }
import ./options { Options }
import ./swing { Swing }
import ./tally { Interval, Sample, Tally }
import ./trial { Trial }

// The error is beyond the band by more than numbers of this size can round, or by its whole width.
spec fn is_beyond(error: F64, noise_band: F64, size: F64) -> Bool {
  error > noise_band and error - noise_band > min(noise_band, 2.220446049250313e-16 * size)
}

pub spec fn reads_outside(sample: Sample, noise_band: F64) -> Bool {
  size = sample.target.abs() + sample.measurement.abs() + noise_band
  is_beyond((sample.target - sample.measurement).abs(), noise_band, size)
}

spec fn averages_outside(tally: Tally, noise_band: F64) -> Bool {
  readings = 2.0 * (tally.mean_target().abs() + tally.target_swing())
  is_beyond(tally.mean_error(), noise_band, readings + (tally.intervals + 4.0) * noise_band)
}

// Ten half cycles were each outside the band on average, or else both for an unbroken quarter of
// their time and by more area than a sine that fills it.
pub spec fn swings_outside(halves: [HalfCycle], noise_band: F64) -> Bool {
  halves.size == 10 and every half in halves {
    averages_outside(half.tally, noise_band)
      or (half.longest_stay > 0.25 * half.tally.seconds
        and half.tally.mean_error() > noise_band * 2.0 / pi)
  }
}

// What a trial has measured, once it has taken this interval too. It leaves out three periods.
pub spec fn measured(trial: Trial, interval: Interval) -> Tally {
  is_settled = trial.whole.seconds >= 3.0 * trial.before.period.float_seconds()
  if is_settled { trial.after.plus(interval) } else { trial.after }
}

// The part of that which comes after four measured periods.
pub spec fn measured_last(trial: Trial, interval: Interval) -> Tally {
  is_late = measured(trial, interval).seconds > 4.0 * trial.before.period.float_seconds()
  if is_late { trial.ending.plus(interval) } else { trial.ending }
}

spec fn is_long_enough(after: Tally, swing: Swing) -> Bool {
  after.seconds >= 5.0 * swing.period.float_seconds()
}

// The swing is smaller by `easing` than it was, and than eight more cycles of its old trend would
// have left it.
pub spec fn shrank(before: Swing, after: Tally, options: Options) -> Bool {
  after.error_swing() < before.size * (1.0 - options.easing)
    and after.error_swing() < before.size * (1.0 - options.easing) * before.growth.powi(8)
}

// The mean error shrank by more than `easing`, or is inside the band and no larger than before.
pub spec fn came_closer(before: Swing, after: Tally, noise_band: F64, options: Options) -> Bool {
  after.mean_error() <= before.mean_error
    and (after.mean_error() < before.mean_error * (1.0 - options.easing)
      or not averages_outside(after, noise_band))
}

// The measured samples came at least three to a period, or at three quarters of their earlier rate.
pub spec fn kept_pace(before: Swing, after: Tally) -> Bool {
  after.mean_gap() is some(gap) and (gap * 3 <= before.period or gap * 3 <= before.mean_gap * 4)
}

spec fn is_still(interval: Interval) -> Bool { interval.to.output == interval.from.output }

// The output moved in a trial's first `count` samples. A move in the very first doesn't count.
pub spec fn has_moved(history: [Interval], count: Int) -> Bool {
  any at in 1..min(count, history.size) { not is_still(history[at]) }
}

// A still output is at rest exactly on target, and anywhere in the band once it has moved.
spec fn may_rest(sample: Sample, has_moved_before: Bool, noise_band: F64) -> Bool {
  sample.error() == 0.0 or (has_moved_before and not reads_outside(sample, noise_band))
}

// One of a trial's samples found the output still and not at rest, and it hasn't moved since.
pub spec fn ends_in_suspect_standstill(history: [Interval], noise_band: F64) -> Bool {
  any at in 0..history.size {
    not may_rest(history[at].to, has_moved(history, at), noise_band)
      and every since in at..history.size { is_still(history[since]) }
  }
}

pub spec fn is_suspect_after(trial: Trial, last: Interval) -> Bool {
  ends_in_suspect_standstill(trial.stillness.history + [last], trial.noise_band)
}

// The trial's history has gained just this interval, and is judged by the same band.
pub spec fn records(before: Trial, after: Trial, interval: Interval) -> Bool {
  identical(after.stillness.history, before.stillness.history + [interval])
    and identical(after.noise_band, before.noise_band)
}

// Whether a trial that ends with this interval may keep its gain.
pub spec fn earns_keep(trial: Trial, last: Interval, options: Options) -> Bool {
  after = measured(trial, last)
  is_long_enough(after, trial.before)
    and kept_pace(trial.before, after)
    and shrank(trial.before, after, options)
    and came_closer(trial.before, after, trial.noise_band, options)
    and measured_last(trial, last).error_swing() < trial.before.size * (1.0 - options.easing)
    and not is_suspect_after(trial, last)
}

// This very gain was confirmed, and with this sample its trial has earned a `keep`.
pub spec fn may_keep(monitor: Monitor, gain: F64, sample: Sample, options: Options) -> Bool {
  monitor.gain.stage is :trying(confirmed, trial)
    and identical(gain, confirmed)
    and monitor.latest is some(from)
    and earns_keep(trial, Interval { from, to: sample }, options)
}

// A trial is running, and with this sample its output is in a suspect standstill.
pub spec fn may_be_idle(monitor: Monitor, sample: Sample) -> Bool {
  monitor.gain.stage is :trying(_, trial)
    and monitor.latest is some(from)
    and is_suspect_after(trial, Interval { from, to: sample })
}

// A sample never sets a trial running, and one that goes on has counted it exactly once.
pub spec fn counts_sample(before: Monitor, after: Monitor, sample: Sample) -> Bool {
  if not identical(after.latest, some(sample)) { return false }
  :trying(gain, trial) = after.gain.stage else return true
  :trying(confirmed, so_far) = before.gain.stage else return false
  from = before.latest else return identical(after.gain, before.gain)
  interval = Interval { from, to: sample }
  identical((gain, trial.before), (confirmed, so_far.before))
    and identical(trial.whole, so_far.whole.plus(interval))
    and identical(trial.after, measured(so_far, interval))
    and identical(trial.ending, measured_last(so_far, interval))
    and records(so_far, trial, interval)
}

// The loop's count of keeps, and the start of its swing, are what its events have told the caller.
pub spec fn remembers(events: [Event], before: Monitor, after: Monitor, now: Moment) -> Bool {
  has_kept = any event in events { event is :keep(_, _) }
  has_begun = any event in events { event is :swinging(_, _) }
  after.gain.keeps == before.gain.keeps + (if has_kept { 1 } else { 0 })
    and after.wait.swinging_since == if has_begun { some(now) } else { before.wait.swinging_since }
}

// The swing has lasted 20 of its present periods for each gain that the loop has kept.
pub spec fn has_waited_for_keeps(monitor: Monitor, now: Moment) -> Bool {
  monitor.detector.swing is some(swing)
    and monitor.wait.swinging_since is some(since)
    and now - since >= swing.period * 20 * monitor.gain.keeps
}

// The swing was recognized at least two of its present periods ago.
pub spec fn is_established(monitor: Monitor, now: Moment) -> Bool {
  monitor.detector.swing is some(swing)
    and monitor.wait.swinging_since is some(since)
    and now - since >= swing.period * 2
}

// For how long only the loop's turn has been missing, or none if it isn't ready.
pub spec fn ready_for(monitor: Monitor) -> Duration? {
  if monitor.gain.stage is not :steady or monitor.detector.swing is none { return none }
  if monitor.wait.readiness is not :ready(_) { return none }
  (try monitor.latest).time - (try monitor.wait.counted_from)
}

// A loop that stays ready, with no gap of over one and a half periods, has all of that counted.
pub spec fn counts_readiness(before: Monitor, after: Monitor, now: Moment) -> Bool {
  total = ready_for(after) else return true
  so_far = ready_for(before) else return total >= 0s
  before.latest is some(previous)
    and after.detector.swing is some(swing)
    and (total == so_far + (now - previous.time) or now - previous.time > swing.period * 3 / 2)
}

pub spec fn forgets_nothing(before: Monitor, after: Monitor) -> Bool {
  after.gain.keeps == before.gain.keeps and after.wait.swinging_since == before.wait.swinging_since
}

// The loop is as it was, but for its sources and its cause, and perhaps for no longer being ready.
pub spec fn is_only_held_back(before: Monitor, after: Monitor) -> Bool {
  was = before.wait.readiness
  is_unready = after.wait.readiness == (if was is :ready(_) { :unready } else { was })
    and after.wait.counted_from == after.latest?.time
  identical((after.name, after.group), (before.name, before.group))
    and identical(after.gain, before.gain)
    and identical(after.detector, before.detector)
    and identical(after.latest, before.latest)
    and after.wait.swinging_since == before.wait.swinging_since
    and (identical(after.wait, before.wait) or is_unready)
}

// Any further events only name a loop's sources or its cause.
pub spec fn adds_remarks(before: [Event], after: [Event]) -> Bool {
  before.size <= after.size
    and (every at, event in before { identical(after[at], event) })
    and (every at in before.size..after.size { after[at] is :follows(_, _) | :diagnosed(_, _) })
    and identical(advice_in(after), advice_in(before))
}

// No trial has been set running, and one that goes on is as it was.
pub spec fn measures_nothing(before: Monitor, after: Monitor) -> Bool {
  identical(after.latest, before.latest)
    and forgets_nothing(before, after)
    and if after.gain.stage is :trying(_, _) { identical(after.gain, before.gain) }
}

// Confirming the advised gain, and no other, sets its trial running against the present swing.
// Confirming it again changes nothing.
pub spec fn starts_if_advised(before: Monitor, after: Monitor, confirmed: F64) -> Bool {
  if before.gain.stage is :proposed(advised) and confirmed == advised {
    after.gain.stage is :trying(gain, trial)
      and identical(gain, advised)
      and forgets_nothing(before, after)
      and identical(some(trial.before), before.detector.swing)
      and identical((trial.whole, trial.after), (Tally.empty(), Tally.empty()))
      and identical(trial.ending, Tally.empty())
      and trial.stillness.history.size == 0
      and identical(trial.noise_band, before.detector.noise_band)
  } else {
    measures_nothing(before, after) and if is_lowered(before) { identical(after, before) }
  }
}

// The caller has been told to lower the gain, and not yet how that ended.
pub spec fn is_lowered(monitor: Monitor) -> Bool {
  monitor.gain.stage is :proposed(_) | :trying(_, _)
}

pub spec fn restores(event: Event, monitor: Monitor) -> Bool {
  event is :restore(name, to, _) and name == monitor.name and identical(to, monitor.gain.kept)
}

pub spec fn advice_in(events: [Event]) -> [Event] {
  events.filter(event => event is :lower(_, _, _) | :keep(_, _) | :restore(_, _, _))
}

// Each step that the caller has to know of comes with exactly one event, and no other step does.
pub spec fn announces(events: [Event], before: Monitor, after: Monitor) -> Bool {
  advice = advice_in(events)
  match (before.gain.stage, after.gain.stage) {
    (:steady, :proposed(gain)) => advice is [:lower(_, _, to)] and identical(to, gain)
    (:trying(_, _), :steady) => advice is [:keep(_, _)]
    (:proposed(_) | :trying(_, _), :restoring(_)) => advice is [event] and restores(event, before)
    (:trying(_, _), :trying(_, _)) => advice.is_empty()
    else => advice.is_empty() and identical(after.gain, before.gain)
  }
}

// The loop's gain is lowered, and it hasn't been heard from in three quarters of a period.
pub spec fn is_lost(monitor: Monitor, now: Moment) -> Bool {
  swing = if monitor.gain.stage is :trying(_, trial) {
    some(trial.before)
  } else {
    monitor.detector.swing
  }

  is_heard = monitor.latest is some(latest)
    and swing is some(known)
    and now - latest.time <= known.period * 3 / 4
  is_lowered(monitor) and not is_heard
}

// A running trial has to end with this sample, since it follows a gap, or it completes the
// measuring and there's no suspect standstill to wait for.
pub spec fn is_due(monitor: Monitor, sample: Sample) -> Bool {
  :trying(_, trial) = monitor.gain.stage else return false
  if is_lost(monitor, sample.time) { return true }
  monitor.latest is some(from)
    and not may_be_idle(monitor, sample)
    and is_long_enough(measured(trial, Interval { from, to: sample }), trial.before)
}
