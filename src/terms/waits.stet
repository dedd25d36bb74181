// The terms of the claims about when a loop is ready, and when it may be advised.

import ../events { Event }
import ../monitor { Monitor }

// For how long only the loop's turn has been missing, or none if it isn't ready.
pub spec fn ready_for(monitor: Monitor) -> Duration? {
  if monitor.gain.stage is not :steady or monitor.detector.swing is none { return none }
  if monitor.wait.readiness is not :ready(_) { return none }
  (try monitor.latest).time - (try monitor.wait.counted_from)
}

// The swing has lasted 20 of its present periods for each gain that the loop has kept.
pub spec fn has_waited_for_keeps(monitor: Monitor, now: Moment) -> Bool {
  monitor.detector.swing is some(swing)
    and monitor.wait.swinging_since is some(since)
    and now - since >= swing.period * 20 * monitor.gain.keeps
}

// The swing was recognized at least two of its present periods ago.
pub spec fn is_established(monitor: Monitor, now: Moment) -> Bool {
  monitor.detector.swing is some(swing)
    and monitor.wait.swinging_since is some(since)
    and now - since >= swing.period * 2
}

// A loop's wait is counted from times in its past. It rests after a `restore`, and is only ready
// once it has waited for its keeps.
pub spec fn is_wait_sound(monitor: Monitor) -> Bool {
  wait = monitor.wait
  is_counted = wait.swinging_since is some(since)
    and wait.counted_from is some(from)
    and monitor.latest is some(latest)
    and since <= from <= latest.time
  (monitor.detector.swing is none or is_counted)
    and (monitor.gain.stage is not :restoring(_) or wait.readiness is :resting(_, _))
    and if ready_for(monitor) is not none and monitor.latest is some(last) {
      has_waited_for_keeps(monitor, last.time)
    }
}

// If a ready loop finished no more half cycles, its swing would stop within its ten periods.
pub spec fn has_time_left(monitor: Monitor) -> Bool {
  if ready_for(monitor) is some(time) and monitor.detector.swing is some(swing) {
    time - monitor.detector.since_half_cycle + swing.period * 3 / 2 <= swing.period * 10
  }
}

// A loop that stays ready, with no gap of over one and a half periods, has all of that counted.
pub spec fn counts_readiness(before: Monitor, after: Monitor, now: Moment) -> Bool {
  total = ready_for(after) else return true
  so_far = ready_for(before) else return total >= 0s
  before.latest is some(previous)
    and after.detector.swing is some(swing)
    and (total == so_far + (now - previous.time) or now - previous.time > swing.period * 3 / 2)
}

// The loop is as it was, but for its sources and its cause, and perhaps for no longer being ready.
pub spec fn is_only_held_back(before: Monitor, after: Monitor) -> Bool {
  was = before.wait.readiness
  is_unready = after.wait.readiness == (if was is :ready(_) { :unready } else { was })
    and after.wait.counted_from == after.latest?.time
  identical((after.name, after.group), (before.name, before.group))
    and identical(after.gain, before.gain)
    and identical(after.detector, before.detector)
    and identical(after.latest, before.latest)
    and after.wait.swinging_since == before.wait.swinging_since
    and (identical(after.wait, before.wait) or is_unready)
}

// The loop's count of keeps, and the start of its swing, are what its events have told the caller.
pub spec fn remembers(events: [Event], before: Monitor, after: Monitor, now: Moment) -> Bool {
  has_kept = any event in events { event is :keep(_, _) }
  has_begun = any event in events { event is :swinging(_, _) }
  after.gain.keeps == before.gain.keeps + (if has_kept { 1 } else { 0 })
    and after.wait.swinging_since == if has_begun { some(now) } else { before.wait.swinging_since }
}

pub spec fn forgets_nothing(before: Monitor, after: Monitor) -> Bool {
  after.gain.keeps == before.gain.keeps and after.wait.swinging_since == before.wait.swinging_since
}
