// The terms of the claims about the events that a caller gets.

import ../events { Event }
import ../monitor { Monitor }

// The caller has been told to lower the gain, and not yet how that ended.
pub spec fn is_lowered(monitor: Monitor) -> Bool {
  monitor.gain.stage is :proposed(_) | :trying(_, _)
}

pub spec fn lowers(events: [Event]) -> Bool {
  any event in events { event is :lower(_, _, _) }
}

pub spec fn restores(event: Event, monitor: Monitor) -> Bool {
  event is :restore(name, to, _) and name == monitor.name and identical(to, monitor.gain.kept)
}

pub spec fn advice_in(events: [Event]) -> [Event] {
  events.filter(event => event is :lower(_, _, _) | :keep(_, _) | :restore(_, _, _))
}

// Each step that the caller has to know of comes with exactly one event, and no other step does.
pub spec fn announces(events: [Event], before: Monitor, after: Monitor) -> Bool {
  advice = advice_in(events)
  match (before.gain.stage, after.gain.stage) {
    (:steady, :proposed(gain)) => advice is [:lower(_, _, to)] and identical(to, gain)
    (:trying(_, _), :steady) => advice is [:keep(_, _)]
    (:proposed(_) | :trying(_, _), :restoring(_)) => advice is [event] and restores(event, before)
    (:trying(_, _), :trying(_, _)) => advice.is_empty()
    else => advice.is_empty() and identical(after.gain, before.gain)
  }
}

// What any event but `lower` may say about a gain, given the monitor before and after.
pub spec fn is_faithful(event: Event, before: Monitor, after: Monitor) -> Bool {
  match event {
    :lower(_, _, _) => false
    :keep(name, gain) => name == before.name and identical(gain, after.gain.kept)
    :restore(name, to, _) => name == before.name and identical(to, before.gain.kept)
    :swinging(_, _) | :stopped(_) | :follows(_, _) | :diagnosed(_, _) => true
  }
}

// Any further events only name a loop's sources or its cause.
pub spec fn adds_remarks(before: [Event], after: [Event]) -> Bool {
  before.size <= after.size
    and (every at, event in before { identical(after[at], event) })
    and (every at in before.size..after.size { after[at] is :follows(_, _) | :diagnosed(_, _) })
    and identical(advice_in(after), advice_in(before))
}
