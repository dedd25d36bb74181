// The steps that relate one loop to the others: its group, its links and its group's turn.
//
// Each takes just the parts of the watchdog that it needs, since the watchdog's claims don't hold
// between the steps of a call.

import ./events { Event }
import ./groups { GroupId, Groups }
import ./monitor { Monitor }
import ./options { Options }
import ./terms/advice { adds_remarks }
import ./terms/loops { has_same_settings, has_sources, is_grounded, is_tracked }
import ./terms/waits {
  forgets_nothing, has_time_left, has_waited_for_keeps, is_established, is_only_held_back,
  is_wait_sound, ready_for,
}
import ./tracer { Tracer, is_calm_upstream, keeps_track, keeps_track_of_others }
import ./turns { Turns }

// Frees the group's turn, if the loop's trial is over.
pub fn release_turn(name: Str, monitor: Monitor, edit turns: Turns) {
  if monitor.group is some(id) and not monitor.gain.is_under_trial() { turns.release(id, name) }
}

// A trial changes the periods of the loops around it, so nobody leaves a group that has one.
pub fn regroup(edit monitor: Monitor, edit grouping: Groups, turns: Turns, options: Options) {
  if monitor.group is some(id) and turns.holder(id) is not none {
    return monitor.note_ongoing_trial()
  }

  monitor.group =
    grouping.place(monitor.name, monitor.group, monitor.detector.swing?.period, options)
}

// Brings the loop's sources up to date, and reports them and its cause. `previous` is the time of
// its sample before the latest.
pub inline fn heed_links(
  name: Str,
  edit monitor: Monitor,
  edit tracer: Tracer,
  has_turned: Bool,
  previous: Moment,
  edit news: List<Event>,
) {
  claim is_only_held_back(old monitor, monitor) and adds_remarks(old news, news)
  claim keeps_track_of_others(old tracer, tracer, name)
  claim if is_tracked(name, old monitor, old tracer) { is_tracked(name, monitor, tracer) }

  // A loop is only left ready if nothing swings upstream.
  claim if is_tracked(name, old monitor, old tracer)
      and is_grounded(monitor)
      and monitor.wait.is_ready() {
    if monitor.swinging_group() is some(id) { is_calm_upstream(old tracer, name, id) }
  }

  if tracer.has_changes()
      and monitor.swinging_group() is some(id)
      and tracer.refresh(name, id) is some(sources) {
    monitor.note_sources(sources, previous)
  }

  if has_turned or monitor.following is not none { monitor.follow_sources(edit news) }
  if monitor.group is some(id) {
    proof tracer.has_calm_upstream(name, id)
  }
}

// Has a ready loop bid for its group's turn, and advises it if it wins. One that a trial blocks
// rests instead.
pub fn seek_turn(
  name: Str,
  edit monitor: Monitor,
  edit grouping: Groups,
  edit turns: Turns,
  edit tracer: Tracer,
  options: Options,
  edit news: List<Event>,
) {
  proved require is_wait_sound(monitor)
  claim is_wait_sound(monitor)

  // Only a loop that has rested, and whose swing has lasted, is given advice.
  claim identical(monitor.latest, old monitor.latest) and forgets_nothing(old monitor, monitor)
  claim has_same_settings(monitor, old monitor)
    and identical(monitor.gain.kept, old monitor.gain.kept)
  claim if identical(monitor.gain, old monitor.gain) {
    identical(news, old news)
  } else {
    (old monitor).gain.stage is :steady
      and (old monitor).wait.is_ready()
      and monitor.gain.stage is :proposed(lower)
      and identical(news, old news + [:lower(monitor.name, monitor.gain.kept, lower)])
      and monitor.latest is some(latest)
      and has_waited_for_keeps(monitor, latest.time)
      and is_established(monitor, latest.time)
  }

  // It takes its group's turn, if that's free, and no other turn changes hands.
  claim identical(monitor.group, old monitor.group)
  claim identical(monitor.gain, old monitor.gain) or monitor.group is not none
  claim every id: GroupId {
    if monitor.group == id and not identical(monitor.gain, old monitor.gain) {
      (old turns).holder(id) is none and turns.holder(id) == name
    } else {
      turns.holder(id) == (old turns).holder(id)
    }
  }

  claim keeps_track(old tracer, tracer) and has_sources(monitor) == has_sources(old monitor)
  claim identical(tracer.links, old tracer.links) and tracer.is_active == old tracer.is_active

  // A loop that's left ready has lost none of its wait.
  claim ready_for(monitor) is none or ready_for(monitor) == ready_for(old monitor)
  claim identical(monitor.detector, old monitor.detector)

  // And it has time left, or it would have been advised.
  claim if monitor.group is not none and monitor.detector.since_half_cycle == 0s {
    has_time_left(monitor)
  }

  id = monitor.group else return
  period = monitor.detector.swing?.period else return
  if monitor.gain.is_under_trial() { return turns.note_period(id, period) }
  if turns.is_blocked(id, period, options) { monitor.start_resting() }

  bid = monitor.bid() else return grouping.withdraw(id, name)
  if not grouping.bid(id, name, bid, rival => tracer.is_follower(rival, id)) { return }

  turns.begin(id, name, period)
  monitor.propose(options, edit news)
}
