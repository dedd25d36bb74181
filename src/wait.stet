// A loop's wait for a trial: whether it's ready, and how urgently it needs its turn.
//
// A loop is ready when only its turn is missing. `pass_half_cycle` is the only way to become so,
// and that takes all of these:
// - Its swing is worth trying, and has lasted long enough for the gains that the loop has kept.
// - It isn't resting. Its own trial, or one that blocks it, calls `start_resting`.
// - It follows no loop. Each sample that it sends as a follower ends with `hold_back`.

import ./auction { Urgency }
import ./swing { Swing, cycles_needed }
import ./tally { Interval }
import ./trial { settling_cycles }

// A trial upsets the loops around it. After one, they wait this many cycles, so that the next
// trial is compared with cycles that the last one didn't touch.
const rest_cycles = settling_cycles + cycles_needed

// A burst that ends during a trial looks like a cure. So a swing has to last this many periods, for
// each gain that its loop has already kept, before it's tried.
const cycles_per_keep = 20

// Loops that share a cause are recognized at slightly different times. So a loop bids for this many
// cycles before it can be tried.
const bidding_cycles = 2

// A group gets advice by the time that one of its loops has been ready for this many periods.
const most_ready_cycles = 10

// Resting and bidding take cycles that the loop really goes through, so they count half cycles.
pub type Readiness =
  | resting(half_cycles_left: Int, trial_seen_at: Moment)
  | unready
  | ready(half_cycles: Int)

fn Readiness.after_half_cycle(self, is_eligible: Bool) -> Readiness {
  match self {
    :resting(left, trial_seen_at) if left > 1 => :resting(left - 1, trial_seen_at)
    :unready if is_eligible => :ready(1)
    :ready(half_cycles) if is_eligible => :ready(half_cycles + 1)
    else => :unready
  }
}

// Both times are by the loop's own clock, and are set by the time that it has a swing.
pub type Wait {
  pub readonly readiness: Readiness = :unready,
  pub readonly swinging_since: Moment? = none,  // The time of the latest `swinging` event.
  // The deadline for advice is a promise about time, and its ten periods are counted from here.
  pub readonly counted_from: Moment? = none,
}

pub fn Wait.new() -> Wait { Wait {} }

pub fn Wait.is_ready(self) -> Bool { @readiness is :ready(_) }
pub fn Wait.is_resting(self) -> Bool { @readiness is :resting(_, _) }

pub fn Wait.note_new_swing(edit self, now: Moment) {
  @swinging_since = now
  @counted_from = now
}

// A half cycle ended with this interval. `candidate` is the loop's swing, if that's worth trying.
pub fn Wait.pass_half_cycle(edit self, interval: Interval, candidate: Swing?, keeps: Int) {
  now = interval.to.time
  if candidate is some(swing) and @has_waited_for_keeps(swing, keeps, now) {
    @counted_from = @start_of_count(swing, interval)
    @readiness = @readiness.after_half_cycle(is_eligible: true)
  } else {
    @counted_from = now
    @readiness = @readiness.after_half_cycle(is_eligible: false)
  }
}

fn Wait.has_waited_for_keeps(self, swing: Swing, keeps: Int, now: Moment) -> Bool {
  @swinging_since is some(since) and now - since >= swing.period * cycles_per_keep * keeps
}

// Returns what the deadline is counted from, for a loop that's eligible after this interval.
fn Wait.start_of_count(self, swing: Swing, interval: Interval) -> Moment? {
  now = interval.to.time

  // A swing can outlive a gap in its feed, and mustn't be overdue because of that.
  if interval.length() > swing.longest_pause() { return now }

  // A rest doesn't count. But a calm has no cycles, so it can leave some of a rest over, and that
  // doesn't put off the deadline.
  :resting(_, trial_seen_at) = @readiness else return @counted_from
  rested_at = min(now, trial_seen_at + swing.period * rest_cycles)
  max(rested_at, @counted_from else rested_at)
}

// The loop stops being ready, but any rest goes on.
pub fn Wait.hold_back(edit self, now: Moment) {
  if @is_ready() { @readiness = :unready }
  @counted_from = now
}

pub fn Wait.start_resting(edit self, now: Moment) { @readiness = :resting(2 * rest_cycles, now) }

// A loop that has gone calm doesn't start its rest again, but has to know when the trial ended.
pub fn Wait.note_ongoing_trial(edit self, now: Moment) {
  if @readiness is :resting(left, _) { @readiness = :resting(left, now) }
}

pub fn Wait.has_bid_enough(self) -> Bool {
  @readiness is :ready(half_cycles) and half_cycles > 2 * bidding_cycles
}

// How soon a ready loop needs its turn. Returns none if it has never had a swing.
pub fn Wait.urgency(self, swing: Swing, now: Moment) -> Urgency? {
  (swinging_for, ready_for) = (now - try @swinging_since, now - try @counted_from)

  // The error may pause inside the noise band, where the loop stays ready but can't be advised.
  at_worst = ready_for + swing.longest_pause()
  limit = swing.period * most_ready_cycles
  if at_worst > limit { return :overdue }
  if not @has_bid_enough() or swinging_for < swing.period * bidding_cycles { return :early }

  // A better loop needs up to half a period to leave its band and take the turn.
  if at_worst + swing.period / 2 >= limit { :late } else { :due }
}
