// All that the watchdog keeps about one loop.

import ./auction { Bid, Urgency }
import ./band { is_outside }
import ./detector { Detector }
import ./diagnosis { Cause, Diagnosis, Evidence }
import ./events { Event }
import ./following { Following }
import ./gain { Gain }
import ./groups { GroupId }
import ./options { Options }
import ./rules {
  announces, counts_readiness, counts_sample, has_lasted, is_due, is_established, is_lowered,
  may_be_idle, may_keep, reads_outside, ready_for, remembers,
}
import ./swing { Swing, cycles_needed }
import ./tally { Interval, Sample }
import ./trial { Reason, Verdict, settling_cycles }

// A trial upsets the loops around it. After one, they wait this many cycles, so that the next
// trial is compared with cycles that the last one didn't touch.
const rest_cycles = settling_cycles + cycles_needed

// A burst that ends during a trial looks like a cure. So a swing has to last this many periods, for
// each gain that its loop has already kept, before it's tried.
const cycles_per_keep = 20

// Loops that share a cause are recognized at slightly different times. So a loop bids for this many
// cycles before it can be tried.
const bidding_cycles = 2

// A group gets advice by the time that one of its loops has been ready for this many periods.
const most_ready_cycles = 10

pub type Monitor {
  pub readonly name: Text,
  pub readonly gain: Gain,
  pub readonly detector: Detector,
  diagnosis: Diagnosis = Diagnosis.new(),
  pub readonly latest: Sample? = none,
  pub readonly swinging_since: Moment? = none,  // The time of the latest `swinging` event.
  evidence: Evidence = :pending,
  // From a swing's first source until the going of its last has settled, so a swing that stops with
  // its sources keeps their blame. It's boxed, since a larger Monitor slows every sample.
  pub readonly following: Box<Following>? = none,
  pub readonly cause: Cause? = none,  // From those two.
  pub group: GroupId? = none,
  // How many half cycles the loop has waited for a trial. It's negative while the loop rests.
  pub readonly waited: Int = 0,
  pub readonly unready_at: Moment? = none,  // When it was last found not to be ready for one.
  trial_seen_at: Moment? = none,  // When a trial, its own or another loop's, last held it up.
  void_trials: Int = 0,  // How many in a row have ended without showing anything.
}

pub fn Monitor.new(name: Str, take gain: Gain, noise_band: F64) -> Monitor {
  Monitor { name, gain, detector: Detector.new(noise_band) }
}

// A loop may be in a group without swinging, since nobody leaves a group that has a trial.
pub fn Monitor.swinging_group(self) -> GroupId? {
  if @detector.swing is none { none } else { @group }
}

// The loop had sources at its latest sample.
pub spec fn has_sources(monitor: Monitor) -> Bool {
  monitor.following is some(following) and not following.sources.is_empty()
}

// What any event but `lower` may say about a gain, given the monitor before and after.
pub spec fn is_faithful(event: Event, before: Monitor, after: Monitor) -> Bool {
  match event {
    :lower(_, _, _) => false
    :keep(name, gain) => name == before.name and identical(gain, after.gain.kept)
    :restore(name, to, _) => name == before.name and identical(to, before.gain.kept)
    :swinging(_, _) | :stopped(_) | :follows(_, _) | :diagnosed(_, _) => true
  }
}

pub spec fn has_same_settings(a: Monitor, b: Monitor) -> Bool {
  a.name == b.name
    and identical(a.gain.floor, b.gain.floor)
    and a.gain.decimals == b.gain.decimals
    and identical(a.detector.noise_band, b.detector.noise_band)
}

// Advice only stands while there's a swing, and a swing or a trial comes from samples.
pub spec fn is_grounded(monitor: Monitor) -> Bool {
  is_swinging = monitor.detector.swing is not none
  (is_swinging or monitor.gain.stage is not :proposed(_))
    and if is_swinging or is_lowered(monitor) { monitor.latest is not none }
}

// The times that a loop's wait is counted from are in its past, and it rests after a `restore`.
pub spec fn is_wait_sound(monitor: Monitor) -> Bool {
  is_past(monitor.swinging_since, monitor)
    and is_past(monitor.unready_at, monitor)
    and (monitor.detector.swing is none or monitor.swinging_since is not none)
    and (monitor.gain.stage is not :restoring(_) or monitor.waited < 0)
}

spec fn is_past(moment: Moment?, monitor: Monitor) -> Bool {
  if moment is some(time) { monitor.latest is some(latest) and time <= latest.time }
}

// If a ready loop finished no more half cycles, its swing would stop within its ten periods.
pub spec fn has_time_left(monitor: Monitor) -> Bool {
  if ready_for(monitor) is some(time) and monitor.detector.swing is some(swing) {
    time - monitor.detector.since_half_cycle + swing.period * 3 / 2 <= swing.period * 10
  }
}

// Returns true if the sample shows that a half cycle is over.
pub fn Monitor.observe(
  edit self,
  sample: Sample,
  options: Options,
  edit events: List<Event>,
) -> Bool {
  proved require events.is_empty(), is_grounded(self), is_wait_sound(self)
  proved require if @latest is some(latest) { latest.time < sample.time }

  claim has_same_settings(self, old self) and identical(@group, old @group)
  claim if not reads_outside(sample, @detector.noise_band) { not result }
  claim if @gain.is_under_trial() { (old self).gain.is_under_trial() }
  claim every event in events { is_faithful(event, old self, self) }
  claim identical(@gain.kept, old @gain.kept) or any event in events { event is :keep(_, _) }
  claim if (old self).gain.is_under_trial() and not @gain.is_under_trial() {
    any event in events { event is :keep(_, _) }
  }

  claim counts_sample(old self, self, sample)
  claim every event in events {
    if event is :keep(_, gain) { may_keep(old self, gain, sample, options) }
  }

  claim every event in events {
    if event is :restore(_, _, :output_idle) { may_be_idle(old self, sample) }
  }

  claim announces(events, old self, self)
  claim remembers(events, old self, self, sample.time)
  claim is_grounded(self)
  claim is_wait_sound(self)
  claim counts_readiness(old self, self, sample.time)
  claim if has_time_left(old self) and not result { has_time_left(self) }
  claim if result and ready_for(self) is not none { has_lasted(self, sample.time) }
  claim if result { @detector.since_half_cycle == 0s }
  claim if is_due(old self, sample) { not is_lowered(self) }
  claim if @detector.swing is not none {
    if (old self).detector.swing is none {
      result
    } else {
      has_sources(self) == has_sources(old self)
    }
  }

  // A loop rests after a `keep`, so the sample that ends one trial can't start the next.
  claim if (old self).gain.is_under_trial() and not @gain.is_under_trial() { @waited < 0 }

  previous = replace(edit @latest, sample) else return false
  interval = Interval { from: previous, to: sample }
  was_swinging = @detector.swing is not none
  half = @detector.follow(interval)
  @announce_swing(was_swinging, edit events)
  @diagnosis.pass_time(interval.length(), @detector.swing is none and not @gain.is_under_trial())

  if half is not none { @review(interval, options) }
  if @gain.follow(interval, half, options) is some(verdict) {
    @conclude(verdict, edit events)
    @diagnosis.learn(verdict, @gain, options)
    if verdict is :keep and @detector.swing is some(remnant) { @diagnosis.note_remnant(remnant) }
    @evidence = @diagnosis.trial_evidence()
    @report(edit events)
  }

  if @gain.stage is :proposed(_) and not @is_suspect(options) { @abandon(:withdrawn, edit events) }
  half is not none
}

fn Monitor.announce_swing(edit self, was_swinging: Bool, edit events: List<Event>) {
  match (was_swinging, @detector.swing) {
    (false, some(swing)) => {
      @diagnosis.note_new_swing()
      @evidence = if @gain.is_under_trial() { @diagnosis.trial_evidence() } else { :pending }
      @following = none
      @cause = @evidence.cause(is_follower: false)
      @swinging_since = @latest?.time
      events.push(:swinging(@name, swing.period))
    }
    (true, none) => events.push(:stopped(@name))
    else => {}
  }
}

// Brings the diagnosis and the wait up to date, at the end of a half cycle. The cause isn't
// reported until `follow_sources`, since a loop's sources depend on the group that it's then put
// in.
fn Monitor.review(edit self, interval: Interval, options: Options) {
  if @gain.is_under_trial() { return }
  if @detector.swing is some(swing) {
    // Until the loop has rested, a swing may only look different because of the last trial.
    if @waited >= 0 { @diagnosis.reconsider(swing, options) }
    if @diagnosis.can_judge(swing, options) {
      @evidence = @diagnosis.evidence(swing, @has_room(options))
    }
  }

  is_ready = @is_suspect(options) and @is_persistent()
  @waited = if is_ready { @waited + 1 } else { min(@waited + 1, 0) }

  // A swing can outlive a gap in its feed, and mustn't be overdue because of that.
  was_silent = @detector.swing is some(swing) and interval.length() > swing.longest_pause()
  now = interval.to.time
  if not is_ready or was_silent {
    @unready_at = now
  } else if @waited <= 0 and @detector.swing is some(swing) and @trial_seen_at is some(seen) {
    // A calm has no cycles, so it can leave some of a rest over. That doesn't put off the deadline.
    resting_at = min(now, seen + swing.period * rest_cycles)
    @unready_at = max(resting_at, @unready_at else resting_at)
  }
}

fn Monitor.report(edit self, edit events: List<Event>) {
  cause = @evidence.cause(is_follower: @following is not none)
  if cause is some(known) and cause != @cause { events.push(:diagnosed(@name, known)) }
  @cause = cause
}

// `previous` is the time of the sample before the latest.
pub fn Monitor.note_sources(edit self, take sources: List<Text>, previous: Moment) {
  if @following is none and not sources.is_empty() { @following = Box.of(Following.new()) }
  if edit @following is some(following) { following.update(sources, previous) }
}

// Acts on the loop's sources after a sample. A follower isn't ready, but its rest goes on.
pub fn Monitor.follow_sources(edit self, edit events: List<Event>) {
  period = @detector.swing?.period else return
  now = @latest?.time else return
  if edit @following is some(following) {
    has_settled = following.settle(now, period)
    if not following.sources.is_empty() {
      @waited = min(@waited, 0)
      @unready_at = now
      if has_settled { events.push(:follows(@name, following.sources)) }
    } else if has_settled {
      @following = none
    }
  }

  @report(edit events)
}

// Whether a lower gain is worth a try.
fn Monitor.is_suspect(self, options: Options) -> Bool {
  @detector.swing is some(swing) and @diagnosis.calls_for_trial(swing) and @has_room(options)
}

// Whether the swing has gone on for long enough, given the gains that have been kept.
fn Monitor.is_persistent(self) -> Bool {
  claim result == (@latest is some(latest) and has_lasted(self, latest.time))

  @detector.swing is some(swing)
    and @swinging_since is some(since)
    and @latest is some(latest)
    and latest.time - since >= swing.period * cycles_per_keep * @gain.keeps
}

fn Monitor.has_room(self, options: Options) -> Bool {
  @gain.after_cut(@diagnosis.next_gain_ratio(options)) is not none
}

// A swing is usually largest where it starts, so the loop that's furthest outside its noise band
// goes first. But one whose trials keep being called off mustn't hold up the others.
pub fn Monitor.bid(self) -> Bid? {
  claim if result is some(bid) and bid.urgency is not :early {
    @latest is some(latest) and is_established(self, latest.time)
  }

  swing = try @detector.swing
  if @waited <= 0 or not @is_persistent() { return none }
  rank = (-@void_trials, swing.size / @detector.noise_band)
  urgency = @urgency(swing, try @swinging_since, (try @latest).time)
  Bid { rank, urgency, waited: @waited }
}

fn Monitor.urgency(self, swing: Swing, recognized: Moment, now: Moment) -> Urgency {
  ready_for = now - max(recognized, @unready_at else recognized)

  // The error may pause inside the noise band, where the loop stays ready but can't be advised.
  at_worst = ready_for + swing.longest_pause()
  limit = swing.period * most_ready_cycles
  if at_worst > limit { return :overdue }
  if not @has_bid_enough() or now - recognized < swing.period * bidding_cycles { return :early }

  // A better loop needs up to half a period to leave its band and take the turn.
  if at_worst + swing.period / 2 >= limit { :late } else { :due }
}

fn Monitor.has_bid_enough(self) -> Bool { @waited > 2 * bidding_cycles }

// A loop that may be tried bids with each sample outside its band, so that it misses no last call.
pub fn Monitor.is_eager(self, sample: Sample) -> Bool {
  @has_bid_enough() and not @gain.is_under_trial() and is_outside(sample, @detector.noise_band)
}

pub fn Monitor.note_trial(edit self) { @trial_seen_at = @latest?.time }

pub fn Monitor.start_resting(edit self) {
  @note_trial()
  @waited = -2 * rest_cycles
}

pub fn Monitor.propose(edit self, options: Options, edit events: List<Event>) {
  ratio = @diagnosis.next_gain_ratio(options)
  lower = @gain.propose(ratio) else panic("a suspect's gain has room for a cut")
  events.push(:lower(@name, @gain.kept, lower))
}

// Notes that the controller now has this gain. Returns false if that was never asked for.
pub fn Monitor.confirm(edit self, value: F64) -> Bool {
  match @gain.stage {
    :proposed(lower) if value == lower => {
      before = @detector.swing else panic("a proposal is withdrawn when the swing stops")
      @diagnosis.note_trial(before)
      @gain.begin_trial(before, @detector.noise_band)
    }
    :restoring(_) if value == @gain.kept => @gain.finish_restoring()
    // A confirmation may come twice, or after the trial has been called off.
    else => return value == @gain.recommended() or value == @gain.on_trial()
  }

  true
}

// Lets go of a loop whose samples stopped so long before `now` that it could be doing anything.
pub fn Monitor.expire(edit self, now: Moment, edit events: List<Event>) {
  latest = @latest else return
  swing = if @gain.stage is :trying(_, trial) { trial.before } else { @detector.swing else return }
  if not swing.could_hide_in(now - latest.time) { return }

  was_swinging = @detector.swing is not none
  @detector = Detector.new(@detector.noise_band)
  @announce_swing(was_swinging, edit events)
  @abandon(:missing_samples, edit events)
}

pub fn Monitor.abandon(edit self, reason: Reason, edit events: List<Event>) {
  if @gain.abandon() { @conclude(:restore(reason), edit events) }
}

fn Monitor.conclude(edit self, verdict: Verdict, edit events: List<Event>) {
  @start_resting()
  @void_trials = if verdict is :restore(reason) and reason.is_void() { @void_trials + 1 } else { 0 }
  events.push(match verdict {
    :keep => :keep(@name, @gain.kept)
    :restore(reason) => :restore(@name, @gain.kept, reason)
  })
}
