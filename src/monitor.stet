// All that the watchdog keeps about one loop.

import ./auction { Bid }
import ./band { is_outside }
import ./detector { Detector }
import ./diagnosis { Cause, Diagnosis, Evidence }
import ./events { Event }
import ./following { Following }
import ./gain { Gain }
import ./groups { GroupId }
import ./options { Options }
import ./tally { Interval, Sample }
import ./terms/advice { announces, is_faithful, is_lowered }
import ./terms/loops { has_same_settings, has_sources, is_grounded }
import ./terms/noise { reads_outside }
import ./terms/standstills { may_be_idle }
import ./terms/trials { counts_sample, is_due, may_keep }
import ./terms/waits { counts_readiness, has_time_left, is_established, is_wait_sound, remembers }
import ./trial { Reason, Verdict }
import ./wait { Wait }

pub type Monitor {
  pub readonly name: Text,
  pub readonly gain: Gain,
  pub readonly detector: Detector,
  diagnosis: Diagnosis = Diagnosis.new(),
  pub readonly latest: Sample? = none,
  evidence: Evidence = :pending,
  // From a swing's first source until the going of its last has settled, so a swing that stops with
  // its sources keeps their blame. It's boxed, since a larger Monitor slows every sample.
  pub readonly following: Box<Following>? = none,
  pub readonly cause: Cause? = none,  // From those two.
  pub group: GroupId? = none,
  pub readonly wait: Wait = Wait.new(),
  void_trials: Int = 0,  // How many in a row have ended without showing anything.
}

pub fn Monitor.new(name: Str, take gain: Gain, noise_band: F64) -> Monitor {
  Monitor { name, gain, detector: Detector.new(noise_band) }
}

// The time by the loop's own clock.
fn Monitor.now(self) -> Moment {
  @latest?.time else panic("swings and trials come from samples")
}

// A loop may be in a group without swinging, since nobody leaves a group that has a trial.
pub fn Monitor.swinging_group(self) -> GroupId? {
  if @detector.swing is none { none } else { @group }
}

// Returns true if the sample shows that a half cycle is over.
pub fn Monitor.observe(
  edit self,
  sample: Sample,
  options: Options,
  edit events: List<Event>,
) -> Bool {
  proved require events.is_empty(), is_grounded(self), is_wait_sound(self)
  proved require if @latest is some(latest) { latest.time < sample.time }

  claim has_same_settings(self, old self) and identical(@group, old @group)
  claim if not reads_outside(sample, @detector.noise_band) { not result }
  claim if @gain.is_under_trial() { (old self).gain.is_under_trial() }
  claim every event in events { is_faithful(event, old self, self) }
  claim identical(@gain.kept, old @gain.kept) or any event in events { event is :keep(_, _) }
  claim if (old self).gain.is_under_trial() and not @gain.is_under_trial() {
    any event in events { event is :keep(_, _) }
  }

  claim counts_sample(old self, self, sample)
  claim every event in events {
    if event is :keep(_, gain) { may_keep(old self, gain, sample, options) }
  }

  claim every event in events {
    if event is :restore(_, _, :output_idle) { may_be_idle(old self, sample) }
  }

  claim announces(events, old self, self)
  claim remembers(events, old self, self, sample.time)
  claim is_grounded(self)
  claim is_wait_sound(self)
  claim counts_readiness(old self, self, sample.time)
  claim if has_time_left(old self) and not result { has_time_left(self) }
  claim if result { @detector.since_half_cycle == 0s }
  claim if is_due(old self, sample) { not is_lowered(self) }
  claim if @detector.swing is not none {
    if (old self).detector.swing is none {
      result
    } else {
      has_sources(self) == has_sources(old self)
    }
  }

  // A loop rests after a `keep`, so the sample that ends one trial can't start the next.
  claim if (old self).gain.is_under_trial() and not @gain.is_under_trial() { @wait.is_resting() }

  previous = replace(edit @latest, sample) else return false
  interval = Interval { from: previous, to: sample }
  was_swinging = @detector.swing is not none
  half = @detector.follow(interval)
  @announce_swing(was_swinging, edit events)
  @diagnosis.pass_time(interval.length(), @detector.swing is none and not @gain.is_under_trial())

  if half is not none and not @gain.is_under_trial() {
    @diagnose(options)
    candidate = if @is_worth_trying(options) { @detector.swing } else { none }
    @wait.pass_half_cycle(interval, candidate, @gain.keeps)
  }

  if @gain.follow(interval, half, options) is some(verdict) {
    @conclude(verdict, edit events)
    @diagnosis.learn(verdict, @gain, options)
    if verdict is :keep and @detector.swing is some(remnant) { @diagnosis.note_remnant(remnant) }
    @evidence = @diagnosis.trial_evidence()
    @report(edit events)
  }

  if @gain.stage is :proposed(_) and not @is_worth_trying(options) {
    @abandon(:withdrawn, edit events)
  }

  half is not none
}

fn Monitor.announce_swing(edit self, was_swinging: Bool, edit events: List<Event>) {
  match (was_swinging, @detector.swing) {
    (false, some(swing)) => {
      @diagnosis.note_new_swing()
      @evidence = if @gain.is_under_trial() { @diagnosis.trial_evidence() } else { :pending }
      @following = none
      @cause = @evidence.cause(is_follower: false)
      @wait.note_new_swing(@now())
      events.push(:swinging(@name, swing.period))
    }
    (true, none) => events.push(:stopped(@name))
    else => {}
  }
}

// Brings the evidence up to date, at the end of a half cycle. The cause isn't reported until
// `follow_sources`, since a loop's sources depend on the group that it's then put in.
fn Monitor.diagnose(edit self, options: Options) {
  swing = @detector.swing else return

  // Until the loop has rested, a swing may only look different because of the last trial.
  if not @wait.is_resting() { @diagnosis.reconsider(swing, options) }
  if @diagnosis.can_judge(swing, options) {
    @evidence = @diagnosis.evidence(swing, @has_room_for_next_cut(options))
  }
}

fn Monitor.report(edit self, edit events: List<Event>) {
  cause = @evidence.cause(is_follower: @following is not none)
  if cause is some(known) and cause != @cause { events.push(:diagnosed(@name, known)) }
  @cause = cause
}

// `previous` is the time of the sample before the latest.
pub fn Monitor.note_sources(edit self, take sources: List<Text>, previous: Moment) {
  if @following is none and not sources.is_empty() { @following = Box.of(Following.new()) }
  if edit @following is some(following) { following.update(sources, previous) }
}

// Acts on the loop's sources after a sample. A follower isn't ready.
pub fn Monitor.follow_sources(edit self, edit events: List<Event>) {
  period = @detector.swing?.period else return
  now = @now()
  if edit @following is some(following) {
    has_settled = following.settle(now, period)
    if not following.sources.is_empty() {
      @wait.hold_back(now)
      if has_settled { events.push(:follows(@name, following.sources)) }
    } else if has_settled {
      @following = none
    }
  }

  @report(edit events)
}

fn Monitor.is_worth_trying(self, options: Options) -> Bool {
  @detector.swing is some(swing)
    and @diagnosis.calls_for_trial(swing)
    and @has_room_for_next_cut(options)
}

fn Monitor.has_room_for_next_cut(self, options: Options) -> Bool {
  @gain.has_room_to_cut(@diagnosis.next_gain_ratio(options))
}

// A swing is usually largest where it starts, so the loop that's furthest outside its noise band
// goes first. But one whose trials keep being called off mustn't hold up the others.
pub fn Monitor.bid(self) -> Bid? {
  proved require is_wait_sound(self)

  claim if result is some(bid) and bid.urgency is not :early {
    @latest is some(latest) and is_established(self, latest.time)
  }

  swing = try @detector.swing
  :ready(ready_half_cycles) = @wait.readiness else return none
  rank = (-@void_trials, swing.size / @detector.noise_band)
  Bid { rank, urgency: try @wait.urgency(swing, @now()), ready_half_cycles }
}

// A loop that may be tried bids with each sample outside its band, so that it misses no last call.
pub fn Monitor.is_eager(self, sample: Sample) -> Bool {
  @wait.has_bid_enough() and not @gain.is_under_trial() and is_outside(sample, @detector.noise_band)
}

pub fn Monitor.note_ongoing_trial(edit self) { @wait.note_ongoing_trial(@now()) }
pub fn Monitor.start_resting(edit self) { @wait.start_resting(@now()) }

pub fn Monitor.propose(edit self, options: Options, edit events: List<Event>) {
  ratio = @diagnosis.next_gain_ratio(options)
  lower = @gain.propose(ratio) else panic("a swing that's worth trying has room for a cut")
  events.push(:lower(@name, @gain.kept, lower))
}

// Notes that the controller now has this gain. Returns false if that was never asked for.
pub fn Monitor.confirm(edit self, value: F64) -> Bool {
  match @gain.stage {
    :proposed(lower) if value == lower => {
      before = @detector.swing else panic("a proposal is withdrawn when the swing stops")
      @diagnosis.note_tried_swing(before)
      @gain.begin_trial(before, @detector.noise_band)
    }
    :restoring(_) if value == @gain.kept => @gain.finish_restoring()
    // A confirmation may come twice, or after the trial has been called off.
    else => return value == @gain.recommended() or value == @gain.on_trial()
  }

  true
}

// Lets go of a loop whose samples stopped so long before `now` that it could be doing anything.
pub fn Monitor.expire(edit self, now: Moment, edit events: List<Event>) {
  latest = @latest else return
  swing = if @gain.stage is :trying(_, trial) { trial.before } else { @detector.swing else return }
  if not swing.could_hide_in(now - latest.time) { return }

  was_swinging = @detector.swing is not none
  @detector = Detector.new(@detector.noise_band)
  @announce_swing(was_swinging, edit events)
  @abandon(:missing_samples, edit events)
}

pub fn Monitor.abandon(edit self, reason: Reason, edit events: List<Event>) {
  if @gain.abandon() { @conclude(:restore(reason), edit events) }
}

fn Monitor.conclude(edit self, verdict: Verdict, edit events: List<Event>) {
  @start_resting()
  @void_trials = if verdict is :restore(reason) and reason.is_void() { @void_trials + 1 } else { 0 }
  events.push(match verdict {
    :keep => :keep(@name, @gain.kept)
    :restore(reason) => :restore(@name, @gain.kept, reason)
  })
}
