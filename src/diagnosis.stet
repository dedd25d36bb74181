// Works out why a loop is swinging, from its signals and from what its trials have shown.

import ./gain { Gain }
import ./options { Options }
import ./swing { Swing }
import ./trial { Verdict }

pub type Cause =
  // The loop's own dynamics: a lower gain eased the swing, or changed its period.
  | tuning
  // The target swings with the same period, by enough to explain the error.
  | moving_target
  // Something else drives the swing, which may be another loop.
  | disturbance
  // No trial can tell, since there's no room for another cut or a lower gain wasn't safe.
  | unclear

// What a loop's own signals and trials say about its swing.
pub type Evidence =
  | shows(Cause)
  | pending  // Nothing yet, but a trial might.
  | no_room  // Nothing, and the gain has no room for one.

pub fn Evidence.cause(self, is_follower: Bool) -> Cause? {
  match self {
    :shows(cause) => cause
    :pending | :no_room if is_follower => :disturbance
    :pending => none
    :no_room => :unclear
  }
}

// A well-tuned loop's error is at most about twice the swing of its target.
const most_amplification = 2.0

// Once a trial has ruled out tuning, a target is blamed even if the error is this much larger.
const resonant_amplification = 5.0

// An output that ignores the gain is saturated at any cut, so the cuts stop after this many.
const most_saturated_trials = 5

// What the trials showed is forgotten after this many periods without a swing.
const remembered_cycles = 100

// Returns the cause, if the signals show it without a trial.
fn evident_cause(swing: Swing) -> Cause? {
  if swing.size <= most_amplification * swing.periodic_target {
    :moving_target
  } else if swing.effort == 0.0 {
    :disturbance  // A controller whose output doesn't swing can't be driving anything.
  } else {
    none
  }
}

fn outside_cause(swing: Swing) -> Cause {
  if swing.size <= resonant_amplification * swing.periodic_target {
    :moving_target
  } else {
    :disturbance
  }
}

type Finding =
  | nothing
  | helped
  | cut_deeper(gain_ratio: F64)
  | closed(Cause)  // Another trial of the same swing would only repeat the last.

pub type Diagnosis {
  finding: Finding = :nothing,
  tried: Swing? = none,        // The swing that the latest trial began with.
  has_repeated: Bool = false,  // Whether a trial that an upset may have spoiled got a second try.
  saturated_trials: Int = 0,
  calm_for: Duration = 0s,
}

pub fn Diagnosis.new() -> Diagnosis { Diagnosis {} }

// It can't if all that it has to go on is a trial of some other swing.
pub fn Diagnosis.can_judge(self, swing: Swing, options: Options) -> Bool {
  evident_cause(swing) is not none or @is_about(swing, options)
}

pub fn Diagnosis.evidence(self, swing: Swing, has_room: Bool) -> Evidence {
  if (evident_cause(swing) else @proven_cause()) is some(cause) { return :shows(cause) }
  if has_room { :pending } else { :no_room }
}

pub fn Diagnosis.trial_evidence(self) -> Evidence {
  if @proven_cause() is some(cause) { :shows(cause) } else { :pending }
}

fn Diagnosis.proven_cause(self) -> Cause? {
  match @finding {
    :nothing | :cut_deeper(_) => none
    :helped => :tuning
    :closed(cause) => cause
  }
}

pub fn Diagnosis.calls_for_trial(self, swing: Swing) -> Bool {
  swing.is_sustained and evident_cause(swing) is none and @finding is not :closed(_)
}

pub fn Diagnosis.next_gain_ratio(self, options: Options) -> F64 {
  if @finding is :cut_deeper(ratio) { ratio } else { options.gain_ratio }
}

pub fn Diagnosis.note_tried_swing(edit self, before: Swing) { @tried = before }

pub fn Diagnosis.learn(edit self, verdict: Verdict, gain: Gain, options: Options) {
  :restore(reason) = verdict else {
    @finding = :helped
    @has_repeated = false
    return
  }

  // One upset can make a cure look like either of these.
  if reason is :uneven | :off_target and not @has_repeated {
    @has_repeated = true
    return
  }

  if reason is :saturated { @saturated_trials += 1 }
  ratio = @next_gain_ratio(options)
  @finding = match reason {
    // If the cut was stopped less than halfway, too little was tried to rule tuning out.
    :no_better | :uneven if not gain.has_room_for_half(ratio) => :closed(:unclear)
    :no_better | :uneven =>
      :closed(outside_cause(@tried else panic("a trial is noted as it begins")))
    // An outside disturbance keeps its own period, whatever the gain.
    :period_shifted => :closed(:tuning)
    :off_target => :closed(:tuning)  // The swing did ease, though not at a price worth paying.
    // A gain that's far too high still drives the output from limit to limit after one cut.
    :saturated if gain.has_room_to_spare(ratio) and @saturated_trials < most_saturated_trials =>
      :cut_deeper(ratio * options.gain_ratio)
    :saturated | :worse => :closed(:unclear)
    :target_moved | :output_idle | :missing_samples | :withdrawn | :canceled => return
  }
}

// What's left of a swing under a kept gain is still that swing, though its period may have moved.
pub fn Diagnosis.note_remnant(edit self, remnant: Swing) {
  if edit @tried is some(tried) { tried.period = remnant.period }
}

// The swing that a keep ended may have been a passing burst, so it says nothing about the next.
pub fn Diagnosis.note_new_swing(edit self) {
  if @finding is :helped { @finding = :nothing }
}

// A swing with another period, or twice the size, may have another cause. So may one that has
// outlasted the target's swing that it was blamed on.
fn Diagnosis.is_about(self, swing: Swing, options: Options) -> Bool {
  tried = @tried else return true
  has_outlasted_target = @proven_cause() == :moving_target
    and swing.size > 2.0 * resonant_amplification * swing.periodic_target
  options.is_same_period(swing.period, tried.period)
    and swing.size <= 2.0 * tried.size
    and not has_outlasted_target
}

pub fn Diagnosis.reconsider(edit self, swing: Swing, options: Options) {
  if not @is_about(swing, options) { self = Diagnosis {} }
}

pub fn Diagnosis.pass_time(edit self, length: Duration, is_calm: Bool) {
  @calm_for = if is_calm { @calm_for + length } else { 0s }
  if @tried is some(tried) and @calm_for > tried.period * remembered_cycles { self = Diagnosis {} }
}
