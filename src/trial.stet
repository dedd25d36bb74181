// Measures a loop under a lower gain, and judges whether that helped.

import ./band { is_mean_outside }
import ./crossings { HalfCycle }
import ./options { Options }
import ./runaway { Runaway }
import ./stillness { Stillness }
import ./swing { Swing, drift, regular_period }
import ./tally { Interval, Tally }
import ./terms/standstills { ends_in_suspect_standstill, is_suspect_after }
import ./terms/trials {
  came_closer, earns_keep, kept_pace, measured, measured_last, records, shrank,
}

// A trial waits for the change to take effect, and then measures. Both are in periods of the swing.
pub const settling_cycles = 3
const measured_cycles = 5

// With fewer samples than this to a period, they can all land near the crossings and hide a swing.
const fewest_samples = 3

pub type Verdict = keep | restore(Reason)

// Why the previous gain has to come back.
pub type Reason =
  // The swing didn't ease enough.
  | no_better
  // It didn't ease enough, and its period moved with the gain.
  | period_shifted
  // It didn't ease enough, and the output worked as hard as before, as it does at its limits.
  | saturated
  // It eased and came back, or it neither eased enough nor went on regularly.
  | uneven
  // The swing eased, but the mean error grew, or it stayed outside the band and shrank too little.
  | off_target
  // The error grew so much that the trial was cut short.
  | worse
  // The rest say nothing about the gain, since the comparison wasn't fair.
  | target_moved
  | output_idle
  | missing_samples
  // The swing faded or changed before the lower gain was confirmed.
  | withdrawn
  | canceled

pub fn Reason.is_void(self) -> Bool {
  match self {
    :no_better | :period_shifted | :saturated | :uneven | :off_target | :worse => false
    :target_moved | :output_idle | :missing_samples | :withdrawn | :canceled => true
  }
}

pub type Trial {
  pub readonly before: Swing,
  gain_ratio: F64,  // The trial's gain, as a share of the previous one.
  pub readonly noise_band: F64,
  pub readonly stillness: Stillness = Stillness.new(),
  runaway: Runaway,
  pub readonly whole: Tally = Tally.empty(),
  pub readonly after: Tally = Tally.empty(),  // This and the next leave out the settling time.
  halves: List<HalfCycle> = [],
  pub readonly ending: Tally = Tally.empty(),  // From the start of the last measured period.
}
  claim @stillness.is_suspicious == ends_in_suspect_standstill(@stillness.history, @noise_band)

pub fn Trial.new(before: Swing, gain_ratio: F64, noise_band: F64) -> Trial {
  Trial { before, gain_ratio, noise_band, runaway: Runaway.new(before) }
}

// Takes the next interval, and any half cycle that it completed. Returns none until it can judge.
pub fn Trial.follow(edit self, interval: Interval, half: HalfCycle?, options: Options) -> Verdict? {
  claim identical(@before, old @before)
  claim if result == :keep { earns_keep(old self, interval, options) }
  claim if result == :restore(:output_idle) { is_suspect_after(old self, interval) }
  claim if result is some(:restore(:no_better | :period_shifted | :saturated)) {
    not shrank(@before, measured(old self, interval), options)
  }

  claim if result == :restore(:off_target) {
    not came_closer(@before, measured(old self, interval), @noise_band, options)
  }

  // A feed that slowed is no ground for blame either, and one that didn't is only void for a gap.
  claim if result
      is some(:restore(:no_better | :period_shifted | :saturated | :uneven | :off_target)) {
    kept_pace(@before, measured(old self, interval))
  }

  claim if result == :restore(:missing_samples) {
    interval.length() > @before.period * 3 / 4
      or not kept_pace(@before, measured(old self, interval))
  }

  claim if result is none {
    identical(@whole, (old @whole).plus(interval))
      and identical(@after, measured(old self, interval))
      and identical(@ending, measured_last(old self, interval))
      and records(old self, self, interval)
  }

  if @before.could_hide_in(interval.length()) { return :restore(:missing_samples) }
  @record(interval, half)
  @judge(options)
}

fn Trial.record(edit self, interval: Interval, half: HalfCycle?) {
  tally = interval.tally()
  if @whole.seconds >= @seconds_in(settling_cycles) {
    @after.add(tally)
    if half is some(finished) { @halves.push(finished) }
  }

  if @after.seconds > @seconds_in(measured_cycles - 1) { @ending.add(tally) }
  @whole.add(tally)
  @stillness.follow(interval, @noise_band)
  @runaway.follow(@whole)
}

// Returns none if the trial has to go on. If several reasons apply, the first one is given.
fn Trial.judge(self, options: Options) -> Verdict? {
  is_idle = @stillness.is_idle(@before.period)
  has_tripled = @runaway.has_tripled()

  // The loop may have just gone to manual, so the verdict waits for a still output to move.
  is_due = @after.seconds >= @seconds_in(measured_cycles) and not @stillness.is_suspicious
  if not (is_due or is_idle or has_tripled) { return none }

  if @has_target_moved() { return :restore(:target_moved) }
  if is_idle { return :restore(:output_idle) }
  if has_tripled { return :restore(:worse) }
  if @has_feed_slowed() { return :restore(:missing_samples) }
  if not has_eased(@before, @after, options) { return :restore(@explain_failure(options)) }
  has_stayed_eased = @ending.error_swing() < easing_goal(@before, options)
  if not has_stayed_eased { return :restore(:uneven) }
  if @has_come_closer(options) { :keep } else { :restore(:off_target) }
}

fn Trial.seconds_in(self, cycles: Int) -> F64 { F64(cycles) * @before.period.float_seconds() }

fn easing_goal(before: Swing, options: Options) -> F64 { before.size * (1.0 - options.easing) }

// A swing that was already fading earns the trial no credit for fading further.
fn has_eased(before: Swing, after: Tally, options: Options) -> Bool {
  // From the middle of the cycles before the trial to the middle of the measured ones.
  trend = before.growth.powi(settling_cycles + measured_cycles)
  goal = easing_goal(before, options)
  after.error_swing() < goal and after.error_swing() < goal * trend
}

// An error that's stuck has no swing, and may be as large as ever.
fn Trial.has_come_closer(self, options: Options) -> Bool {
  error = @after.mean_error()
  has_shrunk = error < @before.mean_error * (1.0 - options.easing)
  error <= @before.mean_error and (has_shrunk or not is_mean_outside(@after, @noise_band))
}

// A trial is longer than the cycles before it, so a steady ramp covers up to twice as much.
fn Trial.has_target_moved(self) -> Bool {
  @whole.target_swing() > 2.0 * @before.target_swing + @before.size / 2.0
}

// A sparse feed still gives a fair comparison if it has three quarters of its earlier rate.
fn Trial.has_feed_slowed(self) -> Bool {
  gap = @after.mean_gap() else panic("a trial that's due has measured samples")
  gap * fewest_samples > @before.period and gap * 3 > @before.mean_gap * 4
}

fn Trial.explain_failure(self, options: Options) -> Reason {
  regular = regular_period(@halves)

  // Only a regular swing can be told from a drift. Without one, the drift is taken to have gone on.
  output_drift = if regular is none {
    @before.output_drift
  } else {
    drift(@halves, half => half.mean_output())
  }

  // A controller that's within its limits eases off in proportion to its gain.
  if @after.effort(output_drift) > @before.effort * (1.0 + @gain_ratio) / 2.0 { return :saturated }
  period = regular else return :uneven
  if options.is_same_period(period, @before.period) { :no_better } else { :period_shifted }
}
