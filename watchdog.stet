// Detects sustained oscillation in feedback loops, recommends a lower gain, and keeps the change
// only if the swinging really eases.
//
// The watchdog reads no clock and touches no controller. Give it samples, and act on the events
// that it returns.

pub module

part src/terms/calls

import ./src/coordination { heed_links, regroup, release_turn, seek_turn }
import ./src/decimals { Decimals, is_usable }
import ./src/diagnosis
import ./src/events
import ./src/gain { Gain }
import ./src/groups { GroupId, Groups }
import ./src/links { adds_link, isolates, removes_link }
import ./src/monitor { Monitor }
import ./src/options
import ./src/tally
import ./src/terms/advice { announces, is_lowered, lowers, restores }
import ./src/terms/loops { is_grounded, is_tracked, keeps_turns }
import ./src/terms/noise { reads_outside, swings_outside }
import ./src/terms/standstills { may_be_idle }
import ./src/terms/trials {
  counts_sample, is_due, is_lost, may_keep, measures_nothing, starts_if_advised,
}
import ./src/terms/waits {
  counts_readiness, has_time_left, has_waited_for_keeps, is_established, is_wait_sound, ready_for,
  remembers,
}
import ./src/tracer { Tracer, keeps_track_of_others }
import ./src/trial
import ./src/turns { Turns }

pub type Fraction = options.Fraction

pub type Sample = tally.Sample
pub type Event = events.Event
pub type Cause = diagnosis.Cause
pub type Reason = trial.Reason
pub type Options = options.Options

// Errors are squared and summed over time, which could overflow for larger numbers.
const largest_value = 1e100

pub data Settings {
  gain: F64,   // What the controller has now. For one that acts in reverse, leave off the sign.
  floor: F64,  // To watch a loop without ever trying it, make this the same as `gain`.
  // How far the measurement may be from its target, to either side, and still count as noise.
  noise_band: F64,
  // How many decimals the controller takes, from 0 to 6. Lower gains are rounded down to fit.
  decimals: Int? = none,
}

// Why a call was refused. A refused call changes nothing.
pub type Refusal =
  | unknown_loop
  | already_watched
  | bad_gain
  | bad_noise_band
  | bad_sample
  | out_of_order
  | not_recommended
  | under_trial
  | circular_link
  | bad_decimals

Refusal is Shown {
  fn text(self) -> Text {
    match self {
      :unknown_loop => "no loop with that name is being watched"
      :already_watched => "a loop with that name is already being watched"
      :bad_gain => "the gain must be finite, with 0 <= floor <= gain"
      :bad_noise_band => "the noise band must be finite, and at least 0"
      :bad_sample => "a sample's values must be numbers from -1e100 to 1e100"
      :out_of_order => "a sample must be later than its loop's previous one"
      :not_recommended => "that isn't the gain that was recommended"
      :under_trial => "the loop is under trial, so its gain has to be kept or restored first"
      :circular_link => "a loop can't feed itself, directly or through other loops"
      :bad_decimals => "the decimals must be from 0 to 6, or left out"
    }
  }
}

pub data Status {
  gain: F64,       // What the controller should have now.
  kept_gain: F64,  // What it goes back to if a trial doesn't help.
  floor: F64,
  noise_band: F64,
  is_under_trial: Bool,  // From a `lower` event until a `keep`, or until a `restore` is confirmed.
  period: Duration?,     // This is none unless the loop is swinging.
  group: GroupId?,
  cause: Cause?,  // Of the latest swing, even if that has stopped. This is none until it's known.
  // The loops that its swing seems to come from, sorted by name. They're upstream of it and
  // swinging in its group, and follow no loop themselves.
  sources: List<Text>,
  fed_by: List<Text>,  // The loops that feed it directly, sorted by name.
}

// Loops that share a period, and so may share a cause.
pub data Group { id: GroupId, period: Duration, members: List<Text> }

pub type Watchdog {
  options: Options,
  monitors: Map<Text, Monitor>,
  grouping: Groups,
  turns: Turns,
  tracer: Tracer,
}
  // A loop under trial holds its group's turn, and a turn has only one holder.
  claim every name, monitor in @monitors {
    if monitor.gain.is_under_trial() { monitor.group is some(id) and @turns.holder(id) == name }
  }
  // A group only ever waits for one of its own loops that's still under trial.
  claim every id: GroupId {
    if @turns.holder(id) is some(name) {
      @monitors.get(name) is some(monitor) and monitor.group == id and monitor.gain.is_under_trial()
    }
  }
  claim every name, monitor in @monitors { monitor.name == name and is_grounded(monitor) }
  claim every _, monitor in @monitors { is_wait_sound(monitor) and has_time_left(monitor) }
  // No loop is ever left ready for over ten periods.
  claim every _, monitor in @monitors {
    if ready_for(monitor) is some(time) and monitor.detector.swing is some(swing) {
      time <= swing.period * 10
    }
  }
  // The links name only watched loops. Links claims that they never form a circle.
  claim every from: Text, to: Text {
    if @tracer.links.feeds(from, to) { @monitors.has(from) and @monitors.has(to) }
  }
  claim every name, monitor in @monitors { is_tracked(name, monitor, @tracer) }
  claim every pub method { identical(@options, old @options) }

pub fn Watchdog.new(options: Options = Options {}) -> Watchdog {
  claim identical(result.options, options) and result.monitors.is_empty()

  Watchdog {
    options,
    monitors: Map(),
    grouping: Groups.new(),
    turns: Turns.new(),
    tracer: Tracer.new(),
  }
}

pub fn Watchdog.watch(edit self, name: Str, settings: Settings) fails Refusal {
  claim succeeds == (is_valid(settings) and (old self).standing(name) is none)
  claim if succeeds { starts_from(@standing(name), settings) } else { identical(self, old self) }
  claim if succeeds { @monitors[name].gain.keeps == 0 }
  claim others_are_untouched(old self, self, name)

  if @monitors.has(name) { fail :already_watched }
  @monitors[name] = new_monitor(name, settings)
}

// Starts a loop afresh, after its gain, floor or noise band was changed by hand. This drops any
// trial without restoring anything, since the new gain is the one that's wanted.
pub fn Watchdog.retune(edit self, name: Str, settings: Settings) fails Refusal {
  claim succeeds == (is_valid(settings) and (old self).standing(name) is not none)
  claim if succeeds { starts_from(@standing(name), settings) } else { identical(self, old self) }
  claim if succeeds { @monitors[name].gain.keeps == 0 }
  claim others_are_untouched(old self, self, name)
  claim identical(@tracer.links, old @tracer.links)

  edit monitor = @monitors.get(name) else fail :unknown_loop
  previous = replace(edit monitor, new_monitor(name, settings))
  @tracer.move(name, previous.swinging_group(), none)
  if previous.group is some(id) {
    @turns.release(id, name)
    @grouping.leave(id, name)
  }
}

pub fn Watchdog.unwatch(edit self, name: Str) fails Refusal {
  claim succeeds == ((old self).standing(name)?.is_under_trial == false)
  claim if succeeds { @standing(name) is none } else { identical(self, old self) }
  claim others_are_untouched(old self, self, name)
  claim if succeeds { isolates((old @tracer).links, @tracer.links, name) }

  monitor = @monitors.get(name) else fail :unknown_loop
  if monitor.gain.is_under_trial() { fail :under_trial }
  if monitor.group is some(id) { @grouping.leave(id, name) }
  @tracer.move(name, monitor.swinging_group(), none)
  @tracer.isolate(name)
  _ = @monitors.swap_remove(name)
}

// Says that one loop feeds another, so that a swing in the first may be passed on to the second.
pub fn Watchdog.link(edit self, from: Str, to: Str) fails Refusal {
  spec is_known = (old @monitors).has(from) and (old @monitors).has(to)
  spec is_circle = from == to or (old @tracer).links.is_upstream(to, from)

  claim if not is_known {
    fails :unknown_loop
  } else if is_circle {
    fails :circular_link
  } else {
    succeeds
  }

  claim if fails or (old @tracer).links.feeds(from, to) { identical(self, old self) }
  claim if succeeds { adds_link((old @tracer).links, @tracer.links, from, to) }

  // Links never end a trial, or withdraw advice.
  claim identical(@monitors, old @monitors)

  if not (@monitors.has(from) and @monitors.has(to)) { fail :unknown_loop }
  was_active = @tracer.is_active
  if not @tracer.link(from, to) { fail :circular_link }

  // The tracer ignores swings until the first link, so it's now told of those that are going on.
  if was_active { return }
  for name, monitor in @monitors { @tracer.move(name, none, monitor.swinging_group()) }
}

// Takes back a link, if there is one.
pub fn Watchdog.unlink(edit self, from: Str, to: Str) fails Refusal {
  claim succeeds == ((old @monitors).has(from) and (old @monitors).has(to))
  claim if not (old @tracer).links.feeds(from, to) { identical(self, old self) }
  claim removes_link((old @tracer).links, @tracer.links, from, to)
  claim identical(@monitors, old @monitors)

  if not (@monitors.has(from) and @monitors.has(to)) { fail :unknown_loop }
  @tracer.unlink(from, to)
}

// Takes a loop's next sample, and returns what has changed for that loop. That's usually nothing.
pub fn Watchdog.observe(edit self, name: Str, sample: Sample) -> List<Event> fails Refusal {
  spec was = (old self).standing(name)

  // Refusals, and what's left alone.
  claim succeeds == (is_measurable(sample) and (old self).comes_next(name, sample.time))
  claim if fails { identical(self, old self) }
  claim others_are_untouched(old self, self, name)

  // Any event. Each step of a trial is announced once, and names the right gains.
  claim if succeeds { announces(result, (old @monitors)[name], @monitors[name]) }
  claim if succeeds {
    was is some(before)
      and @standing(name) is some(after)
      and is_fair_step(name, before, after, result)
  }

  // `lower` and the noise band. A sample inside it never starts a trial, whatever came before, and
  // advice is only given, and only stands, while the swing is outside.
  claim if succeeds and was is some(before) and not reads_outside(sample, before.noise_band) {
    not lowers(result) and (before.is_under_trial or @standing(name)?.is_under_trial == false)
  }

  claim if @monitors.get(name) is some(after) and after.gain.stage is :proposed(_) {
    swings_outside(after.detector.recent, after.detector.noise_band)
  }

  // `lower` and the wait. It doesn't come while a loop upstream is swinging in the same group,
  // until two periods after the swing was recognized, or until that has waited for each kept gain.
  claim if succeeds and lowers(result) { not @is_led(name) }
  claim if succeeds and lowers(result) { is_established(@monitors[name], sample.time) }
  claim if succeeds and lowers(result) { has_waited_for_keeps(@monitors[name], sample.time) }

  // `keep`. The gain was confirmed, and the samples since then show that the swing eased.
  claim if succeeds {
    every event in result {
      if event is :keep(_, gain) { may_keep((old @monitors)[name], gain, sample, @options) }
    }
  }

  // `restore`. A trial ends when it's due, and an output that's at rest never voids one.
  claim if succeeds and is_due((old @monitors)[name], sample) { not is_lowered(@monitors[name]) }
  claim if succeeds {
    every event in result {
      if event is :restore(_, _, :output_idle) { may_be_idle((old @monitors)[name], sample) }
    }
  }

  // The records that the claims go by are true: a trial's samples, the loop's keeps and the start
  // of its swing, and its time spent ready, which no other loop's bid can start again.
  claim if succeeds {
    counts_sample((old @monitors)[name], @monitors[name], sample)
  }

  claim if succeeds {
    remembers(result, (old @monitors)[name], @monitors[name], sample.time)
  }

  claim if succeeds {
    counts_readiness((old @monitors)[name], @monitors[name], sample.time)
  }

  edit monitor = @monitors.get(name) else fail :unknown_loop
  if not is_in_range(sample) { fail :bad_sample }
  if monitor.latest is some(latest) and sample.time <= latest.time { fail :out_of_order }

  var news = List<Event>()
  (previous, swung_in) = (monitor.latest?.time, monitor.swinging_group())
  has_turned = monitor.observe(sample, @options, edit news)
  release_turn(name, monitor, edit @turns)
  if has_turned or monitor.detector.swing is none {
    regroup(edit monitor, edit @grouping, @turns, @options)
    @tracer.move(name, swung_in, monitor.swinging_group())
  }

  // Each step below needs what the one before it kept true. The prover can't carry that through all
  // of them at once, so it's restated in between. First, the tracer knows of this loop's swing.
  prove is_tracked(name, monitor, @tracer)
  heed_links(name, edit monitor, edit @tracer, has_turned, previous else sample.time, edit news)

  // It still does, and has lost no other loop. No turn has been lost either.
  prove is_tracked(name, monitor, @tracer) and keeps_track_of_others(old @tracer, @tracer, name)
  prove keeps_turns(name, monitor, old @turns, @turns)
  if has_turned or monitor.is_eager(sample) {
    seek_turn(name, edit monitor, edit @grouping, edit @turns, edit @tracer, @options, edit news)
  }

  // Advising this loop took no turn from another, so no group has two trials.
  prove keeps_turns(name, monitor, old @turns, @turns)
  news
}

// Says that the controller now has the gain that a `lower` or `restore` event asked for.
pub fn Watchdog.confirm(edit self, name: Str, gain: F64) fails Refusal {
  claim if fails { identical(self, old self) }
  claim others_are_untouched(old self, self, name)
  claim keeps_gain((old self).standing(name), @standing(name))
  claim identical(@standing(name)?.gain, (old self).standing(name)?.gain)
  claim if succeeds {
    starts_if_advised((old @monitors)[name], @monitors[name], gain)
  }

  // A trial that wasn't kept only ends when the controller has its previous gain again.
  claim if (old self).standing(name) is some(before)
      and before.is_under_trial
      and gain != before.kept_gain {
    @standing(name)?.is_under_trial == true
  }

  // The gain that's asked for can always be confirmed, and confirming a `restore` ends the trial.
  claim if (old self).standing(name) is some(before) and gain == before.gain {
    succeeds and @standing(name)?.is_under_trial == (gain != before.kept_gain)
  }

  edit monitor = @monitors.get(name) else fail :unknown_loop
  if not monitor.confirm(gain) { fail :not_recommended }
  release_turn(name, monitor, edit @turns)
}

// Declines or stops a loop's trial, and returns the `restore` event. It returns no event if
// there's nothing to stop.
pub fn Watchdog.cancel(edit self, name: Str) -> List<Event> fails Refusal {
  claim if fails { identical(self, old self) }
  claim others_are_untouched(old self, self, name)
  claim keeps_gain((old self).standing(name), @standing(name))
  claim if succeeds {
    every event in result { restores_exactly(event, old self) }
  }

  claim if @standing(name) is some(after) { identical(after.gain, after.kept_gain) }
  claim if succeeds { measures_nothing((old @monitors)[name], @monitors[name]) }

  // Any loop can be canceled, and if its gain was lowered, the caller gets a `restore`.
  claim succeeds == (old @monitors).has(name)
  claim if succeeds { announces(result, (old @monitors)[name], @monitors[name]) }
  claim if succeeds and is_lowered((old @monitors)[name]) { result is [:restore(_, _, :canceled)] }

  edit monitor = @monitors.get(name) else fail :unknown_loop
  var news = List<Event>()
  monitor.abandon(:canceled, edit news)
  news
}

// Ends the swings and trials of loops that have gone silent. Call it now and then, with a time up
// to which you've passed on every sample that you have.
pub fn Watchdog.expire(edit self, now: Moment) -> List<Event> {
  claim every name: Text { keeps_gain((old self).standing(name), @standing(name)) }
  claim every event in result { event is :stopped(_) or restores_exactly(event, old self) }
  claim every name, before in old @monitors {
    @monitors.get(name) is some(after) and measures_nothing(before, after)
  }

  // The caller gets a `restore` for each lowered loop that has gone silent, and for no other.
  claim every name, before in old @monitors {
    if is_lost(before, now) {
      @monitors.get(name)?.gain.stage is some(:restoring(_))
        and any event in result { restores(event, before) }
    } else {
      identical(@monitors.get(name)?.gain, some(before.gain))
    }
  }

  claim every event in result {
    if event is :restore(name, _, _) {
      (old @monitors).get(name) is some(before) and is_lost(before, now)
    }
  }

  var news = List<Event>()
  for _, edit monitor in @monitors {
    invariant every name, before in old @monitors {
      if is_lost(before, now) and not _rest.has(name) {
        @monitors.get(name)?.gain.stage is some(:restoring(_))
          and any event in news { restores(event, before) }
      } else {
        identical(@monitors.get(name)?.gain, some(before.gain))
      }
    }

    invariant every event in news {
      if event is :restore(name, _, _) {
        (old @monitors).get(name) is some(before) and is_lost(before, now)
      }
    }

    swung_in = monitor.swinging_group()
    monitor.expire(now, edit news)
    if monitor.detector.swing is none { regroup(edit monitor, edit @grouping, @turns, @options) }
    @tracer.move(monitor.name, swung_in, monitor.swinging_group())
  }

  news
}

// Returns none if the loop isn't being watched.
pub fn Watchdog.status(self, name: Str) -> Status? {
  claim (result is none) == (@standing(name) is none)
  claim if result is some(status) and @standing(name) is some(standing) {
    identical((status.gain, status.kept_gain), (standing.gain, standing.kept_gain))
      and identical((status.floor, status.noise_band), (standing.floor, standing.noise_band))
      and status.is_under_trial == standing.is_under_trial
  }

  claim if result is some(status) {
    status.floor <= status.gain <= status.kept_gain
      and (status.is_under_trial or identical(status.gain, status.kept_gain))
  }

  monitor = try @monitors.get(name)
  Status {
    gain: monitor.gain.recommended(),
    kept_gain: monitor.gain.kept,
    floor: monitor.gain.floor,
    noise_band: monitor.detector.noise_band,
    is_under_trial: monitor.gain.is_under_trial(),
    period: monitor.detector.swing?.period,
    group: monitor.group,
    cause: monitor.cause,
    sources: if monitor.swinging_group() is some(id) { @tracer.sources(name, id) } else { [] },
    fed_by: @tracer.links.feeders(name).sorted(),
  }
}

// Returns the groups, with the shortest period first.
pub fn Watchdog.groups(self) -> List<Group> {
  var members = Map<GroupId, List<Text>>()
  for name, monitor in @monitors {
    if monitor.group is some(id) { members.get_or_insert(id, []).push(name) }
  }

  var all =
    members.map((id, names) => Group { id, period: @grouping.period(id), members: names.sorted() })
  all.sort_by(group => group.period)
  all
}

fn new_monitor(name: Str, settings: Settings) -> Monitor fails Refusal {
  if not (settings.noise_band.is_finite() and settings.noise_band >= 0.0) { fail :bad_noise_band }
  decimals = settings.decimals.map(count => Decimals.of(count) else fail Refusal.bad_decimals)
  gain = Gain.of(settings.gain, settings.floor, decimals) else fail :bad_gain
  Monitor.new(name, gain, settings.noise_band)
}

fn is_in_range(sample: Sample) -> Bool {
  [sample.target, sample.measurement, sample.output].all(value => value.abs() <= largest_value)
}
