// Detects sustained oscillation in feedback loops, recommends a lower gain, and keeps the change
// only if the swinging really eases.
//
// The watchdog reads no clock and touches no controller. Give it samples, and act on the events
// that it returns.

pub module

import ./src/diagnosis
import ./src/events
import ./src/groups { GroupId, Groups }
import ./src/monitor { Monitor }
import ./src/options
import ./src/tally

pub type Fraction = options.Fraction

pub type Sample = tally.Sample
pub type Event = events.Event
pub type Cause = diagnosis.Cause
pub type Options = options.Options

// Errors are squared and summed over time, which could overflow for larger numbers.
const largest_value = 1e100

pub data Settings {
  // How far the measurement may be from its target, to either side, and still count as noise.
  noise_band: F64,
}

// Why a call was refused. A refused call changes nothing.
pub type Refusal = unknown_loop | already_watched | bad_noise_band | bad_sample | out_of_order

Refusal is Shown {
  fn text(self) -> Text {
    match self {
      :unknown_loop => "no loop with that name is being watched"
      :already_watched => "a loop with that name is already being watched"
      :bad_noise_band => "the noise band must be finite, and at least 0"
      :bad_sample => "a sample's values must be numbers from -1e100 to 1e100"
      :out_of_order => "a sample must be later than its loop's previous one"
    }
  }
}

pub data Status {
  period: Duration?,  // This is none unless the loop is swinging.
  group: GroupId?,
  cause: Cause?,  // Of the latest swing, even if that has stopped. This is none until it's known.
}

// Loops that share a period, and so may share a cause.
pub data Group { id: GroupId, period: Duration, members: List<Text> }

pub type Watchdog { options: Options, monitors: Map<Text, Monitor>, grouping: Groups }

pub fn Watchdog.new(options: Options = Options {}) -> Watchdog {
  Watchdog { options, monitors: Map(), grouping: Groups.new() }
}

pub fn Watchdog.watch(edit self, name: Str, settings: Settings) fails Refusal {
  if @monitors.has(name) { fail :already_watched }
  if not (settings.noise_band.is_finite() and settings.noise_band >= 0.0) { fail :bad_noise_band }
  @monitors[name] = Monitor.new(name, settings.noise_band)
}

pub fn Watchdog.unwatch(edit self, name: Str) fails Refusal {
  monitor = @monitors.swap_remove(name) else fail :unknown_loop
  if monitor.group is some(id) { @grouping.leave(id) }
}

// Takes a loop's next sample, and returns what has changed for that loop. That's usually nothing.
pub fn Watchdog.observe(edit self, name: Str, sample: Sample) -> List<Event> fails Refusal {
  edit monitor = @monitors.get(name) else fail :unknown_loop
  if not is_in_range(sample) { fail :bad_sample }
  if monitor.latest is some(latest) and sample.time <= latest.time { fail :out_of_order }

  var news = List<Event>()
  has_turned = monitor.observe(sample, edit news)
  if has_turned or monitor.detector.swing is none {
    monitor.group = @grouping.place(monitor.group, monitor.detector.swing?.period, @options)
  }

  news
}

fn is_in_range(sample: Sample) -> Bool {
  [sample.target, sample.measurement, sample.output].all(value => value.abs() <= largest_value)
}

// Returns none if the loop isn't being watched.
pub fn Watchdog.status(self, name: Str) -> Status? {
  monitor = try @monitors.get(name)
  Status { period: monitor.detector.swing?.period, group: monitor.group, cause: monitor.cause }
}

// Returns the groups, with the shortest period first.
pub fn Watchdog.groups(self) -> List<Group> {
  var members = Map<GroupId, List<Text>>()
  for name, monitor in @monitors {
    if monitor.group is some(id) { members.get_or_insert(id, []).push(name) }
  }

  var all =
    members.map((id, names) => Group { id, period: @grouping.period(id), members: names.sorted() })
  all.sort_by(group => group.period)
  all
}
