// Detects sustained oscillation in feedback loops, recommends a lower gain, and keeps the change
// only if the swinging really eases.
//
// The watchdog reads no clock and touches no controller. Give it samples, and act on the events
// that it returns.

pub module

import ./src/events
import ./src/monitor { Monitor }
import ./src/tally

pub type Sample = tally.Sample
pub type Event = events.Event

// Errors are squared and summed over time, which could overflow for larger numbers.
const largest_value = 1e100

pub data Settings {
  // How far the measurement may be from its target, to either side, and still count as noise.
  noise_band: F64,
}

// Why a call was refused. A refused call changes nothing.
pub type Refusal = unknown_loop | already_watched | bad_noise_band | bad_sample | out_of_order

Refusal is Shown {
  fn text(self) -> Text {
    match self {
      :unknown_loop => "no loop with that name is being watched"
      :already_watched => "a loop with that name is already being watched"
      :bad_noise_band => "the noise band must be finite, and at least 0"
      :bad_sample => "a sample's values must be numbers from -1e100 to 1e100"
      :out_of_order => "a sample must be later than its loop's previous one"
    }
  }
}

pub data Status {
  period: Duration?,  // This is none unless the loop is swinging.
}

pub type Watchdog { monitors: Map<Text, Monitor> }

pub fn Watchdog.new() -> Watchdog { Watchdog { monitors: Map() } }

pub fn Watchdog.watch(edit self, name: Str, settings: Settings) fails Refusal {
  if @monitors.has(name) { fail :already_watched }
  if not (settings.noise_band.is_finite() and settings.noise_band >= 0.0) { fail :bad_noise_band }
  @monitors[name] = Monitor.new(name, settings.noise_band)
}

pub fn Watchdog.unwatch(edit self, name: Str) fails Refusal {
  _ = @monitors.swap_remove(name) else fail :unknown_loop
}

// Takes a loop's next sample, and returns what has changed for that loop. That's usually nothing.
pub fn Watchdog.observe(edit self, name: Str, sample: Sample) -> List<Event> fails Refusal {
  edit monitor = @monitors.get(name) else fail :unknown_loop
  if not is_in_range(sample) { fail :bad_sample }
  if monitor.latest is some(latest) and sample.time <= latest.time { fail :out_of_order }

  var news = List<Event>()
  monitor.observe(sample, edit news)
  news
}

fn is_in_range(sample: Sample) -> Bool {
  [sample.target, sample.measurement, sample.output].all(value => value.abs() <= largest_value)
}

// Returns none if the loop isn't being watched.
pub fn Watchdog.status(self, name: Str) -> Status? {
  monitor = try @monitors.get(name)
  Status { period: monitor.detector.swing?.period }
}
