// Drives loops for a caller who applies and confirms all advice at once. The test makes the
// samples, and reads the log afterward. To answer advice by hand, use a Bench.

import watchdog { Cause, Event, Options, Sample, Settings, Status, Watchdog }
import ../../src/signals { at, sine, with_error }
import ./filters { is_advice, is_news }

pub const usual_settings = Settings { gain: 4.0, floor: 0.1, noise_band: 0.3 }

pub data Rig { dog: Watchdog, log: List<(Int, Event)> = [] }  // Each event, with its second.

pub fn Rig.of(
  names: [Str],
  settings: Settings = usual_settings,
  options: Options = Options {},
) -> Rig {
  var dog = Watchdog.new(options)
  for name in names { dog.watch(name, settings) }
  Rig { dog }
}

// One loop, which is named "x".
pub fn Rig.solo(settings: Settings = usual_settings, options: Options = Options {}) -> Rig {
  Rig.of(["x"], settings, options)
}

pub fn Rig.send(edit self, name: Str, sample: Sample) {
  for event in @dog.observe(name, sample) {
    if event is :lower(_, _, to) | :restore(_, to, _) { @dog.confirm(name, to) }
    @log.push((sample.time.seconds(), event))
  }
}

// Sends a sample with this error. The output follows the loop's gain, unless it has a `fixed_gain`.
pub fn Rig.feed(edit self, name: Str, second: Int, error: F64, fixed_gain: F64? = none) {
  @send(name, with_error(second, error, fixed_gain else @status(name).gain))
}

// What a solo loop's next sample may depend on.
pub data Now {
  second: Int,
  gain: F64,
  lowered_for: Int,  // The seconds since the latest advice, or 0 if that gain has been restored.
}

pub fn Now.sine(self) -> F64 { sine(F64(@second), 60.0) }

// The output is the gain times the error, plus `extra`.
pub fn Now.sample(self, error: F64, target: F64 = 0.0, extra: F64 = 0.0) -> Sample {
  Sample { time: at(@second), target, measurement: target - error, output: @gain * error + extra }
}

// Runs a solo loop from second 0 up to and including the last, with `gap` seconds between samples.
pub fn run_solo(
  last: Int,
  sample: fn(Now) -> Sample,
  settings: Settings = usual_settings,
  options: Options = Options {},
  gap: Int = 1,
) -> Rig {
  var rig = Rig.solo(settings, options), gain = settings.gain, lowered_at: Int? = none
  for step in 0..=last / gap {
    (second, logged) = (step * gap, rig.log.size)
    rig.send("x", sample(Now { second, gain, lowered_for: second - (lowered_at else second) }))
    for (_, event) in rig.log[logged..] {
      if event is :lower(_, _, to) | :restore(_, to, _) {
        gain = to
        lowered_at = if event is :lower(_, _, _) { second } else { none }
      }
    }
  }

  rig
}

pub fn Rig.status(self, name: Str) -> Status { @dog.status(name) else panic("not watched") }

pub fn Rig.news(self) -> List<(Int, Event)> { @log.filter(((_, event)) => is_news(event)) }
pub fn Rig.advice(self) -> List<(Int, Event)> { @log.filter(((_, event)) => is_advice(event)) }

// Each piece of advice to lower a gain.
pub data Cut { second: Int, name: Text, to: F64 }

pub fn Rig.cuts(self) -> List<Cut> {
  @log.filter_map(((second, event)) => {
    if event is :lower(name, _, to) { some(Cut { second, name, to }) } else { none }
  })
}

// Each cause that was reported for this loop.
pub fn Rig.causes(self, name: Str) -> List<Cause> {
  @log.filter_map(((_, event)) => {
    if event is :diagnosed(who, cause) and who == name { some(cause) } else { none }
  })
}

pub fn Rig.times(self, is_wanted: fn(Event) -> Bool) -> List<Int> {
  @log.filter(((_, event)) => is_wanted(event)).map(((second, _)) => second)
}

pub fn swing_if(is_swinging: Bool, second: Int) -> F64 {
  if is_swinging { sine(F64(second), 60.0) } else { 0.0 }
}
