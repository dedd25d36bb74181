// One loop, whose samples a test works out from the time and the gain. All advice is applied and
// confirmed at once.

import watchdog { Event, Options, Sample, Settings, Watchdog }
import ../../src/signals { at, sine }

pub data Now {
  second: Int,
  gain: F64,
  lowered_for: Int,  // The seconds since the latest advice, or 0 if that gain has been restored.
}

pub fn Now.sine(self) -> F64 { sine(F64(@second), 60.0) }

// The output is the gain times the error, plus `extra`.
pub fn Now.sample(self, error: F64, target: F64 = 0.0, extra: F64 = 0.0) -> Sample {
  Sample { time: at(@second), target, measurement: target - error, output: @gain * error + extra }
}

pub data Solo {
  settings: Settings = Settings { gain: 4.0, floor: 0.1, noise_band: 0.3 },
  options: Options = Options {},
  gap: Int = 1,  // In seconds, between samples.
}

// Returns each event, with its second.
pub fn Solo.run(self, seconds: Int, sample: fn(Now) -> Sample) -> List<(Int, Event)> {
  var dog = Watchdog.new(@options), log = List<(Int, Event)>()
  var gain = @settings.gain, lowered_at: Int? = none
  dog.watch("x", @settings)
  for step in 0..=seconds / @gap {
    second = step * @gap
    now = Now { second, gain, lowered_for: second - (lowered_at else second) }
    for event in dog.observe("x", sample(now)) {
      log.push((second, event))
      if event is :lower(_, _, to) | :restore(_, to, _) {
        gain = to
        lowered_at = if event is :lower(_, _, _) { second } else { none }
        dog.confirm("x", to)
      }
    }
  }

  log
}

// Returns just the advice and the causes.
pub fn Solo.news(self, seconds: Int, sample: fn(Now) -> Sample) -> List<(Int, Event)> {
  @run(seconds, sample).filter(((_, event)) => event is not :swinging(_, _) | :stopped(_))
}
