// Drives loops for a caller who answers advice by hand: late, wrongly or never. Their errors are
// sines, which the test changes between steps. To have all advice followed at once, use a Rig.

import watchdog { Event, Options, Sample, Settings, Status, Watchdog }
import ../../src/signals { at, sine }
import ./filters { is_advice }

pub const bench_settings = Settings { gain: 4.0, floor: 0.75, noise_band: 0.1 }

pub data Wave {
  period: F64 = 60.0,
  size: F64 = 1.0,
  gain: F64 = 4.0,
  phase: F64 = 0.0,
  target: F64 = 0.0,
  target_share: F64 = 0.0,  // The target swings too, by this share of the error.
}

pub data Bench { dog: Watchdog, waves: Map<Text, Wave> = Map(), second: Int = 0 }

pub fn Bench.of(waves: [(Str, Wave)], options: Options = Options {}) -> Bench {
  var bench = Bench { dog: Watchdog.new(options) }
  for (name, wave) in waves {
    bench.dog.watch(name, Settings { ..bench_settings, gain: wave.gain })
    bench.waves[name] = wave
  }

  bench
}

// Runs for one second.
pub fn Bench.step(edit self) -> List<Event> {
  var events = List<Event>()
  @second += 1
  for name, edit wave in @waves {
    wave.phase += 1.0 / wave.period
    error = wave.size * sine(wave.phase, 1.0)
    target = wave.target + wave.target_share * error
    sample = Sample {
      time: at(@second),
      target,
      measurement: target - error,
      output: wave.gain * error,
    }

    events.append(@dog.observe(name, sample))
  }

  events
}

// Runs until there's advice, or returns none after an hour.
pub fn Bench.next_advice(edit self) -> Event? {
  for _ in 0..3600 {
    for event in @step() {
      if is_advice(event) { return event }
    }
  }

  none
}

pub fn Bench.apply(edit self, name: Str, gain: F64) {
  @waves[name].gain = gain
  @dog.confirm(name, gain)
}

pub fn Bench.status(self, name: Str) -> Status { @dog.status(name) else panic("not watched") }
