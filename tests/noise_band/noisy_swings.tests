// Swings near the edge of a noise band of 1, with Gaussian noise on top.

import random
import watchdog { Event, Settings, Watchdog }
import ../../src/signals { sine, with_error }

type Shape = sine | square | clipped | lopsided

// Each shape goes from -1 to 1.
fn Shape.at(self, time: F64, period: F64) -> F64 {
  wave = sine(time + 0.5, period)
  match self {
    :sine => wave
    :square => wave.sign()
    :clipped => (2.0 * wave).clamp(-1.0, 1.0)
    :lopsided => (wave + 0.6).sign()
  }
}

data Signal { shape: Shape, size: F64, noise: F64, period: F64 = 60.0 }

fn events_for(signal: Signal, seconds: Int, seed: Int) -> List<Event> {
  var dog = Watchdog.new(), rng = random.new(seed), events = List<Event>()
  dog.watch("flow", Settings { gain: 1.0, floor: 0.1, noise_band: 1.0 })
  for second in 0..seconds {
    swing = signal.size * signal.shape.at(F64(second), signal.period)
    events.append(dog.observe("flow", with_error(second, swing + signal.noise * rng.normal())))
  }

  events
}

test "a square wave just inside the band is left alone, though noise keeps taking it out" {
  expect events_for(Signal { shape: :square, size: 0.9, noise: 0.1 }, 10_000, each(0..10))
    .is_empty()
}

test "a noisy swing inside the band is left alone, whatever its shape and speed" {
  (size, noise) = each((0.95, 0.1), (0.8, 0.3))
  signal = Signal { shape: each(Shape.all), size, noise, period: each(8.0, 20.0, 200.0) }
  expect events_for(signal, 4000, seed: 1).is_empty()
}

test "a swing a little outside the band still gets a trial" {
  (size, noise) = each((1.1, 0.0), (1.3, 0.1), (1.7, 0.3))
  signal = Signal { shape: each(Shape.all), size, noise, period: each(20.0, 60.0) }
  expect events_for(signal, 2000, seed: 1).has(:lower("flow", 1.0, 0.5))
}
