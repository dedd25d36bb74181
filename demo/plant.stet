// A simulated process under PI control, for the demo and the tests. It moves a second at a time.

import math { tau }
import random
import watchdog { Sample }

// A lag behind a dead time, which is the usual model of a flow, a pressure or a temperature.
pub data Plant {
  gain: F64,
  lag: F64,          // In seconds. It's also the controller's integral time.
  pipe: Deque<F64>,  // The outputs that haven't reached the process yet.
  value: F64 = 45.0,
  integral: F64 = 50.0,
  noise: random.Rng,
}

pub fn Plant.new(gain: F64, lag: F64, dead_time: Size, seed: Int) -> Plant {
  Plant { gain, lag, pipe: Deque.of(List.filled(dead_time, 50.0)), noise: random.new(seed) }
}

// The output is a valve's position, from 0 to 100. The noise is within 0.2 either way.
pub fn Plant.step(edit self, second: Int, target: F64 = 50.0, load: F64 = 0.0) -> Sample {
  measurement = @value + 0.4 * (@noise.float() - 0.5)
  action = @gain * (target - measurement)
  @integral = (@integral + action / @lag).clamp(0.0, 100.0)
  output = (@integral + action).clamp(0.0, 100.0)

  @pipe.push_back(output)
  arrived = @pipe.pop_front() else panic("one was just pushed")
  @value += (arrived + load - @value) / @lag
  Sample { time: Moment.epoch() + 1s * second, target, measurement, output }
}

pub fn wave(second: Int, period: F64) -> F64 { (tau * F64(second) / period).sin_full_range() }
