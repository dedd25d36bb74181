// Spreads one swing through 20,000 loops in twelve periods, with each loop larger than the last.

import math { tau }
import watchdog { Sample, Settings, Watchdog }

const loop_count = 20_000
const period = 20

fn main() -> u8 {
  names = List.filled_by(loop_count, i => "loop {i}")
  var dog = Watchdog.new(), recognized = List<Int>(), advised = List<(Int, Int)>()
  for name in names {
    dog.watch(name, Settings { gain: 2.0, floor: 0.5, noise_band: 0.1 })
  }

  for second in 0..20 * period {
    time = Moment.epoch() + 1s * second
    for i, name in names {
      age = max(second - 12 * period * i / loop_count, 0)
      error = F64(i + 1) * (tau * F64(age) / F64(period)).sin_full_range()
      sample = Sample { time, target: 0.0, measurement: -error, output: error }
      for event in dog.observe(name, sample) {
        if event is :swinging(_, _) { recognized.push(second) }
        if event is :lower(_, _, _) { advised.push((second, i)) }
      }
    }
  }

  // The advice goes to the last loop that had been recognized for two periods. Rounding can make a
  // half cycle end one sample later, and the next loop hasn't yet had its sample for this second.
  if advised is [(second, i)] and second <= recognized[0] + 10 * period {
    if recognized[i] + 2 * period <= second <= recognized[i + 1] + 2 * period + 1 { return 0 }
  }

  Log.line("expected timely advice for the largest loop that could take it, but got {advised}")
  1
}
