// Targets that move along a straight line.

import random
import watchdog { Event }
import ../../src/signals { sine }
import ../helpers/rig { run_solo }

// The error is `offset` plus the sine, until a gain of 2 cures it. The target has the sine too, at
// the size `swing`.
fn on_ramp(slope: F64, offset: F64, swing: F64 = 0.0) -> List<(Int, Event)> {
  rig = run_solo(3600, now => {
    error = if now.gain <= 2.0 { 0.0 } else { offset + now.sine() }
    now.sample(error, target: slope * F64(now.second) + swing * now.sine())
  })

  rig.news()
}

test "a loop on a ramp is tried and cured, though its error has an offset" {
  expect on_ramp(0.3, 0.2)
    == [(456, :lower("x", 4.0, 2.0)), (936, :keep("x", 2.0)), (936, :diagnosed("x", :tuning))]
}

test "so is one with another slope or offset" {
  (slope, offset) = each((0.12, 0.5), (1.0, 0.1))
  expect on_ramp(slope, offset) is [_, (second, :keep(_, _)), (_, :diagnosed(_, :tuning))]
    and second <= 945
}

test "a target that also swings is still blamed" {
  expect on_ramp(0.3, 0.2, swing: 2.0) == [(336, :diagnosed("x", :moving_target))]
}

type Hundredths = Int where -100_000 <= it <= 100_000
type Tenths = Int where -6 <= it <= 6

// An offset or noise makes the half cycles unequal. The target swings by `swing`, which is too
// little to blame, enough to blame after a failed trial, or enough to blame at once.
test "a ramp changes no event" (rate: Hundredths, offset: Tenths, is_cured: Bool, seed: u8) {
  (gap, noise) = each((1, 0.0), (1, 0.08), (7, 0.0))
  swing = each(0.0, 0.35, 2.0)
  runs = [0.0, F64(rate) / 100.0].map(slope => {
    var rng = random.new(seed)
    run_solo(1100, now => {
      size = if is_cured and now.gain <= 2.0 { 0.1 } else { 1.0 }
      error =
        size * (F64(offset) / 10.0 + sine(F64(now.second) + 0.37, 60.0)) + noise * rng.normal()
      now.sample(error, target: slope * F64(now.second) + swing * sine(F64(now.second) + 9.0, 60.0))
    }, gap: gap)
  })

  expect runs[1].log == runs[0].log
}
