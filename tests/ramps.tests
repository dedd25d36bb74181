// Targets that move along a straight line.

import watchdog { Event }
import ./solo { Solo }

// The error is `offset` plus the sine, until a gain of 2 cures it. The target has the sine too, at
// the size `swing`.
fn on_ramp(slope: F64, offset: F64, swing: F64 = 0.0) -> List<(Int, Event)> {
  Solo {}.news(3600, now => {
    error = if now.gain <= 2.0 { 0.0 } else { offset + now.sine() }
    now.sample(error, target: slope * F64(now.second) + swing * now.sine())
  })
}

test "a loop on a ramp is tried and cured, though its error has an offset" {
  expect on_ramp(0.3, 0.2)
    == [(456, :lower("x", 4.0, 2.0)), (936, :keep("x", 2.0)), (936, :diagnosed("x", :tuning))]
}

test "so is one with another slope or offset" {
  (slope, offset) = each((0.12, 0.5), (1.0, 0.1))
  expect on_ramp(slope, offset) is [_, (second, :keep(_, _)), (_, :diagnosed(_, :tuning))]
    and second <= 945
}

test "a target that also swings is still blamed" {
  expect on_ramp(0.3, 0.2, swing: 2.0) == [(336, :diagnosed("x", :moving_target))]
}
