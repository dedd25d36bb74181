// Outputs that drift along a straight line, as they do under a load that rises or falls steadily.

import watchdog { Sample }
import ./solo { Now, Solo }

fn drift(now: Now, slope: F64) -> F64 { slope * F64(now.second) }

test "an output that drifts, and whose swing halves with the gain, isn't saturated" {
  slope = each(0.02, 0.2, -0.2)
  expect Solo {}.news(7200, now => now.sample(now.sine(), extra: drift(now, slope))) == [
    (454, :lower("x", 4.0, 2.0)),
    (934, :restore("x", 4.0, :no_better)),
    (934, :diagnosed("x", :disturbance)),
  ]
}

test "an output that drifts, and swings as hard as before, is saturated" {
  slope = each(0.02, 0.2)
  expect Solo {}.news(1000, now => {
    Sample { ..now.sample(now.sine()), output: 4.0 * now.sine() + drift(now, slope) }
  })[1] == (934, :restore("x", 4.0, :saturated))
}
