// Feeds that slow down during a trial.

import watchdog { Event }
import ./rig { Rig, swing_if }

// The loop always swings, and is advised at 454 s. From 480 s, its samples are `gap` seconds apart.
fn slowed_to(gap: Int) -> List<(Int, Event)> {
  var rig = Rig.of(["x"])
  for second in 0..=1000 {
    if second < 480 or second % gap == 0 { rig.feed("x", second, swing_if(true, second)) }
  }

  rig.news()
}

test "a trial is void if its feed slows to two samples a period" {
  expect slowed_to(30)
    == [(454, :lower("x", 4.0, 2.0)), (960, :restore("x", 4.0, :missing_samples))]
}

test "a trial is still judged if its feed slows to four samples a period, or to three" {
  (gap, end) = each((15, 945), (20, 940))
  expect slowed_to(gap) == [
    (454, :lower("x", 4.0, 2.0)),
    (end, :restore("x", 4.0, :no_better)),
    (end, :diagnosed("x", :disturbance)),
  ]
}
