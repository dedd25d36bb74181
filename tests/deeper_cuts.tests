// An output that works as hard at any gain, as it does at its limits or with feedforward in it.

import watchdog { Event }
import ./rig { Rig, swing_if }

// A day of a loop with no floor, which swings while its gain is over `limit`.
fn day(limit: F64) -> Rig {
  var rig = Rig.of(["x"], floor: 0.0)
  for second in 0..24 * 3600 {
    rig.feed("x", second, swing_if(rig.status("x").gain > limit, second), fixed_gain: 4.0)
  }

  rig
}

fn saturated_trials(gains: [F64]) -> List<Event> {
  gains.flat_map(gain => [Event.lower("x", 4.0, gain), Event.restore("x", 4.0, :saturated)])
}

test "cuts end with the fifth saturated trial, and the cause is unclear" {
  news = day(limit: -1.0).news()
  expect news.size == 11
  expect news.map(((_, event)) => event)
    == saturated_trials([2.0, 1.0, 0.5, 0.25, 0.125]) + [Event.diagnosed("x", :unclear)]
  expect news[9].0 == 5374 and news[10].0 == 5374
}

test "the fifth cut can still be kept" {
  news = day(limit: 0.2).news()
  expect news[..8].map(((_, event)) => event) == saturated_trials([2.0, 1.0, 0.5, 0.25])
  expect news[8..] is [(_, :lower("x", _, _)), (5374, kept), (5374, :diagnosed("x", :tuning))]
    and kept == :keep("x", 0.125)
}
