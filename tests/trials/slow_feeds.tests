// Feeds that slow down during a trial.

import watchdog { Event }
import ../../src/signals { sine }
import ../helpers/filters { untimed }
import ../helpers/rig { Rig, swing_if }

// The loop always swings, and is advised at 454 s. From 480 s, its samples are `gap` seconds apart.
fn slowed_to(gap: Int) -> List<(Int, Event)> {
  var rig = Rig.solo()
  for second in 0..=1000 {
    if second < 480 or second % gap == 0 { rig.feed("x", second, swing_if(true, second)) }
  }

  rig.news()
}

test "a trial is void if its feed slows to two samples a period" {
  expect slowed_to(30)
    == [(454, :lower("x", 4.0, 2.0)), (960, :restore("x", 4.0, :missing_samples))]
}

test "a trial is still judged if its feed slows to four samples a period, or to three" {
  (gap, end) = each((15, 945), (20, 940))
  expect slowed_to(gap) == [
    (454, :lower("x", 4.0, 2.0)),
    (end, :restore("x", 4.0, :no_better)),
    (end, :diagnosed("x", :disturbance)),
  ]
}

// How the first trial ends, if samples are `before` seconds apart until the advice, and `during`
// seconds apart from then. The trial scales the swing by `size`.
fn verdict(before: Int, during: Int, size: F64, lead: Int) -> Event {
  var rig = Rig.solo(), second = 0
  while second < 3600 {
    is_on = rig.status("x").is_under_trial
    second += if is_on { during } else { before }
    rig.feed("x", second, (if is_on { size } else { 1.0 }) * sine(F64(second + lead), 60.0))
    if rig.news() is [_, (_, ending), ..] { return ending }
  }

  panic("no trial ended")
}

test "a trial is void just when its feed falls below three a period and three quarters of its rate" {
  (before, during) =
    (each(1, 10, 15, 18, 21, 23), each(1, 15, 19, 20, 21, 24, 25, 28, 29, 30, 32, 33, 45))
  (size, lead) = (each(0.5, 1.0), each(1, 8))
  has_slowed = 60 < 3 * during and F64(before) / F64(during) < 0.75
  expect (verdict(before, during, size, lead) == :restore("x", 4.0, :missing_samples)) == has_slowed
}

test "a feed that was always slow can still earn a keep" {
  gap = each(23, 30)
  expect verdict(gap, gap, size: 0.5, lead: 15) == :keep("x", 2.0)
}

test "a feed that slows just before a trial voids it, and the next is judged at the new rate" {
  var rig = Rig.solo()
  for second in 0..2400 {
    if second < 240 or second % 23 == 0 { rig.feed("x", second, swing_if(true, second)) }
  }

  expect untimed(rig.news()) == [
    :lower("x", 4.0, 2.0),
    :restore("x", 4.0, :missing_samples),
    :lower("x", 4.0, 2.0),
    :restore("x", 4.0, :no_better),
    :diagnosed("x", :disturbance),
  ]
}
