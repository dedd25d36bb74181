// Loops whose controllers only take a few decimals.

import random
import watchdog { Cause, Event, Options, Settings }
import ../../src/signals { with_error }
import ../helpers/filters { untimed }
import ../helpers/rig { Rig, swing_if, usual_settings }

const hour = 3600

fn settings(gain: F64, floor: F64, decimals: Int?) -> Settings {
  Settings { ..usual_settings, gain, floor, decimals }
}

fn watching(gain: F64, floor: F64, decimals: Int?, gain_ratio: F64 = 0.5) -> Rig {
  Rig.solo(settings(gain, floor, decimals), Options { gain_ratio })
}

// The loop swings while its gain is over `limit`.
fn run(edit rig: Rig, from: Int, to: Int, limit: F64 = -1.0, fixed_gain: F64? = none) {
  for second in from..to {
    rig.feed("x", second, swing_if(rig.status("x").gain > limit, second), fixed_gain)
  }
}

fn advised(rig: Rig) -> List<F64> { rig.cuts().map(cut => cut.to) }

fn first_advice(take rig: Rig) -> F64? {
  run(edit rig, 0, 500)
  advised(rig).first()
}

test "the rounded gain is the one that's advised, confirmed and kept" {
  var rig = watching(1.25, floor: 0.1, decimals: 2)
  for second in 0..=454 {
    events = rig.dog.observe("x", with_error(second, swing_if(true, second), 1.25))
    expect events.has(:lower("x", 1.25, 0.62)) == (second == 454)
  }

  expect rig.status("x").gain == 0.62
  expect rig.dog.confirm("x", 0.625) fails :not_recommended
  rig.dog.confirm("x", 0.62)
  run(edit rig, 455, hour, limit: 1.0)
  expect rig.news() == [(934, :keep("x", 0.62)), (934, :diagnosed("x", :tuning))]
  expect rig.status("x").gain == 0.62 and rig.status("x").kept_gain == 0.62
}

test "a later cut starts from the rounded gain that was kept" {
  var rig = watching(1.25, floor: 0.1, decimals: 2)
  run(edit rig, 0, 3000, limit: 1.0)
  rig.log.clear()
  run(edit rig, 3000, 2 * hour, limit: 0.4)
  expect rig.news()
    == [(4624, :lower("x", 0.62, 0.31)), (5104, :keep("x", 0.31)), (5104, :diagnosed("x", :tuning))]

  // Half of 0.62 fits anyway, so it takes a third cut to show that a keep holds on to the decimals.
  run(edit rig, 2 * hour, 3 * hour, limit: 0.2)
  expect advised(rig) == [0.31, 0.15]
}

test "a rounded gain that doesn't help is restored, even to a gain that doesn't fit" {
  (decimals, lower) = each((2, 0.62), (1, 0.6))
  var rig = watching(1.25, floor: 0.1, decimals: decimals)
  run(edit rig, 0, hour)
  expect rig.news() == [
    (454, :lower("x", 1.25, lower)),
    (934, :restore("x", 1.25, :no_better)),
    (934, :diagnosed("x", :disturbance)),
  ]
}

test "a cut is rounded down, unless it all but fits" {
  expect first_advice(watching(0.58, floor: 0.1, decimals: 2)) == 0.29
  expect first_advice(watching(7.0, floor: 1.0, decimals: 0)) == 3.0
  expect first_advice(watching(0.8, floor: 0.5, decimals: 1)) == 0.5
  expect first_advice(watching(3.0, floor: 0.1, decimals: 1, gain_ratio: 0.7)) == 2.1
  expect first_advice(watching(0.000003, floor: 0.0, decimals: 6)) == 0.000001
}

test "a gain that's too large to have decimals is cut as usual" {
  (floor, lower) = each((0.0, F64.max_value() / 2.0), (1e308, 1e308))
  var rig = watching(F64.max_value(), floor, decimals: 6)
  run(edit rig, 0, 500, fixed_gain: 1.0)
  expect advised(rig) == [lower]
}

test "a floor that doesn't fit stops a cut at the next gain that does" {
  expect first_advice(watching(each(0.8, 1.15), floor: 0.55, decimals: 1)) == 0.6
  expect first_advice(watching(0.5, floor: each(0.30000001, 0.1 + 0.2), decimals: 1)) == 0.4
}

test "a cut stops at the smallest step" {
  expect first_advice(watching(0.3, floor: each(0.0, 0.01), decimals: 1, gain_ratio: 0.25)) == 0.1
}

test "there's no room for a trial unless the cut reaches a lower gain that fits" {
  (gain, floor, gain_ratio) = each(
    (0.1, 0.0, 0.5),
    (0.05, 0.0, 0.5),
    (0.0, 0.0, 0.5),
    (0.6, 0.55, 0.5),
    (0.55, 0.55, 0.5),
    (0.5, 0.0, 0.9999999),
  )
  var rig = watching(gain, floor, 1, gain_ratio)

  // An output that never moved would show a disturbance.
  run(edit rig, 0, hour, fixed_gain: if gain == 0.0 { 1.0 } else { gain })
  expect rig.news() == [(334, :diagnosed("x", :unclear))]
  expect rig.status("x").gain == gain and rig.status("x").floor == floor
}

test "decimals have to be from 0 to 6" {
  bad = settings(1.25, 0.1, each(-1, 7, Int.min_value(), Int.max_value()))
  var rig = watching(1.25, floor: 0.1, decimals: 2)
  expect rig.dog.watch("y", bad) fails :bad_decimals
  expect rig.dog.status("y") is none
  expect rig.dog.retune("x", bad) fails :bad_decimals
  expect first_advice(rig) == 0.62
}

test "retuning takes the new settings' decimals, or none" {
  var rig = watching(1.25, floor: 0.1, decimals: each(some(2), none))
  (retuned, lower) = each(
    (Settings { gain: 1.25, floor: 0.1, noise_band: 0.3 }, 0.625),
    (settings(1.25, 0.1, 1), 0.6),
  )
  rig.dog.retune("x", retuned)
  expect first_advice(rig) == lower
}

// Four hours of an output that ignores the gain.
fn saturate(edit rig: Rig) { run(edit rig, 0, 4 * hour, fixed_gain: 2.5) }

test "a saturated trial at the smallest step is the swing's last" {
  var rig = watching(2.5, floor: 0.0, decimals: 1)
  saturate(edit rig)
  trials = [1.2, 0.6, 0.3, 0.1].flat_map(to => [
    Event.lower("x", 2.5, to),
    Event.restore("x", 2.5, :saturated),
  ])
  news = rig.news()
  expect untimed(news) == trials + [Event.diagnosed("x", :unclear)]
  expect news[7].0 == 4264 and news[8].0 == 4264
}

test "so is one that rounding took as low as its floor allows" {
  var rig = watching(1.1, floor: each(0.5, 0.45), decimals: 1)
  saturate(edit rig)
  expect advised(rig) == [0.5]
  expect rig.news().last() == (934, :diagnosed("x", :unclear))
}

test "deeper cuts are worked out from the restored gain, and still end with the fifth" {
  var rig = watching(0.5, floor: 0.0, decimals: 1, gain_ratio: 0.9)
  saturate(edit rig)
  expect advised(rig) == [0.4, 0.4, 0.3, 0.3, 0.2] and rig.status("x").cause == :unclear
}

test "a cut that the decimals stopped less than halfway doesn't rule tuning out" {
  (gain, floor, lower, cause) = each(
    (0.7, 0.51, 0.6, Cause.unclear),
    (0.12, 0.0, 0.1, Cause.unclear),
    (0.15, 0.0, 0.1, Cause.disturbance),
  )
  var rig = watching(gain, floor, decimals: 1)
  run(edit rig, 0, hour)
  expect rig.news() == [
    (454, :lower("x", gain, lower)),
    (934, :restore("x", gain, :no_better)),
    (934, :diagnosed("x", cause)),
  ]
}

test "a follower at the smallest step borrows a cause, as one at its floor does" {
  var rig = Rig.of(["source"])
  rig.dog.watch("x", settings(0.1, floor: 0.0, decimals: 1))
  rig.dog.link("source", "x")
  for second in 0..500 {
    for name in ["source", "x"] { rig.feed(name, second, swing_if(true, second)) }
  }

  expect rig.status("x").cause == :disturbance
}

// The trials of a saturated loop, worked out exactly. The gains are in tenths of a step.
fn plain_cuts(gain: Int, floor: Int, ratio_tenths: Int) -> List<Int> {
  lowest = max(floor.round_up(10), 10)
  var cuts = List<Int>()
  for depth in 1..=5 {
    cut = gain * ratio_tenths.pow(depth) / 10.pow(depth)
    cuts.push(max(cut - cut % 10, lowest))
    if cuts.last() == lowest { break }
  }

  cuts.filter(cut => cut < gain)
}

test "drawn settings get the cuts that whole numbers give" {
  set_time_limit(120s)
  var rng = random.new(each(0..300))
  (decimals, ratio_tenths) = (rng.below(7), 1 + rng.below(9))
  gain = rng.below(30) * 10 + if rng.chance(0.5) { rng.below(10) } else { 0 }
  floor = if rng.chance(0.5) { rng.below(gain + 1) } else { 0 }
  var rig = watching(
    from_tenths(gain, decimals),
    from_tenths(floor, decimals),
    decimals,
    from_tenths(ratio_tenths, 0),
  )
  saturate(edit rig)
  expect advised(rig)
    == plain_cuts(gain, floor, ratio_tenths).map(cut => from_tenths(cut, decimals))
  expect rig.status("x").cause == :unclear
}

fn from_tenths(tenths: Int, decimals: Int) -> F64 { F64.from_decimal(tenths, -decimals - 1) }
