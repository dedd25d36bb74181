// An output that works as hard at any gain, as it does at its limits or with feedforward in it.

import random
import watchdog { Event, Options, Settings }
import ../helpers/bench { Bench, Wave, bench_settings }
import ../helpers/filters { untimed }
import ../helpers/rig { Rig, swing_if, usual_settings }

// A day of a loop with no floor, which swings while its gain is over `limit`.
fn day(limit: F64) -> Rig {
  var rig = Rig.solo(Settings { ..usual_settings, floor: 0.0 })
  for second in 0..24 * 3600 {
    rig.feed("x", second, swing_if(rig.status("x").gain > limit, second), fixed_gain: 4.0)
  }

  rig
}

fn saturated_trials(gains: [F64]) -> List<Event> {
  gains.flat_map(gain => [Event.lower("x", 4.0, gain), Event.restore("x", 4.0, :saturated)])
}

test "cuts end with the fifth saturated trial, and the cause is unclear" {
  news = day(limit: -1.0).news()
  expect news.size == 11
  expect untimed(news)
    == saturated_trials([2.0, 1.0, 0.5, 0.25, 0.125]) + [Event.diagnosed("x", :unclear)]
  expect news[9].0 == 5374 and news[10].0 == 5374
}

test "the fifth cut can still be kept" {
  news = day(limit: 0.2).news()
  expect untimed(news[..8]) == saturated_trials([2.0, 1.0, 0.5, 0.25])
  expect news[8..] is [(_, :lower("x", _, _)), (5374, kept), (5374, :diagnosed("x", :tuning))]
    and kept == :keep("x", 0.125)
}

const no_floor = Settings { ..bench_settings, floor: 0.0 }

fn stubborn(options: Options = Options {}) -> Bench {
  var bench = Bench.of([("x", Wave { period: 20.0 })], options)
  bench.dog.retune("x", no_floor)
  bench
}

// Follows all advice until it ends, and returns how many trials were saturated. With a seed, about
// half of the trials are void, and the swing sometimes pauses between them.
fn count_saturated(edit bench: Bench, seed: Int? = none) -> Int {
  var rng = random.new(seed else 0), count = 0
  for _ in 0..60 {
    :lower(_, from, to) = (bench.next_advice() else return count) else panic("it isn't on trial")
    bench.dog.confirm("x", to)
    mishap = if seed is none { none } else { some(rng.below(6)) }
    if mishap == 0 { bench.waves["x"].target += 10.0 }
    if mishap == 1 { bench.second += 20 }
    ending = if mishap == 2 { bench.dog.cancel("x").first() } else { bench.next_advice() }
    if ending == :restore("x", from, :saturated) { count += 1 }
    bench.dog.confirm("x", from)
    if mishap == 3 { pause(edit bench, 200) }
  }

  panic("the trials never ended")
}

fn pause(edit bench: Bench, seconds: Int) {
  size = replace(edit bench.waves["x"].size, 0.0)
  for _ in 0..seconds { _ = bench.step() }
  bench.waves["x"].size = size
}

test "a swing gets five saturated trials, whatever the cut and whatever comes between them" {
  var bench = stubborn(Options { gain_ratio: each(0.01, 0.5, 0.9) })
  expect count_saturated(edit bench, seed: each(0..8)) == 5
  expect bench.status("x").cause == :unclear and bench.status("x").gain == 4.0
}

test "the five are forgotten as other findings are, and not for a short calm" {
  var bench = stubborn()
  expect count_saturated(edit bench) == 5
  pause(edit bench, 50 * 20)
  expect count_saturated(edit bench) == 0 and bench.status("x").cause == :unclear

  match each(0..4) {
    0 => pause(edit bench, 110 * 20)
    1 => bench.waves["x"].period = 30.0
    2 => bench.waves["x"].size = 2.5
    else => bench.dog.retune("x", no_floor)
  }

  expect count_saturated(edit bench) == 5
}

test "a keep that only eases a swing doesn't give it another five" {
  var bench = stubborn()
  for to in [2.0, 1.0] {
    expect bench.next_advice() == :lower("x", 4.0, to)
    bench.dog.confirm("x", to)
    expect bench.next_advice() == :restore("x", 4.0, :saturated)
    bench.dog.confirm("x", 4.0)
  }

  expect bench.next_advice() == :lower("x", 4.0, 0.5)
  bench.dog.confirm("x", 0.5)
  bench.waves["x"].size = 0.5
  expect bench.next_advice() == :keep("x", 0.5)
  expect count_saturated(edit bench) == 3 and bench.status("x").cause == :unclear
}
