// Swings that come after a gain has been kept, which may be passing bursts or a second fault.

import random
import watchdog { Cause, Event, Settings }
import ../../src/signals { at, sine }
import ../helpers/bench { Bench, Wave, bench_settings }
import ../helpers/filters { untimed }
import ../helpers/rig { Rig, swing_if, usual_settings }

// Ten cycles at the start of each stretch of `gap` hours, whatever the gain.
fn bursts(gap: Int, hours: Int) -> Rig {
  var rig = Rig.solo()
  for second in 0..hours * 3600 {
    rig.feed("x", second, swing_if(second % (gap * 3600) < 600, second))
  }

  rig
}

test "short bursts cost one cut, however long the calm between them" {
  (gap, hours) = each((1, 24), (8, 48))
  rig = bursts(gap, hours)
  expect rig.status("x").gain == 2.0
  expect rig.times(event => event is :lower(_, _, _)) == [454]
  expect rig.times(event => event is :keep(_, _)) == [934]
  expect rig.times(event => event is :swinging(_, _)).size == hours / gap
}

test "only the burst that earned the keep is called tuning" {
  rig = bursts(1, 24)
  expect rig.news()
    == [(454, :lower("x", 4.0, 2.0)), (934, :keep("x", 2.0)), (934, :diagnosed("x", :tuning))]
  expect rig.status("x").cause is none
}

// Sixty bursts, each of its own size and period, and up to `longest` cycles long. The gain has no
// effect on them, so every cut that's kept is a loss.
fn random_bursts(seed: Int, longest: Int) -> Rig {
  var rig = Rig.solo(Settings { ..usual_settings, floor: 0.0 }), rng = random.new(seed), second = 0
  for _ in 0..60 {
    (size, period) = ([1.0, 1.5, 9.0][rng.below(3)], [10, 10, 11, 24][rng.below(4)])
    (cycles, calm) = (6 + rng.below(longest - 5), [100, 300, 3000][rng.below(3)])
    for t in 0..cycles * period + calm {
      second += 1
      error = if t < cycles * period { size * sine(F64(t), F64(period)) } else { 0.0 }
      rig.feed("x", second, error)
    }
  }

  rig
}

test "bursts of any size and period cost one cut, and one more for each 20 cycles of length" {
  (longest, most_cuts) = each((24, 1), (44, 2), (64, 3))
  cuts = random_bursts(each(0..4), longest).times(event => event is :keep(_, _)).size
  expect 1 <= cuts <= most_cuts
}

test "no burst is called tuning without a keep of its own" {
  var has_kept = false
  for (_, event) in random_bursts(each(0..4), longest: 12).log {
    if event is :swinging(_, _) | :keep(_, _) { has_kept = event is :keep(_, _) }
    if event is :diagnosed(_, :tuning) { expect has_kept }
  }
}

// A process that goes on changing, so that it swings at lower and lower gains.
fn worsening(second: Int, gain: F64) -> F64 {
  limit = if second < 3600 { 3.0 } else if second < 10_800 { 1.5 } else { 0.75 }
  swing_if(gain > limit, second)
}

fn three_faults() -> Rig {
  var rig = Rig.solo()
  for second in 0..=18_000 {
    rig.feed("x", second, worsening(second, rig.status("x").gain))
  }

  rig
}

test "each real fault is cured, but waits 20 periods longer than the last" {
  rig = three_faults()
  began = rig.times(event => event is :swinging(_, _))
  advised = rig.times(event => event is :lower(_, _, _))
  expect began.size == 3 and advised.size == 3 and advised[0] == 454
  expect 20 * 60 <= advised[1] - began[1] <= 24 * 60
  expect 40 * 60 <= advised[2] - began[2] <= 44 * 60
  expect untimed(rig.log).filter(event => event is :keep(_, _))
    == [:keep("x", 2.0), :keep("x", 1.0), :keep("x", 0.5)]
}

test "each real fault is called tuning with its own keep, and not before" {
  rig = three_faults()
  kept = rig.times(event => event is :keep(_, _))
  expect rig.news().filter(((_, event)) => event is :diagnosed(_, _))
    == kept.map(second => (second, Event.diagnosed("x", :tuning)))
}

test "a loop that's retuned doesn't wait" {
  var rig = Rig.solo()
  for second in 0..4100 {
    if second == 3000 {
      rig.dog.retune("x", Settings { ..usual_settings, gain: 2.0 })
    }

    rig.feed("x", second, worsening(second, rig.status("x").gain))
  }

  expect rig.news().last() == (4054, Event.lower("x", 2.0, 1.0))
}

test "a smaller swing is tried while a larger one in its group is waiting" {
  var rig = Rig.of(["a", "b"])
  for second in 0..=7200 {
    rig.feed("a", second, 2.0 * worsening(second, rig.status("a").gain))
    rig.feed("b", second, swing_if(second >= 3600 and rig.status("b").gain > 3.0, second))
  }

  began = rig.times(event => event is :swinging("a", _))
  advised = rig.times(event => event is :lower("a", _, _))
  expect rig.times(event => event is :lower("b", _, _)) == [4054]
  expect advised.size == 2 and advised[1] - began[1] >= 20 * 60
  expect (rig.status("a").kept_gain, rig.status("b").kept_gain) == (1.0, 2.0)
}

// "a" has kept a gain of 2, and has been calm since. "b" and "c" have always been calm.
fn cured() -> Bench {
  var bench = Bench.of([("a", Wave {}), ("b", Wave { size: 0.0 }), ("c", Wave { size: 0.0 })])
  expect bench.next_advice() == :lower("a", 4.0, 2.0)
  bench.apply("a", 2.0)
  bench.waves["a"].size = 0.0
  expect bench.next_advice() == :keep("a", 2.0)
  for _ in 0..600 { _ = bench.step() }
  bench
}

// Sets "a" swinging, and returns the second at which that's recognized.
fn relapse(edit bench: Bench) -> Int {
  bench.waves["a"].size = 5.0
  while bench.status("a").period is none { _ = bench.step() }
  bench.second
}

test "a cure never explains a swing that's recognized later, in a trial or outside one" {
  var bench = Bench.of([("a", Wave { size: 8.0 })]), is_new = false
  expect bench.next_advice() == :lower("a", 4.0, 2.0)
  bench.apply("a", 2.0)
  bench.waves["a"].size = 4.0
  expect bench.next_advice() == :keep("a", 2.0) and bench.status("a").cause == :tuning

  // What's left of the swing pauses before its next trial, in it, or while that's being undone.
  stage = each(0..3)
  if stage >= 1 {
    expect bench.next_advice() == :lower("a", 2.0, 1.0)
    bench.apply("a", 1.0)
  }

  if stage == 2 { _ = bench.dog.cancel("a") }
  (pause, size) = (each(95, 120), each(3.5, 4.0, 9.0))
  for second in 0..900 {
    bench.waves["a"].size = if second < pause { 0.0 } else { size }
    for event in bench.step() {
      if event is :swinging(_, _) { is_new = true }
      if is_new { expect event != :diagnosed("a", :tuning) }
    }

    if is_new { expect bench.status("a").cause != :tuning }
  }

  expect is_new
}

test "a swing that comes after a keep still gets any other cause" {
  var bench = cured()
  cause = each(Cause.moving_target, Cause.disturbance)
  bench.waves["a"] = if cause == :disturbance {
    Wave { gain: 0.0 }
  } else {
    Wave { target_share: 1.0 }
  }

  _ = relapse(edit bench)
  expect bench.status("a").cause == cause
}

test "a swing that comes after a keep at the floor is unclear" {
  var bench = Bench.of([("a", Wave { gain: 1.5 })])
  expect bench.next_advice() == :lower("a", 1.5, 0.75)
  bench.apply("a", 0.75)
  bench.waves["a"].size = 0.0
  expect bench.next_advice() == :keep("a", 0.75)
  bench.waves["a"].size = 1.0
  expect bench.next_advice() is none and bench.status("a").cause == :unclear
}

test "the wait is counted in the swing's present period" {
  var bench = cured()
  (began, period) = (relapse(edit bench), each(50.0, 70.0))
  for _ in 0..600 {
    bench.waves["a"].period += (period - 60.0) / 600.0
    _ = bench.step()
  }

  expect bench.next_advice() == :lower("a", 2.0, 1.0)
  expect 22.0 <= F64(bench.second - began) / period <= 22.6
}

test "a feed that goes silent starts the wait again, and doesn't clear the keeps" {
  var bench = cured()
  _ = relapse(edit bench)
  for _ in 0..1000 { _ = bench.step() }
  bench.second += 600
  expect bench.dog.expire(at(bench.second)) == [:stopped("a")]
  began = relapse(edit bench)
  expect bench.next_advice() == :lower("a", 2.0, 1.0)
  expect 22 * 60 <= bench.second - began <= 23 * 60
}

// "a" has kept two gains, and its period starts to grow just as its wait ends, so it has to wait
// again. "b" and the smaller "c" start to swing `delay` seconds into that wait. Returns the first
// advice, and its time.
fn advice_beside_a_slowing_swing(delay: Int, lag: F64, can_a_bid: Bool) -> (Event?, Int) {
  var bench = cured()
  _ = relapse(edit bench)
  expect bench.next_advice() == :lower("a", 2.0, 1.0)
  bench.apply("a", 1.0)
  bench.waves["a"].size = 0.0
  expect bench.next_advice() == :keep("a", 1.0)

  began = relapse(edit bench)
  if not can_a_bid {
    bench.dog.retune("a", Settings { ..bench_settings, gain: 1.0, floor: 1.0 })
  }

  while bench.second < began + 2400 {
    if bench.second == began + delay {
      bench.waves["b"] = Wave { size: 2.0, period: 63.0 }
      bench.waves["c"] = Wave { phase: lag, period: 63.0 }
    }

    _ = bench.step()
  }

  bench.waves["a"].period = 74.0
  (bench.next_advice(), bench.second)
}

test "a loop that has to wait again doesn't delay the others, or change their order" {
  (delay, lag) = (2040 + 15 * each(0..10), each(-0.1, 0.1))
  (advice, second) = advice_beside_a_slowing_swing(delay, lag, can_a_bid: true)
  expect advice == :lower("b", 4.0, 2.0)
  expect second == advice_beside_a_slowing_swing(delay, lag, can_a_bid: false).1
}
