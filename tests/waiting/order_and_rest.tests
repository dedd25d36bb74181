// When a loop is tried, and when it's tried again.

import watchdog { Reason, Settings }
import ../helpers/bench { Bench, Wave, bench_settings }
import ../helpers/rig { Rig, swing_if }

test "advice comes two periods after a swing is recognized" {
  var bench = Bench.of([("flow", Wave { phase: 0.01 })])
  while bench.status("flow").period is none { _ = bench.step() }
  recognized = bench.second
  expect bench.next_advice() == :lower("flow", 4.0, 2.0)
  expect bench.second - recognized == 120
}

test "a swing that's recognized again after a pause isn't advised at once" {
  var rig = Rig.solo()
  for second in 0..650 {
    // It stands still for 80 s, just past a crossing and inside its band.
    rig.feed("x", second, swing_if(true, second - (second - 451).clamp(0, 80)))
  }

  expect rig.times(event => event is :swinging(_, _)) == [334, 533]
  expect rig.times(event => event is :lower(_, _, _)) == []
}

test "however a new swing changes, advice waits two of its periods, and little longer" {
  var bench = Bench.of([("flow", Wave { size: 0.15, period: each(60.0, 61.3) })])
  while bench.status("flow").period is none { _ = bench.step() }
  recognized = bench.second
  bench.waves["flow"].size = each(0.15, 5.0)
  bench.waves["flow"].period *= each(1.0, 0.85, 1.1)
  expect bench.next_advice() == :lower("flow", 4.0, 2.0)
  period = bench.status("flow").period else panic("advice needs a swing")
  expect period * 2 <= 1s * (bench.second - recognized) <= period * 9 / 4
}

test "the largest swing is the one that's furthest outside its own noise band" {
  var bench = Bench.of([("a", Wave { size: 3.0 }), ("b", Wave {})])
  bench.dog.retune("a", Settings { ..bench_settings, noise_band: 1.0 })
  expect bench.next_advice() == :lower("b", 4.0, 2.0)
}

test "the largest swing still goes first after a larger one has been unwatched" {
  var bench = Bench.of([("a", Wave {}), ("b", Wave { size: 2.0 }), ("c", Wave { size: 3.0 })])
  for _ in 0..360 { _ = bench.step() }
  bench.dog.unwatch("c")
  _ = bench.waves.swap_remove("c")
  expect bench.next_advice() == :lower("b", 4.0, 2.0)
}

test "however and whenever the favorite drops out, the largest of the rest goes first" {
  lag = each(-0.15, 0.15)
  var bench = Bench.of([
    ("a", Wave {}),
    ("b", Wave { phase: lag }),
    ("c", Wave { phase: 2.0 * lag }),
    ("favorite", Wave { size: 5.0 }),
  ])
  (largest, second) = each(("a", "b"), ("a", "c"), ("b", "a"), ("b", "c"), ("c", "a"), ("c", "b"))
  bench.waves[largest].size = 3.0
  bench.waves[second].size = 2.0

  // The favorite is recognized at 334 s, and would be tried at 454 s.
  for _ in 0..each(340, 410) { _ = bench.step() }
  match each(0..4) {
    0 => bench.waves["favorite"].size = 0.0
    1 => bench.dog.retune("favorite", Settings { ..bench_settings, floor: 4.0 })
    2 => _ = bench.waves.swap_remove("favorite")
    else => {
      _ = bench.waves.swap_remove("favorite")
      bench.dog.unwatch("favorite")
    }
  }

  expect bench.next_advice() == :lower(largest, 4.0, 2.0) and bench.second <= 334 + 7 * 60
}

test "a group rests for eight cycles after a trial, and then waits the usual two" {
  var bench = Bench.of([("a", Wave { size: 3.0 }), ("b", Wave { phase: 0.25 })])
  expect bench.next_advice() == :lower("a", 4.0, 2.0)
  bench.apply("a", 2.0)
  expect bench.next_advice() == :restore("a", 4.0, :no_better)
  bench.apply("a", 4.0)
  ended = bench.second
  expect bench.next_advice() == :lower("b", 4.0, 2.0)
  expect 600 <= bench.second - ended <= 630
}

test "a void trial blames nothing, and is repeated after the others have had their turns" {
  var bench = Bench.of([("a", Wave { size: 3.0 }), ("b", Wave {})])
  expect bench.next_advice() == :lower("a", 4.0, 2.0)
  bench.apply("a", 2.0)
  for _ in 0..100 { _ = bench.step() }

  reason = each(Reason.target_moved, Reason.output_idle, Reason.missing_samples)
  match reason {
    :target_moved => bench.waves["a"].target = 10.0
    :output_idle => bench.waves["a"].gain = 0.0
    else => bench.second += 60
  }

  expect bench.next_advice() == :restore("a", 4.0, reason)
  expect bench.status("a").cause is none
  bench.apply("a", 4.0)
  for name in ["b", "a"] {
    expect bench.next_advice() == :lower(name, 4.0, 2.0)
    bench.apply(name, 2.0)
    expect bench.next_advice() == :restore(name, 4.0, :no_better)
    bench.apply(name, 4.0)
  }
}

test "a loop in another group waits for a trial that had its period, or has it now" {
  // "anchor" keeps the group's period short. It's at its floor, so it's never tried.
  var bench = Bench.of([
    ("anchor", Wave { gain: 0.75 }),
    ("a", Wave { period: 68.0 }),
    ("b", Wave { size: 0.0 }),
  ])
  expect bench.next_advice() == :lower("a", 4.0, 2.0)
  for _ in 0..4000 {
    bench.waves["a"].period += 0.01
    _ = bench.step()
  }

  bench.waves["b"] = Wave { period: each(76.0, 108.0) }
  expect bench.next_advice() is none
  expect bench.dog.groups().map(group => group.members) == [["a", "anchor"], ["b"]]
}

test "a gap in the feed doesn't count as time spent ready" {
  var rig = Rig.of(["small", "large"])
  for second in 0..1000 {
    // The gap is ten periods long, and begins just after a crossing, so the swings outlive it.
    if 362 < second < 965 { continue }
    rig.feed("small", second, swing_if(true, second))
    rig.feed("large", second, 2.0 * swing_if(true, second))
    if second == 965 { expect rig.status("small").period is not none }
  }

  expect rig.news().is_empty()
}

test "advice that's declined at once passes to the next largest" {
  lag = each(-0.15, 0.15)
  var bench = Bench.of([
    ("a", Wave { phase: lag }),
    ("b", Wave { size: 2.0, phase: -lag }),
    ("c", Wave { size: 3.0 }),
  ])
  for name in ["c", "b", "a"] {
    expect bench.next_advice() == :lower(name, 4.0, 2.0)
    expect bench.dog.cancel(name) == [:restore(name, 4.0, :canceled)]
    bench.apply(name, 4.0)
  }
}

test "a group waits for its trial, even when periods shift, and another group doesn't" {
  var bench =
    Bench.of([("a", Wave {}), ("b", Wave { period: 62.0 }), ("c", Wave { period: 200.0 })])
  expect bench.next_advice() == :lower("a", 4.0, 2.0)
  bench.waves["b"].period = 100.0
  expect bench.next_advice() == :lower("c", 4.0, 2.0)
  expect bench.next_advice() is none
  expect bench.dog.groups().map(group => group.members) == [["a", "b"], ["c"]]
}

test "loops on either side of the edge between two groups take turns too" {
  var bench = Bench.of([
    ("a", Wave { gain: 0.75 }),
    ("b", Wave { period: 68.0 }),
    ("c", Wave { period: 76.0 }),
  ])
  expect bench.next_advice() == :lower("b", 4.0, 2.0)
  expect bench.next_advice() is none
  expect bench.status("b").group != bench.status("c").group
}

test "a group's loops are tried from the largest swing to the smallest" {
  var bench = Bench.of([
    ("a", Wave {}),
    ("b", Wave { size: 3.0, phase: 0.3 }),
    ("c", Wave { size: 2.0, phase: 0.6 }),
  ])
  for name in ["b", "c", "a"] {
    expect bench.next_advice() == :lower(name, 4.0, 2.0)
    bench.apply(name, 2.0)
    expect bench.next_advice() == :restore(name, 4.0, :no_better)
    bench.apply(name, 4.0)
  }

  expect bench.next_advice() is none
}

test "a group doesn't wait for a favorite that has gone" {
  var bench = Bench.of([("a", Wave {}), ("b", Wave { size: 3.0 })])
  while bench.status("b").group is none { _ = bench.step() }
  bench.dog.unwatch("b")
  _ = bench.waves.swap_remove("b")
  expect bench.next_advice() == :lower("a", 4.0, 2.0)
}

test "a loop earns no credit for the end of its neighbor's trial" {
  var bench = Bench.of([("a", Wave { size: 3.0 }), ("b", Wave {})])
  expect bench.next_advice() == :lower("a", 4.0, 2.0)
  bench.apply("a", 2.0)
  bench.waves["b"].size = 2.0
  expect bench.next_advice() == :restore("a", 4.0, :no_better)
  bench.apply("a", 4.0)
  bench.waves["b"].size = 1.0
  expect bench.next_advice() == :lower("b", 4.0, 2.0)
  bench.apply("b", 2.0)
  expect bench.next_advice() == :restore("b", 4.0, :no_better)
}
