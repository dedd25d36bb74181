// What the watchdog concludes from a trial, and for how long.

import watchdog { Cause, Event, Reason }
import ../helpers/bench { Bench, Wave }

// Runs a trial at this gain, in which the swing turns into `during`, and expects it to be undone.
fn fail_trial(edit bench: Bench, to: F64, reason: Reason, during: Wave) {
  before = bench.waves["flow"]
  expect bench.next_advice() == :lower("flow", before.gain, to)
  bench.apply("flow", to)
  bench.waves["flow"] = Wave { ..during, phase: bench.waves["flow"].phase }
  expect bench.next_advice() == :restore("flow", before.gain, reason)
  bench.waves["flow"] = Wave { ..before, phase: bench.waves["flow"].phase }
  bench.apply("flow", before.gain)
}

fn expect_closed(edit bench: Bench, cause: Cause) {
  expect bench.next_advice() is none and bench.status("flow").cause == cause
}

fn disturbed() -> Bench {
  var bench = Bench.of([("flow", Wave {})])
  fail_trial(edit bench, 2.0, :no_better, Wave { gain: 2.0, size: 2.0 })
  bench
}

test "a swing that ignores the gain is a disturbance, and isn't tried again" {
  var bench = disturbed()
  expect_closed(edit bench, :disturbance)
}

test "a swing whose period follows the gain is tuning, though the gain is restored" {
  var bench = Bench.of([("flow", Wave {})])
  fail_trial(edit bench, 2.0, :period_shifted, Wave { gain: 2.0, period: 85.0 })
  expect_closed(edit bench, :tuning)
}

test "a saturated output gets deeper cuts, until the floor stops them" {
  var bench = Bench.of([("flow", Wave {})])
  for to in [2.0, 1.0, 0.75] { fail_trial(edit bench, to, :saturated, Wave {}) }
  expect_closed(edit bench, :unclear)
}

test "a token cut doesn't show that the cause is outside" {
  var bench = Bench.of([("flow", Wave { gain: 0.8 })])
  fail_trial(edit bench, 0.75, :no_better, Wave { gain: 0.75 })
  expect_closed(edit bench, :unclear)
}

test "a cut that made things much worse isn't repeated" {
  var bench = Bench.of([("flow", Wave {})])
  fail_trial(edit bench, 2.0, :worse, Wave { gain: 2.0, size: 9.0 })
  expect_closed(edit bench, :unclear)
}

test "a trial that an upset may have spoiled is repeated, but only once" {
  var bench = Bench.of([("flow", Wave {})])
  for _ in 0..2 {
    expect bench.next_advice() == :lower("flow", 4.0, 2.0) and bench.status("flow").cause is none
    bench.apply("flow", 2.0)
    for _ in 0..300 { _ = bench.step() }
    bench.waves["flow"].period = 20.0
    expect bench.next_advice() == :restore("flow", 4.0, :uneven)
    bench.waves["flow"].period = 60.0
    bench.apply("flow", 4.0)
  }

  expect_closed(edit bench, :disturbance)
}

test "a different swing gets a new trial" {
  var bench = disturbed()
  bench.waves["flow"] = each(Wave { size: 2.5 }, Wave { period: 90.0 })
  expect bench.next_advice() == :lower("flow", 4.0, 2.0)
}

test "the same swing gets a new trial only after a long calm" {
  var bench = disturbed()
  calm_cycles = each(50, 110)
  bench.waves["flow"].size = 0.0
  for _ in 0..calm_cycles * 60 { _ = bench.step() }
  bench.waves["flow"].size = 1.0
  expect (bench.next_advice() is not none) == (calm_cycles == 110)
}

test "a swing that comes back has its cause reported again" {
  var bench = disturbed(), events = List<Event>()
  bench.waves["flow"].size = 0.0
  for _ in 0..600 { _ = bench.step() }
  bench.waves["flow"].size = 1.0
  for _ in 0..600 { events.append(bench.step()) }
  expect events is [:swinging(_, _), :diagnosed(_, :disturbance)]
}

test "a swing that has grown, but not doubled, isn't tried again" {
  var bench = disturbed()
  bench.waves["flow"].size = 1.9
  expect_closed(edit bench, :disturbance)
}

test "a cure doesn't explain a later swing with another period" {
  var bench = Bench.of([("flow", Wave { gain: 1.5 })])
  expect bench.next_advice() == :lower("flow", 1.5, 0.75)
  bench.apply("flow", 0.75)
  bench.waves["flow"].size = 0.0
  expect bench.next_advice() == :keep("flow", 0.75)
  bench.waves["flow"] = Wave { gain: 0.75, period: 200.0 }
  expect_closed(edit bench, :unclear)
}

test "a swing that a kept gain made smaller and slower is still put down to tuning" {
  var bench = Bench.of([("flow", Wave { gain: 1.5 })])
  expect bench.next_advice() == :lower("flow", 1.5, 0.75)
  bench.apply("flow", 0.75)
  bench.waves["flow"] = Wave { ..bench.waves["flow"], size: 0.5, period: 80.0 }
  expect bench.next_advice() == :keep("flow", 0.75)
  expect_closed(edit bench, :tuning)
}

test "a target that has stopped moving is no longer blamed" {
  var bench = Bench.of([("flow", Wave { target_share: 0.3 })])
  fail_trial(edit bench, 2.0, :no_better, Wave { gain: 2.0, target_share: 0.3 })
  expect_closed(edit bench, :moving_target)
  bench.waves["flow"].target_share = 0.0
  fail_trial(edit bench, 2.0, :no_better, Wave { gain: 2.0 })
  expect_closed(edit bench, :disturbance)
}

// What's said about a loop, up to the next advice to lower its gain.
fn story(edit bench: Bench) -> List<Text> {
  var said = List<Text>()
  for _ in 0..7200 {
    said.append(bench.step().map(event => "{event}"))
    if bench.status("flow").is_under_trial { return said }
  }

  panic("no advice came")
}

test "whatever a trial showed, a different swing is treated as a new watchdog would treat it" {
  var bench = Bench.of([("flow", Wave {})])
  expect bench.next_advice() == :lower("flow", 4.0, 2.0)
  bench.apply("flow", 2.0)
  (size, period, effort) = (each(0.0, 0.5, 1.0, 9.0), each(60.0, 85.0), each(2.0, 4.0))
  bench.waves["flow"] = Wave { ..bench.waves["flow"], size, period, gain: effort }
  expect bench.next_advice() is some(:keep(_, _) | :restore(_, _, _))
  gain = bench.status("flow").gain
  bench.apply("flow", gain)

  bench.waves["flow"].size = 0.0
  for _ in 0..600 { _ = bench.step() }
  different =
    each(Wave { gain, period: 20.0 }, Wave { gain, period: 150.0 }, Wave { gain, size: 2.5 })
  bench.waves["flow"] = different
  var fresh = Bench.of([("flow", different)])
  expect story(edit bench) == story(edit fresh)
}
