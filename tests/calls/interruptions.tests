// Operators step in, and feeds go silent.

import watchdog { Settings }
import ../../src/signals { at, with_error }
import ../helpers/bench { Bench, Wave }
import ../helpers/rig { Rig, swing_if, usual_settings }

// Two loops in a group, of which "a" has just been asked to try a gain of 2.
fn pair() -> Bench {
  var bench = Bench.of([("a", Wave { size: 3.0 }), ("b", Wave {})])
  expect bench.next_advice() == :lower("a", 4.0, 2.0)
  if each(true, false) { bench.apply("a", 2.0) }
  for _ in 0..100 { _ = bench.step() }
  bench
}

test "a canceled trial is restored, and the next loop gets its turn" {
  var bench = pair()
  expect bench.dog.cancel("b").is_empty()
  expect bench.dog.cancel("a") == [:restore("a", 4.0, :canceled)]
  expect bench.dog.cancel("a").is_empty()
  bench.apply("a", 4.0)
  expect bench.next_advice() == :lower("b", 4.0, 2.0)
}

test "a gain that's set by hand replaces the trial's, and frees the group" {
  var bench = pair()
  expect bench.dog.retune("a", Settings { gain: 0.5, floor: 0.6, noise_band: 0.1 }) fails :bad_gain
  expect bench.status("a").is_under_trial
  bench.dog.retune("a", Settings { gain: 3.0, floor: 3.0, noise_band: 0.1 })
  expect bench.status("a").gain == 3.0 and not bench.status("a").is_under_trial
  expect bench.next_advice() == :lower("b", 4.0, 2.0)
}

test "a loop that goes silent under trial gets its gain back, and leaves its group" {
  var bench = pair()
  _ = bench.waves.swap_remove("a")
  expect bench.dog.expire(at(bench.second + 45)).is_empty()
  for _ in 0..46 { _ = bench.step() }
  expect bench.dog.expire(at(bench.second)) == [:stopped("a"), :restore("a", 4.0, :missing_samples)]
  bench.dog.confirm("a", 4.0)
  expect bench.dog.expire(at(bench.second)).is_empty()
  expect bench.dog.groups().map(group => group.members) == [["b"]]
  expect bench.next_advice() == :lower("b", 4.0, 2.0)
}

test "a timestamp that's far ahead ends a trial, and blocks the loop's samples until it's retuned" {
  var rig = Rig.solo()
  for second in 0..600 { rig.feed("x", second, swing_if(true, second)) }
  wrong = 600 + 365 * 24 * 3600
  rig.feed("x", wrong, swing_if(true, 600))
  for second in 601..660 {
    expect rig.dog.observe("x", with_error(second, swing_if(true, second), 4.0)) fails :out_of_order
  }

  rig.dog.retune("x", usual_settings)
  for second in 660..=1200 { rig.feed("x", second, swing_if(true, second)) }
  expect rig.log == [
    (334, :swinging("x", 60s)),
    (454, :lower("x", 4.0, 2.0)),
    (wrong, :stopped("x")),
    (wrong, :restore("x", 4.0, :missing_samples)),
    (993, :swinging("x", 60s)),
    (1114, :lower("x", 4.0, 2.0)),
  ]
}

test "a restore that nobody confirms holds up its group" {
  var rig = Rig.of(["a", "b"])
  for second in 0..=4300 {
    if second < 600 { rig.feed("a", second, 2.0 * swing_if(true, second)) }
    rig.feed("b", second, swing_if(true, second))

    // These events don't go through the rig, so it doesn't confirm them.
    for event in rig.dog.expire(at(second)) { rig.log.push((second, event)) }
    if 454 <= second <= 3600 { expect rig.dog.unwatch("a") fails :under_trial }
    if second == 3600 { rig.dog.confirm("a", 4.0) }
  }

  expect rig.advice() == [
    (454, :lower("a", 4.0, 2.0)),
    (645, :restore("a", 4.0, :missing_samples)),
    (4204, :lower("b", 4.0, 2.0)),
  ]
  expect rig.dog.unwatch("a") succeeds
}
