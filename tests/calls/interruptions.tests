// Operators step in, and feeds go silent.

import watchdog { Settings }
import ../../src/signals { at }
import ../helpers/bench { Bench, Wave }

// Two loops in a group, of which "a" has just been asked to try a gain of 2.
fn pair() -> Bench {
  var bench = Bench.of([("a", Wave { size: 3.0 }), ("b", Wave {})])
  expect bench.next_advice() == :lower("a", 4.0, 2.0)
  if each(true, false) { bench.apply("a", 2.0) }
  for _ in 0..100 { _ = bench.step() }
  bench
}

test "a canceled trial is restored, and the next loop gets its turn" {
  var bench = pair()
  expect bench.dog.cancel("b").is_empty()
  expect bench.dog.cancel("a") == [:restore("a", 4.0, :canceled)]
  expect bench.dog.cancel("a").is_empty()
  bench.apply("a", 4.0)
  expect bench.next_advice() == :lower("b", 4.0, 2.0)
}

test "a gain that's set by hand replaces the trial's, and frees the group" {
  var bench = pair()
  expect bench.dog.retune("a", Settings { gain: 0.5, floor: 0.6, noise_band: 0.1 }) fails :bad_gain
  expect bench.status("a").is_under_trial
  bench.dog.retune("a", Settings { gain: 3.0, floor: 3.0, noise_band: 0.1 })
  expect bench.status("a").gain == 3.0 and not bench.status("a").is_under_trial
  expect bench.next_advice() == :lower("b", 4.0, 2.0)
}

test "a loop that goes silent under trial gets its gain back, and leaves its group" {
  var bench = pair()
  _ = bench.waves.swap_remove("a")
  expect bench.dog.expire(at(bench.second + 45)).is_empty()
  for _ in 0..46 { _ = bench.step() }
  expect bench.dog.expire(at(bench.second)) == [:stopped("a"), :restore("a", 4.0, :missing_samples)]
  bench.dog.confirm("a", 4.0)
  expect bench.dog.expire(at(bench.second)).is_empty()
  expect bench.dog.groups().map(group => group.members) == [["b"]]
  expect bench.next_advice() == :lower("b", 4.0, 2.0)
}
