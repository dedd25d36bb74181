// What each of the options changes.

import watchdog { Event, Options }
import ../helpers/bench { Bench, Wave }

test "gain_ratio sets the cut" {
  var bench = Bench.of([("flow", Wave {})], Options { gain_ratio: 0.75 })
  expect bench.next_advice() == :lower("flow", 4.0, 3.0)
}

test "easing sets how far the swing has to shrink" {
  var bench = Bench.of([("flow", Wave {})], Options { easing: 0.6 })
  expect bench.next_advice() == :lower("flow", 4.0, 2.0)
  bench.apply("flow", 2.0)
  (size, outcome) =
    each((0.38, Event.keep("flow", 2.0)), (0.42, Event.restore("flow", 4.0, :no_better)))
  bench.waves["flow"].size = size
  expect bench.next_advice() == outcome
}

test "period_tolerance sets which loops are grouped" {
  var bench =
    Bench.of([("a", Wave {}), ("b", Wave { period: 64.0 })], Options { period_tolerance: 0.05 })
  for _ in 0..400 { _ = bench.step() }
  expect bench.dog.groups().map(group => group.members) == [["a"], ["b"]]
}
