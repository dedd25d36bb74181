// A trial, from its advice until its gain is kept or restored.

import ../helpers/bench { Bench, Wave }
import ../helpers/rig { run_solo }

test "a gain that helps is kept, step by step, down to the floor" {
  var bench = Bench.of([("flow", Wave { size: 8.0 })])
  for (from, to) in [(4.0, 2.0), (2.0, 1.0), (1.0, 0.75)] {
    expect bench.next_advice() == :lower("flow", from, to)
    bench.apply("flow", to)
    bench.waves["flow"].size /= 2.0
    expect bench.next_advice() == :keep("flow", to)
  }

  expect bench.next_advice() is none
}

test "a trial lasts from the advice until the previous gain is confirmed" {
  var bench = Bench.of([("flow", Wave {})])
  expect bench.next_advice() == :lower("flow", 4.0, 2.0)
  expect bench.next_advice() is none  // Nothing is judged until the caller has acted.
  expect bench.dog.confirm("flow", each(4.0, 2.1, F64.nan())) fails :not_recommended
  bench.apply("flow", 2.0)
  bench.apply("flow", 2.0)
  expect bench.next_advice() == :restore("flow", 4.0, :no_better)
  expect bench.dog.unwatch("flow") fails :under_trial
  bench.apply("flow", 4.0)
  bench.dog.unwatch("flow")
}

test "advice is withdrawn if the swing stops first, even if it's confirmed late" {
  var bench = Bench.of([("flow", Wave {})])
  _ = bench.next_advice()
  bench.waves["flow"].size = 0.0
  expect bench.next_advice() == :restore("flow", 4.0, :withdrawn)
  bench.apply("flow", 2.0)
  expect bench.status("flow").is_under_trial and bench.status("flow").gain == 4.0
}

test "advice is withdrawn once the swing is dying out, and before it has stopped" {
  var bench = Bench.of([("flow", Wave {})])
  expect bench.next_advice() == :lower("flow", 4.0, 2.0)
  bench.waves["flow"].size = 0.5
  expect bench.next_advice() == :restore("flow", 4.0, :withdrawn)
  expect bench.status("flow").period is not none
}

test "a target that stops swinging doesn't void a trial" {
  rig = run_solo(3600, now => {
    error = if now.gain == 4.0 { now.sine() } else { 0.0 }
    now.sample(error, target: 0.3 * error)
  })

  expect rig.news()
    == [(454, :lower("x", 4.0, 2.0)), (934, :keep("x", 2.0)), (934, :diagnosed("x", :tuning))]
}
