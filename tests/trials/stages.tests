import ../helpers/bench { Bench, Wave }

test "a gain that helps is kept, step by step, down to the floor" {
  var bench = Bench.of([("flow", Wave { size: 8.0 })])
  for (from, to) in [(4.0, 2.0), (2.0, 1.0), (1.0, 0.75)] {
    expect bench.next_advice() == :lower("flow", from, to)
    bench.apply("flow", to)
    bench.waves["flow"].size /= 2.0
    expect bench.next_advice() == :keep("flow", to)
  }

  expect bench.next_advice() is none
}

test "a trial lasts from the advice until the previous gain is confirmed" {
  var bench = Bench.of([("flow", Wave {})])
  expect bench.next_advice() == :lower("flow", 4.0, 2.0)
  expect bench.next_advice() is none  // Nothing is judged until the caller has acted.
  expect bench.dog.confirm("flow", each(4.0, 2.1, F64.nan())) fails :not_recommended
  bench.apply("flow", 2.0)
  bench.apply("flow", 2.0)
  expect bench.next_advice() == :restore("flow", 4.0, :no_better)
  expect bench.dog.unwatch("flow") fails :under_trial
  bench.apply("flow", 4.0)
  bench.dog.unwatch("flow")
}

test "advice is withdrawn if the swing stops first, even if it's confirmed late" {
  var bench = Bench.of([("flow", Wave {})])
  _ = bench.next_advice()
  bench.waves["flow"].size = 0.0
  expect bench.next_advice() == :restore("flow", 4.0, :withdrawn)
  bench.apply("flow", 2.0)
  expect bench.status("flow").is_under_trial and bench.status("flow").gain == 4.0
}

test "a swing inside the noise band is left alone" {
  var bench = Bench.of([("flow", Wave { size: 0.1 })])
  expect bench.next_advice() is none and bench.dog.groups().is_empty()
}

test "a group waits for its trial, even when periods shift, and another group doesn't" {
  var bench =
    Bench.of([("a", Wave {}), ("b", Wave { period: 62.0 }), ("c", Wave { period: 200.0 })])
  expect bench.next_advice() == :lower("a", 4.0, 2.0)
  bench.waves["b"].period = 100.0
  expect bench.next_advice() == :lower("c", 4.0, 2.0)
  expect bench.next_advice() is none
  expect bench.dog.groups().map(group => group.members) == [["a", "b"], ["c"]]
}

test "loops on either side of the edge between two groups take turns too" {
  var bench = Bench.of([
    ("a", Wave { gain: 0.75 }),
    ("b", Wave { period: 68.0 }),
    ("c", Wave { period: 76.0 }),
  ])
  expect bench.next_advice() == :lower("b", 4.0, 2.0)
  expect bench.next_advice() is none
  expect bench.status("b").group != bench.status("c").group
}

test "a group's loops are tried from the largest swing to the smallest" {
  var bench = Bench.of([
    ("a", Wave {}),
    ("b", Wave { size: 3.0, phase: 0.3 }),
    ("c", Wave { size: 2.0, phase: 0.6 }),
  ])
  for name in ["b", "c", "a"] {
    expect bench.next_advice() == :lower(name, 4.0, 2.0)
    bench.apply(name, 2.0)
    expect bench.next_advice() == :restore(name, 4.0, :no_better)
    bench.apply(name, 4.0)
  }

  expect bench.next_advice() is none
}

test "a group doesn't wait for a favorite that has gone" {
  var bench = Bench.of([("a", Wave {}), ("b", Wave { size: 3.0 })])
  while bench.status("b").group is none { _ = bench.step() }
  bench.dog.unwatch("b")
  _ = bench.waves.swap_remove("b")
  expect bench.next_advice() == :lower("a", 4.0, 2.0)
}

test "a loop earns no credit for the end of its neighbor's trial" {
  var bench = Bench.of([("a", Wave { size: 3.0 }), ("b", Wave {})])
  expect bench.next_advice() == :lower("a", 4.0, 2.0)
  bench.apply("a", 2.0)
  bench.waves["b"].size = 2.0
  expect bench.next_advice() == :restore("a", 4.0, :no_better)
  bench.apply("a", 4.0)
  bench.waves["b"].size = 1.0
  expect bench.next_advice() == :lower("b", 4.0, 2.0)
  bench.apply("b", 2.0)
  expect bench.next_advice() == :restore("b", 4.0, :no_better)
}
