// Who gets advice when loops are linked. The loops are recognized at about 334 s.

import watchdog { Settings }
import ../../src/signals { at }
import ../helpers/bench { Bench, Wave }
import ../helpers/rig { Rig, usual_settings }
import ../helpers/train { Train }

const hour = 3600

fn is_cured(rig: Rig, name: Str) -> Bool { rig.status(name).gain <= 3.0 }

test "the head of a train is tried first, and its cure calms the rest" {
  var train = Train.of(["ab", "bc"])
  train.run_until(2 * hour, (rig, _) => is_cured(rig, "a"))
  expect train.rig.advice() == [(454, :lower("a", 4.0, 2.0)), (934, :keep("a", 2.0))]
  expect train.rig.status("a").cause == :tuning and train.sources() == ["", "", ""]
}

test "without links, the head of a train is tried last" {
  var train = Train.of([])
  train.run_until(2 * hour, (rig, _) => is_cured(rig, "a"))
  expect train.cuts() == ["c 454", "b 1564", "a 2673"]
}

test "followers get no advice, even after their source was tried without help" {
  var train = Train.of(["ab", "bc"])
  train.swing_until(24 * hour)
  expect train.rig.advice() == [(454, :lower("a", 4.0, 2.0)), (934, :restore("a", 4.0, :no_better))]
  expect train.sources() == ["", "a", "a"] and train.rig.status("c").fed_by == ["b"]
}

test "a loop follows through a calm one" {
  var train = Train.of(["ab", "bc"])
  train.run_until(4 * hour, (_, name) => name == "b")
  expect train.cuts() == ["a 454"] and train.sources() == ["", "", "a"]
}

test "a loop doesn't follow one in another group" {
  var train = Train.of(["ab", "bc"])
  train.periods["a"] = 100.0
  train.swing_until(4 * hour)
  expect train.cuts() == ["b 454", "a 756"] and train.sources() == ["", "", "b"]
}

test "a follower that swings on after its source is cured rests, and is then tried" {
  var train = Train.of(["ac"], ["a", "c"])
  train.run_until(544, is_cured)
  expect train.sources() == ["", "a"]
  train.run_until(545, is_cured)
  expect train.rig.status("a").period is none and train.sources() == ["", ""]

  train.run_until(2 * hour, is_cured)
  expect train.rig.advice() is [(454, _), (934, :keep("a", _)), (advised, _), (_, kept)]
    and 1530 <= advised <= 1570
    and kept == :keep("c", 2.0)
  expect train.rig.status("c").cause == :tuning
}

test "two sources are tried in the usual order, unless one feeds the other" {
  var train = Train.of(["ac", "bc"])
  is_a_first = each(false, true)
  if is_a_first { train.rig.dog.link("a", "b") }
  train.swing_until(4 * hour)
  expect train.cuts().join(", ") == if is_a_first { "a 454" } else { "b 454, a 1564" }
  expect train.sources()[2] == if is_a_first { "a" } else { "a b" }
}

test "a follower of a loop at its floor waits until it's unlinked, and then for two cycles" {
  var train = Train.of(["ac"], ["a", "c"])
  train.rig.dog.retune("a", Settings { ..usual_settings, floor: 4.0 })
  train.swing_until(hour)
  expect train.cuts().is_empty() and train.sources() == ["", "a"]

  train.rig.dog.unlink("a", "c")
  expect train.sources() == ["", ""]
  train.swing_until(2 * hour)
  expect train.cuts() == ["c 3724"]
}

test "a link doesn't end a trial" {
  var train = Train.of([])
  train.swing_until(499)
  train.rig.dog.link("a", "b")
  train.rig.dog.link("b", "c")
  train.swing_until(4 * hour)
  expect train.cuts() == ["c 454", "a 1564"]
  expect train.rig.advice()[1] == (934, :restore("c", 4.0, :no_better))
}

test "a follower's bid holds up nobody, even if it has no sample to take that back with" {
  var train = Train.of([], ["a", "c"])
  train.swing_until(453)
  train.rig.dog.link("a", "c")
  if each(true, false) { train.periods.swap_remove("c") }
  train.swing_until(hour)
  expect train.cuts() == ["a 454"]
}

test "a loop that has only followed for a moment is ready for two cycles afresh" {
  var train = Train.of([], ["a", "c"])
  train.swing_until(440)
  train.rig.dog.link("a", "c")
  train.swing_until(441)
  train.rig.dog.unlink("a", "c")
  train.swing_until(900)
  expect train.cuts() == ["c 573"]
}

test "the follower of a silent source is tried once that's expired" {
  var train = Train.of(["ac"], ["a", "c"])
  train.swing_until(400)
  train.periods.swap_remove("a")
  train.swing_until(hour)
  _ = train.rig.dog.expire(at(hour))
  train.swing_until(2 * hour)
  expect train.cuts() == ["c 3724"]
}

test "a source's wait after a keep frees no follower, and a follower's time counts toward its own" {
  var train = Train.of([], ["a", "c"])
  train.run_until(hour, is_cured)
  expect train.cuts().size == 2 and is_cured(train.rig, "a") and is_cured(train.rig, "c")

  // Both swing again, and are recognized soon after 3,900 s. They then have to last 1,200 s.
  train.rig.dog.link("a", "c")
  is_unlinked = each(false, true)
  train.swing_until(5000)
  if is_unlinked { train.rig.dog.unlink("a", "c") }
  train.swing_until(5500)
  name = if is_unlinked { "c" } else { "a" }
  recognized = train.rig.times(event => event is :swinging(who, _) and who == name)[1]

  // Rounding can make a half cycle end one sample later.
  expect train.rig.advice()[4..] is [(advised, :lower(who, _, _))]
    and who == name
    and 0 <= advised - (recognized + 1200 + 120) <= 1
}

test "a link doesn't withdraw advice that's waiting to be confirmed" {
  var bench = Bench.of([("a", Wave {}), ("c", Wave { size: 3.0 })])
  expect bench.next_advice() == :lower("c", 4.0, 2.0)
  bench.dog.link("a", "c")
  expect bench.next_advice() is none and bench.status("c").sources == ["a"]
  bench.apply("c", 2.0)
  expect bench.next_advice() == :restore("c", 4.0, :no_better)
}
