// Making and removing links, with no samples.

import ../helpers/rig { Rig, usual_settings }

fn train() -> Rig {
  var rig = Rig.of(["a", "b", "c"])
  rig.dog.link("a", "b")
  rig.dog.link("b", "c")
  rig
}

fn feeders(rig: Rig) -> List<Text> {
  ["a", "b", "c"].map(name => rig.status(name).fed_by.join(" "))
}

test "a link that would close a circle is refused" {
  var rig = train()
  (from, to) = each(("c", "a"), ("b", "a"), ("a", "a"), ("c", "c"))
  expect rig.dog.link(from, to) fails :circular_link
  expect feeders(rig) == ["", "a", "b"]
}

test "an unknown loop can't be linked or unlinked" {
  var rig = train()
  (from, to) = each(("a", "z"), ("z", "a"), ("z", "z"))
  expect rig.dog.link(from, to) fails :unknown_loop
  expect rig.dog.unlink(from, to) fails :unknown_loop
  expect feeders(rig) == ["", "a", "b"]
}

test "linking again, or unlinking loops that aren't linked, changes nothing" {
  var rig = train()
  rig.dog.link("a", "b")
  for (from, to) in [("c", "a"), ("a", "c"), ("b", "a"), ("a", "a")] { rig.dog.unlink(from, to) }
  expect feeders(rig) == ["", "a", "b"]

  rig.dog.unlink("a", "b")
  expect feeders(rig) == ["", "", "b"]
  rig.dog.link("c", "a")
}

test "a loop may feed many and be fed by many, which are sorted by name" {
  var rig = train()
  rig.dog.link("a", "c")
  expect feeders(rig) == ["", "a", "a b"]
}

test "retuning keeps a loop's links, and unwatching removes them without joining its neighbors" {
  var rig = train()
  rig.dog.retune("b", usual_settings)
  expect rig.dog.link("c", "a") fails :circular_link

  rig.dog.unwatch("b")
  rig.dog.watch("b", usual_settings)
  expect feeders(rig) == ["", "", ""]
  rig.dog.link("c", "a")
  expect feeders(rig) == ["c", "", ""]
}
