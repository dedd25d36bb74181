import random

const names: List<Text> = ["a", "b", "c", "d", "e", "f", "g"]

// README.md's definitions of following and of sources, with nothing remembered.
data Model { links: Set<(Text, Text)> = Set(), groups: Map<Text, GroupId> = Map() }

fn Model.is_upstream(self, from: Str, to: Str) -> Bool {
  @links.any(((first, next)) => first == from and (next == to or @is_upstream(next, to)))
}

fn Model.followed(self, name: Str) -> List<Text> {
  names.filter(other => @groups.get(other) == @groups[name] and @is_upstream(other, name))
}

fn Model.sources(self, name: Str) -> List<Text> {
  @followed(name).filter(other => @followed(other).is_empty())
}

test "links and sources agree with a plain model, whichever loops have been traced" {
  var rng = random.new(each(0..100)), tracer = Tracer.new(), model = Model {}
  var told = Map<Text, List<Text>>()
  expect tracer.link("a", "b")  // It ignores swings until there has been a link.
  model.links.add(("a", "b"))
  for _ in 0..200 {
    (name, other) = (names[rng.below(names.size)], names[rng.below(names.size)])
    match rng.below(20) {
      0..=4 => {
        is_circle = name == other or model.is_upstream(other, name)
        expect tracer.link(name, other) == not is_circle
        if not is_circle { model.links.add((name, other)) }
      }
      5..=7 => {
        tracer.unlink(name, other)
        model.links.swap_remove((name, other))
      }
      8 => {
        tracer.isolate(name)
        model.links.retain(((from, to)) => from != name and to != name)
      }
      9..=13 => {
        group = [none, some(1), some(1), some(2)][rng.below(4)]
        tracer.move(name, model.groups.swap_remove(name), group)
        if group is some(id) { model.groups[name] = id }
      }
      14 => if model.groups.get(name) is some(id) {
        expect tracer.is_follower(name, id) == not model.followed(name).is_empty()
      }
      else => if model.groups.get(name) is some(id) {
        if tracer.refresh(name, id) is some(sources) { told[name] = sources }
        expect told[name] == model.sources(name)
      }
    }

    for swinging, id in model.groups {
      expect tracer.sources(swinging, id) == model.sources(swinging)
    }

    expect tracer.links.feeders(name).sorted()
      == names.filter(from => model.links.has((from, name)))

    // Nothing is kept for a group or a loop that no longer swings.
    expect tracer.stale.all(stale => model.groups.has(stale))
    expect tracer.by_group.size == Set.of(model.groups.values()).size
  }
}

test "a ladder with 2^500 paths is linked, traced and refused a circle" {
  var tracer = Tracer.new()
  for rung in 1..=500 {
    for side in ["left", "right"] {
      for above in ["left", "right"] { expect tracer.link("{above} {rung - 1}", "{side} {rung}") }
    }
  }

  for name in ["left 0", "right 0", "left 500"] { tracer.move(name, none, 1) }
  expect not tracer.link("left 500", "right 0")
  expect tracer.sources("left 500", 1) == ["left 0", "right 0"]
  expect tracer.refresh("left 500", 1)?.join(", ") == "left 0, right 0"
  tracer.move("left 0", 1, none)
  expect tracer.refresh("left 500", 1)?.join(", ") == "right 0"
}
