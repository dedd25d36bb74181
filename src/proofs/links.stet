// Why the links never form a circle.

part of links

proof fn is_witness(ends: Ends, from: Str, to: Str, steps: Steps) {
  require leads(ends, from, to, steps.count)
  claim is_upstream(ends, from, to)
}

// A chain goes on by one link.
proof fn extends(ends: Ends, from: Str, feeder: Str, to: Str) {
  require ends.has(feeder, to), feeder == from or is_upstream(ends, from, feeder)
  claim is_upstream(ends, from, to)

  if feeder == from {
    is_witness(ends, from, to, Steps { count: 1 })
  } else {
    prove every steps: Steps {
      if leads(ends, from, feeder, steps.count) { is_upstream(ends, from, to) }
    } by {
      is_witness(ends, from, to, Steps { count: steps.count + 1 })
    }
  }
}

// Two chains join into one.
proof fn joins(ends: Ends, from: Str, middle: Str, to: Str, steps: Int) {
  require is_upstream(ends, from, middle), leads(ends, middle, to, steps)
  claim is_upstream(ends, from, to)
  decreases steps

  prove every feeder: Text {
    if ends.has(feeder, to) and (feeder == middle or leads(ends, middle, feeder, steps - 1)) {
      is_upstream(ends, from, to)
    }
  } by {
    if feeder != middle { joins(ends, from, middle, feeder, steps - 1) }
    extends(ends, from, feeder, to)
  }
}

spec fn reaches(ends: Ends, from: Str, to: Str) -> Bool {
  from == to or is_upstream(ends, from, to)
}

spec fn has_one_more(before: Ends, after: Ends, from: Str, to: Str) -> Bool {
  every a: Text, b: Text {
    after.has(a, b) == (before.has(a, b) or (a == from and b == to))
  }
}

// A chain was there before, or else it passes through the new link.
proof fn is_old_or_through(
  before: Ends,
  after: Ends,
  from: Str,
  to: Str,
  a: Str,
  b: Str,
  steps: Int,
) {
  require has_one_more(before, after, from, to), leads(after, a, b, steps)
  claim is_upstream(before, a, b) or (reaches(before, a, from) and reaches(before, to, b))
  decreases steps

  prove every feeder: Text {
    if after.has(feeder, b) and (feeder == a or leads(after, a, feeder, steps - 1)) {
      is_upstream(before, a, b) or (reaches(before, a, from) and reaches(before, to, b))
    }
  } by {
    if feeder != a {
      is_old_or_through(before, after, from, to, a, feeder, steps - 1)
    }

    // An old link lengthens the whole chain, or the part of it that comes after the new one.
    if before.has(feeder, b) and reaches(before, a, feeder) { extends(before, a, feeder, b) }
    if before.has(feeder, b) and reaches(before, to, feeder) { extends(before, to, feeder, b) }
  }
}

proof fn stays_open(before: Ends, after: Ends, from: Str, to: Str) {
  require has_one_more(before, after, from, to), not reaches(before, to, from)
  require every name: Text { not is_upstream(before, name, name) }
  claim every name: Text { not is_upstream(after, name, name) }

  prove every name: Text, steps: Steps {
    if leads(after, name, name, steps.count) { false }
  } by {
    is_old_or_through(before, after, from, to, name, name, steps.count)
    prove every rest: Steps {
      if is_upstream(before, to, name) and leads(before, name, from, rest.count) { false }
    } by {
      joins(before, to, name, from, rest.count)
    }
  }
}

proof fn was_chain(before: Ends, after: Ends, from: Str, to: Str, steps: Int) {
  require every a: Text, b: Text {
    if after.has(a, b) { before.has(a, b) }
  }

  require leads(after, from, to, steps)
  claim leads(before, from, to, steps)
  decreases steps

  prove every feeder: Text {
    if leads(after, from, feeder, steps - 1) { leads(before, from, feeder, steps - 1) }
  } by {
    was_chain(before, after, from, feeder, steps - 1)
  }
}

proof fn stays_open_with_fewer(before: Ends, after: Ends) {
  require every a: Text, b: Text {
    if after.has(a, b) { before.has(a, b) }
  }

  require every name: Text { not is_upstream(before, name, name) }
  claim every name: Text { not is_upstream(after, name, name) }

  prove every name: Text, steps: Steps {
    if leads(after, name, name, steps.count) { false }
  } by {
    was_chain(before, after, name, name, steps.count)
  }
}

spec fn is_closed(ends: Ends, reached: Set<Text>) -> Bool {
  every a: Text, b: Text {
    if reached.has(a) and ends.has(a, b) { reached.has(b) }
  }
}

proof fn stays_inside(ends: Ends, reached: Set<Text>, from: Str, to: Str, steps: Int) {
  require is_closed(ends, reached), reached.has(from), leads(ends, from, to, steps)
  claim reached.has(to)
  decreases steps

  prove every feeder: Text {
    if leads(ends, from, feeder, steps - 1) { reached.has(feeder) }
  } by {
    stays_inside(ends, reached, from, feeder, steps - 1)
  }
}

// A search finds all that's downstream.
proof fn reaches_all(ends: Ends, reached: Set<Text>, from: Str, to: Str) {
  require is_closed(ends, reached), reached.has(from)
  claim if is_upstream(ends, from, to) { reached.has(to) }

  prove every steps: Steps {
    if leads(ends, from, to, steps.count) { reached.has(to) }
  } by {
    stays_inside(ends, reached, from, to, steps.count)
  }
}

spec fn is_search(ends: Ends, found: [Text], from: Str) -> Bool {
  every at in 0..found.size {
    found[at] == from or any earlier in 0..at { ends.has(found[earlier], found[at]) }
  }
}

proof fn reaches_one(ends: Ends, found: [Text], from: Str, at: Int) {
  require is_search(ends, found, from), 0 <= at < found.size
  claim reaches(ends, from, found[at])
  decreases at

  prove every earlier in 0..at {
    if ends.has(found[earlier], found[at]) { is_upstream(ends, from, found[at]) }
  } by {
    reaches_one(ends, found, from, earlier)
    extends(ends, from, found[earlier], found[at])
  }
}

// And it finds nothing else.
proof fn reaches_only(ends: Ends, found: [Text], from: Str) {
  require is_search(ends, found, from)
  claim every at in 0..found.size { reaches(ends, from, found[at]) } by {
    reaches_one(ends, found, from, at)
  }
}

// A link that's already there closes no circle.
pub proof fn Links.has_no_way_back(self, from: Str, to: Str) {
  claim if @feeds(from, to) { from != to and not @is_upstream(to, from) }

  if @feeds(from, to) and reaches(@by_feeder, to, from) { extends(@by_feeder, to, from, to) }
}

proof fn holds_along(ends: Ends, holds: fn(Str) -> Bool, from: Str, to: Str, steps: Int) {
  require every a: Text, b: Text {
    if ends.has(a, b) and holds(b) { holds(a) }
  }

  require holds(to), leads(ends, from, to, steps)
  claim holds(from)
  decreases steps

  prove every feeder: Text {
    if ends.has(feeder, to) and leads(ends, from, feeder, steps - 1) { holds(from) }
  } by {
    holds_along(ends, holds, from, feeder, steps - 1)
  }
}

// What's true of a loop, and passes from each loop to its feeders, is true of all that's upstream.
pub proof fn Links.holds_upstream(self, name: Str, holds: fn(Str) -> Bool) {
  require every a: Text, b: Text {
    if @feeds(a, b) and holds(b) { holds(a) }
  }

  require holds(name)
  claim every from: Text {
    if @is_upstream(from, name) { from != name and holds(from) }
  }

  prove every from: Text, steps: Steps {
    if leads(@by_feeder, from, name, steps.count) { holds(from) }
  } by {
    holds_along(@by_feeder, holds, from, name, steps.count)
  }
}
