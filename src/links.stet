// Says which loops feed which.

part proofs/links

import graph

// Each link is kept at both of its ends.
pub type Links { by_fed: Ends = Ends {}, by_feeder: Ends = Ends {} }
  claim every from: Text, to: Text { @by_feeder.has(from, to) == @by_fed.has(to, from) }
  // The links never form a circle.
  claim every name: Text { not is_upstream(@by_feeder, name, name) }

// Each loop's neighbors in one direction.
type Ends { by_name: Map<Text, Set<Text>> = Map() }

fn Ends.has(self, name: Str, other: Str) -> Bool {
  @by_name.get(name) is some(others) and others.has(other)
}

fn Ends.of(self, name: Str) -> List<Text> {
  claim every other: Text { result.has(other) == @has(name, other) }

  @by_name.get(name)?.keys() else []
}

fn Ends.add(edit self, name: Str, other: Str) {
  claim every a: Text, b: Text {
    @has(a, b) == ((old self).has(a, b) or (a == name and b == other))
  }

  @by_name.get_or_insert(name, Set()).add(other)
}

fn Ends.remove(edit self, name: Str, other: Str) {
  claim every a: Text, b: Text {
    @has(a, b) == ((old self).has(a, b) and (a != name or b != other))
  }

  edit others = @by_name.get(name) else return
  others.swap_remove(other)
  if others.is_empty() { @by_name.swap_remove(name) }
}

// A chain of at most this many links leads from one loop to the other.
spec fn leads(by_feeder: Ends, from: Str, to: Str, steps: Int) -> Bool {
  decreases steps

  steps > 0 and any feeder: Text {
    by_feeder.has(feeder, to) and (feeder == from or leads(by_feeder, from, feeder, steps - 1))
  }
}

spec data Steps { count: Int }

spec fn is_upstream(by_feeder: Ends, from: Str, to: Str) -> Bool {
  any steps: Steps { leads(by_feeder, from, to, steps.count) }
}

pub spec fn Links.is_upstream(self, from: Str, to: Str) -> Bool {
  is_upstream(@by_feeder, from, to)
}

// These say how the links change, and that no other link does.

pub spec fn adds_link(before: Links, after: Links, from: Str, to: Str) -> Bool {
  every a: Text, b: Text {
    after.feeds(a, b) == (before.feeds(a, b) or (a == from and b == to))
  }
}

pub spec fn removes_link(before: Links, after: Links, from: Str, to: Str) -> Bool {
  every a: Text, b: Text {
    after.feeds(a, b) == (before.feeds(a, b) and (a != from or b != to))
  }
}

pub spec fn isolates(before: Links, after: Links, name: Str) -> Bool {
  every a: Text, b: Text {
    after.feeds(a, b) == (before.feeds(a, b) and a != name and b != name)
  }
}

pub fn Links.new() -> Links {
  claim every from: Text, to: Text { not result.feeds(from, to) }

  Links {}
}

pub fn Links.feeds(self, from: Str, to: Str) -> Bool { @by_feeder.has(from, to) }

// The loops that feed this one directly, in no particular order.
pub fn Links.feeders(self, name: Str) -> List<Text> {
  claim every from: Text { result.has(from) == @feeds(from, name) }

  @by_fed.of(name)
}

// The loops that this one feeds directly, in no particular order.
pub fn Links.fed(self, name: Str) -> List<Text> {
  claim every to: Text { result.has(to) == @feeds(name, to) }

  @by_feeder.of(name)
}

// Returns false, and changes nothing, if the link would close a circle.
pub fn Links.add(edit self, from: Str, to: Str) -> Bool {
  claim result == (from != to and not (old self).is_upstream(to, from))
  claim result or identical(self, old self)
  claim if result { adds_link(old self, self, from, to) }

  if @would_close_circle(from, to) { return false }
  @by_feeder.add(from, to)
  proof stays_open(old @by_feeder, @by_feeder, from, to)
  @by_fed.add(to, from)
  true
}

fn Links.would_close_circle(self, from: Str, to: Str) -> Bool {
  claim result == (from == to or @is_upstream(to, from))

  // This saves a search for each link of a long train that's linked from its tail to its head.
  if not @by_fed.by_name.has(from) { return from == to }
  reached = graph.reachable<Text>([to], name => @fed(name))
  proof reaches_all(@by_feeder, reached, to, from)
  proof reaches_only(@by_feeder, reached.keys(), to)
  reached.has(from)
}

pub fn Links.remove(edit self, from: Str, to: Str) {
  claim removes_link(old self, self, from, to)

  @by_feeder.remove(from, to)
  proof stays_open_with_fewer(old @by_feeder, @by_feeder)
  @by_fed.remove(to, from)
}

// Removes every link to or from a loop.
pub fn Links.isolate(edit self, name: Str) {
  claim isolates(old self, self, name)

  (feeders, fed) = (@feeders(name), @fed(name))
  for at, from in feeders {
    invariant every a: Text, b: Text {
      @feeds(a, b) == ((old self).feeds(a, b) and not (b == name and feeders[..at].has(a)))
    }

    @remove(from, name)
  }

  for at, to in fed {
    invariant every a: Text, b: Text {
      @feeds(a, b)
        == ((old self).feeds(a, b) and b != name and not (a == name and fed[..at].has(b)))
    }

    @remove(name, to)
  }
}
