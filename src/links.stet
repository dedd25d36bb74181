// Says which loops feed which.

import graph

// Each link is kept at both of its ends.
pub type Links { by_fed: Ends = Ends {}, by_feeder: Ends = Ends {} }

// Each loop's neighbors in one direction.
type Ends { by_name: Map<Text, Set<Text>> = Map() }

fn Ends.has(self, name: Str, other: Str) -> Bool {
  @by_name.get(name) is some(others) and others.has(other)
}

fn Ends.of(self, name: Str) -> List<Text> { @by_name.get(name)?.keys() else [] }

fn Ends.add(edit self, name: Str, other: Str) { @by_name.get_or_insert(name, Set()).add(other) }

fn Ends.remove(edit self, name: Str, other: Str) {
  edit others = @by_name.get(name) else return
  others.swap_remove(other)
  if others.is_empty() { @by_name.swap_remove(name) }
}

pub fn Links.new() -> Links { Links {} }

pub fn Links.feeds(self, from: Str, to: Str) -> Bool { @by_feeder.has(from, to) }

// The loops that feed this one directly, in no particular order.
pub fn Links.feeders(self, name: Str) -> List<Text> { @by_fed.of(name) }

// The loops that this one feeds directly, in no particular order.
pub fn Links.fed(self, name: Str) -> List<Text> { @by_feeder.of(name) }

// Returns false, and changes nothing, if the link would close a circle.
pub fn Links.add(edit self, from: Str, to: Str) -> Bool {
  if @would_close_circle(from, to) { return false }
  @by_feeder.add(from, to)
  @by_fed.add(to, from)
  true
}

fn Links.would_close_circle(self, from: Str, to: Str) -> Bool {
  // This saves a search for each link of a long train that's linked from its tail to its head.
  if not @by_fed.by_name.has(from) { return from == to }
  graph.reachable<Text>([to], name => @fed(name)).has(from)
}

pub fn Links.remove(edit self, from: Str, to: Str) {
  @by_feeder.remove(from, to)
  @by_fed.remove(to, from)
}

// Removes every link to or from a loop.
pub fn Links.isolate(edit self, name: Str) {
  for from in @feeders(name) { @remove(from, name) }
  for to in @fed(name) { @remove(name, to) }
}
