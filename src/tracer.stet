// Traces a group's swing up the links to its sources.
//
// A loop's sources come from those of its feeders, so each loop that's passed on the way is
// remembered, whether or not it swings. A change only forgets what's downstream of it, and that's
// traced again when it's next needed. So the work goes by the links, and not by the paths.

part proofs/tracer

import ./groups { GroupId }
import ./links { Links, adds_link, isolates, removes_link }

// For each loop, the sources that it has in one group, or would have if it swung there. They're
// sorted by name.
type Traces = Map<Text, List<Text>>

// One group's swing. A loop is only in `traces` if all of its feeders are.
type GroupSwing { swinging: Set<Text> = Set(), traces: Traces = Map() }

// Returns the traces that are missing, for this loop and those upstream of it.
fn GroupSwing.search(self, links: Links, name: Str) -> Traces {
  claim @accepts(links, result)

  var found: Traces = Map(), pending: List<Text> = [name]
  while pending.pop() is some(next) {
    invariant @accepts(links, found)

    if @traces.has(next) or found.has(next) { continue }
    feeders = links.feeders(next)
    missing = feeders.filter(feeder => not @traces.has(feeder) and not found.has(feeder))
    if missing.is_empty() {
      found[next] = @sources_through(feeders, found)
    } else {
      pending.push(next)
      pending.append(missing)
    }
  }

  found
}

// A feeder passes on its own sources. If it has none, and swings, it's a source itself.
fn GroupSwing.sources_through(self, feeders: [Text], found: Traces) -> List<Text> {
  claim if result.is_empty() {
    every feeder in feeders { @passes_nothing(feeder, found) }
  }

  var sources = List<Text>()
  for feeder in feeders {
    above = found.get(feeder) else @traces[feeder]
    if above.is_empty() and @swinging.has(feeder) { sources.push(feeder) }
    sources.extend(above)
  }

  sources.sort()
  sources.dedup()
  sources
}

fn GroupSwing.trace(edit self, links: Links, name: Str) {
  proved require @is_sound(links)
  claim @is_sound(links) and identical(@swinging, old @swinging)
  claim every other: Text {
    if (old self).is_clear(other) { @is_clear(other) }
  }

  if @traces.has(name) { return }
  found = @search(links, name)
  for other, sources in found {
    invariant every any_name: Text {
      identical(
        @traces.get(any_name),
        if found.has(any_name) and not _rest.has(any_name) {
          found.get(any_name)
        } else {
          (old @traces).get(any_name)
        },
      )
    }

    @traces[other] = sources
  }
}

// Forgets the traces of this loop and those downstream of it, and marks those that swing as stale.
fn GroupSwing.forget(edit self, links: Links, name: Str, edit stale: Set<Text>) {
  proved require @is_sound_but_for(links, [name])
  claim @is_sound(links) and identical(@swinging, old @swinging) and not @traces.has(name)
  claim marks_changes(old self, self, old stale, stale)

  var pending: List<Text> = [name]
  while pending.pop() is some(next) {
    invariant @is_sound_but_for(links, pending), pending.has(name) or not @traces.has(name)
    invariant marks_changes(old self, self, old stale, stale)

    if @traces.swap_remove(next) is none { continue }
    if @swinging.has(next) { stale.add(next) }
    pending.append(links.fed(next))
  }
}

fn GroupSwing.set_swinging(
  edit self,
  links: Links,
  name: Str,
  is_swinging: Bool,
  edit stale: Set<Text>,
) {
  proved require @is_sound(links)
  claim @is_sound(links) and marks_changes(old self, self, old stale, stale)
  claim every other: Text {
    @swinging.has(other) == if other == name { is_swinging } else { (old @swinging).has(other) }
  }

  if is_swinging { @swinging.add(name) } else { @swinging.swap_remove(name) }

  // A loop that has sources passes them on either way.
  if @traces.get(name)?.is_empty() == true { @forget(links, name, edit stale) }
}

pub type Tracer {
  pub readonly links: Links = Links.new(),
  // Until the first link it ignores swings, so that it costs nothing. The caller then has to `move`
  // each swinging loop in.
  pub readonly is_active: Bool = false,
  by_group: Map<GroupId, GroupSwing> = Map(),
  // The swinging loops whose sources may have changed since they last asked. There are usually
  // none, which saves looking up a loop's trace for each of its samples.
  stale: Set<Text> = Set(),
}
  claim @is_active or every from: Text, to: Text { not @links.feeds(from, to) }
  claim every _, swing in @by_group { swing.is_sound(@links) }

pub spec fn Tracer.is_swinging(self, name: Str, group: GroupId) -> Bool {
  @by_group.get(group) is some(swing) and swing.swinging.has(name)
}

// The loop is known to have no sources in this group.
pub spec fn Tracer.is_clear(self, name: Str, group: GroupId) -> Bool {
  @by_group.get(group) is some(swing) and swing.is_clear(name)
}

// A loop that thinks that it has no sources is right, or else `refresh` will tell it.
pub spec fn Tracer.is_clear_or_stale(self, name: Str, group: GroupId) -> Bool {
  @is_clear(name, group) or @stale.has(name)
}

pub spec fn keeps_track_of(before: Tracer, after: Tracer, name: Str, group: GroupId) -> Bool {
  if before.is_swinging(name, group) {
    after.is_swinging(name, group)
      and if before.is_clear_or_stale(name, group) { after.is_clear_or_stale(name, group) }
  }
}

pub spec fn keeps_track(before: Tracer, after: Tracer) -> Bool {
  every name: Text, group: GroupId { keeps_track_of(before, after, name, group) }
}

pub spec fn keeps_track_of_others(before: Tracer, after: Tracer, name: Str) -> Bool {
  every other: Text, group: GroupId { other == name or keeps_track_of(before, after, other, group) }
}

pub spec fn is_calm_upstream(tracer: Tracer, name: Str, group: GroupId) -> Bool {
  every other: Text {
    if tracer.links.is_upstream(other, name) {
      other != name and tracer.is_active and not tracer.is_swinging(other, group)
    }
  }
}

pub fn Tracer.new() -> Tracer { Tracer {} }

// Returns false, and changes nothing, if the link would close a circle.
pub fn Tracer.link(edit self, from: Str, to: Str) -> Bool {
  claim result == (from != to and not (old @links).is_upstream(to, from))
  claim if not result or (old @links).feeds(from, to) { identical(self, old self) }
  claim if result { adds_link(old @links, @links, from, to) and @is_active }
  claim keeps_track(old self, self)

  proof @links.has_no_way_back(from, to)
  if @links.feeds(from, to) { return true }
  if not @links.add(from, to) { return false }
  @is_active = true
  for _, edit swing in @by_group { swing.forget(@links, to, edit @stale) }
  true
}

pub fn Tracer.unlink(edit self, from: Str, to: Str) {
  claim if not (old @links).feeds(from, to) { identical(self, old self) }
  claim removes_link(old @links, @links, from, to)
  claim keeps_track(old self, self)

  if not @links.feeds(from, to) { return }
  for _, edit swing in @by_group { swing.forget(@links, to, edit @stale) }
  @links.remove(from, to)
}

// Removes every link to or from a loop.
pub fn Tracer.isolate(edit self, name: Str) {
  claim isolates(old @links, @links, name)
  claim keeps_track(old self, self)

  for _, edit swing in @by_group { swing.forget(@links, name, edit @stale) }
  @links.isolate(name)
}

// Notes which group a loop was swinging in, and which it's swinging in now.
pub fn Tracer.move(edit self, name: Str, from: GroupId?, to: GroupId?) {
  claim keeps_track_of_others(old self, self, name)
  claim if not @is_active or from == to {
    identical(self, old self)
  } else if to is some(id) {
    @is_swinging(name, id) and @is_clear_or_stale(name, id)
  }

  if not @is_active or from == to { return }
  if from is some(id) {
    edit swing = @by_group[id]
    swing.set_swinging(@links, name, false, edit @stale)
    if swing.swinging.is_empty() { @by_group.swap_remove(id) }
    @stale.swap_remove(name)
  }

  if to is some(id) {
    @by_group.get_or_insert(id, GroupSwing {}).set_swinging(@links, name, true, edit @stale)
    @stale.add(name)
  }
}

// The sources of a loop that's swinging in this group, sorted by name.
pub fn Tracer.sources(self, name: Str, group: GroupId) -> List<Text> {
  if not @is_active { return [] }
  swing = @by_group[group]
  swing.traces.get(name) else swing.search(@links, name)[name]
}

// Whether `refresh` may have something to say about any loop.
pub fn Tracer.has_changes(self) -> Bool { not @stale.is_empty() }

// Returns a swinging loop's sources, or none if they're the same as when it last asked.
pub fn Tracer.refresh(edit self, name: Str, group: GroupId) -> List<Text>? {
  claim keeps_track_of_others(old self, self, name)
  claim @is_swinging(name, group) == (old self).is_swinging(name, group)
  claim if result is some(sources) {
    @is_clear(name, group) or not sources.is_empty()
  } else {
    @is_clear(name, group) == (old self).is_clear_or_stale(name, group)
  }

  if not @stale.swap_remove(name) { return none }
  edit swing = @by_group[group]
  swing.trace(@links, name)
  swing.traces[name]
}

// Whether a loop that's swinging in this group follows another.
pub fn Tracer.is_follower(edit self, name: Str, group: GroupId) -> Bool {
  claim keeps_track(old self, self)

  if not @is_active { return false }
  edit swing = @by_group[group]
  swing.trace(@links, name)
  not swing.traces[name].is_empty()
}
