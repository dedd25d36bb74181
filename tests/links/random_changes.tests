// Long runs in which links, swings and periods change at random. README.md's rules for links are
// checked against a record that's kept from the calls and the events, and shares no code with the
// watchdog.

import random
import watchdog { Event }
import ../../src/signals { sine }
import ../helpers/filters { untimed }
import ../helpers/rig { Rig, usual_settings }

const names: List<Text> = ["a", "b", "c", "d", "e"]

data Member {
  size: F64,
  period: F64 = 12.0,
  phase: F64 = 0.0,
  sources: List<Text> = [],
  changed_at: Int = 0,   // When its sources last changed.
  is_told: Bool = true,  // Whether an event has named them since.
  followed_at: Int? = none,
}

data Network {
  rig: Rig = Rig.of(names.map(name => name[..])),
  members: Map<Text, Member>,
  links: Set<(Text, Text)> = Set(),
  second: Int = 0,
}

fn Network.new(edit rng: random.Rng) -> Network {
  Network {
    members: Map.of(names, name => (name, Member { size: 2.0 + rng.float(), phase: rng.float() })),
  }
}

fn Network.is_upstream(self, from: Str, to: Str) -> Bool {
  @links.any(((first, next)) => first == from and (next == to or @is_upstream(next, to)))
}

fn Network.followed(self, name: Str) -> List<Text> {
  own = @rig.status(name)
  names.filter(other => {
    own.period is not none
      and @is_upstream(other, name)
      and @rig.status(other).period is not none
      and @rig.status(other).group == own.group
  })
}

// Links two loops, or unlinks them if they're linked.
fn Network.relink(edit self, edit rng: random.Rng) {
  (from, to) = (names[rng.below(names.size)], names[rng.below(names.size)])
  if @links.swap_remove((from, to)) {
    @rig.dog.unlink(from, to)
  } else if from == to or @is_upstream(to, from) {
    expect @rig.dog.link(from, to) fails :circular_link
  } else if @links.size < 4 {
    @rig.dog.link(from, to)
    @links.add((from, to))
  }
}

// Gives a loop its next sample, checks what it's told, and returns the events.
fn Network.feed(edit self, name: Str) -> List<Event> {
  @members[name].phase += 1.0 / @members[name].period
  @rig.feed(name, @second, @members[name].size * sine(@members[name].phase, 1.0))
  events = untimed(replace(edit @rig.log, []))
  sources = @followed(name).filter(other => @followed(other).is_empty())
  status = @rig.status(name)
  expect status.sources == sources

  edit member = @members[name]
  if sources != member.sources {
    member = Member { ..member, sources, changed_at: @second, is_told: sources.is_empty() }
  }

  if not sources.is_empty() { member.followed_at = @second }
  for event in events {
    if event is :follows(_, _) {
      expect event == :follows(name, sources) and not replace(edit member.is_told, true)
    }

    if event is :lower(_, _, _) and member.followed_at is some(second) {
      expect F64(@second - second) >= 2.0 * 12.0
    }
  }

  expect member.is_told or @second - member.changed_at < 12
  if not sources.is_empty() { expect status.cause is not none }
  events
}

test "whatever changes, followers are told their sources in time, and get no advice" {
  var rng = random.new(each(0..12)), network = Network.new(edit rng), trials = 0, tellings = 0
  for second in 0..2000 {
    network.second = second
    name = names[rng.below(names.size)]
    match rng.below(200) {
      0..=7 => network.relink(edit rng)
      8 => network.members[name].size = [0.0, 1.0, 3.0, 8.0][rng.below(4)]
      9 => network.members[name].period = [12.0, 12.0, 16.0][rng.below(3)]
      10 => network.rig.dog.retune(name, usual_settings)
      11 => if not network.rig.status(name).is_under_trial {
        network.rig.dog.unwatch(name)
        network.rig.dog.watch(name, usual_settings)
        network.links.retain(((from, to)) => from != name and to != name)
      }
      else => {}
    }

    for event in names.flat_map(next => network.feed(next)) {
      if event is :lower(_, _, _) { trials += 1 }
      if event is :follows(_, _) { tellings += 1 }
    }
  }

  expect trials >= 2 and tellings >= 2  // Or the run would show little.
}

test "however the links change, advice comes within ten periods of a loop's being ready" {
  var rng = random.new(each(0..12)), network = Network.new(edit rng), trials = 0
  var tried = Set<Text>(), rested_at = 6 * 12  // All have been recognized by then.
  odds = each(0.05, 0.5)
  for second in 0..1500 {
    network.second = second
    if rng.chance(odds) { network.relink(edit rng) }
    for event in names.flat_map(name => network.feed(name)) {
      if event is :lower(name, _, _) { expect tried.add(name) }
      if event is :restore(_, _, _) {
        trials += 1
        rested_at = second + 8 * 12
      }
    }

    if trials < tried.size { continue }
    for name, member in network.members {
      if not tried.has(name) {
        expect second - max(rested_at, member.followed_at else 0) <= 10 * 12
      }
    }
  }

  expect trials >= 2
}
