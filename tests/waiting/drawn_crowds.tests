// Drawn crowds of loops that share a period. When each is ready is worked out from the events.

import random
import watchdog { Event, Settings }
import ../../src/signals { sine }
import ../helpers/rig { Rig, usual_settings }

data Member {
  size: F64,
  period: F64,
  phase: F64 = 0.0,
  is_sending: Bool = true,
  upset_at: Int? = none,  // Until it's upset, its swing is steady.
  recognized_at: Int? = none,
  resting_since: Int? = none,
  void_trials: Int = 0,
  has_cause: Bool = false,
}

data Crowd {
  period: F64,
  rng: random.Rng,
  rig: Rig,
  members: Map<Text, Member> = Map(),
  second: Int = 0,
  on_trial: Set<Text> = Set(),
}

fn Crowd.new(period: F64, seed: Int) -> Crowd {
  Crowd { period, rng: random.new(seed), rig: Rig.of([]) }
}

// Now and then a loop starts to swing, and it's usually the largest yet.
fn Crowd.grow(edit self, most: Int, periods_apart: F64) {
  if @members.size == most or F64(@second) < F64(@members.size) * periods_apart * @period { return }
  if not @rng.chance(2.0 / @period) { return }
  name = "loop {@members.size}"
  size = 1.1.powi(@members.size) * if @rng.chance(0.85) { 4.0 } else { 2.0 }
  @rig.dog.watch(name, usual_settings)
  @members[name] = Member { size, period: @period }
}

// Does one of the things that can change a loop's place in the queue, or take it out.
fn Crowd.upset(edit self, name: Str, kind: Int) {
  edit member = @members[name]
  if member.upset_at is not none or @on_trial.has(name) { return }
  member.upset_at = @second
  match kind {
    0 => member.size = 0.0
    1 => member.is_sending = false
    2 => member.period *= 2.0
    3 => @rig.dog.retune(name, Settings { ..usual_settings, floor: 4.0 })
    4 => {
      member.is_sending = false
      @rig.dog.unwatch(name)
    }
    5 => member.size *= 0.4
    else => member.size *= 3.0
  }
}

// Runs for one second, and returns the loop that was advised, if there is one.
fn Crowd.step(edit self) -> Text? {
  @second += 1
  for name, edit member in @members {
    member.phase += 1.0 / member.period
    if member.is_sending {
      @rig.feed(name, @second, member.size * sine(member.phase, 1.0))
    }
  }

  var advised: Text? = none
  for (_, event) in replace(edit @rig.log, []) {
    if event is :lower(name, _, _) { advised = name }
    @record(event)
  }

  advised
}

fn Crowd.record(edit self, event: Event) {
  match event {
    :swinging(name, _) => @members[name].recognized_at = @second
    :stopped(_) | :follows(_, _) => {}
    :diagnosed(name, _) => @members[name].has_cause = true
    :lower(name, _, _) => @on_trial.add(name)
    :keep(name, _) | :restore(name, _, _) => {
      _ = @on_trial.swap_remove(name)
      for _, edit member in @members {
        if member.recognized_at is not none { member.resting_since = @second }
      }
    }
  }
}

// Now and then, declines a trial that has been on for a period.
fn Crowd.maybe_cancel(edit self, name: Str) {
  if not @rng.chance(0.3) { return }
  began = @second
  while @periods_since(began) <= 1.0 { _ = @step() }
  for event in @rig.dog.cancel(name) { @record(event) }
  @rig.dog.confirm(name, @rig.status(name).gain)
  @members[name].void_trials += 1
}

fn Crowd.periods_since(self, second: Int) -> F64 { F64(@second - second) / @period }

// For how many periods a loop has been ready, if it hasn't been upset. It's negative in a rest.
fn Crowd.ready_for(self, member: Member) -> F64 {
  if member.has_cause { return 0.0 }
  if member.resting_since is some(second) { return @periods_since(second) - 8.0 }
  @periods_since(member.recognized_at else return 0.0)
}

test "however loops come, go and change, advice takes at most ten periods" {
  var crowd = Crowd.new(period: each(3.3, 12.0, 20.7), seed: each(0..20)), trials = 0
  periods_apart = 0.5 + 1.5 * crowd.rng.float()
  while crowd.periods_since(0) < 80.0 {
    crowd.grow(most: 60, periods_apart: periods_apart)
    if crowd.members.size > 4 and crowd.rng.chance(0.4 / crowd.period) {
      recent = crowd.rng.between(max(crowd.members.size - 10, 1), crowd.members.size - 3)
      crowd.upset("loop {recent}", crowd.rng.below(7))
    }

    if crowd.step() is some(name) {
      for group in crowd.rig.dog.groups() {
        expect group.members.count(member => crowd.on_trial.has(member)) <= 1
      }

      trials += 1
      crowd.maybe_cancel(name)
    }

    if not crowd.on_trial.is_empty() { continue }
    for _, member in crowd.members {
      if member.upset_at is none { expect crowd.ready_for(member) <= 10.0 }
    }
  }

  expect trials >= 3
}

test "however long a crowd is calm after a trial, advice takes at most ten periods" {
  var crowd = Crowd.new(period: 12.0, seed: each(0..4))
  while crowd.members.size < 10 { crowd.grow(most: 10, periods_apart: 0.0) }
  while crowd.step() is none {}
  began = crowd.second
  while crowd.periods_since(began) < 1.0 { _ = crowd.step() }
  for _, edit member in crowd.members {
    member = Member { size: 0.0, period: crowd.period, phase: crowd.rng.float() }
  }

  // The trial and the rest take 16 periods, and a swing takes five to be recognized.
  calm = each(11.0, 12.5, 16.0, 120.0)
  loop {
    for i in 0..10 {
      has_begun = crowd.periods_since(began) >= calm + 1.3 * F64(i)
      if has_begun { crowd.members["loop {i}"].size = F64(i + 1) }
    }

    if crowd.step() is not none { break }
    expect crowd.ready_for(crowd.members["loop 0"]) <= 10.0
  }
}

// Whether a loop that was passed over had the better case.
fn should_precede(one: Member, other: Member) -> Bool {
  (-one.void_trials, one.size) > (-other.void_trials, 1.05 * other.size)
}

test "in every trial, only a newcomer is passed over, and only when time is running out" {
  var crowd = Crowd.new(period: each(4.0, 5.3, 12.0, 20.7), seed: each(0..12))
  (count, periods_apart) = (crowd.rng.between(3, 24), 0.5 + 1.5 * crowd.rng.float())
  while crowd.periods_since(0) < 100.0 {
    crowd.grow(count, periods_apart)
    name = crowd.step() else continue
    is_late = crowd.members.any((_, member) => crowd.ready_for(member) >= 7.0)
    for _, member in crowd.members {
      if should_precede(member, crowd.members[name]) and crowd.ready_for(member) > 0.0 {
        expect is_late and crowd.ready_for(member) < 2.5
      }
    }

    crowd.maybe_cancel(name)
  }

  expect crowd.members.any((_, member) => member.resting_since is not none)
}

test "however many favorites drop out, the largest of the rest is tried" {
  var crowd = Crowd.new(period: 20.0, seed: each(0..30))
  while crowd.members.size < 12 { crowd.grow(most: 12, periods_apart: 0.0) }
  for _, edit member in crowd.members { member.phase = crowd.rng.float() }

  // All have been recognized after six periods, and none is tried before seven.
  for _ in 0..crowd.rng.between(120, 138) { expect crowd.step() is none }
  for i in 3..12 { crowd.upset("loop {i}", crowd.rng.below(5)) }
  var advised: Text? = none
  while advised is none and crowd.ready_for(crowd.members["loop 0"]) < 10.0 {
    advised = crowd.step()
  }

  expect advised == ["loop 0", "loop 1", "loop 2"].max_by(name => crowd.members[name].size)
}
