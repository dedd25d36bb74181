// Long runs in which swings come and go, feeds drop out, and the operator is slow or unhelpful.

import random
import watchdog { Event, Reason, Sample, Settings, Watchdog }
import ../../src/signals { at, sine, stream }
import ../helpers/bench { Bench, Wave }

const names: List<Text> = ["a", "b", "c", "d"]

// The operator's own record, which is kept from the events alone.
data Logbook {
  before_trial: Map<Text, F64> = Map(),
  to_apply: Map<Text, (F64, Bool)> = Map(),  // The gain, and whether it ends the trial.
  trials: Int = 0,
}

fn Logbook.record(edit self, event: Event, bench: Bench) {
  match event {
    :lower(name, from, to) => {
      expect from == bench.waves[name].gain and 0.75 <= to < from
      expect not @before_trial.has(name)
      @before_trial[name] = from
      @to_apply[name] = (to, false)
      @trials += 1
    }
    :keep(name, gain) => {
      expect gain == bench.waves[name].gain
      expect @before_trial.swap_remove(name) is not none
    }
    :restore(name, to, _) => {
      expect to == @before_trial[name]
      @to_apply[name] = (to, true)
    }
    :swinging(_, _) | :stopped(_) | :follows(_, _) | :diagnosed(_, _) => {}
  }
}

// Does one thing to one loop, or more often nothing.
fn meddle(edit bench: Bench, edit book: Logbook, edit rng: random.Rng) -> List<Event> {
  name = names[rng.below(names.size)]
  match rng.below(500) {
    0..=2 => bench.waves[name].size = [0.0, 0.05, 1.0, 2.0, 8.0][rng.below(5)]
    3 => bench.waves[name].period = 8.0 + 6.0 * rng.float()
    4 => return bench.dog.cancel(name)
    5 => {
      bench.waves[name].gain = 5.0 + rng.float()
      bench.dog.retune(name, Settings {
        gain: bench.waves[name].gain,
        floor: 0.75,
        noise_band: 0.1,
      })

      _ = book.before_trial.swap_remove(name)
      _ = book.to_apply.swap_remove(name)
    }
    6 => {
      bench.second += rng.below(20)
      if rng.chance(0.5) { return bench.dog.expire(at(bench.second)) }
    }
    7..=150 => if book.to_apply.swap_remove(name) is some((gain, ends_trial)) {
      bench.apply(name, gain)
      if ends_trial { _ = book.before_trial.swap_remove(name) }
    }
    else => {}
  }

  []
}

test "the events alone keep an operator in step with the watchdog" {
  var rng = random.new(each(0..25)), book = Logbook {}
  var bench = Bench.of(names.map(name => (name[..], Wave { period: 10.0 })))
  for _ in 0..4000 {
    for event in bench.step() { book.record(event, bench) }
    for event in meddle(edit bench, edit book, edit rng) { book.record(event, bench) }
    for name in names {
      expect bench.status(name).is_under_trial == book.before_trial.has(name)
    }

    for group in bench.dog.groups() {
      expect group.members.count(name => book.before_trial.has(name)) <= 1
    }
  }

  expect book.trials >= 3  // Or the run would show little.
}

test "swings of any size and speed get a trial" {
  (size, step) = (each(1e-100, 1.0, 1e100), each(1us, 1s, 24h * 365 * 100))
  var dog = Watchdog.new(), lowered = 0
  dog.watch("x", Settings { gain: F64.max_value(), floor: 0.0, noise_band: 0.0 })
  for i in 0..60 {
    value = if i % 2 == 0 { size } else { -size }
    sample = Sample {
      time: Moment.epoch() + step * i,
      target: 0.0,
      measurement: value,
      output: -value,
    }

    lowered += dog.observe("x", sample).count(event => event is :lower(_, _, _))
  }

  expect lowered == 1
}

test "a trial is judged alike at any size and speed, with a ramp and a drift" {
  (size, step) = (each(1e-100, 1.0, 1e97), each(1us, 1s, 24h * 365 * 10))
  (growth, reason) = each((1.0, Reason.no_better), (3.5, Reason.worse))
  var dog = Watchdog.new(), gain = 4.0, lowered_for = 0, endings = List<Event>()
  dog.watch("x", Settings { gain, floor: 0.0, noise_band: 0.3 * size })
  for i in 0..160 {
    if gain < 4.0 { lowered_for += 1 }
    error = size * (0.2 + sine(F64(i) + 0.5, 8.0)) * (if lowered_for > 24 { growth } else { 1.0 })
    line = size * F64(i)
    time = Moment.epoch() + step * i
    sample = Sample { time, target: line, measurement: line - error, output: gain * error - line }
    for event in dog.observe("x", sample) {
      if event is :keep(_, _) | :restore(_, _, _) { endings.push(event) }
      if event is :lower(_, _, to) {
        gain = to
        dog.confirm("x", to)
      }
    }
  }

  expect endings == [:restore("x", 4.0, reason)]
}

test "however small a swing is, a steady target and a working output aren't blamed for it" {
  size = 0.1.powi(each(0..=323))
  var dog = Watchdog.new()
  dog.watch("x", Settings { gain: 1.0, floor: 0.0, noise_band: 0.0 })
  for sample in stream(100, t => size * sine(t + 0.5, 8.0)) {
    expect not dog.observe("x", sample).any(event => event is :diagnosed(_, _))
  }

  if size > 1e-140 { expect dog.status("x")?.is_under_trial == true }
}

test "any sample is either refused or taken" (samples: List<Sample>, noise_band: u8) {
  var dog = Watchdog.new()
  dog.watch("x", Settings { gain: 1.0, floor: 0.0, noise_band: F64(noise_band) })
  for sample in samples.sorted_by(sample => sample.time) {
    _ = dog.observe("x", sample) catch e {
      expect e is :bad_sample | :out_of_order
      continue
    }
  }
}
