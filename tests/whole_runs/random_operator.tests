// Long runs in which swings come and go, feeds drop out, and the operator is slow or unhelpful.

import random
import watchdog { Event, Settings }
import ../../src/signals { at }
import ../helpers/bench { Bench, Wave, bench_settings }

const names: List<Text> = ["a", "b", "c", "d"]

// The operator's own record, which is kept from the events alone.
data Logbook {
  before_trial: Map<Text, F64> = Map(),
  to_apply: Map<Text, (F64, Bool)> = Map(),  // The gain, and whether it ends the trial.
  trials: Int = 0,
}

fn Logbook.record(edit self, event: Event, bench: Bench) {
  match event {
    :lower(name, from, to) => {
      expect from == bench.waves[name].gain and 0.75 <= to < from
      expect not @before_trial.has(name)
      @before_trial[name] = from
      @to_apply[name] = (to, false)
      @trials += 1
    }
    :keep(name, gain) => {
      expect gain == bench.waves[name].gain
      expect @before_trial.swap_remove(name) is not none
    }
    :restore(name, to, _) => {
      expect to == @before_trial[name]
      @to_apply[name] = (to, true)
    }
    :swinging(_, _) | :stopped(_) | :follows(_, _) | :diagnosed(_, _) => {}
  }
}

// Does one thing to one loop, or more often nothing.
fn meddle(edit bench: Bench, edit book: Logbook, edit rng: random.Rng) -> List<Event> {
  name = names[rng.below(names.size)]
  match rng.below(500) {
    0..=2 => bench.waves[name].size = [0.0, 0.05, 1.0, 2.0, 8.0][rng.below(5)]
    3 => bench.waves[name].period = 8.0 + 6.0 * rng.float()
    4 => return bench.dog.cancel(name)
    5 => {
      bench.waves[name].gain = 5.0 + rng.float()
      bench.dog.retune(name, Settings { ..bench_settings, gain: bench.waves[name].gain })
      _ = book.before_trial.swap_remove(name)
      _ = book.to_apply.swap_remove(name)
    }
    6 => {
      bench.second += rng.below(20)
      if rng.chance(0.5) { return bench.dog.expire(at(bench.second)) }
    }
    7..=150 => if book.to_apply.swap_remove(name) is some((gain, ends_trial)) {
      bench.apply(name, gain)
      if ends_trial { _ = book.before_trial.swap_remove(name) }
    }
    else => {}
  }

  []
}

test "the events alone keep an operator in step with the watchdog" {
  var rng = random.new(each(0..25)), book = Logbook {}
  var bench = Bench.of(names.map(name => (name[..], Wave { period: 10.0 })))
  for _ in 0..4000 {
    for event in bench.step() { book.record(event, bench) }
    for event in meddle(edit bench, edit book, edit rng) { book.record(event, bench) }
    for name in names {
      expect bench.status(name).is_under_trial == book.before_trial.has(name)
    }

    for group in bench.dog.groups() {
      expect group.members.count(name => book.before_trial.has(name)) <= 1
    }
  }

  expect book.trials >= 3  // Or the run would show little.
}
