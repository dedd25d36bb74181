// Loops whose errors a test sets sample by sample. All advice is applied and confirmed at once.

import watchdog { Event, Options, Settings, Status, Watchdog }
import ../../src/signals { sine, with_error }

pub data Rig { dog: Watchdog, log: List<(Int, Event)> = [] }  // Each event, with its second.

pub fn Rig.of(names: [Str], floor: F64 = 0.1, options: Options = Options {}) -> Rig {
  var dog = Watchdog.new(options)
  for name in names {
    dog.watch(name, Settings { gain: 4.0, floor, noise_band: 0.3 })
  }

  Rig { dog }
}

// The output follows the loop's gain, unless it's given a `fixed_gain`.
pub fn Rig.feed(edit self, name: Str, second: Int, error: F64, fixed_gain: F64? = none) {
  for event in @dog.observe(name, with_error(second, error, fixed_gain else @status(name).gain)) {
    if event is :lower(_, _, to) | :restore(_, to, _) { @dog.confirm(name, to) }
    @log.push((second, event))
  }
}

pub fn Rig.status(self, name: Str) -> Status { @dog.status(name) else panic("not watched") }

// The advice and the causes.
pub fn Rig.news(self) -> List<(Int, Event)> {
  @log.filter(((_, event)) => event is not :swinging(_, _) | :stopped(_))
}

pub fn Rig.times(self, is_wanted: fn(Event) -> Bool) -> List<Int> {
  @log.filter(((_, event)) => is_wanted(event)).map(((second, _)) => second)
}

pub fn swing_if(is_swinging: Bool, second: Int) -> F64 {
  if is_swinging { sine(F64(second), 60.0) } else { 0.0 }
}
