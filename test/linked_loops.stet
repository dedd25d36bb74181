// Runs 20,000 swinging loops with several layouts of links. Each swing is larger than those
// upstream of it.

import math { tau }
import watchdog { Sample, Settings, Watchdog }

const loop_count = 20_000
const period = 20

type Layout = unlinked | trains | hub | one_train | ladder

// The loops that feed this one.
fn Layout.feeders(self, at: Int) -> List<Int> {
  match self {
    :unlinked => []
    :trains => if at % 50 == 0 { [] } else { [at - 1] }
    :hub => if at == 0 { [] } else { [0] }
    :one_train => if at == 0 { [] } else { [at - 1] }
    :ladder => [at - 2, at - 1].filter(feeder => feeder >= 0)
  }
}

// The loop that should be advised, and how many loops follow another.
table outcome(layout: Layout) -> (Int, Int) {
  :unlinked                     => (loop_count - 1, 0)
  :trains                       => (loop_count - 50, loop_count - loop_count / 50)
  :hub or :one_train or :ladder => (0, loop_count - 1)
}

// Returns the loops that were advised, and how many events named a source.
fn run(layout: Layout) -> (List<Int>, Int) {
  names = List.filled_by(loop_count, i => "loop {i}")
  var dog = Watchdog.new(), advised = List<Int>(), tellings = 0
  for name in names {
    dog.watch(name, Settings { gain: 2.0, floor: 0.5, noise_band: 0.1 })
  }

  for i in reverse 0..loop_count {
    for feeder in layout.feeders(i) { dog.link(names[feeder], names[i]) }
  }

  for second in 0..15 * period {
    time = Moment.epoch() + 1s * second
    wave = (tau * F64(second) / F64(period)).sin_full_range()

    // From the tail up, each loop that's recognized changes the sources of all that came before.
    for i, name in reverse names {
      error = F64(i + 1) * wave
      for event in dog.observe(name, Sample {
        time,
        target: 0.0,
        measurement: -error,
        output: error,
      }) {
        if event is :lower(_, _, _) { advised.push(i) }
        if event is :follows(_, _) { tellings += 1 }
      }
    }
  }

  (advised, tellings)
}

fn main() -> u8 {
  var unlinked_time = 0s
  for layout in Layout.all {
    began = Clock.monotonic()
    (advised, tellings) = run(layout)
    time = Clock.monotonic() - began
    if layout is :unlinked { unlinked_time = time }
    Console.print("{layout.name}: {time}")

    (source, followers) = outcome(layout)
    if advised != [source] or tellings != followers {
      Log.line("{layout.name}: advised {advised}, and named sources {tellings} times")
      return 1
    }

    // The aim is twice as long at most. The rest allows for the scripts that run beside this one.
    if time > unlinked_time * 4 {
      Log.line("{layout.name}: took {time}, against {unlinked_time} without links")
      return 1
    }
  }

  0
}
