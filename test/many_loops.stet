// Runs 20,000 loops in 20 groups, of which all but the source of each are only being disturbed.

import math { tau }
import watchdog { Sample, Settings, Watchdog }

const loop_count = 20_000
const group_count = 20

fn main() -> u8 {
  names = List.filled_by(loop_count, i => "loop {i}")
  periods = List.filled_by(group_count, i => 4.1 * 1.2.powi(i))
  var dog = Watchdog.new(), is_calmed = List.filled(group_count, false), kept = List<Text>()
  for name in names {
    dog.watch(name, Settings { gain: 2.0, floor: 0.5, noise_band: 0.1 })
  }

  for second in 0..2400 {
    time = Moment.epoch() + 1s * second
    waves = periods.map(period => (tau * F64(second) / period).sin_full_range())
    for i, name in names {
      group = i % group_count
      size = if is_calmed[group] { 0.01 } else if i >= loop_count - group_count { 2.0 } else { 1.0 }
      error = size * waves[group]
      for event in dog.observe(name, Sample {
        time,
        target: 0.0,
        measurement: -error,
        output: error,
      }) {
        if event is :keep(_, _) { kept.push(name) }
        if event is :lower(_, _, gain) {
          dog.confirm(name, gain)
          is_calmed[group] = true
        }
      }
    }
  }

  if kept == names[loop_count - group_count..] and dog.groups().is_empty() { return 0 }
  Log.line("expected the last {group_count} loops to be lowered, but got {kept}")
  1
}
