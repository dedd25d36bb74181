// Three hours in a small plant, where four loops swing for three different reasons:
// - steam's gain is too high, and its swing spills into dryer.
// - level is pushed around by a pump upstream.
// - feed is chasing a target that goes up and down.

import watchdog { Settings, Watchdog }
import ./plant { Plant, wave }

fn main() {
  var plants = Map.of_pairs([
    ("steam", Plant.new(7.0, lag: 40.0, dead_time: 10, seed: 1)),
    ("dryer", Plant.new(1.5, lag: 20.0, dead_time: 5, seed: 2)),
    ("level", Plant.new(2.0, lag: 30.0, dead_time: 5, seed: 3)),
    ("feed", Plant.new(1.0, lag: 50.0, dead_time: 10, seed: 4)),
  ])

  var dog = Watchdog.new()
  for name, plant in plants {
    dog.watch(name, Settings { gain: plant.gain, floor: 0.25, noise_band: 0.3 })
  }

  for second in 0..3 * 3600 {
    spill = plants["steam"].value - 50.0
    for name, edit plant in plants {
      sample = match name {
        "dryer" => plant.step(second, load: spill)
        "level" => plant.step(second, load: 8.0 * wave(second, 150.0))
        "feed" => plant.step(second, target: 50.0 + 5.0 * wave(second, 400.0))
        else => plant.step(second)
      }

      for event in dog.observe(name, sample) {
        Console.print("{(second / 60).zero_pad(3)} min  {event}")
        if event is :lower(_, _, gain) | :restore(_, gain, _) {
          plant.gain = gain
          dog.confirm(name, gain)
        }
      }
    }
  }
}
