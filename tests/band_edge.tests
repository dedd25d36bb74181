// Readings that are on the edge of the noise band as they're typed, though not as floats subtract.

import watchdog { Event, Sample, Settings }
import ../src/signals { at }
import ./solo { Now, Solo }

fn with_band(noise_band: F64) -> Solo {
  Solo { settings: Settings { gain: 4.0, floor: 0.1, noise_band } }
}

fn reads(now: Now, measurement: F64, target: F64) -> Sample {
  Sample { time: at(now.second), target, measurement, output: now.gain * (target - measurement) }
}

// An hour of readings that are high for 30 s, and then low for 30 s.
fn square(target: F64, noise_band: F64, high: F64, low: F64) -> List<(Int, Event)> {
  with_band(noise_band).run(3600, now => {
    reads(now, if now.second % 60 < 30 { high } else { low }, target)
  })
}

test "a swing on the edge brings no events" { expect square(20.0, 0.1, 20.1, 19.9) == [] }

test "a swing just beyond the edge is advised" {
  expect square(20.0, 0.1, 20.1001, 19.8999).first_items(2)
    == [(330, :swinging("x", 60s)), (450, :lower("x", 4.0, 2.0))]
}

test "a cured loop may rest on the edge" {
  expect with_band(0.1).news(4 * 3600, now => {
    if now.lowered_for < 20 { return reads(now, (20.0 + now.sine()).round_to(1), 20.0) }
    Sample { ..reads(now, 20.1, 20.0), output: 0.0 }
  }) == [(453, :lower("x", 4.0, 2.0)), (933, :keep("x", 2.0)), (933, :diagnosed("x", :tuning))]
}
