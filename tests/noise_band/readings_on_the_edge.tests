// Readings that are on the edge of the noise band as they're typed, though not as floats subtract.

import watchdog { Event, Sample, Settings }
import ../../src/signals { at }
import ../helpers/bench { Bench, Wave }
import ../helpers/filters { untimed }
import ../helpers/rig { Now, run_solo, usual_settings }

fn with_band(noise_band: F64) -> Settings { Settings { ..usual_settings, noise_band } }

fn reads(now: Now, measurement: F64, target: F64) -> Sample {
  Sample { time: at(now.second), target, measurement, output: now.gain * (target - measurement) }
}

// An hour of readings that are high for 30 s, and then low for 30 s.
fn square(target: F64, noise_band: F64, high: F64, low: F64) -> List<(Int, Event)> {
  rig = run_solo(3600, now => {
    reads(now, if now.second % 60 < 30 { high } else { low }, target)
  }, with_band(noise_band))

  rig.log
}

test "a swing on the edge brings no events" { expect square(20.0, 0.1, 20.1, 19.9) == [] }

test "a swing just beyond the edge is advised" {
  expect square(20.0, 0.1, 20.1001, 19.8999).first_items(2)
    == [(330, :swinging("x", 60s)), (450, :lower("x", 4.0, 2.0))]
}

test "a cured loop may rest on the edge" {
  rig = run_solo(4 * 3600, now => {
    if now.lowered_for < 20 { return reads(now, (20.0 + now.sine()).round_to(1), 20.0) }
    Sample { ..reads(now, 20.1, 20.0), output: 0.0 }
  }, with_band(0.1))

  expect rig.news()
    == [(453, :lower("x", 4.0, 2.0)), (933, :keep("x", 2.0)), (933, :diagnosed("x", :tuning))]
}

test "a swing on the edge brings no events at any whole target" {
  (target, band) = (each(1..=100), each(1, 2, 3))
  typed = [10 * target, band, 10 * target + band, 10 * target - band].map(n => F64(n) / 10.0)
  expect square(typed[0], typed[1], typed[2], typed[3]) == []
}

// A sensor whose readings are a whole number of steps, with up to 14 digits.
type Steps = Int where -99_999_999_000_000 <= it <= 99_999_999_000_000
type Width = Int where 4 <= it <= 100_000
type Places = Int where 0 <= it <= 12
data Sensor { target: Steps, band: Width, places: Places }

fn Sensor.typed(self, steps: Int) -> F64 { F64.from_decimal(steps, -@places) }

// `offset` gives each reading, in steps from the target.
fn Sensor.news(self, offset: fn(Now) -> Int, is_resting: fn(Now) -> Bool) -> List<Event> {
  rig = run_solo(1000, now => {
    sample = reads(now, @typed(@target + offset(now)), @typed(@target))
    if is_resting(now) { Sample { ..sample, output: 0.0 } } else { sample }
  }, with_band(@typed(@band)))

  untimed(rig.news())
}

fn side(now: Now) -> Int {
  if now.second % 60 < 30 { 1 } else { -1 }
}

test "a swing is advised just if it's a step beyond the edge" (sensor: Sensor) {
  expect sensor.news(now => side(now) * sensor.band, _ => false) == []
  expect sensor.news(now => side(now) * (sensor.band + 1), _ => false).first()
    == :lower("x", 4.0, 2.0)
}

test "readings on the edge don't lengthen a noisy peak's stay outside" (sensor: Sensor) {
  expect sensor.news(
    now => side(now) * (sensor.band + (if now.second % 30 == 15 { 1 } else { 0 })),
    _ => false,
  ) == []
}

test "an output may rest just if the reading isn't beyond the edge" (sensor: Sensor) {
  (sign, beyond) = (each(-1, 1), each(0, 1))
  expect sensor.news(
    now => if now.lowered_for < 20 {
      9 * side(now) * sensor.band
    } else {
      sign * (sensor.band + beyond)
    },
    now => now.lowered_for >= 20,
  )[1] == if beyond == 0 { Event.keep("x", 2.0) } else { :restore("x", 4.0, :output_idle) }
}

test "a mean error on the edge is inside the band, and earns a keep" (sensor: Sensor) {
  // The swing is so small that the mean error shrinks by under a quarter.
  (sign, wobble) = (each(-1, 1), each(0, 1))
  expect sensor.news(
    now => {
      if now.lowered_for < 20 { return side(now) * (sensor.band * 5 / 4) }
      sign * sensor.band + (if now.second % 2 == 0 { wobble } else { -wobble })
    },
    _ => false,
  )[1] == :keep("x", 2.0)
}

test "a mean error that's beyond the edge earns no keep" {
  rig = run_solo(1000, now => {
    reading = if now.gain == 4.0 { 20.0 + 0.125 * F64(side(now)) } else { 20.1001 }
    Sample { ..reads(now, reading, 20.0), output: F64(now.second % 2) }
  }, with_band(0.1))

  expect rig.news()[1].1 == :restore("x", 4.0, :off_target)
}

test "with no noise band, the nearest floats to the target are outside it" {
  expect square(20.0, 0.0, 20.0.nextafter(21.0), 20.0.nextafter(19.0)).get(1)?.1
    == :lower("x", 4.0, 2.0)
}

test "a swing inside the noise band is left alone" {
  var bench = Bench.of([("flow", Wave { size: 0.1 })])
  expect bench.next_advice() is none and bench.dog.groups().is_empty()
}
