// The causes that show without a trial.

import watchdog { Cause, Sample, Settings, Watchdog }
import ../../src/signals { at, sine }

// The error is always a sine of amplitude 1 and period 60.
fn causes(target: fn(F64) -> F64, output_gain: F64 = 1.0) -> List<Cause> {
  var dog = Watchdog.new(), found = List<Cause>()
  dog.watch("flow", Settings { gain: 1.0, floor: 0.1, noise_band: 0.1 })
  for second in 0..1200 {
    time = F64(second)
    error = sine(time, 60.0)
    sample = Sample {
      time: at(second),
      target: target(time),
      measurement: target(time) - error,
      output: 40.0 + output_gain * error,
    }

    for event in dog.observe("flow", sample) {
      if event is :diagnosed(_, cause) { found.push(cause) }
    }
  }

  // A loop is tried exactly when nothing else explains its swing.
  expect dog.status("flow")?.is_under_trial == found.is_empty()
  found
}

test "a target that swings with the error is the cause, at any phase and on any slope" {
  (lead, slope) = (F64(each(0..12)) * 5.0, each(0.0, 0.3))
  expect causes(t => slope * t + 0.6 * sine(t + lead, 60.0)) == [:moving_target]
}

test "a target that moves too little, or not with the error, isn't the cause" {
  expect causes(t => 0.4 * sine(t, 60.0)).is_empty()
  expect causes(t => 0.3 * t).is_empty()
  expect causes(t => if t < 500.0 { 0.0 } else { 50.0 }).is_empty()
  expect causes(t => 5.0 * sine(t, 700.0)).is_empty()
}

test "a target that speeds up steadily isn't the cause" {
  expect causes(t => 0.001 * t * t).is_empty()
}

test "a target that follows a smooth profile isn't the cause, however sharply it curves" {
  (sharpness, middle, power) = (each(-1e4, -10.0, 1.0, 100.0), each(0.0, 317.0, 600.0), each(2, 3))
  expect causes(t => sharpness * ((t - middle) / 60.0).powi(power)).is_empty()
}

test "a target that swings much more slowly isn't the cause, though it dwarfs the error" {
  (size, period) = each((10.0, 300.0), (40.0, 500.0), (100.0, 700.0), (1000.0, 2000.0))
  lead = F64(each(0..6)) * 5.0
  expect causes(t => size * sine(t + lead, period)).is_empty()
}

test "a target that swings with the error is still the cause on a curve, or across a step" {
  (lead, jump, second) = (F64(each(0..6)) * 10.0, each(-50.0, 50.0), each(490.0, 500.0, 510.0))
  expect causes(t => (if t < second { 0.0 } else { jump }) + 0.6 * sine(t + lead, 60.0))
    == [:moving_target]
  expect causes(t => jump * (t / 60.0).powi(2) + 0.6 * sine(t + lead, 60.0)) == [:moving_target]
}

test "a loop whose output never moves is being disturbed" {
  expect causes(_ => 5.0, output_gain: 0.0) == [:disturbance]
}
