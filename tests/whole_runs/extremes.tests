// The largest and smallest swings and time steps that a caller can give.

import watchdog { Reason, Sample, Settings, Watchdog }
import ../../src/signals { sine, stream }
import ../helpers/filters { untimed }
import ../helpers/rig { run_solo }

test "swings of any size and speed get a trial" {
  (size, step) = (each(1e-100, 1.0, 1e100), each(1us, 1s, 24h * 365 * 100))
  var dog = Watchdog.new(), lowered = 0
  dog.watch("x", Settings { gain: F64.max_value(), floor: 0.0, noise_band: 0.0 })
  for i in 0..60 {
    value = if i % 2 == 0 { size } else { -size }
    sample = Sample {
      time: Moment.epoch() + step * i,
      target: 0.0,
      measurement: value,
      output: -value,
    }

    lowered += dog.observe("x", sample).count(event => event is :lower(_, _, _))
  }

  expect lowered == 1
}

test "a trial is judged alike at any size and speed, with a ramp and a drift" {
  (size, step) = (each(1e-100, 1.0, 1e97), each(1us, 1s, 24h * 365 * 10))
  (growth, reason) = each((1.0, Reason.no_better), (3.5, Reason.worse))
  settings = Settings { gain: 4.0, floor: 0.0, noise_band: 0.3 * size }
  rig = run_solo(160, now => {
    // A second of the run stands for one step.
    swing = size * (0.2 + sine(F64(now.second) + 0.5, 8.0))
    error = if now.lowered_for > 24 { growth * swing } else { swing }
    line = size * F64(now.second)
    time = Moment.epoch() + step * now.second
    Sample { ..now.sample(error, target: line, extra: -line), time }
  }, settings)

  expect untimed(rig.advice()) == [:lower("x", 4.0, 2.0), :restore("x", 4.0, reason)]
}

test "however small a swing is, a steady target and a working output aren't blamed for it" {
  size = 0.1.powi(each(0..=323))
  var dog = Watchdog.new()
  dog.watch("x", Settings { gain: 1.0, floor: 0.0, noise_band: 0.0 })
  for sample in stream(100, t => size * sine(t + 0.5, 8.0)) {
    expect not dog.observe("x", sample).any(event => event is :diagnosed(_, _))
  }

  if size > 1e-140 { expect dog.status("x")?.is_under_trial == true }
}

test "any sample is either refused or taken" (samples: List<Sample>, noise_band: u8) {
  var dog = Watchdog.new()
  dog.watch("x", Settings { gain: 1.0, floor: 0.0, noise_band: F64(noise_band) })
  for sample in samples.sorted_by(sample => sample.time) {
    _ = dog.observe("x", sample) catch e {
      expect e is :bad_sample | :out_of_order
      continue
    }
  }
}
