// Outputs that stand still during a trial, because the loop is at rest or for some other reason.

import watchdog { Event, Sample, Settings }
import ../../src/signals { at, with_error }
import ../helpers/filters { untimed }
import ../helpers/rig { run_solo, usual_settings }

// Follows all advice for four hours, on a PI loop with no noise that a gain of 7 sets swinging. Its
// controller ignores errors smaller than `deadband`, and rounds its output to any `step`. Returns
// the advice and the causes, each with its time.
fn run_coarse_loop(deadband: F64 = 0.0, step: F64? = none) -> List<(Int, Event)> {
  var measurement = 52.0, integral = 50.0, outputs = List.filled(10, 50.0)
  settings = Settings { ..usual_settings, gain: 7.0, floor: 0.05 }
  rig = run_solo(4 * 3600, now => {
    error = if (50.0 - measurement).abs() < deadband { 0.0 } else { 50.0 - measurement }
    integral += now.gain * error / 40.0
    wanted = (integral + now.gain * error).clamp(0.0, 100.0)
    output = if step is some(size) { (wanted / size).round() * size } else { wanted }
    sample = Sample { time: at(now.second), target: 50.0, measurement, output }
    outputs.push(output)
    measurement += (outputs[now.second] - measurement) / 40.0
    sample
  }, settings)

  rig.news()
}

test "a cured loop keeps its gain when its controller has a deadband" {
  expect run_coarse_loop(deadband: 0.1)
    == [(305, :lower("x", 7.0, 3.5)), (640, :keep("x", 3.5)), (640, :diagnosed("x", :tuning))]
}

test "a cured loop keeps its gain when its output moves in steps" {
  expect run_coarse_loop(step: 0.5)
    == [(305, :lower("x", 7.0, 3.5)), (640, :keep("x", 3.5)), (640, :diagnosed("x", :tuning))]
}

test "a cure is kept at the first trial, with any mix of a narrow deadband and small steps" {
  (deadband, step) = (each(0.0, 0.02, 0.1, 0.2, 0.25), each(0.01, 0.1, 0.25, 0.5))
  expect untimed(run_coarse_loop(deadband, step))
    == [:lower("x", 7.0, 3.5), :keep("x", 3.5), :diagnosed("x", :tuning)]
}

test "a deadband that's wider than the noise band can void a trial" {
  expect run_coarse_loop(deadband: 0.5).get(1)?.1 == :restore("x", 7.0, :output_idle)
}

// A loop swings until its gain is lowered from 4 to 2. From then on it has the given error, which
// its output follows for `moves_for` seconds before it stays at 0. Returns how the trial ended, and
// when. Those times count from the confirmation.
fn run_trial(moves_for: Int, error: fn(Int) -> F64) -> (Int, Event) {
  rig = run_solo(1500, now => {
    if now.gain == 4.0 { return now.sample(now.sine()) }
    gain = if now.lowered_for <= moves_for { now.gain } else { 0.0 }
    with_error(now.second, error(now.lowered_for), gain)
  })

  [(start, _), (end, ending), ..] = rig.advice() else panic("the trial never ended")
  (end - start, ending)
}

fn ripple(second: Int, size: F64 = 0.1) -> F64 {
  if second % 2 == 1 { size } else { -size }
}

test "an output that has moved may rest while the error ripples inside the band, or on its edge" {
  size = each(0.1, 0.3)
  expect run_trial(30, t => ripple(t, size)) == (480, :keep("x", 2.0))
}

test "an output that only moved in the trial's first sample isn't at rest" {
  expect run_trial(0, t => ripple(t)) == (61, :restore("x", 4.0, :output_idle))
}

test "an output isn't at rest once the error has left the band, even if that comes back" {
  until = each(1000, 40)
  expect run_trial(30, t => if 31 <= t <= until { 0.4 } else { ripple(t) })
    == (91, :restore("x", 4.0, :output_idle))
}

test "one sample just outside the band voids a trial whose output has rested for a period" {
  (second, error) = (each(91, 200, 480), each(0.301, -0.301))
  expect run_trial(30, t => if t == second { error } else { ripple(t) })
    == (second, :restore("x", 4.0, :output_idle))
}

test "a verdict waits for a suspect standstill, even if the error is back in the band" {
  expect run_trial(449, t => if t == 460 { 0.4 } else { ripple(t) })
    == (510, :restore("x", 4.0, :output_idle))
}

test "a drift ends a standstill" {
  (slope, ending) =
    each((0.0, (515, Event.restore("x", 4.0, :output_idle))), (0.001, (934, Event.keep("x", 2.0))))
  rig = run_solo(1000, now => {
    if now.gain == 4.0 { return now.sample(now.sine()) }
    Sample { ..now.sample(0.4), output: slope * F64(now.second) }
  })

  expect rig.advice() == [(454, :lower("x", 4.0, 2.0)), ending]
}
