import math { pi }
import ./signals { at, sine, stream, tally_of, with_error }

test "an interval that crosses the target has the area of two triangles" {
  interval = Interval { from: with_error(0, 3.0), to: with_error(4, -1.0) }
  expect interval.crossing() == 0.75
  (before, after) = interval.split(0.75)
  expect (before.seconds, before.area, after.seconds, after.area) == (3.0, 4.5, 1.0, 0.5)
  expect interval.tally().area == 5.0
}

test "a sine has the mean error and the swing that calculus gives" {
  tally = tally_of(stream(400, t => 3.0 * sine(t, 100.0)))
  expect tally.mean_error().is_near(6.0 / pi, 0.001)
  expect tally.error_swing().is_near(4.5.sqrt(), 1e-9)
  expect tally.target_swing() == 0.0
}

test "sparse samples don't make a swing look smaller" {
  expect tally_of(stream(1000, t => sine(t, 2.7))).error_swing().is_near(0.5.sqrt(), 0.001)
}

test "a small swing around a large value is still measured" {
  tally = tally_of(stream(400, t => 1e9 + 0.01 * sine(t, 100.0)))
  expect tally.output_swing().is_near(0.00707, 0.0001)
}

data Step { wait: u8, target: i8, measurement: i8, output: i8 }

// The textbook standard deviation, over a list that has each end of an interval once per second.
fn deviation(samples: [Sample], signal: fn(Sample) -> F64) -> F64 {
  var values = List<F64>()
  for i in 1..samples.size {
    for _ in 0..(samples[i].time - samples[i - 1].time).seconds() {
      values.extend([signal(samples[i - 1]), signal(samples[i])])
    }
  }

  mean = values.sum() / F64(values.size)
  (values.sum(value => (value - mean) * (value - mean)) / F64(values.size)).sqrt()
}

test "running totals agree with the textbook, however unevenly samples come" (steps: List<Step>) {
  var samples: List<Sample> = [with_error(0, 1.0), with_error(1, -2.0)], second = 1
  for step in steps {
    second += 1 + Int(step.wait)
    samples.push(Sample {
      time: at(second),
      target: F64(step.target),
      measurement: F64(step.measurement),
      output: F64(step.output),
    })
  }

  tally = tally_of(samples)
  expect tally.seconds.is_near(F64(second), 1e-6)
  expect tally.mean_gap() is some(gap) and (gap - 1s * second / (samples.size - 1)).abs() <= 1us
  expect tally.error_swing().is_near(deviation(samples, s => s.target - s.measurement), 1e-6)
  expect tally.target_swing().is_near(deviation(samples, s => s.target), 1e-6)
  expect tally.output_swing().is_near(deviation(samples, s => s.output), 1e-6)
}
