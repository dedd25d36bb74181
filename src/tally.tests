import math { pi }
import ./signals { sine, stream, tally_of, with_error }

test "an interval that crosses the target has the area of two triangles" {
  interval = Interval { from: with_error(0, 3.0), to: with_error(4, -1.0) }
  expect interval.crossing() == 0.75
  (before, after) = interval.split(0.75)
  expect (before.seconds, before.area, after.seconds, after.area) == (3.0, 4.5, 1.0, 0.5)
  expect interval.tally().area == 5.0
}

test "a sine has the mean error and the swing that calculus gives" {
  tally = tally_of(stream(400, t => 3.0 * sine(t, 100.0)))
  expect tally.mean_error().is_near(6.0 / pi, 0.001)
  expect tally.error_swing().is_near(4.5.sqrt(), 1e-9)
  expect tally.target_swing() == 0.0
}

test "sparse samples don't make a swing look smaller" {
  expect tally_of(stream(1000, t => sine(t, 2.7))).error_swing().is_near(0.5.sqrt(), 0.001)
}

test "a small swing around a large value is still measured" {
  tally = tally_of(stream(400, t => 1e9 + 0.01 * sine(t, 100.0)))
  expect tally.output_swing().is_near(0.00707, 0.0001)
}
