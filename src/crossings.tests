import math { pi }
import random
import ./signals { intervals, sine, stream, with_error }
import ./tally { Sample }

fn half_cycles(samples: [Sample], noise_band: F64) -> List<Tally> {
  var crossings = Crossings.new(), found = List<Tally>()
  for interval in intervals(samples) {
    if crossings.follow(interval, noise_band) is some(half) { found.push(half.tally) }
  }

  found
}

test "each whole half cycle of a sine has its length and its area" {
  found = half_cycles(stream(200, t => 2.0 * sine(t + 7.3, 61.0)), 0.5)
  expect found.size == 5
  expect found.all(half => half.seconds.is_near(30.5, 0.001))
  expect found.all(half => half.area.is_near(2.0 * 61.0 / pi, 0.05))
}

test "noise around a crossing doesn't add half cycles" (seed: u16) {
  var rng = random.new(seed)
  found = half_cycles(stream(1050, t => sine(t, 200.0) + 0.6 * (rng.float() - 0.5)), 0.3)
  expect found.size == 9
  expect found.all(half => half.seconds.is_near(100.0, 20.0))
}

test "touching the edge of the band isn't leaving it" {
  square = stream(100, t => sine(t + 0.5, 10.0).sign())
  expect half_cycles(square, 1.0).is_empty()
  expect half_cycles(square, 0.99).size == 19
}

test "samples that lie exactly on the target make one crossing" {
  errors = [1.0, 1.0, 0.0, -1.0, 0.0, 1.0, 0.0, -1.0, 0.0, 1.0]
  found = half_cycles(stream(9, t => errors[t.to_int() else panic("whole seconds")]), 0.0)
  expect found.map(half => (half.seconds, half.area)) == [(2.0, 1.0), (2.0, 1.0), (2.0, 1.0)]
}

test "a wild sample doesn't split a half cycle, and nor does a wobble at a crossing" {
  spiked = stream(1050, t => if t.floor_mod(200.0) == 50.0 { -1.0 } else { sine(t, 200.0) })
  wobbly = stream(1050, t => sine(t, 200.0) + 0.25 * sine(t, 8.0))
  found = half_cycles(each(spiked, wobbly), 0.1)
  expect found.size == 9 and found.all(half => half.seconds.is_near(100.0, 10.0))
}

test "a fast swing is followed at once after a calm, and soon after a long offset" {
  (offset, expected) = each((0.05, 38), (5.0, 30))
  found = half_cycles(stream(5400, t => if t < 5000.0 { offset } else { sine(t, 20.0) }), 0.1)
  expect found.size == expected and found.all(half => half.seconds.is_near(10.0, 0.01))
}

// With a noise band of 1, and an error for each second.
fn longest_stays(errors: [F64]) -> List<F64> {
  var crossings = Crossings.new(), stays = List<F64>()
  for interval in intervals(List.filled_by(errors.size, i => with_error(i, errors[i]))) {
    if crossings.follow(interval, 1.0) is some(half) { stays.push(half.longest_stay) }
  }

  stays
}

test "a half cycle's longest stay outside the band ends where the error dips back in" {
  // The band's edge is halfway from 0.5 to 1.5, and a quarter of the way from 2 to -2.
  errors = [-2.0, -2.0, 2.0, 1.5, 0.5, 1.5, 0.5, -0.5, -1.5, -0.5, -1.5, -2.0, -2.0, 2.0, 2.0]
  expect longest_stays(errors) == [1.75, 2.75]
}

test "a stay isn't forgotten when noise crosses the target after it" {
  expect longest_stays([-2.0, -2.0, 2.0, 2.0, 0.0, 0.5, -0.5, 0.5, -2.0, -2.0]) == [1.75]
}

test "a brief visit to the far side is no blip if it's large" {
  pulses = stream(1050, t => if t.floor_mod(100.0) < 95.0 { 1.0 } else { -20.0 })
  expect half_cycles(pulses, 0.1).size == 19
}
