import math { pi }
import random
import ./signals { intervals, sine, stream }
import ./tally { Sample }

fn half_cycles(samples: [Sample], noise_band: F64) -> List<Tally> {
  var crossings = Crossings.new(), found = List<Tally>()
  for interval in intervals(samples) {
    if crossings.follow(interval, noise_band) is some(half) { found.push(half.tally) }
  }

  found
}

test "each whole half cycle of a sine has its length and its area" {
  found = half_cycles(stream(200, t => 2.0 * sine(t + 7.3, 61.0)), 0.5)
  expect found.size == 5
  expect found.all(half => half.seconds.is_near(30.5, 0.001))
  expect found.all(half => half.area.is_near(2.0 * 61.0 / pi, 0.05))
}

test "noise around a crossing doesn't add half cycles" (seed: u16) {
  var rng = random.new(seed)
  found = half_cycles(stream(1050, t => sine(t, 200.0) + 0.6 * (rng.float() - 0.5)), 0.3)
  expect found.size == 9
  expect found.all(half => half.seconds.is_near(100.0, 20.0))
}

test "touching the edge of the band isn't leaving it" {
  square = stream(100, t => sine(t + 0.5, 10.0).sign())
  expect half_cycles(square, 1.0).is_empty()
  expect half_cycles(square, 0.99).size == 19
}

test "samples that lie exactly on the target make one crossing" {
  errors = [1.0, 1.0, 0.0, -1.0, 0.0, 1.0, 0.0, -1.0, 0.0, 1.0]
  found = half_cycles(stream(9, t => errors[t.to_int() else panic("whole seconds")]), 0.0)
  expect found.map(half => (half.seconds, half.area)) == [(2.0, 1.0), (2.0, 1.0), (2.0, 1.0)]
}
