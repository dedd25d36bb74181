import math { pi }
import random
import ./signals { intervals, sine, stream }
import ./tally { Sample }

// The detector's opinion after each second.
fn opinions(samples: [Sample], noise_band: F64) -> List<Swing?> {
  var detector = Detector.new(noise_band), all = List<Swing?>()
  for interval in intervals(samples) {
    _ = detector.follow(interval)
    all.push(detector.swing)
  }

  all
}

fn ever_swings(samples: [Sample], noise_band: F64) -> Bool {
  opinions(samples, noise_band).any(swing => swing is not none)
}

test "a sine is recognized after five whole cycles, with its period and size" {
  seen = opinions(stream(400, t => 2.0 * sine(t, 60.0)), 0.1)
  expect seen[325] is none
  swing = seen[335] else panic("not recognized")
  expect swing.period.float_seconds().is_near(60.0, 0.01)
  expect swing.size.is_near(2.0.sqrt(), 0.01) and swing.is_sustained
}

test "lopsided, square, growing and fastest possible swings are all regular" {
  expect ever_swings(stream(400, t => 0.7 + sine(t, 60.0)), 0.1)
  expect ever_swings(stream(400, t => sine(t + 0.5, 60.0).sign()), 0.1)
  expect ever_swings(stream(400, t => (t / 100.0).exp() * sine(t, 60.0)), 0.1)
  expect ever_swings(stream(15, t => sine(t + 0.5, 2.0)), 0.1)
}

test "ringing that dies out isn't reported" {
  expect not ever_swings(stream(2000, t => 50.0 * (-t / 400.0).exp() * sine(t, 60.0)), 0.1)
}

test "cycles of uneven lengths aren't regular" {
  uneven = stream(2000, t => {
    phase = t.floor_mod(100.0)
    if phase < 30.0 { sine(phase, 30.0) } else { sine(phase - 30.0, 70.0) }
  })

  expect not ever_swings(uneven, 0.1)
}

test "a swing inside the band is ignored, even when noise pushes its peaks out" (seed: u16) {
  var rng = random.new(seed)
  expect not ever_swings(stream(1000, t => 0.9 * sine(t, 60.0) + 0.8 * (rng.float() - 0.5)), 1.0)
}

test "a swing is over when the crossings stop" {
  seen = opinions(stream(600, t => if t < 420.0 { sine(t, 60.0) } else { 0.0 }), 0.1)
  expect seen[430] is not none and seen[490] is none
}

test "a known swing is followed as it fades, but is no longer sustained" {
  seen = opinions(stream(700, t => min(1.0, ((400.0 - t) / 300.0).exp()) * sine(t, 60.0)), 0.1)
  expect seen[400]?.is_sustained == true and seen[699]?.is_sustained == false
}

test "a swing has the size and mean error of its middle cycle, and the trend of all five" {
  // The cycles that are measured begin at 30 s, with an amplitude of 1.
  growth = each(0.94, 1.0, 1.2)
  samples = stream(340, t => growth.pow(((t - 30.0) / 60.0).floor()) * sine(t, 60.0))
  swing = opinions(samples, 0.1)[339] else panic("not recognized")
  expect swing.growth.is_near(growth, 0.001)
  expect swing.size.is_near(growth.powi(2) / 2.0.sqrt(), 0.002)
  expect swing.mean_error.is_near(growth.powi(2) * 2.0 / pi, 0.002)
  expect swing.worst_error.is_near(max(1.0, growth.powi(4)) * 2.0 / pi, 0.002)
}

test "a swing is dying out if it loses over a quarter in five cycles" {
  (left, is_sustained) = each((0.77, true), (0.73, false))
  expect ever_swings(stream(600, t => left.pow(t / 240.0) * sine(t, 60.0)), 0.1) == is_sustained
}

test "cycles may be up to a fifth longer or shorter than their mean" {
  (short, is_regular) = each((41.0, true), (38.0, false))
  alternating = stream(1000, t => {
    phase = t.floor_mod(100.0)
    if phase < short { sine(phase, short) } else { sine(phase - short, 100.0 - short) }
  })

  expect ever_swings(alternating, 0.1) == is_regular
}

test "a swing lasts for one and a half periods after its last crossing was seen" {
  // The crossing at 389.5 s could be a blip for 3 s, so it's seen at 393 s, in `seen[392]`.
  seen = opinions(stream(600, t => if t < 419.0 { sine(t + 0.5, 60.0) } else { 0.0 }), 0.1)
  expect seen[392 + 90] is not none and seen[392 + 91] is none
}
