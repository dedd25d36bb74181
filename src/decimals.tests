import random

fn read(text: Str) -> F64 { text.to_float() else panic("it's a number") }

fn can_be_typed(gain: F64, decimals: Decimals) -> Bool { read(gain.to_fixed(decimals)) == gain }

expect round_down(0.625, 2) == 0.62 and round_up(0.625, 2) == 0.63
expect round_down(0.58 * 0.5, 2) == 0.29 and round_down(3.0 * 0.7, 1) == 2.1
expect round_down(0.9, 0) == 0.0 and round_up(0.0, 0) == 0.0
expect round_up(0.1 + 0.2, 1) == 0.4
expect smallest_step(0) == 1.0 and smallest_step(1) == 0.1 and smallest_step(6) == 0.000001

test "a gain counts as fitting within a millionth of a step, and no further" {
  (decimals, steps) = (each(0..=6), each(0, 28, 12_345))
  (below, above) = (read("{steps}e-{decimals}"), read("{steps + 1}e-{decimals}"))
  expect round_down(read("{steps}.99999901e-{decimals}"), decimals) == above
  expect round_down(read("{steps}.99999899e-{decimals}"), decimals) == below
  expect round_down(read("{steps}.00000099e-{decimals}"), decimals) == below
}

test "a typed gain is left alone, and one between two steps goes to the typed one beside it" {
  (decimals, digits) = (each(0..=6), each(1..=14))
  var rng = random.new(digits)
  for _ in 0..200 {
    steps = rng.below(10.pow(digits))
    (below, above) = (read("{steps}e-{decimals}"), read("{steps + 1}e-{decimals}"))
    expect round_down(below, decimals) == below and round_up(below, decimals) == below
    between = read("{steps}.{1 + rng.below(9)}e-{decimals}")
    expect round_down(between, decimals) == below and round_up(between, decimals) == above
  }
}

test "a gain of any size is rounded to one that can be typed, which then stays as it is" {
  decimals = each(0..=6)
  step = read("1e-{decimals}")
  var rng = random.new(decimals)
  for power in -1074..=1023 {
    for _ in 0..(if 25 <= power <= 55 { 200 } else { 2 }) {
      gain = (1.0 + rng.float()).ldexp(power)
      (down, up) = (round_down(gain, decimals), round_up(gain, decimals))
      expect can_be_typed(down, decimals) and can_be_typed(up, decimals)
      expect down - gain <= 1e-6 * step and gain <= up and up - down <= 2.0 * step
      expect round_down(down, decimals) == down and round_up(up, decimals) == up
    }
  }
}
