// Rounds a gain to one that can be typed into a controller.

pub type Decimals = Int where 0 <= it <= 6

// A gain that's within this share of a step of fitting counts as fitting.
const slack = 1e-6

// From about this many steps on, floats are over a step apart, so every one of them can be typed.
const most_steps = 1 << 53

fn steps_in_one(decimals: Decimals) -> Int { 10.pow(decimals) }

// Dividing two exact numbers gives the same float as typing. Multiplying by a step wouldn't.
fn typed(steps: Int, decimals: Decimals) -> F64 {
  require -most_steps <= steps <= most_steps

  claim fits(result, decimals)

  F64(steps) / F64(steps_in_one(decimals))
}

// Returns none if the gain is too large to need rounding.
fn nearest_steps(gain: F64, decimals: Decimals) -> Int? {
  require gain >= 0.0

  // Only the fraction is scaled as a float, or a large gain could come out a step off.
  scale = steps_in_one(decimals)
  whole = try gain.to_int(0, most_steps / scale - 1)
  rest = ((gain - F64(whole)) * F64(scale)).round().to_int() else panic("a fraction is under 1")
  whole * scale + rest
}

pub fn smallest_step(decimals: Decimals) -> F64 {
  claim result > 0.0 and fits(result, decimals)

  typed(1, decimals)
}

pub fn round_down(gain: F64, decimals: Decimals) -> F64 {
  claim fits(result, decimals)

  steps = nearest_steps(gain, decimals) else return gain
  nearest = typed(steps, decimals)
  if nearest - gain <= slack * smallest_step(decimals) {
    nearest
  } else {
    typed(steps - 1, decimals)
  }
}

// This has no slack, since a gain mustn't be below its floor by any amount.
pub fn round_up(floor: F64, decimals: Decimals) -> F64 {
  claim result >= floor and fits(result, decimals)

  var steps = nearest_steps(floor, decimals) else return floor
  while typed(steps, decimals) < floor { steps += 1 }
  typed(steps, decimals)
}

// The gain is the float nearest to a whole number of steps, as every float is from 9e15 steps on.
pub spec fn fits(gain: F64, decimals: Decimals) -> Bool {
  opaque
  scale = [1.0, 1e1, 1e2, 1e3, 1e4, 1e5, 1e6][decimals]
  gain >= 9e15 / scale or any steps in -(1 << 53)..=(1 << 53) { gain == F64(steps) / scale }
}

// A controller with decimals can take this gain, and isn't switched off by it.
pub spec fn is_usable(gain: F64, decimals: Decimals?) -> Bool {
  if decimals is some(count) { gain > 0.0 and fits(gain, count) }
}
