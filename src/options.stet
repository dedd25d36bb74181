// The choices that apply to every loop of a watchdog.

pub type Fraction = F64 where 0.0 < it < 1.0

pub data Options {
  // Two periods count as the same if the longer is at most this much longer.
  period_tolerance: Fraction = 0.15,
  // A trial multiplies the gain by this, unless that would take it below its floor.
  gain_ratio: Fraction = 0.5,
  // A lower gain is kept only if the swing shrinks by more than this share. So must the mean error,
  // unless it ends inside the noise band.
  easing: Fraction = 0.25,
}

pub fn Options.is_same_period(self, a: Duration, b: Duration) -> Bool {
  max(a, b).float_seconds() <= min(a, b).float_seconds() * (1.0 + @period_tolerance)
}
