// What the watchdog tells its caller.

import ./diagnosis { Cause }

pub type Event =
  // The loop has begun to swing regularly.
  | swinging(name: Text, period: Duration)
  // It no longer does.
  | stopped(name: Text)
  // This is what the cause now looks like.
  | diagnosed(name: Text, cause: Cause)

Event is Shown {
  fn text(self) -> Text {
    match self {
      :swinging(name, period) => "{name}: swinging every {rounded(period)}"
      :stopped(name) => "{name}: no longer swinging regularly"
      :diagnosed(name, cause) => "{name}: {explanation(cause)}"
    }
  }
}

table explanation(cause: Cause) -> Str {
  :moving_target => "the cause looks like a moving target"
  :disturbance   => "the cause looks like an outside disturbance"
}

// Drops the digits that an estimate can't support.
fn rounded(period: Duration) -> Duration {
  step = if period >= 20s { 1s } else if period >= 20ms { 1ms } else { 1us }
  (period + step / 2).round_down(step)
}
