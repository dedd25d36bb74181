// What the watchdog tells its caller.

pub type Event =
  // The loop has begun to swing regularly.
  | swinging(name: Text, period: Duration)
  // It no longer does.
  | stopped(name: Text)

Event is Shown {
  fn text(self) -> Text {
    match self {
      :swinging(name, period) => "{name}: swinging every {rounded(period)}"
      :stopped(name) => "{name}: no longer swinging regularly"
    }
  }
}

// Drops the digits that an estimate can't support.
fn rounded(period: Duration) -> Duration {
  step = if period >= 20s { 1s } else if period >= 20ms { 1ms } else { 1us }
  (period + step / 2).round_down(step)
}
