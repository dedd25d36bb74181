// What the watchdog tells its caller.

import ./diagnosis { Cause }
import ./trial { Reason }

pub type Event =
  // The loop has begun to swing regularly.
  | swinging(name: Text, period: Duration)
  // It no longer does.
  | stopped(name: Text)
  // Its swing seems to come from these loops upstream, which are sorted by name.
  | follows(name: Text, sources: List<Text>)
  // This is what the cause now looks like.
  | diagnosed(name: Text, cause: Cause)
  // Give the controller the gain `to`, and confirm it.
  | lower(name: Text, from: F64, to: F64)
  // The swing eased, and the lower gain is now the loop's own. There's nothing to do.
  | keep(name: Text, gain: F64)
  // Give the controller its previous gain again, and confirm it.
  | restore(name: Text, to: F64, reason: Reason)

Event is Shown {
  fn text(self) -> Text {
    match self {
      :swinging(name, period) => "{name}: swinging every {rounded(period)}"
      :stopped(name) => "{name}: no longer swinging regularly"
      :follows(name, sources) => "{name}: the swing seems to come from {sources.join(", ")}"
      :diagnosed(name, cause) => "{name}: {explanation(cause)}"
      :lower(name, from, to) => "{name}: try lowering the gain from {from} to {to}"
      :keep(name, gain) => "{name}: the swing eased, so keep the gain at {gain}"
      :restore(name, to, reason) => "{name}: restore the gain to {to}, since {because(reason)}"
    }
  }
}

table explanation(cause: Cause) -> Str {
  :tuning        => "the cause looks like tuning"
  :moving_target => "the cause looks like a moving target"
  :disturbance   => "the cause looks like an outside disturbance"
  :unclear       => "the cause is unclear"
}

table because(reason: Reason) -> Str {
  :no_better       => "the swing didn't ease"
  :period_shifted  => "the swing only changed its period"
  :saturated       => "the output is still swinging as hard as it can"
  :uneven          => "the swing came and went"
  :off_target      => "the loop ended up too far from its target"
  :worse           => "the error grew much worse"
  :target_moved    => "the target moved during the trial"
  :output_idle     => "the output stood still during the trial"
  :missing_samples => "samples went missing"
  :withdrawn       => "the swing changed before the trial began"
  :canceled        => "the trial was canceled"
}

// Drops the digits that an estimate can't support.
fn rounded(period: Duration) -> Duration {
  step = if period >= 20s { 1s } else if period >= 20ms { 1ms } else { 1us }
  (period + step / 2).round_down(step)
}
