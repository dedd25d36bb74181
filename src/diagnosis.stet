// Works out why a loop is swinging.

import ./swing { Swing }

pub type Cause =
  // The target swings with the same period, by enough to explain the error.
  | moving_target
  // Something else drives the swing, which may be another loop.
  | disturbance

// A well-tuned loop's error is at most about twice the swing of its target.
const most_amplification = 2.0

// Returns the cause, if the signals show it without a trial.
pub fn evident_cause(swing: Swing) -> Cause? {
  if swing.size <= most_amplification * swing.periodic_target {
    :moving_target
  } else if swing.effort == 0.0 {
    :disturbance  // A controller whose output never moves can't be driving anything.
  } else {
    none
  }
}
