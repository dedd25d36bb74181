// A law about any two loops. This file is only here for its proof.

import ./watchdog { Watchdog }

// A loop under trial is always in a group, and no other loop in that group is under trial.
pub proof fn one_trial_for_each_group(dog: Watchdog, one: Str, other: Str) {
  claim if dog.status(one) is some(a) and a.is_under_trial {
    a.group is not none
      and if other != one and dog.status(other) is some(b) and b.group == a.group {
        not b.is_under_trial
      }
  }
}
