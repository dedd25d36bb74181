// A loop's gain, and the stages of a trial. Nothing outside this module can change a gain.

import ./crossings { HalfCycle }
import ./decimals { Decimals, is_usable, round_down, round_up, smallest_step }
import ./options { Options }
import ./swing { Swing }
import ./tally { Interval }
import ./trial { Trial, Verdict }

// Each stage but the first holds the lower gain.
pub type Stage =
  | steady
  | proposed(F64)            // The caller has yet to confirm the lower gain.
  | trying(F64, Box<Trial>)  // It's boxed, since a larger Gain slows every loop's samples.
  | restoring(F64)           // The caller has yet to confirm the previous gain.

pub type Gain {
  pub readonly floor: F64,
  pub readonly decimals: Decimals?,
  // A trial doesn't touch this unless it succeeds, so restoring a gain takes no arithmetic.
  pub readonly kept: F64,
  pub readonly keeps: Int = 0,  // How many lower gains have been kept.
  pub readonly stage: Stage = :steady,
}
  claim @floor <= @kept
  claim if @on_trial() is some(lower) { @floor <= lower < @kept }
  claim if @on_trial() is some(lower) { is_usable(lower, @decimals) }

// Returns none unless both are finite, and 0 <= floor <= value.
pub fn Gain.of(value: F64, floor: F64, decimals: Decimals? = none) -> Gain? {
  if value.is_finite() and 0.0 <= floor <= value {
    Gain { floor, decimals, kept: value }
  } else {
    none
  }
}

// The lower gain, from when it's proposed until it's kept or the caller has undone it.
pub fn Gain.on_trial(self) -> F64? {
  match @stage {
    :steady => none
    :proposed(lower) | :trying(lower, _) | :restoring(lower) => lower
  }
}

pub fn Gain.is_under_trial(self) -> Bool { @stage is not :steady }

// The gain that the controller should have now.
pub fn Gain.recommended(self) -> F64 {
  match @stage {
    :steady | :restoring(_) => @kept
    :proposed(lower) | :trying(lower, _) => lower
  }
}

// Where cuts stop. With decimals, that's the first gain that fits, is above 0 and isn't below the
// floor.
fn Gain.lowest(self) -> F64 {
  claim result >= @floor and is_usable(result, @decimals)

  decimals = @decimals else return @floor
  max(round_up(@floor, decimals), smallest_step(decimals))
}

// Returns the gain that a cut would lead to, or none if there's no room for one.
fn Gain.after_cut(self, ratio: F64) -> F64? {
  claim if result is some(cut) { @floor <= cut < @kept and is_usable(cut, @decimals) }

  // Without decimals, nothing is rounded, and only the floor stops a cut.
  spec plain = if @kept * ratio > @floor { @kept * ratio } else { @floor }
  claim if @decimals is none {
    identical(result, if plain < @kept { some(plain) } else { none })
  }

  exact = @kept * ratio
  wanted = if @decimals is some(decimals) { round_down(exact, decimals) } else { exact }
  lowest = @lowest()
  lower = if wanted > lowest { wanted } else { lowest }
  if lower < @kept { lower } else { none }
}

// The next three ask how much room `lowest` leaves for a cut, from the least room to the most. For
// a cut from 4 to 2, they're true if it's under 4, at most 3, and under 2.

// Whether the cut would lower the gain at all.
pub fn Gain.has_room_to_cut(self, ratio: F64) -> Bool { @after_cut(ratio) is not none }

// Whether the cut can go at least halfway.
pub fn Gain.has_room_for_half(self, ratio: F64) -> Bool { @lowest() / @kept <= (1.0 + ratio) / 2.0 }

// Whether the cut ends above `lowest`, so that a deeper one could reach a lower gain.
//
// Neither way of finding that can stand in for the other. With one decimal, half of 1.1 is rounded
// down to a floor of 0.5, though its ratio leaves room. Without decimals, three quarters of 1.3
// comes out a hair over a floor of 0.975, though its ratio leaves none.
pub fn Gain.has_room_to_spare(self, ratio: F64) -> Bool {
  if @decimals is none {
    @lowest() / @kept < ratio
  } else {
    @after_cut(ratio) is some(lower) and lower > @lowest()
  }
}

// Returns the lower gain, or none if there's no room or a trial is already on.
pub fn Gain.propose(edit self, ratio: F64) -> F64? {
  if @is_under_trial() { return none }
  lower = try @after_cut(ratio)
  @stage = :proposed(lower)
  lower
}

// Starts measuring a proposed gain, now that the controller has it.
pub fn Gain.begin_trial(edit self, before: Swing, noise_band: F64) {
  if @stage is :proposed(lower) {
    @stage = :trying(lower, Box.of(Trial.new(before, lower / @kept, noise_band)))
  }
}

// Passes an interval to the running trial, if there is one, and acts on its verdict. It's inline,
// since every sample comes here and few find a trial.
pub inline fn Gain.follow(
  edit self,
  interval: Interval,
  half: HalfCycle?,
  options: Options,
) -> Verdict? {
  claim identical(@floor, old @floor) and @decimals == old @decimals
  claim if result is not none { (old self).stage is :trying(_, _) }
  claim if result == :keep {
    identical(some(@kept), (old self).on_trial()) and not @is_under_trial()
  } else {
    identical(@kept, old @kept) and identical(@on_trial(), (old self).on_trial())
  }

  :trying(gain, trial) = edit @stage else return none
  lower = gain
  verdict = try trial.follow(interval, half, options)
  match verdict {
    :keep => self = Gain { floor: @floor, decimals: @decimals, kept: lower, keeps: @keeps + 1 }
    :restore(_) => @stage = :restoring(lower)
  }

  verdict
}

// Gives up on a proposed or running trial. Returns false if there's neither.
pub fn Gain.abandon(edit self) -> Bool {
  match @stage {
    :steady | :restoring(_) => false
    :proposed(lower) | :trying(lower, _) => {
      @stage = :restoring(lower)
      true
    }
  }
}

// Ends a trial, now that the controller has its previous gain again.
pub fn Gain.finish_restoring(edit self) {
  if @stage is :restoring(_) { @stage = :steady }
}
