// Samples, and running totals over a stretch of them.

// What a loop was doing at one moment.
pub data Sample { time: Moment, target: F64, measurement: F64, output: F64 }

pub fn Sample.error(self) -> F64 { @target - @measurement }

// A signal's mean over time, and its squared distance from that mean, summed over time. In this
// form, a small swing around a large value isn't lost to rounding.
type Spread { mean: F64 = 0.0, squares: F64 = 0.0 }

// Gives half of the time to each end. A line between them would make a swing look smaller when
// it's sampled less often.
fn Spread.between(first: F64, last: F64, seconds: F64) -> Spread {
  half_step = (last - first) / 2.0
  Spread { mean: first + half_step, squares: half_step * half_step * seconds }
}

// `share` is the part of the combined time that `other` covers.
fn Spread.add(edit self, other: Spread, own_seconds: F64, share: F64) {
  step = other.mean - @mean
  @mean += step * share
  @squares += other.squares + step * step * own_seconds * share
}

// If a drift leaves less than this share of a signal's squares, what's left is rounding.
const smallest_remainder = 1e-12

pub type Tally {
  pub readonly seconds: F64 = 0.0,
  pub readonly area: F64 = 0.0,       // The absolute error, summed over time.
  pub readonly intervals: F64 = 0.0,  // One that's split at a crossing counts in part on each side.
  error: Spread = Spread {},
  target: Spread = Spread {},
  output: Spread = Spread {},
  // Seconds from the tally's start. Time is summed like any signal, so that a steady drift can be
  // taken out exactly, however far apart the samples are.
  time: Spread = Spread {},
  output_by_time: F64 = 0.0,  // Like `squares`, but with one distance from each of the two.
}

pub fn Tally.empty() -> Tally { Tally {} }

// `other` has to begin where this one ends.
pub fn Tally.add(edit self, other: Tally) {
  if other.seconds == 0.0 { return }
  share = other.seconds / (@seconds + other.seconds)
  time = Spread { ..other.time, mean: @seconds + other.time.mean }
  steps = (other.output.mean - @output.mean) * (time.mean - @time.mean)
  @output_by_time += other.output_by_time + steps * @seconds * share
  @time.add(time, @seconds, share)
  @error.add(other.error, @seconds, share)
  @target.add(other.target, @seconds, share)
  @output.add(other.output, @seconds, share)
  @seconds += other.seconds
  @area += other.area
  @intervals += other.intervals
}

// For claims, which can't call `add`.
pub fn Tally.plus(self, interval: Interval) -> Tally {
  var sum = self
  sum.add(interval.tally())
  sum
}

pub fn Tally.total(parts: [Tally]) -> Tally {
  var total = Tally {}
  for part in parts { total.add(part) }
  total
}

pub fn Tally.mean_error(self) -> F64 { @area / @seconds }
pub fn Tally.mean_target(self) -> F64 { @target.mean }
pub fn Tally.mean_output(self) -> F64 { @output.mean }
pub fn Tally.mean_time(self) -> F64 { @time.mean }

// The mean time from one sample to the next. This is none if the tally is empty.
pub fn Tally.mean_gap(self) -> Duration? { Duration.from_float_seconds(@seconds / @intervals) }

// A signal's swing is its standard deviation.
pub fn Tally.error_swing(self) -> F64 { (@error.squares / @seconds).sqrt() }
pub fn Tally.target_swing(self) -> F64 { (@target.squares / @seconds).sqrt() }

// This leaves out a steady drift of so much a second.
pub fn Tally.output_swing(self, drift: F64 = 0.0) -> F64 {
  squares = @output.squares - drift * (2.0 * @output_by_time - drift * @time.squares)
  has_swung = @output.squares > 0.0 and squares > smallest_remainder * @output.squares
  if has_swung { (squares / @seconds).sqrt() } else { 0.0 }
}

// The output's swing around its drift, for each unit of the error's swing.
pub fn Tally.effort(self, drift: F64) -> F64 { @output_swing(drift) / @error_swing() }

// The time from one sample to the next.
pub data Interval { from: Sample, to: Sample }

pub fn Interval.length(self) -> Duration { @to.time - @from.time }

// If the measurement crossed the target, returns how far through the interval, from 0 to 1.
pub fn Interval.crossing(self) -> F64? {
  (first, last) = (@from.error(), @to.error())
  if (first > 0.0) == (last > 0.0) { none } else { first / (first - last) }
}

pub fn Interval.target_at(self, share: F64) -> F64 {
  @from.target + (@to.target - @from.target) * share
}

// Returns the parts before and after a crossing.
pub fn Interval.split(self, crossing: F64) -> (Tally, Tally) {
  before = @part(0.0, crossing, @from.error().abs() / 2.0)
  (before, @part(crossing, 1.0, @to.error().abs() / 2.0))
}

pub fn Interval.tally(self) -> Tally {
  crossing = @crossing() else return @part(0.0, 1.0, (@from.error() + @to.error()).abs() / 2.0)
  (before, after) = @split(crossing)
  Tally.total([before, after])
}

// `start` and `end` say how far through the interval, from 0 to 1.
fn Interval.part(self, start: F64, end: F64, mean_error: F64) -> Tally {
  (length, share) = (@length().float_seconds(), end - start)
  seconds = length * share
  Tally {
    seconds,
    area: mean_error * seconds,
    intervals: share,
    error: Spread.between(@from.error(), @to.error(), seconds),
    target: Spread.between(@from.target, @to.target, seconds),
    output: Spread.between(@from.output, @to.output, seconds),
    time: Spread.between(-start * length, (1.0 - start) * length, seconds),
    output_by_time: (@to.output - @from.output) * length * seconds / 4.0,
  }
}
