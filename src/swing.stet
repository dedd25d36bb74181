// Decides whether a run of half cycles is a regular swing, and describes it.

import math { pi }
import ./band { is_mean_outside }
import ./crossings { HalfCycle }
import ./tally { Tally }
import ./terms/noise { swings_outside }

// A swing is recognized from this many cycles in a row.
pub const cycles_needed = 5

// How far a cycle's length may be from the mean length, as a share of that mean.
const length_tolerance = 0.2

// A swing is dying out if its latest cycle is less than this share of its largest.
const sustained_share = 0.75

// A stay outside the noise band is more than a noisy peak if it lasts this share of a half cycle.
const stay_share = 0.25

// Errors are squared and summed over time, which could round to 0 for a smaller swing.
const smallest_size = 1e-150

pub type Period = Duration where it >= 0s

// The sizes are those of the median cycle, so that one upset doesn't distort them.
pub data Swing {
  period: Period,
  size: F64,
  mean_error: F64,
  worst_error: F64,  // The largest mean error of any cycle.
  growth: F64,       // The ratio of each cycle's size to the one before.
  is_sustained: Bool,
  output_drift: F64 = 0.0,  // In each second, over all of the cycles.
  effort: F64,              // The output's swing around that drift, for each unit of the error's.
  target_swing: F64,        // Over all of the cycles.
  periodic_target: F64,     // The part of the target's swing that has this period.
  mean_gap: Duration,       // Between samples, over all of the cycles.
}

// Whether samples this far apart could miss the swing.
pub fn Swing.could_hide_in(self, gap: Duration) -> Bool { gap > @period * 3 / 4 }

// The swing has stopped if it goes longer than this without finishing a half cycle.
pub fn Swing.longest_pause(self) -> Duration { @period * 3 / 2 }

pub fn recognize(halves: [HalfCycle], noise_band: F64) -> Swing? {
  claim if result is not none { swings_outside(halves, noise_band) }

  if halves.size != 2 * cycles_needed { return none }
  if not halves.all(half => outweighs_noise(half, noise_band)) { return none }

  period = try regular_period(halves)
  cycles = List.filled_by(cycles_needed, i => cycle_from(halves, 2 * i))
  sizes = cycles.map(cycle => cycle.error_swing())
  if sizes.any(size => size < smallest_size) { return none }

  errors = cycles.map(cycle => cycle.mean_error())
  latest = sizes[cycles_needed - 1]
  whole = Tally.total(cycles)
  output_drift = drift(halves, tally => tally.mean_output())
  Swing {
    period,
    size: median(sizes),
    mean_error: median(errors),
    worst_error: errors.sorted_by(error => -error)[0],
    growth: (sizes.last_items(2).sum() / sizes[..2].sum()).pow(1.0 / F64(cycles_needed - 2)),
    is_sustained: sizes.all(size => latest >= sustained_share * size),
    output_drift,
    effort: median(cycles.map(cycle => cycle.effort(output_drift))),
    target_swing: whole.target_swing(),
    periodic_target: periodic_target(halves),
    mean_gap: whole.mean_gap() else panic("a cycle has samples"),
  }
}

// Noise can push the peaks of a small swing out of the band. So a half cycle also has to
// accumulate more error than a sine that just fills the band (Hägglund's test). A flatter wave can
// do that from inside the band, but it can't average outside, and noise only takes it out briefly.
fn outweighs_noise(half: HalfCycle, noise_band: F64) -> Bool {
  tally = half.tally
  tally.mean_error() > noise_band * 2.0 / pi
    and (half.longest_stay > stay_share * tally.seconds or is_mean_outside(tally, noise_band))
}

// Returns the mean length of the cycles, if there are several and they're all about that long.
pub fn regular_period(halves: [HalfCycle]) -> Duration? {
  if halves.size < 4 { return none }

  // A swing may spend longer on one side than the other, so only whole cycles are compared. They
  // overlap, or halves of 1, 1, 3, 3 would pass whenever they were paired as 1 + 3.
  lengths = List.filled_by(halves.size - 1, i => cycle_from(halves, i).seconds)
  mean = lengths.sum() / F64(lengths.size)
  if not lengths.all(length => (length - mean).abs() <= length_tolerance * mean) { return none }
  Duration.from_float_seconds(mean) else panic("a cycle lies between two Moments")
}

fn cycle_from(halves: [HalfCycle], first: Int) -> Tally {
  Tally.total([halves[first].tally, halves[first + 1].tally])
}

// How much a signal drifts in a second, given its mean over a tally. Each half cycle is compared
// with the one a cycle later, so that a regular swing cancels out. A line that was fitted to the
// samples would take in part of the swing. The median leaves out a step.
pub fn drift(halves: [HalfCycle], mean: fn(Tally) -> F64) -> F64 {
  require halves.size >= 4

  // A swing that grows adds to the slopes on one side what it takes from the other, so both sides
  // get an equal say.
  pairs = halves.size / 2 - 1
  var slopes = List.filled_by(2 * pairs, i => {
    (first, next) = (halves[i].tally, halves[i + 2].tally)
    apart = first.seconds + halves[i + 1].tally.seconds + next.mean_time() - first.mean_time()
    (mean(next) - mean(first)) / apart
  })

  slopes.sort_by(slope => slope)
  (slopes[pairs - 1] + slopes[pairs]) / 2.0
}

// The target may be at any phase. What's in step with the error shows in each half cycle's mean,
// and what's a quarter cycle away shows at the crossings.
fn periodic_target(halves: [HalfCycle]) -> F64 {
  // Half cycles may be of unequal lengths, which would make a ramp seem to go up and down.
  slope = drift(halves, tally => tally.mean_target())
  var means = List<F64>(), finals = List<F64>(), seconds = 0.0
  for half in halves {
    means.push(half.tally.mean_target() - slope * (seconds + half.tally.mean_time()))
    seconds += half.tally.seconds
    finals.push(half.final_target - slope * seconds)
  }

  in_step = alternation(means) * pi / 2.0
  out_of_step = alternation(finals)
  in_step.hypot(out_of_step) / 2.0.sqrt()
}

// The amplitude with which the values go up and down in turn. Third differences leave out a ramp
// or a parabola, and their median leaves out a step.
fn alternation(values: [F64]) -> F64 {
  thirds = List.filled_by(values.size - 3, i => {
    third = (values[i] - values[i + 3] - 3.0 * (values[i + 1] - values[i + 2])) / 8.0
    if i % 2 == 0 { third } else { -third }
  })

  // Fourth differences leave out a cubic too, but a step reaches too many of them for a median.
  var ceiling = 0.0
  for i in 1..thirds.size {
    ceiling = max(ceiling, (thirds[i - 1] + thirds[i]).abs() / 2.0)
  }

  min(median(thirds).abs(), ceiling)
}

fn median(values: [F64]) -> F64 {
  require values.size > 0

  values.sorted_by(value => value)[values.size / 2]
}
