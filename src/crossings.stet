// Cuts a loop's stream into half cycles, at the points where its measurement crosses its target.

import ./tally { Interval, Tally }

// The time from one crossing to the next.
pub data HalfCycle { tally: Tally, final_target: F64 }

type Side = above | below

// Noise makes a measurement cross its target many times in a row. So a crossing only counts once
// the measurement has gone on to leave the noise band on the far side.
pub type Crossings {
  side: Side? = none,  // Where the measurement last left the band.
  open: HalfCycle? = none,  // From the last crossing that counted to the latest one of any kind.
  tail: Tally = Tally.empty(),  // Since the latest crossing.
  has_counted: Bool = false,  // Until one has counted, `open` began partway through a half cycle.
}

pub fn Crossings.new() -> Crossings { Crossings {} }

// Returns the half cycle that this interval shows to be over, if there is one.
pub fn Crossings.follow(edit self, interval: Interval, noise_band: F64) -> HalfCycle? {
  @accumulate(interval)
  error = interval.to.error()
  if error.abs() <= noise_band { return none }

  side: Side = if error > 0.0 { :below } else { :above }
  previous_side = replace(edit @side, side)
  if previous_side is none or previous_side == side { return none }

  finished = @open.take()
  if replace(edit @has_counted, true) { finished } else { none }
}

fn Crossings.accumulate(edit self, interval: Interval) {
  crossing = interval.crossing() else return @tail.add(interval.tally())
  (before, after) = interval.split(crossing)
  @open = HalfCycle {
    tally: Tally.total([@open?.tally else Tally.empty(), @tail, before]),
    final_target: interval.target_at(crossing),
  }

  @tail = after
}
