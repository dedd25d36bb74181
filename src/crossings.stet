// Cuts a loop's stream into half cycles, at the points where its measurement crosses its target.

import ./band { excess, is_mean_outside, is_outside }
import ./tally { Interval, Tally }
import ./terms/noise { reads_outside }

// The time from one crossing to the next.
pub data HalfCycle {
  tally: Tally,
  final_target: F64,
  longest_stay: F64,  // The most seconds that it spent outside the noise band without a break.
}

// Unbroken stays outside the noise band, in seconds.
type Stays { latest: F64 = 0.0, longest: F64 = 0.0 }

// Follows the error along a straight line, which doesn't cross the target. Each end is given as its
// distance outside the band.
fn Stays.follow(edit self, first: F64, last: F64, seconds: F64) {
  match (first > 0.0, last > 0.0) {
    (false, false) => return
    (false, true) => @latest = seconds * last / (last - first)
    (true, true) => @latest += seconds
    (true, false) => @latest += seconds * first / (first - last)
  }

  if @latest > @longest { @longest = @latest }
}

type Side = above | below

// A visit to the far side is a blip until it has this share of the time or the area of the half
// cycle before it.
const blip_share = 0.1

// After a long spell on one side, the start of a fast swing looks like blips. So only this many
// in a row are ignored.
const most_blips = 4

// Noise makes a measurement cross its target many times in a row. So a crossing only counts once
// the measurement has gone on to leave the noise band on the far side, for more than a blip.
pub type Crossings {
  side: Side? = none,  // The side that the current half cycle is on.
  last_exit: Side? = none,  // Where the measurement last left the band.
  visits: Int = 0,  // To the far side, during the current half cycle.
  open: HalfCycle? = none,  // From the last crossing that counted to the latest one of any kind.
  tail: Tally = Tally.empty(),  // Since the latest crossing.
  stays: Stays = Stays {},  // Also since the latest crossing.
  has_counted: Bool = false,  // Until one has counted, `open` began partway through a half cycle.
}

pub fn Crossings.new() -> Crossings { Crossings {} }

// Returns the half cycle that this interval shows to be over, if there is one.
pub fn Crossings.follow(edit self, interval: Interval, noise_band: F64) -> HalfCycle? {
  claim if not reads_outside(interval.to, noise_band) { result is none }

  @accumulate(interval, noise_band)
  if not is_outside(interval.to, noise_band) { return none }

  side: Side = if interval.to.error() > 0.0 { :below } else { :above }
  is_new_visit = replace(edit @last_exit, side) != side
  if @side is none { @side = side }
  if @side == side { return none }
  if is_new_visit { @visits += 1 }
  if @visits <= most_blips and @is_blip(noise_band) { return none }

  @side = side
  @visits = 0
  finished = @open.take()
  if replace(edit @has_counted, true) { finished } else { none }
}

fn Crossings.is_blip(self, noise_band: F64) -> Bool {
  before = @open?.tally else return false
  is_mean_outside(before, noise_band)  // Nothing is a blip after a calm.
    and @tail.seconds < blip_share * before.seconds
    and @tail.area < blip_share * before.area
}

fn Crossings.accumulate(edit self, interval: Interval, noise_band: F64) {
  (from, to) = (excess(interval.from, noise_band), excess(interval.to, noise_band))
  crossing = interval.crossing() else {
    whole = interval.tally()
    @stays.follow(from, to, whole.seconds)
    return @tail.add(whole)
  }

  (before, after) = interval.split(crossing)
  @stays.follow(from, -noise_band, before.seconds)
  @open = HalfCycle {
    tally: Tally.total([@open?.tally else Tally.empty(), @tail, before]),
    final_target: interval.target_at(crossing),
    longest_stay: max(@open?.longest_stay else 0.0, @stays.longest),
  }

  @tail = after
  @stays = Stays {}
  @stays.follow(-noise_band, to, after.seconds)
}
