// Made-up streams for the tests. Times are in seconds.

import math { tau }
import ./tally { Interval, Sample, Tally }

pub fn at(seconds: Int) -> Moment { Moment.epoch() + 1s * seconds }

pub fn sine(time: F64, period: F64) -> F64 { (tau * time / period).sin_full_range() }

// A sample from a proportional controller with a steady target.
pub fn with_error(second: Int, error: F64, gain: F64 = 1.0) -> Sample {
  Sample { time: at(second), target: 0.0, measurement: -error, output: gain * error }
}

// One sample a second.
pub fn stream(seconds: Size, error: fn(F64) -> F64) -> List<Sample> {
  List.filled_by(seconds + 1, second => with_error(second, error(F64(second))))
}

pub fn intervals(samples: [Sample]) -> List<Interval> {
  var all = List<Interval>()
  for i in 1..samples.size { all.push(Interval { from: samples[i - 1], to: samples[i] }) }
  all
}

pub fn tally_of(samples: [Sample]) -> Tally {
  Tally.total(intervals(samples).map(interval => interval.tally()))
}
