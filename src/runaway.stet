// Notices an error that has tripled in a trial, either on average since the trial began, or in each
// of its last two periods.

import ./swing { Swing }
import ./tally { Tally }

// The limit for a mean error is this many times that of the worst cycle before the trial.
const alarming_growth = 3.0

// Samples that come faster than this many to a period share a mark, which bounds the memory.
const most_marks = 64

// The time and the absolute error that a trial had summed by one of its samples.
data Mark { seconds: F64 = 0.0, area: F64 = 0.0 }

pub type Runaway {
  period: F64,  // In seconds.
  limit: F64,   // For the mean error.
  marks: List<Mark> = [Mark {}],
}

pub fn Runaway.new(before: Swing) -> Runaway {
  Runaway { period: before.period.float_seconds(), limit: alarming_growth * before.worst_error }
}

// Takes the trial's totals after each sample.
pub fn Runaway.follow(edit self, whole: Tally) {
  if @marks is [.., previous, last]
      and last.seconds - previous.seconds < @period / F64(most_marks) {
    _ = @marks.pop()
  }

  @marks.push(Mark { seconds: whole.seconds, area: whole.area })
}

pub fn Runaway.has_tripled(self) -> Bool { @is_over_since_start() or @is_over_for_two_periods() }

// A trial counts as at least a period long, since a part of a swing doesn't have the swing's mean.
fn Runaway.is_over_since_start(self) -> Bool { @totals().area > @limit * max(@end(), @period) }

fn Runaway.is_over_for_two_periods(self) -> Bool {
  middle = @end() - @period
  @end() >= 2.0 * @period
    and @mean_without(middle, @end()) > @limit
    and @mean_without(middle - @period, middle) > @limit
    and not @is_one_reading(middle)
    and not @is_brief_upset(middle)
}

// A reading counts as far as its neighbors, so one that's next to the middle is in both periods.
// A whole period is left out with it, since a part of a swing doesn't have the swing's mean.
fn Runaway.is_one_reading(self, middle: F64) -> Bool {
  before = @mark_before(middle)
  [before, before + 1].any(at => {
    (from, to) = (@marks[max(at - 1, 0)].seconds, @marks[min(at + 1, @marks.size - 1)].seconds)
    @mean_without(from, max(to, from + @period)) <= @limit
  })
}

// An upset at the middle is in both periods too, but leaves their far ends quiet. A swing that has
// slowed can be fairly quiet there as well, so half of the limit is enough.
fn Runaway.is_brief_upset(self, middle: F64) -> Bool {
  @mean_without(middle - @period / 2.0, middle + @period / 2.0) <= @limit / 2.0
}

fn Runaway.totals(self) -> Mark { @marks[@marks.size - 1] }
fn Runaway.end(self) -> F64 { @totals().seconds }

// The mean error of the last two periods, with this stretch left out.
fn Runaway.mean_without(self, from: F64, to: F64) -> F64 {
  (start, end) = (@end() - 2.0 * @period, @end())
  (pause, resume) = (max(from, start), min(to, end))
  area = (@area_until(pause) - @area_until(start)) + (@area_until(end) - @area_until(resume))
  area / ((pause - start) + (end - resume))
}

fn Runaway.area_until(self, seconds: F64) -> F64 {
  at = @mark_before(seconds)
  before = @marks[at]
  after = @marks.get(at + 1) else return before.area
  share = (seconds - before.seconds) / (after.seconds - before.seconds)
  before.area + (after.area - before.area) * share
}

// Returns the position of the last mark that's no later than this.
fn Runaway.mark_before(self, seconds: F64) -> Int {
  @marks.partition_point(mark => mark.seconds <= seconds) - 1
}
