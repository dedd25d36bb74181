// Keeps a swing's sources from one sample to the next, and says when a change in them has settled.

pub type Following {
  pub readonly sources: List<Text> = [],
  changed_after: Moment? = none,  // The sample before the first change that's still untold.
}

pub fn Following.new() -> Following { Following {} }

// `previous` is the time of the sample before the one that found these sources.
pub fn Following.update(edit self, take sources: List<Text>, previous: Moment) {
  if sources == @sources { return }
  @sources = sources
  @changed_after = @changed_after else previous
}

// Returns true, once, when it's time to tell of a change.
//
// Loops that share a cause start and stop a little apart. So a change is left to settle for half a
// period, which leaves the other half for a sample to come and tell of it.
pub fn Following.settle(edit self, now: Moment, period: Duration) -> Bool {
  has_settled = @changed_after is some(since) and now - since >= period / 2
  if has_settled { @changed_after = none }
  has_settled
}
