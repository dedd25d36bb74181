// Keeps a swing's sources from one sample to the next, and says when a change in them is news.

pub type Following {
  pub readonly sources: List<Text> = [],
  has_news: Bool = false,
  told_until: Moment? = none,  // The latest sample that left nothing untold.
  // Whether the swing is put down to its sources. That lasts until their going has settled, so a
  // swing that stops with them keeps its cause.
  pub readonly is_blaming: Bool = false,
}

pub fn Following.new() -> Following { Following {} }

// Takes any fresh sources at a sample, and returns true if it's time to name the present ones.
pub fn Following.update(edit self, take fresh: List<Text>?, now: Moment, period: Duration) -> Bool {
  if fresh is some(sources) and sources != @sources {
    @sources = sources
    @has_news = true
  }

  // Loops that share a cause start and stop a little apart. So a change is left to settle for half
  // a period, which leaves the other half for a sample to come and tell of it.
  since = @told_until else now
  is_settling = @has_news and now - since < period / 2
  @told_until = if is_settling { since } else { now }
  @is_blaming = not @sources.is_empty() or (@is_blaming and is_settling)
  not is_settling and replace(edit @has_news, false) and @is_blaming
}
