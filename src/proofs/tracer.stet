// Why a loop that's traced to no sources has nothing swinging upstream.

part of tracer

// The loop is known to have no sources.
spec fn GroupSwing.is_clear(self, name: Str) -> Bool { @traces.get(name)?.is_empty() == true }

// A loop is only traced if its feeder is, and only clear if its feeder is clear and calm.
spec fn GroupSwing.fits(self, from: Str, to: Str) -> Bool {
  (@traces.has(from) or not @traces.has(to))
    and if @is_clear(to) { @is_clear(from) and not @swinging.has(from) }
}

spec fn GroupSwing.is_sound(self, links: Links) -> Bool {
  every from: Text, to: Text {
    if links.feeds(from, to) { @fits(from, to) }
  }
}

// It will be sound once these loops, and those downstream of them, have been forgotten.
spec fn GroupSwing.is_sound_but_for(self, links: Links, pending: [Text]) -> Bool {
  every from: Text, to: Text {
    if links.feeds(from, to) {
      @fits(from, to) or pending.has(to) or (pending.has(from) and @traces.has(from))
    }
  }
}

// The same is true of the traces that a search has found, beside those that were known.
spec fn GroupSwing.accepts(self, links: Links, found: Traces) -> Bool {
  (every name: Text { not (found.has(name) and @traces.has(name)) })
    and every from: Text, to: Text {
      if links.feeds(from, to) and found.get(to) is some(sources) {
        (found.has(from) or @traces.has(from))
          and if sources.is_empty() { @passes_nothing(from, found) }
      }
    }
}

spec fn GroupSwing.passes_nothing(self, feeder: Str, found: Traces) -> Bool {
  (found.get(feeder) else @traces.get(feeder))?.is_empty() == true and not @swinging.has(feeder)
}

// Each swinging loop that was clear or stale still is.
spec fn marks_changes(
  before: GroupSwing,
  after: GroupSwing,
  was_stale: Set<Text>,
  stale: Set<Text>,
) -> Bool {
  stale.has_all(was_stale) and every name: Text {
    if after.swinging.has(name) and before.is_clear(name) {
      after.is_clear(name) or stale.has(name)
    }
  }
}

// Nothing swings upstream of a loop that's clear.
pub proof fn Tracer.has_calm_upstream(self, name: Str, group: GroupId) {
  claim if not @is_active or @is_clear(name, group) { is_calm_upstream(self, name, group) }

  if not @is_active or @is_clear(name, group) {
    @links.holds_upstream(name, other => {
      other == name or (@is_active and @is_clear(other, group) and not @is_swinging(other, group))
    })
  }
}
