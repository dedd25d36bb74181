// Says which loop in each group is under trial.

import ./groups { GroupId }
import ./options { Options }

// A lower gain often changes a loop's period, and the loops that it drives follow.
type Turn { holder: Text, first_period: Duration, latest_period: Duration }

pub type Turns { by_group: Map<GroupId, Turn> = Map() }

pub fn Turns.new() -> Turns { Turns {} }

pub fn Turns.holder(self, group: GroupId) -> Str? { (try @by_group.get(group)).holder }

// Two loops near the edge between two groups may share a cause, so they don't overlap either.
pub fn Turns.is_blocked(self, group: GroupId, period: Duration, options: Options) -> Bool {
  @by_group.has(group) or @by_group.any((_, turn) => {
    options.is_same_period(turn.first_period, period)
      or options.is_same_period(turn.latest_period, period)
  })
}

pub fn Turns.begin(edit self, group: GroupId, holder: Str, period: Duration) {
  @by_group[group] = Turn { holder, first_period: period, latest_period: period }
}

pub fn Turns.note_period(edit self, group: GroupId, period: Duration) {
  if edit @by_group.get(group) is some(turn) { turn.latest_period = period }
}

// Ends the group's turn, if this loop holds it.
pub fn Turns.release(edit self, group: GroupId, name: Str) {
  if @holder(group) == name { _ = @by_group.swap_remove(group) }
}
