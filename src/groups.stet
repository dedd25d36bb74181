// Sorts swinging loops into groups that share a period.

import ./options { Options }

// The number of a group that has emptied is never used again.
pub type GroupId = Int

// A loop's case for being its group's next trial. A higher rank goes first.
pub data Bid { name: Text, rank: (Int, F64) }

// Loops that share a cause are recognized at slightly different times. So the best bid is held
// for this many half cycles.
const bidding_time = 4

// The best bid's loop may never come forward. So after this many half cycles the others bid again,
// in a new round that outranks the last.
const round_length = 8

type Entry { bid: Bid, round: Int }

fn Entry.outranks(self, other: Entry) -> Bool {
  (@round, @bid.rank) > (other.round, other.bid.rank)
}

type Group {
  id: GroupId,
  period: Duration,
  members: Int,
  leader: Entry? = none,
  runner_up: Entry? = none,  // It takes the lead if the leader withdraws.
}

pub type Groups { oldest_first: List<Group> = [], next_id: GroupId = 1 }

pub fn Groups.new() -> Groups { Groups {} }

// Returns the group that a loop now belongs in, given the one that it's in and its period.
pub fn Groups.place(edit self, current: GroupId?, period: Duration?, options: Options) -> GroupId? {
  // The loop joins before it leaves, so that a group of one keeps its number.
  next = period.map(known => @join(known, current, options))
  if current is some(id) and next != current { @leave(id) }
  next
}

// Picks the oldest group that fits and not the nearest, so that groups merge when they converge.
fn Groups.join(edit self, period: Duration, current: GroupId?, options: Options) -> GroupId {
  for edit group in @oldest_first {
    if options.is_same_period(group.period, period) {
      if current != group.id { group.members += 1 }
      group.period += (period - group.period) / group.members  // This follows a slow drift.
      return group.id
    }
  }

  @oldest_first.push(Group { id: @next_id, period, members: 1 })
  @next_id += 1
  @next_id - 1
}

pub fn Groups.leave(edit self, id: GroupId) {
  @find(id).members -= 1
  @oldest_first.retain(group => group.members > 0)
}

// Returns true if the bidder, which has waited this many half cycles, should be tried now.
pub fn Groups.bid(edit self, id: GroupId, take bid: Bid, waited: Int) -> Bool {
  edit group = @find(id)
  round = (waited - 1) / round_length
  entry = Entry { bid, round }
  if group.leader is some(leader) and leader.bid.name != entry.bid.name {
    if not entry.outranks(leader) {
      if group.runner_up?.outranks(entry) != true { group.runner_up = entry }
      return false
    }

    group.runner_up = leader
  }

  has_won = waited - round * round_length > bidding_time
  group.leader = if has_won { none } else { entry }
  if has_won { group.runner_up = none }
  has_won
}

// Takes back any bid that the loop has made.
pub fn Groups.withdraw(edit self, id: GroupId, name: Str) {
  edit group = @find(id)
  if group.runner_up?.bid.name == name { group.runner_up = none }
  if group.leader?.bid.name == name { group.leader = group.runner_up.take() }
}

pub fn Groups.period(self, id: GroupId) -> Duration { @find(id).period }

fn Groups.find(self, id: GroupId) -> edit Group {
  @oldest_first.first_where(group => group.id == id) else panic("a group lasts until it's empty")
}
