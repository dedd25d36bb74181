// Sorts swinging loops into groups that share a period.

import ./auction { Auction, Bid }
import ./options { Options }

// The number of a group that has emptied is never used again.
pub type GroupId = Int

type Group { id: GroupId, period: Duration, members: Int, auction: Auction = Auction.new() }

pub type Groups { oldest_first: List<Group> = [], next_id: GroupId = 1 }

pub fn Groups.new() -> Groups { Groups {} }

// Returns the group that a loop now belongs in, given the one that it's in and its period.
pub fn Groups.place(
  edit self,
  name: Str,
  current: GroupId?,
  period: Duration?,
  options: Options,
) -> GroupId? {
  // The loop joins before it leaves, so that a group of one keeps its number.
  next = period.map(known => @join(known, current, options))
  if current is some(id) and next != current { @leave(id, name) }
  next
}

// Picks the oldest group that fits and not the nearest, so that groups merge when they converge.
fn Groups.join(edit self, period: Duration, current: GroupId?, options: Options) -> GroupId {
  for edit group in @oldest_first {
    if options.is_same_period(group.period, period) {
      if current != group.id { group.members += 1 }
      group.period += (period - group.period) / group.members  // This follows a slow drift.
      return group.id
    }
  }

  @oldest_first.push(Group { id: @next_id, period, members: 1 })
  @next_id += 1
  @next_id - 1
}

pub fn Groups.leave(edit self, id: GroupId, name: Str) {
  @withdraw(id, name)
  @find(id).members -= 1
  @oldest_first.retain(group => group.members > 0)
}

// Returns true if the loop should be tried now.
pub fn Groups.bid(
  edit self,
  id: GroupId,
  name: Str,
  bid: Bid,
  is_follower: fn(Str) -> Bool,
) -> Bool {
  claim if bid.urgency is :early { not result }
  claim if bid.urgency is :overdue { result }

  @find(id).auction.bid(name, bid, is_follower)
}

pub fn Groups.withdraw(edit self, id: GroupId, name: Str) { @find(id).auction.withdraw(name) }

pub fn Groups.period(self, id: GroupId) -> Duration { @find(id).period }

fn Groups.find(self, id: GroupId) -> edit Group {
  @oldest_first.first_where(group => group.id == id) else panic("a group lasts until it's empty")
}
