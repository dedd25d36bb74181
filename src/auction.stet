// Chooses which of a group's ready loops is tried next.
//
// A loop can only be advised by one of its own samples, so each keeps bidding until it's told to
// go. Loops may have clocks of their own, so bids are numbered, and their times aren't compared.

pub type Urgency =
  | early    // The loop can't be tried yet, but smaller swings wait for it.
  | due      // It can be tried, if nobody outranks it.
  | late     // Its time is running out, so the group stops waiting for early bids.
  | overdue  // It goes now, whatever its rank, since it may have no other chance in time.

// A loop's case for being its group's next trial.
pub data Bid {
  rank: (Int, F64),  // A higher one goes first.
  urgency: Urgency,
  ready_half_cycles: Int,
}

// A loop that goes silent can't take its bid back. So a bid lapses if it isn't renewed in this many
// of another bidder's half cycles, or in half as many if that bidder is late.
const patience = 4

type Bidder {
  bid: Bid,
  number: Int = 0,  // Of its latest bid.
  // Of its first bid in each of its latest half cycles, with the present one first.
  marks: [Int; patience + 1] = [0; patience + 1],
}

fn Bidder.renew(edit self, bid: Bid, number: Int) {
  if @number == 0 or bid.ready_half_cycles != @bid.ready_half_cycles {
    for age in reverse 0..patience { @marks[age + 1] = @marks[age] }
    @marks[0] = number
  }

  @bid = bid
  @number = number
}

pub type Auction {
  bidders: Map<Text, Bidder> = Map(),
  bids: Int = 0,       // How many have been made.
  lapsed: Int = 0,     // Bids up to this number no longer count.
  last_call: Int = 0,  // The number of the latest bid that was late.
  // The best bidder at the last search. It usually outbids the next too, which saves a search.
  favorite: Text? = none,
}

pub fn Auction.new() -> Auction { Auction {} }

// Returns true if the loop should be tried now. A rival may have become a follower since it made
// its bid, and then that doesn't count.
pub fn Auction.bid(edit self, name: Str, bid: Bid, is_follower: fn(Str) -> Bool) -> Bool {
  claim if bid.urgency is :early { not result }
  claim if bid.urgency is :overdue { result }

  @record(name, bid)
  has_won = match bid.urgency {
    :early => false
    :due | :late => not @is_outbid(bid, is_follower)
    :overdue => true
  }

  if has_won { @withdraw(name) }
  has_won
}

// Takes back any bid that the loop has made.
pub fn Auction.withdraw(edit self, name: Str) { @bidders.swap_remove(name) }

fn Auction.record(edit self, name: Str, bid: Bid) {
  @bids += 1
  edit bidder = @bidders.get_or_insert(name, Bidder { bid })
  bidder.renew(bid, @bids)
  is_late = bid.urgency is :late
  @lapsed = max(@lapsed, bidder.marks[if is_late { patience / 2 } else { patience }])
  if is_late { @last_call = @bids }
}

fn Auction.is_outbid(edit self, bid: Bid, is_follower: fn(Str) -> Bool) -> Bool {
  if @favorite is some(name) and @bidders.get(name) is some(rival) and @outbids(rival, bid) {
    if not is_follower(name) { return true }
  }

  var best = bid, favorite: Text? = none
  for name, rival in @bidders {
    if @outbids(rival, best) and not is_follower(name) {
      best = rival.bid
      favorite = name
    }
  }

  @favorite = favorite
  @favorite is not none
}

fn Auction.outbids(self, rival: Bidder, bid: Bid) -> Bool {
  is_left_out = rival.bid.urgency is :early and @last_call > @lapsed
  rival.number > @lapsed and not is_left_out and rival.bid.rank > bid.rank
}
