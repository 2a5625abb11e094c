// A bid is what one table would gain by seating a party, at an auction's prices.
import ./puzzle { Puzzle }

pub data Bid { party: Size, size: Size, gain: Size }

// Each bid is from a different party, which is waiting.
pub spec fn are_waiting(puzzle: Puzzle, bids: [Bid]) -> Bool {
  bids.all_distinct(bid => bid.party) and every bid in bids {
    bid.party < puzzle.sizes.size and puzzle.sizes[bid.party] > 0
  }
}

// The seats that the bids take at a table under some plan, and what they gain it.
pub spec fn seats_won(bids: [Bid], plan: [Size], table: Size) -> Int {
  claim result >= 0

  bids.sum(bid => if plan.get(bid.party) == table { Int(bid.size) } else { 0 })
}

pub spec fn gain_won(bids: [Bid], plan: [Size], table: Size) -> Int {
  bids.sum(bid => if plan.get(bid.party) == table { Int(bid.gain) } else { 0 })
}

pub spec fn wins_the_same(bids: [Bid], fewer: [Bid], plan: [Size], table: Size) -> Bool {
  seats_won(fewer, plan, table) == seats_won(bids, plan, table)
    and gain_won(fewer, plan, table) == gain_won(bids, plan, table)
}

pub proof fn losers_can_go(bids: [Bid], is_kept: fn(Bid) -> Bool, plan: [Size], table: Size) {
  require every bid in bids { is_kept(bid) or plan.get(bid.party) != table }
  claim wins_the_same(bids, bids.filter(is_kept), plan, table)
}
