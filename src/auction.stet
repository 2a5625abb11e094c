// Shows that every solution of a puzzle costs at least so much, by Lagrangian relaxation.
//
// Each party offers a price for a seat. Each table, ignoring the others, picks the parties that fit
// and that gain it most: their prices, less what they cost there. No solution gains the tables more
// than that, so none costs less than the prices minus those gains. Any prices give a true bound.
import ./bids { Bid, are_waiting, gain_won, losers_can_go, seats_won, wins_the_same }
import ./costs { Costs, cost_at, costs_more_than, party_cost, plan_cost }
import ./knapsack { Pick, best_pick }
import ./puzzle { Puzzle, load, only_sits_where_it_can, party_load, solves }

// Prices and bounds are in these fractions of a move.
pub const per_move = 4096

// Says whether a bound is over a limit, which is in whole moves.
pub fn is_over(bound: Int, limit: Int) -> Bool { bound > limit * per_move }

// The best prices that were tried, and the bound that an auction gave at them.
pub data Pricing { bound: Int, prices: List<Int> }

// `picks` has each table's parties, which only guide the search. `clashes` counts those between
// rivals that were looked into, as a measure of the work.
pub data Auction { bound: Int, picks: List<List<Size>>, clashes: Int }

// How many auctions without clashes this was worth. A clash at each table is about one more.
pub fn Auction.work(self) -> Int { 1 + @clashes / @picks.size }

pub fn hold(puzzle: Puzzle, costs: Costs, prices: [Int]) -> Auction {
  require prices.size == puzzle.sizes.size
  claim every limit: Int {
    if result.bound > limit * per_move { costs_more_than(puzzle, costs, limit) }
  }

  var bound = 0, picks = List<List<Size>>(), clashes = 0
  for party, price in prices {
    invariant every plan: List<Size> {
      bound == range_list(0, party).sum(each => stake(puzzle.sizes, costs, prices, plan, 0, each))
    }

    if puzzle.is_waiting(party) { bound += price }
  }

  for table in 0..puzzle.room.size {
    // Each table so far has gained at least as much by its pick as it does in any solution.
    invariant every plan: List<Size> {
      if solves(puzzle, plan) { bound <= stakes(puzzle.sizes, costs, prices, plan, table) }
    }

    var clashes_left = most_clashes
    bids = by_clique(puzzle, bids_for(puzzle, costs, prices, table))
    pick = peaceful_pick(puzzle, table, bids, edit clashes_left, 0)
    clashes += most_clashes - clashes_left
    bound -= pick.gain
    prove every plan: List<Size> {
      if solves(puzzle, plan) {
        bound <= stakes(puzzle.sizes, costs, prices, plan, table + 1)
      }
    } by {
      stakes_fall_by_gain(puzzle.sizes, costs, prices, plan, table)
    }

    picks.push(pick.parties)
  }

  prove every plan: List<Size> {
    if solves(puzzle, plan) { bound <= per_move * plan_cost(puzzle.sizes, costs, plan) }
  } by {
    stakes_end_as_costs(puzzle, costs, prices, plan)
  }

  Auction { bound, picks, clashes }
}

// The parties that could sit at the table, and that it would gain from.
fn bids_for(puzzle: Puzzle, costs: Costs, prices: [Int], table: Size) -> List<Bid> {
  claim are_waiting(puzzle, result)
  claim every plan: List<Size> {
    if solves(puzzle, plan) {
      seats_won(result, plan, table) <= load(puzzle.sizes, plan, table)
        and gain_won(result, plan, table)
          >= table_gain(puzzle.sizes, costs, prices, plan, table, puzzle.sizes.size)
    }
  }

  var bids = List<Bid>()
  for party, size in puzzle.sizes {
    invariant are_waiting(puzzle, bids) and every bid in bids { bid.party < party }
    invariant every plan: List<Size> {
      seats_won(bids, plan, table)
        <= range_list(0, party).sum(each => party_load(puzzle.sizes, plan, table, each))
    }

    invariant every plan: List<Size> {
      if solves(puzzle, plan) {
        gain_won(bids, plan, table) >= table_gain(puzzle.sizes, costs, prices, plan, table, party)
      }
    }

    prove every plan: List<Size> {
      if solves(puzzle, plan) and size > 0 { puzzle.can_sit(party, plan[party]) }
    } by {
      only_sits_where_it_can(puzzle, plan, party)
    }

    if size == 0 or not puzzle.can_sit(party, table) { continue }
    gain = prices[party] - costs[party][table] * per_move
    if gain > 0 { bids.push(Bid { party, size, gain: Size(gain) }) }
  }

  bids
}

// Bids that are in no clique come first.
fn by_clique(puzzle: Puzzle, take bids: List<Bid>) -> List<Bid> {
  proved require are_waiting(puzzle, bids)
  claim are_waiting(puzzle, result)
  claim every plan: List<Size>, table: Size { wins_the_same(old bids, result, plan, table) }

  bids.sort_by(bid => if puzzle.cliques.of_party[bid.party] is some(clique) {
    Int(clique)
  } else {
    -1
  })

  bids
}

// How many clashes between rivals one table may look into. Each takes two more knapsacks, and one
// that's left in a pick only makes the bound lower.
const most_clashes = 48

// If the best pick has a party and its rival, the table has to do without one or the other. A pick
// that gains no more than `to_beat` is of no use, so its clashes are left in.
fn peaceful_pick(
  puzzle: Puzzle,
  table: Size,
  bids: [Bid],
  edit clashes_left: Int,
  to_beat: Int,
) -> Pick {
  proved require are_waiting(puzzle, bids) and table < puzzle.room.size
  claim every plan: List<Size> {
    if solves(puzzle, plan) and seats_won(bids, plan, table) <= puzzle.room[table] {
      gain_won(bids, plan, table) <= result.gain
    }
  }

  pick = best_pick(puzzle, bids, puzzle.room[table])
  if clashes_left <= 0 or pick.gain <= to_beat { return pick }
  party = first_to_clash(puzzle, bids, pick.parties) else return pick
  clashes_left -= 1
  rivals = puzzle.rivals[party]
  friends = bids.filter(bid => not rivals.has(bid.party))
  with_party = peaceful_pick(puzzle, table, friends, edit clashes_left, to_beat)
  others = bids.filter(bid => bid.party != party)
  without = peaceful_pick(puzzle, table, others, edit clashes_left, max(to_beat, with_party.gain))
  prove every plan: List<Size> {
    if solves(puzzle, plan) and plan[party] == table { wins_the_same(bids, friends, plan, table) }
  } by {
    losers_can_go(bids, bid => not rivals.has(bid.party), plan, table)
  }

  if with_party.gain >= without.gain { with_party } else { without }
}

// Of the picked parties that have a picked rival, returns the one that gains the table most.
fn first_to_clash(puzzle: Puzzle, bids: [Bid], picked: [Size]) -> Size? {
  claim if result is some(party) {
    any bid in bids { bid.party == party }
  }

  clashing = picked.filter(party => puzzle.rivals[party].any(rival => picked.has(rival)))
  if clashing.is_empty() { return none }
  bids.filter(bid => clashing.has(bid.party)).max_by(bid => bid.gain)?.party
}

// What a table gains from one party under some plan.
spec fn party_gain(
  sizes: [Size],
  costs: Costs,
  prices: [Int],
  plan: [Size],
  table: Int,
  party: Int,
) -> Int {
  if party_load(sizes, plan, table, party) > 0 {
    (prices.get(party) else 0) - cost_at(costs, party, table) * per_move
  } else {
    0
  }
}

spec fn table_gain(
  sizes: [Size],
  costs: Costs,
  prices: [Int],
  plan: [Size],
  table: Int,
  end: Int,
) -> Int {
  range_list(0, end).sum(party => party_gain(sizes, costs, prices, plan, table, party))
}

// What a party counts for once the tables before `end` have taken their gains: its cost if it's at
// one of them, and otherwise still its price.
spec fn stake(
  sizes: [Size],
  costs: Costs,
  prices: [Int],
  plan: [Size],
  end: Int,
  party: Int,
) -> Int {
  if (sizes.get(party) else 0) == 0 { return 0 }
  if plan.get(party) is some(at) and at < end {
    per_move * party_cost(sizes, costs, plan, party)
  } else {
    prices.get(party) else 0
  }
}

spec fn stakes(sizes: [Size], costs: Costs, prices: [Int], plan: [Size], end: Int) -> Int {
  range_list(0, sizes.size).sum(party => stake(sizes, costs, prices, plan, end, party))
}

proof fn stakes_fall_by_gain(sizes: [Size], costs: Costs, prices: [Int], plan: [Size], table: Int) {
  claim stakes(sizes, costs, prices, plan, table + 1)
    == stakes(sizes, costs, prices, plan, table)
      - table_gain(sizes, costs, prices, plan, table, sizes.size)
}

proof fn stakes_end_as_costs(puzzle: Puzzle, costs: Costs, prices: [Int], plan: [Size]) {
  require solves(puzzle, plan)
  claim stakes(puzzle.sizes, costs, prices, plan, puzzle.room.size)
    == per_move * plan_cost(puzzle.sizes, costs, plan)
}
