// One table's part in an auction: it picks the parties that fit, and that gain it most.
import ./bids { Bid, are_waiting, gain_won, losers_can_go, seats_won, wins_the_same }
import ./costs { Costs, per_move }
import ./gains { table_gain }
import ./knapsack { Pick, best_pick }
import ./puzzle { Puzzle, load, only_sits_where_it_can, party_load, solves }

// How many clashes between rivals one table may look into. Each takes two more knapsacks, and one
// that's left in a pick only makes the bound lower.
const most_clashes = 48

// Adds the clashes that it looks into to `clashes`.
pub fn pick_for(
  puzzle: Puzzle,
  costs: Costs,
  prices: [Int],
  table: Size,
  edit clashes: Int,
) -> Pick {
  proved require table < puzzle.room.size

  // No solution gains the table more.
  claim every plan: List<Size> {
    if solves(puzzle, plan) {
      table_gain(puzzle.sizes, costs, prices, plan, table, puzzle.sizes.size) <= result.gain
    }
  }

  var clashes_left = most_clashes
  bids = by_clique(puzzle, bids_for(puzzle, costs, prices, table))
  pick = peaceful_pick(puzzle, table, bids, edit clashes_left, 0)
  clashes += most_clashes - clashes_left
  pick
}

// The parties that could sit at the table, and that it would gain from.
fn bids_for(puzzle: Puzzle, costs: Costs, prices: [Int], table: Size) -> List<Bid> {
  claim are_waiting(puzzle, result)
  claim every plan: List<Size> {
    if solves(puzzle, plan) {
      seats_won(result, plan, table) <= load(puzzle.sizes, plan, table)
        and gain_won(result, plan, table)
          >= table_gain(puzzle.sizes, costs, prices, plan, table, puzzle.sizes.size)
    }
  }

  var bids = List<Bid>()
  for party, size in puzzle.sizes {
    invariant are_waiting(puzzle, bids) and every bid in bids { bid.party < party }
    invariant every plan: List<Size> {
      seats_won(bids, plan, table)
        <= range_list(0, party).sum(each => party_load(puzzle.sizes, plan, table, each))
    }

    invariant every plan: List<Size> {
      if solves(puzzle, plan) {
        gain_won(bids, plan, table) >= table_gain(puzzle.sizes, costs, prices, plan, table, party)
      }
    }

    prove every plan: List<Size> {
      if solves(puzzle, plan) and size > 0 { puzzle.can_sit(party, plan[party]) }
    } by {
      only_sits_where_it_can(puzzle, plan, party)
    }

    if size == 0 or not puzzle.can_sit(party, table) { continue }
    gain = prices[party] - costs[party][table] * per_move
    if gain > 0 { bids.push(Bid { party, size, gain: Size(gain) }) }
  }

  bids
}

// Bids that are in no clique come first.
fn by_clique(puzzle: Puzzle, take bids: List<Bid>) -> List<Bid> {
  proved require are_waiting(puzzle, bids)
  claim are_waiting(puzzle, result)
  claim every plan: List<Size>, table: Size { wins_the_same(old bids, result, plan, table) }

  bids.sort_by(bid => puzzle.cliques.of_party[bid.party].map(clique => Int(clique)) else -1)
  bids
}

// If the best pick has a party and its rival, the table has to do without one or the other. A pick
// that gains no more than `to_beat` is of no use, so its clashes are left in.
fn peaceful_pick(
  puzzle: Puzzle,
  table: Size,
  bids: [Bid],
  edit clashes_left: Int,
  to_beat: Int,
) -> Pick {
  proved require are_waiting(puzzle, bids) and table < puzzle.room.size
  claim every plan: List<Size> {
    if solves(puzzle, plan) and seats_won(bids, plan, table) <= puzzle.room[table] {
      gain_won(bids, plan, table) <= result.gain
    }
  }

  pick = best_pick(puzzle, bids, puzzle.room[table])
  if clashes_left <= 0 or pick.gain <= to_beat { return pick }
  party = first_to_clash(puzzle, bids, pick.parties) else return pick
  clashes_left -= 1
  rivals = puzzle.rivals[party]
  friends = bids.filter(bid => not rivals.has(bid.party))
  with_party = peaceful_pick(puzzle, table, friends, edit clashes_left, to_beat)
  others = bids.filter(bid => bid.party != party)
  without = peaceful_pick(puzzle, table, others, edit clashes_left, max(to_beat, with_party.gain))
  prove every plan: List<Size> {
    if solves(puzzle, plan) and plan[party] == table { wins_the_same(bids, friends, plan, table) }
  } by {
    losers_can_go(bids, bid => not rivals.has(bid.party), plan, table)
  }

  if with_party.gain >= without.gain { with_party } else { without }
}

// Of the picked parties that have a picked rival, returns the one that gains the table most.
fn first_to_clash(puzzle: Puzzle, bids: [Bid], picked: [Size]) -> Size? {
  claim if result is some(party) {
    any bid in bids { bid.party == party }
  }

  clashing = picked.filter(party => puzzle.rivals[party].any(rival => picked.has(rival)))
  if clashing.is_empty() { return none }
  bids.filter(bid => clashing.has(bid.party)).max_by(bid => bid.gain)?.party
}
