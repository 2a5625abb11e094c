// Shows that every solution of a puzzle costs at least so much, by Lagrangian relaxation.
//
// Each party offers a price for a seat. Each table, ignoring the others, picks the parties that fit
// and that gain it most: their prices, less what they cost there. No solution gains the tables more
// than that, so none costs less than the prices minus those gains. Any prices give a true bound.
import ./costs { Costs, costs_more_than }
import ./puzzle { Puzzle }

// Prices and bounds are in these fractions of a move.
pub const per_move = 4096

// `picks` has each table's parties, which only guide the search.
pub data Auction { bound: Int, picks: List<List<Size>> }

pub fn hold(puzzle: Puzzle, costs: Costs, prices: [Int]) -> Auction {
  claim every limit: Int {
    if result.bound > limit * per_move { costs_more_than(puzzle, costs, limit) }
  }

  var bound = 0, picks = List<List<Size>>()
  for party, price in prices {
    if puzzle.is_waiting(party) { bound += price }
  }

  for table in 0..puzzle.room.size {
    pick = peaceful_pick(puzzle, table, bids_for(puzzle, costs, prices, table), most_clashes, 0)
    bound -= pick.gain
    picks.push(pick.parties)
  }

  Auction { bound, picks }
}

data Bid { party: Size, size: Size, gain: Int }
data Pick { gain: Int, parties: List<Size> }

// The parties that could sit at the table, and that it would gain from.
fn bids_for(puzzle: Puzzle, costs: Costs, prices: [Int], table: Size) -> List<Bid> {
  var bids = List<Bid>()
  for party, size in puzzle.sizes {
    if size == 0 or not puzzle.can_sit(party, table) { continue }
    gain = prices[party] - costs[party][table] * per_move
    if gain > 0 { bids.push(Bid { party, size, gain }) }
  }

  bids
}

// Each clash doubles the work. One that's left in a pick only makes the bound lower.
const most_clashes = 4

// If the best pick has a party and its rival, the table has to do without one or the other. A pick
// that gains no more than `to_beat` is of no use, so its clashes are left in.
fn peaceful_pick(puzzle: Puzzle, table: Size, bids: [Bid], clashes: Int, to_beat: Int) -> Pick {
  pick = best_pick(bids, puzzle.room[table])
  if clashes <= 0 or pick.gain <= to_beat { return pick }
  party = first_to_clash(puzzle, bids, pick.parties) else return pick
  friends = bids.filter(bid => not puzzle.rivals[party].has(bid.party))
  with_party = peaceful_pick(puzzle, table, friends, clashes - 1, to_beat)
  others = bids.filter(bid => bid.party != party)
  without = peaceful_pick(puzzle, table, others, clashes - 1, max(to_beat, with_party.gain))
  if with_party.gain >= without.gain { with_party } else { without }
}

// Of the picked parties that have a picked rival, returns the one that gains the table most.
fn first_to_clash(puzzle: Puzzle, bids: [Bid], picked: [Size]) -> Size? {
  clashing = picked.filter(party => puzzle.rivals[party].any(rival => picked.has(rival)))
  if clashing.is_empty() { return none }
  bids.filter(bid => clashing.has(bid.party)).max_by(bid => bid.gain)?.party
}

// A pick is kept as its last party, and the place in a list of the pick that this was added to.
type Link { party: Size, rest: Size? }

// Solves the knapsack problem, ignoring that the parties may be each other's rivals.
fn best_pick(bids: [Bid], room: Size) -> Pick {
  // These two have the best pick so far for each number of seats.
  var gains = List.filled(room + 1, 0), heads = List<Size?>.filled(room + 1, none)
  var links = List<Link>()
  for bid in bids {
    for seats in reverse bid.size..room + 1 {
      if gains[seats - bid.size] + bid.gain > gains[seats] {
        gains[seats] = gains[seats - bid.size] + bid.gain
        links.push(Link { party: bid.party, rest: heads[seats - bid.size] })
        heads[seats] = links.size - 1
      }
    }
  }

  var parties = List<Size>(), next = heads[room]
  while next is some(at) {
    parties.push(links[at].party)
    next = links[at].rest
  }

  Pick { gain: gains[room], parties }
}
