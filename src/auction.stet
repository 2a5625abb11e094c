// Shows that every solution of a puzzle costs at least so much, by Lagrangian relaxation.
//
// Each party offers a price for a seat. Each table, ignoring the others, picks the parties that fit
// and that gain it most: their prices, less what they cost there. No solution gains the tables more
// than that, so none costs less than the prices minus those gains. Any prices give a true bound.
import ./costs { Costs, costs_more_than }
import ./puzzle { Puzzle }

// Prices and bounds are in these fractions of a move.
pub const per_move = 4096

// `picks` has each table's parties, which only guide the search.
pub data Auction { bound: Int, picks: List<List<Size>> }

pub fn hold(puzzle: Puzzle, costs: Costs, prices: [Int]) -> Auction {
  claim every limit: Int {
    if result.bound > limit * per_move { costs_more_than(puzzle, costs, limit) }
  }

  var bound = 0, picks = List<List<Size>>()
  for party, price in prices {
    if puzzle.is_waiting(party) { bound += price }
  }

  for table in 0..puzzle.room.size {
    (gain, parties) = best_pick(puzzle, costs, prices, table)
    bound -= gain
    picks.push(parties)
  }

  Auction { bound, picks }
}

// A pick is kept as its last party, and the place in a list of the pick that this was added to.
type Link { party: Size, rest: Size? }

// Solves one table's knapsack problem. It ignores that the parties may be each other's rivals.
fn best_pick(puzzle: Puzzle, costs: Costs, prices: [Int], table: Size) -> (Int, List<Size>) {
  // These two have the best pick so far for each number of seats.
  room = puzzle.room[table]
  var gains = List.filled(room + 1, 0), heads = List<Size?>.filled(room + 1, none)
  var links = List<Link>()
  for party, size in puzzle.sizes {
    if size == 0 or not puzzle.can_sit(party, table) { continue }
    gain = prices[party] - costs[party][table] * per_move
    if gain <= 0 { continue }
    for seats in reverse size..room + 1 {
      if gains[seats - size] + gain > gains[seats] {
        gains[seats] = gains[seats - size] + gain
        links.push(Link { party, rest: heads[seats - size] })
        heads[seats] = links.size - 1
      }
    }
  }

  var parties = List<Size>(), next = heads[room]
  while next is some(at) {
    parties.push(links[at].party)
    next = links[at].rest
  }

  (gains[room], parties)
}
