// Shows that the parties can't be packed into the tables, where counting seats doesn't.
//
// It holds auctions in which no party costs anything. If the parties' prices then come to more than
// the tables can gain, they don't fit. The prices come from the cutting-stock problem: the tables'
// picks are one way to fill the room, and a mixture of such ways has to seat each kind of party.
import ./auction
import ./budget { Budget }
import ./kinds { Kinds }
import ./mixture { Mixture }
import ./puzzle { Puzzle, is_unsolvable }

// Prices are in these fractions of a roomful.
const per_roomful = 1_000_000_000

// An auction's work grows with the tables' seats. At this many, it's about a step of the search.
const seats_per_step = 5

pub fn lacks_room(puzzle: Puzzle, edit budget: Budget) -> Bool {
  claim if result { is_unsolvable(puzzle) }

  kinds = Kinds(puzzle)
  free = List.filled(puzzle.sizes.size, List.filled(puzzle.room.size, Size(0)))
  var roomfuls = Mixture(kinds.waiting)
  while roomfuls.exceeds(1.0) and budget.spend_step() {
    // Only rounding can take a price out of this range.
    prices = roomfuls.prices().map(each => (each * F64(per_roomful)).to_int_clamped(0, per_roomful))
    held = auction.hold(puzzle, free, kinds.of_party.map(kind => prices[kind]))
    if held.bound > 0 { return true }

    auctions = 1 + held.clashes / puzzle.room.size
    budget.steps -= auctions * (puzzle.room.sum() / puzzle.room.size) / seats_per_step
    if not roomfuls.add(kinds.count_in(held.picks)) { break }
  }

  false
}
