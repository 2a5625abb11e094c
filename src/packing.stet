// Finds an auction's best price for each kind of party, by cutting planes. The tables' picks are
// one way to fill the room, and a mixture of such ways has to seat just the parties of each kind
// that there are. So it sees the seats that would be wasted, which counting doesn't.
import ./auction { Pricing, is_over }
import ./budget { Budget }
import ./costs { Costs, costs_more_than, per_move }
import ./kinds { Kinds }
import ./mixture { Demand, Mixture }
import ./puzzle { Puzzle, is_unsolvable }

// How far a kind's prices may shift either way, in moves.
const reach = 2

// An auction's work grows with the tables' seats. At this many, it's about a step of the search.
const seats_per_step = 5

// Tables that average more free seats than this waste few of them, and their auctions are slow.
const most_seats = 30

// The ways to fill the room have to add up to one, so missing that costs more than any wedding's
// moves.
const one_roomful = Demand { amount: 1, if_short: 100_000.0, if_over: 100_000.0 }

// If no party costs anything, a bound above 0 means that there's no solution. The prices start
// where the largest shift down takes them to 0.
pub fn lacks_room(puzzle: Puzzle, edit budget: Budget) -> Bool {
  claim if result { is_unsolvable(puzzle) }

  if puzzle.room.sum() > most_seats * puzzle.room.size { return false }
  free = List.filled(puzzle.sizes.size, List.filled(puzzle.room.size, Size(0)))
  start = List.filled(puzzle.sizes.size, reach * per_move)
  price_kinds(puzzle, free, 0, start, edit budget).bound > 0
}

// Shifts the prices in `start`, a kind at a time, until the bound is over the limit or can't get
// there. If it holds no auction, the bound is as low as can be.
pub fn price_kinds(
  puzzle: Puzzle,
  costs: Costs,
  limit: Int,
  start: [Int],
  edit budget: Budget,
) -> Pricing {
  claim if is_over(result.bound, limit) { costs_more_than(puzzle, costs, limit) }

  kinds = Kinds(puzzle)
  demands =
    kinds.waiting.map(amount => Demand { amount, if_short: F64(reach), if_over: F64(reach) })
  var mixture = Mixture(demands + [one_roomful])
  var best = Pricing { bound: Int.min_value(), prices: start }
  while not is_over(best.bound, limit) and mixture.exceeds(F64(limit)) and budget.spend_step() {
    shifts = mixture.prices()[..kinds.all.size].map(to_shift)
    prices = List.filled_by(start.size, party => start[party] + shifts[kinds.of_party[party]])
    held = auction.hold(puzzle, costs, prices)
    if held.bound > best.bound { best = Pricing { bound: held.bound, prices } }
    if is_over(best.bound, limit) { break }

    budget.charge(held.work() * (puzzle.room.sum() / puzzle.room.size) / seats_per_step)

    // This is the bound that these picks would give with no shifts.
    picked = kinds.count_in(held.picks)
    var cost = held.bound
    for at, count in picked { cost -= shifts[at] * (kinds.waiting[at] - count) }
    if not mixture.add(picked + [1], F64(cost) / F64(per_move)) { break }
  }

  best
}

// A price is only out of reach if the mixture isn't quite the cheapest.
fn to_shift(price: F64) -> Int {
  (price * F64(per_move)).round().to_int_clamped(-reach * per_move, reach * per_move)
}
