// Shows that every solution of a puzzle costs at least so much, by Lagrangian relaxation.
//
// Each party offers a price for a seat. Each table, ignoring the others, picks the parties that fit
// and that gain it most: their prices, less what they cost there. No solution gains the tables more
// than that, so none costs less than the prices minus those gains. Any prices give a true bound.
import ./costs { Costs, costs_more_than, per_move, plan_cost }
import ./gains { left_after_gains, only_the_cost_is_left, total_price }
import ./picking { pick_for }
import ./puzzle { Puzzle, solves }

// Says whether a bound is over a limit, which is in whole moves.
pub fn is_over(bound: Int, limit: Int) -> Bool { bound > limit * per_move }

// The best prices that were tried, and the bound that an auction gave at them.
pub data Pricing { bound: Int, prices: List<Int> }

// `picks` has each table's parties, which only guide the search. `clashes` counts those between
// rivals that were looked into, as a measure of the work.
pub data Auction { bound: Int, picks: List<List<Size>>, clashes: Int }

// How many auctions without clashes this was worth. A clash at each table is about one more.
pub fn Auction.work(self) -> Int { 1 + @clashes / @picks.size }

pub fn hold(puzzle: Puzzle, costs: Costs, prices: [Int]) -> Auction {
  require prices.size == puzzle.sizes.size
  claim every limit: Int {
    if result.bound > limit * per_move { costs_more_than(puzzle, costs, limit) }
  }

  var bound = 0, picks = List<List<Size>>(), clashes = 0
  for party, price in prices {
    invariant bound == total_price(puzzle.sizes, prices, party)

    if puzzle.is_waiting(party) { bound += price }
  }

  for table in 0..puzzle.room.size {
    // Each table so far has gained at least as much by its pick as it does in any solution.
    invariant every plan: List<Size> {
      if solves(puzzle, plan) {
        bound <= left_after_gains(puzzle.sizes, costs, prices, plan, table)
      }
    }

    pick = pick_for(puzzle, costs, prices, table, edit clashes)
    bound -= pick.gain
    picks.push(pick.parties)
  }

  prove every plan: List<Size> {
    if solves(puzzle, plan) { bound <= per_move * plan_cost(puzzle.sizes, costs, plan) }
  } by {
    only_the_cost_is_left(puzzle, costs, prices, plan)
  }

  Auction { bound, picks, clashes }
}
