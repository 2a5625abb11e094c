// Searches for a plan that costs no more than a limit. It only decides who stays at an old table.
// That settles the cost, and leaves the ordinary search to seat the rest.
import ./auction { per_move }
import ./budget { Budget }
import ./costs { Costs, costs_more_than }
import ./guide { Guide }
import ./puzzle { Puzzle }
import ./search { Outcome, search }

// A plan that it finds isn't proved right, or within the limit, so the caller has to check it.
pub fn search_within(
  puzzle: Puzzle,
  costs: Costs,
  limit: Int,
  edit guide: Guide,
  edit budget: Budget,
) -> Outcome {
  claim if result is :impossible { costs_more_than(puzzle, costs, limit) }

  if not budget.spend_step() { return :undecided }
  if auction.hold(puzzle, costs, cheapest_prices(puzzle, costs)).bound > limit * per_move {
    return :impossible
  }

  (party, table) = next_stay(puzzle, costs) else return search(puzzle, edit guide, edit budget)
  rest = puzzle.after_seating(party, table)
  match search_within(rest, costs, limit - costs[party][table], edit guide, edit budget) {
    :found(plan) => return :found(with_seat(plan, party, table))
    :undecided => return :undecided
    :impossible => {}
  }

  var without = copy puzzle
  without.forbid(party, table)
  search_within(without, costs, limit, edit guide, edit budget)
}

fn with_seat(take plan: List<Size>, party: Size, table: Size) -> List<Size> {
  plan[party] = table
  plan
}

// What a party would cost at each table where it can sit.
fn open_costs(puzzle: Puzzle, costs: Costs, party: Size) -> List<(Size, Size)> {
  var open = List<(Size, Size)>()
  for table, cost in costs[party] {
    if puzzle.can_sit(party, table) { open.push((cost, table)) }
  }

  open
}

// At these prices, the bound is what it would cost if each party had its cheapest table.
fn cheapest_prices(puzzle: Puzzle, costs: Costs) -> List<Int> {
  List.filled_by(
    costs.size,
    party => (open_costs(puzzle, costs, party).min() else (0, 0)).0 * per_move,
  )
}

// Returns a party whose table still matters to the cost, and its cheapest table.
fn next_stay(puzzle: Puzzle, costs: Costs) -> (Size, Size)? {
  for party in 0..costs.size {
    if not puzzle.is_waiting(party) { continue }
    open = open_costs(puzzle, costs, party)
    (least, table) = open.min() else continue
    if open.any(each => each.0 > least) { return (party, table) }
  }

  none
}
