// A party's home is its cheapest table, where the old chart had most of it. A party that would cost
// the same at every table that it can sit at has none, and nor does one that's already seated.
import ./costs { Costs, per_move }
import ./puzzle { Puzzle }

pub type Homes = List<Size?>

pub fn find(puzzle: Puzzle, costs: Costs) -> Homes {
  List.filled_by(costs.size, party => home_of(puzzle, costs, party))
}

fn home_of(puzzle: Puzzle, costs: Costs, party: Size) -> Size? {
  if not puzzle.is_waiting(party) { return none }
  var home: Size? = none, least = highest_cost(puzzle, costs, party)
  for table, cost in costs[party] {
    if cost < least and puzzle.can_sit(party, table) { (home, least) = (table, cost) }
  }

  home
}

// At these prices, a table only gains from parties that used to sit at it. If no party has a home,
// the bound is what every solution costs.
pub fn opening_prices(puzzle: Puzzle, costs: Costs) -> List<Int> {
  List.filled_by(costs.size, party => highest_cost(puzzle, costs, party) * per_move)
}

fn highest_cost(puzzle: Puzzle, costs: Costs, party: Size) -> Size {
  var highest: Size = 0
  for table, cost in costs[party] {
    if puzzle.can_sit(party, table) { highest = max(highest, cost) }
  }

  highest
}
