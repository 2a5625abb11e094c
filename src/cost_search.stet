// Searches for a plan that costs no more than a limit. It only decides who stays at home. That
// settles the cost, and leaves the ordinary search to seat the rest.
import ./auction { is_over }
import ./budget { Budget }
import ./costs { Costs, cost_without, costs_more_than, plan_cost }
import ./guide { Guide }
import ./homecoming
import ./homes { opening_prices }
import ./packing
import ./pricing
import ./puzzle { Puzzle, solves }
import ./search { find_shortage, search }

// `over_limit` means that every solution costs more than the limit, as it does if there's none.
pub type CostOutcome = found(plan: List<Size>) | over_limit | undecided

// Tuning starts from `prices`. A plan that it finds isn't proved right, or within the limit, so the
// caller has to check it.
pub fn search_within(
  puzzle: Puzzle,
  costs: Costs,
  limit: Int,
  prices: [Int],
  edit guide: Guide,
  edit budget: Budget,
) -> CostOutcome {
  claim if result is :over_limit { costs_more_than(puzzle, costs, limit) }

  if not budget.spend_step() { return :undecided }
  if find_shortage(puzzle) is not none { return :over_limit }
  found_homes = homes.find(puzzle, costs)
  if found_homes.all(home => home is none) {
    if is_over(auction.hold(puzzle, costs, opening_prices(puzzle, costs)).bound, limit) {
      return :over_limit
    }

    return match search(puzzle, edit guide, edit budget) {
      :found(plan) => :found(plan)
      :impossible => :over_limit
      :undecided => :undecided
    }
  }

  if homecoming.fill_gaps(puzzle, found_homes, edit guide, budget.deadline) is some(plan)
      and cost_of(puzzle, costs, plan) <= limit {
    return :found(plan)
  }

  var start = copy prices
  if guide.should_price_kinds(puzzle) {
    start = packing.price_kinds(puzzle, costs, limit, prices, edit budget).prices
  }

  (tuned, unrest) = pricing.tune(puzzle, costs, found_homes, limit, start, edit budget)
  if is_over(tuned.bound, limit) { return :over_limit }

  // Few parties have to leave home, so trying that first soon gets to a plan.
  (party, home) = guide.next_to_leave(found_homes, unrest)
  var after_leaving = copy puzzle
  after_leaving.forbid(party, home)
  outcome = search_within(after_leaving, costs, limit, tuned.prices, edit guide, edit budget)
  if outcome is not :over_limit { return outcome }

  (rest, left) = (puzzle.after_seating(party, home), limit - costs[party][home])
  prove every plan: List<Size> {
    if solves(puzzle, plan) and plan[party] == home {
      plan_cost(rest.sizes, costs, plan)
        == plan_cost(puzzle.sizes, costs, plan) - costs[party][home]
    }
  } by {
    cost_without(puzzle.sizes, costs, plan, party)
  }

  match search_within(rest, costs, left, tuned.prices, edit guide, edit budget) {
    :found(others) => {
      var plan = others
      plan[party] = home
      :found(plan)
    }
    :undecided => :undecided
    :over_limit => :over_limit
  }
}

fn cost_of(puzzle: Puzzle, costs: Costs, plan: [Size]) -> Int {
  var total = 0
  for party, table in plan {
    if puzzle.is_waiting(party) { total += costs[party][table] }
  }

  total
}
