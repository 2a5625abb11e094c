// Why an auction gives a bound: whatever the prices are, a solution costs just their total, less
// what the tables gain under it. Nothing here is run.
import ./costs { Costs, cost_at, party_cost, per_move, plan_cost }
import ./puzzle { Puzzle, party_load, solves }

// The prices of the waiting parties before `end`.
pub spec fn total_price(sizes: [Size], prices: [Int], end: Int) -> Int {
  range_list(0, end)
    .sum(party => if (sizes.get(party) else 0) > 0 { prices.get(party) else 0 } else { 0 })
}

// What a table gains from one party under some plan.
spec fn party_gain(
  sizes: [Size],
  costs: Costs,
  prices: [Int],
  plan: [Size],
  table: Int,
  party: Int,
) -> Int {
  if party_load(sizes, plan, table, party) > 0 {
    (prices.get(party) else 0) - cost_at(costs, party, table) * per_move
  } else {
    0
  }
}

// What a table gains from the parties before `end`.
pub spec fn table_gain(
  sizes: [Size],
  costs: Costs,
  prices: [Int],
  plan: [Size],
  table: Int,
  end: Int,
) -> Int {
  range_list(0, end).sum(party => party_gain(sizes, costs, prices, plan, table, party))
}

// The total price, less what the tables before `end` gain.
pub spec fn left_after_gains(
  sizes: [Size],
  costs: Costs,
  prices: [Int],
  plan: [Size],
  end: Int,
) -> Int {
  total_price(sizes, prices, sizes.size)
    - range_list(0, end).sum(table => table_gain(sizes, costs, prices, plan, table, sizes.size))
}

pub proof fn only_the_cost_is_left(puzzle: Puzzle, costs: Costs, prices: [Int], plan: [Size]) {
  require solves(puzzle, plan)
  claim left_after_gains(puzzle.sizes, costs, prices, plan, puzzle.room.size)
    == per_move * plan_cost(puzzle.sizes, costs, plan)

  stakes_are_left(puzzle.sizes, costs, prices, plan, puzzle.room.size)

  // Every party is at one of the tables, so by the end each stake has become a cost.
  stakes_end_as_costs(puzzle, costs, prices, plan)
}

// What a party counts for once the tables before `end` have taken their gains: its cost if it's at
// one of them, and otherwise still its price.
spec fn stake(
  sizes: [Size],
  costs: Costs,
  prices: [Int],
  plan: [Size],
  end: Int,
  party: Int,
) -> Int {
  if (sizes.get(party) else 0) == 0 { return 0 }
  if plan.get(party) is some(at) and at < end {
    per_move * party_cost(sizes, costs, plan, party)
  } else {
    prices.get(party) else 0
  }
}

spec fn stakes(sizes: [Size], costs: Costs, prices: [Int], plan: [Size], end: Int) -> Int {
  range_list(0, sizes.size).sum(party => stake(sizes, costs, prices, plan, end, party))
}

// Counting what's left table by table comes to the same as counting it party by party.
proof fn stakes_are_left(sizes: [Size], costs: Costs, prices: [Int], plan: [Size], end: Size) {
  claim left_after_gains(sizes, costs, prices, plan, end) == stakes(sizes, costs, prices, plan, end)
  decreases end

  if end > 0 {
    stakes_are_left(sizes, costs, prices, plan, end - 1)
    stakes_fall_by_gain(sizes, costs, prices, plan, end - 1)
  }
}

proof fn stakes_fall_by_gain(sizes: [Size], costs: Costs, prices: [Int], plan: [Size], table: Int) {
  claim stakes(sizes, costs, prices, plan, table + 1)
    == stakes(sizes, costs, prices, plan, table)
      - table_gain(sizes, costs, prices, plan, table, sizes.size)
}

proof fn stakes_end_as_costs(puzzle: Puzzle, costs: Costs, prices: [Int], plan: [Size]) {
  require solves(puzzle, plan)
  claim stakes(puzzle.sizes, costs, prices, plan, puzzle.room.size)
    == per_move * plan_cost(puzzle.sizes, costs, plan)
}
