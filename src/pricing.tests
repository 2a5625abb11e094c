// Parties 0 and 1 are singles, at tables 0 and 1 of two seats each. Party 2 is a new couple.
fn tuned(limit: Int, steps: Int = 1000) -> Pricing {
  puzzle = Puzzle([1, 1, 2], [2, 2], [[], [], []])
  costs: Costs = [[0, 1], [1, 0], [0, 0]]
  var budget = Budget { steps, deadline: Clock.monotonic() + 1m }
  tune(
    puzzle,
    costs,
    homes.find(puzzle, costs),
    limit,
    homes.opening_prices(puzzle, costs),
    edit budget,
  )
}

test "tuning finds prices that show that someone has to make room" {
  expect tuned(0, steps: 0).bound == 0
  expect tuned(0).bound > 0
}

test "the bound gets near the true cost, and stays within it" {
  expect per_move / 2 < tuned(5).bound <= per_move
}
