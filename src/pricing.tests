// Parties 0 and 1 are singles, at tables 0 and 1 of two seats each. Party 2 is a new couple.
fn tuned(limit: Int, steps: Int = 1000) -> Pricing {
  puzzle = Puzzle([1, 1, 2], [2, 2], [[], [], []])
  costs: Costs = [[0, 1], [1, 0], [0, 0]]
  var budget = Budget(steps, Clock.monotonic() + 1m)
  tune(
    puzzle,
    costs,
    homes.find(puzzle, costs),
    limit,
    homes.opening_prices(puzzle, costs),
    edit budget,
  ).0
}

test "tuning finds prices that show that someone has to make room" {
  expect tuned(0, steps: 0).bound == 0
  expect tuned(0).bound > 0
}

test "the bound gets near the true cost, and stays within it" {
  expect per_move / 2 < tuned(5).bound <= per_move
}

test "tuning shows that each host who has to move puts someone else out" {
  // Twelve tables have four couples each, and the first six have two hosts each.
  everyone = List.filled_by(48, party => Size(party))
  hosts = everyone.filter(party => party < 24 and party % 4 < 2)
  rivals = everyone.map(party => hosts.filter(other => hosts.has(party) and other != party))
  var puzzle = Puzzle(List.filled(48, 2), List.filled(12, 8), rivals)
  puzzle.note_cliques([hosts])
  costs: Costs =
    everyone.map(party => List.filled_by(12, table => Size(2 * Int(table != party / 4))))
  var budget = Budget(100, Clock.monotonic() + 1m)
  start = homes.opening_prices(puzzle, costs)
  expect tune(puzzle, costs, homes.find(puzzle, costs), 23, start, edit budget).0.bound
    > 23 * per_move
}
