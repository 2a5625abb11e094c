fn bound_for(sizes: List<Size>, room: List<Size>, costs: Costs, prices: [Int]) -> Auction {
  puzzle = Puzzle(sizes, room, List.filled(sizes.size, []))
  hold(puzzle, costs, prices.map(price => price * per_move))
}

test "a table that's one seat short has to lose a whole party" {
  expect bound_for([2, 3, 3], [7, 7], [[0, 2], [0, 3], [0, 3]], [2, 3, 3])
    == Auction { bound: 2 * per_move, picks: [[2, 1], []], clashes: 0 }
}

test "prices show that a new couple needs someone to make room" {
  costs: Costs = [[0, 1], [1, 0], [0, 0]]
  expect bound_for([1, 1, 2], [2, 2], costs, [1, 1, 0]).bound == 0
  expect bound_for([1, 1, 2], [2, 2], costs, [1, 1, 1]).bound == per_move
}

test "a party that has a table plays no part" {
  puzzle = Puzzle([1, 1], [1, 1], [[], []]).after_seating(0, 0)
  expect hold(puzzle, [[0, 1], [0, 1]], [9 * per_move, per_move]).bound == per_move
}

test "a table that has rivals has to lose the cheaper side" {
  puzzle = Puzzle([3, 1, 1], [9, 9], [[1, 2], [0], [0]])
  expect hold(puzzle, [[0, 3], [0, 1], [0, 1]], [3 * per_move, per_move, per_move])
    == Auction { bound: 2 * per_move, picks: [[0], []], clashes: 1 }
}

test "a table takes one of a clique without looking into any clash" {
  var puzzle = Puzzle([1, 1, 1, 1], [2, 2, 2], [[2, 3], [], [0, 3], [0, 2]])
  (costs, prices) = (List.filled(4, List.filled(3, Size(0))), [2, 1, 4, 3])
  unaware = hold(puzzle, costs, prices)
  puzzle.note_cliques([[0, 2, 3]], smallest_priced: 2)
  aware = hold(puzzle, costs, prices)
  expect aware.bound == unaware.bound and aware.clashes == 0 and unaware.clashes > 0
  expect aware.picks.all(pick => pick.sorted() == [1, 2])
}
