test "a party that has a choice makes way for one that hasn't" {
  var puzzle = Puzzle([2, 2], [2, 2], [[], []])
  puzzle.forbid(1, 1)
  expect of_seats(puzzle, 1) is none
}

test "only the parties that compete are in a bottleneck" {
  var puzzle = Puzzle([1, 2, 2], [3, 9], [[], [], []])
  puzzle.forbid(1, 1)
  puzzle.forbid(2, 1)
  expect of_seats(puzzle, 1) == [false, true, true]
}
