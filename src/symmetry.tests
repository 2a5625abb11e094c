test "tables are alike if they have the same room for the same parties" {
  var puzzle = Puzzle([2, 1], [3, 3, 4, 3], [[], []])
  puzzle.forbid(1, 3)
  expect [0, 1, 2, 3].map(other => are_tables_alike(puzzle, 0, other)) == [true, true, false, false]
}

test "parties are alike if they have the same size and tables, and no rival is waiting" {
  var puzzle = Puzzle([2, 2, 1, 2, 2], [4, 4], [[], [], [4], [], [2]])
  puzzle.forbid(3, 0)
  expect [1, 2, 3, 4].map(other => are_parties_alike(puzzle, 0, other))
    == [true, false, false, false]
}
