test "only the tables that the counted parties can use are counted" {
  var puzzle = Puzzle([2, 2, 1], [3, 9], [[], [], []])
  expect not lacks_seats(puzzle, [true, true, false], 1)
  puzzle.forbid(0, 1)
  puzzle.forbid(1, 1)
  expect lacks_seats(puzzle, [true, true, false], 1)
  expect not lacks_seats(puzzle, [true, true, true], 1)
}

test "blocks of two show that couples can't use an odd seat" {
  puzzle = Puzzle([2, 2, 2], [3, 3], [[], [], []])
  expect not lacks_seats(puzzle, [true, true, true], 1)
  expect lacks_seats(puzzle, [true, true, true], 2)
}

test "parties only need a table each if every two of them are rivals" {
  expect lacks_tables(Puzzle([1, 1, 1], [9, 9], [[1, 2], [0, 2], [0, 1]]), [true, true, true])
  expect not lacks_tables(Puzzle([1, 1, 1], [9, 9], [[1, 2], [0], [0]]), [true, true, true])
}
