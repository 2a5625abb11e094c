test "parties are of one kind if they have the same size, and the same clique or none" {
  var puzzle = Puzzle([2, 2, 2, 1, 2, 2], [9], [[], [2, 3], [1, 3], [1, 2], [], []])
  puzzle.note_cliques([[1, 2, 3]], smallest_priced: 2)
  kinds = Kinds(puzzle.after_seating(5, 0))
  expect kinds.of_party == [0, 1, 1, 2, 0, 3] and kinds.waiting == [2, 2, 1, 0]
  expect kinds.count_in([[0, 3], [0, 4]]) == [3, 0, 1, 0]
}
