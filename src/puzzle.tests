// Parties of 2, 1 and 3 at tables of 4 and 2. The first two are rivals.
fn small_puzzle() -> Puzzle { Puzzle([2, 1, 3], [4, 2], [[1], [0], []]) }

test "a party can sit where there's room, unless that's forbidden" {
  var puzzle = small_puzzle()
  expect puzzle.can_sit(2, 0) and not puzzle.can_sit(2, 1)
  puzzle.forbid(0, 1)
  expect puzzle.can_sit(0, 0) and not puzzle.can_sit(0, 1) and puzzle.can_sit(1, 1)
}

test "seating a party uses its seats, and keeps its rivals away" {
  rest = small_puzzle().after_seating(0, 0)
  expect rest.room == [2, 2] and not rest.is_waiting(0)
  expect not rest.can_sit(1, 0) and rest.can_sit(1, 1)
  expect not rest.can_sit(2, 0)
}

test "a party is priced with its largest clique, and only with its rivals" {
  var puzzle = Puzzle([1, 1, 1, 1, 1], [5], [[1], [0, 2, 3], [1, 3], [1, 2], []])
  puzzle.note_cliques([[1, 2, 3, 4], [0, 1]], smallest_priced: 2)
  expect puzzle.cliques.of_party == [1, 0, 0, 0, none]
}
