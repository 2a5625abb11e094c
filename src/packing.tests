// Parties 0 and 1 are hosts, and the others are families of 4.
fn is_refused(families: Size, room: List<Size>, steps: Int = 100) -> Bool {
  hosts: List<List<Size>> = [[1], [0]]
  sizes = List.filled(2, Size(1)) + List.filled(families, Size(4))
  var puzzle = Puzzle(sizes, room, hosts + List.filled(families, List<Size>()))
  puzzle.note_cliques([[0, 1]], smallest_priced: 2)
  var budget = Budget(steps, Clock.monotonic() + 1m)
  lacks_room(puzzle, edit budget)
}

test "a host takes a family's place at a table of 8, but not at a table of 9" {
  expect is_refused(4, [8, 10])
  expect not is_refused(3, [8, 10]) and not is_refused(4, [9, 9])
}

test "nothing is shown without steps" { expect not is_refused(4, [8, 10], steps: 0) }

test "nobody fits if there are no seats or no tables" {
  expect is_refused(1, [0, 0]) and is_refused(1, [])
}

test "the price of a kind shows that a new couple needs someone to make room" {
  puzzle = Puzzle([1, 1, 2], [2, 2], [[], [], []])
  costs: Costs = [[0, 1], [1, 0], [0, 0]]
  var budget = Budget(100, Clock.monotonic() + 1m)
  expect price_kinds(puzzle, costs, 0, [per_move, per_move, 0], edit budget).bound > 0
  expect price_kinds(puzzle, costs, 1, [per_move, per_move, 0], edit budget).bound <= per_move
}
