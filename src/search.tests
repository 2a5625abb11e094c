import ./cliques

fn outcome(take puzzle: Puzzle, steps: Int = 1000, time: Duration = 1m) -> Outcome {
  deadline = Clock.monotonic() + time
  puzzle.note_cliques(cliques.find(puzzle.rivals.value, deadline))
  var guide = Guide(puzzle, 0), budget = Budget(steps, deadline)
  search(puzzle, edit guide, edit budget)
}

fn without_rivals(sizes: List<Size>, room: List<Size>) -> Puzzle {
  Puzzle(sizes, room, List.filled(sizes.size, []))
}

test "the only plan is found" {
  expect outcome(without_rivals([3, 2, 2], [3, 4])) == :found([0, 1, 1])
  expect outcome(Puzzle([2, 1, 1], [3, 1], [[1], [0], []])) == :found([0, 1, 0])
}

test "three couples don't fit two tables of three" {
  expect outcome(without_rivals([2, 2, 2], [3, 3])) == :impossible
}

test "a ring of five rivals needs three tables" {
  ring: List<List<Size>> = [[4, 1], [0, 2], [1, 3], [2, 4], [3, 0]]
  expect outcome(Puzzle([1, 1, 1, 1, 1], [5, 5], ring)) == :impossible
  expect outcome(Puzzle([1, 1, 1, 1, 1], [5, 5, 5], ring)) is :found(_)
}

test "a search that runs out of steps or time decides nothing" {
  puzzle = without_rivals([3, 2, 2], [3, 4])
  expect outcome(puzzle, steps: 2) == :undecided
  expect outcome(puzzle, time: 0s) == :undecided
}

test "counting shows in one step that 41 couples don't fit ten tables of nine" {
  expect outcome(without_rivals(List.filled(41, 2), List.filled(10, 9)), steps: 1) == :impossible
}

test "parties and tables that are alike aren't tried in every order" {
  // A table of ten holds two fours, or a four and two threes, or three threes.
  sizes = List.filled(12, Size(4)) + List.filled(10, Size(3))
  expect outcome(without_rivals(sizes, List.filled(8, 10))) == :impossible
}

test "counting shows in one step that 13 rivals don't fit 12 different tables" {
  everyone = List.filled_by(13, party => Size(party))
  rivals = everyone.map(party => everyone.filter(other => other != party))
  expect outcome(Puzzle(List.filled(13, 1), everyone[1..], rivals), steps: 1) == :impossible
}
