fn plan_for(puzzle: Puzzle, homes: Homes, steps: Int = 1000) -> List<Size>? {
  var guide = Guide(puzzle, 0), budget = Budget(steps, Clock.monotonic() + 1m)
  find_plan(puzzle, homes, edit guide, edit budget)
}

test "a party only leaves home to make room that's needed" {
  puzzle = Puzzle([1, 1, 3, 2], [2, 2, 3], [[], [], [], []])
  expect plan_for(puzzle, [0, 1, 2, none]) == [0, 0, 2, 1]
  expect plan_for(puzzle, [0, 1, 2, none], steps: 1) is none
}

test "a table is cleared for a rival whose only gap is the one that they left" {
  puzzle = Puzzle(
    List.filled(16, 1),
    List.filled(8, 2),
    List.filled_by(16, party => {
      if party < 2 { [Size(1 - party)] } else { List<Size>() }
    }),
  )
  plan = plan_for(puzzle, List.filled_by(16, party => party / 2)) else panic("there's no plan")
  expect plan[0] != plan[1]
  expect List.filled_by(16, party => plan[party] != party / 2).count(has_moved => has_moved) <= 3
}

test "there's no plan if the parties don't fit" {
  expect plan_for(Puzzle([2, 2, 2], [3, 3], [[], [], []]), [0, 1, none]) is none
}

test "gaps are only filled if the others fit around everyone who can stay" {
  deadline = Clock.monotonic() + 1m
  puzzle = Puzzle([1, 1, 2], [2, 2], [[], [], []])
  var guide = Guide(puzzle, 0)
  expect fill_gaps(puzzle, [1, 1, 1], edit guide, deadline) == [1, 1, 0]
  expect fill_gaps(puzzle, [0, 1, none], edit guide, deadline) is none
}
