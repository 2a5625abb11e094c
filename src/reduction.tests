import ./wedding_file

fn puzzle_for(requests: Str) -> Puzzle {
  file = wedding_file.parse("""
    table 1: 3, shade
    table 2: 1000
    household Lee: Ann, Bob
    guests: Cy, Di
    {requests}
    """)
  to_puzzle(file.wedding, file.requests, Parties(file.wedding, file.requests))
}

test "a puzzle has the parties' sizes and the seats that could be used" {
  expect puzzle_for("").sizes == [2, 1, 1] and puzzle_for("").room == [3, 4]
}

test "one guest's need binds the whole party" {
  puzzle = puzzle_for("needs shade: Bob")
  expect puzzle.can_sit(0, 0) and not puzzle.can_sit(0, 1) and puzzle.can_sit(1, 1)
}

test "guests who are kept apart make their parties rivals" {
  expect puzzle_for("apart: Bob, Di").rivals.value == [[2], [], [0]]
}

test "a party that would have to be split can't sit anywhere" {
  puzzle = puzzle_for("apart: Ann, Cy, Bob")
  expect not puzzle.can_sit(0, 0) and not puzzle.can_sit(0, 1)
}
