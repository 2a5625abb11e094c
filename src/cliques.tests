test "a clique is found once, without the rivals of only some of its members" {
  rivals: List<List<Size>> = [
    [1, 2],
    [0, 2, 3, 4, 5],
    [0, 1, 3, 4, 5],
    [1, 2, 4, 5],
    [1, 2, 3, 5],
    [1, 2, 3, 4],
  ]
  puzzle = Puzzle(List.filled(6, 1), [6], rivals)
  expect find(puzzle, Clock.monotonic() + 1m).map(each => each.sorted()) == [[1, 2, 3, 4, 5]]
  expect find(puzzle, Clock.monotonic()) == []
}
