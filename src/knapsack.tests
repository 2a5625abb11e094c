fn bids_from(puzzle: Puzzle, gains: [Size]) -> List<Bid> {
  List.filled_by(gains.size, party => Bid { party, size: puzzle.sizes[party], gain: gains[party] })
}

test "two small bids beat a larger one that gains more than either" {
  puzzle = Puzzle([3, 2, 2], [4], [[], [], []])
  expect best_pick(puzzle, bids_from(puzzle, [5, 3, 3]), 4) == Pick { gain: 6, parties: [2, 1] }
}

test "rivals are only kept apart if they're of one clique" {
  var puzzle = Puzzle([3, 2, 2], [4], [[], [2], [1]])
  expect best_pick(puzzle, bids_from(puzzle, [5, 3, 3]), 4).gain == 6
  puzzle.note_cliques([[1, 2]], smallest_priced: 2)
  expect best_pick(puzzle, bids_from(puzzle, [5, 3, 3]), 4) == Pick { gain: 5, parties: [0] }
}
