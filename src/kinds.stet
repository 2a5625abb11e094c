// Sorts a puzzle's parties into kinds, which are much alike to a table. Even a large wedding
// usually has only a few.
import ./puzzle { Puzzle }

// All of the parties that have a table are of one kind, whose size is 0.
pub data Kind { size: Size, clique: Size? }

// `of_party` has positions in `all`, and `waiting` has a count for each of those.
pub data Kinds { all: List<Kind>, of_party: List<Size>, waiting: List<Int> }

pub fn Kinds.new(puzzle: Puzzle) -> Kinds {
  var positions = Map<Kind, Size>(), of_party = List<Size>(), waiting = List<Int>()
  for party, size in puzzle.sizes {
    kind = Kind { size, clique: if size > 0 { puzzle.cliques.of_party[party] } else { none } }
    at = positions.get_or_insert(kind, waiting.size)
    of_party.push(at)
    waiting.grow_to(at + 1, 0)
    waiting[at] += Int(size > 0)
  }

  Kinds { all: positions.keys(), of_party, waiting }
}

// How many times the tables picked a party of each kind.
pub fn Kinds.count_in(self, picks: [List<Size>]) -> List<Int> {
  var counts = List.filled(@all.size, 0)
  for pick in picks {
    for party in pick { counts[@of_party[party]] += 1 }
  }

  counts
}
