// Parties are of one kind if they have the same size, and the same clique or none. A table can
// usually swap a party for another of its kind, so their prices have to move together.
import ./puzzle { Puzzle }

// `counts` has how many parties of each kind are waiting.
pub data Kinds { of_party: List<Size>, counts: List<Int> }

pub fn Kinds.new(puzzle: Puzzle) -> Kinds {
  var numbers = Map<(Size, Int), Size>(), kinds = Kinds { of_party: [], counts: [] }
  for party, size in puzzle.sizes {
    clique = if size > 0 and puzzle.clique_of[party] != party { puzzle.clique_of[party] } else { 0 }
    kind = numbers.get_or_insert((size, clique), kinds.counts.size)
    kinds.of_party.push(kind)
    kinds.counts.grow_to(kind + 1, 0)
    kinds.counts[kind] += Int(size > 0)
  }

  kinds
}

// How many times the tables picked a party of each kind.
pub fn Kinds.count_in(self, picks: [List<Size>]) -> List<Int> {
  var counts = List.filled(@counts.size, 0)
  for pick in picks {
    for party in pick { counts[@of_party[party]] += 1 }
  }

  counts
}
