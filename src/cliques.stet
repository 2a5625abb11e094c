// Looks for cliques: groups of parties that all need different tables. It's greedy, so it may miss
// some, which only slows the search.
import ./budget
import ./puzzle { Puzzle }

// The search gets through every order of a smaller one quickly enough.
const smallest_useful = 5

// With many rivals this can take longer than the search, so it stops at the deadline too.
pub fn find(puzzle: Puzzle, deadline: MonotonicTime) -> List<List<Size>> {
  var cliques = List<List<Size>>(), covered = Set<Size>()
  for party, rivals in puzzle.rivals.value {
    if covered.has(party) or rivals.size + 1 < smallest_useful { continue }
    if budget.has_passed(deadline) { break }
    clique = grow_from(puzzle, party)
    if clique.size >= smallest_useful {
      covered.extend(clique)
      cliques.push(clique)
    }
  }

  cliques
}

// Tries the rivals that have the most rivals in common with the party first.
fn grow_from(puzzle: Puzzle, party: Size) -> List<Size> {
  var candidates = Set.of(puzzle.rivals[party]), clique: List<Size> = [party]
  ranked =
    candidates.map(each => (-puzzle.rivals[each].count(rival => candidates.has(rival)), each))
  for (_, next) in ranked.sorted() {
    if candidates.has(next) {
      clique.push(next)
      candidates = Set.of(puzzle.rivals[next].filter(rival => candidates.has(rival)))
    }
  }

  clique
}
