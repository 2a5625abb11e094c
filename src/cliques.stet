// A clique is a group of parties that all need different tables, such as the hosts on a long
// `apart` line. Knowing of one only speeds a search up.
import ./budget
import ./rivals { are_cliques, are_mutual }

pub type Cliques {
  // Every clique that was found. They may overlap.
  pub readonly all: List<List<Size>>,
  // By party, the number of its priced clique, if it's in one. Auctions only know of these.
  pub readonly of_party: List<Size?>,
}

// Each clique that's priced makes more kinds of party, which slows tuning down. So that's only done
// for a few, and not for the small ones that many pairs of rivals make by chance.
const most_priced_cliques = 3
pub const smallest_priced_clique = 8

// A party is priced with the largest clique that it's in. The cliques are only suggestions, so a
// party that isn't a rival of the others is left out.
pub fn Cliques.new(
  rivals: [List<Size>],
  take all: List<List<Size>>,
  smallest_priced: Int = smallest_priced_clique,
) -> Cliques {
  proved require are_mutual(rivals, rivals.size)
  claim are_cliques(rivals, result.of_party)

  large = all.filter(clique => clique.size >= smallest_priced).sorted_by(clique => -clique.size)
  var of_party: List<Size?> = List.filled(rivals.size, none)
  for number, clique in large.first_items(most_priced_cliques) {
    for party in clique {
      if of_party[party] is not none { continue }
      own_rivals = Set.of(rivals[party])
      if every other in 0..of_party.size { of_party[other] != number or own_rivals.has(other) } {
        of_party[party] = number
      }
    }
  }

  Cliques { all, of_party }
}

pub fn Cliques.has_priced(self) -> Bool { @of_party.any(clique => clique is not none) }

// The search gets through every order of a smaller one quickly enough.
const smallest_useful = 5

// It's greedy, so it may miss some. With many rivals it can take longer than the search, so it
// stops at the deadline too.
pub fn find(rivals: [List<Size>], deadline: MonotonicTime) -> List<List<Size>> {
  var found = List<List<Size>>(), covered = Set<Size>()
  for party, own_rivals in rivals {
    if covered.has(party) or own_rivals.size + 1 < smallest_useful { continue }
    if budget.has_passed(deadline) { break }
    clique = grow_from(rivals, party)
    if clique.size >= smallest_useful {
      covered.extend(clique)
      found.push(clique)
    }
  }

  found
}

// Tries the rivals that have the most rivals in common with the party first.
fn grow_from(rivals: [List<Size>], party: Size) -> List<Size> {
  var candidates = Set.of(rivals[party]), clique: List<Size> = [party]
  ranked = candidates.map(each => (-rivals[each].count(rival => candidates.has(rival)), each))
  for (_, next) in ranked.sorted() {
    if candidates.has(next) {
      clique.push(next)
      candidates = Set.of(rivals[next].filter(rival => candidates.has(rival)))
    }
  }

  clique
}
