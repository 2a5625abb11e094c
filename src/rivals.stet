// Two parties are rivals if they can't share a table. `rivals` has a list of them for each party.

pub spec fn are_mutual(rivals: [List<Size>], party_count: Int) -> Bool {
  rivals.size == party_count and every party in 0..party_count {
    every rival in rivals[party] {
      rival < party_count and rival != party and rivals[rival].has(party)
    }
  }
}

// Parties only have the same number if they're rivals.
pub spec fn are_cliques(rivals: [List<Size>], of_party: [Size?]) -> Bool {
  of_party.size == rivals.size and every party in 0..rivals.size {
    every other in 0..rivals.size {
      if other != party and of_party[party] is not none and of_party[other] == of_party[party] {
        rivals[party].has(other)
      }
    }
  }
}
