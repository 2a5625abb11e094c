// Chooses what the search tries next. A bad choice only costs time, so none is proved to be good.
// The search does rely on the claims here, that a choice is a legal one, and that a party only gets
// no table if it can't sit at any.
import random
import ./puzzle { Puzzle }

// A party's weight grows each time that it's caught in a dead end. So the search turns to the
// parties that make a wedding hard, and doesn't try every arrangement of the easy ones around them.
pub type Guide { weights: List<F64>, rng: random.Rng, round: Int }

pub fn Guide.new(puzzle: Puzzle, round: Int) -> Guide {
  Guide {
    weights: List.filled_by(
      puzzle.sizes.size,
      at => F64(puzzle.sizes[at] + puzzle.rivals[at].size),
    ),
    rng: random.new(round),
    round,
  }
}

// With a large clique, tuning may stop short unless it starts from the best price for each kind of
// party. But finding those can take most of the steps, so the rounds take turns.
pub fn Guide.should_price_kinds(self, puzzle: Puzzle) -> Bool {
  @round % 2 == 1 and puzzle.cliques.has_priced()
}

pub fn Guide.blame(edit self, party: Size) { @weights[party] += 1.0 }

// The parties share the blame, since a large group says little about which of them matter.
pub fn Guide.blame_all(edit self, is_blamed: [Bool]) {
  portion = 1.0 / F64(is_blamed.count(each => each))
  for party, edit weight in @weights {
    if is_blamed[party] { weight += portion }
  }
}

// Returns the waiting party that has the fewest tables for its weight, or none if all are seated.
pub fn Guide.next_party(self, puzzle: Puzzle) -> Size? {
  claim if result is some(party) { party < puzzle.sizes.size and puzzle.is_waiting(party) }

  var best: Size? = none, best_score = F64.infinity()
  for party, weight in @weights {
    if not puzzle.is_waiting(party) { continue }
    var tables = 0
    for table in 0..puzzle.room.size { tables += Int(puzzle.can_sit(party, table)) }
    if tables == 0 { return party }
    score = F64(tables - 1) / weight
    if score < best_score { (best, best_score) = (party, score) }
  }

  best
}

// Returns a table that the party would fill exactly, or else one of the emptiest. Returns none if
// it can't sit anywhere.
pub fn Guide.next_table(edit self, puzzle: Puzzle, party: Size) -> Size? {
  claim if result is some(table) { table < puzzle.room.size and puzzle.can_sit(party, table) }
  claim if result is none {
    every table in 0..puzzle.room.size { not puzzle.can_sit(party, table) }
  }

  var best: Size? = none, best_rank = (false, 0, 0)
  for table, room in puzzle.room {
    if not puzzle.can_sit(party, table) { continue }
    rank = (room == puzzle.sizes[party], Int(room), @rng.below(1 << 30))
    if best is none or rank > best_rank { (best, best_rank) = (table, rank) }
  }

  best
}

// Returns one of the most restless parties that have a home, and that home. Chance plays a part, so
// that each round makes different choices.
pub fn Guide.next_to_leave(edit self, homes: [Size?], unrest: [F64]) -> (Size, Size) {
  var best: (Size, Size)? = none, best_score = -1.0
  for party, home in homes {
    table = home else continue
    score = unrest[party] * (1.0 + @rng.float() / 2.0)
    if score > best_score { (best, best_score) = ((party, table), score) }
  }

  best else panic("no party has a home")
}

pub fn Guide.some_tables(edit self, puzzle: Puzzle, count: Size) -> List<Size> {
  @rng.sample(List.filled_by(puzzle.room.size, table => Size(table)), count)
}
