// Looks for parties that want more than their tables can give, even if parties could be split.
// That's a maximum matching. What it finds is only a suggestion, for shortage.stet to confirm.
import ./puzzle { Puzzle }

// Counts seats in whole blocks, as `shortage.lacks_seats` does.
pub fn of_seats(puzzle: Puzzle, block: Int) -> List<Bool>? {
  find(puzzle, puzzle.sizes.map(size => size / block), puzzle.room.map(room => room / block))
}

// Each waiting party of the clique needs a table that none of the others has.
pub fn of_tables(puzzle: Puzzle, clique: [Size]) -> List<Bool>? {
  var needs = List.filled(puzzle.sizes.size, 0)
  for party in clique { needs[party] = Int(puzzle.is_waiting(party)) }
  find(puzzle, needs, List.filled(puzzle.room.size, 1))
}

// Each party needs some units, and each table offers some. Returns which parties are in the
// bottleneck, or none if every need can be met.
fn find(puzzle: Puzzle, needs: [Int], offers: [Int]) -> List<Bool>? {
  var matching = Matching {
    spare: offers,
    holders: List.filled(offers.size, []),
    was_asked: List.filled(needs.size, false),
    was_visited: List.filled(offers.size, false),
  }

  for party, need in needs {
    for _ in 0..need {
      if matching.take_spare(puzzle, party) { continue }
      matching.was_asked.fill(false)
      matching.was_visited.fill(false)
      if not matching.displace(puzzle, party) { return matching.was_asked }
    }
  }

  none
}

type Matching {
  spare: List<Int>,
  holders: List<List<Size>>,  // By table, the party that has each unit that's taken.
  was_asked: List<Bool>,      // By party, and like the next, only for the unit that's being placed.
  was_visited: List<Bool>,    // By table.
}

fn Matching.take_spare(edit self, puzzle: Puzzle, party: Size) -> Bool {
  for table in 0..@spare.size {
    if @spare[table] > 0 and puzzle.can_sit(party, table) {
      @spare[table] -= 1
      @holders[table].push(party)
      return true
    }
  }

  false
}

// Gets the party a unit by moving its holder on. If that fails, the parties that were asked hold
// every unit that any of them could use, and want one more.
fn Matching.displace(edit self, puzzle: Puzzle, party: Size) -> Bool {
  @was_asked[party] = true
  for table in 0..@holders.size {
    if @was_visited[table] or not puzzle.can_sit(party, table) { continue }
    @was_visited[table] = true
    for unit in 0..@holders[table].size {
      holder = @holders[table][unit]
      if not @was_asked[holder] and (@take_spare(puzzle, holder) or @displace(puzzle, holder)) {
        @holders[table][unit] = party
        return true
      }
    }
  }

  false
}
