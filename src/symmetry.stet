// Once a party has failed at a table, there's no need to try a party just like it, or a table just
// like that one. Weddings have many of both.
import ./puzzle { Puzzle, load, only_sits_where_it_can, party_load, solves }

pub spec fn never_sits(puzzle: Puzzle, party: Int, table: Int) -> Bool {
  every plan: List<Size> {
    if solves(puzzle, plan) { plan.get(party) is some(at) and at != table }
  }
}

// Forbids the table to the party, and every table like it to every party like this one.
pub fn rule_out(edit puzzle: Puzzle, party: Size, table: Size) {
  require party < puzzle.sizes.size, table < puzzle.room.size, puzzle.is_waiting(party)
  proved require never_sits(puzzle, party, table)
  claim every plan: List<Size> {
    if solves(old puzzle, plan) { solves(puzzle, plan) }
  }

  tables = tables_like(puzzle, party, table)
  for twin in parties_like(puzzle, party, proof_only(tables)) {
    for at in tables { puzzle.forbid(twin, at) }
  }
}

fn tables_like(puzzle: Puzzle, party: Size, table: Size) -> List<Size> {
  require party < puzzle.sizes.size, table < puzzle.room.size, puzzle.is_waiting(party)
  proved require never_sits(puzzle, party, table)
  claim every other in result { never_sits(puzzle, party, other) }

  var tables = List<Size>()
  for other in 0..puzzle.room.size {
    if are_tables_alike(puzzle, table, other) {
      prove every plan: List<Size> {
        if solves(puzzle, plan) { plan[party] != other }
      } by {
        tables_can_swap(puzzle, plan, table, other)
      }

      tables.push(other)
    }
  }

  tables
}

fn parties_like(puzzle: Puzzle, party: Size, tables: ProofOnly<List<Size>>) -> List<Size> {
  require party < puzzle.sizes.size, puzzle.is_waiting(party)
  proved require every table in tables { never_sits(puzzle, party, table) }
  claim every twin in result {
    every table in tables { never_sits(puzzle, twin, table) }
  }

  var twins: List<Size> = [party]
  for other in 0..puzzle.sizes.size {
    if other != party and are_parties_alike(puzzle, party, other) {
      prove every plan: List<Size> {
        if solves(puzzle, plan) { not tables.has(plan[other]) }
      } by {
        parties_can_swap(puzzle, plan, party, other)
      }

      twins.push(other)
    }
  }

  twins
}

// It doesn't matter who sits at them already, only who still can.
fn are_tables_alike(puzzle: Puzzle, first: Size, second: Size) -> Bool {
  require first < puzzle.room.size, second < puzzle.room.size

  puzzle.room[first] == puzzle.room[second] and every party in 0..puzzle.sizes.size {
    not puzzle.is_waiting(party) or puzzle.can_sit(party, first) == puzzle.can_sit(party, second)
  }
}

fn are_parties_alike(puzzle: Puzzle, first: Size, second: Size) -> Bool {
  require first < puzzle.sizes.size, second < puzzle.sizes.size

  puzzle.sizes[first] == puzzle.sizes[second]
    and puzzle.rivals[first].all(rival => not puzzle.is_waiting(rival))
    and puzzle.rivals[second].all(rival => not puzzle.is_waiting(rival))
    and every table in 0..puzzle.room.size {
      puzzle.can_sit(first, table) == puzzle.can_sit(second, table)
    }
}

spec fn exchanged(table: Size, first: Size, second: Size) -> Size {
  if table == first { second } else if table == second { first } else { table }
}

proof fn tables_can_swap(puzzle: Puzzle, plan: [Size], first: Size, second: Size) {
  require first < puzzle.room.size, second < puzzle.room.size
  require solves(puzzle, plan), are_tables_alike(puzzle, first, second)

  spec swapped = plan.map(table => exchanged(table, first, second))
  claim solves(puzzle, swapped)

  prove every party in 0..plan.size {
    if puzzle.sizes[party] > 0 { puzzle.can_sit(party, swapped[party]) }
  } by {
    only_sits_where_it_can(puzzle, plan, party)
  }

  prove every table in 0..puzzle.room.size {
    load(puzzle.sizes, swapped, table) == load(puzzle.sizes, plan, exchanged(table, first, second))
  }
}

proof fn parties_can_swap(puzzle: Puzzle, plan: [Size], first: Size, second: Size) {
  require first < puzzle.sizes.size, second < puzzle.sizes.size, first != second
  require solves(puzzle, plan), puzzle.is_waiting(first), are_parties_alike(puzzle, first, second)

  spec halfway = plan.with_item_at(first, plan[second])
  spec swapped = halfway.with_item_at(second, plan[first])
  claim solves(puzzle, swapped)

  only_sits_where_it_can(puzzle, plan, first)   // So the second can have the first's table,
  only_sits_where_it_can(puzzle, plan, second)  // and the first can have the second's.
  prove every table in 0..puzzle.room.size {
    load(puzzle.sizes, swapped, table) == load(puzzle.sizes, plan, table)
  } by {
    load_after_move(puzzle.sizes, plan, first, plan[second], table)

    // The second move undoes what the first did to the load.
    load_after_move(puzzle.sizes, halfway, second, plan[first], table)
  }
}

proof fn load_after_move(sizes: [Size], plan: [Size], party: Size, to: Size, table: Int) {
  require party < sizes.size, plan.size == sizes.size

  spec moved = plan.with_item_at(party, to)
  claim load(sizes, moved, table) - party_load(sizes, moved, table, party)
    == load(sizes, plan, table) - party_load(sizes, plan, table, party)

  sum_differs_at(
    range_list(0, sizes.size),
    party,
    each => party_load(sizes, moved, table, each),
    each => party_load(sizes, plan, table, each),
  )
}
