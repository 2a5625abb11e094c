// Shows by counting that a puzzle has no solution. Anything may suggest which parties to count.
import ./puzzle { Puzzle, is_unsolvable, only_sits_where_it_can, party_load, solves }

// Says whether the counted parties need more seats than their tables have, in whole blocks of
// seats. Blocks of 1 are plain seats, and blocks of 2 show that a table of 9 holds only 4 couples.
pub fn lacks_seats(puzzle: Puzzle, is_counted: [Bool], block: Int) -> Bool {
  require is_counted.size == puzzle.sizes.size, block >= 1
  claim if result { is_unsolvable(puzzle) }

  is_used = tables_open_to(puzzle, is_counted)
  prove every plan: List<Size> {
    if solves(puzzle, plan) {
      blocks(puzzle.sizes, is_counted, block, is_counted.size)
        <= blocks(puzzle.room, is_used, block, is_used.size)
    }
  } by {
    blocks_fit(puzzle, plan, is_counted, is_used, block)
  }

  count_blocks(puzzle.sizes, is_counted, block) > count_blocks(puzzle.room, is_used, block)
}

// Says whether the counted parties are all each other's rivals, and outnumber their tables.
pub fn lacks_tables(puzzle: Puzzle, is_counted: [Bool]) -> Bool {
  require is_counted.size == puzzle.sizes.size
  claim if result { is_unsolvable(puzzle) }

  parties = positions(is_counted)
  is_used = tables_open_to(puzzle, is_counted)
  tables = positions(is_used)
  if not is_clique(puzzle, parties) { return false }
  prove every plan: List<Size> {
    if solves(puzzle, plan) { parties.size <= tables.size }
  } by {
    pigeonhole(parties, party => plan.get(party) else 0, tables)
  }

  parties.size > tables.size
}

fn positions(marks: [Bool]) -> List<Size> {
  claim every at in result { at < marks.size and marks[at] }
  claim every at in 0..marks.size {
    if marks[at] { result.has(at) }
  }

  var found = List<Size>()
  for at, is_marked in marks {
    if is_marked { found.push(at) }
  }

  found
}

fn is_clique(puzzle: Puzzle, parties: [Size]) -> Bool {
  claim if result {
    every j in 0..parties.size {
      puzzle.sizes[parties[j]] > 0 and every i in 0..j { puzzle.rivals[parties[j]].has(parties[i]) }
    }
  }

  for j, party in parties {
    if not puzzle.is_waiting(party) { return false }
    for i in 0..j {
      if not puzzle.rivals[party].has(parties[i]) { return false }
    }
  }

  true
}

spec fn stays_within(sizes: [Size], plan: [Size], is_counted: [Bool], is_used: [Bool]) -> Bool {
  plan.size == sizes.size and is_counted.size == sizes.size and every party in 0..sizes.size {
    if is_counted[party] and sizes[party] > 0 { is_used.get(plan[party]) == true }
  }
}

fn tables_open_to(puzzle: Puzzle, is_counted: [Bool]) -> List<Bool> {
  require is_counted.size == puzzle.sizes.size
  claim result.size == puzzle.room.size
  claim every plan: List<Size> {
    if solves(puzzle, plan) { stays_within(puzzle.sizes, plan, is_counted, result) }
  }

  var is_open = List.filled(puzzle.room.size, false)
  for party in 0..is_counted.size {
    invariant every earlier in 0..party {
      every table in 0..is_open.size {
        if is_counted[earlier] and puzzle.is_waiting(earlier) and puzzle.can_sit(earlier, table) {
          is_open[table]
        }
      }
    }

    if is_counted[party] and puzzle.is_waiting(party) { mark_tables(puzzle, party, edit is_open) }
  }

  prove every plan: List<Size> {
    if solves(puzzle, plan) { stays_within(puzzle.sizes, plan, is_counted, is_open) }
  } by {
    prove every party in 0..plan.size {
      if is_counted[party] and puzzle.sizes[party] > 0 { is_open.get(plan[party]) == true }
    } by {
      only_sits_where_it_can(puzzle, plan, party)
    }
  }

  is_open
}

fn mark_tables(puzzle: Puzzle, party: Size, edit is_open: [Bool]) {
  claim every table in 0..is_open.size {
    is_open[table] == ((old is_open)[table] or puzzle.can_sit(party, table))
  }

  for table in 0..is_open.size {
    if puzzle.can_sit(party, table) { is_open[table] = true }
  }
}

// The whole blocks in one amount, if it's counted.
spec fn blocks_in(amount: Int, is_counted: Bool?, block: Int) -> Int {
  if is_counted == true and block >= 1 { amount / block } else { 0 }
}

// The whole blocks in the counted amounts before `end`.
spec fn blocks(amounts: [Size], is_counted: [Bool], block: Int, end: Int) -> Int {
  range_list(0, end).sum(at => blocks_in(amounts.get(at) else 0, is_counted.get(at), block))
}

fn count_blocks(amounts: [Size], is_counted: [Bool], block: Int) -> Int {
  require is_counted.size == amounts.size, block >= 1
  claim result == blocks(amounts, is_counted, block, amounts.size)

  var total = 0
  for at, amount in amounts {
    invariant total == blocks(amounts, is_counted, block, at)

    if is_counted[at] { total += amount / block }
  }

  total
}

// What the parties before `end` bring to a table.
spec fn early_load(sizes: [Size], plan: [Size], table: Int, end: Int) -> Int {
  claim result >= 0

  range_list(0, end).sum(party => party_load(sizes, plan, table, party))
}

proof fn blocks_fit(puzzle: Puzzle, plan: [Size], is_counted: [Bool], is_used: [Bool], block: Int) {
  require solves(puzzle, plan), stays_within(puzzle.sizes, plan, is_counted, is_used)
  require is_used.size == puzzle.room.size, block >= 1
  claim blocks(puzzle.sizes, is_counted, block, plan.size)
    <= blocks(puzzle.room, is_used, block, is_used.size)

  blocks_arrive(puzzle.sizes, plan, is_counted, is_used, block, plan.size)
}

// As each party sits down, its table gains at least as many whole blocks as the party has.
proof fn blocks_arrive(
  sizes: [Size],
  plan: [Size],
  is_counted: [Bool],
  is_used: [Bool],
  block: Int,
  end: Int,
) {
  require stays_within(sizes, plan, is_counted, is_used), block >= 1, 0 <= end <= sizes.size
  claim blocks(sizes, is_counted, block, end) <= range_list(0, is_used.size)
    .sum(table => blocks_in(early_load(sizes, plan, table, end), is_used.get(table), block))
  decreases end

  if end == 0 { return }
  party = end - 1
  blocks_arrive(sizes, plan, is_counted, is_used, block, party)
  prove every table in 0..is_used.size {
    early_load(sizes, plan, table, end)
      == early_load(sizes, plan, table, party) + party_load(sizes, plan, table, party)
  }

  if plan[party] < is_used.size {
    joining_keeps_blocks(early_load(sizes, plan, plan[party], party), sizes[party], block)
    sum_differs_at(
      range_list(0, is_used.size),
      plan[party],
      table => blocks_in(early_load(sizes, plan, table, party), is_used.get(table), block),
      table => blocks_in(early_load(sizes, plan, table, end), is_used.get(table), block),
    )
  } else {
    sum_same(
      range_list(0, is_used.size),
      table => blocks_in(early_load(sizes, plan, table, party), is_used.get(table), block),
      table => blocks_in(early_load(sizes, plan, table, end), is_used.get(table), block),
    )
  }
}

proof fn joining_keeps_blocks(a: Int, b: Int, block: Int) {
  require a >= 0, b >= 0, block >= 1
  claim a / block + b / block <= (a + b) / block
}
