// What's left to decide at one point of a search. A party is some guests who have to share a table,
// and a plan is a list that has each party's table.
//
// A search copies the puzzle at each choice, so the large parts are shared.
import ./cliques { Cliques, smallest_priced_clique }
import ./rivals { are_cliques, are_mutual }

pub type Puzzle {
  // How many guests each party has to seat, which is 0 once it has a table.
  pub readonly sizes: List<Size>,
  // Each table's free seats.
  pub readonly room: List<Size>,
  // By party, and then by table.
  pub readonly allowed: List<Frozen<List<Bool>>>,
  // For each party, those that it can't share a table with.
  pub readonly rivals: Frozen<List<List<Size>>>,
  // The groups of rivals that have been noted. These only speed a search up.
  pub readonly cliques: Frozen<Cliques>,
}
  claim @allowed.size == @sizes.size and every row in @allowed { row.size == @room.size }
  claim are_mutual(@rivals.value, @sizes.size)
  claim are_cliques(@rivals.value, @cliques.of_party)

// How many guests one party brings to a table.
pub spec fn party_load(sizes: [Size], plan: [Size], table: Int, party: Int) -> Int {
  if plan.get(party) is some(at) and at == table { sizes.get(party) else 0 } else { 0 }
}

pub spec fn load(sizes: [Size], plan: [Size], table: Int) -> Int {
  range_list(0, sizes.size).sum(party => party_load(sizes, plan, table, party))
}

// This says nothing of the parties that already have a table.
pub spec fn solves(puzzle: Puzzle, plan: [Size]) -> Bool {
  plan.size == puzzle.sizes.size
    and (every party in 0..plan.size {
      if puzzle.sizes[party] > 0 {
        plan[party] < puzzle.room.size
          and puzzle.allowed[party][plan[party]]
          and every rival in puzzle.rivals[party] {
            if puzzle.sizes[rival] > 0 { plan[rival] != plan[party] }
          }
      }
    })
    and (every table in 0..puzzle.room.size {
      load(puzzle.sizes, plan, table) <= puzzle.room[table]
    })
}

pub spec fn is_unsolvable(puzzle: Puzzle) -> Bool {
  every plan: List<Size> { not solves(puzzle, plan) }
}

// Makes a puzzle in which any party may take any table that has room for it.
pub fn Puzzle.new(
  take sizes: List<Size>,
  take room: List<Size>,
  take rivals: List<List<Size>>,
) -> Puzzle {
  proved require are_mutual(rivals, sizes.size)
  claim result.sizes == old sizes and result.room == old room and result.rivals.value == old rivals
  claim every row in result.allowed {
    every is_allowed in row { is_allowed }
  }

  allowed = List.filled(sizes.size, Frozen.of(List.filled(room.size, true)))
  cliques = Frozen.of(Cliques(rivals, []))
  Puzzle { sizes, room, allowed, rivals: Frozen.of(rivals), cliques }
}

pub fn Puzzle.note_cliques(
  edit self,
  take found: List<List<Size>>,
  smallest_priced: Int = smallest_priced_clique,
) {
  claim identical(self, Puzzle { ..old self, cliques: @cliques })
  claim every plan: List<Size> { solves(self, plan) == solves(old self, plan) }

  @cliques = Frozen.of(Cliques(@rivals.value, found, smallest_priced))
}

pub fn Puzzle.is_waiting(self, party: Size) -> Bool { @sizes[party] > 0 }

pub fn Puzzle.can_sit(self, party: Size, table: Size) -> Bool {
  @allowed[party][table] and @sizes[party] <= @room[table]
}

// Every solution gives each waiting party a table where it can sit.
pub proof fn only_sits_where_it_can(puzzle: Puzzle, plan: [Size], party: Size) {
  require solves(puzzle, plan), party < plan.size, puzzle.sizes[party] > 0
  claim plan[party] < puzzle.room.size and puzzle.can_sit(party, plan[party])

  load_without(puzzle.sizes, plan, plan[party], party)
}

pub fn Puzzle.forbid(edit self, party: Size, table: Size) {
  claim identical(self, Puzzle { ..old self, allowed: @allowed })
  claim every other in 0..@sizes.size {
    every at in 0..@room.size {
      @allowed[other][at] == ((old @allowed)[other][at] and (other != party or at != table))
    }
  }

  claim every plan: List<Size> {
    if solves(old self, plan) and (@sizes[party] == 0 or plan[party] != table) {
      solves(self, plan)
    }
  }

  if @allowed[party][table] { @allowed[party].edit_value(row => row[table] = false) }
}

// Returns what's left to decide once this party has this table.
pub fn Puzzle.after_seating(self, party: Size, table: Size) -> Puzzle {
  require @is_waiting(party), @can_sit(party, table)
  claim result.sizes == @sizes.with_item_at(party, 0)
  claim every plan: List<Size> {
    if solves(self, plan) and plan[party] == table { solves(result, plan) }
  }

  var rest = copy self
  rest.room[table] -= @sizes[party]
  rest.sizes[party] = 0
  prove every plan: List<Size> {
    if solves(self, plan) and plan[party] == table { solves(rest, plan) }
  } by {
    prove every at in 0..@room.size { load(rest.sizes, plan, at) <= rest.room[at] } by {
      load_without(@sizes, plan, at, party)
    }
  }

  for rival in @rivals[party] {
    if rest.is_waiting(rival) { rest.forbid(rival, table) }
  }

  rest
}

pub proof fn load_without(sizes: [Size], plan: [Size], table: Int, party: Size) {
  require party < sizes.size
  claim load(sizes.with_item_at(party, 0), plan, table)
    == load(sizes, plan, table) - party_load(sizes, plan, table, party)
  claim load(sizes, plan, table) >= party_load(sizes, plan, table, party)

  sum_differs_at(
    range_list(0, sizes.size),
    party,
    each => party_load(sizes, plan, table, each),
    each => party_load(sizes.with_item_at(party, 0), plan, table, each),
  )
}
