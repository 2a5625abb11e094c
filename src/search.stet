// The exhaustive search for a plan. It calls a puzzle impossible once it has ruled out every
// choice, or sooner if counting (shortage.stet) or packing (packing.stet) shows that.
import ./bottleneck
import ./budget { Budget }
import ./guide { Guide }
import ./packing
import ./puzzle { Puzzle, is_unsolvable, only_sits_where_it_can, solves }
import ./shortage
import ./symmetry

pub type Outcome = found(plan: List<Size>) | impossible | undecided

// Seats one party and searches the rest. If that can't work, it rules the table out for that party,
// and chooses again. A plan that it finds isn't proved right, so the caller has to check it.
//
// A careful search also asks at each choice whether the rest can still be packed. That takes many
// steps, but it turns back as soon as too many seats have been wasted.
pub fn search(
  take puzzle: Puzzle,
  edit guide: Guide,
  edit budget: Budget,
  is_careful: Bool = false,
) -> Outcome {
  claim if result is :impossible { is_unsolvable(old puzzle) }

  while budget.spend_step() {
    // Nothing that has been ruled out was part of a solution.
    invariant every plan: List<Size> {
      if solves(old puzzle, plan) { solves(puzzle, plan) }
    }

    if find_shortage(puzzle) is some(is_stuck) {
      guide.blame_all(is_stuck)
      return :impossible
    }

    if is_careful and packing.lacks_room(puzzle, edit budget) { return :impossible }
    party = guide.next_party(puzzle) else return :found(List.filled(puzzle.sizes.size, 0))
    table = guide.next_table(puzzle, party) else {
      prove every plan: List<Size> {
        if solves(puzzle, plan) { false }
      } by {
        only_sits_where_it_can(puzzle, plan, party)
      }

      guide.blame(party)
      return :impossible
    }

    match search(puzzle.after_seating(party, table), edit guide, edit budget, is_careful) {
      :found(rest) => {
        var plan = rest
        plan[party] = table
        return :found(plan)
      }
      :undecided => return :undecided
      :impossible => symmetry.rule_out(edit puzzle, party, table)
    }
  }

  :undecided
}

// Returns some parties that are too many for their tables.
pub fn find_shortage(puzzle: Puzzle) -> List<Bool>? {
  claim if result is not none { is_unsolvable(puzzle) }

  for block in 1..=(puzzle.sizes.max() else 0) {
    is_stuck = bottleneck.of_seats(puzzle, block) else continue
    if not shortage.lacks_seats(puzzle, is_stuck, block) { panic("a bottleneck has enough seats") }
    return is_stuck
  }

  for clique in puzzle.cliques.all {
    is_stuck = bottleneck.of_tables(puzzle, clique) else continue
    if not shortage.lacks_tables(puzzle, is_stuck) { panic("a bottleneck has enough tables") }
    return is_stuck
  }

  none
}
