// The exhaustive search, which is the only code that can call a puzzle impossible.
import ./budget { Budget }
import ./guide { Guide }
import ./puzzle { Puzzle, is_unsolvable, only_sits_where_it_can, solves }

pub type Outcome = found(List<Size>) | impossible | undecided

// Seats one party and searches the rest. If that can't work, it rules the table out for that party,
// and chooses again. A plan that it finds isn't proved right, so the caller has to check it.
pub fn search(take puzzle: Puzzle, edit guide: Guide, edit budget: Budget) -> Outcome {
  claim if result is :impossible { is_unsolvable(old puzzle) }

  while budget.spend_step() {
    invariant every plan: List<Size> {
      if solves(old puzzle, plan) { solves(puzzle, plan) }
    }

    party = guide.next_party(puzzle) else return :found(List.filled(puzzle.sizes.size, 0))
    table = guide.next_table(puzzle, party) else {
      prove every plan: List<Size> {
        if solves(puzzle, plan) { false }
      } by {
        only_sits_where_it_can(puzzle, plan, party)
      }

      guide.blame(party)
      return :impossible
    }

    match search(puzzle.after_seating(party, table), edit guide, edit budget) {
      :found(rest) => {
        var plan = rest
        plan[party] = table
        return :found(plan)
      }
      :undecided => return :undecided
      :impossible => puzzle.forbid(party, table)
    }
  }

  :undecided
}
