// Sets up a search of a wedding, and turns the plan that it finds back into a seating.
import ./budget { Budget }
import ./cliques
import ./guide { Guide }
import ./parties { Parties, follows, plan_of }
import ./puzzle { Puzzle, solves }
import ./reduction { to_puzzle }
import ./wedding { Request, Wedding, works }

pub type Setup {
  pub readonly parties: Parties,
  pub readonly puzzle: Puzzle,
  pub guide: Guide,
  pub budget: Budget,
}

// Round 0 gets `steps`, and `steps_per_party` more for each party. Each later round gets twice the
// steps of the one before, and makes different choices.
pub fn Setup.new(
  wedding: Wedding,
  requests: [Request],
  round: Int,
  deadline: MonotonicTime,
  steps: Int,
  steps_per_party: Int = 0,
) -> Setup {
  claim result.puzzle.sizes.size == result.parties.leaders.size

  // Every seating that works gives a solution, so what's shown of the puzzle holds for the wedding.
  claim every seating: List<Size> {
    if works(wedding, requests, seating) {
      follows(result.parties, seating, plan_of(result.parties, seating))
        and solves(result.puzzle, plan_of(result.parties, seating))
    }
  }

  parties = Parties(wedding, requests)
  var puzzle = to_puzzle(wedding, requests, parties)
  puzzle.note_cliques(cliques.find(puzzle.rivals.value, deadline))
  guide = Guide(puzzle, round)
  budget = Budget((steps + steps_per_party * puzzle.sizes.size) << round, deadline)
  Setup { parties, puzzle, guide, budget }
}

// No search proves that its plan is right, so every seating comes through this check.
pub fn Setup.checked_seating(
  self,
  wedding: Wedding,
  requests: [Request],
  plan: [Size],
) -> List<Size> {
  claim works(wedding, requests, result)

  seating = @parties.seating(plan)
  if not wedding.accepts(requests, seating) { panic("the seating that was found doesn't work") }
  seating
}
