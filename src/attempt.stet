// One attempt, of limited effort, to seat a wedding under some requests.
import ./budget { Budget }
import ./guide { Guide }
import ./parties { Parties }
import ./reduction { to_puzzle }
import ./search { search }
import ./wedding { Request, Wedding, is_workable, works }

pub type Verdict = seated(seating: List<Size>) | impossible | undecided

// Enough for the search to seat every party twice over, so most weddings need only one round.
const steps_per_party = 2

// Earlier rounds have too few steps for a careful search to seat everyone.
const first_careful_round = 2

// Each round, counting from 0, has twice the steps of the one before, and makes different choices.
pub fn attempt(
  wedding: Wedding,
  requests: [Request],
  round: Int,
  deadline: MonotonicTime,
) -> Verdict {
  claim if result is :seated(seating) { works(wedding, requests, seating) }
  claim if result is :impossible { not is_workable(wedding, requests) }

  verdict = search_wedding(wedding, requests, round, deadline)
  if verdict is not :undecided { return verdict }

  // The other kinds of request make parties and tables differ, so that the search has to try each.
  // If the trouble is only in the parties' sizes, that's far quicker to prove without them.
  ties = requests.filter(request => request.wish is :together)
  if ties.size < requests.size and search_wedding(wedding, ties, round, deadline) is :impossible {
    return :impossible
  }

  if round < first_careful_round { return :undecided }
  search_wedding(wedding, requests, round, deadline, is_careful: true)
}

fn search_wedding(
  wedding: Wedding,
  requests: [Request],
  round: Int,
  deadline: MonotonicTime,
  is_careful: Bool = false,
) -> Verdict {
  claim if result is :seated(seating) { works(wedding, requests, seating) }
  claim if result is :impossible { not is_workable(wedding, requests) }

  parties = Parties(wedding, requests)
  var puzzle = to_puzzle(wedding, requests, parties)
  steps = (steps_per_party * puzzle.sizes.size + 1) << round
  var guide = Guide(puzzle, round, deadline), budget = Budget(steps, deadline)
  puzzle.note_cliques(guide.large_cliques())
  match search(puzzle, edit guide, edit budget, is_careful) {
    :found(plan) => {
      seating = parties.seating(plan)
      if not wedding.accepts(requests, seating) { panic("the seating that was found doesn't work") }
      :seated(seating)
    }
    :impossible => :impossible
    :undecided => :undecided
  }
}
