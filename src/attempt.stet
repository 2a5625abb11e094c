// One attempt, of limited effort, to seat a wedding under some requests.
import ./search { search }
import ./setup { Setup }
import ./wedding { Request, Wedding, is_workable, works }

pub type Verdict = seated(seating: List<Size>) | impossible | undecided

// Enough for the search to seat every party twice over, so most weddings need only one round.
const steps_per_party = 2

// Earlier rounds have too few steps for a careful search to seat everyone.
const first_careful_round = 2

// Each round, counting from 0, has twice the steps of the one before, and makes different choices.
pub fn attempt(
  wedding: Wedding,
  requests: [Request],
  round: Int,
  deadline: MonotonicTime,
) -> Verdict {
  claim if result is :seated(seating) { works(wedding, requests, seating) }
  claim if result is :impossible { not is_workable(wedding, requests) }

  verdict = search_wedding(wedding, requests, round, deadline)
  if verdict is not :undecided { return verdict }

  // The other kinds of request make parties and tables differ, so that the search has to try each.
  // If the trouble is only in the parties' sizes, that's far quicker to prove without them.
  ties = requests.filter(request => request.wish is :together)
  if ties.size < requests.size and search_wedding(wedding, ties, round, deadline) is :impossible {
    return :impossible
  }

  if round < first_careful_round { return :undecided }
  search_wedding(wedding, requests, round, deadline, is_careful: true)
}

fn search_wedding(
  wedding: Wedding,
  requests: [Request],
  round: Int,
  deadline: MonotonicTime,
  is_careful: Bool = false,
) -> Verdict {
  claim if result is :seated(seating) { works(wedding, requests, seating) }
  claim if result is :impossible { not is_workable(wedding, requests) }

  var setup = Setup(wedding, requests, round, deadline, steps: 1, steps_per_party: steps_per_party)
  match search(setup.puzzle, edit setup.guide, edit setup.budget, is_careful) {
    :found(plan) => :seated(setup.checked_seating(wedding, requests, plan))
    :impossible => :impossible
    :undecided => :undecided
  }
}
