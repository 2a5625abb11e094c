// Improves a seating until it moves as few guests as possible from an old chart.
import ./budget
import ./changes { Change, are_the_changes, guests_moved, moves, moves_at_least }
import ./chart_file { OldChart }
import ./cost_search { search_within }
import ./costs { costs_no_more_than_whole, plan_cost, to_costs }
import ./homecoming
import ./homes { opening_prices }
import ./parties { plan_of }
import ./setup { Setup }
import ./wedding { Request, Wedding, works }

// `is_fewest` is false if time ran out first, so that some other seating may move fewer guests.
pub data Reseating { seating: List<Size>, changes: List<Change>, is_fewest: Bool }

pub spec fn is_reseating(
  wedding: Wedding,
  requests: [Request],
  chart: OldChart,
  found: Reseating,
) -> Bool {
  works(wedding, requests, found.seating)
    and are_the_changes(wedding, chart, found.seating, found.changes)
    and if found.is_fewest {
      moves_at_least(wedding, requests, chart, moves(wedding, chart, found.seating))
    }
}

// Each round looks for the lowest limit on moves that it has the steps to meet. It works up from
// the floor, since a tight limit rules out the most, and then halves what's left.
pub fn improve(
  wedding: Wedding,
  requests: [Request],
  chart: OldChart,
  first: [Size],
  deadline: MonotonicTime,
) -> Reseating {
  proved require works(wedding, requests, first)
  claim is_reseating(wedding, requests, chart, result)
  claim result.is_fewest or budget.has_seen(deadline)

  var best = copy first, best_moves = guests_moved(wedding, chart, first)
  var floor = 0, round = 0
  var low = 0  // This round has tried the limits below this.
  while floor < best_moves and not budget.has_passed(deadline) {
    // The fewest moves are somewhere from the floor up to the best seating's.
    invariant works(wedding, requests, best)
      and best_moves == moves(wedding, chart, best)
      and moves_at_least(wedding, requests, chart, floor)

    var limit = min(low + low / 2, (low + best_moves - 1) / 2)

    // By now the floor is often the answer, and easier to meet than a limit just above it.
    if round > 0 and low == floor { limit = floor }
    match attempt_within(wedding, requests, chart, limit, round, deadline) {
      :seated(seating) => {
        best = seating
        best_moves = guests_moved(wedding, chart, best)
        if best_moves > limit { panic("the seating that was found moves too many guests") }
      }
      :over_limit => (floor, low) = (limit + 1, limit + 1)
      :undecided => low = limit + 1
    }

    if low >= best_moves { (low, round) = (floor, round + 1) }
  }

  Reseating {
    changes: changes.list(wedding, chart, best),
    seating: best,
    is_fewest: floor >= best_moves,
  }
}

// Looks for any seating, starting from the old chart. It seldom moves many guests, and a wedding
// that's hard to seat afresh may be easy to repair. Its effort grows more slowly than `attempt`'s,
// so that it hardly delays a proof that there's no seating.
pub fn repair(
  wedding: Wedding,
  requests: [Request],
  chart: OldChart,
  round: Int,
  deadline: MonotonicTime,
) -> List<Size>? {
  claim if result is some(seating) { works(wedding, requests, seating) }

  if round % 2 == 1 { return none }
  quick = repair_quickly(wedding, requests, chart, round / 2, deadline)

  // This takes far more steps for each party that moves. But if it gets to a seating, that's often
  // the best one, even where a search within a tight limit would take long to find it.
  verdict = attempt_within(wedding, requests, chart, wedding.guests.size, round / 2, deadline)
  :seated(thorough) = verdict else return quick
  if quick is some(seating)
      and guests_moved(wedding, chart, seating) < guests_moved(wedding, chart, thorough) {
    return seating
  }

  thorough
}

// This is enough for a change that moves someone from each of 40 tables.
const homecoming_steps = 6000

fn repair_quickly(
  wedding: Wedding,
  requests: [Request],
  chart: OldChart,
  round: Int,
  deadline: MonotonicTime,
) -> List<Size>? {
  claim if result is some(seating) { works(wedding, requests, seating) }

  var setup = Setup(wedding, requests, round, deadline, homecoming_steps)
  found_homes = homes.find(setup.puzzle, to_costs(wedding, chart, setup.parties))
  plan = try homecoming.find_plan(setup.puzzle, found_homes, edit setup.guide, edit setup.budget)
  setup.checked_seating(wedding, requests, plan)
}

// `over_limit` means that no seating that works moves so few guests.
type LimitVerdict = seated(seating: List<Size>) | over_limit | undecided

// A step is about one auction. This is enough for a few changes, however large the wedding is.
const first_steps = 2000

// Looks for a seating that moves at most `limit` guests.
fn attempt_within(
  wedding: Wedding,
  requests: [Request],
  chart: OldChart,
  limit: Int,
  round: Int,
  deadline: MonotonicTime,
) -> LimitVerdict {
  claim if result is :seated(seating) { works(wedding, requests, seating) }
  claim if result is :over_limit { moves_at_least(wedding, requests, chart, limit + 1) }

  var setup = Setup(wedding, requests, round, deadline, first_steps)
  costs = to_costs(wedding, chart, setup.parties)

  // So if every plan costs more than the limit, every seating moves more guests than that.
  prove every seating: List<Size> {
    if works(wedding, requests, seating) {
      plan_cost(setup.puzzle.sizes, costs, plan_of(setup.parties, seating))
        <= moves(wedding, chart, seating)
    }
  } by {
    // A whole plan costs just its seating's moves, and leaving parties out can't add to that.
    costs_no_more_than_whole(setup.puzzle.sizes, costs, plan_of(setup.parties, seating))
  }

  prices = opening_prices(setup.puzzle, costs)
  match search_within(setup.puzzle, costs, limit, prices, edit setup.guide, edit setup.budget) {
    :found(plan) => :seated(setup.checked_seating(wedding, requests, plan))
    :over_limit => :over_limit
    :undecided => :undecided
  }
}
