// Looks for a plan that leaves most parties at home, without weighing what each move costs. That's
// quick even when many have to move. No plan is proved right, so the caller has to check it.
import ./budget { Budget }
import ./guide { Guide }
import ./homes { Homes }
import ./packing
import ./puzzle { Puzzle }
import ./search { find_shortage, search }

type Stay { party: Size, table: Size }

// A plain search seats a party in one step, so this only lets it turn back a few times. The search
// for fewer moves fills gaps at each of its choices, and mostly fails, so failing has to be cheap.
const plain_steps_per_party = 4

// About what a careful search needs to seat a party, if it seldom turns back.
const careful_steps_per_party = 40

// Seats each party at home if it still can, and looks briefly for a way to fit the others in.
// That's too little work to charge the caller for.
pub fn fill_gaps(
  puzzle: Puzzle,
  homes: Homes,
  edit guide: Guide,
  deadline: MonotonicTime,
) -> List<Size>? {
  var unlimited = Budget(Int.max_value(), deadline)
  seat_around(puzzle, stays_at(homes), edit guide, edit unlimited, is_careful: false)
}

// This tries harder, by choosing who stays. If the others don't fit the gaps after all, it clears
// more and more tables for them, as long as most are left alone.
pub fn find_plan(
  puzzle: Puzzle,
  homes: Homes,
  edit guide: Guide,
  edit budget: Budget,
) -> List<Size>? {
  if is_hopeless(puzzle, edit budget) { return none }
  stays = try choose_stays(puzzle, homes, edit budget)
  var to_clear = 0
  while to_clear <= puzzle.room.size / 2 and budget.spend_step() {
    cleared = guide.some_tables(puzzle, to_clear)
    kept = stays.filter(stay => not cleared.has(stay.table))
    if seat_around(puzzle, kept, edit guide, edit budget, is_careful: true) is some(plan) {
      return plan
    }

    to_clear += 1 + to_clear / 4
  }

  none
}

// Seats those who stay, and searches for the rest with a few steps for each.
fn seat_around(
  puzzle: Puzzle,
  stays: [Stay],
  edit guide: Guide,
  edit budget: Budget,
  is_careful: Bool,
) -> List<Size>? {
  rest = after_stays(puzzle, stays)
  per_party = if is_careful { careful_steps_per_party } else { plain_steps_per_party }
  steps = min(per_party * rest.sizes.count(size => size > 0), budget.steps) + 1
  var allowance = Budget(steps, budget.deadline)
  outcome = search(rest, edit guide, edit allowance, is_careful)
  budget.charge(steps - allowance.steps)
  :found(others) = outcome else return none
  var plan = others
  for stay in stays {
    if not rest.is_waiting(stay.party) { plan[stay.party] = stay.table }
  }

  plan
}

fn stays_at(homes: Homes) -> List<Stay> {
  var stays = List<Stay>()
  for party, home in homes {
    if home is some(table) { stays.push(Stay { party, table }) }
  }

  stays
}

// Each party stays, unless the rest then plainly couldn't be seated. The largest go first, since
// small ones are cheaper to move and easier to fit in. Most can stay, so it tries them in runs,
// which grow while that works and shrink when it doesn't.
fn choose_stays(puzzle: Puzzle, homes: Homes, edit budget: Budget) -> List<Stay>? {
  var wanted = stays_at(homes)
  wanted.sort_by(stay => -puzzle.sizes[stay.party])
  var stays = List<Stay>(), rest = copy puzzle, done = 0, run = wanted.size
  while done < wanted.size {
    if not budget.spend_step() { return none }
    next = wanted[done..].first_items(run)
    trial = after_stays(rest, next)
    if not is_hopeless(trial, edit budget) {
      stays.extend(next)
      (rest, done, run) = (trial, done + next.size, next.size * 2)
    } else if next.size > 1 {
      run = next.size / 2
    } else {
      done += 1
    }
  }

  stays
}

// A party is left waiting if an earlier one has taken its seats, or is its rival.
fn after_stays(puzzle: Puzzle, stays: [Stay]) -> Puzzle {
  var rest = copy puzzle
  for stay in stays {
    if rest.can_sit(stay.party, stay.table) { rest = rest.after_seating(stay.party, stay.table) }
  }

  rest
}

fn is_hopeless(puzzle: Puzzle, edit budget: Budget) -> Bool {
  find_shortage(puzzle) is not none or packing.lacks_room(puzzle, edit budget)
}
