// Finds the bids that gain a table most, among those that fit its seats.
import ./bids { Bid, are_waiting, gain_won, seats_won }
import ./puzzle { Puzzle, solves }

pub data Pick { gain: Int, parties: List<Size> }

// Solves the knapsack problem. Of bids from one clique that are next to each other, it takes one at
// most. It ignores that any other parties may be rivals.
pub fn best_pick(puzzle: Puzzle, bids: [Bid], room: Size) -> Pick {
  proved require are_waiting(puzzle, bids)
  claim every plan: List<Size> {
    every table: Size {
      if solves(puzzle, plan) and seats_won(bids, plan, table) <= room {
        gain_won(bids, plan, table) <= result.gain
      }
    }
  }

  if bids.sum(bid => Int(bid.size)) <= room {
    return Pick { gain: bids.sum(bid => Int(bid.gain)), parties: bids.map(bid => bid.party) }
  }

  var best = Knapsack { gains: List.filled(room + 1, 0), heads: List.filled(room + 1, none) }
  var done: Size = 0
  while done < bids.size {
    invariant best.gains.size == room + 1 and are_best(puzzle, best.gains, bids[..done])

    end = end_of_clique(puzzle, bids, done)
    spec before = best.gains
    if end == done + 1 { best.add(bids[done]) } else { best.add_one_of(bids[done..end]) }
    proof stay_best(puzzle, before, best.gains, bids[..done], bids[done..end])
    prove identical(bids[..end], bids[..done] + bids[done..end])
    done = end
  }

  var parties = List<Size>(), next = best.heads[room]
  while next is some(at) {
    parties.push(best.links[at].party)
    next = best.links[at].rest
  }

  Pick { gain: best.gains[room], parties }
}

// A pick is kept as its last party, and the place in a list of the pick that this was added to.
type Link { party: Size, rest: Size? }

// `gains` and `heads` have the best pick so far for each number of seats.
type Knapsack { gains: List<Int>, heads: List<Size?>, links: List<Link> = [] }

// This does what `add_one_of` would for a lone bid, in about half the time.
inline fn Knapsack.add(edit self, bid: Bid) {
  claim @gains.size == old @gains.size
  claim every seats in 0..@gains.size { beats(@gains[seats], old @gains, [bid], seats) }

  for seats in reverse bid.size..@gains.size { @offer(bid, seats) }
}

fn Knapsack.add_one_of(edit self, choices: [Bid]) {
  claim @gains.size == old @gains.size
  claim every seats in 0..@gains.size { beats(@gains[seats], old @gains, choices, seats) }

  for seats in reverse 0..@gains.size {
    for bid in choices {
      if bid.size <= seats { @offer(bid, seats) }
    }
  }
}

inline fn Knapsack.offer(edit self, bid: Bid, seats: Size) {
  if @gains[seats - bid.size] + bid.gain > @gains[seats] {
    @gains[seats] = @gains[seats - bid.size] + bid.gain
    @links.push(Link { party: bid.party, rest: @heads[seats - bid.size] })
    @heads[seats] = @links.size - 1
  }
}

fn end_of_clique(puzzle: Puzzle, bids: [Bid], start: Size) -> Size {
  proved require are_waiting(puzzle, bids) and start < bids.size
  claim start < result <= bids.size and are_one_clique(puzzle, bids[start..result])

  clique = puzzle.cliques.of_party[bids[start].party] else return start + 1
  var end = start + 1
  while end < bids.size and puzzle.cliques.of_party[bids[end].party] == clique { end += 1 }

  end
}

// The rest is the proof that the knapsack's best is as good as any solution's.

// No solution gains a table more from these bids than `gains` has for the seats that they take.
spec fn are_best(puzzle: Puzzle, gains: [Int], bids: [Bid]) -> Bool {
  every plan: List<Size> {
    every table: Size {
      every seats in 0..gains.size {
        if solves(puzzle, plan) and seats_won(bids, plan, table) <= seats {
          gain_won(bids, plan, table) <= gains[seats]
        }
      }
    }
  }
}

spec fn are_one_clique(puzzle: Puzzle, bids: [Bid]) -> Bool {
  are_waiting(puzzle, bids)
    and (bids.size <= 1 or every bid in bids {
      puzzle.cliques.of_party[bid.party] is some(clique)
        and puzzle.cliques.of_party[bids[0].party] == clique
    })
}

// With these seats, the gain is as good as the earlier bids' best, alone or with any one choice.
spec fn beats(gain: Int, before: [Int], choices: [Bid], seats: Int) -> Bool {
  0 <= seats < before.size and gain >= before[seats] and every bid in choices {
    if bid.size <= seats { gain >= before[seats - bid.size] + bid.gain }
  }
}

proof fn stay_best(puzzle: Puzzle, before: [Int], gains: [Int], earlier: [Bid], choices: [Bid]) {
  require are_best(puzzle, before, earlier), are_one_clique(puzzle, choices)
  require every seats in 0..gains.size { beats(gains[seats], before, choices, seats) }
  claim are_best(puzzle, gains, earlier + choices)

  prove every plan: List<Size>, table: Size {
    if solves(puzzle, plan) { wins_one_at_most(choices, plan, table) }
  } by {
    one_of_a_clique(puzzle, choices, plan, table)
  }
}

spec fn wins_one_at_most(bids: [Bid], plan: [Size], table: Size) -> Bool {
  gain_won(bids, plan, table) == 0 or any bid in bids {
    plan.get(bid.party) == table
      and gain_won(bids, plan, table) == bid.gain
      and seats_won(bids, plan, table) >= bid.size
  }
}

proof fn one_of_a_clique(puzzle: Puzzle, bids: [Bid], plan: [Size], table: Size) {
  require solves(puzzle, plan), are_one_clique(puzzle, bids)
  claim wins_one_at_most(bids, plan, table)
  decreases bids.size

  if bids.size > 0 { one_of_a_clique(puzzle, bids[..bids.size - 1], plan, table) }
}
