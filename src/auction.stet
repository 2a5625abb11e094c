// Shows that every solution of a puzzle costs at least so much, by Lagrangian relaxation.
//
// Each party offers a price for a seat. Each table, ignoring the others, picks the parties that fit
// and that gain it most: their prices, less what they cost there. No solution gains the tables more
// than that, so none costs less than the prices minus those gains. Any prices give a true bound.
import ./costs { Costs, cost_at, costs_more_than, party_cost, plan_cost }
import ./puzzle { Puzzle, load, only_sits_where_it_can, party_load, solves }

// Prices and bounds are in these fractions of a move.
pub const per_move = 4096

// Says whether a bound is over a limit, which is in whole moves.
pub fn is_over(bound: Int, limit: Int) -> Bool { bound > limit * per_move }

// The best prices that were tried, and the bound that an auction gave at them.
pub data Pricing { bound: Int, prices: List<Int> }

// `picks` has each table's parties, which only guide the search. `clashes` counts those between
// rivals that were looked into, as a measure of the work.
pub data Auction { bound: Int, picks: List<List<Size>>, clashes: Int }

// How many auctions without clashes this was worth. A clash at each table is about one more.
pub fn Auction.work(self) -> Int { 1 + @clashes / @picks.size }

pub fn hold(puzzle: Puzzle, costs: Costs, prices: [Int]) -> Auction {
  require prices.size == puzzle.sizes.size
  claim every limit: Int {
    if is_over(result.bound, limit) { costs_more_than(puzzle, costs, limit) }
  }

  var bound = 0, picks = List<List<Size>>(), clashes = 0
  for party, price in prices {
    invariant every plan: List<Size> {
      bound == range_list(0, party).sum(each => stake(puzzle.sizes, costs, prices, plan, 0, each))
    }

    if puzzle.is_waiting(party) { bound += price }
  }

  for table in 0..puzzle.room.size {
    // Each table so far has gained at least as much by its pick as it does in any solution.
    invariant every plan: List<Size> {
      if solves(puzzle, plan) { bound <= stakes(puzzle.sizes, costs, prices, plan, table) }
    }

    var clashes_left = most_clashes
    bids = by_clique(puzzle, bids_for(puzzle, costs, prices, table))
    pick = peaceful_pick(puzzle, table, bids, edit clashes_left, 0)
    clashes += most_clashes - clashes_left
    bound -= pick.gain
    prove every plan: List<Size> {
      if solves(puzzle, plan) {
        bound <= stakes(puzzle.sizes, costs, prices, plan, table + 1)
      }
    } by {
      stakes_fall_by_gain(puzzle.sizes, costs, prices, plan, table)
    }

    picks.push(pick.parties)
  }

  prove every plan: List<Size> {
    if solves(puzzle, plan) { bound <= per_move * plan_cost(puzzle.sizes, costs, plan) }
  } by {
    stakes_end_as_costs(puzzle, costs, prices, plan)
  }

  Auction { bound, picks, clashes }
}

data Bid { party: Size, size: Size, gain: Size }
data Pick { gain: Int, parties: List<Size> }

// The seats that the bids take at a table under some plan, and what they gain it.
spec fn seats_won(bids: [Bid], plan: [Size], table: Size) -> Int {
  claim result >= 0

  bids.sum(bid => if plan.get(bid.party) == table { Int(bid.size) } else { 0 })
}

spec fn gain_won(bids: [Bid], plan: [Size], table: Size) -> Int {
  bids.sum(bid => if plan.get(bid.party) == table { Int(bid.gain) } else { 0 })
}

// Each bid is from a different party, which is waiting.
spec fn are_waiting(puzzle: Puzzle, bids: [Bid]) -> Bool {
  bids.all_distinct(bid => bid.party) and every bid in bids {
    bid.party < puzzle.sizes.size and puzzle.sizes[bid.party] > 0
  }
}

// The parties that could sit at the table, and that it would gain from.
fn bids_for(puzzle: Puzzle, costs: Costs, prices: [Int], table: Size) -> List<Bid> {
  claim are_waiting(puzzle, result)
  claim every plan: List<Size> {
    if solves(puzzle, plan) {
      seats_won(result, plan, table) <= load(puzzle.sizes, plan, table)
        and gain_won(result, plan, table)
          >= table_gain(puzzle.sizes, costs, prices, plan, table, puzzle.sizes.size)
    }
  }

  var bids = List<Bid>()
  for party, size in puzzle.sizes {
    invariant are_waiting(puzzle, bids) and every bid in bids { bid.party < party }
    invariant every plan: List<Size> {
      seats_won(bids, plan, table)
        <= range_list(0, party).sum(each => party_load(puzzle.sizes, plan, table, each))
    }

    invariant every plan: List<Size> {
      if solves(puzzle, plan) {
        gain_won(bids, plan, table) >= table_gain(puzzle.sizes, costs, prices, plan, table, party)
      }
    }

    prove every plan: List<Size> {
      if solves(puzzle, plan) and size > 0 { puzzle.can_sit(party, plan[party]) }
    } by {
      only_sits_where_it_can(puzzle, plan, party)
    }

    if size == 0 or not puzzle.can_sit(party, table) { continue }
    gain = prices[party] - costs[party][table] * per_move
    if gain > 0 { bids.push(Bid { party, size, gain: Size(gain) }) }
  }

  bids
}

// Bids that are in no clique come first.
fn by_clique(puzzle: Puzzle, take bids: List<Bid>) -> List<Bid> {
  proved require are_waiting(puzzle, bids)
  claim are_waiting(puzzle, result)
  claim every plan: List<Size>, table: Size { wins_the_same(old bids, result, plan, table) }

  bids.sort_by(bid => if puzzle.cliques.of_party[bid.party] is some(clique) {
    Int(clique)
  } else {
    -1
  })

  bids
}

// How many clashes between rivals one table may look into. Each takes two more knapsacks, and one
// that's left in a pick only makes the bound lower.
const most_clashes = 48

// If the best pick has a party and its rival, the table has to do without one or the other. A pick
// that gains no more than `to_beat` is of no use, so its clashes are left in.
fn peaceful_pick(
  puzzle: Puzzle,
  table: Size,
  bids: [Bid],
  edit clashes_left: Int,
  to_beat: Int,
) -> Pick {
  proved require are_waiting(puzzle, bids) and table < puzzle.room.size
  claim every plan: List<Size> {
    if solves(puzzle, plan) and seats_won(bids, plan, table) <= puzzle.room[table] {
      gain_won(bids, plan, table) <= result.gain
    }
  }

  pick = best_pick(puzzle, bids, puzzle.room[table])
  if clashes_left <= 0 or pick.gain <= to_beat { return pick }
  party = first_to_clash(puzzle, bids, pick.parties) else return pick
  clashes_left -= 1
  rivals = puzzle.rivals[party]
  friends = bids.filter(bid => not rivals.has(bid.party))
  with_party = peaceful_pick(puzzle, table, friends, edit clashes_left, to_beat)
  others = bids.filter(bid => bid.party != party)
  without = peaceful_pick(puzzle, table, others, edit clashes_left, max(to_beat, with_party.gain))
  prove every plan: List<Size> {
    if solves(puzzle, plan) and plan[party] == table { wins_the_same(bids, friends, plan, table) }
  } by {
    losers_can_go(bids, bid => not rivals.has(bid.party), plan, table)
  }

  if with_party.gain >= without.gain { with_party } else { without }
}

// Of the picked parties that have a picked rival, returns the one that gains the table most.
fn first_to_clash(puzzle: Puzzle, bids: [Bid], picked: [Size]) -> Size? {
  claim if result is some(party) {
    any bid in bids { bid.party == party }
  }

  clashing = picked.filter(party => puzzle.rivals[party].any(rival => picked.has(rival)))
  if clashing.is_empty() { return none }
  bids.filter(bid => clashing.has(bid.party)).max_by(bid => bid.gain)?.party
}

// A pick is kept as its last party, and the place in a list of the pick that this was added to.
type Link { party: Size, rest: Size? }

// `gains` and `heads` have the best pick so far for each number of seats.
type Knapsack { gains: List<Int>, heads: List<Size?>, links: List<Link> = [] }

// Solves the knapsack problem. Of bids from one clique that are next to each other, it takes one at
// most. It ignores that any other parties may be rivals.
fn best_pick(puzzle: Puzzle, bids: [Bid], room: Size) -> Pick {
  proved require are_waiting(puzzle, bids)
  claim every plan: List<Size> {
    every table: Size {
      if solves(puzzle, plan) and seats_won(bids, plan, table) <= room {
        gain_won(bids, plan, table) <= result.gain
      }
    }
  }

  if bids.sum(bid => Int(bid.size)) <= room {
    return Pick { gain: bids.sum(bid => Int(bid.gain)), parties: bids.map(bid => bid.party) }
  }

  var best = Knapsack { gains: List.filled(room + 1, 0), heads: List.filled(room + 1, none) }
  var done: Size = 0
  while done < bids.size {
    invariant best.gains.size == room + 1 and are_best(puzzle, best.gains, bids[..done])

    end = end_of_clique(puzzle, bids, done)
    spec before = best.gains
    if end == done + 1 { best.add(bids[done]) } else { best.add_one_of(bids[done..end]) }
    proof stay_best(puzzle, before, best.gains, bids[..done], bids[done..end])
    prove identical(bids[..end], bids[..done] + bids[done..end])
    done = end
  }

  var parties = List<Size>(), next = best.heads[room]
  while next is some(at) {
    parties.push(best.links[at].party)
    next = best.links[at].rest
  }

  Pick { gain: best.gains[room], parties }
}

// This does what `add_one_of` would for a lone bid, in about half the time.
inline fn Knapsack.add(edit self, bid: Bid) {
  claim @gains.size == old @gains.size
  claim every seats in 0..@gains.size { beats(@gains[seats], old @gains, [bid], seats) }

  for seats in reverse bid.size..@gains.size { @offer(bid, seats) }
}

fn Knapsack.add_one_of(edit self, choices: [Bid]) {
  claim @gains.size == old @gains.size
  claim every seats in 0..@gains.size { beats(@gains[seats], old @gains, choices, seats) }

  for seats in reverse 0..@gains.size {
    for bid in choices {
      if bid.size <= seats { @offer(bid, seats) }
    }
  }
}

inline fn Knapsack.offer(edit self, bid: Bid, seats: Size) {
  if @gains[seats - bid.size] + bid.gain > @gains[seats] {
    @gains[seats] = @gains[seats - bid.size] + bid.gain
    @links.push(Link { party: bid.party, rest: @heads[seats - bid.size] })
    @heads[seats] = @links.size - 1
  }
}

fn end_of_clique(puzzle: Puzzle, bids: [Bid], start: Size) -> Size {
  proved require are_waiting(puzzle, bids) and start < bids.size
  claim start < result <= bids.size and are_one_clique(puzzle, bids[start..result])

  clique = puzzle.cliques.of_party[bids[start].party] else return start + 1
  var end = start + 1
  while end < bids.size and puzzle.cliques.of_party[bids[end].party] == clique { end += 1 }

  end
}

// No solution gains a table more from these bids than `gains` has for the seats that they take.
spec fn are_best(puzzle: Puzzle, gains: [Int], bids: [Bid]) -> Bool {
  every plan: List<Size> {
    every table: Size {
      every seats in 0..gains.size {
        if solves(puzzle, plan) and seats_won(bids, plan, table) <= seats {
          gain_won(bids, plan, table) <= gains[seats]
        }
      }
    }
  }
}

spec fn are_one_clique(puzzle: Puzzle, bids: [Bid]) -> Bool {
  are_waiting(puzzle, bids)
    and (bids.size <= 1 or every bid in bids {
      puzzle.cliques.of_party[bid.party] is some(clique)
        and puzzle.cliques.of_party[bids[0].party] == clique
    })
}

// With these seats, the gain is as good as the earlier bids' best, alone or with any one choice.
spec fn beats(gain: Int, before: [Int], choices: [Bid], seats: Int) -> Bool {
  0 <= seats < before.size and gain >= before[seats] and every bid in choices {
    if bid.size <= seats { gain >= before[seats - bid.size] + bid.gain }
  }
}

proof fn stay_best(puzzle: Puzzle, before: [Int], gains: [Int], earlier: [Bid], choices: [Bid]) {
  require are_best(puzzle, before, earlier), are_one_clique(puzzle, choices)
  require every seats in 0..gains.size { beats(gains[seats], before, choices, seats) }
  claim are_best(puzzle, gains, earlier + choices)

  prove every plan: List<Size>, table: Size {
    if solves(puzzle, plan) { wins_one_at_most(choices, plan, table) }
  } by {
    one_of_a_clique(puzzle, choices, plan, table)
  }
}

spec fn wins_one_at_most(bids: [Bid], plan: [Size], table: Size) -> Bool {
  gain_won(bids, plan, table) == 0 or any bid in bids {
    plan.get(bid.party) == table
      and gain_won(bids, plan, table) == bid.gain
      and seats_won(bids, plan, table) >= bid.size
  }
}

proof fn one_of_a_clique(puzzle: Puzzle, bids: [Bid], plan: [Size], table: Size) {
  require solves(puzzle, plan), are_one_clique(puzzle, bids)
  claim wins_one_at_most(bids, plan, table)
  decreases bids.size

  if bids.size > 0 { one_of_a_clique(puzzle, bids[..bids.size - 1], plan, table) }
}

spec fn wins_the_same(bids: [Bid], fewer: [Bid], plan: [Size], table: Size) -> Bool {
  seats_won(fewer, plan, table) == seats_won(bids, plan, table)
    and gain_won(fewer, plan, table) == gain_won(bids, plan, table)
}

proof fn losers_can_go(bids: [Bid], is_kept: fn(Bid) -> Bool, plan: [Size], table: Size) {
  require every bid in bids { is_kept(bid) or plan.get(bid.party) != table }
  claim wins_the_same(bids, bids.filter(is_kept), plan, table)
}

// What a table gains from one party under some plan.
spec fn party_gain(
  sizes: [Size],
  costs: Costs,
  prices: [Int],
  plan: [Size],
  table: Int,
  party: Int,
) -> Int {
  if party_load(sizes, plan, table, party) > 0 {
    (prices.get(party) else 0) - cost_at(costs, party, table) * per_move
  } else {
    0
  }
}

spec fn table_gain(
  sizes: [Size],
  costs: Costs,
  prices: [Int],
  plan: [Size],
  table: Int,
  end: Int,
) -> Int {
  range_list(0, end).sum(party => party_gain(sizes, costs, prices, plan, table, party))
}

// What a party counts for once the tables before `end` have taken their gains: its cost if it's at
// one of them, and otherwise still its price.
spec fn stake(
  sizes: [Size],
  costs: Costs,
  prices: [Int],
  plan: [Size],
  end: Int,
  party: Int,
) -> Int {
  if (sizes.get(party) else 0) == 0 { return 0 }
  if plan.get(party) is some(at) and at < end {
    per_move * party_cost(sizes, costs, plan, party)
  } else {
    prices.get(party) else 0
  }
}

spec fn stakes(sizes: [Size], costs: Costs, prices: [Int], plan: [Size], end: Int) -> Int {
  range_list(0, sizes.size).sum(party => stake(sizes, costs, prices, plan, end, party))
}

proof fn stakes_fall_by_gain(sizes: [Size], costs: Costs, prices: [Int], plan: [Size], table: Int) {
  claim stakes(sizes, costs, prices, plan, table + 1)
    == stakes(sizes, costs, prices, plan, table)
      - table_gain(sizes, costs, prices, plan, table, sizes.size)
}

proof fn stakes_end_as_costs(puzzle: Puzzle, costs: Costs, prices: [Int], plan: [Size]) {
  require solves(puzzle, plan)
  claim stakes(puzzle.sizes, costs, prices, plan, puzzle.room.size)
    == per_move * plan_cost(puzzle.sizes, costs, plan)
}
