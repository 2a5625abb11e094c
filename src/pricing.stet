// Looks for the prices that give an auction its highest bound, by the volume algorithm: a party's
// price goes up while no table has been picking it, and down while several have. Poor prices only
// cost time, so all that's proved here is that the bound is an auction's.
import ./auction { Auction, Pricing, is_over }
import ./budget { Budget }
import ./costs { Costs, costs_more_than, per_move }
import ./homes { Homes }
import ./kinds { Kind, Kinds }
import ./puzzle { Puzzle }

// The numbers in this file were chosen by timing weddings like those in test/large.py.
const patience = 30  // How many auctions may go by without a real rise.
const real_rise = per_move / 16

// An auction's weight in an average falls from the first of these to the second. If it were small
// from the start, tuning would give up before the average had turned.
const first_weight = 1.0 / 7.0
const least_weight = 0.03

// A table can usually swap a party for another of its size or its clique, so their prices have to
// move together. Requests can rule such swaps out, so tuning tries without this before it gives up.
const pull_of_peers = 2.0

// By party, how often its home passed it over, or picked a rival of it too.
pub type Unrest = List<F64>

// Stops once the bound is over the limit, or has stopped rising.
pub fn tune(
  puzzle: Puzzle,
  costs: Costs,
  homes: Homes,
  limit: Int,
  start: [Int],
  edit budget: Budget,
) -> (Pricing, Unrest) {
  claim if is_over(result.0.bound, limit) { costs_more_than(puzzle, costs, limit) }

  first = auction.hold(puzzle, costs, start)
  var best = Pricing { bound: first.bound, prices: start }, unrest = unrest_in(puzzle, homes, first)
  var neglect = neglect_in(puzzle, first), pace = 0.3, idle = 0, milestone = first.bound
  var weight = first_weight
  kinds = Kinds(puzzle)
  while not is_over(best.bound, limit) and idle < patience and budget.spend_step() {
    aim = min((limit + 1) * per_move - best.bound, 2 * per_move)
    pull = if idle < patience / 2 { pull_of_peers } else { 0.0 }
    prices = adjusted(kinds, best.prices, neglect, pace * F64(aim), pull) else break
    held = auction.hold(puzzle, costs, prices)
    budget.charge(held.work() - 1)  // The step that was spent pays for one auction.

    blend(edit neglect, neglect_in(puzzle, held), weight)
    blend(edit unrest, unrest_in(puzzle, homes, held), weight)
    weight = max(weight / (1.0 + weight), least_weight)
    if held.bound >= best.bound {
      best = Pricing { bound: held.bound, prices }
      pace = min(pace * 1.3, 2.0)
    } else {
      pace *= 0.93
    }

    idle += 1
    if best.bound > milestone + real_rise { (idle, milestone) = (0, best.bound) }
  }

  (best, unrest)
}

// By waiting party, 1 minus the number of tables that picked it.
fn neglect_in(puzzle: Puzzle, held: Auction) -> List<F64> {
  var neglect = puzzle.sizes.map(size => if size > 0 { 1.0 } else { 0.0 })
  for pick in held.picks {
    for party in pick { neglect[party] -= 1.0 }
  }

  neglect
}

fn unrest_in(puzzle: Puzzle, homes: Homes, held: Auction) -> Unrest {
  List.filled_by(homes.size, party => {
    home = homes[party] else return 0.0
    pick = held.picks[home]
    has_rival = puzzle.rivals[party].any(rival => pick.has(rival))
    if has_rival or not pick.has(party) { 1.0 } else { 0.0 }
  })
}

fn blend(edit averages: [F64], latest: [F64], weight: F64) {
  for at, edit average in averages { average += weight * (latest[at] - average) }
}

// Returns prices that should raise the bound by about `rise`, or none if each party is already
// picked about once.
fn adjusted(kinds: Kinds, prices: [Int], neglect: [F64], rise: F64, pull: F64) -> List<Int>? {
  var by_kind = List.filled(kinds.all.size, 0.0), of_peers = List.filled(kinds.all.size, 0.0)
  for party, at in kinds.of_party { by_kind[at] += neglect[party] }
  for at, kind in kinds.all {
    for other, peer in kinds.all { of_peers[at] += likeness(kind, peer) * by_kind[other] }
  }

  var pushes = List<F64>(), slope = 0.0
  for party, at in kinds.of_party {
    push = neglect[party] + pull * of_peers[at]
    pushes.push(push)
    slope += push * neglect[party]
  }

  if slope < 0.001 { return none }
  List.filled_by(prices.size, party => {
    step = (pushes[party] * rise / slope).round().to_int() else panic("a step is too large")
    prices[party] + step
  })
}

// How strongly one kind pulls on the prices of another.
fn likeness(a: Kind, b: Kind) -> F64 {
  F64(Int(a == b) + Int(a.size == b.size) + Int(a.clique is not none and a.clique == b.clique))
    / 2.0
}
