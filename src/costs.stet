// What a plan costs: how many guests it moves from where the old chart had them.
import ./changes { is_move, moves }
import ./chart_file { OldChart }
import ./parties { Parties, follows, plan_of }
import ./puzzle { Puzzle, solves }
import ./wedding { Wedding }

// By party and then by table, how many guests would move. A party's guests may have had different
// tables, or none.
pub type Costs = List<List<Size>>

// A cost is in whole moves. An auction's prices, gains and bounds are in these fractions of a move.
pub const per_move = 4096

pub spec fn cost_at(costs: Costs, party: Int, table: Int) -> Int {
  if costs.get(party) is some(row) { row.get(table) else 0 } else { 0 }
}

// This leaves out the parties that already have a table.
pub spec fn party_cost(sizes: [Size], costs: Costs, plan: [Size], party: Int) -> Int {
  if (sizes.get(party) else 0) > 0 { cost_at(costs, party, plan.get(party) else 0) } else { 0 }
}

pub spec fn plan_cost(sizes: [Size], costs: Costs, plan: [Size]) -> Int {
  range_list(0, sizes.size).sum(party => party_cost(sizes, costs, plan, party))
}

pub spec fn costs_more_than(puzzle: Puzzle, costs: Costs, limit: Int) -> Bool {
  every plan: List<Size> {
    if solves(puzzle, plan) { plan_cost(puzzle.sizes, costs, plan) > limit }
  }
}

// Once a party is seated, the others have that much less to spend.
pub proof fn cost_without(sizes: [Size], costs: Costs, plan: [Size], party: Size) {
  require party < sizes.size
  claim plan_cost(sizes.with_item_at(party, 0), costs, plan)
    == plan_cost(sizes, costs, plan) - party_cost(sizes, costs, plan, party)

  sum_differs_at(
    range_list(0, sizes.size),
    party,
    each => party_cost(sizes, costs, plan, each),
    each => party_cost(sizes.with_item_at(party, 0), costs, plan, each),
  )
}

// What a plan costs if no party has a table yet.
pub spec fn whole_cost(costs: Costs, plan: [Size]) -> Int {
  range_list(0, costs.size).sum(party => cost_at(costs, party, plan.get(party) else 0))
}

pub proof fn costs_no_more_than_whole(sizes: [Size], costs: Costs, plan: [Size]) {
  require sizes.size == costs.size
  claim plan_cost(sizes, costs, plan) <= whole_cost(costs, plan)
}

pub fn to_costs(wedding: Wedding, chart: OldChart, parties: Parties) -> Costs {
  claim result.size == parties.leaders.size
  claim every seating: List<Size> {
    if follows(parties, seating, plan_of(parties, seating)) {
      whole_cost(result, plan_of(parties, seating)) == moves(wedding, chart, seating)
    }
  }

  var costs = List.filled(parties.leaders.size, List.filled(wedding.tables.size, Size(0)))
  for guest, party in parties.of_guest {
    invariant every seating: List<Size> {
      if follows(parties, seating, plan_of(parties, seating)) {
        whole_cost(costs, plan_of(parties, seating)) == range_list(0, guest)
          .sum(each => Int(is_move(wedding, chart, each, seating.get(each) else 0)))
      }
    }

    add_guest(edit costs, wedding, chart, guest, party)
  }

  costs
}

fn add_guest(edit costs: Costs, wedding: Wedding, chart: OldChart, guest: Size, party: Size) {
  proved require party < costs.size and every row in costs { row.size == wedding.tables.size }
  claim costs.size == old costs.size and every row in costs { row.size == wedding.tables.size }
  claim every plan: List<Size> {
    whole_cost(costs, plan)
      == whole_cost(old costs, plan) + Int(is_move(wedding, chart, guest, plan.get(party) else 0))
  }

  was = chart.table_of.get(wedding.guests[guest]) else return
  for at, table in wedding.tables {
    invariant every each in 0..costs.size {
      every other in 0..wedding.tables.size {
        costs[each][other]
          == (old costs)[each][other]
            + Int(each == party and other < at and wedding.tables[other].name != was)
      }
    }

    if table.name != was { costs[party][at] += 1 }
  }

  prove every plan: List<Size> {
    whole_cost(costs, plan)
      == whole_cost(old costs, plan) + Int(is_move(wedding, chart, guest, plan.get(party) else 0))
  } by {
    sum_differs_at(
      range_list(0, costs.size),
      party,
      each => cost_at(costs, each, plan.get(each) else 0),
      each => cost_at(old costs, each, plan.get(each) else 0),
    )
  }
}
