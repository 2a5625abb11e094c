// What a plan costs: how many guests it moves from where the old chart had them.
import ./chart_file { OldChart }
import ./parties { Parties, follows }
import ./puzzle { Puzzle, solves }
import ./wedding { Wedding }

// By party and then by table, how many guests would move. A party's guests may have had different
// tables, or none.
pub type Costs = List<List<Size>>

pub spec fn cost_at(costs: Costs, party: Int, table: Int) -> Int {
  if costs.get(party) is some(row) { row.get(table) else 0 } else { 0 }
}

// This leaves out the parties that already have a table.
pub spec fn party_cost(sizes: [Size], costs: Costs, plan: [Size], party: Int) -> Int {
  if (sizes.get(party) else 0) > 0 { cost_at(costs, party, plan.get(party) else 0) } else { 0 }
}

pub spec fn plan_cost(sizes: [Size], costs: Costs, plan: [Size]) -> Int {
  range_list(0, sizes.size).sum(party => party_cost(sizes, costs, plan, party))
}

pub spec fn costs_more_than(puzzle: Puzzle, costs: Costs, limit: Int) -> Bool {
  every plan: List<Size> {
    if solves(puzzle, plan) { plan_cost(puzzle.sizes, costs, plan) > limit }
  }
}

pub fn to_costs(wedding: Wedding, chart: OldChart, parties: Parties) -> Costs {
  var costs = List.filled(parties.leaders.size, List.filled(wedding.tables.size, Size(0)))
  for guest, party in parties.of_guest {
    was = chart.table_of.get(wedding.guests[guest]) else continue
    for at, table in wedding.tables {
      if table.name != was { costs[party][at] += 1 }
    }
  }

  costs
}
