// How a seating differs from an old chart, and what it means to move the fewest guests.
import ./chart_file { OldChart }
import ./wedding { Request, Wedding, fits, works }

pub type Change =
  | moved(guest: Text, from: Text, to: Text)
  | new(guest: Text, at: Text)
  | gone(guest: Text, from: Text)

// The old chart has this guest, at a table with another name.
pub spec fn is_move(wedding: Wedding, chart: OldChart, guest: Int, table: Int) -> Bool {
  wedding.guests.get(guest) is some(name)
    and chart.table_of.get(name) is some(was)
    and wedding.tables.get(table) is some(now)
    and was != now.name
}

pub spec fn moves(wedding: Wedding, chart: OldChart, seating: [Size]) -> Int {
  range_list(0, seating.size)
    .sum(guest => Int(is_move(wedding, chart, guest, seating.get(guest) else 0)))
}

pub spec fn moves_at_least(
  wedding: Wedding,
  requests: [Request],
  chart: OldChart,
  count: Int,
) -> Bool {
  every seating: List<Size> {
    if works(wedding, requests, seating) { moves(wedding, chart, seating) >= count }
  }
}

spec fn is_true(wedding: Wedding, chart: OldChart, seating: [Size], change: Change) -> Bool {
  match change {
    :moved(name, from, to) =>
      from != to and chart.table_of.get(name) == from and sits_at(wedding, seating, name, to)
    :new(name, at) => not chart.table_of.has(name) and sits_at(wedding, seating, name, at)
    :gone(name, from) => chart.table_of.get(name) == from and not wedding.guests.has(name)
  }
}

spec fn sits_at(wedding: Wedding, seating: [Size], name: Text, table_name: Text) -> Bool {
  any guest, at in seating {
    wedding.guests.get(guest) == name
      and wedding.tables.get(at) is some(table)
      and table.name == table_name
  }
}

// The list has every change that's true and no other, and as many moves as there are.
pub spec fn are_the_changes(
  wedding: Wedding,
  chart: OldChart,
  seating: [Size],
  changes: [Change],
) -> Bool {
  (every change: Change {
    changes.has(change) == is_true(wedding, chart, seating, change)
  }) and changes.count(change => change is :moved(_, _, _)) == moves(wedding, chart, seating)
}

// Moved and new guests come in the wedding's order, and then departed ones in the chart's.
pub fn list(wedding: Wedding, chart: OldChart, seating: [Size]) -> List<Change> {
  proved require fits(wedding, seating)
  claim are_the_changes(wedding, chart, seating, result)

  var changes = List<Change>()
  for guest, at in seating {
    (name, table) = (wedding.guests[guest], wedding.tables[at].name)
    match chart.table_of.get(name) {
      none => changes.push(:new(name, table))
      some(was) => if was != table { changes.push(:moved(name, was, table)) }
    }
  }

  invited = Set.of(wedding.guests)
  for name, was in chart.table_of {
    if not invited.has(name) { changes.push(:gone(name, was)) }
  }

  changes
}

pub fn count_moves(changes: [Change]) -> Int { changes.count(change => change is :moved(_, _, _)) }
