// How a seating differs from an old chart, and what it means to move the fewest guests.
import ./chart_file { OldChart }
import ./wedding { Request, Wedding, fits, works }

pub type Change =
  | moved(guest: Text, from: Text, to: Text)
  | new(guest: Text, at: Text)
  | gone(guest: Text, from: Text)

// The old chart has this guest, at a table with another name.
pub spec fn is_move(wedding: Wedding, chart: OldChart, guest: Int, table: Int) -> Bool {
  wedding.guests.get(guest) is some(name)
    and chart.table_of.get(name) is some(was)
    and wedding.tables.get(table) is some(now)
    and was != now.name
}

pub spec fn moves(wedding: Wedding, chart: OldChart, seating: [Size]) -> Int {
  range_list(0, seating.size)
    .sum(guest => Int(is_move(wedding, chart, guest, seating.get(guest) else 0)))
}

pub spec fn moves_at_least(
  wedding: Wedding,
  requests: [Request],
  chart: OldChart,
  count: Int,
) -> Bool {
  every seating: List<Size> {
    if works(wedding, requests, seating) { moves(wedding, chart, seating) >= count }
  }
}

spec fn is_true(wedding: Wedding, chart: OldChart, seating: [Size], change: Change) -> Bool {
  match change {
    :moved(name, from, to) =>
      from != to and chart.table_of.get(name) == from and sits_at(wedding, seating, name, to)
    :new(name, at) => not chart.table_of.has(name) and sits_at(wedding, seating, name, at)
    :gone(name, from) => chart.table_of.get(name) == from and not wedding.guests.has(name)
  }
}

spec fn sits_at(wedding: Wedding, seating: [Size], name: Text, table_name: Text) -> Bool {
  any guest, at in seating {
    wedding.guests.get(guest) == name
      and wedding.tables.get(at) is some(table)
      and table.name == table_name
  }
}

// The list has every change that's true and no other, and as many moves as there are.
pub spec fn are_the_changes(
  wedding: Wedding,
  chart: OldChart,
  seating: [Size],
  changes: [Change],
) -> Bool {
  (every change: Change {
    changes.has(change) == is_true(wedding, chart, seating, change)
  }) and changes.count(change => change is :moved(_, _, _)) == moves(wedding, chart, seating)
}

spec fn is_listed(
  wedding: Wedding,
  chart: OldChart,
  seating: [Size],
  changes: [Change],
  guest: Int,
) -> Bool {
  wedding.guests.get(guest) is some(name)
    and seating.get(guest) is some(at)
    and wedding.tables.get(at) is some(table)
    and match chart.table_of.get(name) {
      none => changes.has(:new(name, table.name))
      some(was) => was == table.name or changes.has(:moved(name, was, table.name))
    }
}

// Moved and new guests come in the wedding's order, and then departed ones in the chart's.
pub fn list(wedding: Wedding, chart: OldChart, seating: [Size]) -> List<Change> {
  proved require fits(wedding, seating)
  claim are_the_changes(wedding, chart, seating, result)

  var changes = List<Change>()
  for guest, at in seating {
    invariant every change in changes { is_true(wedding, chart, seating, change) }
    invariant every each in 0..guest { is_listed(wedding, chart, seating, changes, each) }
    invariant changes.count(change => change is :moved(_, _, _)) == range_list(0, guest)
      .sum(each => Int(is_move(wedding, chart, each, seating.get(each) else 0)))

    (name, table) = (wedding.guests[guest], wedding.tables[at].name)
    match chart.table_of.get(name) {
      none => changes.push(:new(name, table))
      some(was) => if was != table { changes.push(:moved(name, was, table)) }
    }
  }

  invited = Set.of(wedding.guests)
  for name, was in chart.table_of {
    invariant every change in changes { is_true(wedding, chart, seating, change) }
    invariant every each in 0..seating.size { is_listed(wedding, chart, seating, changes, each) }
    invariant changes.count(change => change is :moved(_, _, _)) == moves(wedding, chart, seating)
    invariant every other, from in chart.table_of {
      _rest.has(other) or wedding.guests.has(other) or changes.has(:gone(other, from))
    }

    if not invited.has(name) { changes.push(:gone(name, was)) }
  }

  changes
}

pub fn count_moves(changes: [Change]) -> Int { changes.count(change => change is :moved(_, _, _)) }

pub fn guests_moved(wedding: Wedding, chart: OldChart, seating: [Size]) -> Int {
  proved require fits(wedding, seating)
  claim result == moves(wedding, chart, seating)

  count_moves(list(wedding, chart, seating))
}
