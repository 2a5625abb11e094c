// Words the solver's answer for the people who plan the wedding.
import printf
import ./changes { Change, count_moves }
import ./conflict { Conflict }
import ./reseating { Reseating }
import ./solver { Answer }
import ./wedding { Household, Table, Wedding, has_separate_households, memberships, works }

pub fn report(wedding: Wedding, answer: Answer, time_limit: Duration) -> Text {
  proved require has_separate_households(wedding)
  proved require if answer is :seated(seating) { works(wedding, [], seating) }
  proved require if answer is :reseated(found) { works(wedding, [], found.seating) }

  lines: List<Text> = match answer {
    :seated(seating) => chart(wedding, seating)
    :reseated(found) => chart(wedding, found.seating) + change_lines(found)
    :impossible(conflict) if conflict.requests.is_empty() => lack_of_room(wedding)
    :impossible(conflict) => conflict_lines(conflict, time_limit) + background(wedding, conflict)
    :out_of_time => [
      "The search ran out of time after {time_limit}.",
      "It didn't find a seating, and it didn't prove that there's none.",
      "To search for longer, raise --time-limit.",
    ]
  }

  lines.map(line => "{printf.replace_control_chars(line)}\n").join("")
}

// One line under a table's heading: a household, or a guest who has none.
type Row = household(Household) | guest(Size)

spec fn times_shown(rows: [Row], guest: Size) -> Int {
  rows.sum(row => match row {
    :household(household) => household.members.count_of(guest)
    :guest(shown) => Int(shown == guest)
  })
}

// Returns each table's rows, with its households first.
fn rows_by_table(wedding: Wedding, seating: [Size]) -> List<List<Row>> {
  proved require has_separate_households(wedding) and works(wedding, [], seating)

  // Each guest is shown once at their own table, and nowhere else.
  claim result.size == wedding.tables.size
  claim every at, rows in result {
    every guest: Size { times_shown(rows, guest) == Int(seating.get(guest) == at) }
  }

  var rows = List.filled(wedding.tables.size, List<Row>()), listed = Set<Size>()
  for done, household in wedding.households {
    invariant rows.size == wedding.tables.size
    invariant every guest: Size {
      listed.has(guest) == (memberships(wedding.households[..done], guest) > 0)
    }

    invariant every at in 0..rows.size {
      every guest: Size {
        times_shown(rows[at], guest)
          == if seating.get(guest) == at {
            memberships(wedding.households[..done], guest)
          } else {
            0
          }
      }
    }

    rows[seating[household.members[0]]].push(:household(household))
    listed.extend(household.members)
  }

  for next in 0..wedding.guests.size {
    invariant rows.size == wedding.tables.size
    invariant every at in 0..rows.size {
      every guest: Size {
        times_shown(rows[at], guest)
          == Int(seating.get(guest) == at and (listed.has(guest) or guest < next))
      }
    }

    if not listed.has(next) { rows[seating[next]].push(:guest(next)) }
  }

  rows
}

fn row_line(wedding: Wedding, row: Row) -> Text {
  match row {
    :household(household) => "  {household_line(wedding, household)}"
    :guest(guest) => "  {wedding.guests[guest]}"
  }
}

fn chart(wedding: Wedding, seating: [Size]) -> List<Text> {
  proved require has_separate_households(wedding) and works(wedding, [], seating)

  rows = rows_by_table(wedding, seating)
  var lines = List<Text>()
  for at, table in wedding.tables {
    if at > 0 { lines.push("") }
    features = if table.features.is_empty() { "" } else { " ({table.features.join(", ")})" }
    taken = seating.count(each => each == at)
    lines.push("Table {table.name}: {taken.with_commas()} of {seats(table.seats)}{features}")
    lines.append(rows[at].map(row => row_line(wedding, row)))
  }

  lines
}

fn change_lines(found: Reseating) -> List<Text> {
  moved = count_moves(found.changes).with_noun("guest", "guests")
  verdict = if found.is_fewest {
    ", the fewest possible."
  } else {
    ". Time ran out, so fewer may be possible."
  }

  heading: List<Text> = ["", "Changes: {moved} moved{verdict}"]
  heading + found.changes.map(change_line)
}

fn change_line(change: Change) -> Text {
  match change {
    :moved(guest, from, to) => "  {guest}: from {from} to {to}"
    :new(guest, at) => "  {guest}: new, at {at}"
    :gone(guest, from) => "  {guest}: gone, was at {from}"
  }
}

fn household_line(wedding: Wedding, household: Household) -> Text {
  "{household.name}: {household.members.map(guest => wedding.guests[guest]).join(", ")}"
}

fn seats(count: Int) -> Text { count.with_noun("seat", "seats") }

fn lack_of_room(wedding: Wedding) -> List<Text> {
  var lines: List<Text> = ["No seating is possible, even with no requests."]
  var seat_count: i128 = 0
  for table in wedding.tables { seat_count += table.seats }
  if seat_count < wedding.guests.size {
    guests = wedding.guests.size.with_noun("guest", "guests")
    lines.push("The tables have {seats(Int(seat_count))} for {guests}.")
    return lines
  }

  lines.push("There are enough seats, but not without splitting a household.")
  for household in wedding.households {
    size = household.members.size
    if wedding.tables.all(table => table.seats < size) {
      lines.push("Household {household.name} has {size} guests, and no table is that large.")
    }
  }

  lines
}

fn conflict_lines(conflict: Conflict, time_limit: Duration) -> List<Text> {
  count = conflict.requests.size
  subject = if count == 1 { "this request can't" } else { "these {count} requests can't all" }
  var lines: List<Text> = [
    "No seating is possible. Given the households and tables, {subject} be met:",
    "",
  ]

  for request in conflict.requests { lines.push("  line {request.line}: {request.text}") }
  if not conflict.is_trimmed {
    lines.append([
      "",
      "The search ran out of time after {time_limit}, before it had finished trimming this list.",
      "Some of it may play no part in the conflict. To trim further, raise --time-limit.",
    ])
  } else if count > 1 {
    lines.append([
      "",
      "Drop any one, and the rest of these can be met. Other conflicts may remain.",
    ])
  }

  lines
}

// The requests alone may not show why they conflict, so this adds what they touch on.
fn background(wedding: Wedding, conflict: Conflict) -> List<Text> {
  var named = Set<Size>(), features = Set<Text>(), tables = Set<Size>()
  var lines: List<Text> = ["", "Bear in mind:"]
  heading_size = lines.size
  for request in conflict.requests {
    named.extend(request.guests)
    if request.wish is :needs(feature) { _ = features.add(feature) }
    if request.wish is :at(table) { _ = tables.add(table) }
  }

  for household in wedding.households {
    if household.members.any(guest => named.has(guest)) {
      lines.push("  household {household_line(wedding, household)}")
    }
  }

  for feature in features { lines.push("  {feature_line(wedding.tables, feature)}") }
  for at in tables {
    lines.push("  table {wedding.tables[at].name} has {seats(wedding.tables[at].seats)}")
  }

  if lines.size > heading_size { lines } else { [] }
}

fn feature_line(tables: [Table], feature: Text) -> Text {
  offers = tables
    .filter(table => table.features.has(feature))
    .map(table => "table {table.name} ({seats(table.seats)})")
  "\"{feature}\" is at {if offers.is_empty() { "no table" } else { offers.join(", ") }}"
}
