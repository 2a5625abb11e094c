// Words the solver's answer for the people who plan the wedding.
import printf
import ./conflict { Conflict }
import ./solver { Answer }
import ./wedding { Household, Table, Wedding }

pub fn report(wedding: Wedding, answer: Answer, time_limit: Duration) -> Text {
  lines: List<Text> = match answer {
    :seated(seating) => chart(wedding, seating)
    :impossible(conflict) if conflict.requests.is_empty() => lack_of_room(wedding)
    :impossible(conflict) => conflict_lines(conflict, time_limit) + background(wedding, conflict)
    :out_of_time => [
      "The search ran out of time after {time_limit}.",
      "It didn't find a seating, and it didn't prove that there's none.",
      "To search for longer, raise --time-limit.",
    ]
  }

  lines.map(line => "{printf.replace_control_chars(line)}\n").join("")
}

// Each table has a line for each of its households, and then for each guest who has none.
fn chart(wedding: Wedding, seating: [Size]) -> List<Text> {
  var entries = List.filled(wedding.tables.size, List<Text>()), listed = Set<Size>()
  for household in wedding.households {
    entries[seating[household.members[0]]].push("  {household_line(wedding, household)}")
    listed.extend(household.members)
  }

  for guest, name in wedding.guests {
    if not listed.has(guest) { entries[seating[guest]].push("  {name}") }
  }

  var lines = List<Text>()
  for at, table in wedding.tables {
    if at > 0 { lines.push("") }
    features = if table.features.is_empty() { "" } else { " ({table.features.join(", ")})" }
    taken = seating.count(each => each == at)
    lines.push("Table {table.name}: {taken.with_commas()} of {seats(table.seats)}{features}")
    lines.append(entries[at])
  }

  lines
}

fn household_line(wedding: Wedding, household: Household) -> Text {
  "{household.name}: {household.members.map(guest => wedding.guests[guest]).join(", ")}"
}

fn seats(count: Int) -> Text { count.with_noun("seat", "seats") }

fn lack_of_room(wedding: Wedding) -> List<Text> {
  var lines: List<Text> = ["No seating is possible, even with no requests."]
  var seat_count: i128 = 0
  for table in wedding.tables { seat_count += table.seats }
  if seat_count < wedding.guests.size {
    guests = wedding.guests.size.with_noun("guest", "guests")
    lines.push("The tables have {seats(Int(seat_count))} for {guests}.")
    return lines
  }

  lines.push("There are enough seats, but not without splitting a household.")
  for household in wedding.households {
    size = household.members.size
    if wedding.tables.all(table => table.seats < size) {
      lines.push("Household {household.name} has {size} guests, and no table is that large.")
    }
  }

  lines
}

fn conflict_lines(conflict: Conflict, time_limit: Duration) -> List<Text> {
  count = conflict.requests.size
  subject = if count == 1 { "this request can't" } else { "these {count} requests can't all" }
  var lines: List<Text> = [
    "No seating is possible. Given the households and tables, {subject} be met:",
    "",
  ]

  for request in conflict.requests { lines.push("  line {request.line}: {request.text}") }
  if not conflict.is_trimmed {
    lines.append([
      "",
      "The search ran out of time after {time_limit}, before it had finished trimming this list.",
      "Some of it may play no part in the conflict. To trim further, raise --time-limit.",
    ])
  } else if count > 1 {
    lines.append([
      "",
      "Drop any one, and the rest of these can be met. Other conflicts may remain.",
    ])
  }

  lines
}

// The requests alone may not show why they conflict, so this adds what they touch on.
fn background(wedding: Wedding, conflict: Conflict) -> List<Text> {
  var named = Set<Size>(), features = Set<Text>(), lines: List<Text> = ["", "Bear in mind:"]
  heading_size = lines.size
  for request in conflict.requests {
    named.extend(request.guests)
    if request.wish is :needs(feature) { _ = features.add(feature) }
  }

  for household in wedding.households {
    if household.members.any(guest => named.has(guest)) {
      lines.push("  household {household_line(wedding, household)}")
    }
  }

  for feature in features { lines.push("  {feature_line(wedding.tables, feature)}") }
  if lines.size > heading_size { lines } else { [] }
}

fn feature_line(tables: [Table], feature: Text) -> Text {
  offers = tables
    .filter(table => table.features.has(feature))
    .map(table => "table {table.name} ({seats(table.seats)})")
  "\"{feature}\" is at {if offers.is_empty() { "no table" } else { offers.join(", ") }}"
}
