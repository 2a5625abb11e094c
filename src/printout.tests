// Reads what the command printed, as its user would, and judges that by trying every seating.
import ./chart_file { OldChart }
import ./model { fewest_moves, has_seating, is_good, moved_count }
import ./wedding { Request, Table, Wedding }

pub fn expect_good_chart(wedding: Wedding, requests: [Request], printed: Str) {
  expect is_good(wedding, requests, seating_in(wedding, printed))
}

fn seating_in(wedding: Wedding, printed: Str) -> List<Size> {
  blocks = printed.split_text("\n\n").list()
  expect blocks.size == wedding.tables.size
  var table_of = Map<Text, Size>()
  for at, block in blocks {
    lines = block.lines()
    names = lines[1..].flat_map(row => guests_on(wedding, row))
    expect lines[0] == heading(wedding.tables[at], names.size)
    for name in names {
      expect wedding.guests.has(name) and not table_of.has(name)
      table_of[name] = at
    }
  }

  wedding.guests.filter_map(name => table_of.get(name))
}

pub fn expect_good_changes(
  wedding: Wedding,
  requests: [Request],
  chart: OldChart,
  printed: Str,
  is_fewest: Bool,
) {
  (top, changes) = printed.cut_text("\n\nChanges: ")
  seating = seating_in(wedding, top)
  expect is_good(wedding, requests, seating)
  moved = moved_count(wedding, chart, seating)
  if is_fewest { expect fewest_moves(wedding, requests, chart) == moved }

  var expected = if moved == 1 { "1 guest moved" } else { "{moved} guests moved" }
  expected.add(
    if is_fewest {
      ", the fewest possible.\n"
    } else {
      ". Time ran out, so fewer may be possible.\n"
    }
  )
  for guest, name in wedding.guests {
    table = wedding.tables[seating[guest]].name
    if not chart.table_of.has(name) {
      expected.add("  {name}: new, at {table}\n")
    } else if chart.table_of[name] != table {
      expected.add("  {name}: from {chart.table_of[name]} to {table}\n")
    }
  }

  for name, table in chart.table_of {
    if not wedding.guests.has(name) { expected.add("  {name}: gone, was at {table}\n") }
  }

  expect changes == expected
}

fn heading(table: Table, taken: Int) -> Text {
  features = if table.features.is_empty() { "" } else { " ({table.features.join(", ")})" }
  "Table {table.name}: {taken} of {seats(table.seats)}{features}"
}

fn seats(count: Int) -> Text {
  if count == 1 { "1 seat" } else { "{count} seats" }
}

// A row is a whole household under its own name, or else a guest who has none.
fn guests_on(wedding: Wedding, row: Str) -> List<Text> {
  expect row.starts_with("  ")
  (first, rest) = row[2..].cut_text(": ")
  list = rest else {
    expect wedding.households.all(each => each.members.all(guest => wedding.guests[guest] != first))
    return [first]
  }

  names = list.split_text(", ").map(name => Text(name))
  expect wedding.households.any(
    each => each.name == first and each.members.map(guest => wedding.guests[guest]) == names
  )
  names
}

pub fn expect_true_conflict(wedding: Wedding, requests: [Request], printed: Str, is_trimmed: Bool) {
  expect printed.starts_with("No seating is possible")
  rows = printed.lines().filter(line => line.starts_with("  line ")).map(line => Text(line))
  named = requests.filter(request => rows.has(row_for(request)))
  expect rows == named.map(request => row_for(request))
  expect not has_seating(wedding, named)
  if named.size > 1 { expect printed.contains("these {named.size} requests") }

  expect printed.contains("even with no requests") == named.is_empty()
  if named.is_empty() {
    expect_true_lack_of_room(wedding, printed)
  } else {
    expect_true_background(wedding, named, printed.cut_text("Bear in mind:\n").1 else "")
  }

  expect printed.contains("ran out of time") == not is_trimmed
  expect printed.contains("Drop any one") == (is_trimmed and named.size > 1)
  if is_trimmed {
    expect named.all(dropped => has_seating(wedding, named.filter(request => request != dropped)))
  }
}

fn row_for(request: Request) -> Text { "  line {request.line}: {request.text}" }

fn expect_true_lack_of_room(wedding: Wedding, printed: Str) {
  total = wedding.tables.sum(table => table.seats)
  expect printed.contains("There are enough seats") == (total >= wedding.guests.size)
  if total < wedding.guests.size {
    guests = if wedding.guests.size == 1 { "1 guest" } else { "{wedding.guests.size} guests" }
    expect printed.contains("The tables have {seats(total)} for {guests}.")
    return
  }

  largest = wedding.tables.map(table => table.seats).max() else 0
  for household in wedding.households {
    size = household.members.size
    expect printed.contains("Household {household.name} has {size} guests") == (size > largest)
  }
}

// It has the households, the features and the tables that the requests touch on, and nothing else.
fn expect_true_background(wedding: Wedding, named: [Request], background: Str) {
  var expected = Set<Text>()
  for request in named {
    for household in wedding.households {
      if not household.members.any(guest => request.guests.has(guest)) { continue }
      names = household.members.map(guest => wedding.guests[guest]).join(", ")
      _ = expected.add("  household {household.name}: {names}")
    }

    if request.wish is :at(at) {
      _ = expected.add("  table {wedding.tables[at].name} has {seats(wedding.tables[at].seats)}")
    }

    :needs(feature) = request.wish else continue
    offers = wedding.tables.filter(table => table.features.has(feature))
    places = offers.map(table => "table {table.name} ({seats(table.seats)})").join(", ")
    _ = expected.add("  \"{feature}\" is at {if offers.is_empty() { "no table" } else { places }}")
  }

  expect background.lines().map(line => Text(line)).sorted() == expected.keys().sorted()
}
