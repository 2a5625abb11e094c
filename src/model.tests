// Small random weddings, and a slow, obvious judge of them that's written from SPEC.md and
// NOTES.md. It shares only the data types with the program.
import random
import ./chart_file { OldChart }
import ./wedding { Household, Request, Table, Wedding }

const features: List<Text> = ["exit", "ramp"]

// There are about as many seats as guests, and tables and households often look alike.
pub fn random_wedding(edit rng: random.Rng) -> Wedding {
  var wedding = Wedding { guests: [], households: [], tables: [] }
  table_count = rng.between(1, 4)
  for number in 0..table_count {
    wedding.tables.push(Table {
      name: "T{number}",
      seats: rng.between(1, 12 / max(table_count, 2)),
      features: features.filter(_ => rng.chance(0.5)),
    })
  }

  guest_count = max(wedding.tables.sum(table => table.seats) - rng.between(-1, 4), 2)
  wedding.guests = List.filled_by(guest_count, guest => "G{guest}")
  var first = 0
  while first < guest_count {
    size = min(rng.weighted([0.0, 5.0, 3.0, 1.0]) else panic("no weights"), guest_count - first)
    members = List.filled_by(size, at => Size(first + at))
    if size > 1 {
      wedding.households.push(Household { name: "H{first}", members })
    }

    first += size
  }

  wedding
}

// Gives some tables no seats or room for everyone, and may take some or all of them away.
pub fn with_odd_tables(edit rng: random.Rng, take wedding: Wedding) -> Wedding {
  for edit table in wedding.tables {
    if rng.chance(0.4) {
      table.seats = if rng.chance(0.5) { 0 } else { 999 }
    }
  }

  if rng.chance(0.3) { wedding.tables.truncate(rng.below(wedding.tables.size)) }
  wedding
}

pub fn random_requests(edit rng: random.Rng, wedding: Wedding) -> List<Request> {
  everyone = List.filled_by(wedding.guests.size, guest => Size(guest))
  var requests = List<Request>()
  for line in 0..rng.between(0, 7) {
    several = rng.sample(everyone, min(if rng.chance(0.8) { 2 } else { 3 }, everyone.size))
    requests.push(match rng.below(7) {
      0 => Request { wish: :together, guests: several, line }
      1 => Request { wish: :needs(features[rng.below(2)]), guests: several, line }
      2 => Request { wish: :needs(features[rng.below(2)]), guests: several[..1], line }
      3 if not wedding.tables.is_empty() => Request {
        wish: :at(rng.below(wedding.tables.size)),
        guests: several[..rng.between(1, 2)],
        line,
      }
      else => Request { wish: :apart, guests: several, line }
    })
  }

  requests
}

// Returns the names of some guests, or now and then all of them. Most take a seat away with them,
// so that the room is still tight.
pub fn random_declines(edit rng: random.Rng, edit wedding: Wedding) -> List<Text> {
  likelihood = if rng.chance(0.8) { 0.25 } else { 0.7 }
  declined = wedding.guests.filter(_ => rng.chance(likelihood))
  for _ in declined {
    edit table = wedding.tables[rng.below(wedding.tables.size)]
    if table.seats > 0 and rng.chance(0.7) { table.seats -= 1 }
  }

  declined
}

// What's left if these names are deleted wherever they appear.
pub fn without_guests(
  wedding: Wedding,
  requests: [Request],
  declined: [Text],
) -> (Wedding, List<Request>) {
  guests = wedding.guests.filter(name => not declined.has(name))
  households = wedding.households
    .map(each => Household { ..each, members: positions_in(guests, wedding, each.members) })
    .filter(each => not each.members.is_empty())
  left = requests
    .map(each => Request { ..each, guests: positions_in(guests, wedding, each.guests) })
    .filter(each => match each.wish {
      :together | :apart => each.guests.size >= 2
      :needs(_) | :at(_) => each.guests.size >= 1
    })

  (Wedding { guests, households, tables: wedding.tables, declined }, left)
}

fn positions_in(names: [Text], wedding: Wedding, guests: [Size]) -> List<Size> {
  guests.filter_map(guest => names.find(wedding.guests[guest]))
}

// It may split households and overfill tables, lack some guests, and have a guest or a table that's
// gone.
pub fn random_chart(edit rng: random.Rng, wedding: Wedding) -> OldChart {
  tables = wedding.tables.map(table => table.name)
    + if rng.chance(0.3) or wedding.tables.is_empty() { ["Old table"] } else { [] }
  var places = List<(Text, Text)>(), at = 0
  for guest in wedding.guests + ["Old friend", "Old flame"] {
    if rng.chance(0.6) { at = rng.below(tables.size) }
    if rng.chance(0.85) { places.push((guest, tables[at])) }
  }

  rng.shuffle(edit places)
  OldChart { table_of: Map.of_pairs(places.sorted_by(place => place.1[..])) }
}

// `seating` may have tables for just the first few guests.
pub fn moved_count(wedding: Wedding, chart: OldChart, seating: [Size]) -> Int {
  chart.table_of.count((name, table) => {
    wedding.guests.find(name) is some(guest)
      and seating.get(guest) is some(at)
      and wedding.tables[at].name != table
  })
}

// Tries each table for each guest in turn. Returns none if no seating moves fewer than `below`.
pub fn fewest_moves(
  wedding: Wedding,
  requests: [Request],
  chart: OldChart,
  start: [Size] = [],
  below: Int = Int.max_value(),
) -> Int? {
  moved = moved_count(wedding, chart, start)
  if moved >= below or not is_good_so_far(wedding, requests, start) { return none }
  if start.size == wedding.guests.size { return moved }
  var fewest: Int? = none
  for table in 0..wedding.tables.size {
    fewest =
      fewest_moves(wedding, requests, chart, start + [Size(table)], fewest else below) else fewest
  }

  fewest
}

pub fn is_good(wedding: Wedding, requests: [Request], seating: [Size]) -> Bool {
  seating.size == wedding.guests.size and is_good_so_far(wedding, requests, seating)
}

// Tries each table for each guest in turn.
pub fn has_seating(wedding: Wedding, requests: [Request], start: [Size] = []) -> Bool {
  if not is_good_so_far(wedding, requests, start) { return false }
  if start.size == wedding.guests.size { return true }
  for table in 0..wedding.tables.size {
    if has_seating(wedding, requests, start + [Size(table)]) { return true }
  }

  false
}

// `seating` has tables for the first few guests.
fn is_good_so_far(wedding: Wedding, requests: [Request], seating: [Size]) -> Bool {
  seating.all(table => seating.count(other => other == table) <= wedding.tables[table].seats)
    and wedding.households.all(household => Set.of(tables_of(household.members, seating)).size <= 1)
    and requests.all(request => {
      tables = tables_of(request.guests, seating)
      match request.wish {
        :together => Set.of(tables).size <= 1
        :apart => Set.of(tables).size == tables.size
        :needs(feature) => tables.all(table => wedding.tables[table].features.has(feature))
        :at(named) => tables.all(table => table == named)
      }
    })
}

fn tables_of(guests: [Size], seating: [Size]) -> List<Size> {
  guests.filter_map(guest => seating.get(guest))
}
