// What it means for a wedding to be just what a file's lines say.
import ./file_lines { Line, Split, name_key, parse_seats }
import ./wedding { Household, Request, Table, Wedding, Wish }

pub spec fn is_faithful(split: Split, wedding: Wedding, requests: [Request]) -> Bool {
  split.mistakes.is_empty()
    and has_the_guests(split.lines, wedding.guests)
    and has_the_households(split.lines, wedding.households, wedding.guests)
    and has_the_tables(split.lines, wedding.tables)
    and has_the_requests(split.lines, requests, wedding)
    and have_different_names(wedding.guests)
}

pub spec fn guests_on(line: Line) -> [Text] {
  if line.keyword is :guests | :household { line.items } else { [] }
}

pub spec fn has_the_guests(lines: [Line], guests: [Text]) -> Bool {
  guests == lines.flat_map(line => guests_on(line))
}

pub spec fn is_household(line: Line, household: Household, guests: [Text]) -> Bool {
  household.name == line.label
    and household.members.size == line.items.size
    and every at, member in household.members {
      member < guests.size and guests[member] == line.items[at]
    }
}

pub spec fn has_the_households(lines: [Line], households: [Household], guests: [Text]) -> Bool {
  written = lines.filter(line => line.keyword is :household)
  households.size == written.size
    and every at in 0..written.size { is_household(written[at], households[at], guests) }
}

// So a name in a request can only mean one guest.
spec fn have_different_names(guests: [Text]) -> Bool {
  every j in 0..guests.size {
    every i in 0..j { name_key(guests[i]) != name_key(guests[j]) }
  }
}

spec fn has_name(names: [Text], name: Text) -> Bool {
  any each in names { name_key(each) == name_key(name) }
}

pub spec fn is_table(line: Line, table: Table) -> Bool {
  table.name == line.label
    and line.items.size > 0
    and parse_seats(line.items[0]) == table.seats
    and (every name in line.items[1..] { has_name(table.features, name) })
    and (every feature in table.features { has_name(line.items[1..], feature) })
}

pub spec fn has_the_tables(lines: [Line], tables: [Table]) -> Bool {
  written = lines.filter(line => line.keyword is :table)
  tables.size == written.size and every at in 0..written.size { is_table(written[at], tables[at]) }
}

// The solver compares features exactly, so a need has to be spelled as the tables spell it.
pub spec fn says_wish(line: Line, wish: Wish, tables: [Table]) -> Bool {
  match wish {
    :together => line.keyword is :together
    :apart => line.keyword is :apart
    :needs(feature) => line.keyword is :needs and every table in tables {
      table.features.has(feature) == has_name(table.features, line.label)
    }
    :at(named) => line.keyword is :at and named < tables.size and every at, table in tables {
      (name_key(table.name) == name_key(line.label)) == (at == named)
    }
  }
}

pub spec fn is_request(line: Line, request: Request, wedding: Wedding) -> Bool {
  request.line == line.number
    and request.text == line.text
    and says_wish(line, request.wish, wedding.tables)
    and request.guests.size == line.items.size
    and every at, guest in request.guests {
      guest < wedding.guests.size and name_key(wedding.guests[guest]) == name_key(line.items[at])
    }
}

pub spec fn has_the_requests(lines: [Line], requests: [Request], wedding: Wedding) -> Bool {
  written = lines.filter(line => line.keyword is :together | :apart | :needs | :at)
  requests.size == written.size
    and every at in 0..written.size { is_request(written[at], requests[at], wedding) }
}
