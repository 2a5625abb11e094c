// What it means for a wedding to be just what a file's lines say.
import ./file_lines { Line, Split }
import ./seats { parse_seats }
import ./typed_text { name_key }
import ./wedding { Household, Request, Table, Wedding, Wish }

pub spec fn is_faithful(split: Split, wedding: Wedding, requests: [Request]) -> Bool {
  split.mistakes.is_empty()
    and has_the_guests(split.lines, split.lines, wedding)
    and has_the_households(split.lines, split.lines, wedding.households, wedding.guests)
    and has_the_tables(split.lines, wedding.tables)
    and has_the_requests(split.lines, split.lines, requests, wedding)
    and have_different_names(wedding.guests)
    and have_different_names(wedding.declined)
    and every line in split.lines { has_known_names(line, wedding) }
}

// `file` is all of the lines, here and below, since a `declined` line may be anywhere.
pub spec fn declines(file: [Line], key: Text) -> Bool {
  any line in file {
    line.keyword is :declined and any name in line.items { name_key(name) == key }
  }
}

pub spec fn coming(names: [Text], file: [Line]) -> [Text] {
  names.filter(name => not declines(file, name_key(name)))
}

pub spec fn not_coming(names: [Text], file: [Line]) -> [Text] {
  names.filter(name => declines(file, name_key(name)))
}

pub spec fn guests_on(line: Line, file: [Line]) -> [Text] {
  if line.keyword is :guests | :household { coming(line.items, file) } else { [] }
}

pub spec fn absent_on(line: Line, file: [Line]) -> [Text] {
  if line.keyword is :guests | :household { not_coming(line.items, file) } else { [] }
}

pub spec fn has_the_guests(lines: [Line], file: [Line], wedding: Wedding) -> Bool {
  wedding.guests == lines.flat_map(line => guests_on(line, file))
    and wedding.declined == lines.flat_map(line => absent_on(line, file))
}

pub proof fn nobody_is_left_out(lines: [Line], file: [Line]) {
  claim every line in lines {
    if line.keyword is :guests | :household {
      every name in line.items {
        lines.flat_map(each => guests_on(each, file)).has(name) or declines(file, name_key(name))
      }
    }
  }

  decreases lines.size

  if not lines.is_empty() { nobody_is_left_out(lines[..lines.size - 1], file) }
}

pub spec fn is_household(line: Line, file: [Line], household: Household, guests: [Text]) -> Bool {
  names = coming(line.items, file)
  household.name == line.label
    and household.members.size == names.size
    and every at, member in household.members {
      member < guests.size and guests[member] == names[at]
    }
}

pub spec fn has_the_households(
  lines: [Line],
  file: [Line],
  households: [Household],
  guests: [Text],
) -> Bool {
  written = lines.filter(line => line.keyword is :household and coming(line.items, file).size > 0)
  households.size == written.size
    and every at in 0..written.size { is_household(written[at], file, households[at], guests) }
}

// So a name in a request can only mean one guest.
pub spec fn have_different_names(guests: [Text]) -> Bool {
  every j in 0..guests.size {
    every i in 0..j { name_key(guests[i]) != name_key(guests[j]) }
  }
}

pub spec fn has_name(names: [Text], name: Text) -> Bool {
  any each in names { name_key(each) == name_key(name) }
}

pub spec fn are_invited(names: [Text], wedding: Wedding) -> Bool {
  every name in names {
    has_name(wedding.guests, name) or has_name(wedding.declined, name)
  }
}

// This covers the lines that make no request, because they decline guests or have lapsed.
pub spec fn has_known_names(line: Line, wedding: Wedding) -> Bool {
  (line.keyword is :table | :household | :guests or are_invited(line.items, wedding))
    and if line.keyword is :at {
      any table in wedding.tables { name_key(table.name) == name_key(line.label) }
    }
}

pub spec fn is_table(line: Line, table: Table) -> Bool {
  table.name == line.label
    and line.items.size > 0
    and parse_seats(line.items[0]) == table.seats
    and (every name in line.items[1..] { has_name(table.features, name) })
    and (every feature in table.features { has_name(line.items[1..], feature) })
}

pub spec fn has_the_tables(lines: [Line], tables: [Table]) -> Bool {
  written = lines.filter(line => line.keyword is :table)
  tables.size == written.size and every at in 0..written.size { is_table(written[at], tables[at]) }
}

// The solver compares features exactly, so a need has to be spelled as the tables spell it.
pub spec fn says_wish(line: Line, wish: Wish, tables: [Table]) -> Bool {
  match wish {
    :together => line.keyword is :together
    :apart => line.keyword is :apart
    :needs(feature) => line.keyword is :needs and every table in tables {
      table.features.has(feature) == has_name(table.features, line.label)
    }
    :at(named) => line.keyword is :at and named < tables.size and every at, table in tables {
      (name_key(table.name) == name_key(line.label)) == (at == named)
    }
  }
}

pub spec fn are_the_positions(positions: [Size], names: [Text], guests: [Text]) -> Bool {
  positions.size == names.size and every at, guest in positions {
    guest < guests.size and name_key(guests[guest]) == name_key(names[at])
  }
}

pub spec fn is_request(line: Line, file: [Line], request: Request, wedding: Wedding) -> Bool {
  request.line == line.number
    and request.text == line.text
    and says_wish(line, request.wish, wedding.tables)
    and are_the_positions(request.guests, coming(line.items, file), wedding.guests)
}

pub spec fn asks_something(line: Line, file: [Line]) -> Bool {
  match line.keyword {
    :together | :apart => coming(line.items, file).size >= 2
    :needs | :at => coming(line.items, file).size >= 1
    :table | :household | :guests | :declined => false
  }
}

pub spec fn has_the_requests(
  lines: [Line],
  file: [Line],
  requests: [Request],
  wedding: Wedding,
) -> Bool {
  written = lines.filter(line => asks_something(line, file))
  requests.size == written.size
    and every at in 0..written.size { is_request(written[at], file, requests[at], wedding) }
}
