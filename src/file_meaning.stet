// What it means for a wedding to be just what a file's lines say.
import ./file_lines { Line, Split }
import ./wedding { Household, Wedding }

pub spec fn is_faithful(split: Split, wedding: Wedding) -> Bool {
  split.mistakes.is_empty()
    and has_the_guests(split.lines, wedding.guests)
    and has_the_households(split.lines, wedding.households, wedding.guests)
}

pub spec fn guests_on(line: Line) -> [Text] {
  if line.keyword is :guests | :household { line.items } else { [] }
}

pub spec fn has_the_guests(lines: [Line], guests: [Text]) -> Bool {
  guests == lines.flat_map(line => guests_on(line))
}

pub spec fn is_household(line: Line, household: Household, guests: [Text]) -> Bool {
  household.name == line.label
    and household.members.size == line.items.size
    and every at, member in household.members {
      member < guests.size and guests[member] == line.items[at]
    }
}

pub spec fn has_the_households(lines: [Line], households: [Household], guests: [Text]) -> Bool {
  written = lines.filter(line => line.keyword is :household)
  households.size == written.size
    and every at in 0..written.size { is_household(written[at], households[at], guests) }
}
