// Turns a wedding and its requests into a puzzle about parties.
import ./parties { Parties, follows, load_counts_guests, plan_of }
import ./puzzle { Puzzle, load, solves }
import ./rivals { are_mutual }
import ./wedding { Request, Wedding, have_feature, sit_apart, sit_at, works }

pub fn to_puzzle(wedding: Wedding, requests: [Request], parties: Parties) -> Puzzle {
  claim result.sizes.size == parties.leaders.size

  // Every seating that works is a solution, so an unsolvable puzzle means an impossible wedding.
  claim every seating: List<Size> {
    if is_candidate(wedding, requests, parties, seating) {
      solves(result, plan_of(parties, seating))
    }
  }

  var puzzle = without_needs(wedding, requests, parties)
  for request in requests {
    match request.wish {
      :together => {}  // The parties stand for these.
      :apart => if party_named_twice(parties, request.guests) is some(party) {
        for table in 0..wedding.tables.size { puzzle.forbid(party, table) }
      }
      :needs(feature) =>
        forbid_tables_without(edit puzzle, wedding, parties, feature, request.guests)
      :at(table) => forbid_other_tables(edit puzzle, parties, table, request.guests)
    }
  }

  puzzle
}

pub spec fn is_candidate(
  wedding: Wedding,
  requests: [Request],
  parties: Parties,
  seating: [Size],
) -> Bool {
  works(wedding, requests, seating) and follows(parties, seating, plan_of(parties, seating))
}

fn without_needs(wedding: Wedding, requests: [Request], parties: Parties) -> Puzzle {
  claim result.sizes.size == parties.leaders.size and result.room.size == wedding.tables.size
  claim every seating: List<Size> {
    if is_candidate(wedding, requests, parties, seating) {
      solves(result, plan_of(parties, seating))
    }
  }

  // No table can use more seats than there are guests, and this keeps sums of seats small.
  room: List<Size> = wedding.tables.map(table => min(table.seats, wedding.guests.size))
  sizes = parties.sizes()
  prove every seating: List<Size> {
    if is_candidate(wedding, requests, parties, seating) {
      every table in 0..room.size { load(sizes, plan_of(parties, seating), table) <= room[table] }
    }
  } by {
    prove every table in 0..room.size {
      load(sizes, plan_of(parties, seating), table) <= room[table]
    } by {
      load_counts_guests(parties.of_guest, sizes, seating, plan_of(parties, seating), table)
    }
  }

  Puzzle(sizes, room, find_rivals(requests, parties))
}

spec fn separates(rivals: [List<Size>], plan: [Size]) -> Bool {
  every party in 0..rivals.size {
    every rival in rivals[party] { plan.get(rival) != plan.get(party) }
  }
}

fn find_rivals(requests: [Request], parties: Parties) -> List<List<Size>> {
  claim are_mutual(result, parties.leaders.size)
  claim every seating: List<Size> {
    if follows(parties, seating, plan_of(parties, seating)) and every request in requests {
      if request.wish is :apart { sit_apart(request.guests, seating) }
    } {
      separates(result, plan_of(parties, seating))
    }
  }

  var rivals = List.filled(parties.leaders.size, List<Size>())
  for request in requests {
    if request.wish is :apart { add_rivals(edit rivals, parties, request.guests) }
  }

  rivals
}

fn add_rivals(edit rivals: List<List<Size>>, parties: Parties, guests: [Size]) {
  proved require are_mutual(rivals, parties.leaders.size)
  claim are_mutual(rivals, parties.leaders.size)
  claim every seating: List<Size> {
    if follows(parties, seating, plan_of(parties, seating))
        and sit_apart(guests, seating)
        and separates(old rivals, plan_of(parties, seating)) {
      separates(rivals, plan_of(parties, seating))
    }
  }

  for j in 0..guests.size {
    for i in 0..j {
      (first, second) = (parties.of_guest[guests[i]], parties.of_guest[guests[j]])
      if first != second { add_pair(edit rivals, first, second) }
    }
  }
}

fn add_pair(edit rivals: List<List<Size>>, first: Size, second: Size) {
  proved require are_mutual(rivals, rivals.size) and first != second
  claim are_mutual(rivals, old rivals.size)
  claim every plan: List<Size> {
    if separates(old rivals, plan) and plan.get(first) != plan.get(second) {
      separates(rivals, plan)
    }
  }

  rivals[first].push(second)
  rivals[second].push(first)
}

// Such a party would have to sit apart from itself, so no table suits it.
fn party_named_twice(parties: Parties, guests: [Size]) -> Size? {
  claim if result is not none {
    every seating: List<Size> {
      if follows(parties, seating, plan_of(parties, seating)) { not sit_apart(guests, seating) }
    }
  }

  for j in 0..guests.size {
    party = parties.of_guest[guests[j]]
    for i in 0..j {
      if parties.of_guest[guests[i]] == party { return party }
    }
  }

  none
}

fn forbid_tables_without(
  edit puzzle: Puzzle,
  wedding: Wedding,
  parties: Parties,
  feature: Text,
  guests: [Size],
) {
  claim puzzle.sizes == old puzzle.sizes and puzzle.room == old puzzle.room
  claim every seating: List<Size> {
    if follows(parties, seating, plan_of(parties, seating))
        and have_feature(wedding, feature, guests, seating)
        and solves(old puzzle, plan_of(parties, seating)) {
      solves(puzzle, plan_of(parties, seating))
    }
  }

  for at, table in wedding.tables {
    if table.features.has(feature) { continue }
    for guest in guests { puzzle.forbid(parties.of_guest[guest], at) }
  }
}

fn forbid_other_tables(edit puzzle: Puzzle, parties: Parties, table: Size, guests: [Size]) {
  claim puzzle.sizes == old puzzle.sizes and puzzle.room == old puzzle.room
  claim every seating: List<Size> {
    if follows(parties, seating, plan_of(parties, seating))
        and sit_at(table, guests, seating)
        and solves(old puzzle, plan_of(parties, seating)) {
      solves(puzzle, plan_of(parties, seating))
    }
  }

  for other in 0..puzzle.room.size {
    if other == table { continue }
    for guest in guests { puzzle.forbid(parties.of_guest[guest], other) }
  }
}
