// Gathers the guests into parties: those whom households and `together` requests tie to one table.
import ./puzzle { load, party_load }
import ./wedding { Request, Wedding, share_a_table, works }

// A party's leader is its first guest.
pub type Parties { pub readonly of_guest: List<Size>, pub readonly leaders: List<Size> }
  claim every party in @of_guest { party < @leaders.size }

// The table that a seating gives each party's leader.
pub spec fn plan_of(parties: Parties, seating: [Size]) -> [Size] {
  parties.leaders.map(leader => seating.get(leader) else 0)
}

// The seating has each guest at the table that the plan has for their party.
pub spec fn follows(parties: Parties, seating: [Size], plan: [Size]) -> Bool {
  seating.size == parties.of_guest.size
    and plan.size == parties.leaders.size
    and every guest in 0..seating.size { seating[guest] == plan[parties.of_guest[guest]] }
}

pub fn Parties.new(wedding: Wedding, requests: [Request]) -> Parties {
  // No seating that works splits a party.
  claim every seating: List<Size> {
    if works(wedding, requests, seating) { follows(result, seating, plan_of(result, seating)) }
  }

  ties = tie_guests(wedding, requests)
  var of_guest = List<Size>(), leaders = List<Size>()
  for guest, earlier in ties.earlier {
    invariant of_guest.size == guest and every party in of_guest { party < leaders.size }
    invariant every seating: List<Size> {
      if keeps(ties, seating) {
        every each in 0..guest { seating.get(leaders[of_guest[each]]) == seating[each] }
      }
    }

    if earlier == guest {
      of_guest.push(leaders.size)
      leaders.push(guest)
    } else {
      of_guest.push(of_guest[earlier])
    }
  }

  Parties { of_guest, leaders }
}

pub fn Parties.sizes(self) -> List<Size> {
  claim result.size == @leaders.size
  claim every party in @of_guest { result[party] > 0 }
  claim every party, size in result { size == @of_guest.count(each => each == party) }

  var sizes = List.filled(@leaders.size, Size(0))
  for party in @of_guest { sizes[party] += 1 }

  sizes
}

pub fn Parties.seating(self, plan: [Size]) -> List<Size> { @of_guest.map(party => plan[party]) }

// Counting a table's guests party by party comes to the same as counting them one by one.
pub proof fn load_counts_guests(
  of_guest: [Size],
  sizes: [Size],
  seating: [Size],
  plan: [Size],
  table: Int,
) {
  require seating.size == of_guest.size, plan.size == sizes.size
  require every guest, party in of_guest { party < plan.size and seating[guest] == plan[party] }
  require every party, size in sizes { size == of_guest.count(each => each == party) }
  claim load(sizes, plan, table) == seating.count(each => each == table)
  decreases of_guest.size

  if of_guest.last() is some(party) {
    last = of_guest.size - 1
    fewer = sizes.with_item_at(party, sizes[party] - 1)
    load_counts_guests(of_guest[..last], fewer, seating[..last], plan, table)
    sum_differs_at(
      range_list(0, sizes.size),
      party,
      each => party_load(sizes, plan, table, each),
      each => party_load(fewer, plan, table, each),
    )
  }
}

// A union-find, in which each guest points to an earlier guest of the party, or else leads it. It's
// written out because its claims have to say what a tie means for a seating.
type Ties { earlier: List<Size> }
  claim every guest, earlier in @earlier { earlier <= guest }

spec fn keeps(ties: Ties, seating: [Size]) -> Bool {
  seating.size == ties.earlier.size
    and every guest in 0..seating.size { seating[ties.earlier[guest]] == seating[guest] }
}

fn tie_guests(wedding: Wedding, requests: [Request]) -> Ties {
  claim every seating: List<Size> {
    if works(wedding, requests, seating) { keeps(result, seating) }
  }

  var ties = Ties { earlier: List.filled_by(wedding.guests.size, guest => guest) }
  for household in wedding.households { ties.join(household.members) }
  for request in requests {
    if request.wish is :together { ties.join(request.guests) }
  }

  ties
}

fn Ties.join(edit self, guests: [Size]) {
  claim every seating: List<Size> {
    if keeps(old self, seating) and share_a_table(guests, seating) { keeps(self, seating) }
  }

  for guest in guests {
    (first, second) = (@leader(guests[0]), @leader(guest))
    @earlier[max(first, second)] = min(first, second)
  }
}

fn Ties.leader(self, guest: Size) -> Size {
  require guest < @earlier.size
  claim result <= guest
  claim every seating: List<Size> {
    if keeps(self, seating) { seating[result] == seating[guest] }
  }

  var at = guest
  while @earlier[at] != at { at = @earlier[at] }

  at
}
