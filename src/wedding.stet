// A wedding, and what it means for a seating to work. Every other claim is stated in these terms.
//
// A guest or a table is known by its position in the wedding's list. A seating is a list that has
// each guest's table.

// Those who have declined are only in `declined`, and not in `guests`, a household or a request.
pub data Wedding {
  guests: List<Text>,
  households: List<Household>,
  tables: List<Table>,
  declined: List<Text> = [],
}

pub data Household { name: Text, members: List<Size> }
pub data Table { name: Text, seats: Size, features: List<Text> }

pub type Wish = together | apart | needs(feature: Text) | at(table: Size)

// `line` and `text` say where and how the request was written, so that a conflict can name it.
pub data Request { wish: Wish, guests: List<Size>, line: Int = 0, text: Text = "" }

// How many times the households list this guest.
pub spec fn memberships(households: [Household], guest: Size) -> Int {
  households.sum(household => household.members.count_of(guest))
}

// Households only list the wedding's guests, and none of them twice.
pub spec fn has_separate_households(wedding: Wedding) -> Bool {
  every guest: Size {
    memberships(wedding.households, guest) <= Int(guest < wedding.guests.size)
  }
}

pub spec fn share_a_table(guests: [Size], seating: [Size]) -> Bool {
  every guest in guests {
    guest < seating.size and seating.get(guest) == seating.get(guests[0])
  }
}

pub spec fn sit_apart(guests: [Size], seating: [Size]) -> Bool {
  every j in 0..guests.size {
    every i in 0..j { seating.get(guests[i]) != seating.get(guests[j]) }
  }
}

pub spec fn have_feature(wedding: Wedding, feature: Text, guests: [Size], seating: [Size]) -> Bool {
  every guest in guests {
    seating.get(guest) is some(at)
      and wedding.tables.get(at) is some(table)
      and table.features.has(feature)
  }
}

pub spec fn sit_at(table: Size, guests: [Size], seating: [Size]) -> Bool {
  every guest in guests { seating.get(guest) == table }
}

pub spec fn honors(wedding: Wedding, request: Request, seating: [Size]) -> Bool {
  match request.wish {
    :together => share_a_table(request.guests, seating)
    :apart => sit_apart(request.guests, seating)
    :needs(feature) => have_feature(wedding, feature, request.guests, seating)
    :at(table) => sit_at(table, request.guests, seating)
  }
}

// Every guest has a table, and no table is overfilled.
pub spec fn fits(wedding: Wedding, seating: [Size]) -> Bool {
  seating.size == wedding.guests.size
    and (every at in seating { at < wedding.tables.size })
    and (every at, table in wedding.tables { seating.count(each => each == at) <= table.seats })
}

pub spec fn works(wedding: Wedding, requests: [Request], seating: [Size]) -> Bool {
  fits(wedding, seating)
    and (every household in wedding.households { share_a_table(household.members, seating) })
    and (every request in requests { honors(wedding, request, seating) })
}

pub spec fn is_workable(wedding: Wedding, requests: [Request]) -> Bool {
  any seating: List<Size> { works(wedding, requests, seating) }
}

// Checks a seating against the tables, the households and these requests.
pub fn Wedding.accepts(self, requests: [Request], seating: [Size]) -> Bool {
  claim result == works(self, requests, seating)

  @has_room_for(seating)
    and @households.all(household => are_together(household.members, seating))
    and requests.all(request => @is_honored(request, seating))
}

fn Wedding.has_room_for(self, seating: [Size]) -> Bool {
  claim result == fits(self, seating)

  if seating.size != @guests.size or seating.any(at => at >= @tables.size) { return false }
  var taken = List.filled(@tables.size, 0)
  for guest, at in seating {
    invariant every table in 0..taken.size {
      taken[table] == seating[..guest].count(each => each == table)
    }

    taken[at] += 1
  }

  every at, table in @tables { taken[at] <= table.seats }
}

fn Wedding.is_honored(self, request: Request, seating: [Size]) -> Bool {
  claim result == honors(self, request, seating)

  match request.wish {
    :together => are_together(request.guests, seating)
    :apart => are_apart(request.guests, seating)
    :needs(feature) => request.guests.all(guest => @tables[seating[guest]].features.has(feature))
    :at(table) => request.guests.all(guest => seating[guest] == table)
  }
}

fn are_together(guests: [Size], seating: [Size]) -> Bool {
  claim result == share_a_table(guests, seating)

  guests.all(guest => seating[guest] == seating[guests[0]])
}

fn are_apart(guests: [Size], seating: [Size]) -> Bool {
  claim result == sit_apart(guests, seating)

  every j in 0..guests.size {
    every i in 0..j { seating[guests[i]] != seating[guests[j]] }
  }
}
