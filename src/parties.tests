import ./wedding_file

fn parties_in(text: Str) -> Parties {
  file = wedding_file.parse(text)
  Parties(file.wedding, file.requests)
}

test "households and together requests chain into one party" {
  parties = parties_in("""
    guests: Ann
    household Lee: Bob, Cy
    guests: Di
    household Ng: Ed, Flo
    together: Flo, Ann
    together: Cy, Ed
    """)
  expect parties.of_guest == [0, 0, 0, 1, 0, 0]
  expect parties.sizes() == [5, 1]
  expect parties.seating([7, 2]) == [7, 7, 7, 2, 7, 7]
}

test "other requests tie nobody" {
  expect parties_in("guests: Ann, Bob\napart: Ann, Bob\nneeds shade: Ann, Bob").sizes() == [1, 1]
}
