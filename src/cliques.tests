test "a clique is found once, without the rivals of only some of its members" {
  rivals: List<List<Size>> = [
    [1, 2],
    [0, 2, 3, 4, 5],
    [0, 1, 3, 4, 5],
    [1, 2, 4, 5],
    [1, 2, 3, 5],
    [1, 2, 3, 4],
  ]
  expect find(rivals, Clock.monotonic() + 1m).map(each => each.sorted()) == [[1, 2, 3, 4, 5]]
  expect find(rivals, Clock.monotonic()) == []
}

test "all cliques are kept, but only the three largest of those with 8 or more are priced" {
  everyone = List.filled_by(50, party => Size(party))
  rivals = everyone.map(party => everyone.filter(other => other != party))
  all: List<List<Size>> = [
    everyone[..7],
    everyone[7..15],
    everyone[15..24],
    everyone[24..35],
    everyone[35..45],
  ]
  cliques = Cliques(rivals, all)
  expect cliques.all == all
  expect all.map(clique => cliques.of_party[clique[0]]) == [none, none, 2, 0, 1]
  expect not Cliques(rivals, all[..1]).has_priced() and Cliques(rivals, all[..2]).has_priced()
}
