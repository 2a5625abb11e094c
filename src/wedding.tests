// Ann and Bob are a household. The window table has two seats, and the other has three.
fn small_wedding() -> Wedding {
  Wedding {
    guests: ["Ann", "Bob", "Cy", "Di"],
    households: [Household { name: "Abbott", members: [0, 1] }],
    tables: [
      Table { name: "1", seats: 2, features: ["window"] },
      Table { name: "2", seats: 3, features: [] },
    ],
  }
}

test "a seating gives each guest a table that exists" {
  expect small_wedding().accepts([], [0, 0, 1, 1])
  expect not small_wedding().accepts([], [0, 0, 1])
  expect not small_wedding().accepts([], [0, 0, 1, 1, 1])
  expect not small_wedding().accepts([], [0, 0, 1, 2])
}

test "a table may be full, but not overfilled" {
  expect small_wedding().accepts([], [1, 1, 1, 0])
  expect not small_wedding().accepts([], [0, 0, 0, 1])
}

test "a household can't be split" { expect not small_wedding().accepts([], [0, 1, 0, 1]) }

test "together means that all of the guests share a table" {
  requests = [Request { wish: :together, guests: [2, 0, 1] }]
  expect small_wedding().accepts(requests, [1, 1, 1, 0])
  expect not small_wedding().accepts(requests, [1, 1, 0, 1])
}

test "apart means that no two of the guests share a table" {
  expect small_wedding().accepts([Request { wish: :apart, guests: [2, 3] }], [1, 1, 1, 0])
  expect not small_wedding().accepts([Request { wish: :apart, guests: [0, 3, 2] }], [1, 1, 1, 0])
}

test "a need is met only if each of the guests has the feature" {
  requests = [Request { wish: :needs("window"), guests: [2, 3] }]
  expect small_wedding().accepts(requests, [1, 1, 0, 0])
  expect not small_wedding().accepts(requests, [1, 1, 0, 1])
}

test "at means that each of the guests has that table" {
  requests = [Request { wish: :at(0), guests: [2, 3] }]
  expect small_wedding().accepts(requests, [1, 1, 0, 0])
  expect not small_wedding().accepts(requests, [1, 1, 0, 1])
  expect not small_wedding().accepts(requests, [0, 0, 1, 1])
}
