import random
import ./model { has_seating, is_good, random_requests, random_wedding }
import ./wedding_file

test "an attempt with ample steps agrees with trying every seating" {
  var rng = random.new(1), possible = 0, impossible = 0
  for _ in 0..1000 {
    wedding = random_wedding(edit rng)
    requests = random_requests(edit rng, wedding)
    verdict = attempt(wedding, requests, 30, Clock.monotonic() + 1m)
    careful = search_wedding(wedding, requests, 30, Clock.monotonic() + 1m, is_careful: true)
    if has_seating(wedding, requests) {
      expect careful is :seated(other) and is_good(wedding, requests, other)
      expect verdict is :seated(seating) and is_good(wedding, requests, seating)
      possible += 1
    } else {
      expect verdict == :impossible and careful == :impossible
      impossible += 1
    }
  }

  expect possible > 200 and impossible > 200
}

test "requests that play no part don't hide that the households can't be packed" {
  // Twelve fours and ten threes need nine tables of ten.
  var text = ""
  for table in 0..8 { text.add("table {table}: 10\n") }
  for at in 0..22 {
    text.add("household {at}: A{at}, B{at}, C{at}{if at < 12 { ", D{at}" } else { "" }}\n")
    text.add("apart: A{at}, A{(at + 5) % 22}\n")
  }

  file = wedding_file.parse(text)
  deadline = Clock.monotonic() + 1m
  expect search_wedding(file.wedding, file.requests, 3, deadline) == :undecided
  expect attempt(file.wedding, file.requests, 3, deadline) == :impossible
}
