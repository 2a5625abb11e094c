import random
import ./model { has_seating, is_good, random_requests, random_wedding }

test "an attempt with ample steps agrees with trying every seating" {
  var rng = random.new(1), possible = 0, impossible = 0
  for _ in 0..1000 {
    wedding = random_wedding(edit rng)
    requests = random_requests(edit rng, wedding)
    outcome = attempt(wedding, requests, 30, Clock.monotonic() + 1m)
    if has_seating(wedding, requests) {
      expect outcome is :found(seating) and is_good(wedding, requests, seating)
      possible += 1
    } else {
      expect outcome == :impossible
      impossible += 1
    }
  }

  expect possible > 200 and impossible > 200
}
