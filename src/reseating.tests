import random
import ./model { fewest_moves, is_good, moved_count, random_chart, random_requests, random_wedding }
import ./solver { solve }

test "given time, the moves are as few as trying every seating can make them" (seed: u32) {
  var rng = random.new(seed)
  for _ in 0..10 {
    wedding = random_wedding(edit rng)
    requests = random_requests(edit rng, wedding)
    chart = random_chart(edit rng, wedding)
    :seated(first) = solve(wedding, requests, 1m) else continue
    found = improve(wedding, requests, chart, first, Clock.monotonic() + 1m)
    expect found.is_fewest and is_good(wedding, requests, found.seating)
    expect moved_count(wedding, chart, found.seating) == fewest_moves(wedding, requests, chart)
  }
}

test "with no time left, only a seating that moves nobody is called the fewest" (seed: u32) {
  var rng = random.new(seed)
  wedding = random_wedding(edit rng)
  chart = random_chart(edit rng, wedding)
  :seated(first) = solve(wedding, [], 1m) else return
  found = improve(wedding, [], chart, first, Clock.monotonic())
  expect found.seating == first and found.is_fewest == (moved_count(wedding, chart, first) == 0)
}
