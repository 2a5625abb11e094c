import ./wedding_file

test "each round has twice the steps of the one before" {
  file = wedding_file.parse("table 1: 4\nhousehold Lee: Ann, Bob\nguests: Cy")
  deadline = Clock.monotonic() + 1m
  (round, expected) = each((0, 25), (1, 50), (3, 200))
  setup = Setup(file.wedding, file.requests, round, deadline, steps: 5, steps_per_party: 10)
  expect setup.budget.steps == expected
}
