import ./wedding_file

// Returns the lines of the conflict, counting from the first request.
fn conflict_in(requests: Str, time: Duration = 1m) -> (List<Int>, Bool) {
  file = wedding_file.parse("""
    {requests}
    table 1: 3, shade
    table 2: 3
    household Lee: Ann, Bob
    guests: Cy, Di, Ed
    """)
  conflict = trim(file.wedding, file.requests, 0, Clock.monotonic() + time)
  (conflict.requests.map(request => request.line), conflict.is_trimmed)
}

const triangle = """
  needs shade: Ed
  apart: Cy, Di
  together: Ed, Cy
  apart: Ann, Cy
  needs shade: Cy
  apart: Bob, Di
  """

test "requests that play no part are dropped" { expect conflict_in(triangle) == ([2, 4, 6], true) }

test "only one of two conflicts is named" {
  expect conflict_in("apart: Ann, Bob\nneeds piano: Cy") == ([2], true)
}

test "a request that's written twice is named once" {
  expect conflict_in("apart: Cy, Di\napart: Cy, Di\ntogether: Cy, Di") == ([2, 3], true)
}

test "no request is blamed if the guests don't fit anyway" {
  expect conflict_in("apart: Cy, Di\nguests: Flo, Gus\napart: Ann, Bob") == ([], true)
}

test "with no time left, the conflict isn't called trimmed" {
  expect conflict_in(triangle, time: 0s) == ([1, 2, 3, 4, 5, 6], false)
}
