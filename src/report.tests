import ./wedding_file { WeddingFile }

fn sample() -> WeddingFile {
  wedding_file.parse("""
    table Garden: 4, shade, near exit
    table 2: 1
    table 3: 2
    guests: Cy, Di
    household Lee: Ann, Bob
    needs shade: Cy, Ann
    apart: Cy, Bob
    needs piano: Di
    """)
}

fn shown(answer: Answer) -> Text { report(sample().wedding, answer, 5s) }

fn shown_without_requests(text: Str) -> Text {
  conflict = Conflict { requests: [], is_trimmed: true }
  report(wedding_file.parse(text).wedding, :impossible(conflict), 5s)
}

test "a chart goes table by table, and has the empty ones too" {
  expect shown(:seated([0, 1, 0, 0])) == """
    Table Garden: 3 of 4 seats (shade, near exit)
      Lee: Ann, Bob
      Cy

    Table 2: 1 of 1 seat
      Di

    Table 3: 0 of 2 seats

    """
}

test "changes that may not be the fewest say so" {
  found = Reseating {
    seating: [0, 1, 0, 0],
    changes: [:moved("Cy", "2", "Garden"), :new("Di", "2")],
    is_fewest: false,
  }

  expect shown(:reseated(found)) == shown(:seated(found.seating)) + """

    Changes: 1 guest moved. Time ran out, so fewer may be possible.
      Cy: from 2 to Garden
      Di: new, at 2

    """
}

test "a conflict names its lines, and the households and features behind them" {
  conflict = Conflict { requests: sample().requests[..2], is_trimmed: true }
  expect shown(:impossible(conflict)) == """
    No seating is possible. Given the households and tables, these 2 requests can't all be met:

      line 6: needs shade: Cy, Ann
      line 7: apart: Cy, Bob

    Drop any one, and the rest of these can be met. Other conflicts may remain.

    Bear in mind:
      household Lee: Ann, Bob
      "shade" is at table Garden (4 seats)

    """
}

test "a feature that no table has is pointed out" {
  conflict = Conflict { requests: sample().requests[2..], is_trimmed: true }
  expect shown(:impossible(conflict)) == """
    No seating is possible. Given the households and tables, this request can't be met:

      line 8: needs piano: Di

    Bear in mind:
      "piano" is at no table

    """
}

test "the tables that `at` lines name come last, once each, in the order of those lines" {
  file = wedding_file.parse("""
    table Garden: 4
    table Window: 1, shade
    guests: Ann, Bob, Cy
    at window: Ann
    at Garden: Bob
    at Window: Cy
    needs shade: Bob
    """)
  conflict = Conflict { requests: file.requests, is_trimmed: false }
  expect report(file.wedding, :impossible(conflict), 5s).ends_with("""
    Bear in mind:
      "shade" is at table Window (1 seat)
      table Window has 1 seat
      table Garden has 4 seats

    """)
}

test "a conflict that isn't trimmed doesn't promise that dropping one request helps" {
  text = shown(:impossible(Conflict { requests: sample().requests, is_trimmed: false }))
  expect text.contains("ran out of time after 5s, before it had finished trimming")
  expect not text.contains("Drop any one")
}

test "running out of time isn't called impossible" {
  expect shown(:out_of_time) == """
    The search ran out of time after 5s.
    It didn't find a seating, and it didn't prove that there's none.
    To search for longer, raise --time-limit.

    """
}

test "when no request is to blame, the seats or the households are" {
  expect shown_without_requests("table 1: 2\nguests: Ann, Bob, Cy")
    == "No seating is possible, even with no requests.\nThe tables have 2 seats for 3 guests.\n"
  expect shown_without_requests("table 1: 2\ntable 2: 1\nhousehold Lee: Ann, Bob, Cy") == """
    No seating is possible, even with no requests.
    There are enough seats, but not without splitting a household.
    Household Lee has 3 guests, and no table is that large.

    """
}

test "a household that just fills a table isn't called too large" {
  text = "table 1: 2\ntable 2: 1\ntable 3: 1\nhousehold A: Al, Ann\nhousehold B: Bo, Bob"
  expect shown_without_requests(text).ends_with("but not without splitting a household.\n")
}

test "a name can't send controls to the terminal" {
  file = wedding_file.parse("table 1: 1\nguests: A\u{1B}[2Jnn")
  expect report(file.wedding, :seated([0]), 5s) == "Table 1: 1 of 1 seat\n  A\u{FFFD}[2Jnn\n"
}
