// These tests run the real main on a simulated machine.
import random
import system { FakeDisk, FakeEnv, FakeStdin, FakeStdout }
import server/scenarios { CommandResult, run_command, write_file }
import ./conflict { Conflict }
import ./model {
  has_seating, random_chart, random_declines, random_requests, with_odd_tables, without_guests,
}
import ./printout { expect_good_changes, expect_good_chart, expect_true_conflict }
import ./reading { read_chart }
import ./ticking { TickingClock }
import ./typist { type_chart, type_out, awkward_wedding }

pub const sample = """
  table Garden: 3, near exit
  table Hall: 2
  household Lee: Ann, Bob
  guests: Cy, Di, Ed
  needs near exit: Bob
  together: Cy, Ed
  """

const sample_chart = """
  Table Garden: 3 of 3 seats (near exit)
    Lee: Ann, Bob
    Di

  Table Hall: 2 of 2 seats
    Cy
    Ed

  """

// The machine starts with the sample in a file called "sample".
pub fn with_tool(scene: fn()) {
  scenarios.run(main, autostart: false, files: [("sample", sample)], scene)
}

pub fn expect_answer(wedding: Str, exit_code: u8, stdout: Str) {
  with_tool(() => {
    expect run_command("-", input: wedding) == CommandResult { exit_code, stdout }
  })
}

// Either file may be standard input.
pub fn expect_kept(wedding: Str, old_chart: Str, exit_code: u8, stdout: Str) {
  with_tool(() => {
    write_file("wedding", wedding)
    write_file("chart", old_chart)
    expected = CommandResult { exit_code, stdout }
    expect run_command("wedding --keep chart") == expected
    expect run_command("wedding --keep -", input: old_chart) == expected
    expect run_command("- --keep chart", input: wedding) == expected
  })
}

pub fn refusal(messages: Str) -> CommandResult { CommandResult { exit_code: 2, stderr: messages } }

// A scene's clock stands still while main computes, so this calls it directly.
pub fn run_against_the_clock(
  input: Str,
  limit: Duration,
  arguments: [Text] = ["-"],
) -> CommandResult {
  var disk = FakeDisk.new()
  disk.files["sample"] = copy sample.bytes
  with Clock = TickingClock(),
      Env = FakeEnv { arguments: arguments + ["--time-limit", "{limit}"], trusts_arguments: true },
      Fs, Disk, FileInfo, FileControl = take disk,
      Stdin = FakeStdin(input),
      Stdout = FakeStdout() {
    exit_code = main()
    CommandResult { exit_code, stdout: Stdout.out.utf8_lossy() }
  }
}

test "a chart is printed, from a file or standard input" with scenarios {
  with_tool(() => {
    expect run_command("sample") == CommandResult { stdout: sample_chart }
    expect run_command("-", input: sample) == CommandResult { stdout: sample_chart }
  })
}

test "a conflict is named, and exits with 1" with scenarios {
  with_tool(() => {
    result = run_command("-", input: "{sample}\napart: Cy, Di\napart: Ed, Cy")
    expect result.exit_code == 1 and result.stderr == ""
    expect result.stdout.lines().filter(line => line.starts_with("  line"))
      == ["  line 6: together: Cy, Ed", "  line 8: apart: Ed, Cy"]
  })
}

test "a pasted name's direction marks don't show in the chart" with scenarios {
  with_tool(() => {
    expect run_command("-", input: "table 1: 2\nguests: \u{202A}Ann Lee\u{202C}, דן\u{200F}")
      == CommandResult { stdout: "Table 1: 2 of 2 seats\n  Ann Lee\n  דן\n" }
  })
}

test "what's printed is true of the wedding that was typed" (seed: u32) with scenarios {
  with_tool(() => {
    var rng = random.new(seed)
    for round in 0..8 {
      var wedding = awkward_wedding(edit rng)
      if round >= 5 { wedding = with_odd_tables(edit rng, wedding) }
      typed = type_out(edit rng, wedding, random_requests(edit rng, wedding))
      result = run_command("-", input: typed.text)
      expect result.stderr == ""
      if has_seating(wedding, typed.requests) {
        expect result.exit_code == 0
        expect_good_chart(wedding, typed.requests, result.stdout)
      } else {
        expect result.exit_code == 1
        expect_true_conflict(wedding, typed.requests, result.stdout, is_trimmed: true)
      }
    }
  })
}

test "running out of time has its own exit codes" with scenarios {
  expect exit_for(:impossible(Conflict { requests: [], is_trimmed: false })).code == 4
  with_tool(() => {
    result = run_command("sample --time-limit 0s")
    expect result.exit_code == 3 and result.stdout.starts_with("The search ran out of time")
  })
}

test "as the time limit grows, the exit code goes from 3 to 4 to 1, and the words agree" {
  text = "{sample}\napart: Cy, Di\napart: Ed, Cy"
  file = wedding_file.parse(text)
  var exit_codes = List<Int>()
  for ms in 0..1000 {
    limit = Duration.from_ms(ms)
    result = run_against_the_clock(text, limit)
    exit_codes.push(result.exit_code)
    expect result.stdout.contains("ran out of time after {limit}") == (result.exit_code != 1)
    if result.exit_code == 3 {
      expect not result.stdout.contains("No seating is possible")
    } else {
      expect_true_conflict(file.wedding, file.requests, result.stdout, result.exit_code == 1)
    }

    if result.exit_code == 1 { break }
  }

  exit_codes.dedup()
  expect exit_codes == [3, 4, 1]
}

test "with an old chart, the exit code goes from 3 to 6 to 0, and the words agree" {
  text = "Table Hall:\n  Ann, Bob, Di\nTable Garden:\n  Cy, Zed"
  file = wedding_file.parse(sample)
  old_chart = read_chart(text, file.wedding)
  var exit_codes = List<Int>()
  for ms in 0..1000 {
    result = run_against_the_clock(text, Duration.from_ms(ms), ["sample", "--keep", "-"])
    exit_codes.push(result.exit_code)
    if result.exit_code == 3 {
      expect result.stdout.starts_with("The search ran out of time")
    } else {
      expect_good_changes(
        file.wedding,
        file.requests,
        old_chart,
        result.stdout,
        result.exit_code == 0,
      )
    }

    if result.exit_code == 0 { break }
  }

  exit_codes.dedup()
  expect exit_codes == [3, 6, 0]
}

test "a file that can't be used exits with 2" with scenarios {
  with_tool(() => {
    expect run_command("x") == refusal("seater: \"x\": no such file or folder\n")
    write_file("x", "{sample}\napart: Al, Cy\napart: Cy")
    expect run_command("x") == refusal("""
      seater: x:7: there's no guest named "Al"
      seater: x:8: "apart" needs at least two guests

      """)
    write_file("x", [0xFF, 0xFE])
    expect run_command("x") == refusal("seater: x: save the file as UTF-8 text\n")
    write_file("x", "")
    expect run_command("x") == refusal("seater: x: there are no guests\n")
  })
}

test "the help shows the file's layout, and a bad command line exits with 2" with scenarios {
  with_tool(() => {
    expect run_command("--help").stdout.contains("household Lee: Ann Lee, Bob Lee")
    expect run_command("--help").stdout.contains("declined: Di")
    expect run_command("").exit_code == 2
    expect run_command("sample --time-limit soon").exit_code == 2
  })
}

test "an old chart that can't be used exits with 2" with scenarios {
  with_tool(() => {
    expect run_command("sample --keep x") == refusal("seater: \"x\": no such file or folder\n")
    write_file(
      "x",
      "Table Garden: 2 of 4 seats\n  Ann\n  Bob\n\nTable Window: 0 of 4 seats\n  ann\n",
    )
    expect run_command("sample --keep x")
      == refusal("seater: x:6: guest \"ann\" is already on line 2\n")
    expect run_command("sample --keep -", input: "\n")
      == refusal("seater: -: there are no tables\n")
    both = run_command("- --keep -", input: sample)
    expect both.exit_code == 2 and both.stdout == "" and both.stderr.contains("can't both be -")
  })
}

test "a mistake about declined guests exits with 2" with scenarios {
  with_tool(() => {
    write_file("x", "table Garden: 4\nguests: Ann, Bob, Cy\ndeclined: Ann\ndeclined: Bob, ann\n")
    expect run_command("x") == refusal("seater: x:4: \"ann\" has already declined, on line 3\n")
    write_file("x", "table Garden: 4\nguests: Ann, Bob\nat Terrace: Ann\ndeclined: Ann\n")
    expect run_command("x") == refusal("seater: x:3: there's no table named \"Terrace\"\n")
    write_file("x", "table Garden: 4\nguests: Ann, Bob\ndeclined: Ann, Bob\n")
    expect run_command("x") == refusal("seater: x: there are no guests\n")
  })
}

test "a stray space before a heading in an old chart exits with 2" with scenarios {
  with_tool(() => {
    write_file("wedding", "table A: 4\ntable B: 4\nguests: Ann, Bob, Cy, Di\n")
    write_file("x", "Table A: 2 of 4 seats\n  Ann\n  Bob\n\n Table B: 2 of 4 seats\n  Cy\n  Di\n")
    expect run_command("wedding --keep x")
      == refusal("seater: x:5: a table's heading can't be indented: remove the space before it\n")
  })
}

test "a head count exits with 2" with scenarios {
  with_tool(() => {
    advice = "may be a head count: name each guest, with commas between them"
    write_file("x", "table A: 2\nhousehold Smith: 4\n")
    expect run_command("x") == refusal("seater: x:2: \"4\" {advice}\n")
    write_file("x", "table A: 3\nguests: Cy\nhousehold Lee: Ann, 2 kids\n")
    expect run_command("x") == refusal("seater: x:3: \"2 kids\" {advice}\n")
  })
}

test "a pair in brackets or with a full-width sign exits with 2" with scenarios {
  with_tool(() => {
    advice = "may be more than one guest: name each, with commas between them"
    write_file("x", "table A: 2\nguests: Cy, Eve (and guest)\n")
    expect run_command("x") == refusal("seater: x:2: \"Eve (and guest)\" {advice}\n")
    write_file("x", "table A: 2\nguests: Cy\nhousehold Lee: Ann ＆ Bob\n")
    expect run_command("x") == refusal("seater: x:3: \"Ann ＆ Bob\" {advice}\n")
  })
}

test "names that only look like head counts or pairs take one seat each" with scenarios {
  wedding = """
    table 1: 8
    household 12: Guest 2, Guest #1
    guests: 1st Lt. Ray, Ferdinand (Andy), Andéol, Cy, Cy's plus one
    """
  expect_answer(wedding, 0, """
    Table 1: 7 of 8 seats
      12: Guest 2, Guest #1
      1st Lt. Ray
      Ferdinand (Andy)
      Andéol
      Cy
      Cy's plus one

    """)
}

test "a host for each table can leave too little room for families" {
  var text = ""
  for at in 1..=24 {
    text.add("table {at}: {if at % 2 == 1 { 8 } else { 10 }}\nguests: Host{at}\n")
  }

  for at in 1..=37 { text.add("household F{at}: A{at}, B{at}, C{at}, D{at}\n") }
  request = "apart: {List.filled_by(24, at => "Host{at + 1}").join(", ")}"
  expect run_against_the_clock("{text}{request}\n", 10s) == CommandResult {
    exit_code: 1,
    stdout: """
      No seating is possible. Given the households and tables, this request can't be met:

        line 86: {request}

      """,
  }
}

test "a file that is typed loosely is read, and its names are printed as they were listed"
    with scenarios {
  lines: List<Text> = [
    "\u{FEFF}# The room, as booked",
    "table Spare: 0",
    "table Lawn: 1200 seats, bride’s side, ramp # outdoors",
    "table Nook: 1 seat",
    "",
    "guests: Cy plus one, Guest #1, Di O’Neil",
    "household Lee: Ann Lee, Bob Lee",
    "NEEDS bride's side: ann  lee",
    "needs ramp: Bob Lee, Cy plus one, guest #1",
    "apart: di o'neil, Bob Lee",
    "",
  ]
  expect_answer(lines.join("\r\n"), 0, """
    Table Spare: 0 of 0 seats

    Table Lawn: 4 of 1,200 seats (bride’s side, ramp)
      Lee: Ann Lee, Bob Lee
      Cy plus one
      Guest #1

    Table Nook: 1 of 1 seat
      Di O’Neil

    """)
}

test "with no time at all, even an easy wedding isn't decided" with scenarios {
  with_tool(() => {
    write_file("wedding", "table A: 2\nguests: Ann, Bob\n")
    expect run_command("wedding --time-limit 0s") == CommandResult {
      exit_code: 3,
      stdout: """
        The search ran out of time after 0s.
        It didn't find a seating, and it didn't prove that there's none.
        To search for longer, raise --time-limit.

        """,
    }
  })
}

test "no request is blamed if a household is too large for every table" with scenarios {
  wedding = """
    table A: 3
    table B: 3
    household Lee: Ann, Bob, Cy, Di
    guests: Eve
    apart: Ann, Eve
    """
  expect_answer(wedding, 1, """
    No seating is possible, even with no requests.
    There are enough seats, but not without splitting a household.
    Household Lee has 4 guests, and no table is that large.

    """)
}

test "a feature is matched whole, and a conflict quotes a line without its comment" with scenarios {
  wedding = """
    table Garden: 2, ramp
    table Window: 6, ramp and shade
    household Lee: Ann, Bob
    guests: Cy, Di, Eve
    needs ramp: Ann
    together: Di, Eve
    needs ramp: Cy # uses a walker
    """
  expect_answer(wedding, 1, """
    No seating is possible. Given the households and tables, these 2 requests can't all be met:

      line 5: needs ramp: Ann
      line 7: needs ramp: Cy

    Drop any one, and the rest of these can be met. Other conflicts may remain.

    Bear in mind:
      household Lee: Ann, Bob
      "ramp" is at table Garden (2 seats)

    """)
}

test "seats that are written with a comma exit with 2" with scenarios {
  with_tool(() => {
    advice = "write the seats as one number with no comma in it, as in \"1200 seats\""
    write_file("x", "guests: Ann\ntable Hall: 1,200 seats\n")
    expect run_command("x") == refusal("seater: x:2: {advice}\n")
  })
}
