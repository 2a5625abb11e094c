// These tests run the real main on a simulated machine, and cover its plain charts and conflicts.
// The main_*.tests files cover its other subjects, with the helpers that are here.
import random
import system { FakeDisk, FakeEnv, FakeStdin, FakeStdout }
import server/scenarios { CommandResult, run_command, write_file }
import ./conflict { Conflict }
import ./model { has_seating, random_requests, with_odd_tables }
import ./printout { expect_good_chart, expect_true_conflict }
import ./ticking { TickingClock }
import ./typist { awkward_wedding, type_out }

pub const sample = """
  table Garden: 3, near exit
  table Hall: 2
  household Lee: Ann, Bob
  guests: Cy, Di, Ed
  needs near exit: Bob
  together: Cy, Ed
  """

const sample_chart = """
  Table Garden: 3 of 3 seats (near exit)
    Lee: Ann, Bob
    Di

  Table Hall: 2 of 2 seats
    Cy
    Ed

  """

// The machine starts with the sample in a file called "sample".
pub fn with_tool(scene: fn()) {
  scenarios.run(main, autostart: false, files: [("sample", sample)], scene)
}

pub fn expect_answer(wedding: Str, exit_code: u8, stdout: Str) {
  with_tool(() => {
    expect run_command("-", input: wedding) == CommandResult { exit_code, stdout }
  })
}

// Either file may be standard input.
pub fn expect_kept(wedding: Str, old_chart: Str, exit_code: u8, stdout: Str) {
  with_tool(() => {
    write_file("wedding", wedding)
    write_file("chart", old_chart)
    expected = CommandResult { exit_code, stdout }
    expect run_command("wedding --keep chart") == expected
    expect run_command("wedding --keep -", input: old_chart) == expected
    expect run_command("- --keep chart", input: wedding) == expected
  })
}

pub fn refusal(messages: Str) -> CommandResult { CommandResult { exit_code: 2, stderr: messages } }

// A scene's clock stands still while main computes, so this calls it directly.
pub fn run_against_the_clock(
  input: Str,
  limit: Duration,
  arguments: [Text] = ["-"],
) -> CommandResult {
  var disk = FakeDisk.new()
  disk.files["sample"] = copy sample.bytes
  with Clock = TickingClock(),
      Env = FakeEnv { arguments: arguments + ["--time-limit", "{limit}"], trusts_arguments: true },
      Fs, Disk, FileInfo, FileControl = take disk,
      Stdin = FakeStdin(input),
      Stdout = FakeStdout() {
    exit_code = main()
    CommandResult { exit_code, stdout: Stdout.out.utf8_lossy() }
  }
}

test "the help shows the file's layout, and a bad command line exits with 2" with scenarios {
  with_tool(() => {
    expect run_command("--help").stdout.contains("household Lee: Ann Lee, Bob Lee")
    expect run_command("--help").stdout.contains("declined: Di")
    expect run_command("").exit_code == 2
    expect run_command("sample --time-limit soon").exit_code == 2
  })
}

test "a chart is printed, from a file or standard input" with scenarios {
  with_tool(() => {
    expect run_command("sample") == CommandResult { stdout: sample_chart }
    expect run_command("-", input: sample) == CommandResult { stdout: sample_chart }
  })
}

test "a file that is typed loosely is read, and its names are printed as they were listed"
    with scenarios {
  lines: List<Text> = [
    "\u{FEFF}# The room, as booked",
    "table Spare: 0",
    "table Lawn: 1200 seats, bride’s side, ramp # outdoors",
    "table Nook: 1 seat",
    "",
    "guests: Cy plus one, Guest #1, Di O’Neil",
    "household Lee: Ann Lee, Bob Lee",
    "NEEDS bride's side: ann  lee",
    "needs ramp: Bob Lee, Cy plus one, guest #1",
    "apart: di o'neil, Bob Lee",
    "",
  ]
  expect_answer(lines.join("\r\n"), 0, """
    Table Spare: 0 of 0 seats

    Table Lawn: 4 of 1,200 seats (bride’s side, ramp)
      Lee: Ann Lee, Bob Lee
      Cy plus one
      Guest #1

    Table Nook: 1 of 1 seat
      Di O’Neil

    """)
}

test "a pasted name's direction marks don't show in the chart" with scenarios {
  with_tool(() => {
    expect run_command("-", input: "table 1: 2\nguests: \u{202A}Ann Lee\u{202C}, דן\u{200F}")
      == CommandResult { stdout: "Table 1: 2 of 2 seats\n  Ann Lee\n  דן\n" }
  })
}

test "names that only look like head counts or pairs take one seat each" with scenarios {
  wedding = """
    table 1: 8
    household 12: Guest 2, Guest #1
    guests: 1st Lt. Ray, Ferdinand (Andy), Andéol, Cy, Cy's plus one
    """
  expect_answer(wedding, 0, """
    Table 1: 7 of 8 seats
      12: Guest 2, Guest #1
      1st Lt. Ray
      Ferdinand (Andy)
      Andéol
      Cy
      Cy's plus one

    """)
}

test "a conflict is named, and exits with 1" with scenarios {
  with_tool(() => {
    result = run_command("-", input: "{sample}\napart: Cy, Di\napart: Ed, Cy")
    expect result.exit_code == 1 and result.stderr == ""
    expect result.stdout.lines().filter(line => line.starts_with("  line"))
      == ["  line 6: together: Cy, Ed", "  line 8: apart: Ed, Cy"]
  })
}

test "a feature is matched whole, and a conflict quotes a line without its comment" with scenarios {
  wedding = """
    table Garden: 2, ramp
    table Window: 6, ramp and shade
    household Lee: Ann, Bob
    guests: Cy, Di, Eve
    needs ramp: Ann
    together: Di, Eve
    needs ramp: Cy # uses a walker
    """
  expect_answer(wedding, 1, """
    No seating is possible. Given the households and tables, these 2 requests can't all be met:

      line 5: needs ramp: Ann
      line 7: needs ramp: Cy

    Drop any one, and the rest of these can be met. Other conflicts may remain.

    Bear in mind:
      household Lee: Ann, Bob
      "ramp" is at table Garden (2 seats)

    """)
}

test "no request is blamed if a household is too large for every table" with scenarios {
  wedding = """
    table A: 3
    table B: 3
    household Lee: Ann, Bob, Cy, Di
    guests: Eve
    apart: Ann, Eve
    """
  expect_answer(wedding, 1, """
    No seating is possible, even with no requests.
    There are enough seats, but not without splitting a household.
    Household Lee has 4 guests, and no table is that large.

    """)
}

test "a host for each table can leave too little room for families" {
  var text = ""
  for at in 1..=24 {
    text.add("table {at}: {if at % 2 == 1 { 8 } else { 10 }}\nguests: Host{at}\n")
  }

  for at in 1..=37 { text.add("household F{at}: A{at}, B{at}, C{at}, D{at}\n") }
  request = "apart: {List.filled_by(24, at => "Host{at + 1}").join(", ")}"
  expect run_against_the_clock("{text}{request}\n", 10s) == CommandResult {
    exit_code: 1,
    stdout: """
      No seating is possible. Given the households and tables, this request can't be met:

        line 86: {request}

      """,
  }
}

test "a conflict that isn't trimmed exits with 4" {
  expect exit_for(:impossible(Conflict { requests: [], is_trimmed: false })).code == 4
}

test "what's printed is true of the wedding that was typed" (seed: u32) with scenarios {
  with_tool(() => {
    var rng = random.new(seed)
    for round in 0..8 {
      var wedding = awkward_wedding(edit rng)
      if round >= 5 { wedding = with_odd_tables(edit rng, wedding) }
      typed = type_out(edit rng, wedding, random_requests(edit rng, wedding))
      result = run_command("-", input: typed.text)
      expect result.stderr == ""
      if has_seating(wedding, typed.requests) {
        expect result.exit_code == 0
        expect_good_chart(wedding, typed.requests, result.stdout)
      } else {
        expect result.exit_code == 1
        expect_true_conflict(wedding, typed.requests, result.stdout, is_trimmed: true)
      }
    }
  })
}
