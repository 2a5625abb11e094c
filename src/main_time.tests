// Runs the whole command against its time limit.
import server/scenarios { CommandResult, run_command, write_file }
import ./main { run_against_the_clock, sample, with_tool }
import ./printout { expect_good_changes, expect_true_conflict }
import ./reading { read_chart }
import ./wedding_file

test "running out of time has its own exit code" with scenarios {
  with_tool(() => {
    result = run_command("sample --time-limit 0s")
    expect result.exit_code == 3 and result.stdout.starts_with("The search ran out of time")
  })
}

test "with no time at all, even an easy wedding isn't decided" with scenarios {
  with_tool(() => {
    write_file("wedding", "table A: 2\nguests: Ann, Bob\n")
    expect run_command("wedding --time-limit 0s") == CommandResult {
      exit_code: 3,
      stdout: """
        The search ran out of time after 0s.
        It didn't find a seating, and it didn't prove that there's none.
        To search for longer, raise --time-limit.

        """,
    }
  })
}

test "as the time limit grows, the exit code goes from 3 to 4 to 1, and the words agree" {
  text = "{sample}\napart: Cy, Di\napart: Ed, Cy"
  file = wedding_file.parse(text)
  var exit_codes = List<Int>()
  for ms in 0..1000 {
    limit = Duration.from_ms(ms)
    result = run_against_the_clock(text, limit)
    exit_codes.push(result.exit_code)
    expect result.stdout.contains("ran out of time after {limit}") == (result.exit_code != 1)
    if result.exit_code == 3 {
      expect not result.stdout.contains("No seating is possible")
    } else {
      expect_true_conflict(file.wedding, file.requests, result.stdout, result.exit_code == 1)
    }

    if result.exit_code == 1 { break }
  }

  exit_codes.dedup()
  expect exit_codes == [3, 4, 1]
}

test "with an old chart, the exit code goes from 3 to 6 to 0, and the words agree" {
  text = "Table Hall:\n  Ann, Bob, Di\nTable Garden:\n  Cy, Zed"
  file = wedding_file.parse(sample)
  old_chart = read_chart(text, file.wedding)
  var exit_codes = List<Int>()
  for ms in 0..1000 {
    result = run_against_the_clock(text, Duration.from_ms(ms), ["sample", "--keep", "-"])
    exit_codes.push(result.exit_code)
    if result.exit_code == 3 {
      expect result.stdout.starts_with("The search ran out of time")
    } else {
      expect_good_changes(
        file.wedding,
        file.requests,
        old_chart,
        result.stdout,
        result.exit_code == 0,
      )
    }

    if result.exit_code == 0 { break }
  }

  exit_codes.dedup()
  expect exit_codes == [3, 6, 0]
}
