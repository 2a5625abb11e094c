// Runs the whole command on weddings that some guests have declined.
import random
import server/scenarios { run_command, write_file }
import ./main { expect_answer, expect_kept, refusal, with_tool }
import ./model { has_seating, random_chart, random_declines, random_requests, without_guests }
import ./printout { expect_good_changes, expect_good_chart, expect_true_conflict }
import ./typist { awkward_wedding, type_chart, type_out }

test "declined guests take no seats, and what's left of a household keeps its label"
    with scenarios {
  wedding = """
    declined: ann, Eve
    table Garden: 3
    table Window: 1
    household Lee: Ann, Bob, Cy, Di
    household Ng: Eve, Fay
    household Ruiz: Ivo, Jo
    guests: Gus
    declined: Fay, Ivo, GUS
    """
  expect_answer(wedding, 0, """
    Table Garden: 3 of 3 seats
      Lee: Bob, Cy, Di

    Table Window: 1 of 1 seat
      Ruiz: Jo

    """)
}

test "requests about a declined guest ask for nothing" with scenarios {
  wedding = """
    table Garden: 2
    table Window: 1
    household Lee: Ann, Bob
    guests: Cy, Di
    needs ramp: Ann
    at Window: Ann
    together: Ann, Di
    apart: Ann, Cy
    together: Bob, Cy
    declined: Ann
    """
  expect_answer(wedding, 0, """
    Table Garden: 2 of 2 seats
      Lee: Bob
      Cy

    Table Window: 1 of 1 seat
      Di

    """)
}

test "a conflict leaves out declined guests and lapsed requests" with scenarios {
  wedding = """
    declined: Ann
    table Garden: 4
    table Window: 4
    household Lee: Ann, Bob, Cy
    guests: Di
    needs ramp: Ann
    together: Bob, Di
    apart: Cy, Di
    """
  expect_answer(wedding, 1, """
    No seating is possible. Given the households and tables, these 2 requests can't all be met:

      line 7: together: Bob, Di
      line 8: apart: Cy, Di

    Drop any one, and the rest of these can be met. Other conflicts may remain.

    Bear in mind:
      household Lee: Bob, Cy

    """)
}

test "a declined guest counts in no total" with scenarios {
  wedding = """
    table Garden: 2
    household Lee: Ann, Bob
    guests: Cy, Di
    declined: Bob
    """
  expect_answer(wedding, 1, """
    No seating is possible, even with no requests.
    The tables have 2 seats for 3 guests.

    """)
}

test "a conflict quotes a request whole, even if one of its guests has declined" with scenarios {
  wedding = """
    table Garden: 4
    household Lee: Ann, Bob
    guests: Cy
    needs ramp: Ann, Cy
    declined: Ann
    """
  expect_answer(wedding, 1, """
    No seating is possible. Given the households and tables, this request can't be met:

      line 4: needs ramp: Ann, Cy

    Bear in mind:
      "ramp" is at no table

    """)
}

test "requests that name a declined guest can still conflict over the others" with scenarios {
  wedding = """
    table A: 4
    table B: 4
    guests: Ann, Cy, Di
    apart: Ann, Cy, Di
    together: Di, Ann, Cy
    declined: Ann
    """
  expect_answer(wedding, 1, """
    No seating is possible. Given the households and tables, these 2 requests can't all be met:

      line 4: apart: Ann, Cy, Di
      line 5: together: Di, Ann, Cy

    Drop any one, and the rest of these can be met. Other conflicts may remain.

    """)
}

test "a declined guest is listed as gone, if the old chart has them" with scenarios {
  wedding = """
    table Garden: 3
    table Window: 2
    household Lee: Ann Lee, Bob Lee
    guests: Cy, Di, Eve, Fay, Gus
    at Garden: Ann Lee
    declined: Gus, ANN LEE
    """
  old_chart = """
    Table Garden: 3 of 3 seats
      Lee: ann lee, Bob Lee
      Cy

    Table Window: 2 of 2 seats
      Di
      Eve
    """
  expect_kept(wedding, old_chart, 0, """
    Table Garden: 3 of 3 seats
      Lee: Bob Lee
      Cy
      Fay

    Table Window: 2 of 2 seats
      Di
      Eve

    Changes: 0 guests moved, the fewest possible.
      Fay: new, at Garden
      Ann Lee: gone, was at Garden

    """)
}

test "what's printed is true of those who haven't declined" (seed: u32) with scenarios {
  with_tool(() => {
    var rng = random.new(seed)
    for _ in 0..4 {
      var invited = awkward_wedding(edit rng)
      declined = random_declines(edit rng, edit invited)
      typed = type_out(edit rng, invited, random_requests(edit rng, invited), declined)
      (wedding, requests) = without_guests(invited, typed.requests, declined)
      old_chart = random_chart(edit rng, invited)
      write_file("wedding", typed.text)
      fresh = run_command("wedding")
      kept = run_command("wedding --keep -", input: type_chart(edit rng, invited, old_chart))
      if wedding.guests.is_empty() {
        expect fresh == refusal("seater: wedding: there are no guests\n") and kept == fresh
      } else if has_seating(wedding, requests) {
        expect fresh.exit_code == 0 and kept.exit_code == 0
        expect_good_chart(wedding, requests, fresh.stdout)
        expect_good_changes(wedding, requests, old_chart, kept.stdout, is_fewest: true)
      } else {
        expect fresh.exit_code == 1 and kept == fresh
        expect_true_conflict(wedding, requests, fresh.stdout, is_trimmed: true)

        // The cancellations didn't spoil a wedding that could have been seated.
        expect not has_seating(invited, typed.requests)
      }
    }
  })
}
