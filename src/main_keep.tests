// Runs the whole command with `--keep`.
import random
import server/scenarios { CommandResult, run_command, write_file }
import ./main { expect_kept, with_tool }
import ./model { has_seating, random_chart, random_requests, with_odd_tables }
import ./printout { expect_good_changes }
import ./typist { awkward_wedding, type_chart, type_out }

test "two guests swap, so that a household needn't move" with scenarios {
  wedding = """
    table Garden: 4
    table Window: 4
    table Band: 3
    household Lee: Ann, Bob, Cy
    household Ng: Eve, Fay
    household Ruiz: Ivo, Jo, Kit
    guests: Di, Gus, Hana
    together: Eve, Gus
    apart: Ann, Di
    """
  old_chart = """
    Table Garden: 4 of 4 seats
      Lee: Ann, Bob, Cy
      Di

    Table Window: 4 of 4 seats
      Ng: Eve, Fay
      Gus
      Hana

    Table Band: 3 of 3 seats
      Ruiz: Ivo, Jo, Kit
    """
  expect_kept(wedding, old_chart, 0, """
    Table Garden: 4 of 4 seats
      Lee: Ann, Bob, Cy
      Hana

    Table Window: 4 of 4 seats
      Ng: Eve, Fay
      Di
      Gus

    Table Band: 3 of 3 seats
      Ruiz: Ivo, Jo, Kit

    Changes: 2 guests moved, the fewest possible.
      Di: from Garden to Window
      Hana: from Window to Garden

    """)
}

test "new and departed guests count for nothing" with scenarios {
  wedding = """
    table Garden: 6, ramp
    table Window: 5
    household Lee: Ann, Bob, Cy
    household Ng: Eve, Fay
    guests: Di, Gus, Hana
    needs ramp: Eve
    apart: Hana, Eve
    together: Di, Gus
    """
  old_chart = """
    Table Garden: 6 of 6 seats (ramp)
      Lee: Ann, Bob, Cy
      Di
      Gus
      Zed

    Table Window: 2 of 5 seats
      Hana
      Abe
    """
  expect_kept(wedding, old_chart, 0, """
    Table Garden: 5 of 6 seats (ramp)
      Lee: Ann, Bob, Cy
      Ng: Eve, Fay

    Table Window: 3 of 5 seats
      Di
      Gus
      Hana

    Changes: 2 guests moved, the fewest possible.
      Eve: new, at Garden
      Fay: new, at Garden
      Di: from Garden to Window
      Gus: from Garden to Window
      Zed: gone, was at Garden
      Abe: gone, was at Window

    """)
}

test "guests move when their table is gone, or to make room for `at`" with scenarios {
  wedding = """
    table Garden: 4
    table Window: 3
    household Lee: Ann, Bob
    household Ng: Eve, Fay
    guests: Cy, Di, Gus
    at Window: Eve
    at Garden: Gus
    apart: Cy, Ann
    """
  old_chart = """
    Table Garden: 2 of 4 seats
      Lee: Ann, Bob

    Table Window: 3 of 3 seats
      Cy
      Di
      Gus

    Table Band: 2 of 2 seats
      Ng: Eve, Fay
    """
  expect_kept(wedding, old_chart, 0, """
    Table Garden: 4 of 4 seats
      Lee: Ann, Bob
      Di
      Gus

    Table Window: 3 of 3 seats
      Ng: Eve, Fay
      Cy

    Changes: 4 guests moved, the fewest possible.
      Eve: from Band to Window
      Fay: from Band to Window
      Di: from Window to Garden
      Gus: from Window to Garden

    """)
}

test "a household that the old chart split is brought together" with scenarios {
  wedding = """
    table Garden: 4
    table Window: 4
    household Lee: Ann, Bob, Cy
    guests: Di, Eve
    """
  old_chart = """
    Table Garden: 0 of 4 seats
      Lee: Ann
      Eve

    Table Window: 4 of 4 seats
      Lee: Bob, Cy
      Di
    """
  expect_kept(wedding, old_chart, 0, """
    Table Garden: 1 of 4 seats
      Eve

    Table Window: 4 of 4 seats
      Lee: Ann, Bob, Cy
      Di

    Changes: 1 guest moved, the fewest possible.
      Ann: from Garden to Window

    """)
}

test "a conflict is named as it is without an old chart" with scenarios {
  wedding = """
    table Garden: 4
    table Window: 3
    household Lee: Ann, Bob
    guests: Cy, Di
    at Window: Cy
    at Garden: Di
    together: Bob, Cy
    at Garden: Ann
    """
  old_chart = """
    Table Garden: 3 of 4 seats
      Lee: Ann, Bob
      Di

    Table Window: 1 of 3 seats
      Cy
    """
  expect_kept(wedding, old_chart, 1, """
    No seating is possible. Given the households and tables, these 3 requests can't all be met:

      line 5: at Window: Cy
      line 7: together: Bob, Cy
      line 8: at Garden: Ann

    Drop any one, and the rest of these can be met. Other conflicts may remain.

    Bear in mind:
      household Lee: Ann, Bob
      table Window has 3 seats
      table Garden has 4 seats

    """)
}

test "names match loosely, and the last run's changes are skipped" with scenarios {
  wedding = """
    table Garden: 4, near exit
    table Window: 4
    table Band: 2
    household Lee: Ann Lee, Bob Lee
    guests: Cy, Di
    apart: Cy, Di
    """
  old_chart = """
    Table WINDOW: 3 of 4 seats
      Lee: ann lee, Bob Lee
      Di

    Table Garden: 1 of 4 seats (near exit)
      Cy

    Changes: 1 guest moved, the fewest possible.
      Cy: from Window to Garden
      Zed: gone, was at Garden
    """
  expect_kept(wedding, old_chart, 0, """
    Table Garden: 1 of 4 seats (near exit)
      Cy

    Table Window: 3 of 4 seats
      Lee: Ann Lee, Bob Lee
      Di

    Table Band: 0 of 2 seats

    Changes: 0 guests moved, the fewest possible.

    """)
}

test "a renamed table's guests move, and a guest with a note or on a heading's line is new"
    with scenarios {
  wedding = """
    table Terrace: 2
    table Window: 3
    household Lee: Ann, Bob
    guests: Cy, Di, Eve
    apart: Ann, Eve
    """
  old_chart = """
    Table Garden: 2 of 2 seats
      Lee: Ann, Bob

    Table Window: Di
      Cy (vegan)
      Eve
    """
  expect_kept(wedding, old_chart, 0, """
    Table Terrace: 2 of 2 seats
      Lee: Ann, Bob

    Table Window: 3 of 3 seats
      Cy
      Di
      Eve

    Changes: 2 guests moved, the fewest possible.
      Ann: from Garden to Terrace
      Bob: from Garden to Terrace
      Cy: new, at Window
      Di: new, at Window
      Cy (vegan): gone, was at Window

    """)
}

test "an old chart may have head counts, pairs and a household called Table" with scenarios {
  wedding = """
    table A: 4
    table B: 4
    household Table Tennis: Ann, Bob
    guests: Cy
    """
  old_chart = """
    Table A: 3 of 4 seats
      Table Tennis: Ann, Bob
      Smith: 4

    Table B: 2 of 4 seats
      Cy
      Eve (and guest)
    """
  expect_kept(wedding, old_chart, 0, """
    Table A: 2 of 4 seats
      Table Tennis: Ann, Bob

    Table B: 1 of 4 seats
      Cy

    Changes: 0 guests moved, the fewest possible.
      4: gone, was at A
      Eve (and guest): gone, was at B

    """)
}

test "with an old chart, what's printed is true, and can be the next chart" (seed: u32)
    with scenarios {
  with_tool(() => {
    var rng = random.new(seed)
    for round in 0..6 {
      var wedding = awkward_wedding(edit rng)
      if round >= 4 { wedding = with_odd_tables(edit rng, wedding) }
      typed = type_out(edit rng, wedding, random_requests(edit rng, wedding))
      old_chart = random_chart(edit rng, wedding)
      write_file("wedding", typed.text)
      result = run_command("wedding --keep -", input: type_chart(edit rng, wedding, old_chart))
      if not has_seating(wedding, typed.requests) {
        expect result == run_command("wedding")
        continue
      }

      expect result.exit_code == 0 and result.stderr == ""
      expect_good_changes(wedding, typed.requests, old_chart, result.stdout, is_fewest: true)
      top = result.stdout.cut_text("\nChanges:").0
      expect run_command("wedding --keep -", input: result.stdout)
        == CommandResult { stdout: "{top}\nChanges: 0 guests moved, the fewest possible.\n" }
    }
  })
}
