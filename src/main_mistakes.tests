// Runs the whole command on files that it has to refuse.
import server/scenarios { run_command, write_file }
import ./main { refusal, sample, with_tool }

test "a file that can't be used exits with 2" with scenarios {
  with_tool(() => {
    expect run_command("x") == refusal("seater: \"x\": no such file or folder\n")
    write_file("x", "{sample}\napart: Al, Cy\napart: Cy")
    expect run_command("x") == refusal("""
      seater: x:7: there's no guest named "Al"
      seater: x:8: "apart" needs at least two guests

      """)
    write_file("x", [0xFF, 0xFE])
    expect run_command("x") == refusal("seater: x: save the file as UTF-8 text\n")
    write_file("x", "")
    expect run_command("x") == refusal("seater: x: there are no guests\n")
  })
}

test "seats that are written with a comma exit with 2" with scenarios {
  with_tool(() => {
    advice = "write the seats as one number with no comma in it, as in \"1200 seats\""
    write_file("x", "guests: Ann\ntable Hall: 1,200 seats\n")
    expect run_command("x") == refusal("seater: x:2: {advice}\n")
  })
}

test "a head count exits with 2" with scenarios {
  with_tool(() => {
    advice = "may be a head count: name each guest, with commas between them"
    write_file("x", "table A: 2\nhousehold Smith: 4\n")
    expect run_command("x") == refusal("seater: x:2: \"4\" {advice}\n")
    write_file("x", "table A: 3\nguests: Cy\nhousehold Lee: Ann, 2 kids\n")
    expect run_command("x") == refusal("seater: x:3: \"2 kids\" {advice}\n")
  })
}

test "a pair in brackets or with a full-width sign exits with 2" with scenarios {
  with_tool(() => {
    advice = "may be more than one guest: name each, with commas between them"
    write_file("x", "table A: 2\nguests: Cy, Eve (and guest)\n")
    expect run_command("x") == refusal("seater: x:2: \"Eve (and guest)\" {advice}\n")
    write_file("x", "table A: 2\nguests: Cy\nhousehold Lee: Ann ＆ Bob\n")
    expect run_command("x") == refusal("seater: x:3: \"Ann ＆ Bob\" {advice}\n")
  })
}

test "a mistake about declined guests exits with 2" with scenarios {
  with_tool(() => {
    write_file("x", "table Garden: 4\nguests: Ann, Bob, Cy\ndeclined: Ann\ndeclined: Bob, ann\n")
    expect run_command("x") == refusal("seater: x:4: \"ann\" has already declined, on line 3\n")
    write_file("x", "table Garden: 4\nguests: Ann, Bob\nat Terrace: Ann\ndeclined: Ann\n")
    expect run_command("x") == refusal("seater: x:3: there's no table named \"Terrace\"\n")
    write_file("x", "table Garden: 4\nguests: Ann, Bob\ndeclined: Ann, Bob\n")
    expect run_command("x") == refusal("seater: x: there are no guests\n")
  })
}

test "an old chart that can't be used exits with 2" with scenarios {
  with_tool(() => {
    expect run_command("sample --keep x") == refusal("seater: \"x\": no such file or folder\n")
    write_file(
      "x",
      "Table Garden: 2 of 4 seats\n  Ann\n  Bob\n\nTable Window: 0 of 4 seats\n  ann\n",
    )
    expect run_command("sample --keep x")
      == refusal("seater: x:6: guest \"ann\" is already on line 2\n")
    expect run_command("sample --keep -", input: "\n")
      == refusal("seater: -: there are no tables\n")
    both = run_command("- --keep -", input: sample)
    expect both.exit_code == 2 and both.stdout == "" and both.stderr.contains("can't both be -")
  })
}

test "a stray space before a heading in an old chart exits with 2" with scenarios {
  with_tool(() => {
    write_file("wedding", "table A: 4\ntable B: 4\nguests: Ann, Bob, Cy, Di\n")
    write_file("x", "Table A: 2 of 4 seats\n  Ann\n  Bob\n\n Table B: 2 of 4 seats\n  Cy\n  Di\n")
    expect run_command("wedding --keep x")
      == refusal("seater: x:5: a table's heading can't be indented: remove the space before it\n")
  })
}
