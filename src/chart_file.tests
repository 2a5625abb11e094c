import random
import ./reading { mistakes_in, read_chart }
import ./report { report }
import ./solver { solve }
import ./typist { awkward_wedding }
import ./wedding_file

const sample = "table Garden: 4\ntable Bride's: 4\nhousehold Lee: Ann Lee, Bob\nguests: Cy"

fn places_in(text: Str, wedding_text: Str = sample) -> List<Text> {
  chart = read_chart(text, wedding_file.parse(wedding_text).wedding)
  chart.table_of.map((guest, table) => "{guest} at {table}")
}

test "guests come in the chart's order, and names are spelled as the wedding spells them" {
  expect places_in("""
    Table BRIDE’S: 9 of 2 seats (shade: some, ramp)
      Lee, Sr.: bob, ann  lee
      ZED

    Table Band:
      Cy, Di & Ed
    """)
    == ["Bob at Bride's", "Ann Lee at Bride's", "ZED at Bride's", "Cy at Band", "Di & Ed at Band"]
}

test "a declined guest is spelled as the guest list spells them" {
  expect places_in("Table 1:\n  ann lee", "{sample}\ndeclined: ANN LEE") == ["Ann Lee at 1"]
}

test "an editor's marks, spaces and line endings change nothing" {
  indent = each(" ", "\t", "\u{A0}", "\u{200E}  ")
  expect places_in("\u{FEFF}Table  Garden :\r\n \t\r\n{indent}Cy \r\n") == ["Cy at Garden"]
}

test "everything from an unindented Changes line on is skipped" {
  expect places_in("Table 1:\n  Changes: Cy\nChanges: 1\n  Cy: new\nTable 1:\n?") == ["Cy at 1"]
}

test "a name that was printed without its control character still matches" {
  text = "table \u{1B}1: 1\nguests: A\u{80}nn"
  printed = report(wedding_file.parse(text).wedding, :seated([0]), 1s)
  expect places_in(printed, text) == ["A\u{80}nn at \u{1B}1"]
}

test "any other line is a mistake" {
  line = each("Cy", "table 2: 4", "Table 2", "Table :", "Table: 2", "Tables 2:", "# 2", "Changes")
  expect mistakes_in(sample, chart: "Table 1:\n{line}")
    == ["2: expected a line like \"Table Garden:\", or indented guests"]
  expect mistakes_in(
    sample,
    chart: "Table 1:\n  {each("Lee:", "Bob,", "Bob,, Cy", "Lee: Bob Ng: Cy")}",
  ) == ["2: expected guests like \"Cy\" or \"Lee: Ann, Bob\""]
  expect mistakes_in(sample, chart: "\n  Cy\nTable 1:")
    == ["2: these guests aren't under any table"]
  expect mistakes_in(sample, chart: "Table 1: 1 of 1 seat\r  Cy")
    == ["1: there's an unusual line break here: save the file with LF or CR LF line endings"]
}

test "an indented line is only a heading if it has a table's name and a count" {
  count = each("2 of 4 seats", "1 of 1 seat", "1,001 of 2,000 seats (ramp)", "2 of 4 seats, full")
  expect mistakes_in(sample, chart: "Table 1:\n Table 2: {count}")
    == ["2: a table's heading can't be indented: remove the space before it"]
  guest = each("Cy", "2 of 4", "Two of 4 seats", "2 of 4 Seatons")
  expect places_in("Table 1:\n  Table Tennis: {guest}") == ["{guest} at 1"]
  expect places_in("Table 1:\n  Lee: 2 of 4 seats") == ["2 of 4 seats at 1"]
}

test "no guest or table can be listed twice, even one that's gone" {
  expect mistakes_in(sample, chart: "Table Band:\n  Cy\n  Zed, zed\nTable BAND:\n  Lee: Bob, cy")
    == [
      "3: guest \"zed\" is already on line 3",
      "4: table \"BAND\" is already on line 1",
      "5: guest \"cy\" is already on line 2",
    ]
}

test "a chart needs a table, but no guests" {
  expect parse(each("", " \n", "Changes:\nTable 1:"), wedding_file.parse(sample).wedding) is none
  expect places_in("Table 1:") == []
}

test "every chart that's printed is read back" (seed: u32) {
  var rng = random.new(seed)
  wedding = awkward_wedding(edit rng)
  :seated(seating) = solve(wedding, [], 1m) else return
  var table_of = Map<Text, Text>()
  for guest, at in seating { table_of[wedding.guests[guest]] = wedding.tables[at].name }
  expect parse(report(wedding, :seated(seating), 1m), wedding) == OldChart { table_of }
}

test "however a printed line is indented, each guest keeps their table or that line is blamed" (
  seed: u32,
) {
  var rng = random.new(seed)
  var wedding = awkward_wedding(edit rng)
  for edit table in wedding.tables { table.seats += rng.below(1 << rng.below(24)) }
  :seated(seating) = solve(wedding, [], 1m) else return
  printed = report(wedding, :seated(seating), 1m)
  lines = printed.lines().map(line => Text(line))
  for at, line in reverse lines {
    for indent in [" ", "  ", "\t", "\u{A0}", "\u{3000}", "\u{200E} "] {
      var typed = copy lines
      typed[at] = "{indent}{line}"
      chart = parse(typed.join("\n"), wedding) catch mistakes {
        expect line.starts_with("Table ") and mistakes.all.map(mistake => mistake.line) == [at + 1]
        continue
      }

      expect chart == parse(printed, wedding)
    }
  }
}
