import ./reading { read_chart }
import ./wedding_file

fn changes_from(text: Str, seating: [Size]) -> List<Change> {
  wedding = wedding_file.parse("table A: 4\ntable B: 4\nguests: Cy\nhousehold L: Ann, Bob").wedding
  list(wedding, read_chart(text, wedding), seating)
}

test "a guest who's at a table of the same name hasn't moved, wherever that table is listed" {
  expect changes_from("Table b:\n  ann, BOB\nTable a:\n  Cy", [0, 1, 1]) == []
}

test "moved and new guests come in the wedding's order, and then departed ones in the chart's" {
  changes = changes_from("Table b:\n  Zed, Bob\nTable Band:\n  Abe, Cy", [1, 0, 0])
  expect changes == [
    :moved("Cy", "Band", "B"),
    :new("Ann", "A"),
    :moved("Bob", "B", "A"),
    :gone("Zed", "B"),
    :gone("Abe", "Band"),
  ]
  expect count_moves(changes) == 2
}
