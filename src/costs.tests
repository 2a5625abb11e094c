import ./reading { read_chart }
import ./wedding_file

test "a party costs one for each guest who had another table, and new guests are free" {
  file = wedding_file.parse("""
    table 1: 9
    table 2: 9
    table 3: 9
    household Lee: Ann, Bob, Cy
    guests: Di, Ed, Flo
    together: Flo, Ann
    """)
  chart = read_chart("Table 1:\n Ann, Bob, Zed\nTable 2:\n Flo\nTable 4:\n Di", file.wedding)
  expect to_costs(file.wedding, chart, Parties(file.wedding, file.requests))
    == [[1, 2, 3], [1, 1, 1], [0, 0, 0]]
}
