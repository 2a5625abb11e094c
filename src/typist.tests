// Types a wedding out as a file, in any of the ways that README.md allows. It shares only the data
// types with the program.
import random
import unicode
import ./chart_file { OldChart }
import ./model { random_wedding }
import ./wedding { Household, Request, Table, Wedding }

// These are all different, but they look like each other, or like other parts of a line.
const names: List<Text> = [
  "Zoë", "Zoe", "Ann", "Ann Lee", "AnnLee", "Lee", "Guest #1", "Guest #10", "1", "10", "table",
  "Table 1", "apart", "line 3", "O'Neil-Roy Jr.", "李 明", "Bo (a child)", "\"Al\"", "seats",
]

// Guests, households and tables draw on the same names, except that a guest can't be called just a
// number. Some guests become households of one.
pub fn awkward_wedding(edit rng: random.Rng) -> Wedding {
  var wedding = random_wedding(edit rng)
  for guest in 0..wedding.guests.size {
    if wedding.households.all(each => not each.members.has(guest)) and rng.chance(0.2) {
      wedding.households.push(Household { name: "", members: [guest] })
    }
  }

  wedding.households.sort_by(household => household.members[0])
  wedding.guests = rng.sample(names, wedding.guests.size)
    .map(name => if name is "1" | "10" { "{name}A" } else { name })
  for at, name in rng.sample(names, wedding.tables.size) { wedding.tables[at].name = name }
  for at, name in rng.sample(names, wedding.households.size) { wedding.households[at].name = name }
  wedding
}

// The requests have the line and the text that they got in the file.
pub data Typed { text: Text, requests: List<Request> }

// Mixes the lines of tables, guests and requests, but keeps each kind in its order. So each
// household's members have to be next to each other in the guest list.
pub fn type_out(
  edit rng: random.Rng,
  wedding: Wedding,
  requests: [Request],
  declined: [Text] = [],
) -> Typed {
  var typist = Typist { rng: random.new(rng.next()) }, typed = List<Request>()
  var tables = 0, guests = 0, to_decline = copy declined
  rng.shuffle(edit to_decline)
  while tables < wedding.tables.size
      or guests < wedding.guests.size
      or typed.size < requests.size
      or not to_decline.is_empty() {
    match rng.below(5) {
      0 if tables < wedding.tables.size => {
        typist.table(wedding.tables[tables])
        tables += 1
      }
      1 if guests < wedding.guests.size => guests += typist.guests(wedding, guests)
      2 if typed.size < requests.size => typed.push(typist.request(wedding, requests[typed.size]))
      3 if rng.chance(0.2) => typist.filler()
      4 if not to_decline.is_empty() =>
        typist.declined(to_decline.split_off(rng.below(to_decline.size)))
      else => {}
    }
  }

  text = typist.pick(["", "\u{FEFF}"]) + typist.lines.join(typist.pick(["\n", "\r\n"]))
  Typed { text: text + typist.pick(["", "\n"]), requests: typed }
}

// Types a chart as someone might who edits it by hand. Each table's guests have to be next to each
// other in it. Only the names that the wedding has are respelled.
pub fn type_chart(edit rng: random.Rng, wedding: Wedding, chart: OldChart) -> Text {
  var typist = Typist { rng: random.new(rng.next()) }, lines: List<Text> = ["Table Unused:"]
  var last: Text? = none
  for guest, table in chart.table_of {
    name = if wedding.guests.has(guest) { typist.respell(guest) } else { guest }
    if last == table and rng.chance(0.5) {
      lines[lines.size - 1].add("{typist.pick([", ", ","])}{name}")
      continue
    }

    if last != table {
      heading = if wedding.tables.any(each => each.name == table) {
        typist.respell(table)
      } else {
        table
      }

      lines.push(
        "{typist.pick(["", "\n"])}Table {heading}:{typist.pick(["", " 9 of 1 seat (a, b)"])}"
      )
      last = table
    }

    lines.push(
      "{typist.pick(["  ", " ", "\t"])}{typist.pick(["", "Lee, Sr.: ", "Changes:"])}{name}"
    )
  }

  lines.join(typist.pick(["\n", "\r\n"]))
    + typist.pick(["", "\n", "\nChanges: 1\n  Ann: new, at 1"])
}

type Typist { rng: random.Rng, lines: List<Text> = [], features: Set<Text> = Set() }

fn Typist.pick(edit self, choices: [Text]) -> Text { choices[@rng.below(choices.size)] }

fn Typist.filler(edit self) {
  @lines.push(@pick(["", " \t", "#", "#guests: Nobody", "  # 2 more, table 9: 9"]))
}

fn Typist.table(edit self, table: Table) {
  var items: List<Text> = ["{table.seats}{@pick(["", " seats", " Seats", " seat"])}"]
  for feature in table.features { items.push(@feature(feature)) }
  if table.features.first() is some(again) and @rng.chance(0.2) { items.push(@feature(again)) }
  _ = @line("{@respell("table")} {table.name}", items)
}

// Types a line that begins with this guest, and returns how many it has.
fn Typist.guests(edit self, wedding: Wedding, first: Int) -> Int {
  if wedding.households.first_where(each => each.members[0] == first) is some(household) {
    members = household.members.map(guest => wedding.guests[guest])
    _ = @line("{@respell("household")} {household.name}", members)
    return members.size
  }

  starts = wedding.households.map(each => each.members[0]).filter(start => start > first)
  count = @rng.between(1, (starts.min() else wedding.guests.size) - first)
  _ = @line(@respell("guests"), wedding.guests[first..first + count])
  count
}

fn Typist.declined(edit self, guests: [Text]) {
  _ = @line(@respell("declined"), guests.map(name => @respell(name)))
}

fn Typist.request(edit self, wedding: Wedding, request: Request) -> Request {
  head = match request.wish {
    :together => @respell("together")
    :apart => @respell("apart")
    :needs(feature) => "{@respell("needs")} {@feature(feature)}"
    :at(table) => "{@respell("at")} {@respell(wedding.tables[table].name)}"
  }

  text = @line(head, request.guests.map(guest => @respell(wedding.guests[guest])))
  Request { ..request, line: @lines.size, text }
}

// A feature keeps its first spelling, so only the later ones vary.
fn Typist.feature(edit self, name: Text) -> Text {
  if @features.add(name) { name } else { @respell(name) }
}

fn Typist.respell(edit self, name: Str) -> Text {
  // A word processor swaps these marks for ones that look much the same.
  @pick([Text(name), unicode.upper(name), unicode.lower(name), unicode.nfd(name)])
    .replace("'", @pick(["'", "’", "‘", "ʼ"]))
    .replace("-", @pick(["-", "\u{2010}", "\u{2011}", "–", "—"]))
    .replace("\"", @pick(["\"", "“", "”"]))
}

// Returns the line without its extra spaces or its comment.
fn Typist.line(edit self, head: Str, items: [Text]) -> Text {
  text = "{head}{@pick([": ", ":", " : "])}{items.join(@pick([", ", ",", " , "]))}"
  padded = "{@pick(["", " "])}{text}{@pick(["", "", " ", " #", " # see: Ann # or Bo"])}"
  @lines.push(padded.replace(" ", @pick([" ", " ", "  ", "\t", "\u{A0}"])))
  text
}
