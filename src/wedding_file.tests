import printf
import random
import ./model { random_declines, random_requests, without_guests }
import ./reading { mistakes_in }
import ./typist { awkward_wedding, type_out }

const every_kind = """
  # Requests may come before the guests that they name.
  together: Ann, Cy
  table Garden: 8 seats, near exit, window
  table #2: 4  # the small one

  household Lee: Ann, Bob
  guests: Cy, Di
  apart: Bob, Cy, Di
  needs near exit: Di
  """

test "every kind of line is read" {
  file = parse(every_kind)
  expect file.wedding.guests == ["Ann", "Bob", "Cy", "Di"]
  expect file.wedding.households == [Household { name: "Lee", members: [0, 1] }]
  expect file.wedding.tables == [
    Table { name: "Garden", seats: 8, features: ["near exit", "window"] },
    Table { name: "#2", seats: 4, features: [] },
  ]
  expect file.requests == [
    Request { wish: :together, guests: [0, 2], line: 2, text: "together: Ann, Cy" },
    Request { wish: :apart, guests: [1, 2, 3], line: 8, text: "apart: Bob, Cy, Di" },
    Request { wish: :needs("near exit"), guests: [3], line: 9, text: "needs near exit: Di" },
  ]
}

test "every table, seat, guest and request is read as it was written" (seed: u32) {
  var rng = random.new(seed)
  for _ in 0..10 {
    var wedding = awkward_wedding(edit rng)
    for edit table in wedding.tables { table.seats = rng.below(1 << rng.below(56)) }
    typed = type_out(edit rng, wedding, random_requests(edit rng, wedding))
    expect parse(typed.text) == WeddingFile { wedding, requests: typed.requests }
  }
}

test "declining guests is like deleting their names, wherever the lines are" (seed: u32) {
  var rng = random.new(seed)
  for _ in 0..10 {
    var invited = awkward_wedding(edit rng)
    declined = random_declines(edit rng, edit invited)
    typed = type_out(edit rng, invited, random_requests(edit rng, invited), declined)
    (wedding, requests) = without_guests(invited, typed.requests, declined)
    expect parse(typed.text) == WeddingFile { wedding, requests }
  }
}

test "a curly apostrophe makes no new feature or guest" {
  expect parse("table 1: 2, bride’s side\nguests: Al\nneeds bride's side: Al").requests[0].wish
    == :needs("bride’s side")
  expect mistakes_in("guests: O’Neil, O'Neil")
    == ["1: there's already a guest named \"O'Neil\", on line 1"]
}

const invisibles: List<Text> = [
  "\u{AD}",
  "\u{61C}",
  "\u{200B}",
  "\u{200C}",
  "\u{200D}",
  "\u{200E}",
  "\u{200F}",
  "\u{202A}",
  "\u{202C}",
  "\u{2060}",
  "\u{2066}",
  "\u{2069}",
  "\u{FE0F}",
  "\u{FEFF}",
]

// What a reader sees once the report has replaced what's unsafe to print.
fn as_shown(text: Text) -> Text {
  var shown = printf.replace_control_chars(text)
  for invisible in invisibles { shown = shown.replace(invisible, "") }
  shown
}

fn each_text(file: WeddingFile) -> List<Text> {
  file.wedding.guests
    + file.wedding.households.map(household => household.name)
    + file.wedding.tables.flat_map(table => [table.name] + table.features)
    + file.requests.map(request => request.text)
}

test "invisible characters anywhere in a file change nothing that shows" (seed: u32) {
  var rng = random.new(seed)
  wedding = awkward_wedding(edit rng)
  typed = type_out(edit rng, wedding, random_requests(edit rng, wedding))
  var text = ""
  for c in typed.text.chars {
    while rng.chance(0.1) { text.add(invisibles[rng.below(invisibles.size)]) }
    text.push_char(c)
  }

  file = parse(text)
  expect each_text(file).map(as_shown) == each_text(parse(typed.text))
  expect file.wedding.tables.map(table => table.seats) == wedding.tables.map(table => table.seats)
  expect file.requests.map(each => (each.line, each.wish, each.guests))
    == typed.requests.map(each => (each.line, each.wish, each.guests))
}

test "names match whatever their case, spacing or way of typing an accent" {
  file = parse(
    "\u{FEFF}Table 1: 2, Near Exit\r\nguests: Zoë Li\r\nNEEDS near\texit : zoe\u{308}\u{A0} LI\r\n"
  )
  expect file.wedding.guests == ["Zoë Li"]
  expect file.requests[0].wish == :needs("Near Exit") and file.requests[0].guests == [0]
}

test "a character that doesn't show makes no new feature or guest" {
  hidden = each("\u{200B}", "\u{200E}", "\u{202C}", "\u{AD}", "\u{FEFF}", "\u{1A}")
  file = parse("table 1: 2, near exit\nguests: Ann{hidden}\nneeds near {hidden} exit{hidden}: Ann")
  expect file.requests[0].wish == :needs("near exit") and file.requests[0].guests == [0]
  quoted = if hidden == "\u{1A}" { "{hidden}Ann" } else { "Ann" }  // A control isn't dropped.
  expect mistakes_in("guests: Ann, {hidden}Ann")
    == ["1: there's already a guest named \"{quoted}\", on line 1"]
  expect mistakes_in("guests: Ann, {hidden}") == ["1: expected a line like \"guests: Ann, Bob\""]
}

test "a character that doesn't show changes no other part of a line" {
  hidden = each("\u{FEFF}", "\u{200B}", "\u{200D}", "\u{200E}")
  line = each(
    "~guests: Ann",
    "~",
    "~# Friends",
    "table 1: ~8~ seats, ramp ~# by the door",
    "table 1: 1,~200",
    "guests: Guest # ~1",
    "needs ~: Bob",
  )
  text = "guests: Bob\n{line}"
  expect file_lines.split(text.replace("~", hidden)) == file_lines.split(text.replace("~", ""))
}

test "a name keeps the joiners and selectors that it's spelled with" {
  name = each("علی\u{200C}رضا", "葛\u{E0100}城", "Bo ❤\u{FE0F}\u{200D}🔥")
  expect parse("guests: {name}").wedding.guests == [name]
}

test "a line of the wrong form is shown the right one" {
  expect mistakes_in("seat Ann: 1") == [
    "1: a line has to begin with one of: table, household, guests, declined, together, apart, needs, at",
  ]
  expect mistakes_in(each("table: 8", "table 1", "table 1:"))
    == ["1: expected a line like \"table Garden: 8, near exit\""]
  expect mistakes_in(each("guests Lee: Ann", "guests: Ann,, Bob", "guests: Ann guests: Bob"))
    == ["1: expected a line like \"guests: Ann, Bob\""]
}

test "a comment can't swallow part of a name or of a list" {
  line = each(
    "guests: Guest # 1, Guest # 2, Cy",
    "guests: Cy, Guest # 1",
    "guests: Ann # a friend, Bob # a cousin",
    "table 1: 8 # the big one, ramp",
    "apart: Ann, Bob # divorced, Cy",
    "guests: Ann # a friend，Bob",
  )
  expect mistakes_in(line) == [
    "1: this # may not be a comment: write a name as \"Guest #1\", or give the comment its own line",
  ]
}

test "a # that's plainly a comment, or plainly part of a name, is read that way" {
  file = parse("# 1. Friends, and family\nguests: Guest #1, Guest# 2 # diet: vegan\nguests: Cy #")
  expect file.wedding.guests == ["Guest #1", "Guest# 2", "Cy"]
}

test "a comment without its spaces isn't taken for part of a name" {
  line = each(
    "table 1: 8, ramp #by the door",
    "table 1: 8, ramp# by the door",
    "table 1: 8, ramp #2nd from the door",
    "table 1: 8, window #gone for now, ramp",
    "guests: Ann, Bob #vegan, no nuts",
    "guests: Ann, #Bob",
    "guests: Ann #, Bob",
  )
  expect mistakes_in(line) == [
    "1: this # may be a comment: put a space on each side, or end a name with it as in \"Guest #1\"",
  ]
}

test "a number after a # may be in any script's digits" {
  expect parse("guests: Guest #٢").wedding.guests == ["Guest #٢"]
  expect mistakes_in("guests: Guest # {each("٢", "２")}") == mistakes_in("guests: Guest # 2")
}

test "an unusual line break can't hide a request, or join two guests" {
  line_break = each("\r", "\u{B}", "\u{C}", "\u{85}", "\u{2028}", "\u{2029}")
  (first, second) = each(("# Feuds", "apart: Ann, Bob"), ("guests: Cy", "Di"))
  expect mistakes_in("guests: Ann, Bob\n{first}{line_break}{second}")
    == ["2: there's an unusual line break here: save the file with LF or CR LF line endings"]
  expect mistakes_in("{line_break}guests: Ann{line_break}\r\n") == []
}

test "a table's seats are a whole number" {
  seats = each("-1", "2.5", "eight", "window", "٨", "99999999999999999999")
  expect mistakes_in("table 1: {seats}") == ["1: expected a number of seats, but found \"{seats}\""]
}

test "a comma can't cut a table's seats short" {
  seats =
    each("1,200 seats", "1,200", "1,200 chairs, ramp", "2,5", "1, 200 Seats", "2, ramp, 8 seats")
  expect mistakes_in("table 1: {seats}")
    == ["1: write the seats as one number with no comma in it, as in \"1200 seats\""]
}

test "a feature may still be a number, or begin with one" {
  tables = parse("table 1: 8, 12, 2 high chairs\ntable 2: 8 seats,2nd floor").wedding.tables
  expect tables == [
    Table { name: "1", seats: 8, features: ["12", "2 high chairs"] },
    Table { name: "2", seats: 8, features: ["2nd floor"] },
  ]
}

test "a list of tables or of features isn't taken for one name" {
  expect mistakes_in(each("table 1, 2, 3: 8", "needs ramp, shade: Ann"))
    == ["1: name only one before the colon, with a line for each"]
  expect parse("household Lee, Sr.: Ann").wedding.households[0].name == "Lee, Sr."
}

test "several guests aren't taken for one" {
  name =
    each("Ann & Bob Lee", "Bob AND Cy", "Gus +1", "Ann ＋1", "Ann-and-Bob", "Bo❤\u{FE0F}and Al")
  expect mistakes_in("{each("guests", "household Lee")}: Di, {name}")
    == ["1: \"{name}\" may be more than one guest: name each, with commas between them"]
}

test "only a guest's name can't begin with a number that's a whole word" {
  file = parse("table 1: 8\nhousehold 12: Guest 2, Guest #1\nguests: 1st Lt. Ray")
  expect file.wedding.guests == ["Guest 2", "Guest #1", "1st Lt. Ray"]
  expect mistakes_in("declined: 4\napart: Cy, 4\nguests: Cy, 4")
    == ["3: \"4\" may be a head count: name each guest, with commas between them"]
}

test "a list has to have plain commas" {
  mark = each(";", "，", "、", "،")
  expect mistakes_in(each("guests: Ann{mark} Bob", "table 1: 8, ramp{mark}shade"))
    == ["1: separate these with plain commas, and not with \"{mark}\""]
  expect mistakes_in("needs ramp{mark} shade: Ann")
    == ["1: name only one before the colon, with a line for each"]
}

test "only a guest's name can't have the word \"and\"" {
  file = parse("table Ann & Bob: 2, bride and groom\nhousehold Andy and Sandy: Andy, Sandy Rand")
  expect file.wedding.guests == ["Andy", "Sandy Rand"]
  expect file.wedding.tables[0].features == ["bride and groom"]
}

test "\"and\" isn't a word where a letter, an accent or a digit touches it" {
  name = each("Andéol", "Léand", "Le\u{301}and", "And\u{323}a", "Lé\u{200D}and", "R2and", "李and")
  expect parse("guests: {name}").wedding.guests == [name]
}

test "a suffix isn't taken for a guest" {
  suffix = each("Jr.", "sr", "III", "M.D.")
  expect mistakes_in("{each("guests", "household Smith")}: Al Smith, {suffix}, Bea Smith")
    == ["1: \"{suffix}\" would be a separate guest: leave out the comma before it"]
  expect parse("guests: JR, Al Smith Jr., J.R.").wedding.guests == ["JR", "Al Smith Jr.", "J.R."]
}

test "a comma in brackets or quotes doesn't make a second guest or feature" {
  (first, rest) = each(("Ann (vegan", "no nuts)"), ("\"Lee", "Ann\""), ("“Lee", "Ann”"))
  expect mistakes_in("{each("guests: Cy", "table 1: 8")}, {first}, {rest}")
    == ["1: \"{first}\" isn't closed: a name can't have a comma, even in brackets or quotes"]
}

test "a name may have brackets, quotes or inches" {
  file = parse("table 1: 8, 60\" round\nguests: Bo (a child), \"Al\" Lee, „Di“, 't Hart")
  expect file.wedding.guests == ["Bo (a child)", "\"Al\" Lee", "„Di“", "'t Hart"]
  expect file.wedding.tables[0].features == ["60\" round"]
}

test "a name can't be given twice, and each line's mistake is reported" {
  expect mistakes_in("table A: 1\ntable a: 2\nhousehold L: Ann\nhousehold L: Bob\nguests: ANN") == [
    "2: table \"a\" is already on line 1",
    "4: household \"L\" is already on line 3",
    "5: there's already a guest named \"ANN\", on line 3",
  ]
}

test "mistakes of different kinds are listed in the file's order" {
  lines = mistakes_in("table A: many\nseat Ann\nguests: Ann, Ann\nguests").map(each => each[0])
  expect lines == ['1', '2', '3', '4']
}

test "a request names enough known guests, each of them once" {
  expect mistakes_in("guests: Ann, Bob\napart: Ann, Rob\napart: Ann, ann\ntogether: Ann") == [
    "2: there's no guest named \"Rob\"",
    "3: \"ann\" is named twice",
    "4: \"together\" needs at least two guests",
  ]
}

test "an `at` line names one known table, which may come later in the file" {
  expect parse("AT window: Ann\ntable 1: 1\ntable Window: 1\nguests: Ann").requests
    == [Request { wish: :at(1), guests: [0], line: 1, text: "AT window: Ann" }]
  expect mistakes_in("table Garden: 4\nguests: Ann, Bob\nat Terrace: Ann\nat Garden: Al")
    == ["3: there's no table named \"Terrace\"", "4: there's no guest named \"Al\""]
  expect mistakes_in("at: Ann") == ["1: expected a line like \"at Garden: Ann, Bob\""]
  expect mistakes_in("at 1, 2: Ann") == ["1: name only one before the colon, with a line for each"]
}

test "a request still binds those of its guests who haven't declined" {
  head = each("together", "apart", "needs ramp", "at 1")
  file = parse("table 1: 2\nguests: Bob, Ann, Cy\n{head}: Cy, Ann, Bob\ndeclined: Ann")
  expect file.wedding.guests == ["Bob", "Cy"]
  expect file.requests.map(request => (request.guests, request.text))
    == [([1, 0], "{head}: Cy, Ann, Bob")]
}

test "a request lapses when it has nothing left to ask" {
  line = each("needs ramp: Ann", "at 1: Ann, Di", "together: Ann, Cy", "apart: Ann, Cy, Di")
  expect parse("table 1: 2\nguests: Ann, Cy, Di\n{line}\ndeclined: Ann, Di").requests == []
}

test "a lapsed request's mistakes are still refused" {
  expect mistakes_in("""
    guests: Ann, Bob
    apart: Ann, Rob
    at Terrace: Ann
    needs ramp: Ann, ann
    together: Ann
    declined: Ann
    """)
    == [
      "2: there's no guest named \"Rob\"",
      "3: there's no table named \"Terrace\"",
      "4: \"ann\" is named twice",
      "5: \"together\" needs at least two guests",
    ]
}

test "a `declined` line names known guests, who haven't declined already" {
  expect mistakes_in("""
    declined: Ann
    guests: Ann, Bob, Cy
    declined: Rob
    apart: Al, Cy
    declined: Cy, cy
    declined: Bob, ANN
    """)
    == [
      "3: there's no guest named \"Rob\"",
      "4: there's no guest named \"Al\"",
      "5: \"cy\" is named twice",
      "6: \"ANN\" has already declined, on line 1",
    ]
  expect mistakes_in(each("declined:", "declined Lee: Ann"))
    == ["1: expected a line like \"declined: Ann, Bob\""]
}

test "the names of a declined guest and of an emptied household are still taken" {
  expect mistakes_in("declined: Ann\nhousehold L: Ann\nhousehold L: Bob\nguests: ANN") == [
    "3: household \"L\" is already on line 2",
    "4: there's already a guest named \"ANN\", on line 2",
  ]
}

test "a damaged file is refused, or only refers to guests that it has" (at: u16, byte: u8?) {
  var bytes = copy every_kind.bytes
  index = Int(at) % bytes.size
  if byte is some(new) { bytes[index] = new } else { bytes.truncate(index) }
  file = parse(bytes.utf8_lossy()) catch mistakes {
    expect not mistakes.all.is_empty()
    return
  }

  expect file.requests.all(request => request.guests.all(guest => guest < file.wedding.guests.size))
}
