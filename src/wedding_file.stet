// Reads a wedding file. Each line has the form `KEYWORD [LABEL]: ITEM, ITEM`, and the lines may
// come in any order. README.md describes them.
import unicode
import ./wedding { Household, Request, Table, Wedding, Wish }

pub data WeddingFile { wedding: Wedding, requests: List<Request> }
pub data Mistake { line: Int, message: Text }
pub data Mistakes { all: List<Mistake> }

// `example` shows a line's form in messages.
table Keyword | has_label: Bool | example: Str {
  table       | true            | "table Garden: 8, near exit"
  household   | true            | "household Lee: Ann Lee, Bob Lee"
  guests      | false           | "guests: Ann, Bob"
  together    | false           | "together: Ann, Bob"
  apart       | false           | "apart: Ann, Bob"
  needs       | true            | "needs near exit: Ann"
}

type Line { number: Int, text: Text, keyword: Keyword, label: Text, items: List<Text> }

// Reads the whole file, or fails with the first mistake on each line that has one.
pub fn parse(text: Str) -> WeddingFile {
  var reader = Reader {}, mistakes = List<Mistake>(), wishes = List<(Wish, Line)>()
  for index, written in text.trim_prefix("\u{FEFF}").lines() {
    {
      refuse_inner_break(index + 1, written)
      content = without_comment(index + 1, with_single_spaces(written))
      if content.is_empty() { continue }
      line = split_line(index + 1, content)
      match line.keyword {
        :table => reader.add_table(line)
        :household => reader.add_household(line)
        :guests => _ = reader.add_guests(line)
        :together => wishes.push((:together, line))
        :apart => wishes.push((:apart, line))
        :needs => wishes.push((:needs(reader.feature(line.label)), line))
      }
    } catch mistake {
      mistakes.push(mistake)
    }
  }

  // The guests on a line that has a mistake may be missing, so don't go on to call them unknown.
  if not mistakes.is_empty() { fail Mistakes { all: mistakes } }

  var requests = List<Request>()
  for (wish, line) in wishes {
    requests.push(reader.request(wish, line)) catch mistake { mistakes.push(mistake) }
  }

  if not mistakes.is_empty() { fail Mistakes { all: mistakes } }
  WeddingFile { wedding: reader.wedding, requests }
}

// Some editors show these as the end of a line and others don't, so there's no telling where a
// comment or a name was meant to stop.
fn refuse_inner_break(number: Int, line: Str) {
  for c in unicode.trim(line).chars {
    if c is '\r' | '\u{B}' | '\u{C}' | '\u{85}' | '\u{2028}' | '\u{2029}' {
      message = "there's an unusual line break here: save the file with LF or CR LF line endings"
      fail Mistake { line: number, message }
    }
  }
}

// Text that's pasted from a document may have tabs or no-break spaces, which look like any other.
fn with_single_spaces(line: Str) -> Text {
  var spaced = ""
  for c in line.chars {
    spaced.push_char(if c.is_space() { ' ' } else { c })
  }

  spaced.words().list().join(" ")
}

// A # that's joined to a word, as in "table #1", only begins a comment at the start of a line.
// What follows a # is refused if it could be the rest of a name or of a list, as in "Guest # 1".
fn without_comment(number: Int, line: Str) -> Text {
  if line.starts_with("#") { return "" }
  (content, rest) = line.cut_text(" # ")
  if rest is some(comment) and (comment.has(',') or starts_with_digit(comment)) {
    fail Mistake { line: number, message: unclear_comment }
  }

  content.trim_suffix(" #")
}

const unclear_comment =
  "this # may not be a comment: write a name as \"Guest #1\", or give the comment its own line"

fn starts_with_digit(text: Str) -> Bool { text.get(0) is some(first) and first.is_digit() }

fn split_line(number: Int, text: Str) -> Line {
  (head, list) = text.cut(':')
  (word, label) = head.trim().cut(' ')
  keyword = Keyword.from_name(word.lower_ascii()) else {
    keywords = Keyword.all.map(each => each.name).join(", ")
    fail Mistake { line: number, message: "a line has to begin with one of: {keywords}" }
  }

  items = (list else "").split(',').map(item => Text(item.trim()))
  if keyword.has_label != (label is not none)
      or items.any(item => name_key(item).is_empty() or item.has(':')) {
    fail Mistake { line: number, message: "expected a line like \"{keyword.example}\"" }
  }

  // "needs ramp, shade" would otherwise ask for one feature, which no table can have.
  if keyword is :table | :needs and (label else "").has(',') {
    fail Mistake { line: number, message: "name only one before the colon, with a line for each" }
  }

  Line { number, text, keyword, label: label else "", items }
}

// Two names are the same if they have the same key. Pasted text may have characters that don't
// show, such as direction marks, and those mustn't make a second guest or a second feature.
fn name_key(name: Str) -> Text {
  var visible = ""
  for c in name.chars {
    if not unicode.is_default_ignorable(c) and not c.is_unsafe_to_print() { visible.push_char(c) }
  }

  unicode.name_key(with_single_spaces(visible))
}

fn Line.mistake(self, message: Str) -> Mistake { Mistake { line: @number, message } }

// The wedding so far, and its names by `name_key`.
type Reader {
  wedding: Wedding = Wedding { guests: [], households: [], tables: [] },
  guests: Map<Text, KnownGuest> = Map(),
  table_lines: Map<Text, Int> = Map(),
  household_lines: Map<Text, Int> = Map(),
  features: Map<Text, Text> = Map(),
}

type KnownGuest { position: Size, line: Int }

// Returns the spelling that the file first used for this feature.
fn Reader.feature(edit self, name: Str) -> Text { @features.get_or_insert(name_key(name), name) }

fn Reader.add_table(edit self, line: Line) {
  reserve_label(edit @table_lines, line)
  seats = parse_seats(line.items[0])
    else fail line.mistake("expected a number of seats, but found \"{line.items[0]}\"")

  if has_split_seats(line) {
    fail line.mistake("write the seats as one number with no comma in it, as in \"1200 seats\"")
  }

  var features = List<Text>()
  for name in line.items[1..] { features.push_unique(@feature(name)) }
  @wedding.tables.push(Table { name: line.label, seats, features })
}

// Reads "8" or "8 seats".
fn parse_seats(text: Str) -> Size? {
  Size.of(try text.lower_ascii().trim_suffix(" seats").trim_suffix(" seat").parse_digits(10))
}

// "1,200 seats" would otherwise be one seat, and a feature called "200 seats".
fn has_split_seats(line: Line) -> Bool {
  (first, rest) = (line.text.cut(':').1 else "").trim().cut(',')
  (is_number(first) and starts_with_digit(rest else ""))
    or line.items[1..].any(item => not is_number(item) and parse_seats(item) is not none)
}

fn is_number(text: Str) -> Bool { text.bytes.all(byte => byte.is_digit()) }

fn Reader.add_household(edit self, line: Line) {
  reserve_label(edit @household_lines, line)
  members = @add_guests(line)
  @wedding.households.push(Household { name: line.label, members })
}

fn reserve_label(edit lines: Map<Text, Int>, line: Line) {
  first = lines.get_or_insert(name_key(line.label), line.number)
  if first != line.number {
    fail line.mistake("{line.keyword.name} \"{line.label}\" is already on line {first}")
  }
}

// Returns the new guests' positions.
fn Reader.add_guests(edit self, line: Line) -> List<Size> {
  var added = List<Size>()
  for name in line.items {
    key = name_key(name)
    if @guests.get(key) is some(known) {
      fail line.mistake("there's already a guest named \"{name}\", on line {known.line}")
    }

    position = @wedding.guests.size
    @guests[key] = KnownGuest { position, line: line.number }
    @wedding.guests.push(name)
    added.push(position)
  }

  added
}

fn Reader.request(self, wish: Wish, line: Line) -> Request {
  var guests = Set<Size>()
  for name in line.items {
    known = @guests.get(name_key(name)) else fail line.mistake("there's no guest named \"{name}\"")

    if not guests.add(known.position) { fail line.mistake("\"{name}\" is named twice") }
  }

  if wish is :together | :apart and guests.size < 2 {
    fail line.mistake("\"{line.keyword.name}\" needs at least two guests")
  }

  Request { wish, guests: guests.keys(), line: line.number, text: line.text }
}
