// Reads a chart that the command printed earlier, and that may have been edited since.
import printf
import ./mistakes { Mistake, Mistakes }
import ./typed_text {
  is_numeral, name_key, refuse_inner_break, with_single_spaces, without_invisibles,
}
import ./wedding { Wedding }

// `table_of` goes from a guest's name to their table's, in the chart's order. A name that the
// wedding has is spelled as it is there, so other code can compare names exactly.
pub data OldChart { table_of: Map<Text, Text> }

// Fails with the first mistake on each line that has one. Returns none if there are no tables.
pub fn parse(text: Str, wedding: Wedding) -> OldChart? {
  var reader = Reader {
    guests: Names("guest", wedding.declined + wedding.guests),
    tables: Names("table", wedding.tables.map(table => table.name)),
  }

  var mistakes = List<Mistake>()
  for index, line in without_invisibles(text).lines() {
    if line.starts_with("Changes:") { break }
    reader.add(index + 1, line) catch mistake { mistakes.push(mistake) }
  }

  if not mistakes.is_empty() { fail Mistakes { all: mistakes } }
  if reader.table is none { return none }
  OldChart { table_of: reader.table_of }
}

type Reader { guests: Names, tables: Names, table: Text? = none, table_of: Map<Text, Text> = Map() }

fn Reader.add(edit self, number: Int, written: Str) {
  refuse_inner_break(number, written)
  line = with_single_spaces(written)
  if line.is_empty() { return }
  if written.chars.first() is some(first) and not first.is_space() {
    @add_heading(number, line)
  } else if split_heading(line) is some((_, rest)) and starts_with_count(rest) {
    @add_heading(number, line)  // So that its rows aren't blamed too.
    fail Mistake {
      line: number,
      message: "a table's heading can't be indented: remove the space before it",
    }
  } else {
    @add_row(number, line)
  }
}

// Returns the table's name, and what follows the colon.
fn split_heading(line: Str) -> (Str, Str)? {
  (name, rest) = (try line.strip_prefix("Table ")).cut(':')
  if name_key(name).is_empty() { return none }
  (name.trim(), try rest)
}

// As in "2 of 4 seats" or "1 of 1 seat". Only this tells an indented heading from the row of a
// household such as "Table Tennis".
fn starts_with_count(text: Str) -> Bool {
  [taken, "of", seats, noun, ..] = text.words().list() else return false
  [taken, seats].all(count => count.split(',').all(is_numeral)) and noun.starts_with("seat")
}

fn Reader.add_heading(edit self, number: Int, line: Str) {
  (name, _) = split_heading(line) else fail Mistake {
    line: number,
    message: "expected a line like \"Table Garden:\", or indented guests",
  }

  @table = @tables.add(number, name)
}

fn Reader.add_row(edit self, number: Int, line: Str) {
  table = @table else fail Mistake { line: number, message: "these guests aren't under any table" }
  names = (line.cut(':').1 else line).split(',').map(name => Text(name.trim()))
  if names.any(name => name_key(name).is_empty() or name.has(':')) {
    fail Mistake { line: number, message: "expected guests like \"Cy\" or \"Lee: Ann, Bob\"" }
  }

  for name in names { @table_of[@guests.add(number, name)] = table }
}

// The wedding's spellings of one kind of name, and the chart's lines for them, by `name_key`.
type Names { kind: Text, spellings: Map<Text, Text>, lines: Map<Text, Int> = Map() }

fn Names.new(kind: Str, known: [Text]) -> Names {
  // A name that has a control character was printed without it.
  var spellings = Map.of(known, name => (name_key(printf.replace_control_chars(name)), name))
  for name in known { spellings[name_key(name)] = name }
  Names { kind, spellings }
}

// Returns the wedding's spelling, if it has one.
fn Names.add(edit self, number: Int, written: Text) -> Text {
  name = @spellings.get(name_key(written)) else written
  if @lines.get(name_key(name)) is some(first) {
    fail Mistake { line: number, message: "{@kind} \"{written}\" is already on line {first}" }
  }

  @lines[name_key(name)] = number
  name
}
