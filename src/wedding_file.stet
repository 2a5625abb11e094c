// Reads a wedding file, whose lines may come in any order. README.md describes them.
import ./file_lines { Line, Split }
import ./file_meaning {
  are_invited, are_the_positions, asks_something, coming, declines, has_known_names, has_name,
  has_the_guests, has_the_households, has_the_requests, has_the_tables, have_different_names,
  is_faithful, is_request, is_table, nobody_is_left_out, not_coming, says_wish,
}
import ./mistakes { Mistake, Mistakes }
import ./seats { read_seats }
import ./typed_text { name_key }
import ./wedding { Household, Request, Table, Wedding, Wish, has_separate_households }

pub data WeddingFile { wedding: Wedding, requests: List<Request> }

// Reads the whole file, or fails with the first mistake on each line that has one.
pub fn parse(text: Str) -> WeddingFile {
  claim if succeeds {
    is_faithful(file_lines.split(text), result.wedding, result.requests)
  }

  claim if succeeds { has_separate_households(result.wedding) }

  // No seat goes to someone who has declined, and nobody else is left out.
  claim if succeeds {
    every line in file_lines.split(text).lines {
      if line.keyword is :declined {
        every name in line.items { not has_name(result.wedding.guests, name) }
      }
    }
  }

  claim if succeeds {
    lines = file_lines.split(text).lines
    every line in lines {
      if line.keyword is :guests | :household {
        every name in line.items {
          result.wedding.guests.has(name) or declines(lines, name_key(name))
        }
      }
    }
  }

  split = file_lines.split(text)
  reader = read_wedding(split)
  requests = reader.read_requests(split.lines)
  proof nobody_is_left_out(split.lines, split.lines)
  WeddingFile { wedding: reader.wedding, requests }
}

// The first pass reads the tables, households and guests. If it finds a mistake, there's no second,
// since the guests on that line may be missing, and would be called unknown.
fn read_wedding(split: Split) -> Reader {
  claim if succeeds {
    split.mistakes.is_empty() and has_read(result, split.lines, split.lines)
  }

  var reader = Reader { declined: first_declines(split.lines) }, mistakes = copy split.mistakes
  for at, line in split.lines {
    invariant if mistakes.is_empty() {
      split.mistakes.is_empty() and has_read(reader, split.lines[..at], split.lines)
    }

    reader.add(line) catch mistake { mistakes.push(mistake) }
  }

  if not mistakes.is_empty() {
    fail Mistakes { all: mistakes.sorted_by(mistake => mistake.line) }
  }

  reader
}

// The first line that declines each name, by `name_key`.
fn first_declines(lines: [Line]) -> Map<Text, Int> {
  claim are_the_declines(result, lines)

  var declined = Map<Text, Int>()
  for at, line in lines {
    if line.keyword is not :declined { continue }
    for done, name in line.items {
      invariant every key: Text {
        declined.has(key)
          == (declines(lines[..at], key)
            or any each in line.items[..done] { name_key(each) == key })
      }

      _ = declined.get_or_insert(name_key(name), line.number)
    }
  }

  declined
}

spec fn are_the_declines(declined: Map<Text, Int>, file: [Line]) -> Bool {
  every key: Text { declined.has(key) == declines(file, key) }
}

// The wedding so far, and its names by `name_key`.
type Reader {
  declined: Map<Text, Int>,
  wedding: Wedding = Wedding { guests: [], households: [], tables: [] },
  guests: Map<Text, Invited> = Map(),
  tables: Map<Text, Known> = Map(),
  household_lines: Map<Text, Int> = Map(),
  features: Map<Text, Text> = Map(),
}

type Known { position: Size, line: Int }

// A guest who has declined has no position.
type Invited { position: Size?, line: Int }

spec fn has_read(reader: Reader, lines: [Line], file: [Line]) -> Bool {
  opaque
  are_the_declines(reader.declined, file)
    and has_the_guests(lines, file, reader.wedding)
    and has_the_households(lines, file, reader.wedding.households, reader.wedding.guests)
    and has_separate_households(reader.wedding)
    and has_the_tables(lines, reader.wedding.tables)
    and knows_its_guests(reader)
    and knows_its_features(reader)
    and knows_its_tables(reader)
}

spec fn knows_its_guests(reader: Reader) -> Bool {
  (every key, known in reader.guests {
    match known.position {
      some(at) => not reader.declined.has(key)
        and at < reader.wedding.guests.size
        and name_key(reader.wedding.guests[at]) == key
      none => reader.declined.has(key)
        and any name in reader.wedding.declined { name_key(name) == key }
    }
  })
    and (every at, name in reader.wedding.guests {
      reader.guests.get(name_key(name)) is some(known) and known.position == at
    })
    and (every name in reader.wedding.declined { reader.guests.has(name_key(name)) })
    and have_different_names(reader.wedding.declined)
}

spec fn knows_its_features(reader: Reader) -> Bool {
  (every key, spelling in reader.features { name_key(spelling) == key })
    and every table in reader.wedding.tables {
      every feature in table.features { reader.features.get(name_key(feature)) == feature }
    }
}

spec fn knows_its_tables(reader: Reader) -> Bool {
  (every key, known in reader.tables {
    known.position < reader.wedding.tables.size
      and name_key(reader.wedding.tables[known.position].name) == key
  })
    and every at, table in reader.wedding.tables {
      reader.tables.get(name_key(table.name)) is some(known) and known.position == at
    }
}

// A request or a `declined` line can't be checked until all of the guests and tables are known.
fn Reader.add(edit self, line: Line) {
  claim every lines: List<Line>, file: List<Line> {
    if succeeds and has_read(old self, lines, file) { has_read(self, lines + [line], file) }
  } by {
    // `has_read` is opaque, so that `read_wedding` can use this claim whole.
    unfold has_read(old self, lines, file)
    unfold has_read(self, lines + [line], file)
  }

  match line.keyword {
    :table => @add_table(line)
    :household => @add_household(line)
    :guests => _ = @add_guests(line)
    :needs => _ = @feature(line.label)
    :declined | :together | :apart | :at => {}
  }
}

// Returns the spelling that the file first used for this feature.
fn Reader.feature(edit self, name: Str) -> Text { @features.get_or_insert(name_key(name), name) }

fn Reader.add_table(edit self, line: Line) {
  claim if succeeds and knows_its_features(old self) {
    knows_its_features(self)
      and @wedding.tables.last() is some(table)
      and @wedding.tables == old @wedding.tables + [table]
      and is_table(line, table)
  }

  claim if succeeds and knows_its_tables(old self) { knows_its_tables(self) }

  key = name_key(line.label)
  if @tables.get(key) is some(known) { fail repeated_label(line, known.line) }
  @tables[key] = Known { position: @wedding.tables.size, line: line.number }
  seats = read_seats(line)
  var features = List<Text>()
  for name in line.items[1..] { features.push_unique(@feature(name)) }
  @wedding.tables.push(Table { name: line.label, seats, features })
}

fn Reader.add_household(edit self, line: Line) {
  claim if succeeds and knows_its_guests(old self) { knows_its_guests(self) }
  claim if succeeds and has_separate_households(old @wedding) { has_separate_households(@wedding) }
  claim every lines: List<Line>, file: List<Line> {
    if succeeds
        and line.keyword is :household
        and are_the_declines(@declined, file)
        and has_the_guests(lines, file, old @wedding)
        and has_the_households(lines, file, old @wedding.households, old @wedding.guests) {
      has_the_guests(lines + [line], file, @wedding)
        and has_the_households(lines + [line], file, @wedding.households, @wedding.guests)
    }
  }

  first = @household_lines.get_or_insert(name_key(line.label), line.number)
  if first != line.number { fail repeated_label(line, first) }
  members = @add_guests(line)
  if not members.is_empty() {
    @wedding.households.push(Household { name: line.label, members })
  }
}

fn repeated_label(line: Line, first: Int) -> Mistake {
  line.mistake("{line.keyword.name} \"{line.label}\" is already on line {first}")
}

// Returns the positions of those who are coming.
fn Reader.add_guests(edit self, line: Line) -> List<Size> {
  claim if succeeds and knows_its_guests(old self) { knows_its_guests(self) }
  claim if succeeds {
    @wedding.guests.size == old @wedding.guests.size + result.size
      and every at, position in result { position == old @wedding.guests.size + at }
  }

  claim every file: List<Line> {
    if succeeds and are_the_declines(@declined, file) {
      @wedding.guests == old @wedding.guests + coming(line.items, file)
        and @wedding.declined == old @wedding.declined + not_coming(line.items, file)
    }
  }

  var added = List<Size>()
  for done, name in line.items {
    invariant every file: List<Line> {
      if are_the_declines(@declined, file) {
        @wedding.guests == old @wedding.guests + coming(line.items[..done], file)
          and @wedding.declined == old @wedding.declined + not_coming(line.items[..done], file)
      }
    }

    key = name_key(name)
    if @guests.get(key) is some(known) {
      fail line.mistake("there's already a guest named \"{name}\", on line {known.line}")
    }

    if @declined.has(key) {
      @guests[key] = Invited { position: none, line: line.number }
      @wedding.declined.push(name)
      continue
    }

    position = @wedding.guests.size
    @guests[key] = Invited { position, line: line.number }
    @wedding.guests.push(name)
    added.push(position)
  }

  added
}

// The second pass reads the requests, and checks the names on them and on `declined` lines.
fn Reader.read_requests(self, lines: [Line]) -> List<Request> {
  proved require are_the_declines(@declined, lines)
  proved require knows_its_guests(self) and knows_its_features(self) and knows_its_tables(self)
  claim if succeeds {
    has_the_requests(lines, lines, result, @wedding)
      and every line in lines { has_known_names(line, @wedding) }
  }

  var requests = List<Request>(), mistakes = List<Mistake>()
  for at, line in lines {
    invariant if mistakes.is_empty() {
      has_the_requests(lines[..at], lines, requests, @wedding)
        and every done in lines[..at] { has_known_names(done, @wedding) }
    }

    {
      if line.keyword is :declined { @check_declined(line) }
      if @wish(line) is some(wish) and @request(wish, line) is some(request) {
        requests.push(request)
      }
    } catch mistake {
      mistakes.push(mistake)
    }

    prove if mistakes.is_empty() { has_known_names(line, @wedding) }
  }

  if not mistakes.is_empty() { fail Mistakes { all: mistakes } }
  requests
}

// Returns none if the line isn't a request.
fn Reader.wish(self, line: Line) -> Wish? {
  claim if succeeds {
    (result is not none) == (line.keyword is :together | :apart | :needs | :at)
  }

  claim if succeeds
      and result is some(wish)
      and knows_its_features(self)
      and knows_its_tables(self) {
    says_wish(line, wish, @wedding.tables)
  }

  match line.keyword {
    :together => :together
    :apart => :apart
    :needs => :needs(@features[name_key(line.label)])
    :at => :at(@table_named(line))
    :table | :household | :guests | :declined => none
  }
}

fn Reader.table_named(self, line: Line) -> Size {
  known = @tables.get(name_key(line.label))
    else fail line.mistake("there's no table named \"{line.label}\"")
  known.position
}

// Returns none if the request has lapsed, because too few of its guests are coming.
fn Reader.request(self, wish: Wish, line: Line) -> Request? {
  claim if succeeds and knows_its_guests(self) { are_invited(line.items, @wedding) }
  claim every file: List<Line> {
    if succeeds
        and knows_its_guests(self)
        and are_the_declines(@declined, file)
        and says_wish(line, wish, @wedding.tables) {
      (result is not none) == asks_something(line, file)
        and if result is some(request) { is_request(line, file, request, @wedding) }
    }
  }

  guests = @guests_named(line)
  fewest = if wish is :together | :apart { 2 } else { 1 }
  if line.items.size < fewest {
    fail line.mistake("\"{line.keyword.name}\" needs at least two guests")
  }

  if guests.size < fewest { return none }
  Request { wish, guests, line: line.number, text: line.text }
}

// Checks all of the line's names, and returns the positions of those who are coming.
fn Reader.guests_named(self, line: Line) -> List<Size> {
  claim if succeeds and knows_its_guests(self) { are_invited(line.items, @wedding) }
  claim every file: List<Line> {
    if succeeds and knows_its_guests(self) and are_the_declines(@declined, file) {
      are_the_positions(result, coming(line.items, file), @wedding.guests)
    }
  }

  var named = Set<Text>(), positions = List<Size>()
  for done, name in line.items {
    // The prover can do without this, but it takes far longer.
    invariant every file: List<Line> {
      if knows_its_guests(self) and are_the_declines(@declined, file) {
        are_the_positions(positions, coming(line.items[..done], file), @wedding.guests)
      }
    }

    key = name_key(name)
    known = @guests.get(key) else fail line.mistake("there's no guest named \"{name}\"")
    if not named.add(key) { fail line.mistake("\"{name}\" is named twice") }
    if known.position is some(position) { positions.push(position) }
  }

  positions
}

fn Reader.check_declined(self, line: Line) {
  claim if succeeds and knows_its_guests(self) { are_invited(line.items, @wedding) }

  _ = @guests_named(line)
  for name in line.items {
    first = @declined[name_key(name)]
    if first != line.number {
      fail line.mistake("\"{name}\" has already declined, on line {first}")
    }
  }
}
