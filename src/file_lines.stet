// Splits a wedding file into lines of the form `KEYWORD [LABEL]: ITEM, ITEM`.
import unicode
import ./doubts { has_comma, has_separator }

pub data Mistake { line: Int, message: Text }

// `example` shows a line's form in messages.
pub table Keyword | has_label: Bool | example: Str {
  table           | true            | "table Garden: 8, near exit"
  household       | true            | "household Lee: Ann Lee, Bob Lee"
  guests          | false           | "guests: Ann, Bob"
  declined        | false           | "declined: Ann, Bob"
  together        | false           | "together: Ann, Bob"
  apart           | false           | "apart: Ann, Bob"
  needs           | true            | "needs near exit: Ann"
  at              | true            | "at Garden: Ann, Bob"
}

pub data Line { number: Int, text: Text, keyword: Keyword, label: Text, items: List<Text> }

pub data Split { lines: List<Line>, mistakes: List<Mistake> }

// Leaves out blank lines and comments. Each other line gives a Line or a Mistake.
pub fn split(text: Str) -> Split {
  var lines = List<Line>(), mistakes = List<Mistake>()
  for index, written in without_invisibles(text).lines() {
    {
      refuse_inner_break(index + 1, written)
      content = without_comment(index + 1, with_single_spaces(written))
      if not content.is_empty() { lines.push(split_line(index + 1, content)) }
    } catch mistake {
      mistakes.push(mistake)
    }
  }

  Split { lines, mistakes }
}

// Pasted text may have characters that don't show, such as direction marks and byte-order marks.
// Emoji and some scripts are spelled with joiners and the like, so those stay in non-ASCII words.
pub fn without_invisibles(text: Str) -> Text {
  var kept = "", may_be_spelling = false
  for c in text.chars {
    if not unicode.is_default_ignorable(c) {
      kept.push_char(c)
      may_be_spelling = c.utf8_size() > 1 and not c.is_space()
    } else if may_be_spelling and not c.is_unsafe_to_print() {
      kept.push_char(c)
    }
  }

  kept
}

// Some editors show these as the end of a line and others don't, so there's no telling where a
// comment or a name was meant to stop.
pub fn refuse_inner_break(number: Int, line: Str) {
  for c in unicode.trim(line).chars {
    if c is '\r' | '\u{B}' | '\u{C}' | '\u{85}' | '\u{2028}' | '\u{2029}' {
      message = "there's an unusual line break here: save the file with LF or CR LF line endings"
      fail Mistake { line: number, message }
    }
  }
}

// Text that's pasted from a document may have tabs or no-break spaces, which look like any other.
pub fn with_single_spaces(line: Str) -> Text {
  var spaced = ""
  for c in line.chars {
    spaced.push_char(if c.is_space() { ' ' } else { c })
  }

  spaced.words().list().join(" ")
}

// A # that's joined to a word, as in "table #1", only begins a comment at the start of a line.
// What follows a # is refused if it could be the rest of a name or of a list, as in "Guest # 1".
fn without_comment(number: Int, line: Str) -> Text {
  if line.starts_with("#") { return "" }
  (content, rest) = line.cut_text(" # ")
  if rest is some(comment) and (has_comma(comment) or starts_with_digit(comment)) {
    fail Mistake { line: number, message: unclear_comment }
  }

  content.trim_suffix(" #")
}

const unclear_comment =
  "this # may not be a comment: write a name as \"Guest #1\", or give the comment its own line"

pub fn starts_with_digit(text: Str) -> Bool {
  text.chars.first() is some(first) and unicode.is_digit(first)
}

fn split_line(number: Int, text: Str) -> Line {
  (head, list) = text.cut(':')
  (word, label) = head.trim().cut(' ')
  keyword = Keyword.from_name(word.lower_ascii()) else {
    keywords = Keyword.all.map(each => each.name).join(", ")
    fail Mistake { line: number, message: "a line has to begin with one of: {keywords}" }
  }

  items = (list else "").split(',').map(item => Text(item.trim()))
  if keyword.has_label != (label is not none)
      or items.any(item => name_key(item).is_empty() or item.has(':')) {
    fail Mistake { line: number, message: "expected a line like \"{keyword.example}\"" }
  }

  // "needs ramp, shade" would otherwise ask for one feature, which no table can have.
  if keyword is :table | :needs | :at and has_separator(label else "") {
    fail Mistake { line: number, message: "name only one before the colon, with a line for each" }
  }

  doubt = doubts.about_list(items)
    else if keyword is :guests | :household { doubts.about_guests(items) } else { none }
  if doubt is some(message) { fail Mistake { line: number, message } }

  Line { number, text, keyword, label: label else "", items }
}

// Reads "8" or "8 seats".
pub fn parse_seats(text: Str) -> Size? {
  Size.of(try text.lower_ascii().trim_suffix(" seats").trim_suffix(" seat").parse_digits(10))
}

// Two names are the same if they have the same key. A character that doesn't show, such as a
// joiner, mustn't make a second guest or a second feature.
pub fn name_key(name: Str) -> Text {
  var visible = ""
  for c in name.chars {
    if unicode.is_default_ignorable(c) or c.is_unsafe_to_print() { continue }
    visible.push_char(as_typed(c))
  }

  unicode.name_key(with_single_spaces(visible))
}

// Word processors replace these marks as they're typed, and plain editors don't.
fn as_typed(c: Char) -> Char {
  match c {
    '‘' | '’' | 'ʼ' => '\''
    '“' | '”' => '"'
    '\u{2010}'..='\u{2014}' => '-'
    else => c
  }
}

pub fn Line.mistake(self, message: Str) -> Mistake { Mistake { line: @number, message } }
