// Cleans up and compares text that people have typed or pasted, for the readers of both files.
import unicode
import ./mistakes { Mistake }

// Pasted text may have characters that don't show, such as direction marks and byte-order marks.
// Emoji and some scripts are spelled with joiners and the like, so those stay in non-ASCII words.
pub fn without_invisibles(text: Str) -> Text {
  var kept = "", may_be_spelling = false
  for c in text.chars {
    if not unicode.is_default_ignorable(c) {
      kept.push_char(c)
      may_be_spelling = c.utf8_size() > 1 and not c.is_space()
    } else if may_be_spelling and not c.is_unsafe_to_print() {
      kept.push_char(c)
    }
  }

  kept
}

// Some editors show these as the end of a line and others don't, so there's no telling where a
// comment or a name was meant to stop.
pub fn refuse_inner_break(number: Int, line: Str) {
  for c in unicode.trim(line).chars {
    if c is '\r' | '\u{B}' | '\u{C}' | '\u{85}' | '\u{2028}' | '\u{2029}' {
      message = "there's an unusual line break here: save the file with LF or CR LF line endings"
      fail Mistake { line: number, message }
    }
  }
}

// Text that's pasted from a document may have tabs or no-break spaces, which look like any other.
pub fn with_single_spaces(line: Str) -> Text {
  var spaced = ""
  for c in line.chars {
    spaced.push_char(if c.is_space() { ' ' } else { c })
  }

  spaced.words().list().join(" ")
}

// Two names are the same if they have the same key. A character that doesn't show, such as a
// joiner, mustn't make a second guest or a second feature.
pub fn name_key(name: Str) -> Text {
  var visible = ""
  for c in name.chars {
    if unicode.is_default_ignorable(c) or c.is_unsafe_to_print() { continue }
    visible.push_char(as_typed(c))
  }

  unicode.name_key(with_single_spaces(visible))
}

// Word processors replace these marks as they're typed, and plain editors don't.
fn as_typed(c: Char) -> Char {
  match c {
    '‘' | '’' | 'ʼ' => '\''
    '“' | '”' => '"'
    '\u{2010}'..='\u{2014}' => '-'
    else => c
  }
}

// This and the next only spot what looks like a number, so the digits may be in any script.
pub fn is_numeral(text: Str) -> Bool { not text.is_empty() and text.chars.all(unicode.is_digit) }

pub fn starts_with_digit(text: Str) -> Bool {
  text.chars.first() is some(first) and unicode.is_digit(first)
}
