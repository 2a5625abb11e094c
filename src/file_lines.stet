// Splits a wedding file into lines of the form `KEYWORD [LABEL]: ITEM, ITEM`.
import ./doubts { has_comma, has_separator }
import ./mistakes { Mistake }
import ./typed_text {
  name_key, refuse_inner_break, starts_with_digit, with_single_spaces, without_invisibles,
}

// `example` shows a line's form in messages.
pub table Keyword | has_label: Bool | example: Str {
  table           | true            | "table Garden: 8, near exit"
  household       | true            | "household Lee: Ann Lee, Bob Lee"
  guests          | false           | "guests: Ann, Bob"
  declined        | false           | "declined: Ann, Bob"
  together        | false           | "together: Ann, Bob"
  apart           | false           | "apart: Ann, Bob"
  needs           | true            | "needs near exit: Ann"
  at              | true            | "at Garden: Ann, Bob"
}

pub data Line { number: Int, text: Text, keyword: Keyword, label: Text, items: List<Text> }

pub data Split { lines: List<Line>, mistakes: List<Mistake> }

// Leaves out blank lines and comments. Each other line gives a Line or a Mistake.
pub fn split(text: Str) -> Split {
  var lines = List<Line>(), mistakes = List<Mistake>()
  for index, written in without_invisibles(text).lines() {
    {
      refuse_inner_break(index + 1, written)
      content = without_comment(index + 1, with_single_spaces(written))
      if not content.is_empty() { lines.push(split_line(index + 1, content)) }
    } catch mistake {
      mistakes.push(mistake)
    }
  }

  Split { lines, mistakes }
}

// A # that's joined to a word, as in "table #1", only begins a comment at the start of a line.
// What follows a # is refused if it could be the rest of a name or of a list, as in "Guest # 1".
fn without_comment(number: Int, line: Str) -> Text {
  if line.starts_with("#") { return "" }
  (content, rest) = line.cut_text(" # ")
  if rest is some(comment) and (has_comma(comment) or starts_with_digit(comment)) {
    fail Mistake { line: number, message: unclear_comment }
  }

  content.trim_suffix(" #")
}

const unclear_comment =
  "this # may not be a comment: write a name as \"Guest #1\", or give the comment its own line"

fn split_line(number: Int, text: Str) -> Line {
  (head, list) = text.cut(':')
  (word, label) = head.trim().cut(' ')
  keyword = Keyword.from_name(word.lower_ascii()) else {
    keywords = Keyword.all.map(each => each.name).join(", ")
    fail Mistake { line: number, message: "a line has to begin with one of: {keywords}" }
  }

  items = (list else "").split(',').map(item => Text(item.trim()))
  if keyword.has_label != (label is not none)
      or items.any(item => name_key(item).is_empty() or item.has(':')) {
    fail Mistake { line: number, message: "expected a line like \"{keyword.example}\"" }
  }

  // "needs ramp, shade" would otherwise ask for one feature, which no table can have.
  if keyword is :table | :needs | :at and has_separator(label else "") {
    fail Mistake { line: number, message: "name only one before the colon, with a line for each" }
  }

  doubt = doubts.about_list(items)
    else if keyword is :guests | :household { doubts.about_guests(items) } else { none }
  if doubt is some(message) { fail Mistake { line: number, message } }

  Line { number, text, keyword, label: label else "", items }
}

pub fn Line.mistake(self, message: Str) -> Mistake { Mistake { line: @number, message } }
