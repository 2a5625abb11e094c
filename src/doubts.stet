// Spots an item of a list that may not be one whole name. Any guess at what was meant could give a
// wrong answer, so each `about_` function returns what to tell the user, if there's a doubt.
import unicode
import ./typed_text { is_numeral, name_key }

// The comma as it's typed in Arabic, Chinese, Japanese and Ethiopic, and likewise the semicolon.
const other_commas = "،፣、，､﹐﹑︐︑"
const semicolons = ";\u{37E}؛፤；﹔︔"

const suffixes: List<Text> = ["jr", "sr", "ii", "iii", "iv", "esq", "md", "m.d", "phd", "ph.d"]

pub fn has_comma(text: Str) -> Bool { text.has(',') or first_of(text, other_commas) is not none }

pub fn has_separator(text: Str) -> Bool {
  has_comma(text) or first_of(text, semicolons) is not none
}

fn first_of(text: Str, marks: Str) -> Char? { text.chars.first_where(c => marks.chars.has(c)) }

fn count_of(text: Str, marks: Str) -> Int { text.char_list().count(c => marks.chars.has(c)) }

// An item is a guest, a feature or a number of seats.
pub fn about_list(items: [Text]) -> Text? {
  for at, item in items {
    if item.cut('#').1 is some(rest) and not is_numeral(rest.trim()) { return joined_comment }
    if first_of(item, other_commas + semicolons) is some(mark) {
      return "separate these with plain commas, and not with \"{mark}\""
    }

    if at + 1 < items.size and (has_open_bracket(item) or has_open_quote(item)) {
      return "\"{item}\" isn't closed: a name can't have a comma, even in brackets or quotes"
    }
  }

  none
}

const joined_comment =
  "this # may be a comment: put a space on each side, or end a name with it as in \"Guest #1\""

fn has_open_bracket(item: Str) -> Bool { count_of(item, "([（") > count_of(item, ")]）") }

// Only a quote that begins a word opens anything, so `60" round` is whole.
fn has_open_quote(item: Str) -> Bool {
  opened = item.words().list().count(word => word.starts_with("\"") or word.starts_with("“"))
  2 * opened > count_of(item, "\"“”")
}

// This is only for where guests are listed, since a request's names have to match those.
pub fn about_guests(names: [Text]) -> Text? {
  for at, name in names {
    if first_of(name, "&+＆＋") is not none or has_word(name, "and") {
      return "\"{name}\" may be more than one guest: name each, with commas between them"
    }

    if is_numeral(name_key(name).cut(' ').0) {
      return "\"{name}\" may be a head count: name each guest, with commas between them"
    }

    if at > 0 and suffixes.has(name.lower_ascii().trim_suffix(".")) {
      return "\"{name}\" would be a separate guest: leave out the comma before it"
    }
  }

  none
}

fn has_word(text: Str, word: Str) -> Bool {
  unicode.split_where(text, c => not is_in_word(c)).any(each => name_key(each) == word)
}

// A letter, a digit, an accent, or a character that doesn't show.
fn is_in_word(c: Char) -> Bool {
  unicode.is_letter(c)
    or unicode.is_digit(c)
    or unicode.category(c) is :nonspacing_mark | :spacing_mark | :enclosing_mark
    or unicode.is_default_ignorable(c)
}
