// Spots an item of a list that may not be one whole name. Any guess at what was meant could give a
// wrong answer, so each function returns what to tell the user, or none if there's no doubt.

// The comma as it's typed in Arabic, Chinese, Japanese and Ethiopic, and likewise the semicolon.
const other_commas = "،፣、，､﹐﹑︐︑"
const semicolons = ";\u{37E}؛፤；﹔︔"

pub fn has_comma(text: Str) -> Bool { text.has(',') or first_of(text, other_commas) is not none }

pub fn has_separator(text: Str) -> Bool {
  has_comma(text) or first_of(text, semicolons) is not none
}

fn first_of(text: Str, marks: Str) -> Char? { text.chars.first_where(c => marks.chars.has(c)) }

// An item is a guest, a feature or a number of seats.
pub fn about_item(item: Str) -> Text? {
  mark = try first_of(item, other_commas + semicolons)
  "separate these with plain commas, and not with \"{mark}\""
}

// This is only for where a guest is listed, since a request's names have to match those.
pub fn about_guest(name: Str) -> Text? {
  if name.has('&') or name.has('+') or name.lower_ascii().words().has("and") {
    return "\"{name}\" may be more than one guest: name each, with commas between them"
  }

  none
}
