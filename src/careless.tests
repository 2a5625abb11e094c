// People don't always type as README.md says. Such a file may be refused, but it mustn't be read as
// some other wedding than the one that they meant. These weddings get no requests, since one that
// names a misread guest would give the slip away.
import random
import unicode
import ./typist { awkward_wedding, type_out }
import ./wedding { Wedding }
import ./wedding_file

// The text has one slip, so a refusal has to blame just one line.
fn expect_meant_or_refused(text: Str, meant: Wedding) {
  file = wedding_file.parse(text) catch mistakes {
    expect mistakes.all.size == 1
    return
  }

  expect file.wedding == meant
}

const characters: List<Char> =
  List.filled_by(0x10000, code => code).filter_map(code => Char.of(u32(code)))

const digits: List<Text> = characters.filter(unicode.is_digit).map(c => "{c}")
const marks: List<Text> = characters.filter(unicode.is_punctuation_or_symbol).map(c => "{c}")

// Every form of the comma and the semicolon, and their counterparts in other scripts.
const list_marks: List<Text> = characters
  .map(c => "{c}")
  .filter(mark => unicode.nfkc(mark) is "," | ";" | "、" | "،" | "؛" | "፣" | "፤")

test "whatever is typed for a comma, nothing in the list is lost" (seed: u32) {
  var rng = random.new(seed)
  wedding = awkward_wedding(edit rng)
  lines = type_out(edit rng, wedding, []).text.lines().map(line => Text(line))
  for at, line in lines {
    (before, some(after)) = line.cut_last(',') else continue

    // A feature may be called "bride and groom", so those words only separate guests.
    is_table = unicode.trim(line.trim_prefix("\u{FEFF}")).lower_ascii().starts_with("table")
    words: List<Text> = if is_table { [] } else { [" and ", " And ", " & ", "&", " + "] }
    for mark in list_marks + words {
      var typed = copy lines
      typed[at] = "{before}{mark}{after}"
      expect_meant_or_refused(typed.join("\n"), wedding)
    }
  }
}

test "a name that's marked as going on past a comma isn't cut in two" (seed: u32) {
  var rng = random.new(seed)
  (open, close) = each(("(", ")"), ("[", "]"), ("（", "）"), ("\"", "\""), ("“", "”"))
  suffixes: List<Text> = ["Jr.", "Jr", "JR.", "Sr.", "II", "III", "IV", "Esq.", "MD", "Ph.D."]
  var wedding = awkward_wedding(edit rng)
  guest = rng.below(wedding.guests.size)
  name = copy wedding.guests[guest]
  var forms: List<Text> = ["{open}Roy, {name}{close}", "{name} {open}vegan, no nuts{close}"]
  for suffix in suffixes { forms.push("{name}, {suffix}") }
  for form in forms {
    wedding.guests[guest] = form
    expect_meant_or_refused(type_out(edit rng, wedding, []).text, wedding)
  }
}

test "however a comment is spaced, none of it gets into the wedding" (seed: u32) {
  var rng = random.new(seed)
  wedding = awkward_wedding(edit rng)
  lines = type_out(edit rng, wedding, []).text.lines().map(line => Text(line))
  words: List<Text> = ["ramp", "Flo", "2nd", "by the door", "diet: vegan", "3 more", "(maybe)", "#"]
  for at, line in lines {
    for mark in [" # ", " #", "# ", "#", " ## ", ", #"] {
      comment = rng.sample(words, rng.between(1, 3)).join(if rng.chance(0.5) { " " } else { ", " })
      var typed = copy lines
      typed[at] = "{line}{mark}{comment}"
      expect_meant_or_refused(typed.join("\n"), wedding)
    }
  }
}

// Gives some guest each of these names in turn. The line that lists them has to be refused.
fn expect_no_single_seat(edit rng: random.Rng, names: [Text]) {
  var wedding = awkward_wedding(edit rng)
  wedding.guests[rng.below(wedding.guests.size)] = "~"
  text = type_out(edit rng, wedding, []).text
  line = text.cut('~').0.count("\n") + 1
  for name in names {
    _ = wedding_file.parse(text.replace("~", name)) catch mistakes {
      expect mistakes.all.map(mistake => mistake.line) == [line]
      continue
    }

    panic("{name} got one seat")
  }
}

test "a number of guests, in any script's digits, never gets one seat" (seed: u32) {
  var rng = random.new(seed)
  count = rng.sample(digits, rng.between(1, 3)).join("")
  endings: List<Text> = ["", " kids", "\u{A0}more (maybe)", "\tx", "\u{200D} kids", "\u{1A}"]
  expect_no_single_seat(edit rng, endings.map(ending => count + ending))
}

test "a pair never gets one seat, whatever marks are around what joins them" (seed: u32) {
  var rng = random.new(seed)
  var names = List<Text>()
  for word in ["and", "And", "AND", "&", "+", "＆", "＋"] {
    around =
      rng.sample(if rng.chance(0.5) { marks.filter(mark => mark.is_ascii()) } else { marks }, 2)
    names.push("Eve{around[0]}{word}{around[1]}{if rng.chance(0.8) { "guest" } else { "" }}")
  }

  expect_no_single_seat(edit rng, names)
}
