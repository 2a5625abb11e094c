// Reads how many seats a `table` line gives.
import ./file_lines { Line }
import ./typed_text { is_numeral, starts_with_digit }

pub fn read_seats(line: Line) -> Size {
  claim if succeeds { line.items.size > 0 and parse_seats(line.items[0]) == result }

  count = parse_seats(line.items[0])
    else fail line.mistake("expected a number of seats, but found \"{line.items[0]}\"")

  if has_split_seats(line) {
    fail line.mistake("write the seats as one number with no comma in it, as in \"1200 seats\"")
  }

  count
}

// Reads "8" or "8 seats". This is the only number whose value is needed, and so the only one that
// has to be in ASCII digits.
pub fn parse_seats(text: Str) -> Size? {
  Size.of(try text.lower_ascii().trim_suffix(" seats").trim_suffix(" seat").parse_digits(10))
}

// "1,200 seats" would otherwise be one seat, and a feature called "200 seats".
fn has_split_seats(line: Line) -> Bool {
  (first, rest) = (line.text.cut(':').1 else "").trim().cut(',')
  (is_numeral(first) and starts_with_digit(rest else ""))
    or line.items[1..].any(item => not is_numeral(item) and parse_seats(item) is not none)
}
