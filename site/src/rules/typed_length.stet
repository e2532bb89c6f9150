// Reads a length in the ways that people write one down.
import ./length { Length, Units, centimeter, foot, inch, meter, millimeter }

// Phones curl their quotes, and some keyboards have fractions of their own. A longer spelling comes
// before any that it contains.
const respellings: List<(Text, Text)> = [
  ("’", "'"), ("′", "'"), ("”", "in"), ("\u{2033}", "in"), ("''", "in"), ("\"", "in"),
  ("inches", "in"), ("inch", "in"), ("feet", "'"), ("foot", "'"), ("ft", "'"),
  ("½", " 1/2"), ("¼", " 1/4"), ("¾", " 3/4"),
  ("⅛", " 1/8"), ("⅜", " 3/8"), ("⅝", " 5/8"), ("⅞", " 7/8"),
]

const suffixes: List<(Text, Int)> = [
  ("mm", millimeter),
  ("cm", centimeter),
  ("m", meter),
  ("in", inch),
]

// More digits than this can't be a length on a house, and could overflow.
const most_digits = 6

// Reads text such as `36 1/2`, `3' 6"`, `91,5` or `1.2 m`. A bare number is in `units`.
pub fn read_length(typed: Str, units: Units) -> Length? {
  var text = typed.lower_ascii()
  for (spelling, plain) in respellings { text = text.replace(spelling, plain) }

  if text.cut('\'') is (feet, some(rest)) { return Length.of(try read_feet(feet, rest.trim())) }
  for (suffix, unit) in suffixes {
    if text.trim().strip_suffix(suffix) is some(amount) {
      return Length.of(try read_amount(amount, unit))
    }
  }

  Length.of(try read_amount(text, units.whole))
}

fn read_feet(feet: Str, rest: Str) -> Int? {
  whole_feet = try read_amount(feet, foot)
  if rest.is_empty() { return whole_feet }

  // In "6 ft.8 in", what looks like a decimal point only ends the feet.
  inches = (rest.strip_prefix("-") else rest).trim()
  if inches.starts_with(".") or inches.starts_with(",") { return none }

  whole_feet + try read_amount(inches.strip_suffix("in") else inches, inch)
}

// Reads a decimal, a fraction, or a whole number and a fraction.
fn read_amount(text: Str, unit: Int) -> Int? {
  (before, some(after)) = text.trim().cut('/') else return read_decimal(text.trim(), unit)
  bottom = try read_digits(after.trim())
  (whole, top) = match before.trim().replace("-", " ").cut_last(' ') {
    (first, some(second)) => (try read_digits(first.trim()), try read_digits(second))
    (only, none) => (0, try read_digits(only))
  }

  // "361/2" is far more likely to be 36 1/2 with its space left out than 180 1/2.
  if top >= bottom { return none }

  whole * unit + top * unit / bottom
}

fn read_decimal(text: Str, unit: Int) -> Int? {
  // "1,220" could be a little over one, or over a thousand.
  if text.cut(',') is (_, some(after)) and after.size == 3 { return none }

  pointed = text.replace(",", ".")
  (before, some(places)) = pointed.cut('.') else return unit * try read_digits(text)
  whole = if before.is_empty() { 0 } else { try read_digits(before) }
  fraction = try read_digits(places)
  whole * unit + fraction * unit / 10.pow(places.size)
}

fn read_digits(text: Str) -> Int? {
  if text.size > most_digits { return none }

  text.parse_digits(10)
}
