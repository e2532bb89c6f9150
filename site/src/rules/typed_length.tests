test "inches can be written in many ways" {
  typed = each("42.5", "42,5", " 42 1/2 ", "42-1/2", "42½", "42 ½ in", `42 1/2"`, "42.5 Inches")
  expect read_length(typed, :inches) == 1_079_500_000
}

test "feet can be followed by inches, whatever the units" {
  typed = each(`3' 6"`, `3'-6"`, "3’6”", "3 ft 6 in", "3.5 feet", "3'6", "3' 6''")
  expect read_length(typed, each(Units.inches, Units.metric)) == 42 * inch
}

test "a period or a comma after the feet isn't taken for a decimal point" {
  expect read_length(each("6ft.8in", "6 ft.8 in", `6',8"`, "6'.8"), :inches) is none
}

type Feet = Int where 0 <= it <= 30
type Inches = Int where 0 <= it <= 11

test "feet and inches are read as they were meant, or else refused" (feet: Feet, inches: Inches) {
  marks = ["", " ", "-", ".", ",", ":", ";", "/", "+", "&"]
  for (foot_mark, inch_mark) in [("'", ""), ("’", "”"), ("ft", "in"), (" feet", " inches")] {
    for between in marks.flat_map(first => marks.map(second => "{first}{second}")) {
      for (fraction, extra) in [
        ("", 0),
        (".5", inch / 2),
        (" 1/4", inch / 4),
        ("¾", inch * 3 / 4),
      ] {
        typed = "{feet}{foot_mark}{between}{inches}{fraction}{inch_mark}"
        length = read_length(typed, :inches)
        is_plain = between is "" | " " | "-" | " -" | "- "
        expect length == feet * foot + inches * inch + extra or (length is none and not is_plain)
      }
    }
  }
}

test "a bare metric number is in centimeters" {
  typed = each("91.5", "91,5", "915mm", "91.5 CM", ".915 m")
  expect read_length(typed, :metric) == 915 * millimeter
}

test "what isn't plainly one length is refused" {
  typed = each(
    "",
    "wide",
    "-3",
    "-1/2",
    "3/0",
    "361/2",
    "1,220 mm",
    "36 48",
    "36x48",
    "1.2.3",
    "'",
    "3' 4 cm",
    "99999999999999999999",
    "999999 m",
  )
  expect read_length(typed, :inches) is none
}

test "whatever the page writes reads back the same" (marks: u16, units: Units) {
  expect read_length(units.figure(marks), units) == marks * units.mark
  expect read_length(units.measure(marks), each(Units.inches, Units.metric)) == marks * units.mark
}

test "each mark of the tape reads back, up to the largest panel" {
  units = each(Units.inches, Units.metric)
  for marks in 0..=33 * foot / units.mark {
    expect read_length(units.figure(marks), units) == marks * units.mark
  }
}

test "no text makes it panic" (typed: Text, units: Units) { _ = read_length(typed, units) }
