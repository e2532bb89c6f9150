// The labels that are painted on the plywood.

// Counts as a spreadsheet's columns do, from A to Z and then from AA.
pub fn letters(index: Int) -> Text {
  last = "{Char(u8('A' + index % 26))}"
  if index < 26 { last } else { letters(index / 26 - 1) + last }
}

// B2 is the panel for the second of the openings called B. If it's split, its parts are B2a, B2b
// and so on.
pub fn piece_label(opening_id: Int, number: Int, part: Int, part_count: Int) -> Text {
  "{letters(opening_id)}{number}{part_letter(part, part_count)}"
}

pub fn part_letter(part: Int, part_count: Int) -> Text {
  if part_count == 1 { "" } else { letters(part).lower_ascii() }
}

expect [0, 25, 26, 27, 702].map(letters) == ["A", "Z", "AA", "AB", "AAA"]
expect piece_label(1, 2, 0, 1) == "B2"
expect piece_label(1, 2, 1, 3) == "B2b"
