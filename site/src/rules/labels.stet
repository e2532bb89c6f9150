// The labels that are painted on the plywood.

// The number that some letters stand for, where `first` is 1, and no letters are 0.
spec fn count_in(word: [u8], first: Int) -> Int {
  last = word.last() else return 0
  26 * count_in(word[..word.size - 1], first) + (last - first + 1)
}

spec fn is_capital(c: u8) -> Bool { 'A' <= c <= 'Z' }

spec fn is_small(c: u8) -> Bool { 'a' <= c <= 'z' }

spec fn is_figure(c: u8) -> Bool { '0' <= c <= '9' }

// What someone reads off a label: the opening's id, the copy's number, and which part it is,
// counting from 1. That's 0 for a whole panel.
pub spec fn read_label(label: [u8]) -> (Int, Int, Int) {
  opaque

  (
    count_in(label.filter(is_capital), 'A') - 1,
    value_of_digits(label.filter(is_figure), 10),
    count_in(label.filter(is_small), 'a'),
  )
}

// Counts as a spreadsheet's columns do, from A to Z and then from AA.
pub fn letters(index: Size) -> Text {
  claim every c in result.bytes { is_capital(c) }
  claim count_in(result.bytes, 'A') == index + 1

  last = "{Char(u8('A' + index % 26))}"
  if index < 26 { last } else { letters(index / 26 - 1) + last }
}

// B2 is the panel for the second of the openings called B. If it's split, its parts are B2a, B2b
// and so on.
pub fn piece_label(opening_id: Size, number: Size, part: Size, part_count: Int) -> Text {
  claim never panics except ["deep recursion"]
  claim read_label(result.bytes) == (opening_id, number, if part_count == 1 { 0 } else { part + 1 })

  (capitals, small) = (letters(opening_id), part_letter(part, part_count))
  label = "{capitals}{number}{small}"
  proof read_back(capitals.bytes, decimal(number), small.bytes)
  label
}

proof fn read_back(capitals: [u8], figures: [u8], small: [u8]) {
  require every c in capitals { is_capital(c) }
  require every c in figures { is_figure(c) }
  require every c in small { is_small(c) }
  claim (capitals + figures + small).filter(is_capital) == capitals
  claim (capitals + figures + small).filter(is_figure) == figures
  claim (capitals + figures + small).filter(is_small) == small

  prove capitals.filter(is_figure).size == 0 and small.filter(is_figure).size == 0

  filter_all(figures, is_figure)
  filter_join(capitals, figures, is_figure)
  filter_join(capitals + figures, small, is_figure)
}

pub fn part_letter(part: Size, part_count: Int) -> Text {
  claim every c in result.bytes { is_small(c) }
  claim count_in(result.bytes, 'a') == if part_count == 1 { 0 } else { part + 1 }

  if part_count == 1 { return "" }

  capitals = letters(part)
  small = capitals.lower_ascii()
  proof same_count(capitals.bytes, small.bytes)
  small
}

proof fn same_count(capitals: [u8], small: [u8]) {
  require small.size == capitals.size
  require every i in 0..small.size { small[i] - 'a' == capitals[i] - 'A' }
  claim count_in(small, 'a') == count_in(capitals, 'A')

  if small.size > 0 {
    same_count(capitals[..small.size - 1], small[..small.size - 1])
  }
}

expect [0, 25, 26, 27, 702].map(letters) == ["A", "Z", "AA", "AB", "AAA"]
expect piece_label(1, 2, 0, 1) == "B2"
expect piece_label(1, 2, 1, 3) == "B2b"
