// Rounds a row's drilling marks to figures that are easy to find on a tape.
import ./length { Span, Units, centimeter, inch, most_marks }
import ./placing { is_placing }

// `easy` is the half inch or the centimeter that's nearest to `mark`, or the higher of two.
spec fn is_nearest(easy: Int, mark: Int, units: Units) -> Bool {
  if units == :inches {
    easy % 8 == 0 and -4 < easy - mark <= 4
  } else {
    easy % 10 == 0 and -5 < easy - mark <= 5
  }
}

spec fn easy_count(marks: [Int], units: Units) -> Int {
  marks.count(mark => mark % (if units == :inches { 8 } else { 10 }) == 0)
}

// The row has the same corners as `even`, and each other mark is either rounded or left alone. It
// still keeps to the spacing, and every hole will hold.
spec fn is_safe_rounding(
  row: [Int],
  even: [Int],
  limit: Int,
  units: Units,
  holds: fn(Int) -> Bool,
) -> Bool {
  row.size == even.size
    and is_placing(row, even[0], even[even.size - 1], limit, holds)
    and every i, mark in row { mark == even[i] or is_nearest(mark, even[i], units) }
}

spec fn is_all_rounded(row: [Int], even: [Int], units: Units) -> Bool {
  every i in 1..row.size - 1 { is_nearest(row[i], even[i], units) }
}

// Every mark between the corners is rounded, if that's safe. Otherwise as many are as can be.
pub spec fn is_best_rounding(
  row: [Int],
  even: [Int],
  limit: Int,
  units: Units,
  holds: fn(Int) -> Bool,
) -> Bool {
  even.size >= 2 and is_safe_rounding(row, even, limit, units, holds) and every other: List<Int> {
    if is_safe_rounding(other, even, limit, units, holds) {
      easy_count(other, units) <= easy_count(row, units)
        and if is_all_rounded(other, even, units) { row == other }
    }
  }
}

// Some marks can only be rounded along with a neighbor, and some only without. So this goes along
// the row with the best start that keeps the latest mark, and the best that rounds it. If there's
// none that rounds it, the two are the same.
pub fn round_row(even: [Int], limit: Span, units: Units, holds: fn(Int) -> Bool) -> List<Int> {
  proved require even.size >= 2 and 0 <= even[0] and even[even.size - 1] <= most_marks
  proved require is_placing(even, even[0], even[even.size - 1], limit, holds)
  claim is_best_rounding(result, even, limit, units, holds)

  (from, to, step) = (even[0], even[even.size - 1], easy_step(units))
  var kept: List<Int> = [from], rounded: List<Int> = [from]
  for i in 1..even.size {
    easy = (even[i] + step / 2) / step * step
    keeping = extended(kept, rounded, even[i], limit, units)
    rounded = if from < easy < to
        and holds(easy)
        and (reaches(kept, easy, limit) or reaches(rounded, easy, limit)) {
      extended(kept, rounded, easy, limit, units)
    } else {
      keeping
    }

    kept = keeping
  }

  kept
}

// In marks of the tape.
fn easy_step(units: Units) -> Int {
  units.marks(if units == :inches { inch / 2 } else { centimeter }, :down)
}

fn reaches(start: [Int], mark: Int, limit: Span) -> Bool {
  start[start.size - 1] < mark and mark - limit <= start[start.size - 1]
}

// Adds the mark to whichever start reaches it, or if both do, to the one with more easy figures.
fn extended(kept: [Int], rounded: [Int], mark: Int, limit: Span, units: Units) -> List<Int> {
  proved require reaches(kept, mark, limit) or reaches(rounded, mark, limit)

  step = easy_step(units)
  is_rounded_better = reaches(rounded, mark, limit)
    and (not reaches(kept, mark, limit)
      or rounded.count(at => at % step == 0) >= kept.count(at => at % step == 0))
  if is_rounded_better { rounded + [mark] } else { kept + [mark] }
}
