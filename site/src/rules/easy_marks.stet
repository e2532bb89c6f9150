// Rounds a row's drilling marks to figures that are easy to find on a tape.
import ./length { Span, Units, centimeter, inch, most_marks }
import ./placing { is_placing }
import ./spacing { steps_ascend }

// `easy` is the half inch or the centimeter that's nearest to `mark`, or the higher of two.
spec fn is_nearest(easy: Int, mark: Int, units: Units) -> Bool {
  half = if units == :inches { 4 } else { 5 }
  is_easy(easy, units) and -half < easy - mark <= half
}

spec fn is_easy(mark: Int, units: Units) -> Bool {
  if units == :inches { mark % 8 == 0 } else { mark % 10 == 0 }
}

spec fn easy_count(marks: [Int], units: Units) -> Int { marks.count(mark => is_easy(mark, units)) }

// The row has the same corners as `even`, and each other mark is either rounded or left alone. It
// still keeps to the spacing, and every hole will hold.
spec fn is_safe_rounding(
  row: [Int],
  even: [Int],
  limit: Int,
  units: Units,
  holds: fn(Int) -> Bool,
) -> Bool {
  row.size == even.size
    and is_placing(row, even[0], even[even.size - 1], limit, holds)
    and every i, mark in row { mark == even[i] or is_nearest(mark, even[i], units) }
}

spec fn is_all_rounded(row: [Int], even: [Int], units: Units) -> Bool {
  every i in 1..row.size - 1 { is_nearest(row[i], even[i], units) }
}

// Every mark between the corners is rounded, if that's safe. Otherwise as many are as can be.
pub spec fn is_best_rounding(
  row: [Int],
  even: [Int],
  limit: Int,
  units: Units,
  holds: fn(Int) -> Bool,
) -> Bool {
  even.size >= 2 and is_safe_rounding(row, even, limit, units, holds) and every other: List<Int> {
    if is_safe_rounding(other, even, limit, units, holds) {
      easy_count(other, units) <= easy_count(row, units)
        and if is_all_rounded(other, even, units) { row == other }
    }
  }
}

// Some marks can only be rounded along with a neighbor, and some only without. So this goes along
// the row with the best start that keeps the latest mark, and the best that rounds it. If there's
// none that rounds it, the two are the same.
pub fn round_row(even: [Int], limit: Span, units: Units, holds: fn(Int) -> Bool) -> List<Int> {
  proved require even.size >= 2 and 0 <= even[0] and even[even.size - 1] <= most_marks
  proved require is_placing(even, even[0], even[even.size - 1], limit, holds)
  claim is_best_rounding(result, even, limit, units, holds)

  proof steps_ascend(even, even[0], even[even.size - 1], limit)
  (from, to, step) = (even[0], even[even.size - 1], easy_step(units))
  var kept: List<Int> = [from], rounded: List<Int> = [from]
  for i in 1..even.size {
    invariant is_start(kept, i, even, limit, units) and kept[i - 1] == even[i - 1]
    invariant is_start(rounded, i, even, limit, units)
    invariant every at in kept { holds(at) }
    invariant every at in rounded { holds(at) }
    invariant every other: List<Int> {
      if is_safe_rounding(other, even, limit, units, holds) {
        does_as_well(if other[i - 1] == even[i - 1] { kept } else { rounded }, other, units)
      }
    }

    easy = (even[i] + step / 2) / step * step
    prove is_nearest(easy, even[i], units)
    spec rounded_before = rounded
    keeping = extended(kept, rounded, even[i], limit, units)
    rounded = if from < easy < to
        and holds(easy)
        and (reaches(kept, easy, limit) or reaches(rounded, easy, limit)) {
      extended(kept, rounded, easy, limit, units)
    } else {
      keeping
    }

    prove every other: List<Int> {
      if is_safe_rounding(other, even, limit, units, holds) {
        does_as_well(if other[i] == even[i] { keeping } else { rounded }, other, units)
      }
    } by {
      if is_safe_rounding(other, even, limit, units, holds) {
        steps_ascend(other, from, to, limit)
        start = if other[i - 1] == even[i - 1] { kept } else { rounded_before }
        prove does_as_well(start, other, units) and reaches(start, other[i], limit)
        prove other[..i + 1] == other[..i] + [other[i]]
        prove easy_count(other[..i + 1], units) <= easy_count(start + [other[i]], units)
        prove other[i] == even[i] or (other[i] == easy and from < easy < to and holds(easy))
      }
    }

    kept = keeping
  }

  prove is_safe_rounding(kept, even, limit, units, holds)
  prove every other: List<Int> {
    if is_safe_rounding(other, even, limit, units, holds) {
      easy_count(other, units) <= easy_count(kept, units)
        and if is_all_rounded(other, even, units) { kept == other }
    }
  } by {
    if is_safe_rounding(other, even, limit, units, holds) {
      prove other[..kept.size] == other
      if is_all_rounded(other, even, units) { has_fewer_unless_same(kept, other, units) }
    }
  }

  kept
}

proof fn has_fewer_unless_same(row: [Int], other: [Int], units: Units) {
  require row.size == other.size
  require every i, mark in row {
    mark == other[i] or (is_easy(other[i], units) and not is_easy(mark, units))
  }

  claim row == other or easy_count(row, units) < easy_count(other, units)

  if row.size > 0 {
    has_fewer_unless_same(row[..row.size - 1], other[..row.size - 1], units)
  }
}

// The first `size` marks of a row, as far as rounding and the spacing go.
spec fn is_start(start: [Int], size: Int, even: [Int], limit: Int, units: Units) -> Bool {
  start.size == size
    and 1 <= size <= even.size
    and start[0] == even[0]
    and (every i in 1..size { 0 < start[i] - start[i - 1] <= limit })
    and (every at in start { even[0] <= at <= even[even.size - 1] })
    and every i, mark in start { mark == even[i] or is_nearest(mark, even[i], units) }
}

// The start gets to where the other row does in as many marks, with no fewer easy figures.
spec fn does_as_well(start: [Int], other: [Int], units: Units) -> Bool {
  1 <= start.size <= other.size
    and start[start.size - 1] == other[start.size - 1]
    and easy_count(other[..start.size], units) <= easy_count(start, units)
}

// In marks of the tape.
fn easy_step(units: Units) -> Int {
  units.marks(if units == :inches { inch / 2 } else { centimeter }, :down)
}

fn reaches(start: [Int], mark: Int, limit: Span) -> Bool {
  start.last() is some(last) and 0 <= last < mark and mark - last <= limit
}

// Adds the mark to whichever start reaches it, or if both do, to the one with more easy figures.
fn extended(kept: [Int], rounded: [Int], mark: Int, limit: Span, units: Units) -> List<Int> {
  proved require reaches(kept, mark, limit) or reaches(rounded, mark, limit)
  claim (reaches(kept, mark, limit) and result == kept + [mark])
    or (reaches(rounded, mark, limit) and result == rounded + [mark])
  claim if reaches(kept, mark, limit) {
    easy_count(kept + [mark], units) <= easy_count(result, units)
  }

  claim if reaches(rounded, mark, limit) {
    easy_count(rounded + [mark], units) <= easy_count(result, units)
  }

  step = easy_step(units)
  is_rounded_better = reaches(rounded, mark, limit)
    and (not reaches(kept, mark, limit)
      or rounded.count(at => at % step == 0) >= kept.count(at => at % step == 0))
  if is_rounded_better { rounded + [mark] } else { kept + [mark] }
}
