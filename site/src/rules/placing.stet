// Places the holes along a row, where only some positions will hold a fastener.
import ./length { Span, most_marks }
import ./spacing { is_even, spread, step_at, steps_across, steps_are_enough, steps_ascend }

// The holes run from corner to corner, each will hold, and none is over `limit` from the next.
pub spec fn is_placing(
  holes: [Int],
  from: Int,
  to: Int,
  limit: Int,
  holds: fn(Int) -> Bool,
) -> Bool {
  steps_across(holes, from, to, limit) and every at in holes { from <= at <= to and holds(at) }
}

// No placing has fewer holes. And if the evenly spread holes would all hold, it's those.
pub spec fn is_best_placing(
  holes: [Int],
  from: Int,
  to: Int,
  limit: Int,
  holds: fn(Int) -> Bool,
) -> Bool {
  is_placing(holes, from, to, limit, holds)
    and (every other: List<Int> {
      if is_placing(other, from, to, limit, holds) { holes.size <= other.size }
    })
    and every even: List<Int> {
      if is_even(even, from, to, limit) and is_placing(even, from, to, limit, holds) {
        holes == even
      }
    }
}

pub spec fn has_no_placing(from: Int, to: Int, limit: Int, holds: fn(Int) -> Bool) -> Bool {
  every holes: List<Int> { not is_placing(holes, from, to, limit, holds) }
}

// The row is evenly spread if all of those holes will hold. Otherwise it's about even, with as few
// holes as will do. It's none only if no placing works.
pub fn place_holes(from: Int, to: Int, limit: Span, holds: fn(Int) -> Bool) -> List<Int>? {
  require 0 <= from < to <= most_marks
  claim if result is some(holes) { is_best_placing(holes, from, to, limit, holds) }
  claim if result is none { has_no_placing(from, to, limit, holds) }

  even = spread(from, to, limit)
  proof steps_ascend(even, from, to, limit)
  prove every other: List<Int> {
    if is_even(other, from, to, limit) { other == even }
  } by {
    steps_are_enough(other, from, to, limit)
    steps_are_enough(even, from, to, limit)
  }

  if even.all(holds) {
    prove every other: List<Int> {
      if is_placing(other, from, to, limit, holds) { even.size <= other.size }
    }

    return even
  }

  var holes = try longest_steps(from, to, limit, holds)
  even_out(edit holes, from, to, limit, holds)
  holes
}

// Each hole is as far along as it can be, so that no placing has fewer.
fn longest_steps(from: Int, to: Int, limit: Span, holds: fn(Int) -> Bool) -> List<Int>? {
  proved require 0 <= from < to <= most_marks
  claim if result is some(holes) { is_placing(holes, from, to, limit, holds) }
  claim every other: List<Int> {
    if is_placing(other, from, to, limit, holds) {
      result is some(holes) and holes.size <= other.size
    }
  }

  if not holds(from) { return none }

  var holes: List<Int> = [from], last = from
  while last < to {
    invariant holes.size >= 1
      and holes[0] == from
      and holes[holes.size - 1] == last
      and from <= last <= to
    invariant every i in 1..holes.size { 0 < holes[i] - holes[i - 1] <= limit }

    // No other placing has got farther in as many steps.
    invariant every other: List<Int> {
      if is_placing(other, from, to, limit, holds) {
        holes.size <= other.size and other[holes.size - 1] <= last
      }
    }

    reach = min(last + limit, to)
    last = nearest_hold(reach, last + 1, reach, holds) else {
      prove every other: List<Int> { not is_placing(other, from, to, limit, holds) } by {
        if is_placing(other, from, to, limit, holds) {
          prove 0 <= step_at(other, last) and holds(other[step_at(other, last) + 1])
        }
      }

      return none
    }

    holes.push(last)
  }

  holes
}

// Draws each hole back, from the last to the first. To see where it belongs, this paces evenly from
// the corner to the hole after it, stepping aside wherever a hole couldn't go.
fn even_out(edit holes: List<Int>, from: Int, to: Int, limit: Span, holds: fn(Int) -> Bool) {
  proved require 0 <= from < to <= most_marks and is_placing(holes, from, to, limit, holds)
  claim holes.size == (old holes).size and is_placing(holes, from, to, limit, holds)

  proof steps_ascend(holes, from, to, limit)
  for moving in reverse 1..holes.size - 1 {
    invariant holes.size == (old holes).size and is_placing(holes, from, to, limit, holds)

    goal = holes[moving + 1]
    var at = from
    for i in 1..moving + 1 {
      invariant 0 <= at <= most_marks
      invariant i <= moving
        or (holds(at) and max(holes[moving - 1] + 1, goal - limit) <= at <= holes[moving])

      steps_left = moving + 1 - i
      earliest = max(holes[i - 1] + 1, goal - steps_left * limit)
      at = nearest_hold(at + (goal - at) / (steps_left + 1), earliest, holes[i], holds)
        else holes[i]
    }

    holes[moving] = at
  }
}

// The position from `low` to `high` that will hold, and is nearest to `aim`. Of two, it's the
// later, since an aim has been rounded down.
fn nearest_hold(aim: Int, low: Int, high: Int, holds: fn(Int) -> Bool) -> Int? {
  proved require 0 <= low and high <= most_marks and 0 <= aim <= most_marks
  claim if result is some(at) { low <= at <= high and holds(at) }
  claim every other in low..=high {
    if holds(other) {
      result is some(at) and (at - aim).abs() <= (other - aim).abs()
    }
  }

  for distance in 0..max(aim - low, high - aim) + 1 {
    invariant every other in low..=high { (other - aim).abs() >= distance or not holds(other) }

    for at in [aim + distance, aim - distance] {
      if low <= at <= high and holds(at) { return at }
    }
  }

  none
}
