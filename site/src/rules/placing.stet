// Places the holes along a row, where only some positions will hold a fastener.
import ./length { Span, most_marks }
import ./spacing { even_steps, is_spread, spread, steps_across }

// The holes run from corner to corner, each will hold, and none is over `limit` from the next.
spec fn is_placing(holes: [Int], from: Int, to: Int, limit: Int, holds: fn(Int) -> Bool) -> Bool {
  steps_across(holes, from, to, limit) and every at in holes { holds(at) }
}

// No placing has fewer holes. And if the evenly spread holes would all hold, it's those.
pub spec fn is_best_placing(
  holes: [Int],
  from: Int,
  to: Int,
  limit: Int,
  holds: fn(Int) -> Bool,
) -> Bool {
  is_placing(holes, from, to, limit, holds)
    and (every other: List<Int> {
      if is_placing(other, from, to, limit, holds) { holes.size <= other.size }
    })
    and if limit > 0 and every at in even_steps(from, to, limit) { holds(at) } {
      holes == even_steps(from, to, limit) and is_spread(holes, from, to, limit)
    }
}

pub spec fn has_no_placing(from: Int, to: Int, limit: Int, holds: fn(Int) -> Bool) -> Bool {
  every holes: List<Int> { not is_placing(holes, from, to, limit, holds) }
}

// The row is evenly spread if all of those holes will hold. Otherwise it's about even, with as few
// holes as will do. It's none only if no placing works.
pub fn place_holes(from: Int, to: Int, limit: Span, holds: fn(Int) -> Bool) -> List<Int>? {
  require 0 <= from < to <= most_marks
  claim if result is some(holes) { is_best_placing(holes, from, to, limit, holds) }
  claim if result is none { has_no_placing(from, to, limit, holds) }

  even = spread(from, to, limit)
  if even.all(holds) { return even }

  var holes = try longest_steps(from, to, limit, holds)
  even_out(edit holes, limit, holds)
  holes
}

// Each hole is as far along as it can be, so that no placing has fewer.
fn longest_steps(from: Int, to: Int, limit: Span, holds: fn(Int) -> Bool) -> List<Int>? {
  if not holds(from) { return none }

  var holes: List<Int> = [from], last = from
  while last < to {
    reach = min(last + limit, to)
    last = try nearest_hold(reach, last + 1, reach, holds)
    holes.push(last)
  }

  holes
}

// Draws each hole back, from the last to the first. To see where it belongs, this paces evenly from
// the corner to the hole after it, stepping aside wherever a hole couldn't go.
fn even_out(edit holes: List<Int>, limit: Span, holds: fn(Int) -> Bool) {
  for moving in reverse 1..holes.size - 1 {
    goal = holes[moving + 1]
    var at = holes[0]
    for i in 1..=moving {
      steps_left = moving + 1 - i
      earliest = max(holes[i - 1] + 1, goal - steps_left * limit)
      at = nearest_hold(at + (goal - at) / (steps_left + 1), earliest, holes[i], holds)
        else holes[i]
    }

    holes[moving] = at
  }
}

// The position from `low` to `high` that will hold, and is nearest to `aim`. Of two, it's the
// later, since an aim has been rounded down.
fn nearest_hold(aim: Int, low: Int, high: Int, holds: fn(Int) -> Bool) -> Int? {
  for distance in 0..=max(aim - low, high - aim) {
    for at in [aim + distance, aim - distance] {
      if low <= at <= high and holds(at) { return at }
    }
  }

  none
}
