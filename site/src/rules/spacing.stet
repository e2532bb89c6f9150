// Even spacing along a line, which places both fasteners and seams.
import ./length { Span, most_marks }

// The positions run from one end to the other, and no step is longer than `limit`.
pub spec fn steps_across(positions: [Int], from: Int, to: Int, limit: Int) -> Bool {
  positions.size >= 2
    and positions[0] == from
    and positions[positions.size - 1] == to
    and every i in 1..positions.size { 0 < positions[i] - positions[i - 1] <= limit }
}

pub proof fn steps_ascend(positions: [Int], from: Int, to: Int, limit: Int) {
  require steps_across(positions, from, to, limit)
  claim every j in 0..positions.size {
    every i in 0..j { positions[i] < positions[j] }
  }
}

pub proof fn steps_are_enough(positions: [Int], from: Int, to: Int, limit: Int) {
  require steps_across(positions, from, to, limit)
  claim to - from <= (positions.size - 1) * limit

  prove every i in 0..positions.size { positions[i] - from <= i * limit }
}

// The step that passes over `at`.
pub spec fn step_at(positions: [Int], at: Int) -> Int {
  require positions.size >= 2 and positions[0] <= at < positions[positions.size - 1]
  claim 0 <= result < positions.size - 1 and positions[result] <= at < positions[result + 1]

  last = positions.size - 2
  if positions[last] <= at { last } else { step_at(positions[..last + 1], at) }
}

// The positions step across in as few steps as they can, which are as equal as whole marks allow.
pub spec fn is_spread(positions: [Int], from: Int, to: Int, limit: Int) -> Bool {
  steps = positions.size - 1
  steps_across(positions, from, to, limit)
    and (steps - 1) * limit < to - from
    and every i in 1..=steps {
      0 <= positions[i] - positions[i - 1] - (to - from) / steps <= 1
    }
}

// This pins a spread down to the mark.
pub spec fn is_even(positions: [Int], from: Int, to: Int, limit: Int) -> Bool {
  is_spread(positions, from, to, limit)
    and every i, at in positions { at == from + (to - from) * i / (positions.size - 1) }
}

pub fn spread(from: Int, to: Int, limit: Span) -> List<Int> {
  require 0 <= from < to <= most_marks
  claim never panics
  claim is_even(result, from, to, limit)

  steps = (to - from).ceil_div(limit)
  prove (to - from).ceil_div(steps) <= limit and (to - from) / steps >= 1
  equal_steps(from, to, steps)
}

pub fn equal_steps(from: Int, to: Int, steps: Int) -> List<Int> {
  proved require 0 <= from < to <= most_marks and 1 <= steps <= to - from
  claim never panics
  claim result.size == steps + 1 and result[0] == from and result[steps] == to
  claim every i in 0..=steps { result[i] == from + (to - from) * i / steps }
  claim every i in 1..=steps {
    (to - from) / steps <= result[i] - result[i - 1] <= (to - from).ceil_div(steps)
  }

  distance = to - from
  prove every i in 1..=steps {
    0 <= distance * i / steps - distance * (i - 1) / steps - distance / steps <= 1
  }

  List.filled_by(steps + 1, i => from + distance * i / steps)
}

expect spread(0, 12, 12) == [0, 12]
expect spread(0, 13, 12) == [0, 6, 13]
expect spread(1, 43, 12) == [1, 11, 22, 32, 43]
