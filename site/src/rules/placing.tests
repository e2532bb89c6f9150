// Places a row in which no hole may be strictly inside any of these stretches.
fn row(from: Int, to: Int, limit: Span, blocked: [(Int, Int)]) -> List<Int>? {
  place_holes(from, to, limit, at => is_outside(at, blocked))
}

fn is_outside(at: Int, blocked: [(Int, Int)]) -> Bool {
  blocked.all(((start, end)) => at <= start or at >= end)
}

test "a row whose holes all hold stays as it is" {
  expect row(1, 43, 12, [(11, 22)]) == [1, 11, 22, 32, 43]
}

test "a hole that won't hold steps aside, and those on each side of it are evened out" {
  expect row(0, 400, 120, [(185, 220)]) == [0, 92, 185, 292, 400]
  expect row(0, 33, 31, [(2, 30)]) == [0, 30, 33]
}

test "a hole is added where moving them isn't enough" {
  expect row(0, 400, 100, [(90, 110)]) == [0, 80, 160, 240, 320, 400]
}

test "there's no placing if a corner won't hold, or a stretch is too long to step over" {
  expect row(0, 400, 100, [each((-1, 1), (399, 401), (150, 251))]) is none
  expect row(0, 400, 100, [(150, 250)]) == [0, 75, 150, 250, 325, 400]
}

// Tries every placing. It gives the fewest steps, and the least that their squares can add up to.
fn best_by_search(length: Int, limit: Int, blocked: [(Int, Int)]) -> (Int, Int)? {
  var best = List<(Int, Int)?>.filled(length + 1, none)
  if is_outside(0, blocked) { best[0] = (0, 0) }
  for at in 1..=length {
    if not is_outside(at, blocked) { continue }
    for step in 1..=min(limit, at) {
      (steps, squares) = best[at - step] else continue
      way = (steps + 1, squares + step * step)
      if best[at] is none or (best[at] is some(known) and way < known) { best[at] = way }
    }
  }

  best[length]
}

type Reach = Int where 1 <= it <= 400
type Limit = Int where 31 <= it <= 100
type Width = Int where 20 <= it <= 45
type Joints = List<(Reach, Width)> where it.size <= 4

test "a row has the fewest holes that a search can find, and its gaps are nearly as even" (
  length: Reach,
  limit: Limit,
  joints: Joints,
) {
  blocked = joints.map(((start, width)) => (Int(start), start + width))
  best = best_by_search(length, limit, blocked)
  holes = row(0, length, limit, blocked) else {
    expect best is none
    return
  }

  (steps, squares) = best else panic("the search found no placing")
  gaps = List.filled_by(holes.size - 1, i => holes[i + 1] - holes[i])
  expect holes[0] == 0 and gaps.sum() == length and gaps.size == steps
  expect gaps.all(gap => 0 < gap <= limit) and holes.all(at => is_outside(at, blocked))

  // Pacing nearly always finds the most even row. It can settle on the worse side of a joint, which
  // in 15,000 rows never added more than 6%.
  expect gaps.sum(gap => gap * gap) * 100 <= squares * 110
}
