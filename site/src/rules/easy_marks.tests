import ./placing { place_holes }

// In metric a mark is a millimeter, so these figures are rounded to tens.
fn metric(even: [Int], limit: Span, blocked: [Int] = []) -> List<Int> {
  round_row(even, limit, :metric, at => not blocked.has(at))
}

test "a mark goes to the nearest figure, or from halfway to the higher, and the corners stay" {
  expect metric([23, 114, 205, 296, 387], 300) == [23, 110, 210, 300, 387]
  expect round_row([13, 83, 164, 245, 325], 192, :inches, _ => true) == [13, 80, 168, 248, 325]
  expect metric([23, 114], 300) == [23, 114]
}

test "only a mark that would be too far from the next stays" {
  expect metric([5, 104, 203, 302, 401], 100) == [5, 104, 203, 302, 401]
  expect metric([0, 98, 196, 294, 393], 100) == [0, 100, 200, 294, 393]
  expect metric([8, 106, 204, 302, 400], 100) == [8, 106, 200, 300, 400]
}

test "only a mark that wouldn't hold stays" {
  expect metric([0, 83, 166, 250], 100, blocked: [80]) == [0, 83, 170, 250]
}

test "marks that can only be rounded together are" {
  expect metric([0, 97, 197, 297, 390], 100) == [0, 100, 200, 300, 390]
  expect metric([10, 103, 203, 303, 400], 100) == [10, 100, 200, 300, 400]
}

test "of two marks that can each be rounded, but not both, the later is" {
  expect metric([0, 104, 205, 300], 109) == [0, 104, 210, 300]
}

test "a mark never lands on a corner or another mark, or passes one" {
  expect metric([0, 98, 100], 120) == [0, 98, 100]
  expect metric([0, 97, 99], 120) == [0, 97, 99]
  expect metric([1, 3, 100], 120) == [1, 3, 100]
  expect metric([0, 98, 102, 200], 120) == [0, 98, 100, 200]
}

type Corner = Int where 0 <= it <= 20
type Limit = Int where 31 <= it <= 60
type Steps = Int where 1 <= it <= 8
type Slack = Int where 0 <= it <= 25
type Position = Int where 0 <= it <= 400
type Joints = List<Position> where it.size <= 3

// The rows have little slack, since that's where rounding and the spacing clash.
test "of all the ways to round some of a row's marks, it takes a safe one with the most" (
  from: Corner,
  limit: Limit,
  steps: Steps,
  slack: Slack,
  joints: Joints,
  units: Units,
) {
  to = from + steps * limit - slack
  even = place_holes(from, to, limit, at => is_clear(at, joints)) else return
  step = if units == :inches { 8 } else { 10 }
  var ways: List<List<Int>> = [[from]]
  for mark in even[1..even.size - 1] {
    below = mark - mark % step
    nearest = if mark - below < below + step - mark { below } else { below + step }
    ways = ways.flat_map(way => [way + [mark], way + [nearest]])
  }

  safe = ways.map(way => way + [to]).filter(way => {
    gaps = List.filled_by(way.size - 1, i => way[i + 1] - way[i])
    gaps.all(gap => 0 < gap <= limit) and way.all(at => is_clear(at, joints))
  })

  row = round_row(even, limit, units, at => is_clear(at, joints))
  expect safe.has(row)
  expect safe.all(way => way.count(at => at % step == 0) <= row.count(at => at % step == 0))
}

fn is_clear(at: Int, joints: [Position]) -> Bool { joints.all(joint => (at - joint).abs() > 12) }
