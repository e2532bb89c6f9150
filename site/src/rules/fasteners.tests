// A wall whose opening is one mark across, and by default is well away from these parts.
fn wall(x: Int = 1000, y: Int = 1000) -> Backing {
  Backing { hole: Rect { x, y, width: 1, height: 1 }, supports: [], units: :inches }
}

fn drilled(rect: Rect, outline: Rect, spacing: Span) -> Part {
  drill(Part { rect, outline }, spacing, wall()) else panic("every hole holds")
}

fn ring_of(width: Span, height: Span, spacing: Span) -> List<(Int, Int)> {
  rect = Rect { x: 0, y: 0, width: width + 2, height: height + 4 }
  drilled(rect, Rect { x: 1, y: 2, width, height }, spacing).fasteners
    .map(point => (point.x, point.y))
}

test "a small piece has a fastener at each corner" {
  expect ring_of(12, 5, 12) == [(1, 2), (13, 2), (13, 7), (1, 7)]
}

test "a side that's just over the spacing gets another in its middle" {
  expect ring_of(12, 14, 12) == [(1, 2), (13, 2), (13, 9), (13, 16), (1, 16), (1, 9)]
}

test "the written marks are measured from the part's own edges" {
  rect = Rect { x: 100, y: 50, width: 30, height: 20 }
  part = drilled(rect, Rect { x: 101, y: 52, width: 26, height: 14 }, 12)
  expect part.holes_across == [1, 9, 18, 27] and part.holes_down == [2, 9, 16]
  expect part.fasteners[..2] == [Point { x: 101, y: 52 }, Point { x: 109, y: 52 }]
}

test "a hole that won't hold in one row moves in the opposite row too" {
  blank = Part {
    rect: Rect { x: 100, y: 50, width: 220, height: 220 },
    outline: Rect { x: 110, y: 60, width: 200, height: 200 },
  }

  // The opening is on the top or the bottom row, just short of its middle, and then on a side.
  along_row = drill(blank, 150, wall(x: 205, y: each(60, 260)))
  expect along_row?.holes_across == [10, 122, 210] and along_row?.holes_down == [10, 110, 210]
  along_side = drill(blank, 150, wall(x: each(110, 310), y: 155))
  expect along_side?.holes_across == [10, 110, 210] and along_side?.holes_down == [10, 122, 210]
}

type Small = Int where 1 <= it <= 200

test "no fastener is counted twice" (width: Small, height: Small, spacing: Small) {
  points = ring_of(width, height, spacing)
  expect Set.of(points).size == points.size
  expect points.size == 2 * (width.ceil_div(spacing) + height.ceil_div(spacing))
}
