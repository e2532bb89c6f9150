fn ring_of(width: Span, height: Span, spacing: Span) -> List<(Int, Int)> {
  ring(Rect { x: 1, y: 2, width, height }, spacing).map(point => (point.x, point.y))
}

test "a small piece has a fastener at each corner" {
  expect ring_of(12, 5, 12) == [(1, 2), (13, 2), (13, 7), (1, 7)]
}

test "a side that's just over the spacing gets another in its middle" {
  expect ring_of(12, 14, 12) == [(1, 2), (13, 2), (13, 9), (13, 16), (1, 16), (1, 9)]
}

type Small = Int where 1 <= it <= 200

test "no fastener is counted twice" (width: Small, height: Small, spacing: Small) {
  points = ring_of(width, height, spacing)
  expect Set.of(points).size == points.size
  expect points.size == 2 * (width.ceil_div(spacing) + height.ceil_div(spacing))
}
