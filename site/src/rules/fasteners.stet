// Where the fasteners go around the edge of a piece.
import ./geometry { Point, Rect }
import ./length { Span }
import ./spacing { spread }

// Two different points on one row or column, which are no more than `spacing` apart.
spec fn are_neighbors(a: Point, b: Point, spacing: Int) -> Bool {
  (a.y == b.y and 0 < (a.x - b.x).abs() <= spacing)
    or (a.x == b.x and 0 < (a.y - b.y).abs() <= spacing)
}

// Each point is near the one before it, all the way around and back to the first.
pub spec fn is_close_ring(points: [Point], spacing: Int) -> Bool {
  points.size >= 4
    and are_neighbors(points[points.size - 1], points[0], spacing)
    and every i in 1..points.size { are_neighbors(points[i - 1], points[i], spacing) }
}

// Every point is on the outline, and there's one at each of its corners.
pub spec fn follows(points: [Point], outline: Rect) -> Bool {
  (left, top) = (outline.x, outline.y)
  (right, bottom) = (left + outline.width, top + outline.height)
  (every p in points { left <= p.x <= right and top <= p.y <= bottom })
    and (every p in points { p.x == left or p.x == right or p.y == top or p.y == bottom })
    and (any p in points { p.x == left and p.y == top })
    and (any p in points { p.x == right and p.y == top })
    and (any p in points { p.x == right and p.y == bottom })
    and (any p in points { p.x == left and p.y == bottom })
}

// Evenly spaced points around an outline, clockwise from its top left corner.
pub fn ring(outline: Rect, spacing: Span) -> List<Point> {
  claim is_close_ring(result, spacing)
  claim follows(result, outline)

  xs = spread(outline.x, outline.right(), spacing)
  ys = spread(outline.y, outline.bottom(), spacing)
  (columns, rows) = (xs.size - 1, ys.size - 1)

  // Each side stops short of its last corner, which is the next side's first.
  top = List.filled_by(columns, i => Point { x: xs[i], y: ys[0] })
  right = List.filled_by(rows, i => Point { x: xs[columns], y: ys[i] })
  bottom = List.filled_by(columns, i => Point { x: xs[columns - i], y: ys[rows] })
  left = List.filled_by(rows, i => Point { x: xs[0], y: ys[rows - i] })
  top + right + bottom + left
}
