// Points and rectangles, in marks of the tape. x runs to the right, and y runs down.
import ./length { Position, Span }

pub data Point { x: Int, y: Int }

pub data Rect { x: Position, y: Position, width: Span, height: Span }

pub fn Rect.right(self) -> Int { @x + @width }

pub fn Rect.bottom(self) -> Int { @y + @height }

pub fn Rect.area(self) -> Int { @width * @height }

pub fn Rect.holds(self, point: Point) -> Bool {
  @x <= point.x <= @right() and @y <= point.y <= @bottom()
}

// The rectangles make up one of this size, with no gap and no overlap.
pub spec fn tile(rects: [Rect], width: Int, height: Int) -> Bool {
  opaque

  (every r in rects {
    0 <= r.x <= width - r.width and 0 <= r.y <= height - r.height
  })
    and (every i in 0..rects.size {
      every j in 0..i { not overlap(rects[i], rects[j]) }
    })
    and every x in 0..width {
      every y in 0..height { is_covered(x, y, rects) }
    }
}

pub spec fn overlap(a: Rect, b: Rect) -> Bool {
  a.x < b.x + b.width and b.x < a.x + a.width and a.y < b.y + b.height and b.y < a.y + a.height
}

// Some rectangle has the square, one mark across, whose top left corner is here.
pub spec fn is_covered(x: Int, y: Int, rects: [Rect]) -> Bool {
  any r in rects { r.x <= x < r.x + r.width and r.y <= y < r.y + r.height }
}

// The point is in the rectangle, or on its edge.
pub spec fn is_on(x: Int, y: Int, rect: Rect) -> Bool {
  rect.x <= x <= rect.x + rect.width and rect.y <= y <= rect.y + rect.height
}
