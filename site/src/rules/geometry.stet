// Points and rectangles, in marks of the tape. x runs to the right, and y runs down.
import ./length { Span }

pub data Point { x: Int, y: Int }

pub data Rect { x: Int, y: Int, width: Span, height: Span }

pub fn Rect.right(self) -> Int { @x + @width }

pub fn Rect.bottom(self) -> Int { @y + @height }

pub fn Rect.area(self) -> Int { @width * @height }

pub fn Rect.holds(self, point: Point) -> Bool {
  @x <= point.x <= @right() and @y <= point.y <= @bottom()
}
