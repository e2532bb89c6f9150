// What the drawings share. Each is an SVG whose coordinates are marks of the tape.
import ../rules/geometry { Rect }
import ../rules/labels { letters }

// Each opening has its own color of paint, wherever its label appears.
pub fn paint(opening_id: Int) -> HtmlName { "paint-{opening_id % 6}" }

pub view Letter(opening_id: Int) {
  <span class="letter {paint(opening_id)}">{letters(opening_id)}</span>
}

pub view Area(of: Rect, ...rect) {<rect x={of.x} y={of.y} width={of.width} height={of.height} .../>}

// The largest font, up to `largest`, in which a line of text fits well inside a rectangle.
pub fn fitting_font(text: Str, rect: Rect, largest: Int) -> Int {
  min(largest, min(rect.width * 2 / (text.char_count() + 3), rect.height * 2 / 5))
}

// Text in the middle of a rectangle, or `drop` below that.
pub view Caption(words: Str, within: Rect, size: Int, drop: Int = 0, ...text) {
  <text
    x={within.x + within.width / 2}
    y={within.y + within.height / 2 + drop}
    font-size={size}
    ...
  >
    {words}
  </text>
}

pub view Tag(label: Str, opening_id: Int) {
  <span class="letter tag {paint(opening_id)}">{label}</span>
}
