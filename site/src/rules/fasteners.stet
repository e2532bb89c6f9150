// Where the fasteners go around the edge of a piece.
import ./clearance { Backing, will_hold }
import ./easy_marks { is_best_rounding, round_row }
import ./geometry { Point, Rect }
import ./length { Span, most_marks }
import ./placing { has_no_placing, is_best_placing, place_holes }
import ./spacing { steps_across, steps_ascend }

// One piece of a panel. Its fasteners run clockwise around `outline`, from the top left corner.
// Its lists are empty until it's drilled.
pub data Part {
  rect: Rect,
  outline: Rect,
  // Where the top row's holes are, from the part's own left edge. The bottom row's are the same.
  holes_across: List<Int> = [],
  // Where the holes are on each side, from the part's own top edge.
  holes_down: List<Int> = [],
  fasteners: List<Point> = [],
}

// Two different points on one row or column, which are no more than `spacing` apart.
spec fn are_neighbors(a: Point, b: Point, spacing: Int) -> Bool {
  (a.y == b.y and 0 < (a.x - b.x).abs() <= spacing)
    or (a.x == b.x and 0 < (a.y - b.y).abs() <= spacing)
}

// Each point is near the one before it, all the way around and back to the first.
spec fn is_close_ring(points: [Point], spacing: Int) -> Bool {
  points.size >= 4
    and are_neighbors(points[points.size - 1], points[0], spacing)
    and every i in 1..points.size { are_neighbors(points[i - 1], points[i], spacing) }
}

// Every point is on the outline, and there's one at each of its corners.
spec fn follows(points: [Point], outline: Rect) -> Bool {
  (left, top) = (outline.x, outline.y)
  (right, bottom) = (left + outline.width, top + outline.height)
  (every p in points { left <= p.x <= right and top <= p.y <= bottom })
    and (every p in points { p.x == left or p.x == right or p.y == top or p.y == bottom })
    and (any p in points { p.x == left and p.y == top })
    and (any p in points { p.x == right and p.y == top })
    and (any p in points { p.x == right and p.y == bottom })
    and (any p in points { p.x == left and p.y == bottom })
}

// The written marks run from corner to corner, and are never over the spacing apart.
spec fn is_marked_out(part: Part, spacing: Int) -> Bool {
  outline = part.outline
  (left, top) = (outline.x - part.rect.x, outline.y - part.rect.y)
  steps_across(part.holes_across, left, left + outline.width, spacing)
    and steps_across(part.holes_down, top, top + outline.height, spacing)
}

// Someone who drills at the written marks makes a hole for each fastener that's drawn and counted,
// and no other.
spec fn matches_marks(part: Part) -> Bool {
  (rect, across, down, points) = (part.rect, part.holes_across, part.holes_down, part.fasteners)
  (left, top) = (part.outline.x, part.outline.y)
  (right, bottom) = (left + part.outline.width, top + part.outline.height)
  points.size == 2 * across.size + 2 * down.size - 4
    and (every x in across { has_point(points, rect.x + x, top) })
    and (every x in across { has_point(points, rect.x + x, bottom) })
    and (every y in down { has_point(points, left, rect.y + y) })
    and (every y in down { has_point(points, right, rect.y + y) })
    and every p in points {
      ((p.y == top or p.y == bottom) and any x in across { p.x == rect.x + x })
        or ((p.x == left or p.x == right) and any y in down { p.y == rect.y + y })
    }
}

spec fn has_point(points: [Point], x: Int, y: Int) -> Bool {
  any p in points { p.x == x and p.y == y }
}

// All the way around the part, no fastener is farther from the next than the spacing, whether you
// go by the drawing or by the written marks.
spec fn is_spaced(part: Part, spacing: Int) -> Bool {
  opaque

  follows(part.fasteners, part.outline)
    and is_close_ring(part.fasteners, spacing)
    and is_marked_out(part, spacing)
    and matches_marks(part)
}

// Opposite rows share their marks, so a mark has to hold on both.
spec fn holds_across(x: Int, part: Part, behind: Backing) -> Bool {
  (top, bottom) = (part.outline.y, part.outline.y + part.outline.height)
  will_hold(part.rect.x + x, top, behind) and will_hold(part.rect.x + x, bottom, behind)
}

spec fn holds_down(y: Int, part: Part, behind: Backing) -> Bool {
  (left, right) = (part.outline.x, part.outline.x + part.outline.width)
  will_hold(left, part.rect.y + y, behind) and will_hold(right, part.rect.y + y, behind)
}

// Each row has as few holes as will do, and is even unless a hole would then not hold.
spec fn is_well_placed(part: Part, spacing: Int, behind: Backing) -> Bool {
  outline = part.outline
  (left, top) = (outline.x - part.rect.x, outline.y - part.rect.y)
  is_best_placing(
    part.holes_across,
    left,
    left + outline.width,
    spacing,
    x => holds_across(x, part, behind),
  )
    and is_best_placing(
      part.holes_down,
      top,
      top + outline.height,
      spacing,
      y => holds_down(y, part, behind),
    )
}

// The holes are spaced as above, and each has its clearance.
pub spec fn is_spaced_and_clear(part: Part, spacing: Int, behind: Backing) -> Bool {
  opaque

  is_spaced(part, spacing) and every point in part.fasteners { will_hold(point.x, point.y, behind) }
}

// They're also as few and as evenly spread as they can be.
pub spec fn is_spaced_clear_and_even(part: Part, spacing: Int, behind: Backing) -> Bool {
  opaque

  is_spaced_and_clear(part, spacing, behind) and is_well_placed(part, spacing, behind)
}

// The part is `even`, with its written marks rounded wherever that's safe.
pub spec fn is_rounded_from(part: Part, even: Part, spacing: Int, behind: Backing) -> Bool {
  opaque

  (part.rect, part.outline) == (even.rect, even.outline)
    and part.fasteners.size == even.fasteners.size
    and is_best_rounding(
      part.holes_across,
      even.holes_across,
      spacing,
      behind.units,
      x => holds_across(x, even, behind),
    )
    and is_best_rounding(
      part.holes_down,
      even.holes_down,
      spacing,
      behind.units,
      y => holds_down(y, even, behind),
    )
}

// However the marks between its corners were chosen, a hole wouldn't hold or a gap would be too
// long.
pub spec fn cannot_be_drilled(part: Part, spacing: Int, behind: Backing) -> Bool {
  opaque

  outline = part.outline
  (left, top) = (outline.x - part.rect.x, outline.y - part.rect.y)
  has_no_placing(left, left + outline.width, spacing, x => holds_across(x, part, behind))
    or has_no_placing(top, top + outline.height, spacing, y => holds_down(y, part, behind))
}

pub fn drill(blank: Part, spacing: Span, behind: Backing) -> Part? {
  require blank.rect.x <= blank.outline.x and blank.outline.right() <= most_marks
  require blank.rect.y <= blank.outline.y and blank.outline.bottom() <= most_marks
  claim if result is some(part) {
    (part.rect, part.outline) == (blank.rect, blank.outline)
      and is_spaced_clear_and_even(part, spacing, behind)
  }

  claim if result is none { cannot_be_drilled(blank, spacing, behind) }

  (rect, outline) = (blank.rect, blank.outline)
  prove every x in 0..=most_marks {
    holds_across(x, blank, behind)
      == (behind.holds(rect.x + x, outline.y) and behind.holds(rect.x + x, outline.bottom()))
  }

  prove every y in 0..=most_marks {
    holds_down(y, blank, behind)
      == (behind.holds(outline.x, rect.y + y) and behind.holds(outline.right(), rect.y + y))
  }

  across = try place_holes(outline.x - rect.x, outline.right() - rect.x, spacing, x => {
    behind.holds(rect.x + x, outline.y) and behind.holds(rect.x + x, outline.bottom())
  })

  down = try place_holes(outline.y - rect.y, outline.bottom() - rect.y, spacing, y => {
    behind.holds(outline.x, rect.y + y) and behind.holds(outline.right(), rect.y + y)
  })

  part = with_holes(rect, outline, across, down, spacing)
  prove every x in across { holds_across(x, part, behind) }
  prove every y in down { holds_down(y, part, behind) }
  prove is_best_placing(
    across,
    outline.x - rect.x,
    outline.x - rect.x + outline.width,
    spacing,
    x => holds_across(x, part, behind),
  )
  prove is_best_placing(
    down,
    outline.y - rect.y,
    outline.y - rect.y + outline.height,
    spacing,
    y => holds_down(y, part, behind),
  )
  part
}

pub fn round_marks(even: Part, spacing: Span, behind: Backing) -> Part {
  proved require is_spaced_clear_and_even(even, spacing, behind)
  require even.rect.x <= even.outline.x and even.outline.right() <= most_marks
  require even.rect.y <= even.outline.y and even.outline.bottom() <= most_marks
  claim (result.rect, result.outline) == (even.rect, even.outline)
  claim is_spaced_and_clear(result, spacing, behind)
    and is_rounded_from(result, even, spacing, behind)

  (rect, outline) = (even.rect, even.outline)
  across = round_row(even.holes_across, spacing, behind.units, x => {
    behind.holds(rect.x + x, outline.y) and behind.holds(rect.x + x, outline.bottom())
  })

  down = round_row(even.holes_down, spacing, behind.units, y => {
    behind.holds(outline.x, rect.y + y) and behind.holds(outline.right(), rect.y + y)
  })

  with_holes(rect, outline, across, down, spacing)
}

// Puts a fastener at each mark, on both of the rows that share it.
fn with_holes(rect: Rect, outline: Rect, across: [Int], down: [Int], spacing: Span) -> Part {
  proved require steps_across(
    across,
    outline.x - rect.x,
    outline.x - rect.x + outline.width,
    spacing,
  )
  proved require steps_across(
    down,
    outline.y - rect.y,
    outline.y - rect.y + outline.height,
    spacing,
  )
  proved require across.size <= most_marks + 1 and down.size <= most_marks + 1
  claim never panics
  claim result.rect == rect and result.outline == outline
  claim result.holes_across == across and result.holes_down == down
  claim is_spaced(result, spacing) and matches_marks(result)

  proof steps_ascend(across, across[0], across[across.size - 1], spacing)
  proof steps_ascend(down, down[0], down[down.size - 1], spacing)
  (columns, rows) = (across.size - 1, down.size - 1)

  // Each side stops short of its last corner, which is the next side's first.
  top = List.filled_by(columns, i => Point { x: rect.x + across[i], y: outline.y })
  right = List.filled_by(rows, i => Point { x: outline.right(), y: rect.y + down[i] })
  bottom =
    List.filled_by(columns, i => Point { x: rect.x + across[columns - i], y: outline.bottom() })
  left = List.filled_by(rows, i => Point { x: outline.x, y: rect.y + down[rows - i] })
  fasteners = top + right + bottom + left

  // Where each mark's fastener is in the list: along the top, the right, the bottom and the left.
  prove every i in 0..=columns {
    fasteners[i].x == rect.x + across[i] and fasteners[i].y == outline.y
  }

  prove every i in 0..=rows {
    fasteners[columns + i].x == outline.x + outline.width
      and fasteners[columns + i].y == rect.y + down[i]
  }

  prove every i in 0..=columns {
    fasteners[2 * columns + rows - i].x == rect.x + across[i]
      and fasteners[2 * columns + rows - i].y == outline.y + outline.height
  }

  prove every i in 1..=rows {
    fasteners[2 * columns + 2 * rows - i].x == outline.x
      and fasteners[2 * columns + 2 * rows - i].y == rect.y + down[i]
  }

  prove follows(fasteners, outline)
  Part { rect, outline, holes_across: across, holes_down: down, fasteners }
}
