// How far a fastener's center has to be from an edge, if it's to hold.
import ./geometry { Rect }
import ./length { Units, inch, most_marks }
import ./supports { Support }
import ./timber { screw_clearance }

// From an anchor to the opening.
pub fn anchor_clearance(units: Units) -> Int { units.marks(inch, :down) }

// What's behind a panel: the wall around the hole, and the timber in it.
pub data Backing { hole: Rect, supports: List<Support>, units: Units }

// An anchor here is at least 1 in (25 mm) from the opening, in a straight line. Or else a screw
// here is at least 3/4 in (19 mm) from every edge and end of one timber or post.
pub spec fn will_hold(x: Int, y: Int, behind: Backing) -> Bool {
  opaque

  (of_wall, of_wood) = if behind.units == :inches { (16, 12) } else { (25, 19) }
  hole = behind.hole
  beside = max(0, max(hole.x - x, x - hole.x - hole.width))
  above_or_below = max(0, max(hole.y - y, y - hole.y - hole.height))
  beside * beside + above_or_below * above_or_below >= of_wall * of_wall
    or any it in behind.supports {
      of_wood <= x - it.rect.x <= it.rect.width - of_wood
        and of_wood <= y - it.rect.y <= it.rect.height - of_wood
    }
}

pub fn Backing.holds(self, x: Int, y: Int) -> Bool {
  require 0 <= x <= 2 * most_marks and 0 <= y <= 2 * most_marks
  claim result == will_hold(x, y, self)
  claim never panics

  // Off a corner of the opening, the nearest edge is that corner.
  (beside, over) = (x - x.clamp(@hole.x, @hole.right()), y - y.clamp(@hole.y, @hole.bottom()))
  prove beside * beside + over * over == beside.abs() * beside.abs() + over.abs() * over.abs()
  (of_wall, of_wood) = (anchor_clearance(@units), screw_clearance(@units))
  beside * beside + over * over >= of_wall * of_wall or @supports.any(it => {
    it.rect.x + of_wood <= x <= it.rect.right() - of_wood
      and it.rect.y + of_wood <= y <= it.rect.bottom() - of_wood
  })
}
