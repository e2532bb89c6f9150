// How far a fastener's center has to be from an edge, if it's to hold.
import ./geometry { Rect }
import ./length { Units, inch }
import ./supports { Support }

// From an anchor to the opening.
pub fn anchor_clearance(units: Units) -> Int { units.marks(inch, :down) }

// From a screw to each edge and end of its timber.
pub fn screw_clearance(units: Units) -> Int { units.marks(inch * 3 / 4, :down) }

// Whether an anchor or a screw can go at this point of a panel.
pub fn has_clearance(x: Int, y: Int, hole: Rect, supports: [Support], units: Units) -> Bool {
  // Off a corner of the opening, the nearest edge is that corner.
  (beside, over) = (x - x.clamp(hole.x, hole.right()), y - y.clamp(hole.y, hole.bottom()))
  (of_wall, of_wood) = (anchor_clearance(units), screw_clearance(units))
  beside * beside + over * over >= of_wall * of_wall or supports.any(it => {
    it.rect.x + of_wood <= x <= it.rect.right() - of_wood
      and it.rect.y + of_wood <= y <= it.rect.bottom() - of_wood
  })
}
