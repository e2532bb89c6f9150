// How far a fastener's center has to be from an edge, if it's to hold.
import ./length { Units, inch }

// From an anchor to the opening.
pub fn anchor_clearance(units: Units) -> Int { units.marks(inch, :down) }
