// The measures of a 2×4, in marks of the tape.
import ./length { Units, inch }

// A 2×4 is really 3 1/2 in wide.
pub const timber_face = inch * 7 / 2

// A screw keeps this far from an edge, whether that's the timber's or the plywood's.
const screw_margin = inch * 3 / 4

// A post is taken to be as wide as a 2×4, so the page has to ask for one that is.
pub fn timber_width(units: Units) -> Int { units.marks(timber_face, :down) }

// A 2×4 has to be as long as it's wide, to take a bracket at each end.
pub fn shortest_timber(units: Units) -> Int { units.marks(timber_face, :up) }

// From a seam or the floor to its screws. Two parts share one timber, so they keep this close,
// whatever distance was entered for the edges on the wall.
pub fn screw_inset(units: Units) -> Int { units.marks(screw_margin, :up) }

// The least from a screw to each edge and end of its timber.
pub fn screw_clearance(units: Units) -> Int { units.marks(screw_margin, :down) }
