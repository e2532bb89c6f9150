// Rules of thumb for laying out pieces. None is best for every house, so packing tries them all.
// They only affect how much plywood is used, and not whether a layout can be cut.
import ./geometry { Rect }
import ./sheet { Piece, Stroke }
import ./stock { Direction }

type Order = largest_first | longest_first | widest_first
type Lie = tightest | lengthwise | crosswise
type FirstCut = rip | crosscut | saves_most

pub type Strategy { order: Order, lie: Lie, first_cut: FirstCut }

pub fn all_strategies() -> List<Strategy> {
  Order.all.flat_map(order => {
    Lie.all.flat_map(lie => FirstCut.all.map(first_cut => Strategy { order, lie, first_cut }))
  })
}

// Pieces with a lower rank are placed sooner.
pub fn Strategy.rank(self, piece: Piece) -> (Int, Int) {
  (long, short) = (max(piece.width, piece.height), min(piece.width, piece.height))
  match @order {
    :largest_first => (-long * short, -long)
    :longest_first => (-long, -short)
    :widest_first => (-short, -long)
  }
}

// A piece goes where this is lowest, which is always in the smallest offcut that it fits.
pub fn Strategy.cost(self, piece: Piece, offcut: Rect, grain: Direction) -> (Int, Int) {
  (along, across) = piece.footprint(grain)
  awkwardness = match @lie {
    :tightest => min(offcut.width - along, offcut.height - across)
    :lengthwise => across
    :crosswise => along
  }

  (offcut.area(), awkwardness)
}

pub fn Strategy.first_stroke(self, piece: Piece, offcut: Rect, grain: Direction) -> Stroke {
  (along, across) = piece.footprint(grain)
  saved_by_rip = offcut.width * (offcut.height - across)
  saved_by_crosscut = offcut.height * (offcut.width - along)
  match @first_cut {
    :rip => :rip
    :crosscut => :crosscut
    :saves_most => if saved_by_rip > saved_by_crosscut { :rip } else { :crosscut }
  }
}
