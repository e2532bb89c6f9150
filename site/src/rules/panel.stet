// The panel that covers an opening, with its parts, their fasteners and the timber behind them.
// Positions are in marks from the top left corner of the whole panel, as it's seen from outside.
import ./fasteners { Part, drill, is_fastened }
import ./geometry { Point, Rect }
import ./job { Job, Measure, Opening }
import ./length { Span, inch }
import ./seams { cells_tile, divide }
import ./soundness { covers, fits_as_entered, frames_opening, is_sound, keeps_its_distance }
import ./stock { fits }
import ./supports { Support }

// A 2×4 is really 3 1/2 in wide, and two parts share that. So screws keep this close to a seam,
// whatever distance was entered for the edges on the wall.
const timber_face = inch * 7 / 2
const screw_inset = inch * 3 / 4

pub data Panel {
  opening: Opening,
  width: Span,
  height: Span,
  hole: Rect,
  parts: List<Part>,
  supports: List<Support>,
}

// An anchor goes into the wall, and a screw into timber.
pub type Fastener = anchor | screw

pub fn Panel.fastener_at(self, point: Point) -> Fastener {
  if @hole.holds(point) { :screw } else { :anchor }
}

pub fn Panel.count_on(self, part: Part, fastener: Fastener) -> Int {
  part.fasteners.count(point => @fastener_at(point) == fastener)
}

pub fn Panel.count(self, fastener: Fastener) -> Int {
  @parts.sum(part => @count_on(part, fastener))
}

pub data MissesWall {}

pub fn design(opening: Opening, job: Job) -> Panel {
  claim fails == job.misses_wall()
  claim if succeeds { result.opening == opening and is_sound(result, job) }

  if job.misses_wall() { fail MissesWall {} }

  (width, height) = panel_size(opening, job)
  hole = hole_in(width, height, opening, job)
  prove frames_opening(width, height, hole, opening, job)
  post = opening.usable_post().map(length => hole.x + Measure.opening.marks(length, job.units))
  division = divide(width, height, post, job.stock())

  face = job.units.marks(timber_face, :down)
  var behind =
    supports.uprights(hole, division, post, face) + supports.rails(hole, division, post, face)
  if opening.kind == :door { behind.push(supports.sill(hole, face)) }

  bare = Panel { opening, width, height, hole, parts: [], supports: behind }
  cells = division.cells()
  proof cells_tile(cells, division.xs, division.ys, width, height)
  parts = cells.map(rect => fasten(rect, bare, job))
  prove parts.map(part => part.rect) == cells
  prove every part in parts { fits(part.rect.width, part.rect.height, job.stock()) }
  prove (parts.size == 1) == fits(width, height, job.stock())
  Panel { ..bare, parts }
}

// The opening and the overlap round up, and the sheet rounds down. That alone mustn't split a
// panel, so one that fits as it was entered stops at the sheet's edge.
fn panel_size(opening: Opening, job: Job) -> (Span, Span) {
  claim covers(result.0, result.1, opening, job)
  claim fits(result.0, result.1, job.stock()) == fits_as_entered(opening, job)

  (stock, overlap) = (job.stock(), Measure.overlap.marks(job.overlap, job.units))
  walls = if opening.kind == :door { 1 } else { 2 }
  width = Measure.opening.marks(opening.width, job.units) + 2 * overlap
  height = Measure.opening.marks(opening.height, job.units) + walls * overlap
  if stock.has_room_for(width, height) { return (width, height) }

  grain = job.grain_if_whole(opening.width + 2 * job.overlap, opening.height + walls * job.overlap)
    else return (width, height)
  (widest, tallest) = stock.largest_piece(grain)
  (min(width, widest), min(height, tallest))
}

// A window is in the middle of its panel, and a door is at the foot.
fn hole_in(panel_width: Span, panel_height: Span, opening: Opening, job: Job) -> Rect {
  width = Measure.opening.marks(opening.width, job.units)
  height = Measure.opening.marks(opening.height, job.units)
  y = if opening.kind == :door { panel_height - height } else { (panel_height - height) / 2 }
  Rect { x: (panel_width - width) / 2, y, width, height }
}

fn fasten(rect: Rect, panel: Panel, job: Job) -> Part {
  claim result.rect == rect and is_fastened(result, job.spacing / job.units.mark)
  claim keeps_its_distance(result, panel, job)

  // A panel that stops at the sheet's edge has a little less overlap for its anchors to land on.
  least_overlap = min(panel.hole.x, panel.hole.y)
  on_wall = min(Measure.inset.marks(job.inset, job.units), least_overlap - 1)
  on_timber = job.units.marks(screw_inset, :up)
  left = if rect.x == 0 { on_wall } else { on_timber }
  top = if rect.y == 0 { on_wall } else { on_timber }
  right = if rect.right() == panel.width { on_wall } else { on_timber }
  has_wall_below = rect.bottom() == panel.height and panel.opening.kind == :window
  bottom = if has_wall_below { on_wall } else { on_timber }

  outline = Rect {
    x: rect.x + left,
    y: rect.y + top,
    width: rect.width - left - right,
    height: rect.height - top - bottom,
  }

  drill(rect, outline, Measure.spacing.marks(job.spacing, job.units))
}
