// The panel that covers an opening, with its parts, their fasteners and the timber behind them.
// Positions are in marks from the top left corner of the whole panel, as it's seen from outside.
import ./fasteners { Part, drill, is_fastened }
import ./geometry { Point, Rect, is_on }
import ./job { Job, Measure, Opening }
import ./length { Span, inch }
import ./seams { Division, cells_tile, divide, is_cell }
import ./soundness {
  covers, fits_as_entered, frames_opening, is_sound, is_supported, keeps_its_distance, parts_needed,
  post_under, size_in_marks,
}
import ./spacing { steps_across }
import ./stock { fits }
import ./supports { Support, back_seams, is_backed, is_near_seam, supports_for }

// A 2×4 is really 3 1/2 in wide, and two parts share that. So screws keep this close to a seam,
// whatever distance was entered for the edges on the wall.
const timber_face = inch * 7 / 2
const screw_inset = inch * 3 / 4

pub data Panel {
  opening: Opening,
  width: Span,
  height: Span,
  hole: Rect,
  parts: List<Part>,
  supports: List<Support>,
}

// An anchor goes into the wall, and a screw into timber.
pub type Fastener = anchor | screw

pub fn Panel.fastener_at(self, point: Point) -> Fastener {
  if @hole.holds(point) { :screw } else { :anchor }
}

pub fn Panel.count_on(self, part: Part, fastener: Fastener) -> Int {
  part.fasteners.count(point => @fastener_at(point) == fastener)
}

pub fn Panel.count(self, fastener: Fastener) -> Int {
  @parts.sum(part => @count_on(part, fastener))
}

pub data MissesWall {}

pub fn design(opening: Opening, job: Job) -> Panel {
  claim fails == job.misses_wall()
  claim if succeeds { result.opening == opening and is_sound(result, job) }

  if job.misses_wall() { fail MissesWall {} }

  (width, height) = panel_size(opening, job)
  hole = hole_in(width, height, opening, job)
  prove frames_opening(width, height, hole, opening, job)
  post = opening.usable_post().map(length => hole.x + Measure.opening.marks(length, job.units))
  prove post == post_under(hole.x, opening, job)
  division = divide(width, height, post, job.stock())
  prove if not fits_as_entered(opening, job) { hole.x == job.overlap.ceil_div(job.units.mark) }
  prove (division.xs.size - 1) * (division.ys.size - 1) == parts_needed(opening, job)

  face = job.units.marks(timber_face, :down)
  behind = supports_for(hole, division, post, face, opening.kind == :door)

  bare = Panel { opening, width, height, hole, parts: [], supports: behind }
  cells = division.cells()
  proof cells_tile(cells, division.xs, division.ys, width, height)
  parts = cells.map(rect => fasten(rect, bare, job))
  prove parts.map(part => part.rect) == cells
  prove every part in parts { fits(part.rect.width, part.rect.height, job.stock()) }
  prove (parts.size == 1) == fits(width, height, job.stock())
  prove every i in 0..parts.size { is_supported(parts[i], hole, bare.supports) } by {
    spec columns = division.xs.size - 1
    cell_is_supported(parts[i], i % columns, i / columns, bare, division, face, job)
  }

  Panel { ..bare, parts }
}

// Each edge of a part is either on a seam or the floor, where there's timber, or else on the wall.
proof fn cell_is_supported(
  part: Part,
  column: Int,
  row: Int,
  panel: Panel,
  division: Division,
  face: Int,
  job: Job,
) {
  require is_cell(part.rect, column, row, division.xs, division.ys)
  require steps_across(division.xs, 0, panel.width, panel.width)
  require steps_across(division.ys, 0, panel.height, panel.height)
  require frames_opening(panel.width, panel.height, panel.hole, panel.opening, job)
  require is_fastened(part, job.spacing / job.units.mark) and keeps_its_distance(part, panel, job)
  require face == timber_face / job.units.mark
  require back_seams(panel.supports, panel.hole, division, face, panel.opening.kind == :door)
  claim is_supported(part, panel.hole, panel.supports)

  (rect, outline, hole, supports) = (part.rect, part.outline, panel.hole, panel.supports)
  (right, bottom) = (outline.x + outline.width, outline.y + outline.height)
  prove hole.x <= panel.width - hole.x - hole.width
  prove panel.opening.kind == :door or hole.y <= panel.height - hole.y - hole.height
  prove panel.opening.kind == :window or hole.y + hole.height == panel.height
  prove every x in rect.x..=outline.x { x < hole.x or is_near_seam(x, division.xs, face / 2) }
  prove every x in right..=rect.x + rect.width {
    x > hole.x + hole.width or is_near_seam(x, division.xs, face / 2)
  }

  prove every y in rect.y..=outline.y { y < hole.y or is_near_seam(y, division.ys, face / 2) }
  prove every y in bottom..=rect.y + rect.height {
    y > hole.y + hole.height
      or is_near_seam(y, division.ys, face / 2)
      or (panel.opening.kind == :door and y >= hole.y + hole.height - face)
  }

  prove every x in rect.x..=rect.x + rect.width {
    every y in rect.y..=rect.y + rect.height {
      (outline.x < x < right and outline.y < y < bottom) or is_backed(x, y, hole, supports)
    }
  }

  prove rect.x <= outline.x
    and rect.y <= outline.y
    and right <= rect.x + rect.width
    and bottom <= rect.y + rect.height
  prove every p in part.fasteners {
    is_on(p.x, p.y, rect) and not (outline.x < p.x < right and outline.y < p.y < bottom)
  }
}

// The opening and the overlap round up, and the sheet rounds down. That alone mustn't split a
// panel, so one that fits as it was entered stops at the sheet's edge.
fn panel_size(opening: Opening, job: Job) -> (Span, Span) {
  claim covers(result.0, result.1, opening, job)
  claim fits(result.0, result.1, job.stock()) == fits_as_entered(opening, job)
  claim if not fits_as_entered(opening, job) { result == size_in_marks(opening, job) }

  (stock, overlap) = (job.stock(), Measure.overlap.marks(job.overlap, job.units))
  walls = if opening.kind == :door { 1 } else { 2 }
  width = Measure.opening.marks(opening.width, job.units) + 2 * overlap
  height = Measure.opening.marks(opening.height, job.units) + walls * overlap
  if stock.has_room_for(width, height) { return (width, height) }

  grain = job.grain_if_whole(opening.width + 2 * job.overlap, opening.height + walls * job.overlap)
    else return (width, height)
  (widest, tallest) = stock.largest_piece(grain)
  (min(width, widest), min(height, tallest))
}

// A window is in the middle of its panel, and a door is at the foot.
fn hole_in(panel_width: Span, panel_height: Span, opening: Opening, job: Job) -> Rect {
  width = Measure.opening.marks(opening.width, job.units)
  height = Measure.opening.marks(opening.height, job.units)
  y = if opening.kind == :door { panel_height - height } else { (panel_height - height) / 2 }
  Rect { x: (panel_width - width) / 2, y, width, height }
}

fn fasten(rect: Rect, panel: Panel, job: Job) -> Part {
  claim result.rect == rect and is_fastened(result, job.spacing / job.units.mark)
  claim keeps_its_distance(result, panel, job)

  // A panel that stops at the sheet's edge has a little less overlap for its anchors to land on.
  least_overlap = min(panel.hole.x, panel.hole.y)
  on_wall = min(Measure.inset.marks(job.inset, job.units), least_overlap - 1)
  on_timber = job.units.marks(screw_inset, :up)
  left = if rect.x == 0 { on_wall } else { on_timber }
  top = if rect.y == 0 { on_wall } else { on_timber }
  right = if rect.right() == panel.width { on_wall } else { on_timber }
  has_wall_below = rect.bottom() == panel.height and panel.opening.kind == :window
  bottom = if has_wall_below { on_wall } else { on_timber }

  outline = Rect {
    x: rect.x + left,
    y: rect.y + top,
    width: rect.width - left - right,
    height: rect.height - top - bottom,
  }

  drill(rect, outline, Measure.spacing.marks(job.spacing, job.units))
}
