// The panel that covers an opening, with its parts, their fasteners and the timber behind them.
// Positions are in marks from the top left corner of the whole panel, as it's seen from outside.
import ./fasteners { ring }
import ./geometry { Point, Rect }
import ./job { Job, Measure, Opening }
import ./length { Span, inch }
import ./seams { divide }
import ./soundness { is_fastened, is_sound, keeps_its_distance }
import ./supports { Support }

// A 2×4 is really 3 1/2 in wide, and two parts share that. So screws keep this close to a seam,
// whatever distance was entered for the edges on the wall.
const timber_face = inch * 7 / 2
const screw_inset = inch * 3 / 4

// The fasteners run clockwise around `outline`.
pub data Part { rect: Rect, outline: Rect, fasteners: List<Point> }

// Where the top row's holes are, from the part's own left edge. The bottom row's are the same.
pub fn Part.holes_across(self) -> List<Int> {
  @fasteners.filter(point => point.y == @outline.y).map(point => point.x - @rect.x).sorted()
}

// Where the holes are on each side, from the part's own top edge.
pub fn Part.holes_down(self) -> List<Int> {
  @fasteners.filter(point => point.x == @outline.x).map(point => point.y - @rect.y).sorted()
}

pub data Panel {
  opening: Opening,
  width: Span,
  height: Span,
  hole: Rect,
  parts: List<Part>,
  supports: List<Support>,
}

// An anchor goes into the wall, and a screw into timber.
pub type Fastener = anchor | screw

pub fn Panel.fastener_at(self, point: Point) -> Fastener {
  if @hole.holds(point) { :screw } else { :anchor }
}

pub fn Panel.count_on(self, part: Part, fastener: Fastener) -> Int {
  part.fasteners.count(point => @fastener_at(point) == fastener)
}

pub fn Panel.count(self, fastener: Fastener) -> Int {
  @parts.sum(part => @count_on(part, fastener))
}

pub data MissesWall {}

pub fn design(opening: Opening, job: Job) -> Panel {
  claim fails == job.misses_wall()
  claim if succeeds { result.opening == opening and is_sound(result, job) }

  if job.misses_wall() { fail MissesWall {} }

  overlap = Measure.overlap.marks(job.overlap, job.units)
  hole = Rect {
    x: overlap,
    y: overlap,
    width: Measure.opening.marks(opening.width, job.units),
    height: Measure.opening.marks(opening.height, job.units),
  }

  width = hole.right() + overlap
  height = if opening.kind == :door { hole.bottom() } else { hole.bottom() + overlap }
  post = opening.usable_post().map(length => overlap + Measure.opening.marks(length, job.units))
  division = divide(width, height, post, job.stock())
  parts = division.cells().map(rect => fasten(rect, width, height, opening, job))

  face = job.units.marks(timber_face, :down)
  var behind =
    supports.uprights(hole, division, post, face) + supports.rails(hole, division, post, face)
  if opening.kind == :door { behind.push(supports.sill(hole, face)) }

  Panel { opening, width, height, hole, parts, supports: behind }
}

fn fasten(rect: Rect, panel_width: Span, panel_height: Span, opening: Opening, job: Job) -> Part {
  claim result.rect == rect and is_fastened(result, job)
  claim keeps_its_distance(result, panel_width, panel_height, opening, job)

  on_wall = Measure.inset.marks(job.inset, job.units)
  on_timber = job.units.marks(screw_inset, :up)
  left = if rect.x == 0 { on_wall } else { on_timber }
  top = if rect.y == 0 { on_wall } else { on_timber }
  right = if rect.right() == panel_width { on_wall } else { on_timber }
  has_wall_below = rect.bottom() == panel_height and opening.kind == :window
  bottom = if has_wall_below { on_wall } else { on_timber }

  outline = Rect {
    x: rect.x + left,
    y: rect.y + top,
    width: rect.width - left - right,
    height: rect.height - top - bottom,
  }

  Part { rect, outline, fasteners: ring(outline, Measure.spacing.marks(job.spacing, job.units)) }
}
