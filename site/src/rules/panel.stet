// The panel that covers an opening, with its parts, their fasteners and the timber behind them.
// Positions are in marks from the top left corner of the whole panel, as it's seen from outside.
import ./clearance { Backing, anchor_clearance }
import ./fasteners { Part, drill, round_marks }
import ./geometry { Point, Rect }
import ./job { Job, Measure, Opening }
import ./length { Span, Units }
import ./panel_lemmas {
  cells_have_room, division_is_workable, drilling_keeps_layout, parts_are_supported,
  parts_keep_their_ways, seams_leave_room,
}
import ./seams { Division, cells_tile, divide, steps_are_edges }
import ./soundness {
  cannot_be_fastened, frames_opening, has_easy_marks, has_workable_seams, is_cut_up, is_laid_out,
  is_safe, is_safe_and_even, keeps_its_distance, parts_needed, post_under,
}
import ./splitting { choose_split }
import ./supports { Support, supports_for }
import ./timber { screw_inset, timber_width }

// How a panel's seams came to be where they are.
pub type Seaming = equal | moved | entered | kept

pub data Panel {
  opening: Opening,
  width: Span,
  height: Span,
  hole: Rect,
  division: Division,
  // Its seams in equal parts, which are the only ones that nobody chose.
  equal: Division,
  seaming: Seaming,
  parts: List<Part> = [],
  supports: List<Support> = [],
}

// Its seams are where one of its opening's pins puts them.
pub fn Panel.uses_pin(self) -> Bool { @seaming is :entered | :kept }

// How far the middle of the post is from the panel's left edge.
pub fn Panel.post(self, units: Units) -> Int? {
  @opening.usable_post().map(length => @hole.x + Measure.opening.marks(length, units))
}

// An anchor goes into the wall, and a screw into timber.
pub type Fastener = anchor | screw

pub fn Panel.fastener_at(self, point: Point) -> Fastener {
  if @hole.holds(point) { :screw } else { :anchor }
}

pub fn Panel.count_on(self, part: Part, fastener: Fastener) -> Int {
  part.fasteners.count(point => @fastener_at(point) == fastener)
}

pub fn Panel.count(self, fastener: Fastener) -> Int {
  @parts.sum(part => @count_on(part, fastener))
}

// This has the panel as it was laid out, with no holes.
pub data NoPlacing { panel: Panel }

pub fn fasten(panel: Panel, job: Job) -> Panel {
  proved require is_laid_out(panel, job)
  claim if fails NoPlacing(it) { it.panel == panel and cannot_be_fastened(panel, job) }
  claim if succeeds {
    result == Panel { ..panel, parts: result.parts } and is_safe_and_even(result, job)
  }

  claim never panics

  spacing = Measure.spacing.marks(job.spacing, job.units)
  behind = Backing { hole: panel.hole, supports: panel.supports, units: job.units }
  var parts = List<Part>()
  for blank in panel.parts {
    parts.push(drill(blank, spacing, behind) else fail NoPlacing { panel })
  }

  proof drilling_keeps_layout(Panel { ..panel, parts }, panel, job)
  Panel { ..panel, parts }
}

pub fn with_easy_marks(even: Panel, job: Job) -> Panel {
  proved require is_safe_and_even(even, job)
  claim is_safe(result, job) and has_easy_marks(result, even, job)
  claim never panics

  spacing = Measure.spacing.marks(job.spacing, job.units)
  behind = Backing { hole: even.hole, supports: even.supports, units: job.units }
  parts = even.parts.map(part => round_marks(part, spacing, behind))
  proof drilling_keeps_layout(Panel { ..even, parts }, even, job)
  Panel { ..even, parts }
}

// The panel in equal parts, with its timber, before any holes are placed.
pub fn lay_out(opening: Opening, job: Job) -> Panel {
  proved require not job.lacks_overlap()
  claim result.opening == opening and is_laid_out(result, job) and result.seaming == :equal
  claim never panics

  split = choose_split(opening, job)
  (width, height) = (split.width(), split.down.length)
  hole = hole_in(split.trims(opening.kind), opening, job)
  prove frames_opening(width, height, hole, opening, job)
  division = divide(split)
  prove (division.xs.size - 1) * (division.ys.size - 1) == parts_needed(opening, job)
  proof division_is_workable(division, split, opening, job)
  proof seams_leave_room(division, width, height, hole, opening, job)

  whole = Panel { opening, width, height, hole, division, equal: division, seaming: :equal }
  panel = cut_up(whole, job)
  proof parts_keep_their_ways(panel, panel.parts.map(part => part.rect), panel.division, split, job)
  panel
}

// Gives a panel the parts and the timber that go with its seams.
pub fn cut_up(whole: Panel, job: Job) -> Panel {
  proved require frames_opening(whole.width, whole.height, whole.hole, whole.opening, job)
  proved require not job.lacks_overlap() and has_workable_seams(whole, job)
  claim result == Panel { ..whole, parts: result.parts, supports: result.supports }
  claim is_cut_up(result, job)
  claim never panics

  Panel { opening, width, height, hole, division, .. } = whole
  post = whole.post(job.units)
  prove post == post_under(hole.x, opening, job)
  supports = supports_for(hole, division, post, timber_width(job.units), opening.kind == :door)

  bare = Panel { ..whole, supports }
  proof steps_are_edges(division.xs, width)
  cells = division.cells()
  proof cells_tile(cells, division.xs, division.ys, width, height)
  proof cells_have_room(cells, bare, division, job)

  parts = cells.map(rect => outlined(rect, bare, job))
  proof parts_are_supported(parts, cells, bare, division, job)
  Panel { ..bare, parts }
}

// It's the overlap that gives back any rounding, and never the opening.
inline fn hole_in(trims: (Int, Int), opening: Opening, job: Job) -> Rect {
  overlap = Measure.overlap.marks(job.overlap, job.units)
  Rect {
    x: overlap - trims.0,
    y: overlap - trims.1,
    width: Measure.opening.marks(opening.width, job.units),
    height: Measure.opening.marks(opening.height, job.units),
  }
}

fn outlined(rect: Rect, panel: Panel, job: Job) -> Part {
  proved require has_room_inside(rect, panel, job)
  claim result.rect == rect and keeps_its_distance(result, panel, job)
  claim never panics

  (left, top, right, bottom) = margins(rect, panel, job)
  outline = Rect {
    x: rect.x + left,
    y: rect.y + top,
    width: rect.width - left - right,
    height: rect.height - top - bottom,
  }

  Part { rect, outline }
}

// From each of a part's edges to its fasteners, clockwise from the left.
fn margins(rect: Rect, panel: Panel, job: Job) -> (Int, Int, Int, Int) {
  (hole, on_timber) = (panel.hole, screw_inset(job.units))
  has_wall_below = rect.bottom() == panel.height and panel.opening.kind == :window
  (
    if rect.x == 0 { on_wall(hole.x, job) } else { on_timber },
    if rect.y == 0 { on_wall(hole.y, job) } else { on_timber },
    if rect.right() == panel.width { on_wall(panel.width - hole.right(), job) } else { on_timber },
    if has_wall_below { on_wall(panel.height - hole.bottom(), job) } else { on_timber },
  )
}

// A side that stops at the sheet's edge has a little less overlap for its anchors to land on.
fn on_wall(overlap: Int, job: Job) -> Int {
  min(Measure.inset.marks(job.inset, job.units), overlap - anchor_clearance(job.units))
}

pub spec fn has_room_inside(rect: Rect, panel: Panel, job: Job) -> Bool {
  (left, top, right, bottom) = margins(rect, panel, job)
  hole = panel.hole
  least = job.least_overlap() - 2
  min(min(hole.x, hole.y), panel.width - hole.x - hole.width) >= least
    and (panel.opening.kind == :door or panel.height - hole.y - hole.height >= least)
    and rect.x + rect.width <= panel.width
    and rect.y + rect.height <= panel.height
    and left + right < rect.width
    and top + bottom < rect.height
}
