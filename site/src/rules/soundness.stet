// What has to be true of every panel, judged by the lengths as they were entered.
//
// None of this runs. The only code that it calls is `Job.stock`, whose own claims pin it down. Keep
// it that way, so that one slip can't change both the code and what it's judged by.
import ./clearance { Backing }
import ./fasteners {
  Part, cannot_be_drilled, is_spaced_clear_and_even, is_rounded_from, is_spaced_and_clear,
}
import ./geometry { Rect, tile }
import ./job { Job, Opening, Pin }
import ./length { centimeter, inch }
import ./panel { Panel, Seaming }
import ./seams { Division, Judged, are_cells, divides, fewest_pieces }
import ./spacing { steps_across }
import ./stock { Direction, Stock, allows, fits }
import ./supports {
  Support, back_seams, fit_together, is_backed, is_called_for, is_fitted, leave_room,
}

// All that's asked of a panel under either Drilling marks setting.
pub spec fn is_safe(panel: Panel, job: Job) -> Bool {
  behind = Backing { hole: panel.hole, supports: panel.supports, units: job.units }
  is_laid_out(panel, job) and every part in panel.parts {
    is_spaced_and_clear(part, job.spacing / job.units.mark, behind)
  }
}

// The panel is safe, and its holes are as few and as evenly spread as they can be.
pub spec fn is_safe_and_even(panel: Panel, job: Job) -> Bool {
  behind = Backing { hole: panel.hole, supports: panel.supports, units: job.units }
  is_laid_out(panel, job) and every part in panel.parts {
    is_spaced_clear_and_even(part, job.spacing / job.units.mark, behind)
  }
}

// The panel is `even`, with nothing changed but its holes.
pub spec fn differs_only_in_holes(panel: Panel, even: Panel) -> Bool {
  panel == Panel { ..even, parts: panel.parts }
    and panel.parts.size == even.parts.size
    and every i, part in panel.parts {
      (part.rect, part.outline) == (even.parts[i].rect, even.parts[i].outline)
    }
}

pub spec fn has_easy_marks(panel: Panel, even: Panel, job: Job) -> Bool {
  behind = Backing { hole: even.hole, supports: even.supports, units: job.units }
  differs_only_in_holes(panel, even) and every i, part in panel.parts {
    is_rounded_from(part, even.parts[i], job.spacing / job.units.mark, behind)
  }
}

// The panel is as it should be, but there's no way to place the holes on one of its parts.
pub spec fn cannot_be_fastened(panel: Panel, job: Job) -> Bool {
  behind = Backing { hole: panel.hole, supports: panel.supports, units: job.units }
  is_laid_out(panel, job) and any part in panel.parts {
    cannot_be_drilled(part, job.spacing / job.units.mark, behind)
  }
}

// All that's asked of a panel, apart from its holes.
pub spec fn is_laid_out(panel: Panel, job: Job) -> Bool {
  frames_opening(panel.width, panel.height, panel.hole, panel.opening, job)
    and (panel.parts.size == 1) == fits_as_entered(panel.opening, job)
    and panel.parts.size == parts_needed(panel.opening, job)
    and rounding_costs_nothing(panel, job)
    and has_workable_seams(panel, job)
    and is_cut_up(panel, job)
    and records_equal_parts(panel, job)
    and has_no_short_timber(panel, job)
}

spec fn records_equal_parts(panel: Panel, job: Job) -> Bool {
  equal = panel.equal
  (panel.seaming != :equal or panel.division == equal)
    and divides(equal, panel.width, panel.height, job.stock())
    and (equal.xs.size - 1) * (equal.ys.size - 1) == panel.parts.size
    and if post_under(panel.hole.x, panel.opening, job) is some(x) {
      equal.xs.size == 2 or equal.xs.has(x)
    }
}

// Another harm that a seam could do, judged by the timber. A 2×4 may be under 3 1/2 in long only if
// the uprights are those of equal parts, or if it's all that there is between a post and the side.
pub spec fn has_no_short_timber(panel: Panel, job: Job) -> Bool {
  opaque

  (panel.seaming != :entered and panel.division.xs == panel.equal.xs)
    or every it in panel.supports {
      it.length * job.units.mark >= inch * 7 / 2 or is_beside_post(it.rect, panel, job)
    }
}

pub spec fn is_beside_post(rect: Rect, panel: Panel, job: Job) -> Bool {
  (hole, half_timber) = (panel.hole, timber_marks(job) / 2)
  post = post_under(hole.x, panel.opening, job) else return false
  ends = (rect.x, rect.x + rect.width)
  ends == (hole.x, post - half_timber) or ends == (post + half_timber, hole.x + hole.width)
}

// The seams run right across the panel, and far enough apart for their fasteners and timber. If any
// is upright and there's a post, one is on that.
pub spec fn has_workable_seams(panel: Panel, job: Job) -> Bool {
  opaque

  (xs, ys) = (panel.division.xs, panel.division.ys)
  divides(panel.division, panel.width, panel.height, job.stock())
    and are_wide(xs, job)
    and are_wide(ys, job)
    and leave_room(panel.division, panel.hole, timber_marks(job), panel.opening.kind == :door)
    and if post_under(panel.hole.x, panel.opening, job) is some(x) {
      xs.size == 2 or xs[1..xs.size - 1].has(x)
    }
}

// Each step is more than the largest edge distance and the 3/4 in from a seam.
pub spec fn are_wide(edges: [Int], job: Job) -> Bool {
  every i in 1..edges.size {
    edges[i] - edges[i - 1] >= if job.units == :inches { 79 } else { 125 }
  }
}

pub spec fn timber_marks(job: Job) -> Int { inch * 7 / 2 / job.units.mark }

// The parts and the timber go with the seams, wherever those are.
pub spec fn is_cut_up(panel: Panel, job: Job) -> Bool {
  (rects, division) = (panel.parts.map(part => part.rect), panel.division)
  tile(rects, panel.width, panel.height)
    and are_cells(rects, division.xs, division.ys)
    and back_seams(
      panel.supports,
      panel.hole,
      division,
      timber_marks(job),
      panel.opening.kind == :door,
    )
    and (every part in panel.parts { fits(part.rect.width, part.rect.height, job.stock()) })
    and (every part in panel.parts { keeps_its_distance(part, panel, job) })
    and (every part in panel.parts { is_supported(part, panel.hole, panel.supports) })
    and fit_together(panel.supports, panel.hole, post_under(panel.hole.x, panel.opening, job))
    and (every it in panel.supports {
      is_called_for(it, panel.hole, division, timber_marks(job), panel.opening.kind == :door)
    })
    and every support in panel.supports {
      is_fitted(
        support,
        panel.hole,
        post_under(panel.hole.x, panel.opening, job),
        timber_marks(job),
      )
    }
}

// `marks` is the length, or else the next mark of the tape above it.
spec fn rounds_up(marks: Int, length: Int, job: Job) -> Bool {
  0 <= marks * job.units.mark - length < job.units.mark
}

spec fn overlap_below(opening: Opening, job: Job) -> Int {
  if opening.kind == :door { 0 } else { job.overlap }
}

// The opening and its overlap, with nothing rounded.
pub spec fn size_needed(opening: Opening, job: Job) -> (Int, Int) {
  (opening.width + 2 * job.overlap, opening.height + job.overlap + overlap_below(opening, job))
}

// The panel fits a sheet in an allowed direction. No tape comes into it, and so no units do.
pub spec fn fits_as_entered(opening: Opening, job: Job) -> Bool {
  (width, height) = size_needed(opening, job)
  (short, long) = (min(job.sheet_width, job.sheet_length), max(job.sheet_width, job.sheet_length))
  (job.grain != :level and width <= short and height <= long)
    or (job.grain != :upright and width <= long and height <= short)
}

// A length of the panel that's cut into equal parts: its height, its width, or one side of a post.
// `parts` goes by the lengths as entered. So does `figure`, which is the tape's figure for the
// shortest side of the sheet that one of those parts may lie along. `rounded` is in marks too.
pub spec data Stretch { parts: Int, figure: Int, rounded: Int }

spec fn stretch(
  needed: Int,
  rounded: Int,
  is_across: Bool,
  may_be_across: Bool,
  job: Job,
) -> Stretch {
  (short, long) = (min(job.sheet_width, job.sheet_length), max(job.sheet_width, job.sheet_length))
  parts = needed.ceil_div(if is_across { short } else { long })
  side = if may_be_across and needed <= parts * short { short } else { long }
  Stretch { parts, figure: side / job.units.mark, rounded }
}

// With the grain running this way: the width, or else each side of the post, and then the height.
pub spec fn stretches(way: Direction, opening: Opening, job: Job) -> (Stretch, Stretch?, Stretch) {
  (needed, rounded) = (size_needed(opening, job), size_in_marks(opening, job))
  (is_upright, may_be_upright) = (way == :upright, job.grain != :level)
  width = stretch(needed.0, rounded.0, is_upright, may_be_upright, job)
  height = stretch(needed.1, rounded.1, not is_upright, job.grain != :upright, job)
  if width.parts > 1
      and opening.post is some(post)
      and post_under(job.overlap.ceil_div(job.units.mark), opening, job) is some(at) {
    left = stretch(job.overlap + post, at, is_upright, may_be_upright, job)
    right = stretch(needed.0 - job.overlap - post, rounded.0 - at, is_upright, may_be_upright, job)
    return (left, right, height)
  }

  (width, none, height)
}

pub spec fn parts_along(way: Direction, opening: Opening, job: Job) -> Int {
  opaque

  (left, right, height) = stretches(way, opening, job)
  (left.parts + (right?.parts else 0)) * height.parts
}

pub spec fn fewest_as_entered(opening: Opening, job: Job) -> Int {
  (upright, level) = (parts_along(:upright, opening, job), parts_along(:level, opening, job))
  match job.grain {
    :upright => upright
    :level => level
    :either => min(upright, level)
  }
}

// The parts would stop at the sheet's figure if each of this many overlaps gave back two marks.
spec fn is_in_reach(it: Stretch, overlaps: Int) -> Bool {
  it.rounded - 2 * overlaps <= it.parts * it.figure
}

// This way gives the fewest parts as entered, and two marks of each overlap are enough to keep
// them.
pub spec fn can_keep_parts(way: Direction, opening: Opening, job: Job) -> Bool {
  allows(job.grain, way)
    and parts_along(way, opening, job) == fewest_as_entered(opening, job)
    and are_in_reach(way, opening, job)
}

pub spec fn are_in_reach(way: Direction, opening: Opening, job: Job) -> Bool {
  opaque

  (left, right, height) = stretches(way, opening, job)
  is_in_reach(height, if opening.kind == :door { 1 } else { 2 })
    and if right is some(it) {
      is_in_reach(left, 1) and is_in_reach(it, 1)
    } else {
      is_in_reach(left, 2)
    }
}

pub spec fn can_be_as_entered(opening: Opening, job: Job) -> Bool {
  can_keep_parts(:upright, opening, job) or can_keep_parts(:level, opening, job)
}

// A stretch is rounded up, unless that would take its parts past the sheet's figure.
pub spec fn length_of(it: Stretch) -> Int { min(it.rounded, it.parts * it.figure) }

// Each equal part fits a sheet every allowed way round that it did as entered, and the panel is no
// shorter than that takes. It keeps that size if its seams are moved, entered or kept.
pub spec fn keeps_parts(way: Direction, panel: Panel, job: Job) -> Bool {
  (left, right, height) = stretches(way, panel.opening, job)
  can_keep_parts(way, panel.opening, job)
    and panel.width == length_of(left) + (if right is some(it) { length_of(it) } else { 0 })
    and panel.height == length_of(height)
    and if panel.seaming == :equal {
      every part in panel.parts {
        across = if part.rect.x >= length_of(left) { right else left } else { left }
        part.rect.width <= across.figure and part.rect.height <= height.figure
      }
    }
}

// The panel goes by the lengths as entered. If two marks aren't enough for that, it's rounded up.
pub spec fn rounding_costs_nothing(panel: Panel, job: Job) -> Bool {
  opaque

  if can_be_as_entered(panel.opening, job) {
    keeps_parts(:upright, panel, job) or keeps_parts(:level, panel, job)
  } else {
    (panel.width, panel.height) == size_in_marks(panel.opening, job)
  }
}

pub spec fn parts_needed(opening: Opening, job: Job) -> Int {
  opaque

  if can_be_as_entered(opening, job) { return fewest_as_entered(opening, job) }

  (width, height) = size_in_marks(opening, job)
  post = post_under(job.overlap.ceil_div(job.units.mark), opening, job)
  fewest_pieces(width, height, post, job.stock())
}

pub spec fn size_in_marks(opening: Opening, job: Job) -> (Int, Int) {
  mark = job.units.mark
  (overlap, below) = (job.overlap.ceil_div(mark), overlap_below(opening, job).ceil_div(mark))
  (opening.width.ceil_div(mark) + 2 * overlap, opening.height.ceil_div(mark) + overlap + below)
}

// The hole is the opening, and has the overlap on each side where there's wall.
pub spec fn frames_opening(
  width: Int,
  height: Int,
  hole: Rect,
  opening: Opening,
  job: Job,
) -> Bool {
  opaque

  (right, below) = (width - hole.x - hole.width, height - hole.y - hole.height)
  rounds_up(hole.width, opening.width, job)
    and rounds_up(hole.height, opening.height, job)
    and is_overlap(hole.x, job)
    and is_overlap(right, job)
    and is_overlap(hole.y, job)
    and if opening.kind == :door { below == 0 } else { is_overlap(below, job) }
}

// No overlap is more than rounded up, or reads more than two marks short.
spec fn is_overlap(marks: Int, job: Job) -> Bool {
  -job.units.mark < job.overlap - marks * job.units.mark <= 2 * job.units.mark
}

// The line of fasteners is the edge distance from each edge that's on the wall, and 3/4 in from a
// seam or the floor.
pub spec fn keeps_its_distance(part: Part, panel: Panel, job: Job) -> Bool {
  (rect, outline, hole) = (part.rect, part.outline, panel.hole)
  (right, bottom) = (rect.x + rect.width, rect.y + rect.height)
  (beside, below) = (right - hole.x - hole.width, bottom - hole.y - hole.height)
  has_wall_below = bottom == panel.height and panel.opening.kind == :window
  is_set_in(outline.x - rect.x, rect.x == 0, hole.x, job)
    and is_set_in(outline.y - rect.y, rect.y == 0, hole.y, job)
    and is_set_in(right - outline.x - outline.width, right == panel.width, beside, job)
    and is_set_in(bottom - outline.y - outline.height, has_wall_below, below, job)
}

// Anchors only move out from the edge distance to stay 1 in from the opening, and then by no more
// than two marks.
spec fn is_set_in(distance: Int, is_on_wall: Bool, overlap: Int, job: Job) -> Bool {
  if not is_on_wall { return rounds_up(distance, inch * 3 / 4, job) }

  entered = job.inset.ceil_div(job.units.mark)
  least_wall = if job.units == :inches { 16 } else { 25 }
  distance == min(entered, overlap - least_wall) and distance >= entered - 2
}

// There's wall or timber behind the line of fasteners, and behind every point from there out to the
// part's edge. So each seam is supported on both of its sides, along its whole length.
pub spec fn is_supported(part: Part, hole: Rect, supports: [Support]) -> Bool {
  opaque

  (rect, outline) = (part.rect, part.outline)
  every x in rect.x..=rect.x + rect.width {
    every y in rect.y..=rect.y + rect.height {
      (outline.x < x < outline.x + outline.width and outline.y < y < outline.y + outline.height)
        or is_backed(x, y, hole, supports)
    }
  }
}

// Where the post is, unless that's outside the opening or within 10 cm of its right side.
pub spec fn post_under(left_side: Int, opening: Opening, job: Job) -> Int? {
  post = try opening.post
  if post + 10 * centimeter > opening.width { return none }

  left_side + post.ceil_div(job.units.mark)
}

// Each of the seams that run one way is on the post. Or else its 2×4 is wholly inside the opening,
// which reaches `from` one mark `to` another, and it has the narrowest part on both sides.
pub spec fn are_allowed(edges: [Int], from: Int, to: Int, post: Int?, job: Job) -> Bool {
  (half_timber, narrowest) = (timber_marks(job) / 2, job.narrowest.ceil_div(job.units.mark))
  every i in 1..edges.size - 1 {
    post == edges[i]
      or (from + half_timber <= edges[i] <= to - half_timber
        and edges[i] - edges[i - 1] >= narrowest
        and edges[i + 1] - edges[i] >= narrowest)
  }
}

// If there's level timber, each bay beside an upright 2×4 is at least 3 1/2 in wide. An upright
// that's against the side has no bay there.
pub spec fn leave_long_bays(xs: [Int], ys: [Int], panel: Panel, job: Job) -> Bool {
  (hole, half_timber) = (panel.hole, timber_marks(job) / 2)
  (panel.opening.kind != :door and ys.size <= 2) or every i in 1..xs.size - 1 {
    left = if i == 1 { hole.x } else { xs[i - 1] + half_timber }
    right = if i == xs.size - 2 { hole.x + hole.width } else { xs[i + 1] - half_timber }
    post_under(hole.x, panel.opening, job) == xs[i]
      or not (is_short_bay(xs[i] - half_timber - left, job)
        or is_short_bay(right - xs[i] - half_timber, job))
  }
}

spec fn is_short_bay(marks: Int, job: Job) -> Bool { 0 < marks * job.units.mark < inch * 7 / 2 }

pub spec fn all_fit(xs: [Int], ys: [Int], stock: Stock) -> Bool {
  every column in 1..xs.size {
    every row in 1..ys.size {
      fits(xs[column] - xs[column - 1], ys[row] - ys[row - 1], stock)
    }
  }
}

// These edges could take the place of those in equal parts, if the holes can be placed. These are
// the conditions for moved, entered and kept seams alike. With a post, none turns.
pub spec fn meets_conditions(xs: [Int], ys: [Int], judged: Judged, panel: Panel, job: Job) -> Bool {
  (equal, hole) = (panel.equal, panel.hole)
  post = post_under(hole.x, panel.opening, job)
  steps_across(xs, 0, panel.width, panel.width)
    and steps_across(ys, 0, panel.height, panel.height)
    and (xs.size - 1) * (ys.size - 1) == (equal.xs.size - 1) * (equal.ys.size - 1)
    and (if post is some(x) {
      xs.size == equal.xs.size and (xs.size == 2 or xs[1..xs.size - 1].has(x))
    })
    and ((judged == :changed and xs == equal.xs)
      or (are_allowed(xs, hole.x, hole.x + hole.width, post, job)
        and leave_long_bays(xs, ys, panel, job)))
    and ((judged == :changed and ys == equal.ys)
      or are_allowed(ys, hole.y, hole.y + hole.height, none, job))
    and all_fit(xs, ys, job.stock())
}

pub spec fn has_same_frame(panel: Panel, other: Panel) -> Bool {
  panel.opening == other.opening
    and (panel.width, panel.height, panel.hole) == (other.width, other.height, other.hole)
    and panel.equal == other.equal
}

// The panel is `before`, or else is marked as moved and has only had its seams moved as they may
// be.
pub spec fn is_same_or_moved(panel: Panel, before: Panel, job: Job) -> Bool {
  panel == before
    or (panel.seaming == :moved
      and has_same_frame(panel, before)
      and panel.parts.size == before.parts.size
      and is_fair_move(panel.division, before, job))
}

// No entered or kept seam moves.
pub spec fn is_fair_move(division: Division, before: Panel, job: Job) -> Bool {
  before.seaming == :equal
    and division != before.division
    and meets_conditions(division.xs, division.ys, :changed, before, job)
}

// The edges that a panel would have with this pin.
pub spec fn edges_for(pin: Pin, panel: Panel, job: Job) -> ([Int], [Int]) {
  (hole, mark) = (panel.hole, job.units.mark)
  match pin {
    :entered(seam) => match seam.direction {
      :upright => ([0, hole.x + seam.distance.ceil_div(mark), panel.width], [0, panel.height])
      :level => ([0, panel.width], [0, hole.y + seam.distance.ceil_div(mark), panel.height])
    }
    :kept(kept) => (
      [0] + kept.upright.map(it => hole.x + it.ceil_div(mark)) + [panel.width],
      [0] + kept.level.map(it => hole.y + it.ceil_div(mark)) + [panel.height],
    )
  }
}

// The pin meets every condition, apart from that the holes can be placed.
spec fn may_use(pin: Pin, panel: Panel, job: Job) -> Bool {
  (xs, ys) = edges_for(pin, panel, job)
  match pin {
    :entered(_) => post_under(panel.hole.x, panel.opening, job) is none
      and panel.parts.size == 2
      and meets_conditions(xs, ys, :every_seam, panel, job)
    :kept(_) => meets_conditions(xs, ys, :changed, panel, job)
  }
}

spec fn is_cut_at(pin: Pin, panel: Panel, job: Job) -> Bool {
  (xs, ys) = edges_for(pin, panel, job)
  panel.division.xs == xs and panel.division.ys == ys
}

pub spec fn is_pinned_by(pin: Pin, panel: Panel, job: Job) -> Bool {
  may_use(pin, panel, job) and is_cut_at(pin, panel, job)
}

pub spec fn cannot_use(pin: Pin, panel: Panel, job: Job) -> Bool {
  not may_use(pin, panel, job) or any other: Panel {
    has_same_frame(other, panel) and is_cut_at(pin, other, job) and cannot_be_fastened(other, job)
  }
}

// An entered seam is used when, and only when, it can be, and failing that, so are kept ones. Just
// such a panel is marked as entered or kept.
pub spec fn follows_pins(panel: Panel, job: Job) -> Bool {
  opaque

  entered: Pin? = if panel.opening.seam is some(seam) { :entered(seam) } else { none }
  kept: Pin? = if panel.opening.kept is some(seams) { :kept(seams) } else { none }
  follows_pin(entered, :entered, panel, job)
    and (panel.seaming == :entered or follows_pin(kept, :kept, panel, job))
}

// `seaming` marks a panel that uses this pin.
spec fn follows_pin(pin: Pin?, seaming: Seaming, panel: Panel, job: Job) -> Bool {
  it = pin else return panel.seaming != seaming
  if panel.seaming == seaming { is_pinned_by(it, panel, job) } else { cannot_use(it, panel, job) }
}

// The panel is in equal parts, and has no entered or kept seams that could be used instead.
pub spec fn is_last_resort(panel: Panel, job: Job) -> Bool {
  panel.seaming == :equal and follows_pins(panel, job)
}

// The harm that a seam could do, judged by the parts. One may be under the narrowest only between
// edges that nobody chose: the panel's own, or else seams that it has in equal parts, as `before`.
pub spec fn has_no_narrow_part(panel: Panel, before: Panel, job: Job) -> Bool {
  opaque

  (xs, ys): ([Int], [Int]) = match panel.seaming {
    :entered => ([0, panel.width], [0, panel.height])
    :kept => (panel.equal.xs, panel.equal.ys)
    :equal | :moved => (before.division.xs, before.division.ys)
  }

  every part in panel.parts {
    (rect, mark) = (part.rect, job.units.mark)
    (rect.width * mark >= job.narrowest or (xs.has(rect.x) and xs.has(rect.x + rect.width)))
      and (rect.height * mark >= job.narrowest or (ys.has(rect.y) and ys.has(rect.y + rect.height)))
  }
}
