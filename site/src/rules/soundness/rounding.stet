// How many parts a panel has, and that rounding to the tape doesn't cost it one.
part of soundness

pub spec fn parts_needed(opening: Opening, job: Job) -> Int {
  opaque

  if can_be_as_entered(opening, job) { return fewest_as_entered(opening, job) }

  (width, height) = size_in_marks(opening, job)
  post = post_under(job.overlap.ceil_div(job.units.mark), opening, job)
  fewest_pieces(width, height, post, job.stock())
}

// The panel goes by the lengths as entered. If two marks aren't enough for that, it's rounded up.
pub spec fn rounding_costs_nothing(panel: Panel, job: Job) -> Bool {
  opaque

  if can_be_as_entered(panel.opening, job) {
    keeps_parts(:upright, panel, job) or keeps_parts(:level, panel, job)
  } else {
    (panel.width, panel.height) == size_in_marks(panel.opening, job)
  }
}

// Each equal part fits a sheet every allowed way round that it did as entered, and the panel is no
// shorter than that takes. It keeps that size if its seams are moved, entered or kept.
pub spec fn keeps_parts(way: Direction, panel: Panel, job: Job) -> Bool {
  (left, right, height) = stretches(way, panel.opening, job)
  can_keep_parts(way, panel.opening, job)
    and panel.width == length_of(left) + (if right is some(it) { length_of(it) } else { 0 })
    and panel.height == length_of(height)
    and if panel.seaming == :equal {
      every part in panel.parts {
        across = if part.rect.x >= length_of(left) { right else left } else { left }
        part.rect.width <= across.figure and part.rect.height <= height.figure
      }
    }
}

// A stretch is rounded up, unless that would take its parts past the sheet's figure.
pub spec fn length_of(it: Stretch) -> Int { min(it.rounded, it.parts * it.figure) }

pub spec fn can_be_as_entered(opening: Opening, job: Job) -> Bool {
  can_keep_parts(:upright, opening, job) or can_keep_parts(:level, opening, job)
}

// This way gives the fewest parts as entered, and two marks of each overlap are enough to keep
// them.
pub spec fn can_keep_parts(way: Direction, opening: Opening, job: Job) -> Bool {
  allows(job.grain, way)
    and parts_along(way, opening, job) == fewest_as_entered(opening, job)
    and are_in_reach(way, opening, job)
}

pub spec fn are_in_reach(way: Direction, opening: Opening, job: Job) -> Bool {
  opaque

  (left, right, height) = stretches(way, opening, job)
  is_in_reach(height, if opening.kind == :door { 1 } else { 2 })
    and if right is some(it) {
      is_in_reach(left, 1) and is_in_reach(it, 1)
    } else {
      is_in_reach(left, 2)
    }
}

// The parts would stop at the sheet's figure if each of this many overlaps gave back two marks.
spec fn is_in_reach(it: Stretch, overlaps: Int) -> Bool {
  it.rounded - 2 * overlaps <= it.parts * it.figure
}

pub spec fn fewest_as_entered(opening: Opening, job: Job) -> Int {
  (upright, level) = (parts_along(:upright, opening, job), parts_along(:level, opening, job))
  match job.grain {
    :upright => upright
    :level => level
    :either => min(upright, level)
  }
}

pub spec fn parts_along(way: Direction, opening: Opening, job: Job) -> Int {
  opaque

  (left, right, height) = stretches(way, opening, job)
  (left.parts + (right?.parts else 0)) * height.parts
}

// With the grain running this way: the width, or else each side of the post, and then the height.
pub spec fn stretches(way: Direction, opening: Opening, job: Job) -> (Stretch, Stretch?, Stretch) {
  (needed, rounded) = (size_needed(opening, job), size_in_marks(opening, job))
  (is_upright, may_be_upright) = (way == :upright, job.grain != :level)
  width = stretch(needed.0, rounded.0, is_upright, may_be_upright, job)
  height = stretch(needed.1, rounded.1, not is_upright, job.grain != :upright, job)
  if width.parts > 1
      and opening.post is some(post)
      and post_under(job.overlap.ceil_div(job.units.mark), opening, job) is some(at) {
    left = stretch(job.overlap + post, at, is_upright, may_be_upright, job)
    right = stretch(needed.0 - job.overlap - post, rounded.0 - at, is_upright, may_be_upright, job)
    return (left, right, height)
  }

  (width, none, height)
}

// A length of the panel that's cut into equal parts: its height, its width, or one side of a post.
// `parts` goes by the lengths as entered. So does `figure`, which is the tape's figure for the
// shortest side of the sheet that one of those parts may lie along. `rounded` is in marks too.
pub spec data Stretch { parts: Int, figure: Int, rounded: Int }

spec fn stretch(
  needed: Int,
  rounded: Int,
  is_across: Bool,
  may_be_across: Bool,
  job: Job,
) -> Stretch {
  (short, long) = (min(job.sheet_width, job.sheet_length), max(job.sheet_width, job.sheet_length))
  parts = needed.ceil_div(if is_across { short } else { long })
  side = if may_be_across and needed <= parts * short { short } else { long }
  Stretch { parts, figure: side / job.units.mark, rounded }
}
