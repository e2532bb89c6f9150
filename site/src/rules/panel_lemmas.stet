// The longer steps in the proofs of `lay_out` and `design`. Nothing here runs, or has to be
// trusted.
import ./fasteners { Part }
import ./geometry { Rect }
import ./job { Job, Opening }
import ./panel { Panel, has_room_inside }
import ./seams { Division, are_cells, divides, follows_split, has_no_sliver, is_cell }
import ./soundness {
  are_wide, can_keep_parts, frames_opening, has_workable_seams, is_laid_out, is_supported,
  keeps_its_distance, keeps_parts, post_under, rounding_costs_nothing,
}
import ./spacing { steps_across, steps_ascend }
import ./splitting { Split, goes_as_entered, is_split_for }
import ./stock { Direction }
import ./supports { back_seams, is_near_seam, leave_room }
import ./timber { timber_face }

spec fn is_divided(panel: Panel, division: Division, job: Job) -> Bool {
  frames_opening(panel.width, panel.height, panel.hole, panel.opening, job)
    and not job.lacks_overlap()
    and steps_across(division.xs, 0, panel.width, panel.width)
    and steps_across(division.ys, 0, panel.height, panel.height)
    and are_wide(division.xs, job)
    and are_wide(division.ys, job)
}

pub proof fn division_is_workable(division: Division, split: Split, opening: Opening, job: Job) {
  require is_split_for(split, opening, job) and follows_split(division, split)

  spec post =
    post_under(job.overlap.ceil_div(job.units.mark) - split.trims(opening.kind).0, opening, job)
  claim divides(division, split.width(), split.down.length, job.stock())
  claim has_no_sliver(division.xs, post, job.stock())
    and has_no_sliver(division.ys, none, job.stock())
  claim if post is some(x) {
    division.xs.size == 2 or division.xs[1..division.xs.size - 1].has(x)
  }

  prove if split.past_post is not none {
    post == division.xs[1..division.xs.size - 1][split.across.parts - 1]
  }
}

pub proof fn parts_keep_their_ways(
  panel: Panel,
  cells: [Rect],
  division: Division,
  split: Split,
  job: Job,
) {
  require is_split_for(split, panel.opening, job) and follows_split(division, split)
  require panel.parts.map(part => part.rect) == cells and are_cells(cells, division.xs, division.ys)
  require (panel.width, panel.height) == (split.width(), split.down.length)
  claim rounding_costs_nothing(panel, job)

  steps_ascend(division.xs, 0, panel.width, panel.width)
  columns = division.xs.size - 1
  prove every i in 0..cells.size { is_within_runs(panel.parts[i].rect, split) } by {
    prove is_cell(panel.parts[i].rect, i % columns, i / columns, division.xs, division.ys)
  }

  prove every way: Direction {
    if can_keep_parts(way, panel.opening, job) and goes_as_entered(split, way, panel.opening, job) {
      keeps_parts(way, panel, job)
    }
  }
}

spec fn is_within_runs(rect: Rect, split: Split) -> Bool {
  run = if rect.x >= split.across.length { split.past_post else split.across } else { split.across }
  rect.width <= run.length.ceil_div(run.parts)
    and rect.height <= split.down.length.ceil_div(split.down.parts)
}

// Two seams are at least half a sheet apart, which is far more than a timber is wide.
pub proof fn seams_leave_room(
  division: Division,
  width: Int,
  height: Int,
  hole: Rect,
  opening: Opening,
  job: Job,
) {
  require frames_opening(width, height, hole, opening, job)
  require steps_across(division.xs, 0, width, width)
    and steps_across(division.ys, 0, height, height)
  require has_no_sliver(division.xs, post_under(hole.x, opening, job), job.stock())
  require has_no_sliver(division.ys, none, job.stock())
  require not job.lacks_overlap()
  claim leave_room(division, hole, timber_face / job.units.mark, opening.kind == :door)

  // A part is at least half a sheet across, or else has the overlap and 10 cm of the opening.
  claim are_wide(division.xs, job) and are_wide(division.ys, job)

  steps_ascend(division.xs, 0, width, width)
  steps_ascend(division.ys, 0, height, height)
}

pub proof fn cells_have_room(cells: [Rect], panel: Panel, division: Division, job: Job) {
  require are_cells(cells, division.xs, division.ys) and is_divided(panel, division, job)
  claim every cell in cells { has_room_inside(cell, panel, job) }

  columns = division.xs.size - 1
  prove every i in 0..cells.size { has_room_inside(cells[i], panel, job) } by {
    cell_has_room(cells[i], i % columns, i / columns, panel, division, job)
  }
}

proof fn cell_has_room(
  rect: Rect,
  column: Int,
  row: Int,
  panel: Panel,
  division: Division,
  job: Job,
) {
  require is_cell(rect, column, row, division.xs, division.ys) and is_divided(panel, division, job)
  claim has_room_inside(rect, panel, job)

  // The cell is inside the panel both ways.
  steps_ascend(division.xs, 0, panel.width, panel.width)
  steps_ascend(division.ys, 0, panel.height, panel.height)
}

spec fn has_timber(panel: Panel, division: Division, job: Job) -> Bool {
  face = timber_face / job.units.mark
  back_seams(panel.supports, panel.hole, division, face, panel.opening.kind == :door)
}

pub proof fn parts_are_supported(
  parts: [Part],
  cells: [Rect],
  panel: Panel,
  division: Division,
  job: Job,
) {
  require parts.map(part => part.rect) == cells and are_cells(cells, division.xs, division.ys)
  require is_divided(panel, division, job) and has_timber(panel, division, job)
  require every part in parts { keeps_its_distance(part, panel, job) }
  claim every part in parts { is_supported(part, panel.hole, panel.supports) }

  columns = division.xs.size - 1
  prove every i in 0..parts.size { is_supported(parts[i], panel.hole, panel.supports) } by {
    part_is_supported(parts[i], i % columns, i / columns, panel, division, job)
  }
}

// Each edge of a part is either on a seam or the floor, where there's timber, or else on the wall.
proof fn part_is_supported(
  part: Part,
  column: Int,
  row: Int,
  panel: Panel,
  division: Division,
  job: Job,
) {
  require is_cell(part.rect, column, row, division.xs, division.ys)
  require keeps_its_distance(part, panel, job)
  require is_divided(panel, division, job) and has_timber(panel, division, job)
  claim is_supported(part, panel.hole, panel.supports)

  face = timber_face / job.units.mark
  (rect, outline, hole, supports) = (part.rect, part.outline, panel.hole, panel.supports)
  (right, bottom) = (outline.x + outline.width, outline.y + outline.height)
  prove every x in rect.x..=outline.x { x < hole.x or is_near_seam(x, division.xs, face / 2) }
  prove every x in right..=rect.x + rect.width {
    x > hole.x + hole.width or is_near_seam(x, division.xs, face / 2)
  }

  // The top and the bottom go as the sides do, but for a door's floor.
  prove every y in rect.y..=outline.y { y < hole.y or is_near_seam(y, division.ys, face / 2) }
  prove every y in bottom..=rect.y + rect.height {
    y > hole.y + hole.height
      or is_near_seam(y, division.ys, face / 2)
      or (panel.opening.kind == :door and y >= hole.y + hole.height - face)
  }
}

pub proof fn drilling_keeps_layout(drilled: Panel, blank: Panel, job: Job) {
  require drilled == Panel { ..blank, parts: drilled.parts } and is_laid_out(blank, job)
  require drilled.parts.size == blank.parts.size
  require every i, it in drilled.parts {
    (it.rect, it.outline) == (blank.parts[i].rect, blank.parts[i].outline)
  }

  claim is_laid_out(drilled, job)

  prove every way: Direction {
    keeps_parts(way, drilled, job) == keeps_parts(way, blank, job)
  }

  prove rounding_costs_nothing(drilled, job)
  prove has_workable_seams(drilled, job)
  prove drilled.parts.map(part => part.rect) == blank.parts.map(part => part.rect)
}
