// A panel's parts, where their fasteners run, and the timber behind them.
part of soundness

// The parts and the timber go with the seams, wherever those are.
pub spec fn is_cut_up(panel: Panel, job: Job) -> Bool {
  (rects, division) = (panel.parts.map(part => part.rect), panel.division)
  tile(rects, panel.width, panel.height)
    and are_cells(rects, division.xs, division.ys)
    and back_seams(
      panel.supports,
      panel.hole,
      division,
      timber_marks(job),
      panel.opening.kind == :door,
    )
    and (every part in panel.parts { fits(part.rect.width, part.rect.height, job.stock()) })
    and (every part in panel.parts { keeps_its_distance(part, panel, job) })
    and (every part in panel.parts { is_supported(part, panel.hole, panel.supports) })
    and fit_together(panel.supports, panel.hole, post_under(panel.hole.x, panel.opening, job))
    and (every it in panel.supports {
      is_called_for(it, panel.hole, division, timber_marks(job), panel.opening.kind == :door)
    })
    and every support in panel.supports {
      is_fitted(
        support,
        panel.hole,
        post_under(panel.hole.x, panel.opening, job),
        timber_marks(job),
      )
    }
}

// The line of fasteners is the edge distance from each edge that's on the wall, and 3/4 in from a
// seam or the floor.
pub spec fn keeps_its_distance(part: Part, panel: Panel, job: Job) -> Bool {
  (rect, outline, hole) = (part.rect, part.outline, panel.hole)
  (right, bottom) = (rect.x + rect.width, rect.y + rect.height)
  (beside, below) = (right - hole.x - hole.width, bottom - hole.y - hole.height)
  has_wall_below = bottom == panel.height and panel.opening.kind == :window
  is_set_in(outline.x - rect.x, rect.x == 0, hole.x, job)
    and is_set_in(outline.y - rect.y, rect.y == 0, hole.y, job)
    and is_set_in(right - outline.x - outline.width, right == panel.width, beside, job)
    and is_set_in(bottom - outline.y - outline.height, has_wall_below, below, job)
}

// Anchors only move out from the edge distance to stay 1 in from the opening, and then by no more
// than two marks.
spec fn is_set_in(distance: Int, is_on_wall: Bool, overlap: Int, job: Job) -> Bool {
  if not is_on_wall { return rounds_up(distance, inch * 3 / 4, job) }

  entered = job.inset.ceil_div(job.units.mark)
  least_wall = if job.units == :inches { 16 } else { 25 }
  distance == min(entered, overlap - least_wall) and distance >= entered - 2
}

// There's wall or timber behind the line of fasteners, and behind every point from there out to the
// part's edge. So each seam is supported on both of its sides, along its whole length.
pub spec fn is_supported(part: Part, hole: Rect, supports: [Support]) -> Bool {
  opaque

  (rect, outline) = (part.rect, part.outline)
  every x in rect.x..=rect.x + rect.width {
    every y in rect.y..=rect.y + rect.height {
      (outline.x < x < outline.x + outline.width and outline.y < y < outline.y + outline.height)
        or is_backed(x, y, hole, supports)
    }
  }
}

// One harm that a seam could do, judged by the timber. A 2×4 may be under 3 1/2 in long only if
// the uprights are those of equal parts, or if it's all that there is between a post and the side.
pub spec fn has_no_short_timber(panel: Panel, job: Job) -> Bool {
  opaque

  (panel.seaming != :entered and panel.division.xs == panel.equal.xs)
    or every it in panel.supports {
      it.length * job.units.mark >= inch * 7 / 2 or is_beside_post(it.rect, panel, job)
    }
}

pub spec fn is_beside_post(rect: Rect, panel: Panel, job: Job) -> Bool {
  (hole, half_timber) = (panel.hole, timber_marks(job) / 2)
  post = post_under(hole.x, panel.opening, job) else return false
  ends = (rect.x, rect.x + rect.width)
  ends == (hole.x, post - half_timber) or ends == (post + half_timber, hole.x + hole.width)
}

pub spec fn timber_marks(job: Job) -> Int { inch * 7 / 2 / job.units.mark }
