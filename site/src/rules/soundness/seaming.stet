// Where a panel's seams may be, whether they're equal, moved, entered or kept.
part of soundness

// The seams run right across the panel, and far enough apart for their fasteners and timber. If any
// is upright and there's a post, one is on that.
pub spec fn has_workable_seams(panel: Panel, job: Job) -> Bool {
  opaque

  (xs, ys) = (panel.division.xs, panel.division.ys)
  divides(panel.division, panel.width, panel.height, job.stock())
    and are_wide(xs, job)
    and are_wide(ys, job)
    and leave_room(panel.division, panel.hole, timber_marks(job), panel.opening.kind == :door)
    and if post_under(panel.hole.x, panel.opening, job) is some(x) {
      xs.size == 2 or xs[1..xs.size - 1].has(x)
    }
}

// Each step is more than the largest edge distance and the 3/4 in from a seam.
pub spec fn are_wide(edges: [Int], job: Job) -> Bool {
  every i in 1..edges.size {
    edges[i] - edges[i - 1] >= if job.units == :inches { 79 } else { 125 }
  }
}

spec fn records_equal_parts(panel: Panel, job: Job) -> Bool {
  equal = panel.equal
  (panel.seaming != :equal or panel.division == equal)
    and divides(equal, panel.width, panel.height, job.stock())
    and (equal.xs.size - 1) * (equal.ys.size - 1) == panel.parts.size
    and if post_under(panel.hole.x, panel.opening, job) is some(x) {
      equal.xs.size == 2 or equal.xs.has(x)
    }
}

// These edges could take the place of those in equal parts, if the holes can be placed. These are
// the conditions for moved, entered and kept seams alike. With a post, none turns.
pub spec fn meets_conditions(xs: [Int], ys: [Int], judged: Judged, panel: Panel, job: Job) -> Bool {
  (equal, hole) = (panel.equal, panel.hole)
  post = post_under(hole.x, panel.opening, job)
  steps_across(xs, 0, panel.width, panel.width)
    and steps_across(ys, 0, panel.height, panel.height)
    and (xs.size - 1) * (ys.size - 1) == (equal.xs.size - 1) * (equal.ys.size - 1)
    and (if post is some(x) {
      xs.size == equal.xs.size and (xs.size == 2 or xs[1..xs.size - 1].has(x))
    })
    and ((judged == :changed and xs == equal.xs)
      or (are_allowed(xs, hole.x, hole.x + hole.width, post, job)
        and leave_long_bays(xs, ys, panel, job)))
    and ((judged == :changed and ys == equal.ys)
      or are_allowed(ys, hole.y, hole.y + hole.height, none, job))
    and all_fit(xs, ys, job.stock())
}

// Each of the seams that run one way is on the post. Or else its 2×4 is wholly inside the opening,
// which reaches `from` one mark `to` another, and it has the narrowest part on both sides.
pub spec fn are_allowed(edges: [Int], from: Int, to: Int, post: Int?, job: Job) -> Bool {
  (half_timber, narrowest) = (timber_marks(job) / 2, job.narrowest.ceil_div(job.units.mark))
  every i in 1..edges.size - 1 {
    post == edges[i]
      or (from + half_timber <= edges[i] <= to - half_timber
        and edges[i] - edges[i - 1] >= narrowest
        and edges[i + 1] - edges[i] >= narrowest)
  }
}

// If there's level timber, each bay beside an upright 2×4 is at least 3 1/2 in wide. An upright
// that's against the side has no bay there.
pub spec fn leave_long_bays(xs: [Int], ys: [Int], panel: Panel, job: Job) -> Bool {
  (hole, half_timber) = (panel.hole, timber_marks(job) / 2)
  (panel.opening.kind != :door and ys.size <= 2) or every i in 1..xs.size - 1 {
    left = if i == 1 { hole.x } else { xs[i - 1] + half_timber }
    right = if i == xs.size - 2 { hole.x + hole.width } else { xs[i + 1] - half_timber }
    post_under(hole.x, panel.opening, job) == xs[i]
      or not (is_short_bay(xs[i] - half_timber - left, job)
        or is_short_bay(right - xs[i] - half_timber, job))
  }
}

spec fn is_short_bay(marks: Int, job: Job) -> Bool { 0 < marks * job.units.mark < inch * 7 / 2 }

pub spec fn all_fit(xs: [Int], ys: [Int], stock: Stock) -> Bool {
  every column in 1..xs.size {
    every row in 1..ys.size {
      fits(xs[column] - xs[column - 1], ys[row] - ys[row - 1], stock)
    }
  }
}

// The panel is `before`, or else is marked as moved and has only had its seams moved as they may
// be.
pub spec fn is_same_or_moved(panel: Panel, before: Panel, job: Job) -> Bool {
  panel == before
    or (panel.seaming == :moved
      and has_same_frame(panel, before)
      and panel.parts.size == before.parts.size
      and is_fair_move(panel.division, before, job))
}

// No entered or kept seam moves.
pub spec fn is_fair_move(division: Division, before: Panel, job: Job) -> Bool {
  before.seaming == :equal
    and division != before.division
    and meets_conditions(division.xs, division.ys, :changed, before, job)
}

// One harm that a seam could do, judged by the parts. One may be under the narrowest only between
// edges that nobody chose: the panel's own, or else seams that it has in equal parts, as `before`.
pub spec fn has_no_narrow_part(panel: Panel, before: Panel, job: Job) -> Bool {
  opaque

  (xs, ys): ([Int], [Int]) = match panel.seaming {
    :entered => ([0, panel.width], [0, panel.height])
    :kept => (panel.equal.xs, panel.equal.ys)
    :equal | :moved => (before.division.xs, before.division.ys)
  }

  every part in panel.parts {
    (rect, mark) = (part.rect, job.units.mark)
    (rect.width * mark >= job.narrowest or (xs.has(rect.x) and xs.has(rect.x + rect.width)))
      and (rect.height * mark >= job.narrowest or (ys.has(rect.y) and ys.has(rect.y + rect.height)))
  }
}
