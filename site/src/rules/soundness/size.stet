// How large a panel is, and where its opening and any post lie in it.
part of soundness

// The hole is the opening, and has the overlap on each side where there's wall.
pub spec fn frames_opening(
  width: Int,
  height: Int,
  hole: Rect,
  opening: Opening,
  job: Job,
) -> Bool {
  opaque

  (right, below) = (width - hole.x - hole.width, height - hole.y - hole.height)
  rounds_up(hole.width, opening.width, job)
    and rounds_up(hole.height, opening.height, job)
    and is_overlap(hole.x, job)
    and is_overlap(right, job)
    and is_overlap(hole.y, job)
    and if opening.kind == :door { below == 0 } else { is_overlap(below, job) }
}

// No overlap is more than rounded up, or reads more than two marks short.
spec fn is_overlap(marks: Int, job: Job) -> Bool {
  -job.units.mark < job.overlap - marks * job.units.mark <= 2 * job.units.mark
}

// `marks` is the length, or else the next mark of the tape above it.
spec fn rounds_up(marks: Int, length: Int, job: Job) -> Bool {
  0 <= marks * job.units.mark - length < job.units.mark
}

// The opening and its overlap, with nothing rounded.
pub spec fn size_needed(opening: Opening, job: Job) -> (Int, Int) {
  (opening.width + 2 * job.overlap, opening.height + job.overlap + overlap_below(opening, job))
}

pub spec fn size_in_marks(opening: Opening, job: Job) -> (Int, Int) {
  mark = job.units.mark
  (overlap, below) = (job.overlap.ceil_div(mark), overlap_below(opening, job).ceil_div(mark))
  (opening.width.ceil_div(mark) + 2 * overlap, opening.height.ceil_div(mark) + overlap + below)
}

spec fn overlap_below(opening: Opening, job: Job) -> Int {
  if opening.kind == :door { 0 } else { job.overlap }
}

// The panel fits a sheet in an allowed direction. No tape comes into it, and so no units do.
pub spec fn fits_as_entered(opening: Opening, job: Job) -> Bool {
  (width, height) = size_needed(opening, job)
  (short, long) = (min(job.sheet_width, job.sheet_length), max(job.sheet_width, job.sheet_length))
  (job.grain != :level and width <= short and height <= long)
    or (job.grain != :upright and width <= long and height <= short)
}

// Where the post is, unless that's outside the opening or within 10 cm of its right side.
pub spec fn post_under(left_side: Int, opening: Opening, job: Job) -> Int? {
  post = try opening.post
  if post + 10 * centimeter > opening.width { return none }

  left_side + post.ceil_div(job.units.mark)
}

pub spec fn has_same_frame(panel: Panel, other: Panel) -> Bool {
  panel.opening == other.opening
    and (panel.width, panel.height, panel.hole) == (other.width, other.height, other.hole)
    and panel.equal == other.equal
}
