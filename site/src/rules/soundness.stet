// What has to be true of every panel, judged by the lengths as they were entered.
//
// None of this runs, and it shares no arithmetic with the code that it judges. Keep it that way, so
// that one slip can't change both.
import ./fasteners { follows, is_close_ring }
import ./job { Job, Opening }
import ./length { inch }
import ./panel { Panel, Part }
import ./stock { fits }

pub spec fn is_sound(panel: Panel, job: Job) -> Bool {
  covers(panel, job)
    and frames_opening(panel, job)
    and (panel.parts.size == 1) == fits(panel.width, panel.height, job.stock())
    and (every part in panel.parts { fits(part.rect.width, part.rect.height, job.stock()) })
    and (every part in panel.parts { is_fastened(part, job) })
    and every part in panel.parts {
      keeps_its_distance(part, panel.width, panel.height, panel.opening, job)
    }
}

// `marks` is the length, or else the next mark of the tape above it.
spec fn rounds_up(marks: Int, length: Int, job: Job) -> Bool {
  0 <= marks * job.units.mark - length < job.units.mark
}

// The panel is at least as large as the opening and its overlap, and is only larger by what's
// rounded up.
spec fn covers(panel: Panel, job: Job) -> Bool {
  (opening, mark) = (panel.opening, job.units.mark)
  below = if opening.kind == :door { 0 } else { job.overlap }
  0 <= panel.width * mark - (opening.width + 2 * job.overlap) < 3 * mark
    and 0 <= panel.height * mark - (opening.height + job.overlap + below) < 3 * mark
}

// The hole is the opening, and has the overlap on each side where there's wall.
spec fn frames_opening(panel: Panel, job: Job) -> Bool {
  (opening, hole) = (panel.opening, panel.hole)
  rounds_up(hole.width, opening.width, job)
    and rounds_up(hole.height, opening.height, job)
    and rounds_up(hole.x, job.overlap, job)
    and rounds_up(hole.y, job.overlap, job)
    and rounds_up(panel.width - hole.x - hole.width, job.overlap, job)
    and rounds_up(
      panel.height - hole.y - hole.height,
      if opening.kind == :door { 0 } else { job.overlap },
      job,
    )
}

// All the way around the part, no fastener is farther from the next than the spacing.
pub spec fn is_fastened(part: Part, job: Job) -> Bool {
  follows(part.fasteners, part.outline)
    and is_close_ring(part.fasteners, job.spacing / job.units.mark)
}

// The line of fasteners is the edge distance from each edge that's on the wall, and 3/4 in from a
// seam or the floor.
pub spec fn keeps_its_distance(
  part: Part,
  width: Int,
  height: Int,
  opening: Opening,
  job: Job,
) -> Bool {
  (rect, outline) = (part.rect, part.outline)
  (right, bottom) = (rect.x + rect.width, rect.y + rect.height)
  has_wall_below = bottom == height and opening.kind == :window
  is_set_in(outline.x - rect.x, rect.x == 0, job)
    and is_set_in(outline.y - rect.y, rect.y == 0, job)
    and is_set_in(right - outline.x - outline.width, right == width, job)
    and is_set_in(bottom - outline.y - outline.height, has_wall_below, job)
}

spec fn is_set_in(distance: Int, is_on_wall: Bool, job: Job) -> Bool {
  rounds_up(distance, if is_on_wall { job.inset } else { inch * 3 / 4 }, job)
}
