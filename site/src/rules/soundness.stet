// What has to be true of every panel, judged by the lengths as they were entered. This file sums it
// up, and its parts in soundness/ each take one subject.
//
// None of this runs. The only code that it calls is `Job.stock`, whose own claims pin it down. Keep
// it that way, so that one slip can't change both the code and what it's judged by.
import ./clearance { Backing }
import ./fasteners {
  Part, cannot_be_drilled, is_spaced_clear_and_even, is_rounded_from, is_spaced_and_clear,
}
import ./geometry { Rect, tile }
import ./job { Job, Opening, Pin }
import ./length { centimeter, inch }
import ./panel { Panel, Seaming }
import ./seams { Division, Judged, are_cells, divides, fewest_pieces }
import ./spacing { steps_across }
import ./stock { Direction, Stock, allows, fits }
import ./supports {
  Support, back_seams, fit_together, is_backed, is_called_for, is_fitted, leave_room,
}

part soundness/size, soundness/rounding, soundness/backing, soundness/seaming, soundness/pins

// All that's asked of a panel, apart from its holes.
pub spec fn is_laid_out(panel: Panel, job: Job) -> Bool {
  frames_opening(panel.width, panel.height, panel.hole, panel.opening, job)
    and (panel.parts.size == 1) == fits_as_entered(panel.opening, job)
    and panel.parts.size == parts_needed(panel.opening, job)
    and rounding_costs_nothing(panel, job)
    and has_workable_seams(panel, job)
    and is_cut_up(panel, job)
    and records_equal_parts(panel, job)
    and has_no_short_timber(panel, job)
}

// All that's asked of a panel under either Drilling marks setting.
pub spec fn is_safe(panel: Panel, job: Job) -> Bool {
  behind = Backing { hole: panel.hole, supports: panel.supports, units: job.units }
  is_laid_out(panel, job) and every part in panel.parts {
    is_spaced_and_clear(part, job.spacing / job.units.mark, behind)
  }
}

// The panel is safe, and its holes are as few and as evenly spread as they can be.
pub spec fn is_safe_and_even(panel: Panel, job: Job) -> Bool {
  behind = Backing { hole: panel.hole, supports: panel.supports, units: job.units }
  is_laid_out(panel, job) and every part in panel.parts {
    is_spaced_clear_and_even(part, job.spacing / job.units.mark, behind)
  }
}

// The panel is `even`, with nothing changed but its holes.
pub spec fn differs_only_in_holes(panel: Panel, even: Panel) -> Bool {
  panel == Panel { ..even, parts: panel.parts }
    and panel.parts.size == even.parts.size
    and every i, part in panel.parts {
      (part.rect, part.outline) == (even.parts[i].rect, even.parts[i].outline)
    }
}

pub spec fn has_easy_marks(panel: Panel, even: Panel, job: Job) -> Bool {
  behind = Backing { hole: even.hole, supports: even.supports, units: job.units }
  differs_only_in_holes(panel, even) and every i, part in panel.parts {
    is_rounded_from(part, even.parts[i], job.spacing / job.units.mark, behind)
  }
}

// The panel is as it should be, but there's no way to place the holes on one of its parts.
pub spec fn cannot_be_fastened(panel: Panel, job: Job) -> Bool {
  behind = Backing { hole: panel.hole, supports: panel.supports, units: job.units }
  is_laid_out(panel, job) and any part in panel.parts {
    cannot_be_drilled(part, job.spacing / job.units.mark, behind)
  }
}
