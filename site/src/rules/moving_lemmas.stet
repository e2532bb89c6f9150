// The longer steps in the proofs about moved, entered and kept seams. Nothing here runs, or has to
// be trusted.
import ./geometry { Rect }
import ./job { Job, Opening }
import ./length { inch }
import ./panel { Panel }
import ./seams { Division, divides, is_cell }
import ./soundness {
  are_allowed, are_wide, cannot_be_fastened, follows_pins, frames_opening, has_no_narrow_part,
  has_no_short_timber, has_same_frame, has_workable_seams, is_beside_post, is_cut_up, is_laid_out,
  is_safe_and_even, is_same_or_moved, leave_long_bays, parts_needed, post_under, timber_marks,
}
import ./spacing { steps_across, steps_ascend }

// The narrowest part is never under 15 cm, which is more than a timber and a half.
pub proof fn seams_are_workable(division: Division, panel: Panel, job: Job) {
  spec hole = panel.hole
  spec post = post_under(hole.x, panel.opening, job)

  require is_laid_out(panel, job) and not job.lacks_overlap()
  require divides(division, panel.width, panel.height, job.stock())
  require division.xs == panel.division.xs
    or are_allowed(division.xs, hole.x, hole.x + hole.width, post, job)
  require division.ys == panel.division.ys
    or are_allowed(division.ys, hole.y, hole.y + hole.height, none, job)
  require if post is some(x) {
    division.xs.size == 2 or division.xs[1..division.xs.size - 1].has(x)
  }

  claim has_workable_seams(Panel { ..panel, division }, job)

  steps_ascend(division.xs, 0, panel.width, panel.width)
  steps_ascend(division.ys, 0, panel.height, panel.height)
  prove are_wide(division.xs, job) and are_wide(division.ys, job)
}

// A level timber fills a bay, so it's as long as that's wide.
pub proof fn no_timber_is_short(panel: Panel, job: Job) {
  spec (xs, hole) = (panel.division.xs, panel.hole)

  require frames_opening(panel.width, panel.height, hole, panel.opening, job)
  require has_workable_seams(panel, job) and is_cut_up(panel, job)
  require (panel.seaming != :entered and xs == panel.equal.xs)
    or (are_allowed(xs, hole.x, hole.x + hole.width, post_under(hole.x, panel.opening, job), job)
      and leave_long_bays(xs, panel.division.ys, panel, job))

  claim has_no_short_timber(panel, job)

  if panel.seaming == :entered or xs != panel.equal.xs {
    prove every it in panel.supports {
      if it.role == :post or it.role == :upright { is_on_seam(it.rect, panel, job) }
    }

    prove every it in panel.supports {
      it.length * job.units.mark >= inch * 7 / 2 or is_beside_post(it.rect, panel, job)
    } by {
      if it.role == :rail or it.role == :sill { bay_is_long(it.rect, panel, job) }
    }
  }
}

spec fn is_on_seam(rect: Rect, panel: Panel, job: Job) -> Bool {
  ends_beside_seam(rect.x, panel, job) and starts_beside_seam(rect.x + rect.width, panel, job)
}

spec fn starts_beside_seam(left: Int, panel: Panel, job: Job) -> Bool {
  (xs, seam) = (panel.division.xs, left - timber_marks(job) / 2)
  (xs.size == 2 and post_under(panel.hole.x, panel.opening, job) == seam)
    or any i in 1..xs.size - 1 { xs[i] == seam }
}

spec fn ends_beside_seam(right: Int, panel: Panel, job: Job) -> Bool {
  starts_beside_seam(right + timber_marks(job), panel, job)
}

proof fn bay_is_long(bay: Rect, panel: Panel, job: Job) {
  spec (xs, hole) = (panel.division.xs, panel.hole)

  require frames_opening(panel.width, panel.height, hole, panel.opening, job)
  require steps_across(xs, 0, panel.width, panel.width)
  require are_allowed(xs, hole.x, hole.x + hole.width, post_under(hole.x, panel.opening, job), job)
  require leave_long_bays(xs, panel.division.ys, panel, job)
  require panel.opening.kind == :door or panel.division.ys.size > 2
  require hole.x <= bay.x and bay.x + bay.width <= hole.x + hole.width
  require bay.x == hole.x or starts_beside_seam(bay.x, panel, job)
  require bay.x + bay.width == hole.x + hole.width
    or ends_beside_seam(bay.x + bay.width, panel, job)

  claim bay.width * job.units.mark >= inch * 7 / 2 or is_beside_post(bay, panel, job)

  (half, post) = (timber_marks(job) / 2, post_under(hole.x, panel.opening, job))
  steps_ascend(xs, 0, panel.width, panel.width)
  prove every i in 1..xs.size - 1 { hole.x + half <= xs[i] <= hole.x + hole.width - half }
  prove every i in 1..xs.size - 1 {
    if post != xs[i] and bay.x == xs[i] + half { bay.width * job.units.mark >= inch * 7 / 2 }
  }

  prove every i in 1..xs.size - 1 {
    if post != xs[i] and bay.x + bay.width == xs[i] - half {
      bay.width * job.units.mark >= inch * 7 / 2
    }
  }
}

pub proof fn recut_is_laid_out(recut: Panel, before: Panel, job: Job) {
  require is_laid_out(before, job) and has_same_frame(recut, before) and recut.seaming != :equal
  require has_workable_seams(recut, job)
    and is_cut_up(recut, job)
    and has_no_short_timber(recut, job)
    and recut.parts.size == before.parts.size
  claim is_laid_out(recut, job)
}

pub proof fn pins_outlast_moving(panel: Panel, before: Panel, job: Job) {
  require is_same_or_moved(panel, before, job) and follows_pins(before, job)
  claim follows_pins(panel, job)
}

pub proof fn no_part_is_narrow(panel: Panel, before: Panel, job: Job) {
  require is_safe_and_even(panel, job)
    and is_safe_and_even(before, job)
    and follows_pins(panel, job)
    and is_same_or_moved(panel, before, job)
  claim has_no_narrow_part(panel, before, job)

  (xs, ys) = (panel.division.xs, panel.division.ys)
  columns = xs.size - 1
  prove every i, part in panel.parts { is_cell(part.rect, i % columns, i / columns, xs, ys) }
  prove xs[0] == 0 and xs[columns] == panel.width and ys[0] == 0 and ys[ys.size - 1] == panel.height
  if panel.seaming == :entered {
    prove are_wide_or_between(xs, [0, panel.width], job)
    prove are_wide_or_between(ys, [0, panel.height], job)
  } else {
    fixed = if panel.seaming == :kept { panel.equal } else { before.division }
    prove fixed.xs.has(0) and fixed.xs.has(panel.width)
    prove fixed.ys.has(0) and fixed.ys.has(panel.height)
    prove are_wide_or_between(xs, fixed.xs, job)
    prove are_wide_or_between(ys, fixed.ys, job)
  }
}

spec fn are_wide_or_between(edges: [Int], fixed: [Int], job: Job) -> Bool {
  every i in 1..edges.size {
    (edges[i] - edges[i - 1]) * job.units.mark >= job.narrowest
      or (fixed.has(edges[i - 1]) and fixed.has(edges[i]))
  }
}

// Nothing that's asked of a panel depends on the Seams or the Drilling marks setting.
pub proof fn settings_are_ignored(house: Job, job: Job) {
  require house == Job { ..job, seams: house.seams, marking: house.marking }
  claim every opening: Opening { parts_needed(opening, house) == parts_needed(opening, job) }
  claim every panel: Panel { is_laid_out(panel, house) == is_laid_out(panel, job) }
  claim every panel: Panel {
    is_safe_and_even(panel, house) == is_safe_and_even(panel, job)
  }

  claim every panel: Panel {
    cannot_be_fastened(panel, house) == cannot_be_fastened(panel, job)
  }

  claim every panel: Panel { follows_pins(panel, house) == follows_pins(panel, job) }

  layout_ignores_settings(house, job)
  prove every panel: Panel { follows_pins(panel, house) == follows_pins(panel, job) } by {
    // The lemma goes one way, so it's used in both.
    pins_carry_over(panel, house, job)
    pins_carry_over(panel, job, house)
  }
}

proof fn layout_ignores_settings(house: Job, job: Job) {
  require house == Job { ..job, seams: house.seams, marking: house.marking }
  claim every opening: Opening { parts_needed(opening, house) == parts_needed(opening, job) }
  claim every panel: Panel { is_laid_out(panel, house) == is_laid_out(panel, job) }
  claim every panel: Panel {
    cannot_be_fastened(panel, house) == cannot_be_fastened(panel, job)
  }
}

proof fn pins_carry_over(panel: Panel, from: Job, to: Job) {
  require from == Job { ..to, seams: from.seams, marking: from.marking }
  require every other: Panel {
    cannot_be_fastened(other, from) == cannot_be_fastened(other, to)
  }

  claim if follows_pins(panel, from) { follows_pins(panel, to) }
}
