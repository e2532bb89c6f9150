// The longer steps in the proofs about a plan. Nothing here runs, or has to be trusted.
part of plan

proof fn pieces_add_up(panels: [Panel], job: Job) {
  require panels.map(panel => panel.opening) == job.openings
  require every panel in panels { is_safe_and_even(panel, job) }
  claim panels.sum(panel => panel.opening.quantity * panel.parts.size) == pieces_needed(job)

  sum_same(
    panels,
    panel => panel.opening.quantity * panel.parts.size,
    panel => panel.opening.quantity * parts_needed(panel.opening, job),
  )
}

proof fn labeled_once(at: Int, pieces: [Piece], sheets: [Sheet], stock: Stock) {
  require 0 <= at < pieces.size and labels_differ(pieces) and lays_out(sheets, pieces, stock)
  claim times_labeled(pieces[at].label, sheets) == 1

  piece = pieces[at]

  prove every sheet in sheets {
    every placed in sheet.placed {
      (placed.piece.label == piece.label) == (placed.piece == piece)
    }
  }

  prove every sheet in sheets {
    sheet.placed.count(placed => placed.piece.label == piece.label)
      == sheet.placed.map(p => p.piece).count_of(piece)
  }
}

proof fn moves_do_no_harm(panels: [Panel], equal: Plan) {
  spec job = equal.job

  require are_panels_for(equal.panels, job) and panels.size == equal.panels.size
  require every i, panel in panels {
    is_safe_and_even(panel, job) and is_same_or_moved(panel, equal.panels[i], job)
  }

  claim are_panels_for(panels, job) and are_moved_from(panels, equal)

  prove every i in 0..panels.size { follows_pins(panels[i], job) } by {
    pins_outlast_moving(panels[i], equal.panels[i], job)
  }

  prove every i in 0..panels.size { has_no_narrow_part(panels[i], equal.panels[i], job) } by {
    no_part_is_narrow(panels[i], equal.panels[i], job)
  }
}

proof fn plan_outlasts_rounding(panels: [Panel], even: Plan) {
  require is_plan_for(even, even.job) and panels.size == even.panels.size
  require every i, panel in panels { differs_only_in_holes(panel, even.panels[i]) }
  claim every panel in panels { follows_pins(panel, even.job) }
  claim every panel in panels { panel.opening.quantity * panel.parts.size <= most_pieces }
  claim panels.flat_map(pieces_of) == even.pieces

  prove every i in 0..panels.size { follows_pins(panels[i], even.job) } by {
    pins_outlast_rounding(panels[i], even.panels[i], even.job)
  }

  prove every i in 0..panels.size {
    identical(panels[i].parts.map(part => part.rect), even.panels[i].parts.map(part => part.rect))
  }

  flat_map_same(panels, pieces_of, even.panels, pieces_of)
}

proof fn pins_outlast_rounding(panel: Panel, even: Panel, job: Job) {
  require differs_only_in_holes(panel, even) and follows_pins(even, job)
  claim follows_pins(panel, job)
}

// `before` and `after` are `equal` and `moved`, with their marks rounded.
proof fn saving_outlasts_rounding(before: Plan, after: Plan, equal: Plan, moved: Plan, job: Job) {
  spec equal_parts = Job { ..job, seams: :equal }
  spec house = Job { ..equal_parts, marking: :even }

  require equal.job == house and moved.job == Job { ..house, seams: :saving }
  require are_rounded_from(before.panels, equal) and are_rounded_from(after.panels, moved)
  require are_moved_from(moved.panels, equal)

  claim if moved.panels == equal.panels { after.panels == before.panels }
  claim every i in 0..moved.panels.size {
    is_same_or_moved(after.panels[i], before.panels[i], equal_parts)
      and has_no_narrow_part(after.panels[i], before.panels[i], equal_parts)
  }

  prove every i in 0..moved.panels.size {
    if moved.panels[i] == equal.panels[i] { after.panels[i] == before.panels[i] }
  }

  prove every i in 0..moved.panels.size {
    is_same_or_moved(after.panels[i], before.panels[i], equal_parts)
  }

  prove every i in 0..moved.panels.size {
    has_no_narrow_part(after.panels[i], before.panels[i], equal_parts)
  } by {
    holes_keep_widths(after.panels[i], moved.panels[i], before.panels[i], equal.panels[i], job)
  }
}

proof fn holes_keep_widths(after: Panel, moved: Panel, before: Panel, equal: Panel, job: Job) {
  require differs_only_in_holes(after, moved) and differs_only_in_holes(before, equal)
  require has_no_narrow_part(moved, equal, Job { ..job, seams: :equal, marking: :even })
  claim has_no_narrow_part(after, before, Job { ..job, seams: :equal })
}
