// How a plan is made: first in equal parts, then with its seams moved, and last with its marks
// rounded. The claims here are only steps toward those in plan.stet.
part of plan

// No seam is moved, though any that are entered or kept are used.
fn plan_in_equal_parts(job: Job) -> Plan {
  claim if succeeds { is_plan_for(result, job) and result.sheets_saved == 0 }
  claim if succeeds {
    every panel in result.panels { panel.seaming != :moved }
  }

  claim if fails problem { stands_in_the_way(problem, job) }
  claim terminates
  claim never panics except [prelude.Slice.sum, "deep recursion"]

  panels = panels_for(job)
  count = panels.sum(panel => panel.opening.quantity * panel.parts.size)
  proof pieces_add_up(panels, job)
  if count > most_pieces { fail Problem.too_many_pieces(count) }

  plan_for(panels, job)
}

fn panels_for(job: Job) -> List<Panel> {
  claim if fails problem { stands_in_the_way(problem, job) }
  claim if succeeds { not needs_more_overlap(job) }
  claim if succeeds {
    result.size == job.openings.size and every i, panel in result {
      panel.opening == job.openings[i] and is_safe_and_even(panel, job)
    }
  }

  claim if succeeds {
    every panel in result { panel.seaming != :moved and follows_pins(panel, job) }
  }

  var panels = List<Panel>()
  for opening in job.openings {
    panel = design(opening, job) catch failure {
      match failure {
        LacksOverlap(_) => fail Problem.lacks_overlap
        NoPlacing(it) => fail Problem.no_placing(it.panel)
      }
    }

    panels.push(panel)
  }

  panels
}

fn plan_for(panels: List<Panel>, job: Job) -> Plan {
  proved require are_panels_for(panels, job)
  claim is_plan_for(result, job) and result.panels == panels and result.sheets_saved == 0

  proof pieces_add_up(panels, job)
  var pieces = List<Piece>()
  for done, panel in panels {
    // The ids ascend, so no earlier piece has the next opening's letter.
    invariant labels_differ(pieces)
    invariant done == panels.size
      or every piece in pieces { read_label(piece.label.bytes).0 < panels[done].opening.id }

    pieces += pieces_of(panel)
  }

  sheets = pack(pieces, job.stock())
  prove every i in 0..pieces.size { times_labeled(pieces[i].label, sheets) == 1 } by {
    labeled_once(i, pieces, sheets, job.stock())
  }

  Plan { job, panels, pieces, sheets }
}

spec fn are_panels_for(panels: [Panel], job: Job) -> Bool {
  panels.map(panel => panel.opening) == job.openings
    and (every panel in panels { is_safe_and_even(panel, job) and follows_pins(panel, job) })
    and not needs_more_overlap(job)
    and pieces_needed(job) <= most_pieces
}

spec fn is_plan_for(plan: Plan, job: Job) -> Bool {
  plan.job == job
    and are_panels_for(plan.panels, job)
    and (every panel in plan.panels { panel.opening.quantity * panel.parts.size <= most_pieces })
    and plan.pieces == plan.panels.flat_map(pieces_of)
    and lays_out(plan.sheets, plan.pieces, job.stock())
    and labels_differ(plan.pieces)
    and every piece in plan.pieces { times_labeled(piece.label, plan.sheets) == 1 }
}

// The plan under the job's Seams setting, before any marks are rounded.
fn plan_evenly_spread(job: Job) -> Plan {
  claim if succeeds { is_plan_for(result, job) }
  claim if fails problem { stands_in_the_way(problem, job) }
  claim terminates
  claim never panics except [prelude.Slice.sum, "deep recursion"]

  // Under either setting, it's measured against the same plan. `saving_does_no_harm` spells that
  // out.
  spec house = Job { ..job, seams: :equal }
  claim if plan_in_equal_parts(house) returns equal { succeeds and is_based_on(result, equal) }
  claim if plan_in_equal_parts(house) fails problem { fails problem }

  // The setting only chooses between two plans, so neither is allowed to depend on it.
  proof settings_are_ignored(Job { ..job, seams: :equal }, job)
  equal = plan_in_equal_parts(Job { ..job, seams: :equal })
  proof moves_do_no_harm(equal.panels, equal)

  moved = with_seams_moved(equal) else return Plan { ..equal, job }
  sheets_saved = equal.sheets.size - moved.sheets.size
  match job.seams {
    :equal => Plan { ..equal, job, sheets_saved }
    :saving => Plan { ..moved, job, sheets_saved }
  }
}

// The same house with its seams moved, if that saves a sheet.
fn with_seams_moved(equal: Plan) -> Plan? {
  proved require are_panels_for(equal.panels, equal.job)
  claim if result is some(plan) {
    is_plan_for(plan, equal.job)
      and are_moved_from(plan.panels, equal)
      and plan.sheets.size < equal.sheets.size
  }

  job = equal.job
  divisions = search_seams(equal.panels, equal.pieces.size, job)
  if divisions == equal.panels.map(panel => panel.division) { return none }

  panels = List.filled_by(divisions.size, i => {
    move_seams(equal.panels[i], divisions[i], job) else equal.panels[i]
  })

  proof moves_do_no_harm(panels, equal)
  moved = plan_for(panels, job)
  if moved.sheets.size < equal.sheets.size { moved } else { none }
}

spec fn is_based_on(plan: Plan, equal: Plan) -> Bool {
  plan.sheets_saved >= 0
    and are_moved_from(plan.panels, equal)
    and if plan.job.seams == :equal or plan.sheets_saved == 0 {
      plan.panels == equal.panels and plan.sheets.size == equal.sheets.size
    } else {
      plan.sheets.size == equal.sheets.size - plan.sheets_saved
    }
}

spec fn are_moved_from(panels: [Panel], equal: Plan) -> Bool {
  panels.size == equal.panels.size and every i, panel in panels {
    is_same_or_moved(panel, equal.panels[i], equal.job)
      and has_no_narrow_part(panel, equal.panels[i], equal.job)
  }
}

fn with_marks_rounded(even: Plan) -> List<Panel> {
  proved require is_plan_for(even, even.job)
  claim are_rounded_from(result, even)
  claim result.map(panel => panel.opening) == even.job.openings
  claim every panel in result { is_safe(panel, even.job) and follows_pins(panel, even.job) }
  claim every panel in result { panel.opening.quantity * panel.parts.size <= most_pieces }
  claim result.flat_map(pieces_of) == even.pieces

  var panels = List<Panel>()
  for panel in even.panels { panels.push(with_easy_marks(panel, even.job)) }
  proof plan_outlasts_rounding(panels, even)
  panels
}

spec fn is_marked_from(plan: Plan, even: Plan) -> Bool {
  plan == Plan { ..even, job: plan.job, panels: plan.panels }
    and if plan.job.marking == :even {
      plan.panels == even.panels
    } else {
      are_rounded_from(plan.panels, even)
    }
}

spec fn are_rounded_from(panels: [Panel], even: Plan) -> Bool {
  panels.size == even.panels.size and every i, panel in panels {
    is_safe_and_even(even.panels[i], even.job)
      and with_easy_marks(even.panels[i], even.job) returns _
      and panel == with_easy_marks(even.panels[i], even.job)
      and has_easy_marks(panel, even.panels[i], even.job)
  }
}
