// The whole plan for a job, and the three sets of claims that the page promises of it. They're on
// `make_plan`, `saving_does_no_harm` and `marking_changes_only_holes`.
import ./design { LacksOverlap, design }
import ./job { Job }
import ./labels { read_label }
import ./moving { move_seams }
import ./moving_lemmas { pins_outlast_moving, no_part_is_narrow, settings_are_ignored }
import ./packing { lays_out, pack }
import ./panel { NoPlacing, Panel, with_easy_marks }
import ./pieces { labels_differ, most_pieces, pieces_of, times_labeled }
import ./search { search_seams }
import ./sheet { Piece, Sheet }
import ./soundness {
  cannot_be_fastened, differs_only_in_holes, follows_pins, has_easy_marks, has_no_narrow_part,
  is_last_resort, is_safe, is_safe_and_even, is_same_or_moved, parts_needed,
}
import ./stock { Stock }

part plan_stages, plan_lemmas

// There's one panel for each opening, and its pieces are repeated for the opening's quantity.
pub data Plan {
  job: Job,
  panels: List<Panel>,
  pieces: List<Piece>,
  sheets: List<Sheet>,
  // How many fewer Save plywood takes than Equal parts, whichever of them this is.
  sheets_saved: Int = 0,
}

pub type Problem = lacks_overlap | no_placing(panel: Panel) | too_many_pieces(count: Int)

pub fn make_plan(job: Job) -> Plan {
  claim if succeeds {
    result.job == job and result.panels.map(panel => panel.opening) == job.openings
  }

  claim if succeeds {
    every panel in result.panels { is_safe(panel, job) and follows_pins(panel, job) }
  }

  claim if succeeds and job.marking == :even {
    every panel in result.panels { is_safe_and_even(panel, job) }
  }

  claim if succeeds { result.pieces == result.panels.flat_map(pieces_of) }

  claim if succeeds { lays_out(result.sheets, result.pieces, job.stock()) }

  // Going by the labels alone, as the homeowner does, each piece is in the diagrams exactly once.
  claim if succeeds { labels_differ(result.pieces) }
  claim if succeeds {
    every piece in result.pieces { times_labeled(piece.label, result.sheets) == 1 }
  }

  // There are just three reasons for there to be no plan.
  claim if fails problem { stands_in_the_way(problem, job) }
  claim if succeeds {
    not needs_more_overlap(job) and pieces_needed(job) <= most_pieces
  }

  // Under either Drilling marks setting, it starts from the same plan. `marking_changes_only_holes`
  // spells that out.
  spec house = Job { ..job, marking: :even }
  claim if plan_evenly_spread(house) returns even { succeeds and is_marked_from(result, even) }
  claim if plan_evenly_spread(house) fails problem { fails problem }

  // It always finishes, unless a count passes 64 bits or there's no stack to spell a label in.
  claim terminates
  claim never panics except [prelude.Slice.sum, "deep recursion"]

  // The marks are rounded last, so that they have no bearing on the seams or the sheets.
  proof settings_are_ignored(Job { ..job, marking: :even }, job)
  even = plan_evenly_spread(Job { ..job, marking: :even })
  match job.marking {
    :even => Plan { ..even, job }
    :easy => Plan { ..even, job, panels: with_marks_rounded(even) }
  }
}

// The problem is real. Too little overlap comes before either of the others.
spec fn stands_in_the_way(problem: Problem, job: Job) -> Bool {
  match problem {
    :lacks_overlap => needs_more_overlap(job)
    :no_placing(panel) => not needs_more_overlap(job)
      and job.openings.has(panel.opening)
      and cannot_be_fastened(panel, job)
      and is_last_resort(panel, job)
    :too_many_pieces(count) =>
      not needs_more_overlap(job) and count == pieces_needed(job) > most_pieces
  }
}

spec fn needs_more_overlap(job: Job) -> Bool { job.lacks_overlap() and job.openings.size > 0 }

spec fn pieces_needed(job: Job) -> Int {
  job.openings.sum(opening => opening.quantity * parts_needed(opening, job))
}

// Save plywood has a plan just when Equal parts does, and otherwise the same problem. It never
// takes more sheets, both give the true saving, and if there's none, nothing moves.
pub proof fn saving_does_no_harm(job: Job) {
  spec equal_parts = Job { ..job, seams: :equal }
  spec save_plywood = Job { ..job, seams: :saving }
  claim if make_plan(equal_parts) fails problem { make_plan(save_plywood) fails problem }
  claim if make_plan(save_plywood) fails problem { make_plan(equal_parts) fails problem }
  claim if make_plan(equal_parts) returns before and make_plan(save_plywood) returns after {
    after.sheets.size <= before.sheets.size
      and after.sheets_saved == before.sheets_saved == before.sheets.size - after.sheets.size
      and (after.sheets.size < before.sheets.size or after.panels == before.panels)
      and (every panel in before.panels { panel.seaming != :moved })
      and after.panels.size == before.panels.size
      and every i, panel in after.panels {
        is_same_or_moved(panel, before.panels[i], equal_parts)
          and has_no_narrow_part(panel, before.panels[i], equal_parts)
      }
  }

  // With Easy to read, it holds of the evenly spread plans, whose panels are then rounded alike.
  spec house = Job { ..equal_parts, marking: :even }
  if job.marking == :easy
      and make_plan(equal_parts) returns before
      and make_plan(save_plywood) returns after
      and plan_evenly_spread(house) returns equal
      and plan_evenly_spread(Job { ..save_plywood, marking: :even }) returns moved {
    saving_outlasts_rounding(before, after, equal, moved, job)
  }
}

// Easy to read has a plan just when Evenly spread does, and otherwise the same problem. It's the
// same plan but for its holes, whose marks are rounded wherever that's safe.
pub proof fn marking_changes_only_holes(job: Job) {
  spec evenly_spread = Job { ..job, marking: :even }
  spec easy_to_read = Job { ..job, marking: :easy }
  claim if make_plan(evenly_spread) fails problem { make_plan(easy_to_read) fails problem }
  claim if make_plan(easy_to_read) fails problem { make_plan(evenly_spread) fails problem }
  claim if make_plan(evenly_spread) returns before and make_plan(easy_to_read) returns after {
    after == Plan { ..before, job: easy_to_read, panels: after.panels }
      and after.panels.size == before.panels.size
      and every i, panel in after.panels {
        differs_only_in_holes(panel, before.panels[i])
          and has_easy_marks(panel, before.panels[i], evenly_spread)
      }
  }
}
