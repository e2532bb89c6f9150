// The whole plan for a job. The claims on `make_plan` are the rules that the page promises.
import ./design { LacksOverlap, design }
import ./geometry { Rect }
import ./job { Job, Opening }
import ./labels { piece_label, read_label }
import ./moving { move_seams }
import ./moving_lemmas { pins_outlast_moving, no_part_is_narrow, settings_are_ignored }
import ./packing { lays_out, pack }
import ./panel { NoPlacing, Panel, with_easy_marks }
import ./plywood
import ./search { search_seams }
import ./sheet { Piece, Sheet }
import ./soundness {
  cannot_be_fastened, differs_only_in_holes, follows_pins, has_easy_marks, has_no_narrow_part,
  is_last_resort, is_safe, is_safe_and_even, is_same_or_moved, parts_needed,
}
import ./stock { Stock }

// Far more than a house needs. Beyond this, the page would stall after each change.
pub const most_pieces = 500

// There's one panel for each opening, and its pieces are repeated for the opening's quantity.
pub data Plan {
  job: Job,
  panels: List<Panel>,
  pieces: List<Piece>,
  sheets: List<Sheet>,
  // How many fewer Save plywood takes than Equal parts, whichever of them this is.
  sheets_saved: Int = 0,
}

pub type Problem = lacks_overlap | no_placing(panel: Panel) | too_many_pieces(count: Int)

pub fn make_plan(job: Job) -> Plan {
  claim if succeeds {
    result.job == job and result.panels.map(panel => panel.opening) == job.openings
  }

  claim if succeeds {
    every panel in result.panels { is_safe(panel, job) and follows_pins(panel, job) }
  }

  claim if succeeds and job.marking == :even {
    every panel in result.panels { is_safe_and_even(panel, job) }
  }

  claim if succeeds { result.pieces == result.panels.flat_map(pieces_of) }

  claim if succeeds { lays_out(result.sheets, result.pieces, job.stock()) }

  // Going by the labels alone, as the homeowner does, each piece is in the diagrams exactly once.
  claim if succeeds { labels_differ(result.pieces) }
  claim if succeeds {
    every piece in result.pieces { times_labeled(piece.label, result.sheets) == 1 }
  }

  // There are just three reasons for there to be no plan.
  spec lacks_overlap = job.lacks_overlap() and job.openings.size > 0
  claim if succeeds { not lacks_overlap and pieces_needed(job) <= most_pieces }
  claim (fails Problem.lacks_overlap) == lacks_overlap
  claim if fails Problem.no_placing(panel) {
    job.openings.has(panel.opening)
      and cannot_be_fastened(panel, job)
      and is_last_resort(panel, job)
  }

  claim if fails Problem.too_many_pieces(count) { count == pieces_needed(job) > most_pieces }

  // Under either Drilling marks setting, it starts from the same plan. `marking_changes_only_holes`
  // spells that out.
  spec house = Job { ..job, marking: :even }
  claim if plan_evenly_spread(house) returns even { succeeds and is_marked_from(result, even) }
  claim if plan_evenly_spread(house) fails problem { fails problem }

  // It always finishes, unless a count passes 64 bits or there's no stack to spell a label in.
  claim terminates
  claim never panics except [prelude.Slice.sum, "deep recursion"]

  // The marks are rounded last, so that they have no bearing on the seams or the sheets.
  proof settings_are_ignored(Job { ..job, marking: :even }, job)
  even = plan_evenly_spread(Job { ..job, marking: :even })
  match job.marking {
    :even => Plan { ..even, job }
    :easy => Plan { ..even, job, panels: with_marks_rounded(even) }
  }
}

// Easy to read has a plan just when Evenly spread does, and otherwise the same problem. It's the
// same plan but for its holes, whose marks are rounded wherever that's safe.
pub proof fn marking_changes_only_holes(job: Job) {
  spec evenly_spread = Job { ..job, marking: :even }
  spec easy_to_read = Job { ..job, marking: :easy }
  claim if make_plan(evenly_spread) fails problem { make_plan(easy_to_read) fails problem }
  claim if make_plan(easy_to_read) fails problem { make_plan(evenly_spread) fails problem }
  claim if make_plan(evenly_spread) returns before and make_plan(easy_to_read) returns after {
    after == Plan { ..before, job: easy_to_read, panels: after.panels }
      and after.panels.size == before.panels.size
      and every i, panel in after.panels {
        differs_only_in_holes(panel, before.panels[i])
          and has_easy_marks(panel, before.panels[i], evenly_spread)
      }
  }
}

spec fn is_marked_from(plan: Plan, even: Plan) -> Bool {
  plan == Plan { ..even, job: plan.job, panels: plan.panels }
    and if plan.job.marking == :even {
      plan.panels == even.panels
    } else {
      are_rounded_from(plan.panels, even)
    }
}

spec fn are_rounded_from(panels: [Panel], even: Plan) -> Bool {
  panels.size == even.panels.size and every i, panel in panels {
    is_safe_and_even(even.panels[i], even.job)
      and with_easy_marks(even.panels[i], even.job) returns _
      and panel == with_easy_marks(even.panels[i], even.job)
      and has_easy_marks(panel, even.panels[i], even.job)
  }
}

fn with_marks_rounded(even: Plan) -> List<Panel> {
  proved require is_plan_for(even, even.job)
  claim are_rounded_from(result, even)
  claim result.map(panel => panel.opening) == even.job.openings
  claim every panel in result { is_safe(panel, even.job) and follows_pins(panel, even.job) }
  claim every panel in result { panel.opening.quantity * panel.parts.size <= most_pieces }
  claim result.flat_map(pieces_of) == even.pieces

  var panels = List<Panel>()
  for panel in even.panels { panels.push(with_easy_marks(panel, even.job)) }
  prove every i in 0..panels.size { follows_pins(panels[i], even.job) } by {
    pins_outlast_rounding(panels[i], even.panels[i], even.job)
  }

  prove every i in 0..panels.size {
    identical(panels[i].parts.map(part => part.rect), even.panels[i].parts.map(part => part.rect))
  }

  proof flat_map_same(panels, pieces_of, even.panels, pieces_of)
  panels
}

proof fn pins_outlast_rounding(panel: Panel, even: Panel, job: Job) {
  require differs_only_in_holes(panel, even) and follows_pins(even, job)
  claim follows_pins(panel, job)
}

// The plan under the job's Seams setting, before any marks are rounded.
fn plan_evenly_spread(job: Job) -> Plan {
  claim if succeeds { is_plan_for(result, job) }
  claim (fails Problem.lacks_overlap) == (job.lacks_overlap() and job.openings.size > 0)
  claim if fails Problem.no_placing(panel) {
    job.openings.has(panel.opening)
      and cannot_be_fastened(panel, job)
      and is_last_resort(panel, job)
  }

  claim if fails Problem.too_many_pieces(count) { count == pieces_needed(job) > most_pieces }
  claim terminates
  claim never panics except [prelude.Slice.sum, "deep recursion"]

  // Under either setting, it's measured against the same plan. `saving_does_no_harm` spells that
  // out.
  spec house = Job { ..job, seams: :equal }
  claim if plan_in_equal_parts(house) returns equal { succeeds and is_based_on(result, equal) }
  claim if plan_in_equal_parts(house) fails problem { fails problem }

  // The setting only chooses between two plans, so neither is allowed to depend on it.
  proof settings_are_ignored(Job { ..job, seams: :equal }, job)
  equal = plan_in_equal_parts(Job { ..job, seams: :equal })
  prove every i in 0..equal.panels.size {
    has_no_narrow_part(equal.panels[i], equal.panels[i], equal.job)
  } by {
    no_part_is_narrow(equal.panels[i], equal.panels[i], equal.job)
  }

  moved = with_seams_moved(equal) else return Plan { ..equal, job }
  sheets_saved = equal.sheets.size - moved.sheets.size
  match job.seams {
    :equal => Plan { ..equal, job, sheets_saved }
    :saving => Plan { ..moved, job, sheets_saved }
  }
}

// Save plywood has a plan just when Equal parts does, and otherwise the same problem. It never
// takes more sheets, both give the true saving, and if there's none, nothing moves.
pub proof fn saving_does_no_harm(job: Job) {
  spec equal_parts = Job { ..job, seams: :equal }
  spec save_plywood = Job { ..job, seams: :saving }
  claim if make_plan(equal_parts) fails problem { make_plan(save_plywood) fails problem }
  claim if make_plan(save_plywood) fails problem { make_plan(equal_parts) fails problem }
  claim if make_plan(equal_parts) returns before and make_plan(save_plywood) returns after {
    after.sheets.size <= before.sheets.size
      and after.sheets_saved == before.sheets_saved == before.sheets.size - after.sheets.size
      and (after.sheets.size < before.sheets.size or after.panels == before.panels)
      and (every panel in before.panels { panel.seaming != :moved })
      and after.panels.size == before.panels.size
      and every i, panel in after.panels {
        is_same_or_moved(panel, before.panels[i], equal_parts)
          and has_no_narrow_part(panel, before.panels[i], equal_parts)
      }
  }

  // With Easy to read, it holds of the evenly spread plans, whose panels are then rounded alike.
  spec house = Job { ..equal_parts, marking: :even }
  if job.marking == :easy
      and make_plan(equal_parts) returns before
      and make_plan(save_plywood) returns after
      and plan_evenly_spread(house) returns equal
      and plan_evenly_spread(Job { ..save_plywood, marking: :even }) returns moved {
    prove are_rounded_from(before.panels, equal) and are_rounded_from(after.panels, moved)
    prove moved.panels.size == equal.panels.size
    prove every i in 0..moved.panels.size {
      is_same_or_moved(moved.panels[i], equal.panels[i], house)
        and has_no_narrow_part(moved.panels[i], equal.panels[i], house)
    }

    prove every i in 0..moved.panels.size {
      if moved.panels[i] == equal.panels[i] { after.panels[i] == before.panels[i] }
    }

    prove every i in 0..moved.panels.size {
      is_same_or_moved(after.panels[i], before.panels[i], equal_parts)
    }

    prove every i in 0..moved.panels.size {
      has_no_narrow_part(after.panels[i], before.panels[i], equal_parts)
    } by {
      holes_keep_widths(after.panels[i], moved.panels[i], before.panels[i], equal.panels[i], job)
    }

    prove if moved.panels == equal.panels { after.panels == before.panels }
  }
}

proof fn holes_keep_widths(after: Panel, moved: Panel, before: Panel, equal: Panel, job: Job) {
  require differs_only_in_holes(after, moved) and differs_only_in_holes(before, equal)
  require has_no_narrow_part(moved, equal, Job { ..job, seams: :equal, marking: :even })
  claim has_no_narrow_part(after, before, Job { ..job, seams: :equal })
}

spec fn is_based_on(plan: Plan, equal: Plan) -> Bool {
  plan.sheets_saved >= 0
    and are_moved_from(plan.panels, equal)
    and if plan.job.seams == :equal or plan.sheets_saved == 0 {
      plan.panels == equal.panels and plan.sheets.size == equal.sheets.size
    } else {
      plan.sheets.size == equal.sheets.size - plan.sheets_saved
    }
}

spec fn are_moved_from(panels: [Panel], equal: Plan) -> Bool {
  panels.size == equal.panels.size and every i, panel in panels {
    is_same_or_moved(panel, equal.panels[i], equal.job)
      and has_no_narrow_part(panel, equal.panels[i], equal.job)
  }
}

spec fn are_panels_for(panels: [Panel], job: Job) -> Bool {
  panels.map(panel => panel.opening) == job.openings
    and (every panel in panels { is_safe_and_even(panel, job) and follows_pins(panel, job) })
    and pieces_needed(job) <= most_pieces
}

spec fn is_plan_for(plan: Plan, job: Job) -> Bool {
  plan.job == job
    and are_panels_for(plan.panels, job)
    and (every panel in plan.panels { panel.opening.quantity * panel.parts.size <= most_pieces })
    and plan.pieces == plan.panels.flat_map(pieces_of)
    and lays_out(plan.sheets, plan.pieces, job.stock())
    and labels_differ(plan.pieces)
    and every piece in plan.pieces { times_labeled(piece.label, plan.sheets) == 1 }
}

// No seam is moved, though any that are entered or kept are used.
fn plan_in_equal_parts(job: Job) -> Plan {
  claim if succeeds { is_plan_for(result, job) and result.sheets_saved == 0 }
  claim if succeeds {
    every panel in result.panels { panel.seaming != :moved }
  }

  claim (fails Problem.lacks_overlap) == (job.lacks_overlap() and job.openings.size > 0)
  claim if fails Problem.no_placing(panel) {
    job.openings.has(panel.opening)
      and cannot_be_fastened(panel, job)
      and is_last_resort(panel, job)
  }

  claim if fails Problem.too_many_pieces(count) { count == pieces_needed(job) > most_pieces }
  claim terminates
  claim never panics except [prelude.Slice.sum, "deep recursion"]

  panels = panels_for(job) catch failure {
    match failure {
      LacksOverlap(_) => fail Problem.lacks_overlap
      NoPlacing(it) => fail Problem.no_placing(it.panel)
    }
  }

  count = panels.sum(panel => panel.opening.quantity * panel.parts.size)
  proof pieces_add_up(panels, job)
  if count > most_pieces { fail Problem.too_many_pieces(count) }

  plan_for(panels, job)
}

proof fn pieces_add_up(panels: [Panel], job: Job) {
  require panels.map(panel => panel.opening) == job.openings
  require every panel in panels { is_safe_and_even(panel, job) }
  claim panels.sum(panel => panel.opening.quantity * panel.parts.size) == pieces_needed(job)

  sum_same(
    panels,
    panel => panel.opening.quantity * panel.parts.size,
    panel => panel.opening.quantity * parts_needed(panel.opening, job),
  )
}

// The same house with its seams moved, if that saves a sheet.
fn with_seams_moved(equal: Plan) -> Plan? {
  proved require are_panels_for(equal.panels, equal.job)
    and (equal.panels.is_empty() or not equal.job.lacks_overlap())
  claim if result is some(plan) {
    is_plan_for(plan, equal.job)
      and are_moved_from(plan.panels, equal)
      and plan.sheets.size < equal.sheets.size
  }

  job = equal.job
  divisions = search_seams(equal.panels, equal.pieces.size, job)
  if divisions == equal.panels.map(panel => panel.division) { return none }

  panels = List.filled_by(divisions.size, i => {
    move_seams(equal.panels[i], divisions[i], job) else equal.panels[i]
  })

  prove every i in 0..panels.size { follows_pins(panels[i], job) } by {
    pins_outlast_moving(panels[i], equal.panels[i], job)
  }

  prove every i in 0..panels.size { has_no_narrow_part(panels[i], equal.panels[i], job) } by {
    no_part_is_narrow(panels[i], equal.panels[i], job)
  }

  prove are_moved_from(panels, equal)

  moved = plan_for(panels, job)
  if moved.sheets.size < equal.sheets.size { moved } else { none }
}

fn plan_for(panels: List<Panel>, job: Job) -> Plan {
  proved require are_panels_for(panels, job)
  claim is_plan_for(result, job) and result.panels == panels and result.sheets_saved == 0

  proof pieces_add_up(panels, job)
  var pieces = List<Piece>()
  for done, panel in panels {
    invariant labels_differ(pieces)
    invariant done == panels.size
      or every piece in pieces { read_label(piece.label.bytes).0 < panels[done].opening.id }

    pieces += pieces_of(panel)
  }

  sheets = pack(pieces, job.stock())
  prove every i in 0..pieces.size { times_labeled(pieces[i].label, sheets) == 1 } by {
    labeled_once(i, pieces, sheets, job.stock())
  }

  Plan { job, panels, pieces, sheets }
}

fn panels_for(job: Job) -> List<Panel> {
  claim (fails LacksOverlap(_)) == (job.lacks_overlap() and job.openings.size > 0)
  claim if fails NoPlacing(it) {
    job.openings.has(it.panel.opening)
      and cannot_be_fastened(it.panel, job)
      and is_last_resort(it.panel, job)
  }

  claim if succeeds {
    result.size == job.openings.size and every i, panel in result {
      panel.opening == job.openings[i] and is_safe_and_even(panel, job)
    }
  }

  claim if succeeds {
    every panel in result { panel.seaming != :moved and follows_pins(panel, job) }
  }

  var panels = List<Panel>()
  for opening in job.openings { panels.push(design(opening, job)) }
  panels
}

spec fn pieces_needed(job: Job) -> Int {
  job.openings.sum(opening => opening.quantity * parts_needed(opening, job))
}

// Two pieces with one label would pass for the same one, and the other might never be cut.
spec fn labels_differ(pieces: [Piece]) -> Bool {
  every i in 0..pieces.size {
    every j in 0..i { pieces[i].label != pieces[j].label }
  }
}

spec fn times_labeled(label: Str, sheets: [Sheet]) -> Int {
  sheets.sum(sheet => sheet.placed.count(placed => placed.piece.label == label))
}

proof fn labeled_once(at: Int, pieces: [Piece], sheets: [Sheet], stock: Stock) {
  require 0 <= at < pieces.size and labels_differ(pieces) and lays_out(sheets, pieces, stock)
  claim times_labeled(pieces[at].label, sheets) == 1

  piece = pieces[at]

  prove every sheet in sheets {
    every placed in sheet.placed {
      (placed.piece.label == piece.label) == (placed.piece == piece)
    }
  }

  prove every sheet in sheets {
    sheet.placed.count(placed => placed.piece.label == piece.label)
      == sheet.placed.map(p => p.piece).count_of(piece)
  }
}

// The pieces are the parts of the panel's first copy, then of its second, and so on. Each has the
// size of its part, and a label that says which it is.
fn pieces_of(panel: Panel) -> List<Piece> {
  proved require panel.opening.quantity * panel.parts.size <= most_pieces
  claim result.size == panel.opening.quantity * panel.parts.size
  claim every i, piece in result {
    (copies_before, part) = (i / panel.parts.size, i % panel.parts.size)
    rect = panel.parts[part].rect
    (piece.width, piece.height, piece.opening_id) == (rect.width, rect.height, panel.opening.id)
      and read_label(piece.label.bytes)
        == (panel.opening.id, copies_before + 1, if panel.parts.size == 1 { 0 } else { part + 1 })
  }

  claim every piece in result { read_label(piece.label.bytes).0 == panel.opening.id }
  claim labels_differ(result)

  labeled_pieces(panel.opening, panel.parts.map(part => part.rect))
}

// The holes have no bearing on this.
fn labeled_pieces(opening: Opening, rects: [Rect]) -> List<Piece> {
  proved require opening.quantity * rects.size <= most_pieces

  part_count = rects.size
  List.filled_by(opening.quantity * part_count, i => {
    (number, part) = (i / part_count + 1, i % part_count)
    rect = rects[part]
    label = piece_label(opening.id, number, part, part_count)
    Piece { label, opening_id: opening.id, width: rect.width, height: rect.height }
  })
}

pub fn Plan.grams(self, square_marks: Int) -> Int {
  plywood.grams(square_marks, @job.units, @job.thickness, @job.wood)
}

pub fn Plan.piece_grams(self, piece: Piece) -> Int { @grams(piece.width * piece.height) }
