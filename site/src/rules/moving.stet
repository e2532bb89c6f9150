// Where a seam may go, other than between equal parts.
import ./job { Job, Measure }
import ./length { Span, most_marks }
import ./moving_lemmas { no_timber_is_short, recut_is_laid_out, seams_are_workable }
import ./panel { NoPlacing, Panel, Seaming, cut_up, fasten }
import ./seams { Division, Judged, are_edges, divides, steps_are_edges }
import ./soundness {
  all_fit, are_allowed, cannot_be_fastened, has_same_frame, is_fair_move, is_laid_out,
  is_safe_and_even, is_same_or_moved, leave_long_bays, meets_conditions,
}
import ./spacing { steps_across }
import ./stock { Stock }
import ./timber { shortest_timber, timber_width }

// Why a seam can't go somewhere.
pub type Objection =
  | has_entry
  | has_post
  | off_post
  | part_count(Int)
  | new_part_count(Int)
  | timber_outside
  | too_narrow
  | fits_no_sheet
  | short_timber
  | no_placing

// The panel with these seams in place of its own, or none if they aren't allowed. Anything may be
// proposed, since this checks it all.
pub fn move_seams(panel: Panel, division: Division, job: Job) -> Panel? {
  proved require is_laid_out(panel, job) and not job.lacks_overlap()
  claim if result is some(moved) {
    is_safe_and_even(moved, job) and is_same_or_moved(moved, panel, job)
  }

  claim never panics

  if not may_move_to(division, panel, job) { return none }

  recut(panel, division, :moved, job) catch _ { return none }
}

// This has all the conditions but the slow one, which is that the holes can be placed.
pub fn may_move_to(division: Division, panel: Panel, job: Job) -> Bool {
  proved require is_laid_out(panel, job)
  claim if result { is_fair_move(division, panel, job) }
  claim if result { are_edges(division.xs) and are_edges(division.ys) }
  claim if result { divides(division, panel.width, panel.height, job.stock()) }
  claim never panics

  panel.seaming == :equal
    and division != panel.division
    and objection_to(division, :changed, panel, job) is none
}

// Judges seams that are to be moved, entered or kept. `equal` is the panel in equal parts.
pub fn objection_to(division: Division, judged: Judged, equal: Panel, job: Job) -> Objection? {
  proved require is_laid_out(equal, job) and equal.seaming == :equal
  claim (result is none) == meets_conditions(division.xs, division.ys, judged, equal, job)
  claim if result is none { are_edges(division.xs) and are_edges(division.ys) }
  claim never panics

  (xs, ys, hole, count) = (division.xs, division.ys, equal.hole, equal.parts.size)
  if (xs.size - 1).checked_mul(ys.size - 1) != count { return :new_part_count(count) }
  if not runs_across(xs, equal.width) or not runs_across(ys, equal.height) {
    return :timber_outside
  }

  // With a post, no seam turns, and the one that's on it stays there.
  if equal.post(job.units) is some(post) {
    if xs.size != equal.division.xs.size or (xs.size > 2 and not xs[1..xs.size - 1].has(post)) {
      return :off_post
    }
  }

  // Edges that run across the panel are all on it, so the sums below are in range.
  proof steps_are_edges(xs, equal.width)
  proof steps_are_edges(ys, equal.height)

  are_uprights_judged = judged == :every_seam or xs != equal.division.xs
  if are_uprights_judged {
    if objection_along(xs, hole.x, hole.right(), equal.post(job.units), job) is some(it) {
      return it
    }
  }

  if judged == :every_seam or ys != equal.division.ys {
    if objection_along(ys, hole.y, hole.bottom(), none, job) is some(it) { return it }
  }

  if not parts_fit(xs, ys, job.stock()) { return :fits_no_sheet }
  if are_uprights_judged and makes_short_timber(division, equal, job) { return :short_timber }

  none
}

fn runs_across(edges: [Int], length: Span) -> Bool {
  claim result == steps_across(edges, 0, length, length)

  for i in 1..edges.size {
    if not (0 <= edges[i - 1] < edges[i] <= length) { return false }
  }

  edges.size >= 2 and edges[0] == 0 and edges[edges.size - 1] == length
}

fn parts_fit(xs: [Int], ys: [Int], stock: Stock) -> Bool {
  proved require are_positions(xs) and are_positions(ys)
  claim result == all_fit(xs, ys, stock)
  claim never panics

  for column in 1..xs.size {
    for row in 1..ys.size {
      if not stock.has_room_for(xs[column] - xs[column - 1], ys[row] - ys[row - 1]) { return false }
    }
  }

  true
}

// A door's floor and a level seam have a 2×4 in each bay between the uprights.
fn makes_short_timber(division: Division, panel: Panel, job: Job) -> Bool {
  proved require are_positions(division.xs)
  claim result == not leave_long_bays(division.xs, division.ys, panel, job)
  claim never panics

  if panel.opening.kind != :door and division.ys.size <= 2 { return false }

  (xs, half_timber, shortest) =
    (division.xs, timber_width(job.units) / 2, shortest_timber(job.units))
  for i in 1..xs.size - 1 {
    if panel.post(job.units) == xs[i] { continue }

    left: Int = if i == 1 { panel.hole.x } else { xs[i - 1] + half_timber }
    right = if i == xs.size - 2 { panel.hole.right() } else { xs[i + 1] - half_timber }
    if 0 < xs[i] - half_timber - left < shortest or 0 < right - xs[i] - half_timber < shortest {
      return true
    }
  }

  false
}

spec fn are_positions(edges: [Int]) -> Bool {
  every edge in edges { 0 <= edge <= 2 * most_marks }
}

// Checks the seams that run one way, where the opening reaches `from` one mark `to` another.
fn objection_along(edges: [Int], from: Int, to: Int, post: Int?, job: Job) -> Objection? {
  proved require are_positions(edges) and 0 <= from <= to <= 2 * most_marks
  claim (result is none) == are_allowed(edges, from, to, post, job)
  claim never panics

  half_timber = timber_width(job.units) / 2
  narrowest = Measure.narrowest.marks(job.narrowest, job.units)
  for i in 1..edges.size - 1 {
    seam = edges[i]
    if post == seam { continue }
    if seam < from + half_timber or seam > to - half_timber { return :timber_outside }
    if min(seam - edges[i - 1], edges[i + 1] - seam) < narrowest { return :too_narrow }
  }

  none
}

// The panel with seams that have been judged in place of its equal ones.
pub fn recut(panel: Panel, division: Division, seaming: Seaming, job: Job) -> Panel {
  proved require is_laid_out(panel, job) and not job.lacks_overlap() and seaming != :equal
  proved require panel.seaming == :equal
  proved require meets_conditions(
    division.xs,
    division.ys,
    if seaming == :entered { :every_seam } else { :changed },
    panel,
    job,
  )
  claim if succeeds {
    has_same_frame(result, panel) and result.parts.size == panel.parts.size
  }

  claim if succeeds {
    result.division == division and result.seaming == seaming and is_safe_and_even(result, job)
  }

  claim if fails NoPlacing(it) {
    has_same_frame(it.panel, panel)
      and it.panel.division == division
      and cannot_be_fastened(it.panel, job)
  }

  claim never panics

  proof seams_are_workable(division, panel, job)
  blank = cut_up(Panel { ..panel, division, seaming }, job)
  proof no_timber_is_short(blank, job)
  proof recut_is_laid_out(blank, panel, job)
  fasten(blank, job)
}
