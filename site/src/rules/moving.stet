// Where a seam may go, other than between equal parts.
import ./job { Job, KeptDistance, KeptSeams, Measure, Opening, Seam, SeamDistance }
import ./length { Position, Span, Units, most_marks }
import ./moving_lemmas { no_timber_is_short, recut_is_laid_out, seams_are_workable }
import ./panel { NoPlacing, Panel, Seaming, cut_up, fasten, lay_out }
import ./seams { Division, are_edges, divides, steps_are_edges }
import ./soundness {
  all_fit, are_allowed, cannot_be_fastened, cannot_enter, cannot_keep, is_kept_at,
  may_replace_equal, has_same_frame, has_workable_seams, is_cut_at, is_fair_move, is_laid_out,
  is_safe_and_even, is_same_or_moved, kept_edges, leave_long_bays, may_enter, post_under,
}
import ./spacing { steps_across }
import ./stock { Direction, Stock }
import ./timber { shortest_timber, timber_width }

// Why a seam can't go somewhere.
pub type Objection =
  | has_entry
  | has_post
  | off_post
  | part_count(Int)
  | new_part_count(Int)
  | timber_outside
  | too_narrow
  | fits_no_sheet
  | short_timber
  | no_placing

pub type Entry = used(Panel) | unused(Objection)

// `equal` is the panel in equal parts.
pub fn enter_seam(seam: Seam, equal: Panel, job: Job) -> Entry {
  proved require is_laid_out(equal, job) and equal.seaming == :equal and not job.lacks_overlap()
  claim if result is :used(panel) {
    is_safe_and_even(panel, job) and has_same_frame(panel, equal) and panel.seaming == :entered
  }

  claim if result is :used(panel) { may_enter(seam, panel, job) and is_cut_at(seam, panel, job) }
  claim if result is :unused(_) { cannot_enter(seam, equal, job) }
  claim never panics

  if equal.post(job.units) is not none { return :unused(:has_post) }
  if equal.parts.size != 2 { return :unused(:part_count(equal.parts.size)) }

  distance = Measure.seam.marks(seam.distance, job.units)
  (width, height, hole) = (equal.width, equal.height, equal.hole)
  division = match seam.direction {
    :upright => Division { xs: [0, hole.x + distance, width], ys: [0, height] }
    :level => Division { xs: [0, width], ys: [0, hole.y + distance, height] }
  }

  if objection_to(division, :entered, equal, job) is some(it) { return :unused(it) }

  proof seams_are_workable(division, equal, job)
  :used(recut(equal, division, :entered, job) catch _ { return :unused(:no_placing) })
}

// Why the opening's entered seam isn't used. With too little overlap, there's no panel to judge by.
pub fn objection_to_entry(opening: Opening, job: Job) -> Objection? {
  seam = try opening.seam
  if job.lacks_overlap() { return none }

  if enter_seam(seam, lay_out(opening, job), job) is :unused(it) { it } else { none }
}

// `equal` is the panel in equal parts.
pub fn use_kept(kept: KeptSeams, equal: Panel, job: Job) -> Entry {
  proved require is_laid_out(equal, job) and equal.seaming == :equal and not job.lacks_overlap()
  claim if result is :used(panel) {
    is_safe_and_even(panel, job) and has_same_frame(panel, equal) and panel.seaming == :kept
  }

  claim if result is :used(panel) { is_kept_at(kept, panel, job) }
  claim if result is :unused(_) { cannot_keep(kept, equal, job) }
  claim never panics

  division = Division {
    xs: edges_at(kept.upright, equal.hole.x, equal.width, job.units),
    ys: edges_at(kept.level, equal.hole.y, equal.height, job.units),
  }

  prove division.xs == kept_edges(kept, equal, job).0
    and division.ys == kept_edges(kept, equal, job).1
  if objection_to_replacing(division, equal, job) is some(it) { return :unused(it) }

  proof seams_are_workable(division, equal, job)
  :used(recut(equal, division, :kept, job) catch _ { return :unused(:no_placing) })
}

fn edges_at(distances: [KeptDistance], from: Position, length: Span, units: Units) -> List<Int> {
  [0].list() + distances.map(it => from + it.ceil_div(units.mark)) + [Int(length)]
}

// Why the opening's kept seams aren't used.
pub fn objection_to_kept(opening: Opening, job: Job) -> Objection? {
  kept = try opening.kept
  if job.lacks_overlap() { return none }
  if opening.seam is not none and objection_to_entry(opening, job) is none { return :has_entry }

  if use_kept(kept, lay_out(opening, job), job) is :unused(it) { it } else { none }
}

// The entry that would keep the panel's seam where it is. There's none for a seam on the wall.
pub fn seam_to_enter(panel: Panel, units: Units) -> Seam? {
  if panel.post(units) is not none or panel.parts.size != 2 { return none }

  second = panel.parts[1].rect
  (direction, marks) = if second.x > 0 {
    (Direction.upright, second.x - panel.hole.x)
  } else {
    (Direction.level, second.y - panel.hole.y)
  }

  Seam { direction, distance: try SeamDistance.of(marks * units.mark) }
}

// The panel with these seams in place of its own, or none if they aren't allowed. Anything may be
// proposed, since this checks it all.
pub fn move_seams(panel: Panel, division: Division, job: Job) -> Panel? {
  proved require is_laid_out(panel, job) and not job.lacks_overlap()
  claim if result is some(moved) {
    is_safe_and_even(moved, job) and is_same_or_moved(moved, panel, job)
  }

  claim never panics

  if not may_move_to(division, panel, job) { return none }

  proof seams_are_workable(division, panel, job)
  recut(panel, division, :moved, job) catch _ { return none }
}

// This has all the conditions but the slow one, which is that the holes can be placed.
pub fn may_move_to(division: Division, panel: Panel, job: Job) -> Bool {
  proved require is_laid_out(panel, job)
  claim if result { is_fair_move(division, panel, job) }
  claim if result { are_edges(division.xs) and are_edges(division.ys) }
  claim if result { divides(division, panel.width, panel.height, job.stock()) }
  claim if result {
    (division.xs.size - 1) * (division.ys.size - 1)
      == (panel.division.xs.size - 1) * (panel.division.ys.size - 1)
  }

  claim if result and post_under(panel.hole.x, panel.opening, job) is some(x) {
    division.xs.size == 2 or division.xs[1..division.xs.size - 1].has(x)
  }

  claim never panics

  panel.seaming == :equal
    and division != panel.division
    and objection_to_replacing(division, panel, job) is none
}

// Judges seams that are to be moved or kept. `equal` is the panel in equal parts.
fn objection_to_replacing(division: Division, equal: Panel, job: Job) -> Objection? {
  proved require is_laid_out(equal, job) and equal.seaming == :equal
  claim (result is none) == may_replace_equal(division.xs, division.ys, equal, job)
  claim if result is none { are_edges(division.xs) and are_edges(division.ys) }
  claim never panics

  (xs, ys, count) = (division.xs, division.ys, equal.parts.size)
  if (xs.size - 1).checked_mul(ys.size - 1) != count { return :new_part_count(count) }
  if not runs_across(xs, equal.width) or not runs_across(ys, equal.height) {
    return :timber_outside
  }

  // With a post, no seam turns, and the one that's on it stays there.
  if equal.post(job.units) is some(post) {
    if xs.size != equal.division.xs.size or (xs.size > 2 and not xs[1..xs.size - 1].has(post)) {
      return :off_post
    }
  }

  proof steps_are_edges(xs, equal.width)
  proof steps_are_edges(ys, equal.height)
  objection_to(division, :moved, equal, job)
}

fn runs_across(edges: [Int], length: Span) -> Bool {
  claim result == steps_across(edges, 0, length, length)

  for i in 1..edges.size {
    if not (0 <= edges[i - 1] < edges[i] <= length) { return false }
  }

  edges.size >= 2 and edges[0] == 0 and edges[edges.size - 1] == length
}

fn objection_to(division: Division, seaming: Seaming, panel: Panel, job: Job) -> Objection? {
  proved require are_positions(division.xs) and are_positions(division.ys)
  claim (result is none) == meets_conditions(division, seaming, panel, job)
  claim never panics

  (xs, ys, hole) = (division.xs, division.ys, panel.hole)

  // The upright seams can stay as they are while the level ones move, or the other way around.
  are_uprights_chosen = seaming == :entered or xs != panel.division.xs
  if are_uprights_chosen {
    if objection_along(xs, hole.x, hole.right(), panel.post(job.units), job) is some(it) {
      return it
    }
  }

  if seaming == :entered or ys != panel.division.ys {
    if objection_along(ys, hole.y, hole.bottom(), none, job) is some(it) { return it }
  }

  if not parts_fit(xs, ys, job.stock()) { return :fits_no_sheet }
  if are_uprights_chosen and makes_short_timber(division, panel, job) { return :short_timber }

  none
}

fn parts_fit(xs: [Int], ys: [Int], stock: Stock) -> Bool {
  proved require are_positions(xs) and are_positions(ys)
  claim result == all_fit(xs, ys, stock)
  claim never panics

  for column in 1..xs.size {
    for row in 1..ys.size {
      if not stock.has_room_for(xs[column] - xs[column - 1], ys[row] - ys[row - 1]) { return false }
    }
  }

  true
}

// A door's floor and a level seam have a 2×4 in each bay between the uprights.
fn makes_short_timber(division: Division, panel: Panel, job: Job) -> Bool {
  proved require are_positions(division.xs)
  claim result == not leave_long_bays(division.xs, division.ys, panel, job)
  claim never panics

  if panel.opening.kind != :door and division.ys.size <= 2 { return false }

  (xs, half_timber, shortest) =
    (division.xs, timber_width(job.units) / 2, shortest_timber(job.units))
  for i in 1..xs.size - 1 {
    if panel.post(job.units) == xs[i] { continue }

    left: Int = if i == 1 { panel.hole.x } else { xs[i - 1] + half_timber }
    right = if i == xs.size - 2 { panel.hole.right() } else { xs[i + 1] - half_timber }
    if 0 < xs[i] - half_timber - left < shortest or 0 < right - xs[i] - half_timber < shortest {
      return true
    }
  }

  false
}

spec fn are_positions(edges: [Int]) -> Bool {
  every edge in edges { 0 <= edge <= 2 * most_marks }
}

spec fn meets_conditions(division: Division, seaming: Seaming, panel: Panel, job: Job) -> Bool {
  (xs, ys, hole) = (division.xs, division.ys, panel.hole)
  post = post_under(hole.x, panel.opening, job)
  ((seaming != :entered and xs == panel.division.xs)
      or (are_allowed(xs, hole.x, hole.x + hole.width, post, job)
        and leave_long_bays(xs, ys, panel, job)))
    and ((seaming != :entered and ys == panel.division.ys)
      or are_allowed(ys, hole.y, hole.y + hole.height, none, job))
    and all_fit(xs, ys, job.stock())
}

// Checks the seams that run one way, where the opening reaches `from` one mark `to` another.
fn objection_along(edges: [Int], from: Int, to: Int, post: Int?, job: Job) -> Objection? {
  proved require are_positions(edges) and 0 <= from <= to <= 2 * most_marks
  claim (result is none) == are_allowed(edges, from, to, post, job)
  claim never panics

  half_timber = timber_width(job.units) / 2
  narrowest = Measure.narrowest.marks(job.narrowest, job.units)
  for i in 1..edges.size - 1 {
    seam = edges[i]
    if post == seam { continue }
    if seam < from + half_timber or seam > to - half_timber { return :timber_outside }
    if min(seam - edges[i - 1], edges[i + 1] - seam) < narrowest { return :too_narrow }
  }

  none
}

fn recut(panel: Panel, division: Division, seaming: Seaming, job: Job) -> Panel {
  proved require is_laid_out(panel, job) and not job.lacks_overlap() and seaming != :equal
  proved require has_workable_seams(Panel { ..panel, division }, job)
  proved require panel.seaming == :equal and meets_conditions(division, seaming, panel, job)
  proved require (division.xs.size - 1) * (division.ys.size - 1) == panel.parts.size
  claim if succeeds {
    has_same_frame(result, panel) and result.parts.size == panel.parts.size
  }

  claim if succeeds {
    result.division == division and result.seaming == seaming and is_safe_and_even(result, job)
  }

  claim if fails NoPlacing(it) {
    has_same_frame(it.panel, panel)
      and it.panel.division == division
      and cannot_be_fastened(it.panel, job)
  }

  claim never panics

  blank = cut_up(Panel { ..panel, division, seaming }, job)
  proof no_timber_is_short(blank, job)
  proof recut_is_laid_out(blank, panel, job)
  fasten(blank, job)
}
