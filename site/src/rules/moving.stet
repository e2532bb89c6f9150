// Where a seam may go, other than between equal parts.
import ./job { Job, Measure, Opening, Seam, SeamDistance }
import ./length { Units }
import ./panel { Panel, Seaming, cut_up, fasten, lay_out, timber_width }
import ./seams { Division }
import ./stock { Direction }

// Why a seam can't go somewhere.
pub type Objection =
  | has_post
  | part_count(Int)
  | timber_outside
  | too_narrow
  | fits_no_sheet
  | no_placing

pub type Entry = used(Panel) | unused(Objection)

// `equal` is the panel in equal parts.
pub fn enter_seam(seam: Seam, equal: Panel, job: Job) -> Entry {
  if equal.post(job.units) is not none { return :unused(:has_post) }
  if equal.parts.size != 2 { return :unused(:part_count(equal.parts.size)) }

  distance = Measure.seam.marks(seam.distance, job.units)
  (width, height, hole) = (equal.width, equal.height, equal.hole)
  division = match seam.direction {
    :upright => Division { xs: [0, hole.x + distance, width], ys: [0, height] }
    :level => Division { xs: [0, width], ys: [0, hole.y + distance, height] }
  }

  if objection_to(division, :entered, equal, job) is some(it) { return :unused(it) }

  :used(recut(equal, division, :entered, job) catch _ { return :unused(:no_placing) })
}

// Why the opening's entered seam isn't used. With too little overlap, there's no panel to judge by.
pub fn objection_to_entry(opening: Opening, job: Job) -> Objection? {
  seam = try opening.seam
  if job.lacks_overlap() { return none }

  if enter_seam(seam, lay_out(opening, job), job) is :unused(it) { it } else { none }
}

// The entry that would keep the panel's seam where it is. There's none for a seam on the wall.
pub fn seam_to_enter(panel: Panel, units: Units) -> Seam? {
  if panel.post(units) is not none or panel.parts.size != 2 { return none }

  second = panel.parts[1].rect
  (direction, marks) = if second.x > 0 {
    (Direction.upright, second.x - panel.hole.x)
  } else {
    (Direction.level, second.y - panel.hole.y)
  }

  Seam { direction, distance: try SeamDistance.of(marks * units.mark) }
}

// The panel with these seams in place of its own, or none if they aren't allowed. Anything may be
// proposed, since this checks it all.
pub fn move_seams(panel: Panel, division: Division, job: Job) -> Panel? {
  if not may_move_to(division, panel, job) { return none }

  recut(panel, division, :moved, job) catch _ { return none }
}

// This has all the conditions but the slow one, which is that the holes can be placed.
pub fn may_move_to(division: Division, panel: Panel, job: Job) -> Bool {
  (xs, before) = (division.xs, panel.division)
  if panel.seaming != :equal or division == before { return false }
  if not runs_across(xs, panel.width) or not runs_across(division.ys, panel.height) { return false }

  // With a post, no seam turns, and the one that's on it stays there.
  if panel.post(job.units) is some(post) {
    if xs.size != before.xs.size or (xs.size > 2 and not xs[1..xs.size - 1].has(post)) {
      return false
    }
  }

  division.piece_count() == before.piece_count()
    and objection_to(division, :moved, panel, job) is none
}

fn runs_across(edges: [Int], length: Int) -> Bool {
  for i in 1..edges.size {
    if edges[i - 1] >= edges[i] { return false }
  }

  edges.size >= 2 and edges[0] == 0 and edges[edges.size - 1] == length
}

fn objection_to(division: Division, seaming: Seaming, panel: Panel, job: Job) -> Objection? {
  (xs, ys, hole, stock) = (division.xs, division.ys, panel.hole, job.stock())

  // The upright seams can stay as they are while the level ones move, or the other way around.
  if seaming == :entered or xs != panel.division.xs {
    if objection_along(xs, hole.x, hole.right(), panel.post(job.units), job) is some(it) {
      return it
    }
  }

  if seaming == :entered or ys != panel.division.ys {
    if objection_along(ys, hole.y, hole.bottom(), none, job) is some(it) { return it }
  }

  for column in 1..xs.size {
    for row in 1..ys.size {
      (width, height) = (xs[column] - xs[column - 1], ys[row] - ys[row - 1])
      if not stock.has_room_for(width, height) { return :fits_no_sheet }
    }
  }

  none
}

// Checks the seams that run one way, where the opening reaches `from` one mark `to` another.
fn objection_along(edges: [Int], from: Int, to: Int, post: Int?, job: Job) -> Objection? {
  half_timber = timber_width(job.units) / 2
  narrowest = Measure.narrowest.marks(job.narrowest, job.units)
  for i in 1..edges.size - 1 {
    seam = edges[i]
    if post == seam { continue }
    if seam < from + half_timber or seam > to - half_timber { return :timber_outside }
    if min(seam - edges[i - 1], edges[i + 1] - seam) < narrowest { return :too_narrow }
  }

  none
}

fn recut(panel: Panel, division: Division, seaming: Seaming, job: Job) -> Panel {
  fasten(cut_up(Panel { ..panel, division, seaming }, job), job)
}
