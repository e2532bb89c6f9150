import ./design { design }
import ./helpers { from_millimeters, opening_of, openings_of, with_usual_sheet, workable_job }
import ./job { Kind }
import ./length { inch, millimeter }
import ./moving { move_seams }
import ./proposals { proposals }

test "a seam that's on the wall in equal parts can be kept" {
  job = Job {
    overlap: 12 * inch,
    spacing: 48 * inch,
    sheet_width: 600 * millimeter,
    grain: :upright,
  }

  opening = Opening { id: 0, width: 20 * inch, height: 4 * inch, post: inch * 47 / 4 }
  panel = design(opening, job)
  held = with_seams_pinned(panel, job)
  expect held.kept?.upright == [-inch / 8, inch * 47 / 4]
  expect design(held, job) == Panel { ..panel, opening: held, seaming: :kept }
}

// In millimeters. The largest of these are split both ways.
type HugeSide = Int where 100 <= it <= 3500

test "any seams that a panel can have are held just where they are" (
  size: (HugeSide, HugeSide),
  post: HugeSide?,
  kind: Kind,
  settings: Job,
) {
  set_time_limit(120s)
  opening = from_millimeters(size.0, size.1, kind, post: post)
  job = workable_job(each(settings, with_usual_sheet(settings)), [opening])
  if job.openings.is_empty() { return }

  equal = design(opening, job)
  moved = proposals(equal, [], job).filter_map(division => move_seams(equal, division, job))
  for panel in [equal].list() + moved[..min(moved.size, 8)] {
    if not can_keep(panel, job.units) { continue }

    held = design(with_seams_pinned(panel, job), job)
    expect held.seaming is :entered | :kept
    expect (held.parts, held.supports) == (panel.parts, panel.supports)
  }
}

test "a press keeps just the seams that would move, or in its last round, all that could" {
  sizes = [(2, 48, 48), (3, 48, 54), (2, 44, 60), (1, 88, 88), (1, 40, 88)]
  var job = Job { seams: :saving }
  for opening in openings_of(sizes) {
    job.openings.push(opening)
    if opening.id == 0 { job = keep_seams(make_plan(job), 0) }
  }

  plan = make_plan(job)
  (rounds, is_d_kept) = each((3, false), (1, true))
  pressed = keep_seams(plan, 2, rounds: rounds)
  expect pressed.openings.map(it => it.kept is not none) == [false, true, false, is_d_kept, false]
  expect seams_and_sheets(make_plan(pressed)) == seams_and_sheets(plan)
}

type Inches = Int where 40 <= it <= 100
type Copies = Int where 1 <= it <= 4
type Added = (Copies, Inches, Inches, Kind, Bool)

fn seams_and_sheets(plan: Plan) -> (List<Division>, Int) {
  (plan.panels.map(panel => panel.division), plan.sheets.size)
}

// Shutters are cut and kept as the house grows, so the kept seams aren't those of a fresh search.
test "however a house grew, a press of Keep changes no seam, nor the number of sheets" (
  house: (Added, Added, Added, Added),
  units: Units,
) {
  set_time_limit(120s)
  var job = Job { units, seams: :saving }
  for id, (quantity, width, height, kind, has_post) in [house.0, house.1, house.2, house.3] {
    post = if has_post { some(20 * inch) } else { none }
    job.openings.push(Opening { ..opening_of(width, height, kind: kind), id, quantity, post })
    plan = make_plan(job)
    for index, panel in plan.panels {
      if not can_keep(panel, units) { continue }

      pressed = keep_seams(plan, index)
      expect seams_and_sheets(make_plan(pressed)) == seams_and_sheets(plan)
      if id == 0 { job = pressed }
    }
  }
}
