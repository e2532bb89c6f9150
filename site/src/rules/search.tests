import ./design { design, seam_to_enter }
import ./helpers {
  from_millimeters, lettered, openings_of, part_sizes, with_usual_sheet, workable_job,
}
import ./job { Kind, Opening, Seam }
import ./length { inch }
import ./plan { Plan, make_plan }
import ./stock { Direction, Grain }

fn saving(job: Job) -> Plan { make_plan(Job { ..job, seams: :saving }) }

// The sheets for Equal parts, and then for Save plywood.
fn sheet_counts(job: Job) -> (Int, Int) { (make_plan(job).sheets.size, saving(job).sheets.size) }

fn narrowest_side(panel: Panel) -> F64 {
  F64(panel.parts.map(part => min(part.rect.width, part.rect.height)).min() else 0) / 16.0
}

test "four square windows save more sheets, the narrower a part may be" {
  job = Job { openings: openings_of([(4, 48, 48)]) }
  expect sheet_counts(job) == (8, 6) and saving(job).pieces.size == 8
  expect make_plan(job).sheets_saved == 2 and saving(job).sheets_saved == 2
  expect sheet_counts(Job { ..job, narrowest: 10 * inch }) == (8, 5)
  wide = saving(Job { ..job, narrowest: 24 * inch })
  expect wide.sheets.size == 8 and wide.sheets_saved == 0
  expect part_sizes(wide.panels[0]) == ["28 × 56 in", "28 × 56 in"]
}

test "a narrow part shares a sheet with another opening's panel" {
  job = Job { openings: openings_of([(1, 48, 48), (1, 24, 48)]) }
  expect sheet_counts(job) == (3, 2) and sheet_counts(Job { ..job, units: :metric }) == (3, 2)
  plan = saving(job)
  expect 12.0 <= narrowest_side(plan.panels[0]) <= 15.875
  expect plan.sheets.map(sheet => sheet.placed.map(it => it.piece.label).sorted()).sorted()
    == [["A1a", "B1"], ["A1b"]]
}

test "seams turn to save a sheet, if the grain allows" {
  job = Job { openings: openings_of([(2, 72, 48)]) }
  expect sheet_counts(job) == (4, 3)
  expect make_plan(job).panels[0].supports.map(it => it.role) == [:upright]
  expect saving(job).panels[0].supports.map(it => (it.role, it.length / 16)) == [(:rail, 72)]
  upright = saving(Job { ..job, grain: :upright })
  expect upright.sheets.size == 4 and part_sizes(upright.panels[0]) == ["40 × 56 in", "40 × 56 in"]
}

test "the seams of three parts move, and one on a post doesn't" {
  expect sheet_counts(Job { openings: openings_of([(2, 96, 48)]) }) == (6, 5)
  on_post = Opening { ..openings_of([(2, 48, 48)])[0], post: 24 * inch }
  expect sheet_counts(Job { openings: [on_post] }) == (4, 4)
}

test "the seam beside a post moves" {
  opening = Opening { ..openings_of([(2, 96, 48)])[0], post: 44 * inch }
  job = Job { openings: [opening], grain: :upright }
  expect sheet_counts(job) == (6, 5) and saving(job).panels[0].parts[1].rect.x == 48 * 16
}

test "with a wide overlap, the narrow part still reaches over its 2×4" {
  job = Job { openings: openings_of([(3, 32, 32)]), overlap: 12 * inch }
  expect sheet_counts(job) == (6, 4)
  expect 13.75 <= narrowest_side(saving(job).panels[0]) <= 15.875
}

test "a house of seven openings saves at least two sheets" {
  windows = [(4, 36, 48), (3, 48, 48), (1, 72, 48), (2, 24, 24), (1, 36, 36)]
  job = Job { openings: openings_of(windows.list() + [(2, 36, 80), (1, 72, 80)], doors_from: 5) }
  expect make_plan(job).sheets.size == 17 and saving(job).sheets.size <= 15
  expect make_plan(job).pieces.size == 19 and saving(job).pieces.size == 19
}

test "openings that save nothing alone move together, and one that needn't move stays" {
  job = Job { openings: openings_of([(1, 62, 62), (1, 63, 63), (1, 80, 84)]) }
  expect sheet_counts(job) == (6, 5)
  expect saving(job).panels.map(panel => panel.seaming) == [:moved, :moved, :equal]
}

test "an entered seam stays put, though moving it would save a sheet" {
  var job = Job { openings: openings_of([(4, 48, 48)]) }
  job.openings[0].seam = Seam { direction: :upright, distance: 24 * inch }
  expect sheet_counts(job) == (8, 8) and saving(job).panels[0].seaming == :entered

  // One that can't be used holds nothing back.
  job.openings[0].seam = Seam { direction: :upright, distance: 7 * inch }
  expect sheet_counts(job) == (8, 6)
}

test "two doors save a sheet without a 2×4 that's too short for its brackets" {
  job = Job { openings: openings_of([(2, 44, 80)], doors_from: 0), narrowest: 6 * inch }
  expect sheet_counts(job) == (4, 3)
  expect saving(job).panels[0].supports.all(it => it.length >= 56)
}

test "a door's narrow part can be just wide enough for the 2×4 along its floor" {
  job = Job { openings: openings_of([(5, 44, 80)], doors_from: 0), narrowest: 6 * inch }
  expect sheet_counts(job) == (10, 6) and narrowest_side(saving(job).panels[0]) == 9.25
}

test "a house of 500 pieces still saves a third of its sheets" {
  set_time_limit(120s)
  sizes = List.filled_by(250, i => (1, 42 + i % 19, 42 + i % 13))
  plan = saving(Job { openings: openings_of(sizes) })
  expect plan.sheets.size + plan.sheets_saved == 500 and plan.sheets_saved >= 166
}

type Inches = Int where 20 <= it <= 84
type Copies = Int where 1 <= it <= 4

test "one opening takes as few sheets as it does with its seam entered at any whole inch" (
  size: (Copies, Inches, Inches),
  kind: Kind,
  grain: Grain,
) {
  set_time_limit(120s)
  opening = Opening { ..openings_of([size])[0], kind }
  job = Job { openings: [opening], grain }
  found = saving(job).sheets.size
  for direction in Direction.all {
    for inches in 0..84 {
      entered = Opening { ..opening, seam: Seam { direction, distance: inches * inch } }
      if design(entered, job).seaming == :entered {
        expect found <= make_plan(Job { ..job, openings: [entered] }).sheets.size
      }
    }
  }
}

// The shutters have been cut by now, so the last press has to find its seam where it was.
test "keeping each seam in turn doesn't move the others" (
  first: (Copies, Inches, Inches),
  second: (Copies, Inches, Inches),
  third: (Copies, Inches, Inches),
) {
  set_time_limit(120s)
  var job = Job { openings: openings_of([first, second, third]) }
  cut = saving(job)
  for index, panel in cut.panels {
    job.openings[index].seam = seam_to_enter(panel, job.units)

    // Once the entered seams save all that there was to save, nothing else may move.
    equal = make_plan(job)
    expect saving(job).pieces
      == if equal.sheets.size > cut.sheets.size { cut.pieces } else { equal.pieces }
  }
}

// In millimeters. Even on the smallest sheet, these come to fewer pieces than a plan can have.
type MediumSide = Int where 600 <= it <= 1700
type House = List<(MediumSide, MediumSide, MediumSide?, Kind, Copies)> where it.size <= 3

// A move is judged here by the parts and the timber alone.
fn expect_fair_move(panel: Panel, before: Panel, job: Job) {
  expect (panel.width, panel.height, panel.hole) == (before.width, before.height, before.hole)
  expect panel.parts.size == before.parts.size
  expect panel.supports.filter(it => it.role == :post)
    == before.supports.filter(it => it.role == :post)
  mark = job.units.mark
  for part in panel.parts {
    rect = part.rect
    for x in [Int(rect.x), rect.right()] {
      if x == panel.width or before.parts.any(it => it.rect.x == x) { continue }
      expect rect.width * mark >= job.narrowest
      expect panel.supports.any(it => it.role == :upright and it.rect.x + it.rect.right() == 2 * x)
    }

    for y in [Int(rect.y), rect.bottom()] {
      if y == panel.height or before.parts.any(it => it.rect.y == y) { continue }
      expect rect.height * mark >= job.narrowest
      expect panel.supports.any(it => it.role == :rail and it.rect.y + it.rect.bottom() == 2 * y)
    }
  }
}

test "whatever the house, seams move only as they may, and only if that saves a sheet" (
  house: House,
  settings: Job,
) {
  set_time_limit(120s)
  openings = house.map(((width, height, post, kind, copies)) => {
    from_millimeters(width, height, kind, post: post, quantity: copies)
  })

  equal_parts = Job { ..each(settings, with_usual_sheet(settings)), seams: :equal }
  job = workable_job(equal_parts, lettered(openings))
  (before, after) = (make_plan(job), saving(job))
  expect before.sheets_saved == after.sheets_saved == before.sheets.size - after.sheets.size
  expect if before.sheets_saved > 0 {
    after.panels != before.panels
  } else {
    after.panels == before.panels
  }

  for i, panel in after.panels {
    expect (panel.seaming == :moved) == (panel.parts != before.panels[i].parts)
    expect_fair_move(panel, before.panels[i], job)
  }
}
