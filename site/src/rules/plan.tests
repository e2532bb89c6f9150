import ./example { example_job }
import ./helpers { from_millimeters, opening_of, workable_job }
import ./job { Kind, Opening, Seam }
import ./length { Units, inch, millimeter }
import ./shopping { shopping_list }

test "the example's nine pieces fit on five sheets" {
  plan = make_plan(example_job)
  labels: List<Text> = ["A1", "A2", "B1", "B2", "B3", "C1", "C2", "D1a", "D1b"]
  expect plan.pieces.map(piece => piece.label) == labels
  expect plan.sheets.flat_map(sheet => sheet.placed.map(p => p.piece.label)).sorted() == labels

  // Their area is 18,556 square inches, which is more than four sheets have.
  expect plan.sheets.size == 5
}

test "each copy of a split panel has all of its parts" {
  opening = Opening { id: 2, width: 72 * inch, height: 60 * inch, quantity: 2, post: 30 * inch }
  pieces = make_plan(Job { openings: [opening] }).pieces
  expect pieces.map(p => "{p.label} {p.width / 16}") == ["C1a 34", "C1b 46", "C2a 34", "C2b 46"]
}

test "labels go on past the ninth copy, and past Z" {
  opening = Opening { id: 26, width: 30 * 12 * inch, height: 30 * 12 * inch, quantity: 12 }
  labels = make_plan(Job { openings: [opening] }).pieces.map(piece => piece.label)
  expect labels.size == 12 * 32 and Set.of(labels).size == labels.size
  expect [0, 25, 26, 3 * 32, 383].map(i => labels[i]) == ["AA1a", "AA1z", "AA1aa", "AA4a", "AA12af"]
}

test "a plan is made for 500 pieces, but not for one more" {
  var openings =
    List.filled_by(10, id => Opening { id, width: 40 * inch, height: 88 * inch, quantity: 50 })
  expect make_plan(Job { openings }).sheets.size == 500
  openings[0].quantity = 51
  expect make_plan(Job { openings }) fails Problem.too_many_pieces(501)
}

test "there's no plan whose fasteners would be too near the opening" {
  expect make_plan(Job { ..example_job, inset: 4 * inch }) fails Problem.lacks_overlap
}

test "a panel that exactly fits a sheet stays whole in either units" {
  (width, height) = each((40, 88), (88, 40))
  opening = opening_of(width, height)
  plan = make_plan(Job { units: each(Units.inches, Units.metric), openings: [opening] })
  expect plan.pieces.map(piece => piece.label) == ["A1"]
  expect plan.sheets.size == 1 and plan.sheets[0].cuts.is_empty()
}

fn plan_windows(width: Int, height: Int, quantity: Int, units: Units) -> Plan {
  make_plan(Job { units, openings: [Opening { id: 0, width, height, quantity }] })
}

fn sizes_of(plan: Plan) -> List<(Int, Int)> {
  plan.pieces.map(piece => (Int(piece.width), Int(piece.height)))
}

test "in metric, panels that are as high as a sheet is wide can still be turned to share one" {
  plan = plan_windows(36 * inch, 40 * inch, 2, :metric)
  expect plan.sheets.size == 1 and sizes_of(plan) == [(1119, 1219), (1119, 1219)]
  expect 2 * plan.panels[0].count(:anchor) == 32

  units = each(Units.inches, Units.metric)
  expect plan_windows(36 * inch, 40 * inch + inch / 16, 2, units).sheets.size == 2
}

test "in metric, parts that fill a sheet stop at its edge" {
  square = plan_windows(88 * inch, 88 * inch, 1, :metric)
  expect square.sheets.size == 2 and sizes_of(square) == [(1219, 2438), (1219, 2438)]
  tall = plan_windows(72 * inch, 88 * inch, 1, :metric)
  expect tall.sheets.size == 2 and sizes_of(tall) == [(2033, 1219), (2033, 1219)]
}

test "the largest door and the smallest window get a plan, with the settings at their limits" {
  door = Opening {
    id: 0,
    kind: :door,
    width: 360 * inch,
    height: 360 * inch,
    post: 100 * millimeter,
  }

  window = Opening { id: 1, width: 100 * millimeter, height: 100 * millimeter }
  (overlap, inset) = each((34 * millimeter, 9 * millimeter), (12 * inch, 4 * inch))
  sheet = each(600 * millimeter, 192 * inch)
  job = Job {
    units: each(Units.inches, Units.metric),
    openings: [door, window],
    overlap,
    inset,
    spacing: each(50 * millimeter, 48 * inch),
    sheet_width: sheet,
    sheet_length: sheet,
    kerf: inch / 2,
  }

  // Split in four, the window has a gap of 2 in between its upright's screws and the wall's
  // anchors.
  if overlap == 12 * inch
      and sheet == 600 * millimeter
      and job.spacing < 2 * inch
      and job.units == :inches {
    expect make_plan(job) fails Problem.no_placing(Panel { opening: Opening { id: 1, .. }, .. })
    expect make_plan(Job { ..job, spacing: 2 * inch }).pieces.any(piece => piece.opening_id == 1)
    return
  }

  expect make_plan(job).pieces.any(piece => piece.opening_id == 1)
}

fn easy_job(width: Int, height: Int, kind: Kind = :window) -> Job {
  Job { openings: [opening_of(width, height, kind: kind)], marking: :easy }
}

// For each part of the first panel, its marks across and then its marks down.
fn written_marks(job: Job) -> List<Text> {
  rows = make_plan(job).panels[0].parts.flat_map(part => [part.holes_across, part.holes_down])
  rows.map(row => row.map(mark => job.units.figure(mark)).join(", "))
}

// The anchors and the screws of each part of the first panel.
fn hardware(job: Job) -> List<(Int, Int)> {
  panel = make_plan(job).panels[0]
  panel.parts.map(part => (panel.count_on(part, :anchor), panel.count_on(part, :screw)))
}

test "Easy to read puts a window's marks on half inches" {
  job = easy_job(36, 48)
  expect hardware(job) == [(18, 0)]
  expect written_marks(job) == ["1, 11 1/2, 22, 32 1/2, 43", "1, 12, 22 1/2, 33 1/2, 44, 55"]
  expect written_marks(Job { ..job, marking: :even })[1]
    == "1, 11 3/4, 22 9/16, 33 3/8, 44 3/16, 55"
}

test "in metric, Easy to read puts them on whole centimeters" {
  job = Job {
    units: :metric,
    openings: [Opening { id: 0, width: 900 * millimeter, height: 1200 * millimeter }],
    overlap: 100 * millimeter,
    spacing: 300 * millimeter,
    inset: 25 * millimeter,
    marking: :easy,
  }

  expect hardware(job) == [(18, 0)]
  expect written_marks(job) == ["2.5, 29, 55, 81, 107.5", "2.5, 30, 57, 84, 111, 137.5"]
}

test "Easy to read rounds the marks of both parts of a split panel" {
  job = easy_job(72, 48)
  expect sizes_of(make_plan(job)) == [(40 * 16, 56 * 16), (40 * 16, 56 * 16)]
  expect hardware(job) == [(14, 4), (14, 4)]
  down = "1, 12, 22 1/2, 33 1/2, 44, 55"
  expect written_marks(job)
    == ["1, 10 1/2, 20, 29 1/2, 39 1/4", down, "3/4, 10 1/2, 20, 29 1/2, 39", down]
}

test "Easy to read goes by a part's own edge, wherever the seam is" {
  var job = easy_job(48, 48)
  job.openings[0].seam = Seam { direction: :upright, distance: 11 * inch + inch * 7 / 8 }
  marks = written_marks(job)
  expect marks[0] == "1, 8, 15 1/8" and marks[2] == "3/4, 10 1/2, 20, 29 1/2, 39 1/8"
}

test "Save plywood cuts the same sheets under either Drilling marks setting" {
  var job = Job { ..easy_job(48, 48), seams: :saving }
  job.openings[0].quantity = 4
  (easy, even) = (make_plan(job), make_plan(Job { ..job, marking: :even }))
  expect (easy.sheets.size, easy.sheets_saved, even.sheets_saved) == (6, 2, 2)
  expect easy.pieces == even.pieces and easy.sheets == even.sheets and easy.panels != even.panels
}

test "Easy to read leaves a mark alone where rounding it would break the spacing" {
  // Each gap across is the full 12 in, and 13 1/2 would be 12 1/4 in from the corner.
  tight = Job { ..easy_job(30, 48), overlap: inch * 17 / 4, inset: inch * 5 / 4 }
  expect written_marks(tight)
    == ["1 1/4, 13 1/4, 25 1/4, 37 1/4", "1 1/4, 12, 23, 33 1/2, 44 1/2, 55 1/4"]
}

test "Easy to read leaves a mark alone where rounding it would break the clearance" {
  // At the floor, an anchor at 5 would be 7/8 in from the doorway.
  job = Job { ..easy_job(36, 80, kind: :door), overlap: inch * 47 / 8, spacing: 4 * inch }
  expect written_marks(Job { ..job, marking: :even })[0].starts_with("1, 4 13/16, 8 5/8, 12 7/16")
  expect written_marks(job)[0]
    == "1, 4 13/16, 8 1/2, 12 1/2, 16 1/2, 20, 24, 27 1/2, 31 1/2, 35 1/2, 39, 43, 46 3/4"
}

// In millimeters, up to just over the length of a usual sheet.
type LargeSide = Int where 100 <= it <= 2500

test "Easy to read moves no hole far, and changes nothing that's bought or cut" (
  size: (LargeSide, LargeSide),
  post: LargeSide?,
  kind: Kind,
  settings: Job,
) {
  set_time_limit(120s)
  job = workable_job(settings, [from_millimeters(size.0, size.1, kind, post: post)])
  (even, easy) =
    (make_plan(Job { ..job, marking: :even }), make_plan(Job { ..job, marking: :easy }))
  expect easy.sheets == even.sheets and shopping_list(easy) == shopping_list(even)
  before = even.panels.flat_map(panel => panel.parts.flat_map(part => part.fasteners))
  after = easy.panels.flat_map(panel => panel.parts.flat_map(part => part.fasteners))
  expect after.size == before.size
  for i, hole in after {
    moved = (hole.x - before[i].x).abs() + (hole.y - before[i].y).abs()
    expect moved * job.units.mark <= if job.units == :inches { inch / 4 } else { 5 * millimeter }
  }
}
