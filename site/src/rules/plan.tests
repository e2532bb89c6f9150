import ./example { example_job }
import ./job { Opening }
import ./length { Units, inch, millimeter }

test "the example's nine pieces fit on five sheets" {
  plan = make_plan(example_job)
  labels: List<Text> = ["A1", "A2", "B1", "B2", "B3", "C1", "C2", "D1a", "D1b"]
  expect plan.pieces.map(piece => piece.label) == labels
  expect plan.sheets.flat_map(sheet => sheet.placed.map(p => p.piece.label)).sorted() == labels

  // Their area is 18,556 square inches, which is more than four sheets have.
  expect plan.sheets.size == 5
}

test "each copy of a split panel has all of its parts" {
  opening = Opening { id: 2, width: 72 * inch, height: 60 * inch, quantity: 2, post: 30 * inch }
  pieces = make_plan(Job { openings: [opening] }).pieces
  expect pieces.map(p => "{p.label} {p.width / 16}") == ["C1a 34", "C1b 46", "C2a 34", "C2b 46"]
}

test "labels go on past the ninth copy, and past Z" {
  opening = Opening { id: 26, width: 30 * 12 * inch, height: 30 * 12 * inch, quantity: 12 }
  labels = make_plan(Job { openings: [opening] }).pieces.map(piece => piece.label)
  expect labels.size == 12 * 32 and Set.of(labels).size == labels.size
  expect [0, 25, 26, 3 * 32, 383].map(i => labels[i]) == ["AA1a", "AA1z", "AA1aa", "AA4a", "AA12af"]
}

test "a plan is made for 500 pieces, but not for one more" {
  var openings =
    List.filled_by(10, id => Opening { id, width: 40 * inch, height: 88 * inch, quantity: 50 })
  expect make_plan(Job { openings }).sheets.size == 500
  openings[0].quantity = 51
  expect make_plan(Job { openings }) fails Problem.too_many_pieces(501)
}

test "there's no plan whose fasteners would be too near the opening" {
  expect make_plan(Job { ..example_job, inset: 4 * inch }) fails Problem.lacks_overlap
}

test "a panel that exactly fits a sheet stays whole in either units" {
  (width, height) = each((40, 88), (88, 40))
  opening = Opening { id: 0, width: width * inch, height: height * inch }
  plan = make_plan(Job { units: each(Units.inches, Units.metric), openings: [opening] })
  expect plan.pieces.map(piece => piece.label) == ["A1"]
  expect plan.sheets.size == 1 and plan.sheets[0].cuts.is_empty()
}

fn plan_windows(width: Int, height: Int, quantity: Int, units: Units) -> Plan {
  make_plan(Job { units, openings: [Opening { id: 0, width, height, quantity }] })
}

fn sizes_of(plan: Plan) -> List<(Int, Int)> {
  plan.pieces.map(piece => (Int(piece.width), Int(piece.height)))
}

test "in metric, panels that are as high as a sheet is wide can still be turned to share one" {
  plan = plan_windows(36 * inch, 40 * inch, 2, :metric)
  expect plan.sheets.size == 1 and sizes_of(plan) == [(1119, 1219), (1119, 1219)]
  expect 2 * plan.panels[0].count(:anchor) == 32

  units = each(Units.inches, Units.metric)
  expect plan_windows(36 * inch, 40 * inch + inch / 16, 2, units).sheets.size == 2
}

test "in metric, parts that fill a sheet stop at its edge" {
  square = plan_windows(88 * inch, 88 * inch, 1, :metric)
  expect square.sheets.size == 2 and sizes_of(square) == [(1219, 2438), (1219, 2438)]
  tall = plan_windows(72 * inch, 88 * inch, 1, :metric)
  expect tall.sheets.size == 2 and sizes_of(tall) == [(2033, 1219), (2033, 1219)]
}

test "the largest door and the smallest window get a plan, with the settings at their limits" {
  door = Opening {
    id: 0,
    kind: :door,
    width: 360 * inch,
    height: 360 * inch,
    post: 100 * millimeter,
  }

  window = Opening { id: 1, width: 100 * millimeter, height: 100 * millimeter }
  (overlap, inset) = each((34 * millimeter, 9 * millimeter), (12 * inch, 4 * inch))
  sheet = each(600 * millimeter, 192 * inch)
  job = Job {
    units: each(Units.inches, Units.metric),
    openings: [door, window],
    overlap,
    inset,
    spacing: each(50 * millimeter, 48 * inch),
    sheet_width: sheet,
    sheet_length: sheet,
    kerf: inch / 2,
  }

  // Split in four, the window has a gap of 2 in between its upright's screws and the wall's
  // anchors.
  if overlap == 12 * inch
      and sheet == 600 * millimeter
      and job.spacing < 2 * inch
      and job.units == :inches {
    expect make_plan(job) fails Problem.no_placing(Panel { opening: Opening { id: 1, .. }, .. })
    expect make_plan(Job { ..job, spacing: 2 * inch }).pieces.any(piece => piece.opening_id == 1)
    return
  }

  expect make_plan(job).pieces.any(piece => piece.opening_id == 1)
}
