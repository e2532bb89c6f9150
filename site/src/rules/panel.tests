import ./design { LacksOverlap, design }
import ./helpers { opening_of, part_sizes }
import ./job { Kind }
import ./stock { Grain }
import ./length { Units, inch, millimeter }

fn timbers(panel: Panel) -> List<Text> {
  panel.supports.map(support => "{support.role.name} {Job {}.units.figure(support.length)}")
}

test "a window's panel overlaps the wall on all four sides" {
  panel = design(opening_of(36, 48), Job {})
  expect part_sizes(panel) == ["44 × 56 in"] and timbers(panel) == []

  // The outline is 42 by 54, which takes four steps one way and five the other.
  expect (panel.count(:anchor), panel.count(:screw)) == (18, 0)
}

test "a wide door stops at the floor, and has timber behind its seam and its foot" {
  panel = design(opening_of(72, 80, kind: :door), Job {})
  expect part_sizes(panel) == ["80 × 42 in", "80 × 42 in"]
  expect timbers(panel) == ["rail 72", "sill 72"]

  // Each part has 22 fasteners, with 5 anchors down each side. The upper one has 6 more on top.
  expect (panel.count(:anchor), panel.count(:screw)) == (26, 18)
}

test "a post carries the seam, unless it's outside the opening" {
  on_post = design(Opening { ..opening_of(72, 60), post: 30 * inch }, Job {})
  expect part_sizes(on_post) == ["34 × 68 in", "46 × 68 in"] and timbers(on_post) == ["post 60"]
  expect timbers(design(Opening { ..opening_of(72, 60), post: 71 * inch }, Job {}))
    == ["upright 60"]
}

test "where seams cross, the level timber is in two lengths" {
  panel = design(opening_of(80, 100), Job { grain: :upright })
  expect panel.parts.size == 4
  expect timbers(panel) == ["upright 100", "rail 38 1/4", "rail 38 1/4"]
}

test "where a seam falls on the wall, its timber stays inside the opening" {
  job = Job { units: :metric, overlap: 12 * inch, sheet_width: 600 * millimeter }
  window = Opening {
    id: 0,
    width: 800 * millimeter,
    height: 500 * millimeter,
    post: 296 * millimeter,
  }

  beside = lay_out(window, Job { ..job, grain: :upright })
  expect beside.parts[1].rect.x == 300 and beside.hole.x == 305
  expect beside.supports[0].rect == Rect { x: 305, y: 305, width: 88, height: 500 }

  door = Opening { id: 0, kind: :door, width: 500 * millimeter, height: 296 * millimeter }
  above = lay_out(door, Job { ..job, grain: :level })
  expect above.parts[1].rect.y == 300 and above.hole.y == 305
  expect above.supports[0].rect == Rect { x: 305, y: 305, width: 500, height: 88 }
}

test "there's no level timber between the side and an upright that's against it" {
  job = Job { units: :metric, overlap: 12 * inch, sheet_width: 600 * millimeter, grain: :upright }
  door = Opening {
    id: 0,
    kind: :door,
    width: 800 * millimeter,
    height: 500 * millimeter,
    post: 296 * millimeter,
  }

  sills = lay_out(door, job).supports.filter(support => support.role == :sill)
  expect sills.map(sill => "{sill.rect.x} {sill.length}") == ["393 164", "645 316", "1049 56"]
}

test "fasteners on the very edge of the opening are refused" {
  job = Job { overlap: inch * 3 / 2, inset: inch * 146 / 100 }
  expect design(opening_of(36, 48), job) fails LacksOverlap {}
}

test "an overlap has to leave 1 in of wall between the anchors and the opening" {
  expect design(opening_of(36, 48), Job { overlap: each(17, 31) * inch / 16 }) fails LacksOverlap {}
  job = Job { overlap: 2 * inch, units: each(Units.inches, Units.metric) }
  expect design(opening_of(36, 48), job).count(:anchor) == 18
}

// Whether any mark is strictly between two figures in inches.
fn has_between(marks: [Int], from: F64, to: F64) -> Bool {
  marks.any(mark => from < F64(mark) / 16.0 < to)
}

test "a door's bottom row keeps off the joints between the wall and the timber" {
  job = Job { overlap: 6 * inch, inset: 2 * inch, spacing: 4 * inch }
  panel = design(opening_of(36, 80, kind: :door), job)
  across = panel.parts[0].holes_across
  expect not has_between(across, 5.0, 6.75) and not has_between(across, 41.25, 43.0)
  expect (across.size, across[0], across[12]) == (13, 2 * 16, 46 * 16)
  expect panel.parts[0].holes_down.size == 22
  expect (panel.count(:anchor), panel.count(:screw)) == (57, 9)
}

test "a row that crosses a post keeps off its edges" {
  door = Opening { ..opening_of(72, 80, kind: :door), post: 32 * inch }
  panel = design(door, Job { grain: :level })
  expect panel.parts.size == 2
  for part in panel.parts {
    across = part.holes_across
    expect not has_between(across, 33.5, 35.0) and not has_between(across, 37.0, 38.5)
    expect (across.size, across[0], across[7]) == (8, 16, 79 * 16)
  }
}

test "a hole off the opening's corner is judged by its distance from that corner" {
  panel = lay_out(opening_of(36, 48), Job {})
  wall = Backing { hole: panel.hole, supports: [], units: :inches }
  expect wall.holds(64 - 12, 64 - 11) and not wall.holds(64 - 11, 64 - 11)
}

test "a seam beside the opening's side is refused only while its row can't be placed" {
  // The first seam is 1/2 in inside the opening, and then 1 1/2 in.
  window = Opening { ..opening_of(40, 48), post: 13 * inch }
  job = Job { overlap: 12 * inch, sheet_width: 24 * inch, grain: :upright }
  expect design(window, job) fails NoPlacing { .. }
  expect design(Opening { ..window, post: 15 * inch }, job).parts[0].outline.right() == 204

  // Over a short window, that row can step from the wall above to the wall below.
  short = design(Opening { ..window, height: 10 * inch }, job)
  expect short.parts[0].holes_down == [16, 176, 368, 528]
}

test "a panel that fills a sheet gives back its rounding from the overlap, and not the opening" {
  panel = design(opening_of(40, 88), Job { units: :metric })
  expect (panel.width, panel.height) == (1219, 2438)
  expect panel.hole == Rect { x: 101, y: 101, width: 1016, height: 2236 }
  expect panel.parts.map(part => part.outline) == [Rect { x: 26, y: 26, width: 1167, height: 2386 }]
}

test "anchors move out to stay 25 mm from the opening, on just the sides that gave back overlap" {
  panel = design(opening_of(40, 60), Job { units: :metric, inset: 77 * millimeter })
  expect panel.hole == Rect { x: 101, y: 102, width: 1016, height: 1524 }
  expect panel.parts[0].outline == Rect { x: 76, y: 77, width: 1066, height: 1574 }
}

test "a panel is split if it's a hair too large, and not if it's just right" {
  // None of these is on a mark of either tape.
  job = Job {
    units: each(Units.inches, Units.metric),
    overlap: 101_110_000,
    sheet_width: 1_220_330_000,
    sheet_length: 2_440_440_000,
  }

  exact = each(
    Opening { id: 0, width: 1_018_110_000, height: 2_238_220_000 },
    Opening { id: 0, width: 2_238_220_000, height: 1_018_110_000 },
    Opening { id: 0, width: 1_018_110_000, height: 2_339_330_000, kind: :door },
  )
  expect design(exact, job).parts.size == 1
  expect design(Opening { ..exact, width: exact.width + 1 }, job).parts.size > 1
  expect design(Opening { ..exact, height: exact.height + 1 }, job).parts.size > 1
}

fn overlaps(panel: Panel) -> List<Int> {
  hole = panel.hole
  [hole.x, hole.y, panel.width - hole.right(), panel.height - hole.bottom()]
}

test "with a seam on a post, each side gives back only its own rounding" {
  window = Opening { ..opening_of(74, 60), post: each(44, 30) * inch }
  panel = design(window, Job { units: :metric })
  expect panel.parts.size == 2 and panel.parts.any(part => part.rect.width == 1219)
  expect overlaps(panel)
    == if window.post == 44 * inch { [101, 102, 102, 102] } else { [102, 102, 101, 102] }
  post = panel.supports[0].rect
  expect panel.parts[1].rect.x == post.x + post.width / 2
}

test "if two marks aren't enough, a panel is rounded up and split on that size" {
  // Each row of a 24 in sheet loses 0.6 mm, and a door has just one overlap to take that from.
  job = Job { units: :metric, sheet_width: 24 * inch, grain: :level }
  enough = design(opening_of(40, 44, kind: :door), job)
  expect enough.parts.size == 2 and overlaps(enough) == [102, 100, 102, 0]
  too_few = design(opening_of(40, 68, kind: :door), job)
  expect too_few.parts.size == 4 and overlaps(too_few) == [102, 102, 102, 0]
}

test "of two splits with as few parts, one that two marks are enough for beats shorter seams" {
  // As entered, four rows have the shorter seams. In inches, they'd take three marks.
  job = Job { sheet_width: 1220 * millimeter, sheet_length: 2440 * millimeter }
  door = Opening { id: 0, kind: :door, width: 70 * inch, height: 4880 * millimeter - 4 * inch }
  expect design(door, Job { ..job, units: :metric }).parts.map(part => part.rect.x) == [0, 0, 0, 0]
  expect design(door, job).parts.map(part => part.rect.x) == [0, 624, 0, 624]
}

test "a side isn't shortened to fit a way round that the grain forbids" {
  expect design(opening_of(36, 40), Job { units: :metric, grain: :upright }).height == 1220
}

// Which allowed ways round each part fits a sheet.
fn ways_round(panel: Panel, job: Job) -> List<(Bool, Bool)> {
  stock = job.stock()
  panel.parts.map(part => {
    (width, height) = (part.rect.width, part.rect.height)
    (
      stock.grain != :level and width <= stock.width and height <= stock.length,
      stock.grain != :upright and width <= stock.length and height <= stock.width,
    )
  })
}

// Whole feet of panel are the sizes that just fill a sheet. Up to 20 ft, two marks are enough.
type Feet = Int where 2 <= it <= 20
type Nudge = Int where -1 <= it <= 1
type Nearly = (Feet, Nudge)

// A nudge is a sixteenth for each of up to five parts, so that none of them is left just fitting.
fn length_near(size: Nearly) -> Int { size.0 * 12 * inch + size.1 * 5 * inch / 16 }

// In inches nothing here is rounded, so that plan shows what the lengths as entered come to.
test "pressing Metric leaves a panel its parts, and each part its ways round" (
  across: Nearly,
  down: Nearly,
  post_at: Nearly?,
  kind: Kind,
  grain: Grain,
) {
  overlap = each(3, 4) * inch
  job = Job { grain, overlap, sheet_length: each(60, 96, 120) * inch }
  opening = Opening {
    id: 0,
    kind,
    width: length_near(across) - 2 * overlap,
    height: length_near(down) - if kind == :door { overlap } else { 2 * overlap },
    post: post_at.map(at => length_near(at) - overlap),
  }

  metric = Job { ..job, units: :metric }
  (before, after) = (lay_out(opening, job), lay_out(opening, metric))
  expect after.parts.size == before.parts.size
  expect after.supports.map(it => it.role) == before.supports.map(it => it.role)
  ways = ways_round(after, metric)
  for i, (upright, level) in ways_round(before, job) {
    expect (ways[i].0 or not upright) and (ways[i].1 or not level)
  }
}

// The page's message for a panel that can't be fastened blames a seam.
test "a panel in one piece can always be fastened, even at the least spacing" (
  opening: Opening,
  settings: Job,
) {
  job = Job {
    ..settings,
    overlap: max(settings.overlap, settings.inset + inch),
    spacing: each(settings.spacing, 50 * millimeter),
    sheet_width: 192 * inch,
    sheet_length: 192 * inch,
  }

  if lay_out(opening, job).parts.size == 1 { expect design(opening, job) succeeds }
}

test "the parts make up the panel, and each fastener has wall or timber behind it" (
  opening: Opening,
  job: Job,
) {
  if job.lacks_overlap() {
    expect job.inset + inch > job.overlap - job.units.mark
    return
  }

  // A panel that can't be fastened still has its parts.
  panel = design(opening, job) catch NoPlacing(it) { it.panel }
  expect panel.parts.sum(part => part.rect.area()) == panel.width * panel.height
  for part in panel.parts {
    expect part.fasteners.all(point => part.rect.holds(point))
    screws = part.fasteners.filter(point => panel.hole.holds(point))
    expect screws.all(point => panel.supports.any(support => support.rect.holds(point)))
  }
}
