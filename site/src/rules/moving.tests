import ./job { Kind }
import ./length { centimeter, inch, millimeter }
import ./panel { NoPlacing, design }

fn opening_of(width: Int, height: Int, kind: Kind = :window) -> Opening {
  Opening { id: 0, kind, width: width * inch, height: height * inch }
}

fn in_sixteenths(inches: [F64]) -> List<Int> {
  inches.map(it => (it * 16.0).to_int() else panic("it's a length"))
}

// The edges of the parts are in inches.
fn moved(opening: Opening, xs: [F64], ys: [F64], job: Job = Job {}) -> Panel? {
  move_seams(design(opening, job), Division { xs: in_sixteenths(xs), ys: in_sixteenths(ys) }, job)
}

test "the parts, the timber and the holes follow a seam that's moved" {
  panel = moved(opening_of(48, 48), [0.0, 16.0, 56.0], [0.0, 56.0]) else panic("it's allowed")
  expect panel.seaming == :moved and panel.parts.map(part => part.rect.width / 16) == [16, 40]
  expect panel.supports.map(it => (it.rect.x + it.rect.width / 2) / 16) == [16]
  expect panel.parts.map(part => panel.count_on(part, :anchor)) == [10, 14]
}

test "a moved seam leaves at least the narrowest part on each side" {
  seam = each(11.9375, 12.0, 44.0, 44.0625)
  panel = moved(opening_of(48, 48), [0.0, seam, 56.0], [0.0, 56.0])
  expect (panel is not none) == (12.0 <= seam <= 44.0)
}

test "a moved seam's 2×4 is wholly inside the opening" {
  seam = each(13.6875, 13.75, 42.25, 42.3125)
  panel = moved(opening_of(32, 32), [0.0, 56.0], [0.0, seam, 56.0], job: Job { overlap: 12 * inch })
  expect (panel is not none) == (13.75 <= seam <= 42.25)
}

test "each part still fits a sheet, so a seam turns only where the grain allows" {
  window = opening_of(72, 48)
  expect moved(window, [0.0, 32.0, 80.0], [0.0, 56.0]) is not none
  expect moved(window, [0.0, 31.9375, 80.0], [0.0, 56.0]) is none
  expect moved(window, [0.0, 80.0], [0.0, 20.0, 56.0]) is not none
  expect moved(window, [0.0, 80.0], [0.0, 20.0, 56.0], job: Job { grain: :upright }) is none
}

test "a seam on a post stays there, and the others move but don't turn" {
  // The part beside the post is under the narrowest, as it was before.
  wide = Opening { ..opening_of(80, 48), post: 6 * inch }
  job = Job { grain: :upright }
  expect moved(wide, [0.0, 10.0, 40.0, 88.0], [0.0, 56.0], job: job) is not none
  expect moved(wide, [0.0, 20.0, 40.0, 88.0], [0.0, 56.0], job: job) is none
  square = Opening { ..opening_of(48, 48), post: 24 * inch }
  expect moved(square, [0.0, 56.0], [0.0, 16.0, 56.0]) is none
}

test "a panel keeps its size and its number of parts, and isn't moved to where it was" {
  xs = each<List<F64>>(
    [],
    [0.0, 56.0],
    [0.0, 28.0, 56.0],
    [0.0, 20.0, 57.0],
    [1.0, 20.0, 56.0],
    [0.0, 20.0, 40.0, 56.0],
  )
  expect moved(opening_of(48, 48), xs, [0.0, 56.0]) is none
}

test "a seam doesn't move to where the holes can't be placed" {
  // This leaves 1 in of timber along the floor, so it's 2 3/4 in from an anchor to the next screw.
  job = Job { spacing: 2 * inch, narrowest: 15 * centimeter, sheet_width: 50 * inch }
  door = opening_of(48, 80, kind: :door)
  expect moved(door, [0.0, 6.75, 56.0], [0.0, 84.0], job: job) is none
  expect moved(door, [0.0, 8.0, 56.0], [0.0, 84.0], job: job) is not none
}

fn with_seam(opening: Opening, direction: Direction, sixteenths: Int) -> Opening {
  Opening { ..opening, seam: Seam { direction, distance: sixteenths * inch / 16 } }
}

fn sizes(panel: Panel) -> List<Text> {
  panel.parts.map(part => Units.inches.dimensions(part.rect.width, part.rect.height))
}

test "an entered seam is measured from the opening, and rounds up" {
  window = opening_of(48, 48)
  expect sizes(design(with_seam(window, :upright, 12 * 16), Job {})) == ["16 × 56 in", "40 × 56 in"]
  expect sizes(design(with_seam(window, :level, 12 * 16), Job {})) == ["56 × 16 in", "56 × 40 in"]
  a_hair_over = Opening { ..window, seam: Seam { direction: :upright, distance: 12 * inch + 1 } }
  expect sizes(design(a_hair_over, Job {}))[0] == "16 1/16 × 56 in"
}

test "a panel is planned without a seam that can't be used, and there's a reason" {
  window = opening_of(48, 48)
  door = opening_of(48, 80, kind: :door)
  close_holes = Job { spacing: 2 * inch, narrowest: 6 * inch, sheet_width: 50 * inch }
  (opening, job, reason) = each<(Opening, Job, Objection)>(
    (with_seam(window, :upright, 7 * 16), Job {}, :too_narrow),
    (
      with_seam(opening_of(36, 48), :upright, 18 * 16),
      Job { narrowest: 24 * inch, sheet_width: 36 * inch },
      :too_narrow,
    ),
    (with_seam(window, :level, 12 * 16), Job { grain: :upright }, :fits_no_sheet),
    (with_seam(window, :upright, 0), Job {}, :timber_outside),
    (with_seam(window, :level, 360 * 16), Job {}, :timber_outside),
    (with_seam(Opening { ..window, post: 24 * inch }, :upright, 24 * 16), Job {}, :has_post),
    (with_seam(opening_of(36, 48), :upright, 12 * 16), Job {}, :part_count(1)),
    (with_seam(opening_of(96, 48), :upright, 40 * 16), Job {}, :part_count(3)),
    (with_seam(door, :upright, 44), close_holes, :no_placing),
  )
  expect objection_to_entry(opening, job) == reason
  without = design(Opening { ..opening, seam: none }, job)
  expect design(opening, job) == Panel { ..without, opening }
}

test "a door's level seam can be as near the floor as the narrowest part allows" {
  door = with_seam(opening_of(48, 50, kind: :door), :level, 44 * 16)
  panel = design(door, Job { narrowest: 6 * inch })
  expect sizes(panel) == ["56 × 48 in", "56 × 6 in"]
  expect panel.supports.map(it => (it.rect.y - 64, it.rect.bottom() - 64))
    == [(676, 732), (744, 800)]
}

test "an entered seam gives a plan to a panel whose equal parts can't be fastened" {
  // In equal parts, the seam is 1/2 in below the top of the opening.
  door = opening_of(20, 13, kind: :door)
  job = Job { overlap: 12 * inch, sheet_width: 24 * inch, grain: :level, narrowest: 6 * inch }
  expect design(door, job) fails NoPlacing { .. }
  expect design(with_seam(door, :level, 4 * 16), job).seaming == :entered
}

type Millimeters = Int where 900 <= it <= 2300

test "entering a seam where it is changes nothing but the mark" (
  width: Millimeters,
  height: Millimeters,
  kind: Kind,
  units: Units,
) {
  opening = Opening { id: 0, kind, width: width * millimeter, height: height * millimeter }
  job = Job { units }
  before = design(opening, job)
  seam = seam_to_enter(before, units)
  expect (seam is none) == (before.parts.size != 2)
  after = design(Opening { ..opening, seam }, job)
  expect (after.parts, after.supports) == (before.parts, before.supports)
  expect (after.seaming == :entered) == (seam is not none)
}
