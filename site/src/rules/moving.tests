import ./helpers { from_millimeters, opening_of, part_sizes }
import ./job { Kind }
import ./length { centimeter, inch, millimeter }
import ./panel { NoPlacing, design }

fn in_sixteenths(inches: [F64]) -> List<Int> {
  inches.map(it => (it * 16.0).to_int() else panic("it's a length"))
}

// The edges of the parts are in inches.
fn moved(opening: Opening, xs: [F64], ys: [F64], job: Job = Job {}) -> Panel? {
  move_seams(design(opening, job), Division { xs: in_sixteenths(xs), ys: in_sixteenths(ys) }, job)
}

test "the parts, the timber and the holes follow a seam that's moved" {
  panel = moved(opening_of(48, 48), [0.0, 16.0, 56.0], [0.0, 56.0]) else panic("it's allowed")
  expect panel.seaming == :moved and panel.parts.map(part => part.rect.width / 16) == [16, 40]
  expect panel.supports.map(it => (it.rect.x + it.rect.width / 2) / 16) == [16]
  expect panel.parts.map(part => panel.count_on(part, :anchor)) == [10, 14]
}

test "a moved seam leaves at least the narrowest part on each side" {
  seam = each(11.9375, 12.0, 44.0, 44.0625)
  panel = moved(opening_of(48, 48), [0.0, seam, 56.0], [0.0, 56.0])
  expect (panel is not none) == (12.0 <= seam <= 44.0)
}

test "a moved seam's 2×4 is wholly inside the opening" {
  seam = each(13.6875, 13.75, 42.25, 42.3125)
  panel = moved(opening_of(32, 32), [0.0, 56.0], [0.0, seam, 56.0], job: Job { overlap: 12 * inch })
  expect (panel is not none) == (13.75 <= seam <= 42.25)
}

test "each part still fits a sheet, so a seam turns only where the grain allows" {
  window = opening_of(72, 48)
  expect moved(window, [0.0, 32.0, 80.0], [0.0, 56.0]) is not none
  expect moved(window, [0.0, 31.9375, 80.0], [0.0, 56.0]) is none
  expect moved(window, [0.0, 80.0], [0.0, 20.0, 56.0]) is not none
  expect moved(window, [0.0, 80.0], [0.0, 20.0, 56.0], job: Job { grain: :upright }) is none
}

test "a seam on a post stays there, and the others move but don't turn" {
  // The part beside the post is under the narrowest, as it was before.
  wide = Opening { ..opening_of(80, 48), post: 6 * inch }
  job = Job { grain: :upright }
  expect moved(wide, [0.0, 10.0, 40.0, 88.0], [0.0, 56.0], job: job) is not none
  expect moved(wide, [0.0, 20.0, 40.0, 88.0], [0.0, 56.0], job: job) is none
  square = Opening { ..opening_of(48, 48), post: 24 * inch }
  expect moved(square, [0.0, 56.0], [0.0, 16.0, 56.0]) is none
}

test "a panel keeps its size and its number of parts, and isn't moved to where it was" {
  xs = each<List<F64>>(
    [],
    [0.0, 56.0],
    [0.0, 28.0, 56.0],
    [0.0, 20.0, 57.0],
    [1.0, 20.0, 56.0],
    [0.0, 20.0, 40.0, 56.0],
  )
  expect moved(opening_of(48, 48), xs, [0.0, 56.0]) is none
}

test "a seam doesn't move to where the holes can't be placed" {
  // In equal parts, the level seam is 1/2 in below the top of the opening.
  job = Job {
    overlap: 12 * inch,
    sheet_width: 24 * inch,
    grain: :level,
    narrowest: 15 * centimeter,
  }

  equal = lay_out(opening_of(100, 13, kind: :door), job)
  level = each(12.5, 16.0)
  division = Division {
    xs: in_sixteenths([0.0, 50.0, 124.0]),
    ys: in_sixteenths([0.0, level, 25.0]),
  }

  expect may_move_to(division, equal, job)
  expect (move_seams(equal, division, job) is not none) == (level == 16.0)
}

test "a door's upright goes against the side, or else leaves 3 1/2 in along the floor" {
  job = Job { overlap: 12 * inch }
  bay = each(0.0, 0.0625, 3.4375, 3.5)
  seam = each(13.75 + bay, 42.25 - bay)
  panel = moved(opening_of(32, 80, kind: :door), [0.0, seam, 56.0], [0.0, 92.0], job: job)
  expect (panel is not none) == (bay == 0.0 or bay == 3.5)

  // A window in two parts has no level timber to cut short.
  expect moved(opening_of(32, 68), [0.0, seam, 56.0], [0.0, 92.0], job: job) is not none
}

test "in metric, the shortest 2×4 is 8.9 cm" {
  distance = each(132, 133)
  seam = Seam { direction: :upright, distance: distance * millimeter }
  door = Opening { ..opening_of(36, 80, kind: :door), seam }
  objection = objection_to_entry(door, Job { units: :metric, overlap: 10 * inch })
  expect objection == if distance - 44 < 89 { :short_timber } else { none }
}

test "a level seam's timber isn't cut short between two uprights, though a post may leave it so" {
  job = Job { grain: :upright, narrowest: 6 * inch }
  window = Opening { ..opening_of(80, 100), post: 5 * inch }
  expect moved(window, [0.0, 9.0, 48.5, 88.0], [0.0, 20.0, 108.0], job: job) is not none
  expect moved(window, [0.0, 9.0, 42.0, 88.0], [0.0, 54.0, 108.0], job: job) is not none

  narrow = Opening { ..opening_of(64, 100), post: 14 * inch }
  seam = each(24.9375, 25.0)
  panel = moved(narrow, [0.0, 18.0, seam, 72.0], [0.0, 54.0, 108.0], job: job)
  expect (panel is not none) == (seam == 25.0)
}

fn with_seam(opening: Opening, direction: Direction, sixteenths: Int) -> Opening {
  Opening { ..opening, seam: Seam { direction, distance: sixteenths * inch / 16 } }
}

test "an entered seam is measured from the opening, and rounds up" {
  window = opening_of(48, 48)
  expect part_sizes(design(with_seam(window, :upright, 12 * 16), Job {}))
    == ["16 × 56 in", "40 × 56 in"]
  expect part_sizes(design(with_seam(window, :level, 12 * 16), Job {}))
    == ["56 × 16 in", "56 × 40 in"]
  a_hair_over = Opening { ..window, seam: Seam { direction: :upright, distance: 12 * inch + 1 } }
  expect part_sizes(design(a_hair_over, Job {}))[0] == "16 1/16 × 56 in"
}

test "a panel is planned without a seam that can't be used, and there's a reason" {
  window = opening_of(48, 48)
  door = opening_of(48, 80, kind: :door)
  narrow_parts = Job { narrowest: 6 * inch, sheet_width: 50 * inch }
  (opening, job, reason) = each<(Opening, Job, Objection)>(
    (with_seam(window, :upright, 7 * 16), Job {}, :too_narrow),
    (
      with_seam(opening_of(36, 48), :upright, 18 * 16),
      Job { narrowest: 24 * inch, sheet_width: 36 * inch },
      :too_narrow,
    ),
    (with_seam(window, :level, 12 * 16), Job { grain: :upright }, :fits_no_sheet),
    (with_seam(window, :upright, 0), Job {}, :timber_outside),
    (with_seam(window, :level, 360 * 16), Job {}, :timber_outside),
    (with_seam(Opening { ..window, post: 24 * inch }, :upright, 24 * 16), Job {}, :has_post),
    (with_seam(opening_of(36, 48), :upright, 12 * 16), Job {}, :part_count(1)),
    (with_seam(opening_of(96, 48), :upright, 40 * 16), Job {}, :part_count(3)),
    (with_seam(door, :upright, 44), narrow_parts, :short_timber),
  )
  expect objection_to_entry(opening, job) == reason
  without = design(Opening { ..opening, seam: none }, job)
  expect design(opening, job) == Panel { ..without, opening }
}

test "a door's level seam can be as near the floor as the narrowest part allows" {
  door = with_seam(opening_of(48, 50, kind: :door), :level, 44 * 16)
  panel = design(door, Job { narrowest: 6 * inch })
  expect part_sizes(panel) == ["56 × 48 in", "56 × 6 in"]
  expect panel.supports.map(it => (it.rect.y - 64, it.rect.bottom() - 64))
    == [(676, 732), (744, 800)]
}

test "an entered seam gives a plan to a panel whose equal parts can't be fastened" {
  // In equal parts, the seam is 1/2 in below the top of the opening.
  door = opening_of(20, 13, kind: :door)
  job = Job { overlap: 12 * inch, sheet_width: 24 * inch, grain: :level, narrowest: 6 * inch }
  expect design(door, job) fails NoPlacing { .. }
  expect design(with_seam(door, :level, 4 * 16), job).seaming == :entered
}

fn with_kept(opening: Opening, upright: [Int], level: [Int]) -> Opening {
  kept = KeptSeams { upright: upright.map(it => it * inch), level: level.map(it => it * inch) }
  Opening { ..opening, kept }
}

test "kept seams are measured from the opening, so they stay when it grows" {
  panel = design(with_kept(opening_of(100, 48), [12, 56], []), Job {})
  expect panel.seaming == :kept and part_sizes(panel) == ["16 × 56 in", "44 × 56 in", "48 × 56 in"]
}

test "a panel is planned without kept seams that don't suit it, and there's a reason" {
  wide = opening_of(96, 48)
  (opening, job, reason) = each<(Opening, Job, Objection)>(
    (with_kept(opening_of(72, 48), [30, 65], []), Job {}, :new_part_count(2)),
    (with_kept(opening_of(36, 48), [30, 65], []), Job {}, :new_part_count(1)),
    (with_kept(wide, [], []), Job {}, :new_part_count(3)),
    (with_kept(wide, [65, 30], []), Job {}, :timber_outside),
    (with_kept(wide, [-20, 300], []), Job {}, :timber_outside),
    (with_kept(wide, [12, 56], []), Job { narrowest: 20 * inch }, :too_narrow),
    (with_kept(wide, [12, 40], []), Job {}, :fits_no_sheet),
    (with_kept(Opening { ..wide, post: 44 * inch }, [30, 65], []), Job {}, :off_post),
    (with_kept(Opening { ..opening_of(48, 48), post: 24 * inch }, [], [24]), Job {}, :off_post),
    (
      with_kept(opening_of(44, 80, kind: :door), [2], []),
      Job { narrowest: 6 * inch },
      :short_timber,
    ),
    (with_kept(with_seam(opening_of(48, 48), :level, 12 * 16), [24], []), Job {}, :has_entry),
  )
  expect objection_to_kept(opening, job) == reason
  without = design(Opening { ..opening, kept: none }, job)
  expect design(opening, job) == Panel { ..without, opening }
}

// In millimeters. Many panels of these sizes have two parts.
type TwoPartSide = Int where 900 <= it <= 2300

test "entering a seam where it is changes nothing but the mark" (
  width: TwoPartSide,
  height: TwoPartSide,
  kind: Kind,
  units: Units,
) {
  opening = from_millimeters(width, height, kind)
  job = Job { units }
  before = design(opening, job)
  seam = seam_to_enter(before, units)
  expect (seam is none) == (before.parts.size != 2)
  after = design(Opening { ..opening, seam }, job)
  expect (after.parts, after.supports) == (before.parts, before.supports)
  expect (after.seaming == :entered) == (seam is not none)
}
