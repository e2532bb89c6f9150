import ./helpers { from_millimeters, opening_of, part_sizes }
import ./job { KeptSeams, Kind }
import ./length { inch, millimeter }

fn with_seam(opening: Opening, direction: Direction, sixteenths: Int) -> Opening {
  Opening { ..opening, seam: Seam { direction, distance: sixteenths * inch / 16 } }
}

fn objection_to_entry(opening: Opening, job: Job) -> Objection? {
  objection_to_pin(:entered(opening.seam else panic("it has an entry")), opening, job)
}

test "an entered seam is measured from the opening, and rounds up" {
  window = opening_of(48, 48)
  expect part_sizes(design(with_seam(window, :upright, 12 * 16), Job {}))
    == ["16 × 56 in", "40 × 56 in"]
  expect part_sizes(design(with_seam(window, :level, 12 * 16), Job {}))
    == ["56 × 16 in", "56 × 40 in"]
  a_hair_over = Opening { ..window, seam: Seam { direction: :upright, distance: 12 * inch + 1 } }
  expect part_sizes(design(a_hair_over, Job {}))[0] == "16 1/16 × 56 in"
}

test "a panel is planned without a seam that can't be used, and there's a reason" {
  window = opening_of(48, 48)
  door = opening_of(48, 80, kind: :door)
  narrow_parts = Job { narrowest: 6 * inch, sheet_width: 50 * inch }
  (opening, job, reason) = each<(Opening, Job, Objection)>(
    (with_seam(window, :upright, 7 * 16), Job {}, :too_narrow),
    (
      with_seam(opening_of(36, 48), :upright, 18 * 16),
      Job { narrowest: 24 * inch, sheet_width: 36 * inch },
      :too_narrow,
    ),
    (with_seam(window, :level, 12 * 16), Job { grain: :upright }, :fits_no_sheet),
    (with_seam(window, :upright, 0), Job {}, :timber_outside),
    (with_seam(window, :level, 360 * 16), Job {}, :timber_outside),
    (with_seam(Opening { ..window, post: 24 * inch }, :upright, 24 * 16), Job {}, :has_post),
    (with_seam(opening_of(36, 48), :upright, 12 * 16), Job {}, :part_count(1)),
    (with_seam(opening_of(96, 48), :upright, 40 * 16), Job {}, :part_count(3)),
    (with_seam(door, :upright, 44), narrow_parts, :short_timber),
  )
  expect objection_to_entry(opening, job) == reason
  without = design(Opening { ..opening, seam: none }, job)
  expect design(opening, job) == Panel { ..without, opening }
}

test "in metric, the shortest 2×4 is 8.9 cm" {
  distance = each(132, 133)
  seam = Seam { direction: :upright, distance: distance * millimeter }
  door = Opening { ..opening_of(36, 80, kind: :door), seam }
  objection = objection_to_entry(door, Job { units: :metric, overlap: 10 * inch })
  expect objection == if distance - 44 < 89 { :short_timber } else { none }
}

test "a door's level seam can be as near the floor as the narrowest part allows" {
  door = with_seam(opening_of(48, 50, kind: :door), :level, 44 * 16)
  panel = design(door, Job { narrowest: 6 * inch })
  expect part_sizes(panel) == ["56 × 48 in", "56 × 6 in"]
  expect panel.supports.map(it => (it.rect.y - 64, it.rect.bottom() - 64))
    == [(676, 732), (744, 800)]
}

test "an entered seam gives a plan to a panel whose equal parts can't be fastened" {
  // In equal parts, the seam is 1/2 in below the top of the opening.
  door = opening_of(20, 13, kind: :door)
  job = Job { overlap: 12 * inch, sheet_width: 24 * inch, grain: :level, narrowest: 6 * inch }
  expect design(door, job) fails NoPlacing { .. }
  expect design(with_seam(door, :level, 4 * 16), job).seaming == :entered
}

// In millimeters. Many panels of these sizes have two parts.
type TwoPartSide = Int where 900 <= it <= 2300

test "entering a seam where it is changes nothing but the mark" (
  width: TwoPartSide,
  height: TwoPartSide,
  kind: Kind,
  units: Units,
) {
  opening = from_millimeters(width, height, kind)
  job = Job { units }
  before = design(opening, job)
  seam = seam_to_enter(before, units)
  expect (seam is none) == (before.parts.size != 2)
  after = design(Opening { ..opening, seam }, job)
  expect (after.parts, after.supports) == (before.parts, before.supports)
  expect (after.seaming == :entered) == (seam is not none)
}

fn with_kept(opening: Opening, upright: [Int], level: [Int]) -> Opening {
  kept = KeptSeams { upright: upright.map(it => it * inch), level: level.map(it => it * inch) }
  Opening { ..opening, kept }
}

test "kept seams are measured from the opening, so they stay when it grows" {
  panel = design(with_kept(opening_of(100, 48), [12, 56], []), Job {})
  expect panel.seaming == :kept and part_sizes(panel) == ["16 × 56 in", "44 × 56 in", "48 × 56 in"]
}

test "a panel is planned without kept seams that don't suit it, and there's a reason" {
  wide = opening_of(96, 48)
  (opening, job, reason) = each<(Opening, Job, Objection)>(
    (with_kept(opening_of(72, 48), [30, 65], []), Job {}, :new_part_count(2)),
    (with_kept(opening_of(36, 48), [30, 65], []), Job {}, :new_part_count(1)),
    (with_kept(wide, [], []), Job {}, :new_part_count(3)),
    (with_kept(wide, [65, 30], []), Job {}, :timber_outside),
    (with_kept(wide, [-20, 300], []), Job {}, :timber_outside),
    (with_kept(wide, [12, 56], []), Job { narrowest: 20 * inch }, :too_narrow),
    (with_kept(wide, [12, 40], []), Job {}, :fits_no_sheet),
    (with_kept(Opening { ..wide, post: 44 * inch }, [30, 65], []), Job {}, :off_post),
    (with_kept(Opening { ..opening_of(48, 48), post: 24 * inch }, [], [24]), Job {}, :off_post),
    (
      with_kept(opening_of(44, 80, kind: :door), [2], []),
      Job { narrowest: 6 * inch },
      :short_timber,
    ),
    (with_kept(with_seam(opening_of(48, 48), :level, 12 * 16), [24], []), Job {}, :has_entry),
  )
  kept = opening.kept else panic("it has kept seams")
  expect objection_to_pin(:kept(kept), opening, job) == reason
  without = design(Opening { ..opening, kept: none }, job)
  expect design(opening, job) == Panel { ..without, opening }
}
