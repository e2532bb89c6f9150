import ./design { design }
import ./helpers { opening_of }
import ./job { Opening }
import ./length { centimeter, inch }
import ./panel { lay_out }

fn in_sixteenths(inches: [F64]) -> List<Int> {
  inches.map(it => (it * 16.0).to_int() else panic("it's a length"))
}

// The edges of the parts are in inches.
fn moved(opening: Opening, xs: [F64], ys: [F64], job: Job = Job {}) -> Panel? {
  move_seams(design(opening, job), Division { xs: in_sixteenths(xs), ys: in_sixteenths(ys) }, job)
}

test "the parts, the timber and the holes follow a seam that's moved" {
  panel = moved(opening_of(48, 48), [0.0, 16.0, 56.0], [0.0, 56.0]) else panic("it's allowed")
  expect panel.seaming == :moved and panel.parts.map(part => part.rect.width / 16) == [16, 40]
  expect panel.supports.map(it => (it.rect.x + it.rect.width / 2) / 16) == [16]
  expect panel.parts.map(part => panel.count_on(part, :anchor)) == [10, 14]
}

test "a moved seam leaves at least the narrowest part on each side" {
  seam = each(11.9375, 12.0, 44.0, 44.0625)
  panel = moved(opening_of(48, 48), [0.0, seam, 56.0], [0.0, 56.0])
  expect (panel is not none) == (12.0 <= seam <= 44.0)
}

test "a moved seam's 2×4 is wholly inside the opening" {
  seam = each(13.6875, 13.75, 42.25, 42.3125)
  panel = moved(opening_of(32, 32), [0.0, 56.0], [0.0, seam, 56.0], job: Job { overlap: 12 * inch })
  expect (panel is not none) == (13.75 <= seam <= 42.25)
}

test "each part still fits a sheet, so a seam turns only where the grain allows" {
  window = opening_of(72, 48)
  expect moved(window, [0.0, 32.0, 80.0], [0.0, 56.0]) is not none
  expect moved(window, [0.0, 31.9375, 80.0], [0.0, 56.0]) is none
  expect moved(window, [0.0, 80.0], [0.0, 20.0, 56.0]) is not none
  expect moved(window, [0.0, 80.0], [0.0, 20.0, 56.0], job: Job { grain: :upright }) is none
}

test "a seam on a post stays there, and the others move but don't turn" {
  // The part beside the post is under the narrowest, as it was before.
  wide = Opening { ..opening_of(80, 48), post: 6 * inch }
  job = Job { grain: :upright }
  expect moved(wide, [0.0, 10.0, 40.0, 88.0], [0.0, 56.0], job: job) is not none
  expect moved(wide, [0.0, 20.0, 40.0, 88.0], [0.0, 56.0], job: job) is none
  square = Opening { ..opening_of(48, 48), post: 24 * inch }
  expect moved(square, [0.0, 56.0], [0.0, 16.0, 56.0]) is none
}

test "a panel keeps its size and its number of parts, and isn't moved to where it was" {
  xs = each<List<F64>>(
    [],
    [0.0, 56.0],
    [0.0, 28.0, 56.0],
    [0.0, 20.0, 57.0],
    [1.0, 20.0, 56.0],
    [0.0, 20.0, 40.0, 56.0],
  )
  expect moved(opening_of(48, 48), xs, [0.0, 56.0]) is none
}

test "a seam doesn't move to where the holes can't be placed" {
  // In equal parts, the level seam is 1/2 in below the top of the opening.
  job = Job {
    overlap: 12 * inch,
    sheet_width: 24 * inch,
    grain: :level,
    narrowest: 15 * centimeter,
  }

  equal = lay_out(opening_of(100, 13, kind: :door), job)
  level = each(12.5, 16.0)
  division = Division {
    xs: in_sixteenths([0.0, 50.0, 124.0]),
    ys: in_sixteenths([0.0, level, 25.0]),
  }

  expect may_move_to(division, equal, job)
  expect (move_seams(equal, division, job) is not none) == (level == 16.0)
}

test "a door's upright goes against the side, or else leaves 3 1/2 in along the floor" {
  job = Job { overlap: 12 * inch }
  bay = each(0.0, 0.0625, 3.4375, 3.5)
  seam = each(13.75 + bay, 42.25 - bay)
  panel = moved(opening_of(32, 80, kind: :door), [0.0, seam, 56.0], [0.0, 92.0], job: job)
  expect (panel is not none) == (bay == 0.0 or bay == 3.5)

  // A window in two parts has no level timber to cut short.
  expect moved(opening_of(32, 68), [0.0, seam, 56.0], [0.0, 92.0], job: job) is not none
}

test "a level seam's timber isn't cut short between two uprights, though a post may leave it so" {
  job = Job { grain: :upright, narrowest: 6 * inch }
  window = Opening { ..opening_of(80, 100), post: 5 * inch }
  expect moved(window, [0.0, 9.0, 48.5, 88.0], [0.0, 20.0, 108.0], job: job) is not none
  expect moved(window, [0.0, 9.0, 42.0, 88.0], [0.0, 54.0, 108.0], job: job) is not none

  narrow = Opening { ..opening_of(64, 100), post: 14 * inch }
  seam = each(24.9375, 25.0)
  panel = moved(narrow, [0.0, 18.0, seam, 72.0], [0.0, 54.0, 108.0], job: job)
  expect (panel is not none) == (seam == 25.0)
}
