// What stands behind a panel's edges where there's no wall to fasten them to.
import ./geometry { Rect, is_on, overlap }
import ./length { Span, Units, most_marks }
import ./seams { Division }
import ./timber { shortest_timber }

// A post is already there. The others are 2×4s, which are fixed inside the opening with their wide
// face flush with the wall.
pub type Role = post | upright | rail | sill

pub data Support { role: Role, rect: Rect, length: Span }

pub fn Support.is_too_short(self, units: Units) -> Bool { @length < shortest_timber(units) }

// There's wall or timber behind this point.
pub spec fn is_backed(x: Int, y: Int, hole: Rect, supports: [Support]) -> Bool {
  not is_on(x, y, hole) or any support in supports { is_on(x, y, support.rect) }
}

// The support is inside the opening, is no wider than `face` and is bought at its full length. It's
// only called a post, which isn't bought, if it's where the post is.
pub spec fn is_fitted(support: Support, hole: Rect, post: Int?, face: Int) -> Bool {
  rect = support.rect
  is_on(rect.x, rect.y, hole)
    and is_on(rect.x + rect.width, rect.y + rect.height, hole)
    and (support.role != :post or post == rect.x + rect.width / 2)
    and match support.role {
      :post | :upright => rect.width == face and support.length == rect.height == hole.height
      :rail | :sill => rect.height == face and support.length == rect.width
    }
}

// The supports can all go in as they're listed. No two are in the same place, and that includes any
// post. Each level one reaches the wall or an upright at both ends, to take its brackets.
pub spec fn fit_together(supports: [Support], hole: Rect, post: Int?) -> Bool {
  keep_clear(supports)
    and (post is none or any support in supports { support.role == :post })
    and every support in supports {
      is_standing(support) or spans_bay(support.rect, hole, supports)
    }
}

spec fn keep_clear(supports: [Support]) -> Bool {
  every i in 0..supports.size {
    every j in 0..i { not overlap(supports[i].rect, supports[j].rect) }
  }
}

spec fn is_standing(support: Support) -> Bool { support.role == :post or support.role == :upright }

spec fn spans_bay(rect: Rect, hole: Rect, supports: [Support]) -> Bool {
  (left, right) = (rect.x, rect.x + rect.width)
  (left == hole.x or any it in supports { is_standing(it) and it.rect.x + it.rect.width == left })
    and (right == hole.x + hole.width
      or any it in supports { is_standing(it) and it.rect.x == right })
}

// The point is within `reach` of a seam.
pub spec fn is_near_seam(at: Int, edges: [Int], reach: Int) -> Bool {
  any i in 1..edges.size - 1 { edges[i] - reach <= at <= edges[i] + reach }
}

// Each seam is backed for half of `face` to each side, and the floor for all of it.
pub spec fn back_seams(
  supports: [Support],
  hole: Rect,
  division: Division,
  face: Int,
  has_sill: Bool,
) -> Bool {
  every x: Int {
    every y: Int {
      if is_near_seam(x, division.xs, face / 2)
          or is_near_seam(y, division.ys, face / 2)
          or (has_sill and y >= hole.y + hole.height - face) {
        is_backed(x, y, hole, supports)
      }
    }
  }
}

// There's no timber but what the seams and the floor call for.
pub spec fn is_called_for(
  support: Support,
  hole: Rect,
  division: Division,
  face: Int,
  has_sill: Bool,
) -> Bool {
  xs = division.xs
  match support.role {
    :post => true
    :upright => any i in 1..xs.size - 1 {
      support.rect.x == max(hole.x, min(xs[i] - face / 2, hole.x + hole.width - face))
    }
    :rail => division.ys.size > 2
    :sill => has_sill
  }
}

// No two seams are so near each other, or one side of the opening, that their timbers would touch.
spec fn leave_bays(edges: [Int], from: Int, to: Int, face: Int) -> Bool {
  edges.size >= 2 and every i in 2..edges.size - 1 {
    max(edges[i - 1], from + face) + face < edges[i] and max(edges[i - 1], from) + 2 * face < to
  }
}

// Each seam has room for its own timber, and the floor has room for one below them all.
pub spec fn leave_room(division: Division, hole: Rect, face: Int, has_sill: Bool) -> Bool {
  (ys, floor) = (division.ys, hole.y + hole.height)
  leave_bays(division.xs, hole.x, hole.x + hole.width, face)
    and leave_bays(ys, hole.y, floor, face)
    and (not has_sill
      or every i in 1..ys.size - 1 { max(ys[i] - face / 2, hole.y) + 2 * face <= floor })
}

pub fn supports_for(
  hole: Rect,
  division: Division,
  post: Int?,
  face: Span,
  has_sill: Bool,
) -> List<Support> {
  proved require 2 <= face < min(hole.width, hole.height)
  proved require hole.x + hole.width <= most_marks and hole.y + hole.height <= most_marks
  proved require leave_room(division, hole, face, has_sill)
  proved require if post is some(x) {
    division.xs.size == 2 or division.xs[1..division.xs.size - 1].has(x)
  }

  proved require if post is some(x) { hole.x + face <= x <= hole.x + hole.width - face }
  claim every support in result { is_fitted(support, hole, post, face) }
  claim every support in result { is_called_for(support, hole, division, face, has_sill) }
  claim fit_together(result, hole, post)
  claim back_seams(result, hole, division, face, has_sill)
  claim never panics

  // Two timbers can't cross, so a level seam or the floor has one in each bay between the uprights.
  uprights = upright_middles(hole, division, post, face).map(x => upright(x, hole, post, face))
  bays = bays_between(uprights, hole)
  var supports = copy uprights
  for i in 1..division.ys.size - 1 {
    invariant supports.size >= uprights.size and supports[..uprights.size] == uprights
    invariant every support in supports { is_fitted(support, hole, post, face) }
    invariant every support in supports { is_called_for(support, hole, division, face, has_sill) }
    invariant keep_clear(supports)
    invariant every it in supports { is_standing(it) or spans_bay(it.rect, hole, uprights) }
    invariant are_free_below(
      if i == 1 { hole.y } else { max(division.ys[i - 1] - face / 2, hole.y) + face },
      bays,
      supports,
    )

    invariant every x: Int {
      every y: Int {
        every k in 1..i {
          if division.ys[k] - face / 2 <= y <= division.ys[k] + face / 2 {
            is_backed(x, y, hole, supports)
          }
        }
      }
    }

    top = middle_for(division.ys[i], hole.y, hole.bottom(), face) - face / 2
    add_row(edit supports, :rail, bays, top, face)
  }

  if has_sill {
    add_row(edit supports, :sill, bays, hole.bottom() - face, face)
  }

  supports
}

// Puts a level timber across each bay.
inline fn add_row(edit supports: List<Support>, role: Role, bays: [Rect], top: Int, face: Span) {
  proved require keep_clear(supports)
    and are_free_below(top, bays, supports)
    and run_rightward(bays)

  row = bays.map(bay => Support {
    role,
    rect: Rect { ..bay, y: top, height: face },
    length: bay.width,
  })

  proof row_keeps_clear(row, supports, bays, top)
  supports += row
}

// No support is in any of the bays, from `top` down.
spec fn are_free_below(top: Int, bays: [Rect], supports: [Support]) -> Bool {
  every it in supports {
    every bay in bays {
      it.rect.y + it.rect.height <= top or is_left_of(bay, it.rect) or is_left_of(it.rect, bay)
    }
  }
}

proof fn row_keeps_clear(row: [Support], supports: [Support], bays: [Rect], top: Int) {
  require keep_clear(supports) and are_free_below(top, bays, supports) and run_rightward(bays)
  require row.size == bays.size
  require every i, it in row {
    (it.rect.x, it.rect.y, it.rect.width) == (bays[i].x, top, bays[i].width)
  }

  claim keep_clear(supports + row)
}

inline fn upright(middle: Int, hole: Rect, post: Int?, face: Span) -> Support {
  Support {
    role: if post == middle { :post } else { :upright },
    rect: Rect { ..hole, x: middle - face / 2, width: face },
    length: hole.height,
  }
}

// What the uprights leave of the opening. There's no bay beside one that's against the side.
fn bays_between(uprights: [Support], hole: Rect) -> List<Rect> {
  proved require hole.x + hole.width <= most_marks
  proved require every it in uprights {
    is_standing(it) and hole.x <= it.rect.x <= hole.x + hole.width - it.rect.width
  }

  proved require every i in 0..uprights.size {
    every j in 0..i { is_left_of(uprights[j].rect, uprights[i].rect) }
  }

  claim every bay in result { is_bay(bay, hole, uprights) }
  claim run_rightward(result)
  claim every x in hole.x..=hole.x + hole.width { is_in_bay_or_upright(x, result, uprights) }

  var bays = List<Rect>(), left: Int = hole.x
  for done, it in uprights {
    invariant left
      == if done == 0 { hole.x } else { uprights[done - 1].rect.x + uprights[done - 1].rect.width }

    if left < it.rect.x { bays.push(Rect { ..hole, x: left, width: it.rect.x - left }) }
    left = it.rect.right()
  }

  if left < hole.right() {
    bays.push(Rect { ..hole, x: left, width: hole.right() - left })
  }

  bays
}

spec fn is_left_of(a: Rect, b: Rect) -> Bool { a.x + a.width <= b.x }

spec fn run_rightward(rects: [Rect]) -> Bool {
  every i in 0..rects.size {
    every j in 0..i { is_left_of(rects[j], rects[i]) }
  }
}

spec fn is_bay(bay: Rect, hole: Rect, uprights: [Support]) -> Bool {
  hole.x <= bay.x <= hole.x + hole.width - bay.width
    and spans_bay(bay, hole, uprights)
    and every it in uprights { is_left_of(bay, it.rect) or is_left_of(it.rect, bay) }
}

spec fn is_in_bay_or_upright(x: Int, bays: [Rect], uprights: [Support]) -> Bool {
  (any bay in bays { bay.x <= x <= bay.x + bay.width })
    or any it in uprights { it.rect.x <= x <= it.rect.x + it.rect.width }
}

// One for each upright seam. A post has one of those, or else there are none.
inline fn upright_middles(hole: Rect, division: Division, post: Int?, face: Span) -> List<Int> {
  if post is some(x) and division.xs.size == 2 { return [x] }

  division.xs[1..division.xs.size - 1].map(seam => middle_for(seam, hole.x, hole.right(), face))
}

// With a wide overlap and a narrow sheet, a seam can fall on the wall or just off it. Its timber
// then goes against that side of the opening.
inline fn middle_for(seam: Int, from: Int, to: Int, face: Span) -> Int {
  seam.clamp(from + face / 2, to - face + face / 2)
}
