// What stands behind a panel's edges where there's no wall to fasten them to.
import ./geometry { Rect }
import ./length { Span }
import ./seams { Division }

// A post is already there. The others are 2×4s, which are fixed inside the opening with their wide
// face flush with the wall.
pub type Role = post | upright | rail | sill

// `length` runs to the middle of any support that this one meets, which leaves some to trim.
pub data Support { role: Role, rect: Rect, length: Span }

pub fn seams_of(edges: [Int]) -> [Int] { edges[1..edges.size - 1] }

// One support for each upright seam, and one for a post even if no seam falls on it.
pub fn uprights(hole: Rect, division: Division, post: Int?, face: Span) -> List<Support> {
  upright_middles(hole, division, post, face).map(x => Support {
    role: if post == x { :post } else { :upright },
    rect: Rect { ..hole, x: x - face / 2, width: face },
    length: hole.height,
  })
}

// Two timbers can't cross, so a level seam has one in each bay between the uprights.
pub fn rails(hole: Rect, division: Division, post: Int?, face: Span) -> List<Support> {
  stops = [hole.x] + upright_middles(hole, division, post, face) + [hole.right()]
  var supports = List<Support>()
  for seam in seams_of(division.ys) {
    y = middle_for(seam, hole.y, hole.bottom(), face)
    for i in 1..stops.size {
      length = stops[i] - stops[i - 1]
      rect = Rect { x: stops[i - 1], y: y - face / 2, width: length, height: face }
      supports.push(Support { role: :rail, rect, length })
    }
  }

  supports
}

pub fn sill(hole: Rect, face: Span) -> Support {
  Support {
    role: :sill,
    rect: Rect { ..hole, y: hole.bottom() - face, height: face },
    length: hole.width,
  }
}

// If there are upright seams, any post already has one of them.
fn upright_middles(hole: Rect, division: Division, post: Int?, face: Span) -> List<Int> {
  if post is some(x) and division.xs.size == 2 { return [x] }

  seams_of(division.xs).map(seam => middle_for(seam, hole.x, hole.right(), face))
}

// With a wide overlap and a narrow sheet, a seam can fall on the wall or just off it. Its timber
// then goes against that side of the opening.
fn middle_for(seam: Int, from: Int, to: Int, face: Span) -> Int {
  seam.clamp(from + face / 2, to - face + face / 2)
}
