// The places for a panel's seams that are worth a try, out of the thousands that are allowed.
import ./job { Job, Measure }
import ./length { Span, most_marks }
import ./moving { may_move_to }
import ./panel { Panel }
import ./seams { Division, are_edges, divides }
import ./soundness { is_laid_out }
import ./spacing { equal_steps }
import ./stock { Stock }
import ./timber { shortest_timber, timber_width }

// A part is tried at the width that lets two share a side of the sheet, and so on up to this many.
const most_sharing = 4

// Each makes one column or row as narrow as it can be, or just right to share a sheet, or else one
// of the `gaps` that other pieces leave. No two have parts of the same sizes.
pub fn proposals(panel: Panel, gaps: [Int], job: Job) -> List<Division> {
  proved require is_laid_out(panel, job)
  claim every it in result { divides(it, panel.width, panel.height, job.stock()) }
  claim never panics

  var found = List<Division>()
  if panel.seaming != :equal or panel.parts.size == 1 { return found }

  stock = job.stock()
  narrowest = Measure.narrowest.marks(job.narrowest, job.units)
  half_timber = timber_width(job.units) / 2
  sizes = [narrowest, max(panel.hole.x, panel.hole.y) + half_timber].list() + shares(stock) + gaps

  // Where there's level timber, an upright that isn't against the side has to leave room for it.
  var widths = copy sizes
  if panel.opening.kind == :door or panel.division.ys.size > 2 {
    widths.push(max(narrowest, panel.hole.x + shortest_timber(job.units) + half_timber))
  }

  var seen = Set<(List<Int>, List<Int>)>()
  for grain in stock.directions() {
    (widest, tallest) = if grain == :upright {
      (stock.width, stock.length)
    } else {
      (stock.length, stock.width)
    }

    across = ways_to_cut(panel.width, panel.post(job.units), widest, widths)
    down = ways_to_cut(panel.height, none, tallest, sizes)
    for xs in across {
      for ys in down {
        division = Division { xs, ys }
        if not may_move_to(division, panel, job) { continue }

        key = (steps(xs), steps(ys))
        if not seen.has(key) {
          seen.add(key)
          found.push(division)
        }
      }
    }
  }

  found
}

fn shares(stock: Stock) -> List<Int> {
  var sizes = List<Int>()
  for side in [stock.width, stock.length] {
    for sharing in 2..=most_sharing { sizes.push((side + stock.kerf) / sharing - stock.kerf) }
  }

  sizes
}

fn steps(edges: [Int]) -> List<Int> {
  proved require are_edges(edges)

  List.filled_by(edges.size - 1, i => edges[i + 1] - edges[i]).sorted()
}

// The edges of the fewest parts that are no longer than `limit`, for each size of the odd one out.
fn ways_to_cut(length: Span, post: Int?, limit: Span, sizes: [Int]) -> List<List<Int>> {
  proved require if post is some(x) { 0 < x < length }
  claim never panics

  stops: List<Int> = if post is some(x) and length > limit { [0, x, length] } else { [0, length] }
  var ways = Set<List<Int>>()
  for size in sizes {
    for is_first in [true, false] {
      var edges: List<Int> = [0]
      for i in 1..stops.size {
        edges.extend(cut(stops[i - 1], stops[i], limit, size, is_first)[1..])
      }

      ways.add(edges)
    }
  }

  ways.into_list()
}

// The first or the last part is as near to `size` as it can be, and the others are equal.
fn cut(from: Int, to: Int, limit: Span, size: Int, is_first: Bool) -> List<Int> {
  proved require 0 <= from < to <= most_marks
  claim result.size >= 1
  claim never panics

  others = (to - from).ceil_div(limit) - 1
  if others == 0 { return [from, to] }

  odd = size.clamp(to - from - others * limit, limit)
  if is_first {
    [from] + equal_steps(from + odd, to, others)
  } else {
    equal_steps(from, to - odd, others) + [to]
  }
}
