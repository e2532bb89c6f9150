// Where a panel that's too large for a sheet is split.
import ./geometry { Rect, is_covered, tile }
import ./length { Span, most_marks }
import ./spacing { equal_steps, step_at, steps_across, steps_ascend }
import ./splitting { Run, Split }
import ./stock { Stock, fits }

// The edges of a panel's pieces, from its left and from its top. All but the first and the last of
// each list are seams.
pub data Division { xs: List<Int>, ys: List<Int> }

pub fn Division.piece_count(self) -> Int { (@xs.size - 1) * (@ys.size - 1) }

// Which of a division's seams have to meet the conditions. With `changed`, the upright ones may
// stay as they are in equal parts while the level ones move, or the other way around.
pub type Judged = every_seam | changed

// The rectangles between the seams, in reading order.
pub fn Division.cells(self) -> List<Rect> {
  proved require are_edges(@xs) and are_edges(@ys)
  claim never panics
  claim are_cells(result, @xs, @ys)

  columns = @xs.size - 1
  List.filled_by(@piece_count(), i => {
    (column, row) = (i % columns, i / columns)
    (x, y) = (@xs[column], @ys[row])
    Rect { x, y, width: @xs[column + 1] - x, height: @ys[row + 1] - y }
  })
}

pub spec fn are_edges(edges: [Int]) -> Bool {
  2 <= edges.size <= most_marks + 1
    and every i in 1..edges.size { 0 <= edges[i - 1] < edges[i] <= most_marks }
}

pub proof fn steps_are_edges(edges: [Int], length: Span) {
  require steps_across(edges, 0, length, length)
  claim are_edges(edges)
}

pub spec fn are_cells(cells: [Rect], xs: [Int], ys: [Int]) -> Bool {
  columns = xs.size - 1
  columns >= 1
    and cells.size == columns * (ys.size - 1)
    and every i, cell in cells { is_cell(cell, i % columns, i / columns, xs, ys) }
}

pub spec fn is_cell(cell: Rect, column: Int, row: Int, xs: [Int], ys: [Int]) -> Bool {
  0 <= column < xs.size - 1
    and 0 <= row < ys.size - 1
    and (cell.x, cell.x + cell.width) == (xs[column], xs[column + 1])
    and (cell.y, cell.y + cell.height) == (ys[row], ys[row + 1])
}

pub proof fn cells_tile(cells: [Rect], xs: [Int], ys: [Int], width: Int, height: Int) {
  require are_cells(cells, xs, ys)
  require steps_across(xs, 0, width, width) and steps_across(ys, 0, height, height)
  claim tile(cells, width, height)

  columns = xs.size - 1
  steps_ascend(xs, 0, width, width)
  steps_ascend(ys, 0, height, height)

  prove every x in 0..width {
    every y in 0..height { is_covered(x, y, cells) }
  } by {
    spec (column, row) = (step_at(xs, x), step_at(ys, y))
    spec i = row * columns + column
    prove 0 <= i < cells.size and i % columns == column and i / columns == row
  }
}

// The pieces make up the whole panel with no gap or overlap, and each can be cut from a sheet.
pub spec fn divides(division: Division, width: Int, height: Int, stock: Stock) -> Bool {
  (xs, ys) = (division.xs, division.ys)
  steps_across(xs, 0, width, width)
    and steps_across(ys, 0, height, height)
    and every column in 1..xs.size {
      every row in 1..ys.size {
        fits(xs[column] - xs[column - 1], ys[row] - ys[row - 1], stock)
      }
    }
}

// No piece is under half of a sheet's shorter side, unless it's all that there is between the
// panel's edges, or beside the post.
pub spec fn has_no_sliver(edges: [Int], post: Int?, stock: Stock) -> Bool {
  every i in 1..edges.size {
    edges[i] - edges[i - 1] >= min(stock.width, stock.length) / 2
      or ((i == 1 or post == edges[i - 1]) and (i == edges.size - 1 or post == edges[i]))
  }
}

// The fewest pieces in rows and columns, with the grain running one way in all of them, and a seam
// on any post if there's more than one column.
pub spec fn fewest_pieces(width: Int, height: Int, post: Int?, stock: Stock) -> Int {
  opaque

  upright = fewest_columns(width, post, stock.width) * height.ceil_div(stock.length)
  level = fewest_columns(width, post, stock.length) * height.ceil_div(stock.width)
  match stock.grain {
    :upright => upright
    :level => level
    :either => min(upright, level)
  }
}

pub spec fn fewest_columns(width: Int, post: Int?, widest: Span) -> Int {
  if post is some(x) and width > widest { return x.ceil_div(widest) + (width - x).ceil_div(widest) }

  width.ceil_div(widest)
}

spec fn is_part_of(size: Int, run: Run) -> Bool {
  0 < run.length / run.parts <= size <= run.length.ceil_div(run.parts)
}

pub spec fn follows_split(division: Division, split: Split) -> Bool {
  (xs, ys, across, down) = (division.xs, division.ys, split.across, split.down)
  steps_across(xs, 0, split.width(), split.width())
    and steps_across(ys, 0, down.length, down.length)
    and xs.size == across.parts + (split.past_post?.parts else 0) + 1
    and ys.size == down.parts + 1
    and xs[across.parts] == across.length
    and (every i in 1..xs.size {
      is_part_of(
        xs[i] - xs[i - 1],
        if i <= across.parts { across } else { split.past_post else across },
      )
    })
    and every i in 1..ys.size { is_part_of(ys[i] - ys[i - 1], down) }
}

// The pieces are equal, and not a full sheet and the rest, which could leave a sliver too narrow
// to fasten.
pub fn divide(split: Split) -> Division {
  proved require split.width() <= most_marks
  claim never panics
  claim follows_split(result, split)

  var xs = equal_steps(0, split.across.length, split.across.parts)
  if split.past_post is some(rest) {
    xs.extend(equal_steps(split.across.length, split.width(), rest.parts)[1..])
  }

  Division { xs, ys: equal_steps(0, split.down.length, split.down.parts) }
}
