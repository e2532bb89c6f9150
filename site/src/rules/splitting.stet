// How many parts a panel has, and how much of its overlap it gives back so that they fit the sheet.
//
// The opening and the overlap round up, and the sheet rounds down. That alone mustn't cost plywood,
// so the parts are counted from the lengths as entered, and stop at the sheet's edge.
import ./stock { Direction, Grain, allows }

// The most marks that one overlap gives back.
const most_trim = 2

// A panel and its sheet, as entered or else as they're read off the tape. `per_mark` is the size of
// a mark in the same unit. `post` is how far from the left edge a post could carry a seam.
pub data Sizes { width: Int, height: Int, post: Int?, short: Int, long: Int, per_mark: Int }

// A length that's cut into equal parts. It's in marks, and is `trim` less than it was rounded up
// to.
pub data Run { parts: Int, length: Int, trim: Int }

// With a seam on a post, `across` stops there, and `past_post` is the rest of the width.
pub data Split { across: Run, past_post: Run?, down: Run }

pub fn Split.width(self) -> Int { @across.length + (@past_post?.length else 0) }

fn Split.columns(self) -> Int { @across.parts + (@past_post?.parts else 0) }

pub fn Split.part_count(self) -> Int { @columns() * @down.parts }

// What the left and the top overlaps give back. Two that share a run give about the same.
pub fn Split.trims(self, overlaps_down: Int) -> (Int, Int) {
  (
    if @past_post is none { @across.trim.ceil_div(2) } else { @across.trim },
    @down.trim.ceil_div(overlaps_down),
  )
}

pub fn choose_split(entered: Sizes, tape: Sizes, grain: Grain, overlaps_down: Int) -> Split {
  best_split(entered, tape, grain, overlaps_down)
    else best_split(tape, tape, grain, overlaps_down)
    else panic("going by the tape, nothing is trimmed")
}

// Fewer parts are best, and then shorter seams to put timber behind. This is none if the fewest
// parts would take too much from an overlap.
fn best_split(sizes: Sizes, tape: Sizes, grain: Grain, overlaps_down: Int) -> Split? {
  ways = Direction.all.filter(way => allows(grain, way))
  splits = ways.map(way => split_along(way, sizes, tape, grain))
  fewest = try splits.map(it => it.part_count()).min()
  splits
    .filter(it => it.part_count() == fewest and it.keeps_enough_overlap(overlaps_down))
    .min_by(it => it.seam_length(sizes))
}

fn Split.keeps_enough_overlap(self, overlaps_down: Int) -> Bool {
  (left, top) = @trims(overlaps_down)
  max(left, top) <= most_trim and (@past_post?.trim else 0) <= most_trim
}

// A seam on a post doesn't count.
fn Split.seam_length(self, sizes: Sizes) -> Int {
  uprights = @columns() - if @past_post is none { 1 } else { 2 }
  uprights * sizes.height + (@down.parts - 1) * sizes.width
}

fn split_along(way: Direction, sizes: Sizes, tape: Sizes, grain: Grain) -> Split {
  (widest, tallest) = if way == :upright {
    (sizes.short, sizes.long)
  } else {
    (sizes.long, sizes.short)
  }

  (may_stand, may_lie) = (allows(grain, :upright), allows(grain, :level))
  down = run_of(sizes.height, tape.height, tallest, may_lie, sizes)
  if sizes.width > widest and sizes.post is some(post) and tape.post is some(x) {
    across = run_of(post, x, widest, may_stand, sizes)
    past_post = run_of(sizes.width - post, tape.width - x, widest, may_stand, sizes)
    return Split { across, past_post, down }
  }

  Split { across: run_of(sizes.width, tape.width, widest, may_stand, sizes), past_post: none, down }
}

// `marks` is `length` on the tape, and `longest` is the side of the sheet that it lies along. If
// its parts may go across the sheet, and fit that way, they have to on the tape too.
fn run_of(length: Int, marks: Int, longest: Int, may_cross: Bool, sizes: Sizes) -> Run {
  parts = length.ceil_div(longest)
  side = if may_cross and length <= parts * sizes.short { sizes.short } else { longest }
  kept = min(marks, parts * (side / sizes.per_mark))
  Run { parts, length: kept, trim: marks - kept }
}
