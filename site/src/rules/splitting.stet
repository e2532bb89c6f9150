// How many parts a panel has, and how much of its overlap it gives back so that they fit the sheet.
//
// The opening and the overlap round up, and the sheet rounds down. That alone mustn't cost plywood,
// so the parts are counted from the lengths as entered, and stop at the sheet's edge.
import ./job { Job, Kind, Measure, Opening }
import ./length { Length, Position, Span, most_marks }
import ./stock { Direction, Grain, allows }

part splitting_lemmas

// The most marks that one overlap gives back.
const most_trim = 2

// A panel and its sheet, as entered or else as they're read off the tape. `per_mark` is the size of
// a mark in the same unit. `post` is how far from the left edge a post could carry a seam.
data Sizes {
  width: Length,
  height: Length,
  post: Length?,
  short: Length,
  long: Length,
  per_mark: Length,
}

// A length in marks that's cut into equal parts. It's `trim` short of its rounded size.
pub data Run { parts: Span, length: Span, trim: Position } where parts <= length

// With a seam on a post, `across` stops there, and `past_post` is the rest of the width.
pub data Split { across: Run, past_post: Run?, down: Run }

pub fn Split.width(self) -> Int { @across.length + (@past_post?.length else 0) }

fn Split.columns(self) -> Int { @across.parts + (@past_post?.parts else 0) }

pub fn Split.part_count(self) -> Int { @columns() * @down.parts }

// What the left and the top overlaps give back. Two that share a run give about the same.
pub fn Split.trims(self, kind: Kind) -> (Int, Int) {
  (
    if @past_post is none { @across.trim.ceil_div(2) } else { @across.trim },
    @down.trim.ceil_div(overlaps_down(kind)),
  )
}

pub fn choose_split(opening: Opening, job: Job) -> Split {
  claim is_split_for(result, opening, job)
  claim never panics

  (entered, tape) = (as_entered(opening, job), on_tape(opening, job))
  proof choices_as_entered(opening, job)
  if best_split(entered, tape, job.grain, opening.kind) is some(split) { return split }

  // Two marks aren't enough, so the panel is split on its rounded size.
  proof choices_on_tape(opening, job)
  best_split(tape, tape, job.grain, opening.kind)
    else panic("going by the tape, nothing is trimmed")
}

// A door has no overlap below it.
fn overlaps_down(kind: Kind) -> Int {
  if kind == :door { 1 } else { 2 }
}

fn as_entered(opening: Opening, job: Job) -> Sizes {
  Sizes {
    width: opening.width + 2 * job.overlap,
    height: opening.height + overlaps_down(opening.kind) * job.overlap,
    post: opening.usable_post().map(post => job.overlap + post),
    short: min(job.sheet_width, job.sheet_length),
    long: max(job.sheet_width, job.sheet_length),
    per_mark: job.units.mark,
  }
}

fn on_tape(opening: Opening, job: Job) -> Sizes {
  (units, stock) = (job.units, job.stock())
  overlap = Measure.overlap.marks(job.overlap, units)
  Sizes {
    width: Measure.opening.marks(opening.width, units) + 2 * overlap,
    height: Measure.opening.marks(opening.height, units) + overlaps_down(opening.kind) * overlap,
    post: opening.usable_post().map(post => overlap + Measure.opening.marks(post, units)),
    short: stock.width,
    long: stock.length,
    per_mark: 1,
  }
}

// Fewer parts are best, and then shorter seams to put timber behind. This is none if the fewest
// parts would take too much from an overlap.
fn best_split(sizes: Sizes, tape: Sizes, grain: Grain, kind: Kind) -> Split? {
  proved require are_in_step(sizes, tape)
  claim if result is some(it) {
    any way: Direction {
      is_choice(way, sizes, tape, grain, kind) and it == split_along(way, sizes, tape, grain)
    }
  }

  claim if result is none {
    not is_choice(:upright, sizes, tape, grain, kind)
      and not is_choice(:level, sizes, tape, grain, kind)
  }

  claim never panics

  ways = Direction.all.filter(way => allows(grain, way))
  splits = ways.map(way => split_along(way, sizes, tape, grain))
  fewest = try splits.map(it => it.part_count()).min()
  splits
    .filter(it => it.part_count() == fewest and it.keeps_enough_overlap(kind))
    .min_by(it => it.seam_length(sizes))
}

fn Split.keeps_enough_overlap(self, kind: Kind) -> Bool {
  (left, top) = @trims(kind)
  max(left, top) <= most_trim and (@past_post?.trim else 0) <= most_trim
}

// A seam on a post doesn't count.
fn Split.seam_length(self, sizes: Sizes) -> Int {
  uprights = @columns() - if @past_post is none { 1 } else { 2 }
  uprights * sizes.height + (@down.parts - 1) * sizes.width
}

fn split_along(way: Direction, sizes: Sizes, tape: Sizes, grain: Grain) -> Split {
  proved require are_in_step(sizes, tape)
  claim never panics

  (widest, tallest) = if way == :upright {
    (sizes.short, sizes.long)
  } else {
    (sizes.long, sizes.short)
  }

  (may_stand, may_lie) = (allows(grain, :upright), allows(grain, :level))
  down = run_of(sizes.height, tape.height, tallest, may_lie, sizes)
  if sizes.width > widest and sizes.post is some(post) and tape.post is some(x) {
    across = run_of(post, x, widest, may_stand, sizes)
    past_post = run_of(sizes.width - post, tape.width - x, widest, may_stand, sizes)
    return Split { across, past_post, down }
  }

  Split { across: run_of(sizes.width, tape.width, widest, may_stand, sizes), past_post: none, down }
}

// `marks` is `length` on the tape, and `longest` is the side of the sheet that it lies along. If
// its parts may go across the sheet, and fit that way, they have to on the tape too.
fn run_of(length: Length, marks: Int, longest: Length, may_cross: Bool, sizes: Sizes) -> Run {
  proved require 1 <= sizes.per_mark and 2 * sizes.per_mark <= sizes.short <= longest <= sizes.long
  proved require 1 <= marks <= most_marks and 1 <= length < (marks + 1) * sizes.per_mark
  claim never panics
  claim result.parts == length.ceil_div(longest) and result.length + result.trim == marks
  claim (result.parts == 1) == (length <= longest)
  claim result.length.ceil_div(result.parts) <= longest / sizes.per_mark
  spec is_crossing = may_cross and length <= length.ceil_div(longest) * sizes.short
  spec figure = (if is_crossing { sizes.short } else { longest }) / sizes.per_mark
  claim result.length == min(marks, result.parts * figure)
  claim result.length.ceil_div(result.parts) <= figure
  claim result.parts == 1 or result.length / result.parts >= sizes.short / sizes.per_mark / 2

  parts = length.ceil_div(longest)
  side = if may_cross and length <= parts * sizes.short { sizes.short } else { longest }
  prove marks >= (parts - 1) * (sizes.short / sizes.per_mark)
  kept = min(marks, parts * (side / sizes.per_mark))
  Run { parts, length: kept, trim: marks - kept }
}
