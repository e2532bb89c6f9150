// The steps that tie a split to what soundness.stet asks of a panel. Nothing here runs, or has to
// be trusted.
part of splitting

import ./seams { fewest_columns, fewest_pieces }
import ./soundness {
  Stretch, are_in_reach, can_be_as_entered, can_keep_parts, fewest_as_entered, fits_as_entered,
  length_of, parts_along, parts_needed, post_under, size_in_marks, size_needed, stretches,
}
import ./stock { fits }

pub spec fn is_split_for(split: Split, opening: Opening, job: Job) -> Bool {
  can_be_cut(split, opening, job)
    and split.keeps_enough_overlap(opening.kind)
    and split.part_count() == parts_needed(opening, job)
    and (split.part_count() == 1) == fits_as_entered(opening, job)
    and if can_be_as_entered(opening, job) {
      (can_keep_parts(:upright, opening, job) and goes_as_entered(split, :upright, opening, job))
        or (can_keep_parts(:level, opening, job) and goes_as_entered(split, :level, opening, job))
    } else {
      is_untrimmed(split)
    }
}

// The runs and their trims make up the rounded panel, any seam across its width is on the post, and
// each part fits a sheet and is no sliver.
spec fn can_be_cut(split: Split, opening: Opening, job: Job) -> Bool {
  opaque

  (width, height) = size_in_marks(opening, job)
  post = post_under(job.overlap.ceil_div(job.units.mark), opening, job)
  (across, down) = (split.across, split.down)
  down.length + down.trim == height
    and fits_sheet(across, down, job)
    and if split.past_post is some(rest) {
      post == across.length + across.trim
        and across.length + across.trim + rest.length + rest.trim == width
        and fits_sheet(rest, down, job)
    } else {
      across.length + across.trim == width and (post is none or across.parts == 1)
    }
}

spec fn fits_sheet(across: Run, down: Run, job: Job) -> Bool {
  stock = job.stock()
  fits(across.length.ceil_div(across.parts), down.length.ceil_div(down.parts), stock)
    and (across.parts == 1 or across.length / across.parts >= stock.width / 2)
    and (down.parts == 1 or down.length / down.parts >= stock.width / 2)
}

spec fn is_untrimmed(split: Split) -> Bool {
  split.across.trim == 0 and split.down.trim == 0 and (split.past_post?.trim else 0) == 0
}

pub spec fn goes_as_entered(split: Split, way: Direction, opening: Opening, job: Job) -> Bool {
  (left, right, height) = stretches(way, opening, job)
  is_run_for(split.across, left)
    and is_run_for(split.down, height)
    and if split.past_post is some(rest) {
      right is some(it) and is_run_for(rest, it)
    } else {
      right is none
    }
}

spec fn is_run_for(run: Run, it: Stretch) -> Bool {
  (run.parts, run.length, run.length + run.trim) == (it.parts, length_of(it), it.rounded)
    and run.length.ceil_div(run.parts) <= it.figure
}

// No length is as much as a mark more than its figure on the tape.
spec fn are_in_step(sizes: Sizes, tape: Sizes) -> Bool {
  mark = sizes.per_mark
  1 <= mark
    and 2 * mark <= sizes.short <= sizes.long
    and is_in_step(sizes.width, tape.width, mark)
    and is_in_step(sizes.height, tape.height, mark)
    and if sizes.post is some(post) and tape.post is some(x) {
      is_in_step(post, x, mark) and is_in_step(sizes.width - post, tape.width - x, mark)
    }
}

spec fn is_in_step(length: Int, marks: Int, mark: Int) -> Bool {
  1 <= marks <= most_marks and 1 <= length < (marks + 1) * mark
}

// This way is allowed, no other has fewer parts, and it leaves enough of each overlap.
spec fn is_choice(way: Direction, sizes: Sizes, tape: Sizes, grain: Grain, kind: Kind) -> Bool {
  require are_in_step(sizes, tape)

  split = split_along(way, sizes, tape, grain)
  allows(grain, way)
    and split.keeps_enough_overlap(kind)
    and (grain == :level
      or split.part_count() <= split_along(:upright, sizes, tape, grain).part_count())
    and (grain == :upright
      or split.part_count() <= split_along(:level, sizes, tape, grain).part_count())
}

proof fn splits_as_entered(way: Direction, opening: Opening, job: Job) {
  spec entered = as_entered(opening, job)
  spec tape = on_tape(opening, job)
  claim are_in_step(entered, tape)
  spec split = split_along(way, entered, tape, job.grain)
  claim if allows(job.grain, way) { goes_as_entered(split, way, opening, job) }
  claim split.part_count() == parts_along(way, opening, job)
  claim if allows(job.grain, way) { can_be_cut(split, opening, job) }
  claim (split.part_count() == 1) == fits_whole(way, entered)
  claim if split.part_count() == 1 and allows(job.grain, way) {
    split.keeps_enough_overlap(opening.kind)
  }

  claim if allows(job.grain, way) {
    split.keeps_enough_overlap(opening.kind) == are_in_reach(way, opening, job)
  }

  (needed, rounded) = (size_needed(opening, job), size_in_marks(opening, job))
  prove (entered.width, entered.height) == needed and (tape.width, tape.height) == rounded
  prove tape.post == post_under(job.overlap.ceil_div(job.units.mark), opening, job)
  prove (entered.post is none) == (tape.post is none)
  prove (split.part_count() == 1) == (split.columns() == 1 and split.down.parts == 1)
}

spec fn fits_whole(way: Direction, sizes: Sizes) -> Bool {
  (across, along) = if way == :upright {
    (sizes.width, sizes.height)
  } else {
    (sizes.height, sizes.width)
  }

  across <= sizes.short and along <= sizes.long
}

proof fn splits_on_tape(way: Direction, opening: Opening, job: Job) {
  spec entered = as_entered(opening, job)
  spec tape = on_tape(opening, job)
  spec stock = job.stock()
  claim are_in_step(tape, tape)
  spec split = split_along(way, tape, tape, job.grain)
  claim is_untrimmed(split)
  claim if allows(job.grain, way) { can_be_cut(split, opening, job) }
  claim if split.part_count() == 1 { fits_whole(way, entered) }
  claim split.part_count()
    == if way == :upright {
      fewest_columns(tape.width, tape.post, stock.width) * tape.height.ceil_div(stock.length)
    } else {
      fewest_columns(tape.width, tape.post, stock.length) * tape.height.ceil_div(stock.width)
    }

  prove (tape.short, tape.long) == (stock.width, stock.length)
  spec widest = if way == :upright { stock.width } else { stock.length }
  prove split.columns() == fewest_columns(tape.width, tape.post, widest)
}

// Whichever way `best_split` picks is right, and it picks none only if two marks aren't enough.
proof fn choices_as_entered(opening: Opening, job: Job) {
  spec entered = as_entered(opening, job)
  spec tape = on_tape(opening, job)
  claim are_in_step(entered, tape)
  claim every way: Direction {
    if is_choice(way, entered, tape, job.grain, opening.kind) {
      is_split_for(split_along(way, entered, tape, job.grain), opening, job)
    }
  }

  claim can_be_as_entered(opening, job)
    == (is_choice(:upright, entered, tape, job.grain, opening.kind)
      or is_choice(:level, entered, tape, job.grain, opening.kind))
  claim can_be_as_entered(opening, job) or not fits_as_entered(opening, job)

  splits_as_entered(:upright, opening, job)
  splits_as_entered(:level, opening, job)
  prove is_choice(:upright, entered, tape, job.grain, opening.kind)
    == can_keep_parts(:upright, opening, job)
  prove is_choice(:level, entered, tape, job.grain, opening.kind)
    == can_keep_parts(:level, opening, job)
  prove (fewest_as_entered(opening, job) == 1) == fits_as_entered(opening, job)
  prove if can_be_as_entered(opening, job) {
    parts_needed(opening, job) == fewest_as_entered(opening, job)
  }
}

proof fn choices_on_tape(opening: Opening, job: Job) {
  require not can_be_as_entered(opening, job) and not fits_as_entered(opening, job)

  spec tape = on_tape(opening, job)
  claim are_in_step(tape, tape)
  claim every way: Direction {
    if is_choice(way, tape, tape, job.grain, opening.kind) {
      is_split_for(split_along(way, tape, tape, job.grain), opening, job)
    }
  }

  claim is_choice(:upright, tape, tape, job.grain, opening.kind)
    or is_choice(:level, tape, tape, job.grain, opening.kind)

  splits_on_tape(:upright, opening, job)
  splits_on_tape(:level, opening, job)
  prove tape.post == post_under(job.overlap.ceil_div(job.units.mark), opening, job)
  prove parts_needed(opening, job) == fewest_pieces(tape.width, tape.height, tape.post, job.stock())
  prove every way: Direction {
    if is_choice(way, tape, tape, job.grain, opening.kind) {
      split_along(way, tape, tape, job.grain).part_count() == parts_needed(opening, job)
    }
  }
}
