// Looks for seams that take fewer sheets, by trying one panel's at a time and packing the house.
// It only proposes them, so like a strategy, it can cost plywood but can't spoil a shutter.
import ./geometry { Rect }
import ./job { Job }
import ./moving { move_seams }
import ./packing { pack_by }
import ./panel { Panel, lay_out }
import ./proposals { proposals }
import ./seams { Division, divides, steps_are_edges }
import ./sheet { Piece, Sheet }
import ./soundness { is_laid_out }
import ./stock { fits }
import ./strategy { Strategy, all_strategies }

// The search stops after a fixed amount of work, and not by the clock, so that a house always gets
// the same plan. This takes 0.1 to 0.2 s, and thirty times as much saves up to 4% more.
const most_work = 6_000_000

// A panel's parts are sized to fit this many of the largest offcuts.
const most_offcuts_tried = 4

// A way to cut a panel, with the pieces for all of its copies.
data Choice { division: Division, pieces: List<Piece> }

// Lower is better. After the count of sheets, it favors some that are full and some nearly empty,
// since it often takes several moves to free one.
type Score = (Int, F64)

// A choice for each panel, and how well they pack by one strategy.
data Layout { choices: List<Choice>, strategy: Strategy, score: Score }

spec fn are_laid_out(panels: [Panel], job: Job) -> Bool {
  every panel in panels { is_laid_out(panel, job) and not job.lacks_overlap() }
}

spec fn can_be_cut(choice: Choice, job: Job) -> Bool {
  every piece in choice.pieces { fits(piece.width, piece.height, job.stock()) }
}

spec fn can_be_packed(choices: [Choice], count: Int, job: Job) -> Bool {
  choices.size == count and every choice in choices { can_be_cut(choice, job) }
}

// Returns seams for each panel, which are its own if it needn't move.
pub fn search_seams(panels: [Panel], piece_count: Size, job: Job) -> List<Division> {
  proved require are_laid_out(panels, job)
  claim result.size == panels.size
  claim terminates
  claim never panics except [prelude.Slice.sum]

  // The first search knows of no entered or kept seams. While it agrees with them all, it stands,
  // so entering or keeping a seam where it already is doesn't send the search another way. That
  // needs no press, and leaves the other openings free. But it's no promise, since in a house that
  // has grown, the second search goes by what's been kept. `keep_seams` makes up for that.
  free = panels.map(it => if it.seaming == :equal { it } else { lay_out(it.opening, job) })
  found = search(free, piece_count, job)
  for index, panel in panels {
    if panel.seaming != :equal and found[index] != panel.division {
      return search(panels, piece_count, job)
    }
  }

  found
}

fn search(panels: [Panel], piece_count: Size, job: Job) -> List<Division> {
  proved require are_laid_out(panels, job)
  claim result.size == panels.size

  equal = panels.map(panel => choice_of(panel.division, panel, job))
  uneven = panels.map(panel => choice_of(most_uneven(panel, job), panel, job))
  if uneven == equal { return equal.map(choice => choice.division) }

  // A trial packs the house, which tries each piece in each offcut, and takes a little work
  // besides.
  trials = most_work / (piece_count + 1) / (piece_count + 60)
  var trials_left: Size = trials / 4
  starts = starting_points(uneven, equal, edit trials_left, job)

  trials_left = trials
  var best = copy starts.first() else return equal.map(choice => choice.division)
  for start in starts {
    invariant can_be_packed(best.choices, panels.size, job)

    var layout = copy start
    loop {
      invariant can_be_packed(layout.choices, panels.size, job)
      decreases trials_left

      if not improve(edit layout, panels, edit trials_left, job) { break }
    }

    if layout.score < best.score { best = layout }
  }

  trials_left = trials / 2
  for strategy in [best.strategy].list() + all_strategies() {
    invariant can_be_packed(best.choices, panels.size, job)

    put_back(edit best, equal, strategy, edit trials_left, job)
  }

  best.choices.map(choice => choice.division)
}

// The seams that leave the smallest part, which is the likeliest to share a sheet.
fn most_uneven(panel: Panel, job: Job) -> Division {
  proved require is_laid_out(panel, job) and not job.lacks_overlap()
  claim divides(result, panel.width, panel.height, job.stock())

  var best = copy panel.division, least = Int.max_value()
  for division in proposals(panel, [], job) {
    smallest = cells_of(division, panel, job).map(cell => cell.area()).min() else continue
    if smallest < least and move_seams(panel, division, job) is not none {
      (best, least) = (division, smallest)
    }
  }

  best
}

// Both sets of choices with each strategy, as far as the trials go, with the best first.
fn starting_points(
  uneven: [Choice],
  equal: [Choice],
  edit trials_left: Size,
  job: Job,
) -> List<Layout> {
  proved require can_be_packed(uneven, equal.size, job) and can_be_packed(equal, equal.size, job)
  claim every start in result { can_be_packed(start.choices, equal.size, job) }

  var starts = List<Layout>()
  for strategy in all_strategies() {
    for choices in [uneven, equal] {
      if layout_of(choices.list(), strategy, edit trials_left, job) is some(start) {
        starts.push(start)
      }
    }
  }

  starts.sort_with((a, b) => a.score < b.score)
  starts
}

// Goes once through the panels, and returns whether another round might help.
fn improve(edit layout: Layout, panels: [Panel], edit trials_left: Size, job: Job) -> Bool {
  proved require are_laid_out(panels, job) and can_be_packed(layout.choices, panels.size, job)
  claim can_be_packed(layout.choices, panels.size, job)
  claim if result { trials_left < old trials_left }

  var is_better = false
  for index, panel in panels {
    if panel.parts.size == 1 or panel.seaming != :equal { continue }

    gaps = gaps_without(index, layout, edit trials_left, job) else return false
    for division in [panel.division] + proposals(panel, gaps, job) {
      if division == layout.choices[index].division { continue }

      choices = with_choice(layout.choices, index, choice_of(division, panel, job))
      tried = layout_of(choices, layout.strategy, edit trials_left, job) else return false
      if tried.score < layout.score
          and (division == panel.division or move_seams(panel, division, job) is not none) {
        (layout, is_better) = (tried, true)
      }
    }
  }

  is_better
}

// The sides of the largest offcuts that the other panels leave.
fn gaps_without(index: Int, layout: Layout, edit trials_left: Size, job: Job) -> List<Int>? {
  proved require 0 <= index < layout.choices.size
    and can_be_packed(layout.choices, layout.choices.size, job)
  claim trials_left <= old trials_left

  others = layout.choices[..index] + layout.choices[index + 1..]
  sheets = try trial(others, layout.strategy, edit trials_left, job)
  offcuts = sheets.flat_map(sheet => sheet.offcuts).sorted_by(offcut => -offcut.area())
  largest = offcuts[..min(offcuts.size, most_offcuts_tried)]
  largest.flat_map(offcut => [Int(offcut.width), Int(offcut.height)])
}

// Gives each panel its equal parts again, if that takes no more sheets.
fn put_back(
  edit layout: Layout,
  equal: [Choice],
  strategy: Strategy,
  edit trials_left: Size,
  job: Job,
) {
  proved require can_be_packed(equal, equal.size, job)
    and can_be_packed(layout.choices, equal.size, job)
  claim can_be_packed(layout.choices, equal.size, job)

  for index, choice in equal {
    if layout.choices[index] == choice { continue }

    choices = with_choice(layout.choices, index, choice)
    tried = layout_of(choices, strategy, edit trials_left, job) else return
    if tried.score.0 <= layout.score.0 { layout = tried }
  }
}

fn with_choice(take choices: List<Choice>, index: Int, take choice: Choice) -> List<Choice> {
  choices[index] = choice
  choices
}

// The pieces are in the plan's order, so the plan packs at least as well as any trial.
fn choice_of(division: Division, panel: Panel, job: Job) -> Choice {
  proved require divides(division, panel.width, panel.height, job.stock())
  claim can_be_cut(result, job)

  cells = cells_of(division, panel, job)
  pieces = List.filled_by(panel.opening.quantity * cells.size, i => {
    cell = cells[i % cells.size]
    Piece { label: "", opening_id: panel.opening.id, width: cell.width, height: cell.height }
  })

  Choice { division, pieces }
}

fn cells_of(division: Division, panel: Panel, job: Job) -> List<Rect> {
  proved require divides(division, panel.width, panel.height, job.stock())
  claim every cell in result { fits(cell.width, cell.height, job.stock()) }

  // `cells` needs this of the edges both ways.
  proof steps_are_edges(division.xs, panel.width)
  proof steps_are_edges(division.ys, panel.height)
  division.cells()
}

fn layout_of(
  take choices: List<Choice>,
  strategy: Strategy,
  edit trials_left: Size,
  job: Job,
) -> Layout? {
  proved require can_be_packed(choices, choices.size, job)
  claim trials_left <= old trials_left
  claim if result is some(layout) { layout.choices == choices and trials_left < old trials_left }

  sheets = try trial(choices, strategy, edit trials_left, job)
  areas = sheets.map(sheet => F64(sheet.placed.sum(placed => placed.rect.area())))
  Layout { choices, strategy, score: (sheets.size, -areas.sum(area => area * area)) }
}

// This is none once the trials have run out.
fn trial(choices: [Choice], strategy: Strategy, edit trials_left: Size, job: Job) -> List<Sheet>? {
  proved require can_be_packed(choices, choices.size, job)
  claim trials_left == old trials_left - if result is none { 0 } else { 1 }

  if trials_left == 0 { return none }

  trials_left -= 1
  pack_by(strategy, choices.flat_map(choice => choice.pieces), job.stock())
}
