// Looks for seams that take fewer sheets, by trying one panel's at a time and packing the house.
// It only proposes them, so like a strategy, it can cost plywood but can't spoil a shutter.
import ./job { Job }
import ./moving { move_seams }
import ./packing { pack_by }
import ./panel { Panel, lay_out }
import ./proposals { proposals }
import ./seams { Division }
import ./sheet { Piece, Sheet }
import ./stock { Stock }
import ./strategy { Strategy, all_strategies }

// The search stops after a fixed amount of work, and not by the clock, so that a house always gets
// the same plan. This takes 0.1 to 0.2 s, and thirty times as much saves under 2% more.
const most_work = 6_000_000

// A panel's parts are sized to fit this many of the largest offcuts.
const most_offcuts_tried = 4

// A way to cut a panel, with the pieces for all of its copies.
data Choice { division: Division, pieces: List<Piece> }

// Lower is better. After the count of sheets, it favors some that are full and some nearly empty,
// since it often takes several moves to free one.
type Score = (Int, F64)

// A choice for each panel, and how well they pack by one strategy.
data Layout { choices: List<Choice>, strategy: Strategy, score: Score }

type Packer { stock: Stock, trials_left: Size }

// Returns seams for each panel, which are its own if it needn't move.
pub fn search_seams(panels: [Panel], piece_count: Int, job: Job) -> List<Division> {
  // Entering a seam where it already is mustn't move the others, which may have been cut too. So
  // the first search is the one that found it, which knows of no entries.
  free = panels.map(it => if it.seaming == :entered { lay_out(it.opening, job) } else { it })
  found = search(free, piece_count, job)
  for index, panel in panels {
    if panel.seaming == :entered and found[index] != panel.division {
      return search(panels, piece_count, job)
    }
  }

  found
}

fn search(panels: [Panel], piece_count: Int, job: Job) -> List<Division> {
  equal = panels.map(panel => choice_of(panel.division, panel))
  uneven = panels.map(panel => choice_of(most_uneven(panel, job), panel))
  if uneven == equal { return equal.map(choice => choice.division) }

  // Each piece is tried in each offcut, and takes a little work besides.
  trials = most_work / ((piece_count + 1) * (piece_count + 60))
  var packer = Packer { stock: job.stock(), trials_left: trials / 4 }
  starts = starting_points([uneven, equal], edit packer)

  packer.trials_left = trials
  var best = copy starts.first() else return equal.map(choice => choice.division)
  for start in starts {
    var layout = copy start
    while improve(edit layout, panels, edit packer, job) {}
    if layout.score < best.score { best = layout }
  }

  packer.trials_left = trials / 2
  for strategy in [best.strategy].list() + all_strategies() {
    put_back(edit best, equal, strategy, edit packer)
  }

  best.choices.map(choice => choice.division)
}

// The seams that leave the smallest part, which is the likeliest to share a sheet.
fn most_uneven(panel: Panel, job: Job) -> Division {
  proposals(panel, [], job)
      .sorted_by(it => it.cells().map(cell => cell.area()).min() else 0)
      .first_where(it => move_seams(panel, it, job) is not none)
    else panel.division
}

// Each set of choices with each strategy, as far as the trials go, with the best first.
fn starting_points(sets: [List<Choice>], edit packer: Packer) -> List<Layout> {
  var starts = List<Layout>()
  for strategy in all_strategies() {
    for choices in sets {
      if packer.score(choices, strategy) is some(score) {
        starts.push(Layout { choices: copy choices, strategy, score })
      }
    }
  }

  starts.sort_with((a, b) => a.score < b.score)
  starts
}

// Goes once through the panels, and returns whether another round might help.
fn improve(edit layout: Layout, panels: [Panel], edit packer: Packer, job: Job) -> Bool {
  before = layout.score
  for index, panel in panels {
    if panel.parts.size == 1 or panel.seaming != :equal { continue }

    gaps = gaps_without(index, layout, edit packer) else return false
    for division in [panel.division] + proposals(panel, gaps, job) {
      if division == layout.choices[index].division { continue }

      choices = with_choice(layout.choices, index, choice_of(division, panel))
      score = packer.score(choices, layout.strategy) else return false
      if score < layout.score
          and (division == panel.division or move_seams(panel, division, job) is not none) {
        (layout.choices, layout.score) = (choices, score)
      }
    }
  }

  layout.score < before
}

// The sides of the largest offcuts that the other panels leave.
fn gaps_without(index: Int, layout: Layout, edit packer: Packer) -> List<Int>? {
  others = layout.choices[..index] + layout.choices[index + 1..]
  sheets = try packer.pack(others, layout.strategy)
  offcuts = sheets.flat_map(sheet => sheet.offcuts).sorted_by(offcut => -offcut.area())
  largest = offcuts[..min(offcuts.size, most_offcuts_tried)]
  largest.flat_map(offcut => [Int(offcut.width), Int(offcut.height)])
}

// Gives each panel its equal parts again, if that takes no more sheets.
fn put_back(edit layout: Layout, equal: [Choice], strategy: Strategy, edit packer: Packer) {
  for index, choice in equal {
    if layout.choices[index] == choice { continue }

    choices = with_choice(layout.choices, index, choice)
    score = packer.score(choices, strategy) else return
    if score.0 <= layout.score.0 { layout = Layout { choices, strategy, score } }
  }
}

fn with_choice(take choices: List<Choice>, index: Int, take choice: Choice) -> List<Choice> {
  choices[index] = choice
  choices
}

// The pieces are in the plan's order, so the plan packs at least as well as any trial.
fn choice_of(division: Division, panel: Panel) -> Choice {
  cells = division.cells()
  pieces = List.filled_by(panel.opening.quantity * cells.size, i => {
    cell = cells[i % cells.size]
    Piece { label: "", opening_id: panel.opening.id, width: cell.width, height: cell.height }
  })

  Choice { division, pieces }
}

// This is none once the trials have run out.
fn Packer.pack(edit self, choices: [Choice], strategy: Strategy) -> List<Sheet>? {
  if @trials_left == 0 { return none }

  @trials_left -= 1
  pack_by(strategy, choices.flat_map(choice => choice.pieces), @stock)
}

fn Packer.score(edit self, choices: [Choice], strategy: Strategy) -> Score? {
  sheets = try @pack(choices, strategy)
  areas = sheets.map(sheet => F64(sheet.placed.sum(placed => placed.rect.area())))
  (sheets.size, -areas.sum(area => area * area))
}
