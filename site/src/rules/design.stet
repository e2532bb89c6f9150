// An opening's panel: with the seams that one of its pins gives it, or else in equal parts.
import ./job { Job, KeptDistance, Opening, Pin, Seam, SeamDistance }
import ./length { Position, Span, Units }
import ./moving { Objection, objection_to, recut }
import ./panel { NoPlacing, Panel, Seaming, fasten, lay_out }
import ./seams { Division, Judged }
import ./soundness {
  cannot_be_fastened, cannot_use, edges_for, follows_pins, has_same_frame, is_laid_out,
  is_last_resort, is_pinned_by, is_safe_and_even,
}
import ./stock { Direction }

pub data LacksOverlap {}

pub fn design(opening: Opening, job: Job) -> Panel {
  claim (fails LacksOverlap(_)) == job.lacks_overlap()
  claim if fails NoPlacing(it) {
    it.panel.opening == opening
      and cannot_be_fastened(it.panel, job)
      and is_last_resort(it.panel, job)
  }

  claim if succeeds { result.opening == opening and is_safe_and_even(result, job) }
  claim if succeeds { result.seaming != :moved and follows_pins(result, job) }
  claim never panics

  if job.lacks_overlap() { fail LacksOverlap {} }

  equal = lay_out(opening, job)
  for pin in opening.pins() {
    if try_pin(pin, equal, job) is :used(panel) { return panel }
  }

  fasten(equal, job)
}

// Why one of the opening's pins isn't used. With too little overlap, there's no panel to judge by.
pub fn objection_to_pin(pin: Pin, opening: Opening, job: Job) -> Objection? {
  if job.lacks_overlap() { return none }

  equal = lay_out(opening, job)
  for earlier in opening.pins() {
    if earlier == pin { break }
    if try_pin(earlier, equal, job) is :used(_) { return :has_entry }
  }

  if try_pin(pin, equal, job) is :unused(it) { it } else { none }
}

type Verdict = used(Panel) | unused(Objection)

// `equal` is the panel in equal parts.
fn try_pin(pin: Pin, equal: Panel, job: Job) -> Verdict {
  proved require is_laid_out(equal, job) and equal.seaming == :equal and not job.lacks_overlap()
  claim if result is :used(panel) {
    is_safe_and_even(panel, job) and has_same_frame(panel, equal) and is_pinned_by(pin, panel, job)
  }

  claim if result is :used(panel) {
    panel.seaming == if pin is :entered(_) { :entered } else { :kept }
  }

  claim if result is :unused(_) { cannot_use(pin, equal, job) }
  claim never panics

  if pin is :entered(_) and objection_to_entering(equal, job.units) is some(it) {
    return :unused(it)
  }

  // Equal parts can always be kept, but a seam that's entered where the equal one is gets judged.
  (seaming, judged): (Seaming, Judged) = match pin {
    :entered(_) => (:entered, :every_seam)
    :kept(_) => (:kept, :changed)
  }

  division = division_for(pin, equal, job.units)
  prove division.xs == edges_for(pin, equal, job).0 and division.ys == edges_for(pin, equal, job).1
  if objection_to(division, judged, equal, job) is some(it) { return :unused(it) }

  :used(recut(equal, division, seaming, job) catch _ { return :unused(:no_placing) })
}

// Why no seam can be entered for this panel, wherever it's put.
fn objection_to_entering(panel: Panel, units: Units) -> Objection? {
  if panel.post(units) is not none { return :has_post }

  if panel.parts.size == 2 { none } else { :part_count(panel.parts.size) }
}

fn division_for(pin: Pin, panel: Panel, units: Units) -> Division {
  match pin {
    :entered(Seam { direction: :upright, distance }) => division_at([distance], [], panel, units)
    :entered(Seam { direction: :level, distance }) => division_at([], [distance], panel, units)
    :kept(kept) => division_at(kept.upright, kept.level, panel, units)
  }
}

fn division_at(
  upright: [KeptDistance],
  level: [KeptDistance],
  panel: Panel,
  units: Units,
) -> Division {
  Division {
    xs: edges_at(upright, panel.hole.x, panel.width, units),
    ys: edges_at(level, panel.hole.y, panel.height, units),
  }
}

fn edges_at(distances: [KeptDistance], from: Position, length: Span, units: Units) -> List<Int> {
  [0].list() + distances.map(it => from + it.ceil_div(units.mark)) + [Int(length)]
}

// The entry that would keep the panel's seam where it is. There's none for a seam on the wall.
pub fn seam_to_enter(panel: Panel, units: Units) -> Seam? {
  if objection_to_entering(panel, units) is not none { return none }

  second = panel.parts[1].rect
  (direction, marks) = if second.x > 0 {
    (Direction.upright, second.x - panel.hole.x)
  } else {
    (Direction.level, second.y - panel.hole.y)
  }

  Seam { direction, distance: try SeamDistance.of(marks * units.mark) }
}
