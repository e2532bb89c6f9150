// When an entered seam or kept ones are used, and where they then are.
part of soundness

// An entered seam is used when, and only when, it can be, and failing that, so are kept ones. Just
// such a panel is marked as entered or kept.
pub spec fn follows_pins(panel: Panel, job: Job) -> Bool {
  opaque

  entered: Pin? = if panel.opening.seam is some(seam) { :entered(seam) } else { none }
  kept: Pin? = if panel.opening.kept is some(seams) { :kept(seams) } else { none }
  follows_pin(entered, :entered, panel, job)
    and (panel.seaming == :entered or follows_pin(kept, :kept, panel, job))
}

// `seaming` marks a panel that uses this pin.
spec fn follows_pin(pin: Pin?, seaming: Seaming, panel: Panel, job: Job) -> Bool {
  it = pin else return panel.seaming != seaming
  if panel.seaming == seaming { is_pinned_by(it, panel, job) } else { cannot_use(it, panel, job) }
}

// The panel is in equal parts, and has no entered or kept seams that could be used instead.
pub spec fn is_last_resort(panel: Panel, job: Job) -> Bool {
  panel.seaming == :equal and follows_pins(panel, job)
}

pub spec fn is_pinned_by(pin: Pin, panel: Panel, job: Job) -> Bool {
  may_use(pin, panel, job) and is_cut_at(pin, panel, job)
}

pub spec fn cannot_use(pin: Pin, panel: Panel, job: Job) -> Bool {
  not may_use(pin, panel, job) or any other: Panel {
    has_same_frame(other, panel) and is_cut_at(pin, other, job) and cannot_be_fastened(other, job)
  }
}

// The pin meets every condition, apart from that the holes can be placed.
spec fn may_use(pin: Pin, panel: Panel, job: Job) -> Bool {
  (xs, ys) = edges_for(pin, panel, job)
  match pin {
    :entered(_) => post_under(panel.hole.x, panel.opening, job) is none
      and panel.parts.size == 2
      and meets_conditions(xs, ys, :every_seam, panel, job)
    :kept(_) => meets_conditions(xs, ys, :changed, panel, job)
  }
}

spec fn is_cut_at(pin: Pin, panel: Panel, job: Job) -> Bool {
  (xs, ys) = edges_for(pin, panel, job)
  panel.division.xs == xs and panel.division.ys == ys
}

// The edges that a panel would have with this pin.
pub spec fn edges_for(pin: Pin, panel: Panel, job: Job) -> ([Int], [Int]) {
  (hole, mark) = (panel.hole, job.units.mark)
  match pin {
    :entered(seam) => match seam.direction {
      :upright => ([0, hole.x + seam.distance.ceil_div(mark), panel.width], [0, panel.height])
      :level => ([0, panel.width], [0, hole.y + seam.distance.ceil_div(mark), panel.height])
    }
    :kept(kept) => (
      [0] + kept.upright.map(it => hole.x + it.ceil_div(mark)) + [panel.width],
      [0] + kept.level.map(it => hole.y + it.ceil_div(mark)) + [panel.height],
    )
  }
}
