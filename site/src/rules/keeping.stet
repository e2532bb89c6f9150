// Holds seams where a plan has them, once their shutters have been cut.
import ./job { Job, KeptDistance, KeptSeams, Opening }
import ./length { Units }
import ./moving { objection_to_entry, seam_to_enter }
import ./panel { Panel }
import ./seams { Division }
import ./soundness { is_laid_out, keeps_to }

// A seam on a post never moves, so there's only something to keep if the panel has another.
pub fn can_keep(panel: Panel, units: Units) -> Bool {
  panel.parts.size > 2 or (panel.parts.size == 2 and panel.post(units) != panel.division.xs[1])
}

// Save plywood moves no seam that can't be kept.
pub proof fn what_moves_can_be_kept(equal: Panel, moved: Panel, job: Job) {
  require is_laid_out(equal, job) and is_laid_out(moved, job)
  require keeps_to(moved, equal, job) and moved != equal
  claim can_keep(equal, job.units) and can_keep(moved, job.units)
}

// The panel's opening, with its seams held where they are. A seam goes in its field if it can.
pub fn with_seams_held(panel: Panel, job: Job) -> Opening {
  entered = Opening { ..panel.opening, seam: seam_to_enter(panel, job.units), kept: none }
  if entered.seam is not none and objection_to_entry(entered, job) is none { return entered }

  Opening { ..panel.opening, seam: none, kept: seams_to_keep(panel, job.units) }
}

fn seams_to_keep(panel: Panel, units: Units) -> KeptSeams {
  Division { xs, ys } = panel.division
  KeptSeams {
    upright: distances(xs, panel.hole.x, units),
    level: distances(ys, panel.hole.y, units),
  }
}

fn distances(edges: [Int], from: Int, units: Units) -> List<KeptDistance> {
  edges[1..edges.size - 1].map(seam => {
    KeptDistance.of((seam - from) * units.mark) else panic("a seam is on its panel")
  })
}
