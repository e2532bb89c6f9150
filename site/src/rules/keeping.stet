// Pins seams where a plan has them, once their shutters have been cut.
import ./design { objection_to_pin, seam_to_enter }
import ./job { Job, KeptDistance, KeptSeams, Opening }
import ./length { Units }
import ./panel { Panel }
import ./plan { Plan, make_plan }
import ./seams { Division }
import ./soundness { is_laid_out, is_same_or_moved }

// The job after a press of Keep on one panel, which changes no seam.
//
// `search_seams` usually leaves the other panels alone, but it only knows the job, and not the plan
// that was cut. This has that plan, so it keeps the seams of any others that would move, without
// touching their fields. Each round plans the house again, and the last keeps all that could move.
pub fn keep_seams(plan: Plan, index: Int, rounds: Size = 3) -> Job {
  claim make_plan(result) returns after
    and after.panels[index].seaming is :entered | :kept
    and after.sheets.size == plan.sheets.size
    and after.panels.size == plan.panels.size
    and every i, panel in after.panels { panel.division == plan.panels[i].division }

  units = plan.job.units
  var job = copy plan.job
  job.replace_opening(with_seams_pinned(plan.panels[index], plan.job))
  for round in 0..=rounds {
    after = make_plan(job) catch _ { break }
    if is_cut_alike(after, plan) and after.panels[index].uses_pin() { return job }

    for i, panel in plan.panels {
      could_move = can_keep(panel, units) and not after.panels[i].uses_pin()
      if could_move and (after.panels[i].division != panel.division or round == rounds - 1) {
        job.openings[i].kept = seams_to_keep(panel, units)
      }
    }
  }

  panic("with all of its seams kept, a house is cut as it was")
}

fn is_cut_alike(plan: Plan, other: Plan) -> Bool {
  plan.sheets.size == other.sheets.size
    and plan.panels.map(panel => panel.division) == other.panels.map(panel => panel.division)
}

// A seam on a post never moves, so there's only something to keep if the panel has another.
pub fn can_keep(panel: Panel, units: Units) -> Bool {
  panel.parts.size > 2 or (panel.parts.size == 2 and panel.post(units) != panel.division.xs[1])
}

// Save plywood moves no seam that can't be kept.
pub proof fn what_moves_can_be_kept(equal: Panel, moved: Panel, job: Job) {
  require is_laid_out(equal, job) and is_laid_out(moved, job)
  require is_same_or_moved(moved, equal, job) and moved != equal
  claim can_keep(equal, job.units) and can_keep(moved, job.units)
}

// The panel's opening, with its seams pinned where they are. A seam goes in its field if it can.
fn with_seams_pinned(panel: Panel, job: Job) -> Opening {
  if seam_to_enter(panel, job.units) is some(seam) {
    entered = Opening { ..panel.opening, seam, kept: none }
    if objection_to_pin(:entered(seam), entered, job) is none { return entered }
  }

  Opening { ..panel.opening, seam: none, kept: seams_to_keep(panel, job.units) }
}

fn seams_to_keep(panel: Panel, units: Units) -> KeptSeams {
  Division { xs, ys } = panel.division
  KeptSeams {
    upright: distances(xs, panel.hole.x, units),
    level: distances(ys, panel.hole.y, units),
  }
}

fn distances(edges: [Int], from: Int, units: Units) -> List<KeptDistance> {
  edges[1..edges.size - 1].map(seam => {
    KeptDistance.of((seam - from) * units.mark) else panic("a seam is on its panel")
  })
}
