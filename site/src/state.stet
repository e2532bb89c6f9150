// The job that's being worked on, and the plan that follows from it.
import storage
import extra/undo
import ./rules/design { seam_to_enter }
import ./rules/example { example_job }
import ./rules/job { Job, Opening }
import ./rules/keeping { can_keep }
import ./rules/panel { Panel }
import ./rules/plan { Plan, Problem, make_plan }

pub type Outcome = planned(Plan) | stuck(Problem)

var history = undo.History<Job>.new()

// Undo mustn't erase what was done in another tab.
live saved = storage.slot("shutter-job", example_job, on.outside_change: @history.clear())

pub live current: Job = @saved.value
pub live outcome = outcome_of(@current)
pub live has_plan = @outcome is :planned(plan) and not plan.panels.is_empty()
pub live is_example = @current.openings == example_job.openings
pub live is_save_unreadable = @saved.is_unreadable
pub live can_undo = @history.can_undo()
pub live can_redo = @history.can_redo()

fn outcome_of(job: Job) -> Outcome {
  :planned(make_plan(job) catch problem { return :stuck(problem) })
}

// Whatever is saved starts from this, since another tab may have saved something that this one
// hasn't heard of yet.
fn newest_job() -> Job {
  @saved.read_again()
  @current
}

pub fn change(make_change: fn(edit Job)) {
  var changed = newest_job()
  @history.change(edit changed, make_change)
  @saved.set(changed)
}

pub fn go_back() {
  var restored = newest_job()
  if @history.undo(edit restored) { @saved.set(restored) }
}

pub fn go_forward() {
  var restored = newest_job()
  if @history.redo(edit restored) { @saved.set(restored) }
}

pub fn change_opening(id: Int, make_change: fn(edit Opening)) {
  change(job => {
    var opening = copy job.openings.first_where(it => it.id == id) else return
    make_change(edit opening)
    job.replace_opening(opening)
  })
}

fn panel_of(opening_id: Int) -> Panel? {
  :planned(plan) = @outcome else return none
  plan.panels.first_where(it => it.opening.id == opening_id)
}

// This is 0 while there's no plan.
pub fn part_count(opening_id: Int) -> Int { panel_of(opening_id)?.parts.size else 0 }

pub fn can_enter_seam(opening_id: Int) -> Bool {
  panel_of(opening_id) is some(panel) and seam_to_enter(panel, @current.units) is not none
}

pub fn can_keep_seams(opening_id: Int) -> Bool {
  panel_of(opening_id) is some(panel) and can_keep(panel, @current.units)
}

// Returns the ids of the other openings whose seams had to be kept too. It's all one step to undo.
pub fn keep_seams(opening_id: Int) -> List<Int> {
  @saved.read_again()
  :planned(plan) = @outcome else return []
  index = plan.panels.find_where(it => it.opening.id == opening_id) else return []
  if not can_keep(plan.panels[index], plan.job.units) { return [] }

  kept = keeping.keep_seams(plan, index)
  others = kept.openings.filter(it => it.id != opening_id and not plan.job.openings.has(it))
  ids = others.map(it => Int(it.id))
  change(job => job = kept)
  ids
}

pub fn release_seams(opening_id: Int) {
  change_opening(opening_id, it => it = Opening { ..it, seam: none, kept: none })
}
