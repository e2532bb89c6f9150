// The job that's being worked on, and the plan that follows from it.
import storage
import extra/undo
import ./rules/example { example_job }
import ./rules/job { Job, Opening, Seam }
import ./rules/moving { seam_to_enter }
import ./rules/plan { Plan, Problem, make_plan }

pub type Outcome = planned(Plan) | stuck(Problem)

var history = undo.History<Job>.new()

// Undo mustn't erase what was done in another tab.
live saved = storage.slot("shutter-job", example_job, on.outside_change: @history.clear())

pub live current: Job = @saved.value
pub live outcome = outcome_of(@current)
pub live has_plan = @outcome is :planned(plan) and not plan.panels.is_empty()
pub live is_example = @current.openings == example_job.openings
pub live is_save_unreadable = @saved.is_unreadable
pub live can_undo = @history.can_undo()
pub live can_redo = @history.can_redo()

fn outcome_of(job: Job) -> Outcome {
  :planned(make_plan(job) catch problem { return :stuck(problem) })
}

// Whatever is saved starts from this, since another tab may have saved something that this one
// hasn't heard of yet.
fn newest_job() -> Job {
  @saved.read_again()
  @current
}

pub fn change(make_change: fn(edit Job)) {
  var changed = newest_job()
  @history.change(edit changed, make_change)
  @saved.set(changed)
}

pub fn go_back() {
  var restored = newest_job()
  if @history.undo(edit restored) { @saved.set(restored) }
}

pub fn go_forward() {
  var restored = newest_job()
  if @history.redo(edit restored) { @saved.set(restored) }
}

pub fn change_opening(id: Int, make_change: fn(edit Opening)) {
  change(job => {
    var opening = copy job.openings.first_where(it => it.id == id) else return
    make_change(edit opening)
    job.replace_opening(opening)
  })
}

pub fn is_split(opening_id: Int) -> Bool {
  @outcome is :planned(plan)
    and plan.panels.any(panel => panel.opening.id == opening_id and panel.parts.size > 1)
}

// Where an opening's seam is in the plan, if it's one that can be entered.
pub fn planned_seam(opening_id: Int) -> Seam? {
  :planned(plan) = @outcome else return none
  seam_to_enter(try plan.panels.first_where(it => it.opening.id == opening_id), plan.job.units)
}

pub fn keep_seam(opening_id: Int) {
  @saved.read_again()
  seam = planned_seam(opening_id) else return
  change_opening(opening_id, it => it.seam = seam)
}
