// The job that's being worked on, and the plan that follows from it.
import storage
import ./rules/example { example_job }
import ./rules/job { Job, Opening }
import ./rules/plan { Plan, Problem, make_plan }

pub type Outcome = planned(Plan) | stuck(Problem)

live saved = storage.slot("shutter-job", example_job)

pub live current: Job = @saved.value
pub live outcome = outcome_of(@current)

fn outcome_of(job: Job) -> Outcome {
  :planned(make_plan(job) catch problem { return :stuck(problem) })
}

pub live is_example = @current.openings == example_job.openings

pub fn change(make_change: fn(edit Job)) {
  // Another tab may have saved something that this one hasn't heard of yet.
  @saved.read_again()
  var changed = copy @current
  make_change(edit changed)
  @saved.set(changed)
}

pub fn change_opening(id: Int, make_change: fn(edit Opening)) {
  change(job => {
    var opening = copy job.openings.first_where(it => it.id == id) else return
    make_change(edit opening)
    job.replace_opening(opening)
  })
}

pub fn is_split(opening_id: Int) -> Bool {
  @outcome is :planned(plan)
    and plan.panels.any(panel => panel.opening.id == opening_id and panel.parts.size > 1)
}
