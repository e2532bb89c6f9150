// The job that's being worked on, and the plan that follows from it.
import storage
import ./rules/example { example_job }
import ./rules/job { Job }
import ./rules/plan { Plan, Problem, make_plan }

pub type Outcome = planned(Plan) | stuck(Problem)

live saved = storage.slot("shutter-job", example_job)

pub live current: Job = @saved.value
pub live outcome = outcome_of(@current)

fn outcome_of(job: Job) -> Outcome {
  :planned(make_plan(job) catch problem { return :stuck(problem) })
}
