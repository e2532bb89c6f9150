import ./job { Job, Opening }
import ./length { inch }
import ./panel { NoPlacing, design }

// A job that has a plan: its overlap is raised as far as need be, and it leaves out any opening
// that can't be fastened.
pub fn workable_job(settings: Job, openings: [Opening]) -> Job {
  job = Job { ..settings, overlap: max(settings.overlap, settings.inset + inch) }
  Job { ..job, openings: openings.filter(opening => can_be_fastened(opening, job)) }
}

fn can_be_fastened(opening: Opening, job: Job) -> Bool {
  _ = design(opening, job) catch NoPlacing(_) { return false }
  true
}
