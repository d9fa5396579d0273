// Warnings that a step may show, and that don't halt the job.
import ../rules/job { Job }

// This breaks no difference limit, so it doesn't halt the job, but the engineer should hear of it.
pub view OverTarget(job: Job) {
  highest =
    List.filled_by(job.heights.size, jack => jack).max_by(jack => job.heights[jack]) else return
  excess = job.heights[highest] - job.plan.target

  if excess > job.plan.tolerance and job.direction == :up and job.step is not :halted {
    jack = job.plan.layout.jack_name(highest)
    <p class="alert warning">
      "{jack} is {job.plan.unit.show(excess)} above the target. Tell your engineer."
    </p>
  }
}

pub view StuckWarning(job: Job) {
  if job.stuck_jack() is some(jack) {
    <p class="alert warning">
      "{job.plan.layout.jack_name(jack)} didn't come down. If it's on its bearing, set its seat."
    </p>
  }
}
