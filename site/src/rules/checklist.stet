// What the crew has to vouch for in a packing step, before it changes any stack.
import ./job { Job }

pub type Check =
  | gauges_at_zero
  | cribbing_snug
  | stacks_put_back
  | stacks_in_place

pub fn checks_for(job: Job) -> List<Check> {
  // The next stroke comes from the job's heights, so the crew never vouches for different ones.
  claim if result.has(:gauges_at_zero) or result.has(:cribbing_snug) {
    every height in job.heights { height == 0 }
  }

  // Stacks that are in doubt are put back before anything else is done.
  claim if not job.disturbed.is_empty() { result.size > 0 and result[0] is :stacks_put_back }

  var checks = List<Check>()
  if not job.disturbed.is_empty() { checks.push(:stacks_put_back) }
  if job.is_before_first_packing() { checks.extend([:gauges_at_zero, :cribbing_snug]) }
  if checks.is_empty() and job.changes().is_empty() { checks.push(:stacks_in_place) }
  checks
}
