// What the crew has to vouch for in a packing step, besides the stacks that it changes.
import ./backup { fits }
import ./job { Job, asks_for_packing }
import ./stroke { has_arrived }

pub type Check =
  | gauges_at_zero
  | cribbing_snug
  | gauges_as_recorded
  | cribbing_to_zero
  | stacks_put_back
  | stacks_in_place
  | everyone_out

// These come before any stack is changed.
pub fn checks_for(job: Job) -> List<Check> {
  claim asks_for_packing(job) or result.is_empty()

  // The next stroke comes from the job's heights, so the crew never vouches for different ones.
  claim if result.has(:gauges_at_zero) or result.has(:cribbing_snug) {
    every height in job.heights { height == 0 }
  }

  // No job gets under way without a word on its gauges and its cribbing.
  claim if asks_for_packing(job) and job.is_before_first_packing() {
    (result.has(:gauges_at_zero) and result.has(:cribbing_snug))
      or (result.has(:gauges_as_recorded) and result.has(:cribbing_to_zero))
  }

  // Disturbed stacks are put back before anything else is done.
  claim if asks_for_packing(job) and not job.disturbed.is_empty() {
    result.size > 0 and result[0] is :stacks_put_back
  }

  // The crew is never asked to put back a stack that's taller than its gap.
  claim if result.has(:stacks_put_back) {
    every jack, stack in job.packing.stacks {
      not job.disturbed.has(jack) or fits(job.plan, stack, job.heights[jack])
    }
  }

  // There's always a line to tick.
  claim if asks_for_packing(job) { not (result.is_empty() and job.changes().is_empty()) }

  if job.instruction() is not :pack(_) { return [] }
  var checks = List<Check>()
  if not job.disturbed.is_empty() { checks.push(:stacks_put_back) }
  if job.is_before_first_packing() {
    if job.heights.all(height => height == 0) {
      checks.extend([:gauges_at_zero, :cribbing_snug])
    } else {
      checks.extend([:gauges_as_recorded, :cribbing_to_zero])
    }
  }

  if checks.is_empty() and job.changes().is_empty() { checks.push(:stacks_in_place) }
  checks
}

// This comes last, since the crew has to be under the deck to change a stack.
pub fn last_check(job: Job) -> Check? {
  // Once people may be under the deck, no packing is confirmed without this if some jack needs
  // lifting, or a stroke would follow. Before then it's never asked.
  claim if asks_for_packing(job) and job.step is :pack(proposal) and job.has_held() {
    result is some(:everyone_out)
      or (has_arrived(job.plan, job.seats, job.heights, :up) and proposal.next is none)
  } else {
    result is none
  }

  :pack(proposal) = job.instruction() else return none
  if proposal.next is not none and job.has_held() { :everyone_out } else { none }
}
