// A job as it was saved before it had seats. Don't change this to follow Job.
import json { Json }
import ./backup { is_backed_up }
import ./job { Step, find_breaches, is_in_order }
import ./job_v1 { JobV1, had_arrived, was_clear, was_safe, was_sound }
import ./length { Height }
import ./log { Entry }
import ./packing { Packing, can_build_in_order }
import ./plan { Plan }
import ./seats { below_seats, is_above_bearings, zero_seats }
import ./stroke { Direction }

pub type JobV2 {
  pub readonly plan: Plan,
  pub readonly direction: Direction,
  pub readonly heights: List<Height>,
  pub readonly packing: Packing,
  pub readonly disturbed: Set<Size> = Set(),
  pub readonly step: Step,
  pub readonly log: List<Entry>,
}
  claim @heights.size == @plan.layout.supports * @plan.layout.girders
  claim @packing.stacks.size == @heights.size
  claim @plan.clearance == 0
  // allow(slow-guard): there are 20 jacks at most.
  claim @step is :halted or is_in_order(@plan, zero_seats(@plan), @packing.stacks, @heights)
  claim if @step is :move(stroke) {
    was_safe(@plan, @heights, @direction, stroke)
      and @log.size > 0
      and @log[@log.size - 1].event is :packed(_)
  }
  claim if @step is :move(stroke) {
    was_clear(@packing.stacks, @direction, some(stroke))
      and (@direction == :down or is_backed_up(@plan, @packing.stacks, @heights))
  }
  claim if @step is :hold {
    had_arrived(@plan, @heights, :up) and is_backed_up(@plan, @packing.stacks, @heights)
  }
  claim if @step is :done {
    had_arrived(@plan, @heights, :down) and was_clear(@packing.stacks, :down, none)
  }
  claim if @step is :pack(proposal) { was_sound(proposal, @plan, @packing, @heights, @direction) }
  // allow(slow-guard): there are 20 jacks at most, and a few sizes of plate.
  claim if @step is :pack(proposal) { can_build_in_order(@packing, proposal.packing.stacks) }

pub JobV2 is Json {
  version = 2
  fn upgrade(take saved: JobV1) -> JobV2 { halted_if_below_zero(saved) }
}

// The halt is dated as the entry before it, so that every tab makes the same log of it.
fn halted_if_below_zero(saved: JobV1) -> JobV2 {
  claim never panics
  claim result.plan == saved.plan and result.direction == saved.direction
  claim result.heights == saved.heights and result.packing == saved.packing
  claim if is_above_bearings(saved.plan, zero_seats(saved.plan), saved.heights) {
    result.step == saved.step and result.log == saved.log and result.disturbed == saved.disturbed
  } else {
    result.step is :halted and result.log.starts_with(saved.log)
  }

  JobV1 { plan, direction, heights, packing, .. } = saved
  var disturbed = copy saved.disturbed, step = copy saved.step, entries = copy saved.log
  if not below_seats(plan, zero_seats(plan), heights).is_empty() {
    if saved.step is :pack(proposal) {
      for change in log.restacks(packing.stacks, proposal.packing.stacks) {
        disturbed.add(change.jack)
      }
    }

    step = :halted
    if saved.log.last() is some(last) {
      found = find_breaches(plan, zero_seats(plan), packing.stacks, heights)
      entries.push(Entry { at: last.at, event: :halted_on_opening(found) })
    }
  }

  JobV2 { plan, direction, heights, packing, disturbed, step, log: entries }
}
