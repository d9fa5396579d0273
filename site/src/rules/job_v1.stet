// A job as it was saved before a gauge below zero halted it. Don't change this to follow Job.
import json { Json }
import ./backup { is_backed_up, is_clear }
import ./job { Step, is_sound }
import ./length { Height }
import ./log { Entry }
import ./packing { Packing, can_build_in_order }
import ./plan { Plan }
import ./seats { zero_seats }
import ./stack { Stack }
import ./stroke { Direction, has_arrived, is_safe }
import ./twist { is_within_limits }

pub type JobV1 {
  pub readonly plan: Plan,
  pub readonly direction: Direction,
  pub readonly heights: List<Height>,
  pub readonly packing: Packing,
  pub readonly disturbed: Set<Size> = Set(),
  pub readonly step: Step,
  pub readonly log: List<Entry>,
}
  claim @heights.size == @plan.layout.supports * @plan.layout.girders
  claim @packing.stacks.size == @heights.size
  claim @plan.clearance == 0
  // allow(slow-guard): there are 20 jacks at most.
  claim @step is :halted or is_in_order(@plan, @packing.stacks, @heights)
  claim if @step is :move(stroke) {
    is_safe(@plan, zero_seats(@plan), @heights, @direction, stroke)
      and @log.size > 0
      and @log[@log.size - 1].event is :packed(_)
  }
  claim if @step is :move(stroke) {
    is_clear(@plan, zero_seats(@plan), @packing.stacks, @direction, some(stroke))
      and (@direction == :down or is_backed_up(@plan, @packing.stacks, @heights))
  }
  claim if @step is :hold {
    has_arrived(@plan, zero_seats(@plan), @heights, :up)
      and is_backed_up(@plan, @packing.stacks, @heights)
  }
  claim if @step is :done {
    has_arrived(@plan, zero_seats(@plan), @heights, :down)
      and is_clear(@plan, zero_seats(@plan), @packing.stacks, :down, none)
  }
  claim if @step is :pack(proposal) {
    is_sound(proposal, @plan, zero_seats(@plan), @packing, @heights, @direction)
  }
  // allow(slow-guard): there are 20 jacks at most, and a few sizes of plate.
  claim if @step is :pack(proposal) { can_build_in_order(@packing, proposal.packing.stacks) }

pub JobV1 is Json

spec fn is_in_order(plan: Plan, stacks: [Stack], heights: [Height]) -> Bool {
  is_within_limits(plan, heights) and every jack in 0..heights.size {
    stacks[jack].height <= 0 or heights[jack] + plan.tolerance >= stacks[jack].height
  }
}
