// A job as it was saved before a gauge below zero halted it. Don't change this to follow Job.
import json { Json }
import ./backup { is_backed_up }
import ./length { Height }
import ./log { Entry }
import ./packing { Packing, can_build_in_order }
import ./plan { Plan }
import ./sequence { Proposal, Step }
import ./stack { Stack }
import ./stroke { Direction, Stroke }
import ./twist { is_within_limits, permitted }

pub type JobV1 {
  pub readonly plan: Plan,
  pub readonly direction: Direction,
  pub readonly heights: List<Height>,
  pub readonly packing: Packing,
  pub readonly disturbed: Set<Size> = Set(),
  pub readonly step: Step,
  pub readonly log: List<Entry>,
}
  claim @heights.size == @plan.layout.supports * @plan.layout.girders
  claim @packing.stacks.size == @heights.size
  claim @plan.clearance == 0
  // allow(slow-guard): there are 20 jacks at most.
  claim @step is :halted or was_in_order(@plan, @packing.stacks, @heights)
  claim if @step is :move(stroke) {
    was_safe(@plan, @heights, @direction, stroke)
      and @log.size > 0
      and @log[@log.size - 1].event is :packed(_)
  }
  claim if @step is :move(stroke) {
    was_clear(@packing.stacks, @direction, some(stroke))
      and (@direction == :down or is_backed_up(@plan, @packing.stacks, @heights))
  }
  claim if @step is :hold {
    had_arrived(@plan, @heights, :up) and is_backed_up(@plan, @packing.stacks, @heights)
  }
  claim if @step is :done {
    had_arrived(@plan, @heights, :down) and was_clear(@packing.stacks, :down, none)
  }
  claim if @step is :pack(proposal) { was_sound(proposal, @plan, @packing, @heights, @direction) }
  // allow(slow-guard): there are 20 jacks at most, and a few sizes of plate.
  claim if @step is :pack(proposal) { can_build_in_order(@packing, proposal.packing.stacks) }

pub JobV1 is Json

// These rules are as they were before there were seats or a clearance, and JobV2 has them too.
pub spec fn was_in_order(plan: Plan, stacks: [Stack], heights: [Height]) -> Bool {
  is_within_limits(plan, heights) and every jack in 0..heights.size {
    stacks[jack].height <= 0 or heights[jack] + plan.tolerance >= stacks[jack].height
  }
}

pub spec fn was_sound(
  proposal: Proposal,
  plan: Plan,
  now: Packing,
  heights: [Height],
  direction: Direction,
) -> Bool {
  stacks = proposal.packing.stacks
  leads_on = match proposal.next {
    some(stroke) => was_safe(plan, heights, direction, stroke)
    none => had_arrived(plan, heights, direction)
  }

  leads_on
    and proposal.packing.stock == now.stock
    and stacks.size == heights.size
    and now.stacks.size == heights.size
    and was_clear(stacks, direction, proposal.next)
    and every jack in 0..heights.size {
      stacks[jack] == now.stacks[jack] or stacks[jack].height <= max(0, heights[jack])
    }
}

pub spec fn was_clear(stacks: [Stack], direction: Direction, next: Stroke?) -> Bool {
  direction == :up or every jack in 0..stacks.size {
    match next {
      some(stroke) => stroke.jack != jack or stacks[jack].height <= max(0, stroke.to)
      none => stacks[jack].height <= 0
    }
  }
}

pub spec fn had_arrived(plan: Plan, heights: [Height], direction: Direction) -> Bool {
  every height in heights {
    if direction == :up { height >= plan.target - plan.tolerance } else { height <= plan.tolerance }
  }
}

pub spec fn was_safe(plan: Plan, heights: [Height], direction: Direction, stroke: Stroke) -> Bool {
  (jack, from, to) = (stroke.jack, stroke.from, stroke.to)
  (lowest, highest) = match direction {
    :up => (from, to + plan.tolerance)
    :down => (to - plan.tolerance, from)
  }

  jack < heights.size
    and from == heights[jack]
    and (if direction == :up { from < to <= plan.target } else { 0 <= to < from })
    and (to - from).abs() <= plan.max_stroke
    and every other in 0..heights.size {
      other == jack
        or (highest - heights[other] <= permitted(plan, jack, other)
          and heights[other] - lowest <= permitted(plan, jack, other))
    }
}
