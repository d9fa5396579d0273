// A job as it was saved before it had seats. Don't change this to follow Job.
import json { Json }
import ./backup { is_backed_up }
import ./job_v1 { JobV1, had_arrived, was_clear, was_in_order, was_safe, was_sound }
import ./length { Height }
import ./log { Breach, Entry }
import ./packing { Packing, can_build_in_order }
import ./plan { Plan }
import ./sequence { Step }
import ./stroke { Direction }
import ./twist { excesses, is_excess }

pub type JobV2 {
  pub readonly plan: Plan,
  pub readonly direction: Direction,
  pub readonly heights: List<Height>,
  pub readonly packing: Packing,
  pub readonly disturbed: Set<Size> = Set(),
  pub readonly step: Step,
  pub readonly log: List<Entry>,
}
  claim @heights.size == @plan.layout.supports * @plan.layout.girders
  claim @packing.stacks.size == @heights.size
  claim @plan.clearance == 0
  // allow(slow-guard): there are 20 jacks at most.
  claim @step is :halted
    or (was_in_order(@plan, @packing.stacks, @heights) and was_above_zero(@plan, @heights))
  claim if @step is :move(stroke) {
    was_safe(@plan, @heights, @direction, stroke)
      and @log.size > 0
      and @log[@log.size - 1].event is :packed(_)
  }
  claim if @step is :move(stroke) {
    was_clear(@packing.stacks, @direction, some(stroke))
      and (@direction == :down or is_backed_up(@plan, @packing.stacks, @heights))
  }
  claim if @step is :hold {
    had_arrived(@plan, @heights, :up) and is_backed_up(@plan, @packing.stacks, @heights)
  }
  claim if @step is :done {
    had_arrived(@plan, @heights, :down) and was_clear(@packing.stacks, :down, none)
  }
  claim if @step is :pack(proposal) { was_sound(proposal, @plan, @packing, @heights, @direction) }
  // allow(slow-guard): there are 20 jacks at most, and a few sizes of plate.
  claim if @step is :pack(proposal) { can_build_in_order(@packing, proposal.packing.stacks) }

pub JobV2 is Json {
  version = 2
  fn upgrade(take saved: JobV1) -> JobV2 { halted_if_below_zero(saved) }
}

// This is the rule that the second version added.
spec fn was_above_zero(plan: Plan, heights: [Height]) -> Bool {
  every height in heights { height + plan.tolerance >= 0 }
}

// The halt is dated as the entry before it, so that every tab makes the same log of it.
fn halted_if_below_zero(saved: JobV1) -> JobV2 {
  claim never panics
  claim result.plan == saved.plan and result.direction == saved.direction
  claim result.heights == saved.heights and result.packing == saved.packing
  claim if was_above_zero(saved.plan, saved.heights) {
    result.step == saved.step and result.log == saved.log and result.disturbed == saved.disturbed
  } else {
    result.step is :halted and result.log.starts_with(saved.log)
  }

  JobV1 { plan, direction, heights, packing, .. } = saved
  var disturbed = copy saved.disturbed, step = copy saved.step, entries = copy saved.log
  if heights.any(height => height < -plan.tolerance) {
    if saved.step is :pack(proposal) {
      for change in log.restacks(packing.stacks, proposal.packing.stacks) {
        disturbed.add(change.jack)
      }
    }

    step = :halted
    if saved.log.last() is some(last) {
      entries.push(Entry { at: last.at, event: :halted_on_opening(reasons_to_halt(saved)) })
    }
  }

  JobV2 { plan, direction, heights, packing, disturbed, step, log: entries }
}

spec fn was_breach(breach: Breach, saved: JobV1) -> Bool {
  (heights, tolerance) = (saved.heights, saved.plan.tolerance)
  match breach {
    :below_zero(jack) => jack < heights.size and heights[jack] + tolerance < 0
    :too_far_apart(spread) => is_excess(spread, saved.plan, heights)
    :below_packing(jack, packed_to) => jack < heights.size
      and packed_to == saved.packing.stacks[jack].height
      and packed_to > 0
      and heights[jack] + tolerance < packed_to
    else => false
  }
}

// Every reason that the second version had to halt, in the order that it logged them.
fn reasons_to_halt(saved: JobV1) -> List<Breach> {
  claim every breach: Breach { result.has(breach) == was_breach(breach, saved) }

  (plan, heights) = (saved.plan, saved.heights)
  var sunk = List<Size>(), crushed = List<Size>()
  for jack, stack in saved.packing.stacks {
    invariant every seen: Size {
      sunk.has(seen) == (seen < jack and was_breach(:below_zero(seen), saved))
    }

    invariant every seen: Size {
      crushed.has(seen)
        == (seen < jack
          and saved.packing.stacks[seen].height > max(0, heights[seen] + plan.tolerance))
    }

    if heights[jack] < -plan.tolerance { sunk.push(jack) }
    if stack.height > max(0, heights[jack] + plan.tolerance) { crushed.push(jack) }
  }

  sunk.map(jack => Breach.below_zero(jack))
    + excesses(plan, heights).map(spread => Breach.too_far_apart(spread))
    + crushed.map(jack => Breach.below_packing(jack, saved.packing.stacks[jack].height))
}
