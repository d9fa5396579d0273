// A packing step: what it asks for, and confirming it or recounting the truck.
part of job

// A packing step asks for nothing while it has a stack that may not go back.
pub spec fn asks_for_packing(job: Job) -> Bool {
  job.step is :pack(_) and every jack in 0..job.heights.size { not may_not_go_back(job, jack) }
}

// The stacks that the crew has been told to rebuild.
pub fn Job.changes(self) -> List<Restack> {
  claim if asks_for_packing(self) and @step is :pack(proposal) {
    are_the_changes(result, @packing.stacks, proposal.packing.stacks)
  } else {
    result.is_empty()
  }

  :pack(proposal) = @instruction() else return []
  log.restacks(@packing.stacks, proposal.packing.stacks)
}

// A want of plates doesn't stop a descent, but the crew hears of it before confirming the packing.
pub fn Job.descent_warnings(self) -> List<Shortage> {
  claim if @direction == :down
      and asks_for_packing(self)
      and @step is :pack(proposal)
      and proposal.next is some(stroke) {
    are_the_shortages(result, @plan, @seats, proposal.packing, @heights, stroke)
  } else {
    result.is_empty()
  }

  if @direction == :up { return [] }
  :pack(proposal) = @instruction() else return []
  backup.shortages_below(@plan, @seats, proposal.packing, @heights, proposal.next else return [])
}

pub fn Job.confirm_packing(edit self, at: Moment) {
  claim succeeds == asks_for_packing(old self)
  claim if succeeds and old @step is :pack(proposal) {
    @packing == proposal.packing and follows_packing(@step, @plan, proposal, @heights, @direction)
  }

  claim if succeeds {
    was_logged_at(@log, old @log, at)
      and newest(@log, old @log) is some(:packed(changes))
      and are_the_changes(changes, old @packing.stacks, @packing.stacks)
      and @disturbed.is_empty()
  } else {
    identical(self, old self)
  }

  // The crew's word is never taken for a stack that it couldn't have got under the deck, whether
  // that's one to put back or a new one.
  claim if succeeds {
    every jack, stack in old @packing.stacks {
      (not old @disturbed.has(jack) or fits(@plan, stack, @heights[jack]))
        and (@packing.stacks[jack] == stack or fits(@plan, @packing.stacks[jack], @heights[jack]))
    }
  }

  // A descent only leaves a gap too wide where no plates could close it, which is when it warns.
  claim if succeeds and @step is :move(stroke) and @direction == :down {
    every jack in 0..@heights.size {
      deck = height_after(stroke, @heights, jack)
      deck - max(top(@plan, @packing.stacks[jack]), @seats[jack]) <= @plan.max_gap
        or not can_back_up(@plan, @packing, jack, deck)
    }
  }

  proposal = match @instruction() {
    :pack(due) => due
    :check_stacks(_) => fail Refusal.impossible_stack
    else => fail Refusal.out_of_turn
  }

  changes = log.restacks(@packing.stacks, proposal.packing.stacks)
  @step = step_after_packing(@plan, @seats, proposal, @heights, @direction)
  @packing = proposal.packing
  @disturbed = Set()
  @log.push(Entry { at, event: :packed(changes) })
}

// Corrects the count of plates on the truck, and works the packing out again.
pub fn Job.recount(edit self, counted: Map<Positive, Size>, at: Moment) {
  claim succeeds == (old @step is :pack(_) | :find_plates(_))
  claim if succeeds {
    @step is :pack(_) and every thickness: Int {
      spare(@packing, thickness) == (counted.get(thickness) else 0)
    }
  }

  claim if succeeds {
    was_logged_at(@log, old @log, at)
      and newest(@log, old @log) is some(:recounted(piles))
      and every thickness: Int {
        count_in(piles, thickness) == (counted.get(thickness) else 0)
      }
  } else {
    identical(self, old self)
  }

  if @step is not :pack(_) | :find_plates(_) { fail Refusal.out_of_turn }
  @disturbed = @disturbed_by_leaving()
  var packing = copy @packing
  packing.recount(counted)
  @step = packing_step(@plan, @seats, packing, @heights, @direction, picked: @picked)
  @packing = packing
  @log.push(Entry { at, event: :recounted(@packing.on_truck()) })
}
