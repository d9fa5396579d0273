// Stacks that may not be as the job has them. A stack is disturbed when the crew leaves the step
// that was to rebuild it. It's then put back, or restated if it may not go back.
part of job

spec fn is_being_rebuilt(job: Job, jack: Size) -> Bool {
  asks_for_packing(job)
    and job.step is :pack(proposal)
    and jack < job.packing.stacks.size
    and proposal.packing.stacks[jack] != job.packing.stacks[jack]
}

// The stacks that are disturbed if the crew leaves this step without confirming it.
fn Job.disturbed_by_leaving(self) -> Set<Size> {
  claim every jack: Size {
    result.has(jack) == (@disturbed.has(jack) or is_being_rebuilt(self, jack))
  }

  var jacks = copy @disturbed
  for change in @changes() { jacks.add(change.jack) }
  jacks
}

// The jack's stack is due to be put back, and is too tall for where the deck now is.
spec fn may_not_go_back(job: Job, jack: Size) -> Bool {
  job.step is :pack(_)
    and jack < job.packing.stacks.size
    and job.disturbed.has(jack)
    and not fits(job.plan, job.packing.stacks[jack], job.heights[jack])
}

// The jacks whose stacks may not go back. The packing waits until the crew says what's under each.
fn Job.too_tall_to_go_back(self) -> List<Size> {
  claim every jack: Size { result.has(jack) == may_not_go_back(self, jack) }
  claim asks_for_packing(self) == (@step is :pack(_) and result.is_empty())

  if @step is not :pack(_) { return [] }
  var found = List<Size>()
  for jack, stack in @packing.stacks {
    if @disturbed.has(jack) and @is_too_tall(jack, stack) { found.push(jack) }
  }

  found
}

fn Job.is_too_tall(self, jack: Size, stack: Stack) -> Bool {
  not stack.plates.is_empty() and @plan.top_of(stack) > @heights[jack]
}

// Any stack may be restated in a halt, and otherwise only one that may not go back.
pub fn Job.restatable_jacks(self) -> List<Size> {
  claim every jack: Size {
    result.has(jack) == (jack < @heights.size and (@step is :halted or may_not_go_back(self, jack)))
  }

  match @instruction() {
    :halted => List.filled_by(@heights.size, jack => Size(jack))
    :check_stacks(jacks) => jacks
    else => []
  }
}

// Why a stack can't be as the crew has restated it. The pile is all that there is of that size.
pub type Objection = not_on_hand(Pile) | too_tall

// The crew has those plates, and they fit under the deck. "No plates" always does. A stack that may
// not go back may also never have come out.
spec fn could_stand(job: Job, jack: Size, stack: Stack) -> Bool {
  stack.plates.is_empty()
    or (may_not_go_back(job, jack) and stack == job.packing.stacks[jack])
    or (can_build(job.packing, jack, stack.plates)
      and stack.plates.sum() - job.plan.clearance <= job.heights[jack])
}

pub fn Job.objection_to(self, jack: Size, stack: Stack) -> Objection? {
  require jack < @heights.size
  claim (result is none) == could_stand(self, jack, stack)

  if @packing.too_few_for(jack, stack) is some(pile) { return :not_on_hand(pile) }
  may_be_untouched = @too_tall_to_go_back().has(jack) and stack == @packing.stacks[jack]
  if @is_too_tall(jack, stack) and not may_be_untouched { return :too_tall }
  none
}

// The crew says what a stack holds, when the engineer has had it changed during a halt, or when it
// may not go back.
pub fn Job.restate(edit self, jack: Size, stack: Stack, at: Moment) {
  require jack < @heights.size
  claim succeeds
    == ((old @step is :halted or may_not_go_back(old self, jack))
      and could_stand(old self, jack, stack))
  claim if succeeds {
    @packing.stacks == (old @packing.stacks).with_item_at(jack, stack)
      and was_logged_at(@log, old @log, at)
      and newest(@log, old @log) is some(:restated(change))
      and change == (Restack { jack, before: (old @packing.stacks)[jack], after: stack })
  } else {
    identical(self, old self)
  }

  // Outside a halt, this jack then has nothing to put back. No other jack is let off.
  claim if old @step is :halted {
    @disturbed == old @disturbed
  } else if succeeds {
    @step is :pack(_) and every other: Size {
      @disturbed.has(other) == (old @disturbed.has(other) and other != jack)
    }
  }

  // No plate is made or lost. The truck gains just what the stack gives up, and is never in debt.
  claim every thickness: Int {
    spare(@packing, thickness) >= 0
      and spare(@packing, thickness) + copies_in(@packing.stacks[jack].plates, thickness)
        == spare(old @packing, thickness) + copies_in((old @packing.stacks)[jack].plates, thickness)
  }

  if not @restatable_jacks().has(jack) { fail Refusal.out_of_turn }
  if @objection_to(jack, stack) is not none { fail Refusal.impossible_stack }
  change = Restack { jack, before: @packing.stacks[jack], after: stack }
  @packing.restate(jack, stack)
  if @step is not :halted {
    _ = @disturbed.swap_remove(jack)
    @step = packing_step(@plan, @seats, @packing, @heights, @direction, picked: @picked)
  }

  @log.push(Entry { at, event: :restated(change) })
}
