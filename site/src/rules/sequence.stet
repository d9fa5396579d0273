// The steps of a job, and which one comes next.
import ./backup { Shortage, can_back_up, is_clear, is_real, may_build }
import ./length { Height }
import ./packing { Packing, can_build_in_order }
import ./plan { Plan }
import ./seats { can_land_on }
import ./stack { Stack }
import ./stroke {
  Direction, Stroke, are_all_at_goal, gains_most, goes_furthest, has_arrived, has_room, is_safe,
  next_stroke, stroke_for,
}
import ./twist { is_within_limits }

// Where a job stands, as it's saved.
pub type Step =
  | pack(Proposal)
  | move(Stroke)
  | read_gauges
  | find_plates(Shortage)
  | hold
  | done
  | halted

// What the crew is told to do now. That's the job's step, unless its packing has to wait for these
// jacks' stacks to be restated. The wait follows from the rest of the job, so it isn't saved.
pub type Instruction =
  | check_stacks(jacks: List<Size>)
  | pack(Proposal)
  | move(Stroke)
  | read_gauges
  | find_plates(Shortage)
  | hold
  | done
  | halted

// The packing to build, and the stroke that will follow it.
pub data Proposal { packing: Packing, next: Stroke? }

// A proposal has the same plates on hand, asks for no stack that won't fit, and leads somewhere
// safe.
pub spec fn is_sound(
  proposal: Proposal,
  plan: Plan,
  seats: [Height],
  now: Packing,
  heights: [Height],
  direction: Direction,
) -> Bool {
  stacks = proposal.packing.stacks
  leads_on = match proposal.next {
    some(stroke) => is_safe(plan, seats, heights, direction, stroke)
    none => has_arrived(plan, seats, heights, direction)
  }

  leads_on
    and proposal.packing.stock == now.stock
    and stacks.size == heights.size
    and now.stacks.size == heights.size
    and is_clear(plan, seats, stacks, direction, proposal.next)
    and every jack in 0..heights.size {
      stacks[jack] == now.stacks[jack]
        or may_build(plan, stacks[jack], seats[jack], heights[jack], direction)
    }
}

// The step is this jack's stroke, or what has to be done before it.
pub spec fn leads_to(step: Step, jack: Size) -> Bool {
  match step {
    :move(stroke) => stroke.jack == jack
    :pack(proposal) => proposal.next is some(stroke) and stroke.jack == jack
    :find_plates(_) => true
    :read_gauges | :hold | :done | :halted => false
  }
}

// Every stroke is prepared by a packing step, even one that changes no plates.
pub fn packing_step(
  plan: Plan,
  seats: [Height],
  packing: Packing,
  heights: [Height],
  direction: Direction,
  picked: Size? = none,
) -> Step {
  proved require is_within_limits(plan, heights) and packing.stacks.size == heights.size
  proved require seats.size == heights.size and can_land_on(plan, seats)
  proved require if picked is some(jack) { has_room(plan, seats, heights, direction, jack) }
  claim result is :pack(proposal)
    and is_sound(proposal, plan, seats, packing, heights, direction)
    and can_build_in_order(packing, proposal.packing.stacks)
    and (if picked is some(jack) { leads_to(result, jack) })
    and (if proposal.next is some(stroke) {
      goes_furthest(plan, seats, heights, direction, stroke)
        and (picked is not none or gains_most(plan, seats, heights, direction, stroke))
    })

  next = match picked {
    some(jack) => stroke_for(plan, seats, heights, direction, jack)
    none => next_stroke(plan, seats, heights, direction)
  }

  :pack(Proposal { packing: backup.propose(plan, seats, packing, heights, direction, next), next })
}

// All that the crew can be told once it has built a proposal, and when.
pub spec fn follows_packing(
  step: Step,
  plan: Plan,
  built: Proposal,
  heights: [Height],
  direction: Direction,
) -> Bool {
  packing = built.packing
  match step {
    // The stroke is the one that was packed for, and the plates can follow a lift.
    :move(stroke) => built.next == some(stroke)
      and (direction == :down or can_back_up(plan, packing, stroke.jack, stroke.to))
    // Plates are only called for on the way up, for where a jack is or is about to be.
    :find_plates(shortage) => direction == :up
      and is_real(shortage, plan, packing)
      and (shortage.height == heights[shortage.jack]
        or (built.next is some(stroke)
          and stroke.jack == shortage.jack
          and stroke.to == shortage.height))
    // Packing again makes some stack taller and none shorter, so it can't go on for ever.
    :pack(again) => again.next == built.next
      and again.packing.stacks != packing.stacks
      and every jack in 0..heights.size {
        again.packing.stacks[jack] == packing.stacks[jack]
          or again.packing.stacks[jack].height > packing.stacks[jack].height
      }
    :hold => built.next is none and direction == :up
    :done => built.next is none and direction == :down
    :read_gauges | :halted => false
  }
}

// Every jack is at the target, and no gap is too wide.
pub fn is_up_and_packed(plan: Plan, seats: [Height], stacks: [Stack], heights: [Height]) -> Bool {
  require seats.size == heights.size and stacks.size == heights.size

  are_all_at_goal(plan, seats, heights, :up) and backup.shortage_now(plan, stacks, heights) is none
}

// A want of plates stops a lift. It doesn't stop a descent, which is the way out of trouble.
pub fn step_after_packing(
  plan: Plan,
  seats: [Height],
  proposal: Proposal,
  heights: [Height],
  direction: Direction,
) -> Step {
  proved require is_sound(proposal, plan, seats, proposal.packing, heights, direction)
  proved require can_land_on(plan, seats)

  // `Job.has_held` counts on this, since the log doesn't say which step a confirmation led to.
  claim (result is :hold)
    == (direction == :up
      and proposal.next is none
      and is_up_and_packed(plan, seats, proposal.packing.stacks, heights))

  // Stacks are rebuilt in order, so a later one may have freed plates that an earlier one needs.
  tighter = backup.propose(plan, seats, proposal.packing, heights, direction, proposal.next)
  if tighter.stacks != proposal.packing.stacks {
    return :pack(Proposal { packing: tighter, next: proposal.next })
  }

  if direction == :down { return :move(proposal.next else return :done) }
  if backup.shortage_now(plan, proposal.packing.stacks, heights) is some(shortage) {
    return :find_plates(shortage)
  }

  lift_step(plan, proposal.packing, proposal.next else return :hold)
}

fn lift_step(plan: Plan, packing: Packing, stroke: Stroke) -> Step {
  if backup.shortage_after(plan, packing, stroke) is some(shortage) {
    return :find_plates(shortage)
  }

  :move(stroke)
}

// The confirmed packing suits any lift. On the way down it was built for the dropped stroke, so it
// may be in this one's way, and too low under the jack that now stays up.
pub fn step_after_pick(
  plan: Plan,
  seats: [Height],
  packing: Packing,
  heights: [Height],
  direction: Direction,
  stroke: Stroke,
) -> Step {
  proved require is_safe(plan, seats, heights, direction, stroke) and can_land_on(plan, seats)

  if direction == :up { return lift_step(plan, packing, stroke) }
  needed = backup.propose(plan, seats, packing, heights, :down, stroke)
  is_ready = needed.stacks == packing.stacks
    and backup.shortages_below(plan, seats, packing, heights, stroke).is_empty()
  if is_ready { :move(stroke) } else { :pack(Proposal { packing: needed, next: stroke }) }
}
