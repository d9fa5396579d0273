// One jacking job. It goes round and round: confirm the packing, move one jack, read the gauges.
//
// This file has the type and its claims, and each of its parts in job/ has the methods of one
// topic. They're all one module, so a claim on every public method covers those in any part.
import json { Json }
import ./backup {
  Shortage, are_the_shortages, can_back_up, fits, is_backed_up, is_clear, is_real, top,
}
import ./breaches { are_the_breaches, find_breaches, is_in_order }
import ./job_v2 { JobV2 }
import ./length { Height, Positive }
import ./log { Breach, Entry, Event, Reading, Release, Restack, are_the_changes }
import ./packing { Packing, can_build, can_build_in_order, spare }
import ./plan { Plan }
import ./seats { can_land_on, faults_in, is_above_bearings, zero_seats }
import ./sequence {
  Instruction, Step, follows_packing, is_sound, is_up_and_packed, leads_to, packing_step,
  step_after_packing, step_after_pick,
}
import ./stack { Pile, Stack, copies_in, count_in }
import ./stroke {
  Direction, Stroke, are_all_at_goal, gains_most, goes_furthest, has_arrived, has_room,
  height_after, is_safe, stroke_for,
}
import ./twist { permitted }

part job/confirming, job/halting, job/history, job/landing, job/picking, job/restating, job/upgrade

pub type Refusal =
  | out_of_turn
  | still_outside_limits
  | unsigned
  | impossible_stack
  | impossible_seats
  | impossible_pick

pub type Job {
  pub readonly plan: Plan,
  pub readonly direction: Direction,
  // This is what each gauge reads with the deck on its bearing.
  pub readonly seats: List<Height>,
  // These are the latest gauge readings.
  pub readonly heights: List<Height>,
  // This is the packing that the crew last confirmed.
  pub readonly packing: Packing,
  // The crew was told to rebuild these jacks' stacks, and left that step without confirming it. So
  // they may not be as `packing` has them.
  pub readonly disturbed: Set<Size> = Set(),
  // The crew has picked this jack to move next, in place of the one that the page chose.
  pub readonly picked: Size? = none,
  pub readonly step: Step,
  pub readonly log: List<Entry>,
}
  // Every jack has a gauge, a stack and a seat, so none is left out of the limits.
  claim @heights.size == @plan.layout.supports * @plan.layout.girders
  claim @packing.stacks.size == @heights.size and @seats.size == @heights.size
  // allow(slow-guard): there are 20 jacks at most.
  claim can_land_on(@plan, @seats)
  // A deck that's outside its limits, or lower than its packing or its bearings, is halted.
  // allow(slow-guard): there are 20 jacks at most.
  claim @step is :halted or is_in_order(@plan, @seats, @packing.stacks, @heights)
  // An instructed stroke keeps the limits, and only picks have come since packing was confirmed.
  claim if @step is :move(stroke) {
    is_safe(@plan, @seats, @heights, @direction, stroke)
      and @log.last_where(entry => entry.event is not :picked(_, _))?.event is some(:packed(_))
  }
  // While there's a pick, no other jack is moved or has its way cleared.
  // allow(slow-guard): there are 20 jacks at most.
  claim if @picked is some(jack) {
    has_room(@plan, @seats, @heights, @direction, jack) and leads_to(@step, jack)
  }
  // The deck is never lifted off loose packing, nor lowered onto plates.
  claim if @step is :move(stroke) {
    is_clear(@plan, @seats, @packing.stacks, @direction, some(stroke))
      and (@direction == :down or is_backed_up(@plan, @packing.stacks, @heights))
  }
  // Nobody is told to work under the deck until it's up and packed.
  claim if @step is :hold {
    has_arrived(@plan, @seats, @heights, :up) and is_backed_up(@plan, @packing.stacks, @heights)
  }
  claim if @step is :done {
    has_arrived(@plan, @seats, @heights, :down)
      and is_clear(@plan, @seats, @packing.stacks, :down, none)
  }
  claim if @step is :pack(proposal) {
    is_sound(proposal, @plan, @seats, @packing, @heights, @direction)
  }
  // Each plate that the crew is told to put in is on the truck by then.
  // allow(slow-guard): there are 20 jacks at most, and a few sizes of plate.
  claim if @step is :pack(proposal) { can_build_in_order(@packing, proposal.packing.stacks) }
  // The engineer's figures never change, and nothing is ever taken out of the log.
  claim every pub method { @plan == old @plan and @log.starts_with(old @log) }
  // Whatever changes the job is one new entry in the log.
  claim every pub method { identical(self, old self) or @log.size == old @log.size + 1 }
  // No reading, confirmation, release, restatement, seat or pick is logged that didn't happen.
  claim every pub method except [record] { newest(@log, old @log) is not some(:gauges_read(_)) }
  claim every pub method except [confirm_packing] { newest(@log, old @log) is not some(:packed(_)) }
  claim every pub method except [release] { newest(@log, old @log) is not some(:released(_)) }
  claim every pub method except [restate] { newest(@log, old @log) is not some(:restated(_)) }
  claim every pub method except [set_seats] { newest(@log, old @log) is not some(:seats_set(_)) }
  claim every pub method except [pick] { newest(@log, old @log) is not some(:picked(_, _)) }
  claim every pub method except [turn] { @direction == old @direction }
  // Heights come only from readings, stacks and seats only from the crew's word, and plates only
  // from a count.
  claim every pub method except [record] { @heights == old @heights }
  claim every pub method except [confirm_packing, restate] {
    @packing.stacks == old @packing.stacks
  }
  claim every pub method except [recount] { @packing.stock == old @packing.stock }
  claim every pub method except [set_seats] { @seats == old @seats }
  // A pick lasts through packing, recounts and restated stacks. Whatever else happens ends it, and
  // only the crew makes one.
  claim every pub method except [pick] {
    if newest(@log, old @log) is none | some(:packed(_) | :recounted(_) | :restated(_)) {
      @picked == old @picked
    } else {
      @picked is none
    }
  }
  // A stack that the crew may have touched is remembered until the packing is confirmed, or the
  // stack is restated.
  claim every pub method except [confirm_packing, restate] {
    identical(self, old self) or every jack: Size {
      @disturbed.has(jack) == (old @disturbed.has(jack) or is_being_rebuilt(old self, jack))
    }
  }
  // The stroke that's packed for is chosen afresh, and a confirmation keeps it.
  claim every pub method except [confirm_packing] { identical(self, old self) or plans_well(self) }
  // Only a release ends a halt.
  claim every pub method except [release] {
    if old @step is :halted { @step is :halted }
  }
  // Only confirming the packing leads to a stroke, or to a call for more plates. A pick just takes
  // the place of a stroke that a confirmation led to.
  claim every pub method except [confirm_packing, pick] {
    if @step is :move(_) | :find_plates(_) { identical(self, old self) }
  }

spec fn plans_well(job: Job) -> Bool {
  if job.step is :pack(proposal) and proposal.next is some(stroke) {
    goes_furthest(job.plan, job.seats, job.heights, job.direction, stroke)
      and (job.picked is not none
        or gains_most(job.plan, job.seats, job.heights, job.direction, stroke))
  } else {
    true
  }
}

// The event that a log has gained, if it has gained one.
spec fn newest(log: [Entry], earlier: [Entry]) -> Event? { log.get(earlier.size)?.event }

// The log's one new entry has this time.
spec fn was_logged_at(log: [Entry], earlier: [Entry], at: Moment) -> Bool {
  log.size == earlier.size + 1 and log[earlier.size].at == at
}

pub fn Job.new(take plan: Plan, take stock: Map<Positive, Size>, at: Moment) -> Job {
  claim result.plan == plan and result.packing.stock == stock and result.step is :pack(_)
  claim every stack in result.packing.stacks { stack.plates.is_empty() }
  claim result.disturbed.is_empty() and result.picked is none
  claim plans_well(result)
  claim result.direction == :up and every height in result.heights { height == 0 }
  claim every seat in result.seats { seat == 0 }
  claim was_logged_at(result.log, [], at)
    and newest(result.log, []) is some(:started(piles))
    and every thickness: Int { count_in(piles, thickness) == (stock.get(thickness) else 0) }

  heights = List.filled(plan.layout.jack_count(), Height(0))
  seats = zero_seats(plan)
  packing = Packing(stock, heights.size)
  step = packing_step(plan, seats, packing, heights, :up)
  first = Entry { at, event: :started(packing.on_truck()) }
  Job { plan, direction: :up, seats, heights, packing, step, log: [first] }
}

// Whatever asks for packing, or takes a confirmation, goes by this and not by `step`.
pub fn Job.instruction(self) -> Instruction {
  claim match result {
    :check_stacks(jacks) => @step is :pack(_)
      and not asks_for_packing(self)
      and not jacks.is_empty()
      and every jack: Size { jacks.has(jack) == may_not_go_back(self, jack) }
    :pack(proposal) => asks_for_packing(self) and @step == :pack(proposal)
    :move(stroke) => @step == :move(stroke)
    :read_gauges => @step is :read_gauges
    :find_plates(shortage) => @step == :find_plates(shortage)
    :hold => @step is :hold
    :done => @step is :done
    :halted => @step is :halted
  }

  match @step {
    :pack(proposal) => {
      jacks = @too_tall_to_go_back()
      if jacks.is_empty() { :pack(proposal) } else { :check_stacks(jacks) }
    }
    :move(stroke) => :move(stroke)
    :read_gauges => :read_gauges
    :find_plates(shortage) => :find_plates(shortage)
    :hold => :hold
    :done => :done
    :halted => :halted
  }
}

// The stroke that the crew has been told to make, if there is one.
pub fn Job.stroke(self) -> Stroke? {
  if @step is :move(told) { told } else { none }
}
