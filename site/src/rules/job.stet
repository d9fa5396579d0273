// One jacking job. It goes round and round: confirm the packing, move one jack, read the gauges.
import json { Json }
import ./backup {
  Shortage, are_the_shortages, can_back_up, fits, is_backed_up, is_clear, is_real, top,
}
import ./breaches { are_the_breaches, find_breaches, is_in_order }
import ./job_v2 { JobV2 }
import ./length { Height, Positive }
import ./log { Breach, Entry, Event, Reading, Release, Restack, are_the_changes }
import ./packing { Packing, can_build, can_build_in_order, spare }
import ./plan { Plan }
import ./seats { can_land_on, faults_in, is_above_bearings, zero_seats }
import ./sequence {
  Step, follows_packing, is_sound, leads_to, packing_step, step_after_packing, step_after_pick,
}
import ./stack { Pile, Stack, copies_in, count_in }
import ./stroke {
  Direction, Stroke, gains_most, goes_furthest, has_arrived, has_room, height_after, is_safe,
  stroke_for,
}
import ./twist { permitted }

pub type Refusal =
  | out_of_turn
  | still_outside_limits
  | unsigned
  | impossible_stack
  | impossible_seats
  | impossible_pick

// Why a stack can't be as the crew has restated it. The pile is all that there is of that size.
pub type Objection = not_on_hand(Pile) | too_tall

pub type Job {
  pub readonly plan: Plan,
  pub readonly direction: Direction,
  // This is what each gauge reads with the deck on its bearing.
  pub readonly seats: List<Height>,
  // These are the latest gauge readings.
  pub readonly heights: List<Height>,
  // This is the packing that the crew last confirmed.
  pub readonly packing: Packing,
  // The crew was told to rebuild these jacks' stacks, and left that step without confirming it. So
  // they may not be as `packing` has them.
  pub readonly disturbed: Set<Size> = Set(),
  // The crew has picked this jack to move next, in place of the one that the page chose.
  pub readonly picked: Size? = none,
  pub readonly step: Step,
  pub readonly log: List<Entry>,
}
  // Every jack has a gauge, a stack and a seat, so none is left out of the limits.
  claim @heights.size == @plan.layout.supports * @plan.layout.girders
  claim @packing.stacks.size == @heights.size and @seats.size == @heights.size
  // allow(slow-guard): there are 20 jacks at most.
  claim can_land_on(@plan, @seats)
  // A deck that's outside its limits, or lower than its packing or its bearings, is halted.
  // allow(slow-guard): there are 20 jacks at most.
  claim @step is :halted or is_in_order(@plan, @seats, @packing.stacks, @heights)
  // An instructed stroke keeps the limits, and only picks have come since packing was confirmed.
  claim if @step is :move(stroke) {
    is_safe(@plan, @seats, @heights, @direction, stroke)
      and @log.last_where(entry => entry.event is not :picked(_, _))?.event is some(:packed(_))
  }
  // While there's a pick, no other jack is moved or has its way cleared.
  // allow(slow-guard): there are 20 jacks at most.
  claim if @picked is some(jack) {
    has_room(@plan, @seats, @heights, @direction, jack) and leads_to(@step, jack)
  }
  // The deck is never lifted off loose packing, nor lowered onto plates.
  claim if @step is :move(stroke) {
    is_clear(@plan, @seats, @packing.stacks, @direction, some(stroke))
      and (@direction == :down or is_backed_up(@plan, @packing.stacks, @heights))
  }
  // Nobody is told to work under the deck until it's up and packed.
  claim if @step is :hold {
    has_arrived(@plan, @seats, @heights, :up) and is_backed_up(@plan, @packing.stacks, @heights)
  }
  claim if @step is :done {
    has_arrived(@plan, @seats, @heights, :down)
      and is_clear(@plan, @seats, @packing.stacks, :down, none)
  }
  claim if @step is :pack(proposal) {
    is_sound(proposal, @plan, @seats, @packing, @heights, @direction)
  }
  // Each plate that the crew is told to put in is on the truck by then.
  // allow(slow-guard): there are 20 jacks at most, and a few sizes of plate.
  claim if @step is :pack(proposal) { can_build_in_order(@packing, proposal.packing.stacks) }
  // The engineer's figures never change, and nothing is ever taken out of the log.
  claim every pub method { @plan == old @plan and @log.starts_with(old @log) }
  // Whatever changes the job is one new entry in the log.
  claim every pub method { identical(self, old self) or @log.size == old @log.size + 1 }
  // No reading, confirmation, release, restatement, seat or pick is logged that didn't happen.
  claim every pub method except [record] { newest(@log, old @log) is not some(:gauges_read(_)) }
  claim every pub method except [confirm_packing] { newest(@log, old @log) is not some(:packed(_)) }
  claim every pub method except [release] { newest(@log, old @log) is not some(:released(_)) }
  claim every pub method except [restate] { newest(@log, old @log) is not some(:restated(_)) }
  claim every pub method except [set_seats] { newest(@log, old @log) is not some(:seats_set(_)) }
  claim every pub method except [pick] { newest(@log, old @log) is not some(:picked(_, _)) }
  claim every pub method except [turn] { @direction == old @direction }
  // Heights come only from readings, stacks and seats only from the crew's word, and plates only
  // from a count.
  claim every pub method except [record] { @heights == old @heights }
  claim every pub method except [confirm_packing, restate] {
    @packing.stacks == old @packing.stacks
  }
  claim every pub method except [recount] { @packing.stock == old @packing.stock }
  claim every pub method except [set_seats] { @seats == old @seats }
  // A pick lasts through packing, recounts and restated stacks. Whatever else happens ends it, and
  // only the crew makes one.
  claim every pub method except [pick] {
    if newest(@log, old @log) is none | some(:packed(_) | :recounted(_) | :restated(_)) {
      @picked == old @picked
    } else {
      @picked is none
    }
  }
  // A stack that the crew may have touched is remembered until the packing is confirmed, or the
  // stack is restated.
  claim every pub method except [confirm_packing, restate] {
    identical(self, old self) or every jack: Size {
      @disturbed.has(jack) == (old @disturbed.has(jack) or is_being_rebuilt(old self, jack))
    }
  }
  // The stroke that's packed for is chosen afresh, and a confirmation keeps it.
  claim every pub method except [confirm_packing] { identical(self, old self) or plans_well(self) }
  // Only a release ends a halt.
  claim every pub method except [release] {
    if old @step is :halted { @step is :halted }
  }
  // Only confirming the packing leads to a stroke, or to a call for more plates. A pick just takes
  // the place of a stroke that a confirmation led to.
  claim every pub method except [confirm_packing, pick] {
    if @step is :move(_) | :find_plates(_) { identical(self, old self) }
  }

// Reading a saved job tests the claims above, so one that breaks them isn't loaded.
pub Job is Json {
  version = 3
  fn upgrade(take saved: JobV2) -> Job { with_zero_seats(saved) }
}

fn with_zero_seats(saved: JobV2) -> Job {
  claim never panics
  claim result.picked is none and every seat in result.seats { seat == 0 }
  claim result.plan == saved.plan and result.direction == saved.direction
  claim result.heights == saved.heights and result.packing == saved.packing
  claim result.step == saved.step
    and result.log == saved.log
    and result.disturbed == saved.disturbed

  JobV2 { plan, direction, heights, packing, disturbed, step, .. } = saved
  Job {
    plan,
    direction,
    seats: zero_seats(plan),
    heights,
    packing,
    disturbed,
    step,
    log: saved.log,
  }
}

// The harms of a landing, in any job: a jack that's let down into its bearing, its plates or its
// cribbing, and a crew that lets the jacks off before the deck is on its bearings.
pub proof fn the_deck_lands_on_its_bearings(job: Job) {
  claim if job.step is :move(stroke) and stroke.to < stroke.from {
    plates = job.packing.stacks[stroke.jack].plates
    stroke.to >= job.seats[stroke.jack]
      and stroke.to >= plates.sum() - job.plan.clearance
      and (stroke.to > job.seats[stroke.jack] or plates.is_empty())
  }

  claim if job.step is :done {
    every jack, seat in job.seats {
      (job.heights[jack] - seat).abs() <= job.plan.tolerance
        and job.packing.stacks[jack].plates.is_empty()
    }
  }
}

spec fn plans_well(job: Job) -> Bool {
  if job.step is :pack(proposal) and proposal.next is some(stroke) {
    goes_furthest(job.plan, job.seats, job.heights, job.direction, stroke)
      and (job.picked is not none
        or gains_most(job.plan, job.seats, job.heights, job.direction, stroke))
  } else {
    true
  }
}

// The jack's stack is due to be put back, and is too tall for where the deck now is.
spec fn may_not_go_back(job: Job, jack: Size) -> Bool {
  job.step is :pack(_)
    and jack < job.packing.stacks.size
    and job.disturbed.has(jack)
    and not fits(job.plan, job.packing.stacks[jack], job.heights[jack])
}

// A packing step asks for nothing while it has such a stack.
pub spec fn asks_for_packing(job: Job) -> Bool {
  job.step is :pack(_) and every jack in 0..job.heights.size { not may_not_go_back(job, jack) }
}

spec fn is_being_rebuilt(job: Job, jack: Size) -> Bool {
  asks_for_packing(job)
    and job.step is :pack(proposal)
    and jack < job.packing.stacks.size
    and proposal.packing.stacks[jack] != job.packing.stacks[jack]
}

// The event that a log has gained, if it has gained one.
spec fn newest(log: [Entry], earlier: [Entry]) -> Event? { log.get(earlier.size)?.event }

// The log's one new entry has this time.
spec fn was_logged_at(log: [Entry], earlier: [Entry], at: Moment) -> Bool {
  log.size == earlier.size + 1 and log[earlier.size].at == at
}

pub fn Job.new(take plan: Plan, take stock: Map<Positive, Size>, at: Moment) -> Job {
  claim result.plan == plan and result.packing.stock == stock and result.step is :pack(_)
  claim every stack in result.packing.stacks { stack.plates.is_empty() }
  claim result.disturbed.is_empty() and result.picked is none
  claim plans_well(result)
  claim result.direction == :up and every height in result.heights { height == 0 }
  claim every seat in result.seats { seat == 0 }
  claim was_logged_at(result.log, [], at)
    and newest(result.log, []) is some(:started(piles))
    and every thickness: Int { count_in(piles, thickness) == (stock.get(thickness) else 0) }

  heights = List.filled(plan.layout.jack_count(), Height(0))
  seats = zero_seats(plan)
  packing = Packing(stock, heights.size)
  step = packing_step(plan, seats, packing, heights, :up)
  first = Entry { at, event: :started(packing.on_truck()) }
  Job { plan, direction: :up, seats, heights, packing, step, log: [first] }
}

// The stroke that the crew has been told to make, if there is one.
pub fn Job.stroke(self) -> Stroke? {
  if @step is :move(told) { told } else { none }
}

pub fn Job.strokes_made(self) -> Size {
  @log.count(entry => entry.event is :gauges_read(reading) and reading.stroke is not none)
}

pub fn Job.halts_cleared(self) -> Size { @log.count(entry => entry.event is :released(_)) }

pub fn Job.is_before_first_packing(self) -> Bool {
  not @log.any(entry => entry.event is :packed(_))
}

// The highest that a jack can read without passing a limit, while the others stand still.
pub fn Job.halting_height(self, jack: Size) -> Int {
  require jack < @heights.size

  // As the jack rises, `record` halts at every reading above this, and at no other.
  claim if @step is not :halted {
    every reading: Height {
      reading < @heights[jack]
        or is_in_order(@plan, @seats, @packing.stacks, @heights.with_item_at(jack, reading))
          == (reading <= result)
    }
  }

  // A crew that stops where it's told, give or take the tolerance, is never halted for it.
  claim if @step is :move(stroke) and stroke.jack == jack and @direction == :up {
    stroke.to + @plan.tolerance <= result
  }

  var lowest = Int.max_value()
  for other, height in @heights {
    invariant every seen in 0..other {
      seen == jack or lowest <= @heights[seen] + permitted(@plan, jack, seen)
    }

    invariant lowest == Int.max_value() or any seen in 0..other {
      seen != jack and lowest == @heights[seen] + permitted(@plan, jack, seen)
    }

    if other != jack {
      lowest = min(lowest, height + @plan.limit_between(jack, other))
    }
  }

  lowest
}

// The jacks whose stacks may not go back. The packing waits until the crew says what's under each.
pub fn Job.jacks_to_restate(self) -> List<Size> {
  claim every jack: Size { result.has(jack) == may_not_go_back(self, jack) }
  claim asks_for_packing(self) == (@step is :pack(_) and result.is_empty())

  if @step is not :pack(_) { return [] }
  var found = List<Size>()
  for jack, stack in @packing.stacks {
    if @disturbed.has(jack) and @is_too_tall(jack, stack) { found.push(jack) }
  }

  found
}

fn Job.is_too_tall(self, jack: Size, stack: Stack) -> Bool {
  not stack.plates.is_empty() and @plan.top_of(stack) > @heights[jack]
}

// The stacks that the crew has been told to rebuild.
pub fn Job.changes(self) -> List<Restack> {
  claim if asks_for_packing(self) and @step is :pack(proposal) {
    are_the_changes(result, @packing.stacks, proposal.packing.stacks)
  } else {
    result.is_empty()
  }

  :pack(proposal) = @step else return []
  if not @jacks_to_restate().is_empty() { return [] }
  log.restacks(@packing.stacks, proposal.packing.stacks)
}

// The stacks that are in doubt if the crew leaves this step without confirming it.
fn Job.disturbed_by_leaving(self) -> Set<Size> {
  claim every jack: Size {
    result.has(jack) == (@disturbed.has(jack) or is_being_rebuilt(self, jack))
  }

  var jacks = copy @disturbed
  for change in @changes() { jacks.add(change.jack) }
  jacks
}

// A want of plates doesn't stop a descent, but the crew hears of it before confirming the packing.
pub fn Job.descent_warnings(self) -> List<Shortage> {
  claim if @direction == :down and @step is :pack(proposal) and proposal.next is some(stroke) {
    are_the_shortages(result, @plan, @seats, proposal.packing, @heights, stroke)
  } else {
    result.is_empty()
  }

  if @direction == :up { return [] }
  :pack(proposal) = @step else return []
  backup.shortages_below(@plan, @seats, proposal.packing, @heights, proposal.next else return [])
}

// The jack that was last told to come down, if it didn't move and still hasn't. It may be on its
// bearing. A turn or new seats put an end to the question.
pub fn Job.stuck_jack(self) -> Size? {
  latest = try @log.last_where(entry => match entry.event {
    :gauges_read(reading) => reading.stroke is not none
    :turned(_) | :seats_set(_) => true
    else => false
  })

  :gauges_read(reading) = latest.event else return none
  Stroke { jack, from, to } = try reading.stroke
  if to < from and reading.heights[jack] == from and @heights[jack] == from { jack } else { none }
}

pub fn Job.confirm_packing(edit self, at: Moment) {
  claim succeeds == asks_for_packing(old self)
  claim if succeeds and old @step is :pack(proposal) {
    @packing == proposal.packing and follows_packing(@step, @plan, proposal, @heights, @direction)
  }

  claim if succeeds {
    was_logged_at(@log, old @log, at)
      and newest(@log, old @log) is some(:packed(changes))
      and are_the_changes(changes, old @packing.stacks, @packing.stacks)
      and @disturbed.is_empty()
  } else {
    identical(self, old self)
  }

  // The crew's word is never taken for a stack that it couldn't have got under the deck, whether
  // that's one to put back or a new one.
  claim if succeeds {
    every jack, stack in old @packing.stacks {
      (not old @disturbed.has(jack) or fits(@plan, stack, @heights[jack]))
        and (@packing.stacks[jack] == stack or fits(@plan, @packing.stacks[jack], @heights[jack]))
    }
  }

  // A descent only leaves a gap too wide where no plates could close it, which is when it warns.
  claim if succeeds and @step is :move(stroke) and @direction == :down {
    every jack in 0..@heights.size {
      deck = height_after(stroke, @heights, jack)
      deck - max(top(@plan, @packing.stacks[jack]), @seats[jack]) <= @plan.max_gap
        or not can_back_up(@plan, @packing, jack, deck)
    }
  }

  :pack(proposal) = copy @step else fail Refusal.out_of_turn
  if not @jacks_to_restate().is_empty() { fail Refusal.impossible_stack }
  changes = @changes()
  @step = step_after_packing(@plan, @seats, proposal, @heights, @direction)
  @packing = proposal.packing
  @disturbed = Set()
  @log.push(Entry { at, event: :packed(changes) })
}

// The jacks that the crew may pick in place of the one that it's been told to move.
pub fn Job.other_jacks(self) -> List<Size> {
  claim every jack: Size { result.has(jack) == may_pick(self, jack) }
  claim every at in 1..result.size { result[at - 1] < result[at] }

  :move(told) = @step else return []
  var found = List<Size>()
  for jack in 0..@heights.size {
    if jack != told.jack and stroke_for(@plan, @seats, @heights, @direction, jack) is not none {
      found.push(jack)
    }
  }

  found
}

spec fn may_pick(job: Job, jack: Size) -> Bool {
  job.step is :move(told)
    and jack != told.jack
    and has_room(job.plan, job.seats, job.heights, job.direction, jack)
}

// Drops the stroke that was due, which the crew says it hasn't begun, and makes this jack the next.
pub fn Job.pick(edit self, jack: Size, at: Moment) {
  require jack < @heights.size
  claim succeeds == may_pick(old self, jack)
  claim if succeeds {
    old @step is :move(dropped)
      and @picked == some(jack)
      and @log == old @log + [Entry { at, event: :picked(jack, dropped.jack) }]
  } else {
    identical(self, old self)
  }

  claim if succeeds { follows_pick(self, jack) }

  // The dropped stroke isn't counted, and isn't left for the next readings to be logged with.
  claim @strokes_made() == old @strokes_made()
  claim if succeeds and @step is :move(told) and old @step is :move(dropped) {
    told.jack != dropped.jack
  }

  :move(dropped) = copy @step else fail Refusal.out_of_turn
  if jack == dropped.jack { fail Refusal.impossible_pick }
  stroke = stroke_for(@plan, @seats, @heights, @direction, jack) else fail Refusal.impossible_pick
  @step = step_after_pick(@plan, @seats, @packing, @heights, @direction, stroke)
  @picked = jack
  @log.push(Entry { at, event: :picked(jack, dropped.jack) })
}

// All that the crew can be told once it has picked a jack, and when.
spec fn follows_pick(job: Job, picked: Size) -> Bool {
  (plan, seats, heights, packing) = (job.plan, job.seats, job.heights, job.packing)
  match job.step {
    // The plates can follow a lift. A stroke down has had no warning, so it leaves no gap too wide.
    :move(stroke) => goes_furthest(plan, seats, heights, job.direction, stroke)
      and if job.direction == :up {
        can_back_up(plan, packing, picked, stroke.to)
      } else {
        every jack in 0..heights.size {
          height_after(stroke, heights, jack) - max(top(plan, packing.stacks[jack]), seats[jack])
            <= plan.max_gap
        }
      }
    :find_plates(shortage) => job.direction == :up
      and is_real(shortage, plan, packing)
      and any stroke: Stroke {
        stroke.jack == picked
          and is_safe(plan, seats, heights, :up, stroke)
          and goes_furthest(plan, seats, heights, :up, stroke)
          and shortage.jack == picked
          and shortage.height == stroke.to
      }
    :pack(_) => job.direction == :down
    :read_gauges | :hold | :done | :halted => false
  }
}

// The gauges may be read at any step, and a reading is never turned down for what it says.
pub fn Job.record(edit self, take heights: List<Height>, at: Moment) {
  require heights.size == @heights.size
  claim @heights == heights
  claim (@step is :halted)
    == (old @step is :halted or not is_in_order(@plan, @seats, @packing.stacks, heights))
  claim @step is :halted | :pack(_)

  // The log has the readings as given, the stroke that they follow, and just what's wrong with
  // them.
  claim was_logged_at(@log, old @log, at)
    and newest(@log, old @log) is some(:gauges_read(reading))
    and reading.heights == heights
    and (if old @step is :move(told) {
      reading.stroke == some(told)
    } else {
      reading.stroke is none
    })
    and are_the_breaches(reading.breaches, @plan, @seats, @packing.stacks, heights)

  found = find_breaches(@plan, @seats, @packing.stacks, heights)
  stroke = @stroke()
  @disturbed = @disturbed_by_leaving()
  must_halt = @step is :halted or not found.is_empty()
  @step = if must_halt {
    :halted
  } else {
    packing_step(@plan, @seats, @packing, heights, @direction)
  }

  @heights = heights
  @picked = none
  @log.push(Entry { at, event: :gauges_read(Reading { stroke, heights, breaches: found }) })
}

// What's wrong with the latest readings.
pub fn Job.breaches(self) -> List<Breach> {
  claim are_the_breaches(result, @plan, @seats, @packing.stacks, @heights)

  find_breaches(@plan, @seats, @packing.stacks, @heights)
}

// The crew has those plates, and they fit under the deck. "No plates" always does. A stack that may
// not go back may also never have come out.
spec fn could_stand(job: Job, jack: Size, stack: Stack) -> Bool {
  stack.plates.is_empty()
    or (may_not_go_back(job, jack) and stack == job.packing.stacks[jack])
    or (can_build(job.packing, jack, stack.plates)
      and stack.plates.sum() - job.plan.clearance <= job.heights[jack])
}

pub fn Job.objection_to(self, jack: Size, stack: Stack) -> Objection? {
  require jack < @heights.size
  claim (result is none) == could_stand(self, jack, stack)

  if @packing.too_few_for(jack, stack) is some(pile) { return :not_on_hand(pile) }
  may_be_untouched = @jacks_to_restate().has(jack) and stack == @packing.stacks[jack]
  if @is_too_tall(jack, stack) and not may_be_untouched { return :too_tall }
  none
}

// The crew says what a stack holds, when the engineer has had it changed during a halt, or when it
// may not go back.
pub fn Job.restate(edit self, jack: Size, stack: Stack, at: Moment) {
  require jack < @heights.size
  claim succeeds
    == ((old @step is :halted or may_not_go_back(old self, jack))
      and could_stand(old self, jack, stack))
  claim if succeeds {
    @packing.stacks == (old @packing.stacks).with_item_at(jack, stack)
      and was_logged_at(@log, old @log, at)
      and newest(@log, old @log) is some(:restated(change))
      and change == (Restack { jack, before: (old @packing.stacks)[jack], after: stack })
  } else {
    identical(self, old self)
  }

  // Outside a halt, this jack then has nothing to put back. No other jack is let off.
  claim if old @step is :halted {
    @disturbed == old @disturbed
  } else if succeeds {
    @step is :pack(_) and every other: Size {
      @disturbed.has(other) == (old @disturbed.has(other) and other != jack)
    }
  }

  // No plate is made or lost. The truck gains just what the stack gives up, and is never in debt.
  claim every thickness: Int {
    spare(@packing, thickness) >= 0
      and spare(@packing, thickness) + copies_in(@packing.stacks[jack].plates, thickness)
        == spare(old @packing, thickness) + copies_in((old @packing.stacks)[jack].plates, thickness)
  }

  if @step is not :halted and not @jacks_to_restate().has(jack) { fail Refusal.out_of_turn }
  if @objection_to(jack, stack) is not none { fail Refusal.impossible_stack }
  change = Restack { jack, before: @packing.stacks[jack], after: stack }
  @packing.restate(jack, stack)
  if @step is not :halted {
    _ = @disturbed.swap_remove(jack)
    @step = packing_step(@plan, @seats, @packing, @heights, @direction, picked: @picked)
  }

  @log.push(Entry { at, event: :restated(change) })
}

// A good reading doesn't end a halt by itself. Somebody has to answer for going on.
pub fn Job.release(edit self, take release: Release, at: Moment) {
  claim succeeds
    == (old @step is :halted
      and is_in_order(@plan, @seats, @packing.stacks, @heights)
      and not release.by.is_blank())
  claim if succeeds { @step is :pack(_) } else { identical(self, old self) }
  claim if succeeds { @log == old @log + [Entry { at, event: :released(release) }] }

  if @step is not :halted { fail Refusal.out_of_turn }
  if not @breaches().is_empty() { fail Refusal.still_outside_limits }
  if release.by.is_blank() { fail Refusal.unsigned }
  @step = packing_step(@plan, @seats, @packing, @heights, @direction)
  @log.push(Entry { at, event: :released(release) })
}

// Hours may have gone by with the deck in the air, so a change of direction begins with a reading.
pub fn Job.turn(edit self, direction: Direction, at: Moment) {
  claim if succeeds { @direction == direction and @step is :read_gauges }
  claim succeeds == (old @step is not :halted and direction != old @direction)
  claim if succeeds {
    @log == old @log + [Entry { at, event: :turned(direction) }]
  } else {
    identical(self, old self)
  }

  if @step is :halted or direction == @direction { fail Refusal.out_of_turn }
  @disturbed = @disturbed_by_leaving()
  @direction = direction
  @picked = none
  @step = :read_gauges
  @log.push(Entry { at, event: :turned(direction) })
}

// Seats can be set from when the deck is first up and packed, or a descent first begins.
pub fn Job.offers_seats(self) -> Bool {
  claim if @step is :hold or @direction == :down { result }

  @step is :hold or @direction == :down or @log.any(it => it.event is :turned(_)) or @has_held()
}

// Whether the deck has been up and packed since the job last turned, so that people may be under
// it. The log has no entry for reaching the top, so this follows the readings and the stacks
// through it.
pub fn Job.has_held(self) -> Bool {
  claim if result { @direction == :up }

  if @direction == :down { return false }
  var heights = List.filled(@heights.size, Height(0))
  var tops = List.filled(heights.size, @plan.top_of(Stack.empty()))
  var was_held = false
  for entry in @log {
    match entry.event {
      :turned(_) => was_held = false
      :gauges_read(reading) => heights = reading.heights
      :restated(change) => tops[change.jack] = @plan.top_of(change.after)
      :packed(changes) => {
        for change in changes { tops[change.jack] = @plan.top_of(change.after) }
        is_up = heights.all(height => height >= @plan.target - @plan.tolerance)
        gaps = List.filled_by(heights.size, jack => heights[jack] - tops[jack])
        if is_up and gaps.all(gap => gap <= @plan.max_gap) { was_held = true }
      }
      else => continue
    }
  }

  was_held
}

// Whatever stroke or packing was due was for the old seats, so the crew starts from a reading.
pub fn Job.set_seats(edit self, take seats: List<Height>, at: Moment) {
  require seats.size == @heights.size
  claim succeeds
    == (old @offers_seats()
      and can_land_on(@plan, seats)
      and is_above_bearings(@plan, seats, @heights))
  claim if succeeds {
    @seats == seats
      and @log == old @log + [Entry { at, event: :seats_set(seats) }]
      and (if old @step is :hold | :halted { @step == old @step } else { @step is :read_gauges })
  } else {
    identical(self, old self)
  }

  if not @offers_seats() { fail Refusal.out_of_turn }
  if not faults_in(@plan, seats, @heights).is_empty() { fail Refusal.impossible_seats }
  @disturbed = @disturbed_by_leaving()
  if @step is not :hold | :halted { @step = :read_gauges }
  @seats = seats
  @picked = none
  @log.push(Entry { at, event: :seats_set(seats) })
}

// Corrects the count of plates on the truck, and works the packing out again.
pub fn Job.recount(edit self, counted: Map<Positive, Size>, at: Moment) {
  claim succeeds == (old @step is :pack(_) | :find_plates(_))
  claim if succeeds {
    @step is :pack(_) and every thickness: Int {
      spare(@packing, thickness) == (counted.get(thickness) else 0)
    }
  }

  claim if succeeds {
    was_logged_at(@log, old @log, at)
      and newest(@log, old @log) is some(:recounted(piles))
      and every thickness: Int {
        count_in(piles, thickness) == (counted.get(thickness) else 0)
      }
  } else {
    identical(self, old self)
  }

  if @step is not :pack(_) | :find_plates(_) { fail Refusal.out_of_turn }
  @disturbed = @disturbed_by_leaving()
  var packing = copy @packing
  packing.recount(counted)
  @step = packing_step(@plan, @seats, packing, @heights, @direction, picked: @picked)
  @packing = packing
  @log.push(Entry { at, event: :recounted(@packing.on_truck()) })
}
