// Turning the job around, and the seats that the deck comes down on.
part of job

// Hours may have gone by with the deck in the air, so a change of direction begins with a reading.
pub fn Job.turn(edit self, direction: Direction, at: Moment) {
  claim if succeeds { @direction == direction and @step is :read_gauges }
  claim succeeds == (old @step is not :halted and direction != old @direction)
  claim if succeeds {
    @log == old @log + [Entry { at, event: :turned(direction) }]
  } else {
    identical(self, old self)
  }

  if @step is :halted or direction == @direction { fail Refusal.out_of_turn }
  @disturbed = @disturbed_by_leaving()
  @direction = direction
  @picked = none
  @step = :read_gauges
  @log.push(Entry { at, event: :turned(direction) })
}

// The way that the crew may turn out of the usual order. At the top, the descent is the usual
// order. There's nothing to come down from while the deck is on its bearings with no plates under
// it.
pub fn Job.early_turn(self) -> Direction? {
  claim (result is some(:up)) == (@step is not :halted | :hold and @direction == :down)
  claim (result is some(:down))
    == (@step is not :halted | :hold
      and @direction == :up
      and not (has_arrived(@plan, @seats, @heights, :down)
        and every stack in @packing.stacks { stack.plates.is_empty() }))

  if @step is :halted | :hold { return none }
  if @direction == :down { return :up }
  has_plates_in = @packing.stacks.any(stack => not stack.plates.is_empty())
  if has_plates_in or not are_all_at_goal(@plan, @seats, @heights, :down) { :down } else { none }
}

// Seats can be set from when the deck is first up and packed, or a descent first begins.
pub fn Job.offers_seats(self) -> Bool {
  claim if @step is :hold or @direction == :down { result }

  @step is :hold or @direction == :down or @log.any(it => it.event is :turned(_)) or @has_held()
}

// Whatever stroke or packing was due was for the old seats, so the crew starts from a reading.
pub fn Job.set_seats(edit self, take seats: List<Height>, at: Moment) {
  require seats.size == @heights.size
  claim succeeds
    == (old @offers_seats()
      and can_land_on(@plan, seats)
      and is_above_bearings(@plan, seats, @heights))
  claim if succeeds {
    @seats == seats
      and @log == old @log + [Entry { at, event: :seats_set(seats) }]
      and (if old @step is :hold | :halted { @step == old @step } else { @step is :read_gauges })
  } else {
    identical(self, old self)
  }

  if not @offers_seats() { fail Refusal.out_of_turn }
  if not faults_in(@plan, seats, @heights).is_empty() { fail Refusal.impossible_seats }
  @disturbed = @disturbed_by_leaving()
  if @step is not :hold | :halted { @step = :read_gauges }
  @seats = seats
  @picked = none
  @log.push(Entry { at, event: :seats_set(seats) })
}

// The harms of a landing, in any job: a jack that's let down into its bearing, its plates or its
// cribbing, and a crew that lets the jacks off before the deck is on its bearings.
pub proof fn the_deck_lands_on_its_bearings(job: Job) {
  claim if job.step is :move(stroke) and stroke.to < stroke.from {
    plates = job.packing.stacks[stroke.jack].plates
    stroke.to >= job.seats[stroke.jack]
      and stroke.to >= plates.sum() - job.plan.clearance
      and (stroke.to > job.seats[stroke.jack] or plates.is_empty())
  }

  claim if job.step is :done {
    every jack, seat in job.seats {
      (job.heights[jack] - seat).abs() <= job.plan.tolerance
        and job.packing.stacks[jack].plates.is_empty()
    }
  }
}
