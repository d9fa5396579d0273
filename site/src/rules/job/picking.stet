// Moving another jack, in place of the one that the page chose.
part of job

// The jacks that the crew may pick in place of the one that it's been told to move.
pub fn Job.other_jacks(self) -> List<Size> {
  claim every jack: Size { result.has(jack) == may_pick(self, jack) }
  claim every at in 1..result.size { result[at - 1] < result[at] }

  :move(told) = @step else return []
  var found = List<Size>()
  for jack in 0..@heights.size {
    if jack != told.jack and stroke_for(@plan, @seats, @heights, @direction, jack) is not none {
      found.push(jack)
    }
  }

  found
}

spec fn may_pick(job: Job, jack: Size) -> Bool {
  job.step is :move(told)
    and jack != told.jack
    and has_room(job.plan, job.seats, job.heights, job.direction, jack)
}

// Drops the stroke that was due, which the crew says it hasn't begun, and makes this jack the next.
pub fn Job.pick(edit self, jack: Size, at: Moment) {
  require jack < @heights.size
  claim succeeds == may_pick(old self, jack)
  claim if succeeds {
    old @step is :move(dropped)
      and @picked == some(jack)
      and @log == old @log + [Entry { at, event: :picked(jack, dropped.jack) }]
  } else {
    identical(self, old self)
  }

  claim if succeeds { follows_pick(self, jack) }

  // The dropped stroke isn't counted, and isn't left for the next readings to be logged with.
  claim @strokes_made() == old @strokes_made()
  claim if succeeds and @step is :move(told) and old @step is :move(dropped) {
    told.jack != dropped.jack
  }

  :move(dropped) = copy @step else fail Refusal.out_of_turn
  if jack == dropped.jack { fail Refusal.impossible_pick }
  stroke = stroke_for(@plan, @seats, @heights, @direction, jack) else fail Refusal.impossible_pick
  @step = step_after_pick(@plan, @seats, @packing, @heights, @direction, stroke)
  @picked = jack
  @log.push(Entry { at, event: :picked(jack, dropped.jack) })
}

// All that the crew can be told once it has picked a jack, and when.
spec fn follows_pick(job: Job, picked: Size) -> Bool {
  (plan, seats, heights, packing) = (job.plan, job.seats, job.heights, job.packing)
  match job.step {
    // The plates can follow a lift. A stroke down has had no warning, so it leaves no gap too wide.
    :move(stroke) => goes_furthest(plan, seats, heights, job.direction, stroke)
      and if job.direction == :up {
        can_back_up(plan, packing, picked, stroke.to)
      } else {
        every jack in 0..heights.size {
          height_after(stroke, heights, jack) - max(top(plan, packing.stacks[jack]), seats[jack])
            <= plan.max_gap
        }
      }
    :find_plates(shortage) => job.direction == :up
      and is_real(shortage, plan, packing)
      and any stroke: Stroke {
        stroke.jack == picked
          and is_safe(plan, seats, heights, :up, stroke)
          and goes_furthest(plan, seats, heights, :up, stroke)
          and shortage.jack == picked
          and shortage.height == stroke.to
      }
    :pack(_) => job.direction == :down
    :read_gauges | :hold | :done | :halted => false
  }
}
