// Recording the gauges, which may halt the job, and releasing a halt.
part of job

// The gauges may be read at any step, and a reading is never turned down for what it says.
pub fn Job.record(edit self, take heights: List<Height>, at: Moment) {
  require heights.size == @heights.size
  claim @heights == heights
  claim (@step is :halted)
    == (old @step is :halted or not is_in_order(@plan, @seats, @packing.stacks, heights))
  claim @step is :halted | :pack(_)

  // The log has the readings as given, the stroke that they follow, and just what's wrong with
  // them.
  claim was_logged_at(@log, old @log, at)
    and newest(@log, old @log) is some(:gauges_read(reading))
    and reading.heights == heights
    and (if old @step is :move(told) {
      reading.stroke == some(told)
    } else {
      reading.stroke is none
    })
    and are_the_breaches(reading.breaches, @plan, @seats, @packing.stacks, heights)

  found = find_breaches(@plan, @seats, @packing.stacks, heights)
  stroke = @stroke()
  @disturbed = @disturbed_by_leaving()
  must_halt = @step is :halted or not found.is_empty()
  @step = if must_halt {
    :halted
  } else {
    packing_step(@plan, @seats, @packing, heights, @direction)
  }

  @heights = heights
  @picked = none
  @log.push(Entry { at, event: :gauges_read(Reading { stroke, heights, breaches: found }) })
}

// What's wrong with the latest readings.
pub fn Job.breaches(self) -> List<Breach> {
  claim are_the_breaches(result, @plan, @seats, @packing.stacks, @heights)

  find_breaches(@plan, @seats, @packing.stacks, @heights)
}

// The highest that a jack can read without passing a limit, while the others stand still.
pub fn Job.halting_height(self, jack: Size) -> Int {
  require jack < @heights.size

  // As the jack rises, `record` halts at every reading above this, and at no other.
  claim if @step is not :halted {
    every reading: Height {
      reading < @heights[jack]
        or is_in_order(@plan, @seats, @packing.stacks, @heights.with_item_at(jack, reading))
          == (reading <= result)
    }
  }

  // A crew that stops where it's told, give or take the tolerance, is never halted for it.
  claim if @step is :move(stroke) and stroke.jack == jack and @direction == :up {
    stroke.to + @plan.tolerance <= result
  }

  var lowest = Int.max_value()
  for other, height in @heights {
    invariant every seen in 0..other {
      seen == jack or lowest <= @heights[seen] + permitted(@plan, jack, seen)
    }

    invariant lowest == Int.max_value() or any seen in 0..other {
      seen != jack and lowest == @heights[seen] + permitted(@plan, jack, seen)
    }

    if other != jack {
      lowest = min(lowest, height + @plan.limit_between(jack, other))
    }
  }

  lowest
}

// A good reading doesn't end a halt by itself. Somebody has to answer for going on.
pub fn Job.release(edit self, take release: Release, at: Moment) {
  claim succeeds
    == (old @step is :halted
      and is_in_order(@plan, @seats, @packing.stacks, @heights)
      and not release.by.is_blank())
  claim if succeeds { @step is :pack(_) } else { identical(self, old self) }
  claim if succeeds { @log == old @log + [Entry { at, event: :released(release) }] }

  if @step is not :halted { fail Refusal.out_of_turn }
  if not @breaches().is_empty() { fail Refusal.still_outside_limits }
  if release.by.is_blank() { fail Refusal.unsigned }
  @step = packing_step(@plan, @seats, @packing, @heights, @direction)
  @log.push(Entry { at, event: :released(release) })
}
