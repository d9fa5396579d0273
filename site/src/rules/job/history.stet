// Questions that are answered from the log.
part of job

pub fn Job.strokes_made(self) -> Size {
  @log.count(entry => entry.event is :gauges_read(reading) and reading.stroke is not none)
}

pub fn Job.halts_cleared(self) -> Size { @log.count(entry => entry.event is :released(_)) }

pub fn Job.is_before_first_packing(self) -> Bool {
  not @log.any(entry => entry.event is :packed(_))
}

// The jack that was last told to come down, if it didn't move and still hasn't. It may be on its
// bearing. A turn or new seats put an end to the question.
pub fn Job.stuck_jack(self) -> Size? {
  latest = try @log.last_where(entry => match entry.event {
    :gauges_read(reading) => reading.stroke is not none
    :turned(_) | :seats_set(_) => true
    else => false
  })

  :gauges_read(reading) = latest.event else return none
  Stroke { jack, from, to } = try reading.stroke
  if to < from and reading.heights[jack] == from and @heights[jack] == from { jack } else { none }
}

// Whether the deck has been up and packed since the job last turned, so that people may be under
// it. The log has no entry for reaching the top, so this follows the readings and the stacks
// through it.
pub fn Job.has_held(self) -> Bool {
  claim if result { @direction == :up }

  if @direction == :down { return false }
  var heights = List.filled(@heights.size, Height(0))
  var stacks = List.filled(heights.size, Stack.empty())
  var was_held = false
  for entry in @log {
    match entry.event {
      :turned(_) => was_held = false
      :gauges_read(reading) => heights = reading.heights
      :restated(change) => stacks[change.jack] = change.after
      :packed(changes) => {
        for change in changes { stacks[change.jack] = change.after }
        if is_up_and_packed(@plan, @seats, stacks, heights) { was_held = true }
      }
      else => continue
    }
  }

  was_held
}
