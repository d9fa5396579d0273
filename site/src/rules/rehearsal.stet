// Runs a whole job with a crew that never misses, to see before anyone pumps whether the plates
// will last. It goes a stroke at a time, so that the page can keep answering meanwhile.
import ./backup { Shortage }
import ./job { Job }
import ./length { Height, Positive }
import ./plan { Plan }
import ./stack { Stack }
import ./stroke { Direction, Stroke }

// No crew would work through more, so figures that need more have a slip in them.
pub const max_strokes = 2000

// The deck and its packing, and the stroke that's about to be made.
pub data Scene { heights: List<Height>, stacks: List<Stack>, stroke: Stroke? }

pub fn scene_of(job: Job) -> Scene {
  Scene { heights: job.heights, stacks: job.packing.stacks, stroke: job.stroke() }
}

pub type Verdict = workable | short_of_plates(Shortage, Direction) | too_many_strokes

pub type Rehearsal {
  job: Job,
  pub readonly scenes: List<Scene> = [],
  pub readonly lifts: Size = 0,
  pub readonly descents: Size = 0,
  // This is none until the rehearsal is over.
  pub readonly verdict: Verdict? = none,
}

const any_time = Moment.from_ms(0)

pub fn Rehearsal.new(plan: Plan, stock: Map<Positive, Size>) -> Rehearsal {
  Rehearsal { job: Job(plan, stock, any_time) }
}

pub fn Rehearsal.plan(self) -> Plan { @job.plan }
pub fn Rehearsal.stock(self) -> Map<Positive, Size> { @job.packing.stock }

pub fn Rehearsal.advance(edit self) {
  require @verdict is none

  @job.confirm_packing(any_time) catch _ { panic("each round begins with its packing") }

  // A second round of packing is confirmed by the next call.
  if @job.step is :pack(_) { return }
  @scenes.push(scene_of(@job))

  match copy @job.step {
    :move(told) => @make(told)
    :hold => @turn_back()
    :find_plates(shortage) => @verdict = :short_of_plates(shortage, :up)
    :done => @verdict = :workable
    else => panic("packing leads to no other step")
  }
}

fn Rehearsal.make(edit self, stroke: Stroke) {
  if @job.direction == :up { @lifts += 1 } else { @descents += 1 }
  if @lifts + @descents > max_strokes { @verdict = :too_many_strokes }

  // A job lets a descent go on over loose packing, but it shouldn't be planned that way.
  if @job.direction == :down {
    shortages = backup.shortages_below(@job.plan, @job.seats, @job.packing, @job.heights, stroke)
    if shortages.first() is some(shortage) { @verdict = :short_of_plates(shortage, :down) }
  }

  @job.record(stroke.applied_to(@job.heights), any_time)
}

fn Rehearsal.turn_back(edit self) {
  @job.turn(:down, any_time) catch _ { panic("a deck that's up can come down") }
  @job.record(copy @job.heights, any_time)
}
