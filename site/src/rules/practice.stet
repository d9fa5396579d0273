// A pretend bridge, which makes up gauge readings so that a crew can practice.
import random
import ./job { Job }
import ./length { Height, max_ticks }
import ./stroke { Stroke }
import ./twist

// What the gauges say once the crew has done as the page asked.
pub fn readings(job: Job, seed: Int) -> List<Height> {
  match job.step {
    :move(stroke) => after_stroke(job, stroke, seed)
    :halted => last_good_readings(job)
    else => job.heights
  }
}

// What the gauges say if the crew pumps on past the nearest limit.
pub fn overshoot(job: Job, stroke: Stroke) -> List<Height> {
  var heights = copy job.heights
  limit = job.halting_height(stroke.jack)
  heights[stroke.jack] = min(max_ticks, limit + 4 * job.plan.unit.gauge_step)
  heights
}

// The jack stops a little early or late, and the deck drags its neighbors a little way after it.
fn after_stroke(job: Job, stroke: Stroke, seed: Int) -> List<Height> {
  var dice = random.new(seed)
  step = job.plan.unit.gauge_step
  sign = if job.direction == :up { 1 } else { -1 }
  (early, late) = (stroke.amount() / 6 / step, job.plan.tolerance / step)
  miss = (dice.below(early + late + 1) - early) * step

  var alone = copy job.heights
  alone[stroke.jack] = resting(job, stroke.jack, stroke.to + sign * miss)

  var dragged = copy alone
  for jack, height in alone {
    is_behind = sign * height < sign * alone[stroke.jack]
    if is_behind and job.plan.layout.relation(jack, stroke.jack) != :diagonal {
      dragged[jack] = resting(job, jack, height + sign * dice.below(3) * step)
    }
  }

  if twist.excesses(job.plan, dragged).is_empty() { dragged } else { alone }
}

// The deck can't sink through its packing or its bearings.
fn resting(job: Job, jack: Size, height: Int) -> Height {
  support = max(job.plan.top_of(job.packing.stacks[jack]), job.seats[jack])
  height.clamp(min(job.heights[jack], support), max_ticks)
}

fn last_good_readings(job: Job) -> List<Height> {
  tolerance = job.plan.tolerance
  for entry in reverse job.log {
    if entry.event is :gauges_read(reading)
        and reading.breaches.is_empty()
        // An earlier version logged no reason for a gauge that was below any seat.
        and reading.heights.all(height => height + tolerance >= -job.plan.clearance) {
      // A seat may have been raised since.
      return List.filled_by(job.seats.size, jack => {
        (height, seat) = (reading.heights[jack], job.seats[jack])
        if height + tolerance < seat { seat } else { height }
      })
    }
  }

  job.seats
}
