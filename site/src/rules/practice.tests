import ./log { Release }
import ./plan { Girders, Layout, Limits, Plan, Supports }
import ./samples { four_jacks, noon, plenty, stock_of }

type Limit = Int where 200 <= it <= 800
type Target = Int where 60 <= it <= 900

test "an uneven bridge of any shape gets up and down without a halt" (
  supports: Supports,
  girders: Girders,
  limits: [Limit; 3],
  target: Target,
  seed: u16,
) {
  plan = Plan {
    ..four_jacks,
    layout: Layout { supports, girders },
    limits: Limits { across: limits[0], along: limits[1], diagonal: limits[2] },
    target,
  }

  var job = Job(plan, stock_of([(500, 40), (200, 40), (100, 20)]), noon)
  var has_held = false
  makes_picks = each(false, true)
  while job.step != :done {
    expect job.log.size < 2000
    others = if makes_picks and job.picked is none { job.other_jacks() } else { [] }
    match copy job.step {
      :pack(_) => job.confirm_packing(noon)
      :move(_) if others.size > 0 => job.pick(others[(seed + job.log.size) % others.size], noon)
      :move(_) | :read_gauges => job.record(readings(job, seed + job.log.size), noon)
      else => {
        expect job.step == :hold and job.heights.all(height => height >= target - 50)
        has_held = true
        job.turn(:down, noon)
      }
    }
  }

  expect has_held and job.heights.all(height => 0 <= height <= 50)
}

test "a practice overshoot halts the job, and the next readings let it go on" {
  var job = Job(four_jacks, plenty, noon)
  job.confirm_packing(noon)
  job.record(overshoot(job, Stroke { jack: 0, from: 0, to: 300 }), noon)
  expect job.step == :halted and job.heights == [390, 0, 0, 0]
  job.record(readings(job, 1), noon)
  job.release(Release { by: "Practice", reason: "" }, noon)
}

type Seat = Int where -150 <= it <= 150

test "the pretend bridge comes to rest on the seats that are set" (seats: [Seat; 4], seed: u16) {
  plan = Plan { ..four_jacks, target: 400, clearance: 150 }
  var job = Job(plan, stock_of([(500, 8), (200, 12), (100, 8)]), noon)
  while job.step != :done {
    expect job.log.size < 400
    match copy job.step {
      :pack(_) => job.confirm_packing(noon)
      :move(_) | :read_gauges => job.record(readings(job, seed + job.log.size), noon)
      else => {
        expect job.step == :hold
        job.set_seats(seats.map(seat => Height(seat)), noon)
        job.turn(:down, noon)
      }
    }
  }

  for jack, seat in seats { expect seat <= job.heights[jack] <= seat + 50 }
}

test "a practice halt is put right where the deck was, but not below a seat that was set since" {
  var job = Job(Plan { ..four_jacks, clearance: 200 }, plenty, noon)
  job.turn(:down, noon)
  job.set_seats([-200, -200, -200, -200], noon)
  job.record([-100, -150, -200, -200], noon)
  job.record([900, -150, -200, -200], noon)
  expect readings(job, 1) == [-100, -150, -200, -200]
  job.set_seats([80, -200, -200, -200], noon)
  job.record(readings(job, 1), noon)
  expect job.heights == [80, -150, -200, -200] and job.breaches().is_empty()
}
