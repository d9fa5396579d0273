import ./plan { Limits }
import ./samples { four_jacks, plenty, stock_of }

fn rehearse(plan: Plan, stock: Map<Positive, Size>) -> Rehearsal {
  var rehearsal = Rehearsal(plan, stock)
  while rehearsal.verdict is none { rehearsal.advance() }
  rehearsal
}

test "a rehearsal plays every stroke, up and down" {
  rehearsal = rehearse(four_jacks, plenty)
  expect rehearsal.verdict is some(:workable) and rehearsal.lifts == 10 and rehearsal.descents == 10

  // These were worked out by hand from the limits, less the tolerance.
  stops = rehearsal.scenes.filter_map(scene => scene.stroke).map(it => (it.jack, it.to))
  expect stops[..10] == [
    (0, 300), (1, 500), (2, 300), (3, 500), (0, 800),
    (2, 800), (1, 1000), (3, 1000), (0, 1000), (2, 1000),
  ]
}

test "a rehearsal finds where the plates run out" {
  rehearsal = rehearse(four_jacks, stock_of([(500, 5), (200, 2), (100, 2)]))
  expect rehearsal.verdict
    == some(:short_of_plates(Shortage { jack: 3, height: 1000, reach: 500 }, :up))
}

test "plates that suit the way up may not suit the way down" {
  plan = Plan { ..four_jacks, target: 400, max_gap: 0 }
  rehearsal = rehearse(plan, stock_of([(400, 4), (300, 4)]))
  expect rehearsal.verdict
    == some(:short_of_plates(Shortage { jack: 0, height: 100, reach: 0 }, :down))
}

test "figures that need thousands of strokes are turned down" {
  plan = Plan { ..four_jacks, limits: Limits { across: 51, along: 51, diagonal: 51 } }
  expect rehearse(plan, plenty).verdict is some(:too_many_strokes)
}

// Follows a job exactly, and returns the first shortage that the crew hears of, and its strokes.
fn carry_out(plan: Plan, stock: Map<Positive, Size>) -> (Shortage?, Int) {
  var job = Job(plan, stock, any_time), strokes = 0
  loop {
    warning = job.descent_warnings().first()
    job.confirm_packing(any_time)
    match copy job.step {
      :move(stroke) => {
        if warning is not none { return (warning, strokes) }
        strokes += 1
        job.record(stroke.applied_to(job.heights), any_time)
      }
      :hold => {
        job.turn(:down, any_time)
        job.record(copy job.heights, any_time)
      }
      :find_plates(shortage) => return (shortage, strokes)
      :done => return (none, strokes)
      else => expect job.step is :pack(_)
    }
  }
}

type Count = Int where 0 <= it <= 9

test "the verdict is what a crew that never misses would meet" (counts: [Count; 4]) {
  stock = stock_of([(500, counts[0]), (300, counts[1]), (200, counts[2]), (100, counts[3])])
  rehearsal = rehearse(four_jacks, stock)
  (shortage, strokes) = carry_out(four_jacks, stock)
  if rehearsal.verdict is some(:short_of_plates(foreseen, _)) {
    expect shortage == foreseen
  } else {
    expect shortage is none and strokes == rehearsal.lifts + rehearsal.descents
  }
}
