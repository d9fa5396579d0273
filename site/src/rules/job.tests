import ./samples { four_jacks, noon, plenty, stock_of }

const signed = Release { by: "R. Okafor", reason: "Gauge misread" }

fn first_lift() -> Job {
  var job = Job(four_jacks, plenty, noon)
  job.confirm_packing(noon)
  job
}

// Does just as the page says, until it stops giving strokes.
fn follow(edit job: Job) {
  while job.step is :pack(_) {
    job.confirm_packing(noon)
    :move(stroke) = copy job.step else return
    var heights = copy job.heights
    heights[stroke.jack] = stroke.to
    job.record(heights, noon)
  }
}

test "the deck goes up, holds on its packing, and comes down again" {
  var job = Job(four_jacks, plenty, noon)
  follow(edit job)
  expect job.step == :hold and job.heights == [1000, 1000, 1000, 1000]
  expect job.packing.stacks.all(stack => stack.plates == [500, 500])

  job.turn(:down, noon)
  expect job.step == :read_gauges
  job.record([1000, 1000, 990, 1000], noon)
  follow(edit job)
  expect job.step == :done and job.heights == [0, 0, 0, 0]
  expect job.packing.stacks.all(stack => stack.plates.is_empty())
}

test "the next lift waits for the packing, however often the gauges are read" {
  var job = first_lift()
  job.record([300, 0, 0, 0], noon)
  job.record([300, 0, 0, 0], noon)
  expect job.step is :pack(_) and job.packing.stacks[0].height == 0
  job.confirm_packing(noon)
  expect job.step == :move(Stroke { jack: 1, from: 0, to: 500 })
  expect job.confirm_packing(noon) fails :out_of_turn
}

test "a halt needs both a good reading and a name" {
  var job = first_lift()
  job.record([351, 0, 0, 0], noon)
  expect job.step == :halted
  expect job.release(signed, noon) fails :still_outside_limits
  expect job.turn(:down, noon) fails :out_of_turn

  job.record([300, 0, 0, 0], noon)
  expect job.step == :halted
  expect job.release(Release { by: " ", reason: "" }, noon) fails :unsigned
  job.release(signed, noon)
  expect job.step is :pack(_)
}

test "a reading from inside the packing halts the job" {
  var job = first_lift()
  job.record([300, 0, 0, 0], noon)
  job.confirm_packing(noon)
  job.record([250, 0, 0, -50], noon)
  expect job.step is :pack(_)
  job.record([249, 0, 0, 0], noon)
  expect job.step == :halted and job.breaches() == [Breach.below_packing(0, 300)]
}

test "any jack that reads below zero by more than the tolerance halts the job, up or down" {
  jack = each(0..4)
  var job = first_lift(), heights: List<Height> = [-50, -50, -50, -50]
  if each(false, true) { job.turn(:down, noon) }
  job.record(heights, noon)
  expect job.step is :pack(_)
  heights[jack] = -51
  job.record(heights, noon)
  expect job.step == :halted and job.breaches() == [Breach.below_zero(jack)]
  expect job.release(signed, noon) fails :still_outside_limits
}

test "a lift that couldn't be packed waits for more plates" {
  var job = Job(four_jacks, stock_of([(300, 1)]), noon)
  follow(edit job)
  expect job.step == :find_plates(Shortage { jack: 1, height: 500, reach: 0 })
  job.recount(stock_of([(500, 1)]), noon)
  job.confirm_packing(noon)
  expect job.step == :move(Stroke { jack: 1, from: 0, to: 500 })
}

test "a crew that's short of plates can still come down" {
  var job = Job(four_jacks, stock_of([(300, 1)]), noon)
  follow(edit job)
  job.turn(:down, noon)
  job.record([300, 0, 0, 0], noon)
  follow(edit job)
  expect job.step == :done
}

test "plates that one stack gives back go to an earlier one, before more are asked for" {
  var job = Job(four_jacks, stock_of([(500, 1), (300, 1), (200, 2)]), noon)
  job.record([100, 400, 100, 100], noon)
  job.confirm_packing(noon)
  expect job.packing.stacks[1].plates == [200, 200]

  // A1's turn comes while both thin plates are still under A2.
  job.record([250, 550, 100, 100], noon)
  job.confirm_packing(noon)
  expect job.packing.stacks.map(stack => stack.height) == [0, 500, 0, 0]
  expect job.step is :pack(_)
  job.confirm_packing(noon)
  expect job.packing.stacks.map(stack => stack.height) == [200, 500, 0, 0]
  expect job.step == :move(Stroke { jack: 2, from: 100, to: 400 })
}

test "a short lift off a stack that the deck has settled onto needs no more plates" {
  var job = Job(Plan { ..four_jacks, max_stroke: 20 }, stock_of([(300, 4)]), noon)
  job.record([300, 300, 300, 300], noon)
  job.confirm_packing(noon)
  job.record([260, 300, 300, 300], noon)
  job.confirm_packing(noon)
  expect job.step == :move(Stroke { jack: 0, from: 260, to: 280 })
}

test "a recount leaves on the truck just what was counted" {
  var job = first_lift()
  expect job.recount(plenty, noon) fails :out_of_turn
  job.record([300, 0, 0, 0], noon)
  job.confirm_packing(noon)
  job.record([300, 0, 0, 0], noon)
  job.recount(stock_of([(200, 3), (50, 2)]), noon)
  expect job.packing.on_truck().map(pile => (pile.thickness, pile.count))
    == [(500, 0), (200, 3), (100, 0), (50, 2)]
  expect job.packing.stacks[0].plates == [200, 100]
}

fn stack_of(pairs: [(Positive, Size)]) -> Stack { Stack.from_counts(stock_of(pairs)) }

test "a stack is restated in a halt, from its own plates and the truck's, up to its reading" {
  var job = Job(four_jacks, stock_of([(200, 3), (100, 1)]), noon)
  job.record([200, 200, 0, 0], noon)
  job.confirm_packing(noon)
  expect job.restate(0, Stack.empty(), noon) fails :out_of_turn

  // The third thick plate is under A2.
  job.record([900, 200, 0, 0], noon)
  expect job.objection_to(0, stack_of([(200, 3)])) is some(:not_on_hand(pile)) and pile.count == 2
  job.record([499, -60, 0, 0], noon)
  stack = stack_of([(100, 1), (200, 2)])
  expect job.restate(0, stack, noon) fails :impossible_stack
  job.record([500, -60, 0, 0], noon)
  job.restate(0, stack, noon)
  job.restate(1, Stack.empty(), noon)
  expect job.packing.stacks[0].plates == [200, 200, 100] and job.step == :halted
  expect job.packing.on_truck().map(pile => pile.count) == [1, 0]
}

fn at_the_top(clearance: Positive) -> Job {
  var job = Job(Plan { ..four_jacks, clearance }, stock_of([(500, 8), (200, 12), (100, 8)]), noon)
  follow(edit job)
  job
}

test "seats are offered from when the deck is first up and packed, whatever happens next" {
  var job = Job(four_jacks, stock_of([(500, 7)]), noon)
  job.record([1000, 1000, 1000, 1000], noon)
  job.confirm_packing(noon)
  expect job.step is :find_plates(_) and not job.offers_seats()
  expect job.set_seats([0, 0, 0, 0], noon) fails :out_of_turn

  job.recount(stock_of([(500, 1)]), noon)
  expect not job.offers_seats()
  job.confirm_packing(noon)
  expect job.step == :hold and job.offers_seats()
  job.record([900, 900, 900, 900], noon)
  expect job.step == :halted and job.offers_seats()
}

test "seats are offered from when a descent first begins, even once it's called off" {
  var job = first_lift()
  job.turn(:down, noon)
  expect job.offers_seats()
  job.turn(:up, noon)
  expect job.offers_seats()
}

test "the deck comes down on seats that are above and below zero" {
  var job = at_the_top(200)
  expect job.set_seats([-201, 0, 0, 0], noon) fails :impossible_seats
  job.set_seats([-200, 100, 0, 255], noon)
  expect job.step == :hold
  job.turn(:down, noon)
  job.record(copy job.heights, noon)
  follow(edit job)
  expect job.step == :done and job.heights == [-200, 100, 0, 255]
  expect job.packing.stacks.all(stack => stack.plates.is_empty())
}

test "a reading below its seat halts the job, up or down, in place of one below zero" {
  var job = Job(Plan { ..four_jacks, clearance: 100 }, plenty, noon)
  job.turn(:down, noon)
  job.record([200, 200, 200, 200], noon)
  job.set_seats([-100, 0, 200, 200], noon)
  if each(false, true) { job.turn(:up, noon) }
  job.record([-150, -50, 150, 200], noon)
  expect job.step is :pack(_)
  job.record([-151, -51, 149, 200], noon)
  expect job.breaches() == [Breach.below_seat(0, -100), :below_zero(1), :below_seat(2, 200)]
}

test "setting the seats part way through a packing step leaves its stacks disturbed" {
  var job = at_the_top(100)
  job.turn(:down, noon)
  job.record(copy job.heights, noon)
  job.set_seats([100, 100, 100, 100], noon)
  expect job.step == :read_gauges and job.disturbed == Set.of([Size(0)])
}

test "a jack is only stuck while it stands where a stroke down found it" {
  var job = first_lift()
  job.record([0, 0, 0, 0], noon)
  expect job.stuck_jack() is none

  job.turn(:down, noon)
  job.record([200, 300, 0, 0], noon)
  job.confirm_packing(noon)
  landed = each(300, 299, 301)
  job.record([160, landed, 0, 0], noon)
  expect job.step is :pack(_) and (job.stuck_jack() == 1) == (landed == 300)
  job.record([160, 300, 0, 0], noon)
  job.recount(plenty, noon)
  expect (job.stuck_jack() == 1) == (landed == 300)

  match each("moves", "turn", "seats") {
    "moves" => job.record([160, 290, 0, 0], noon)
    "turn" => job.turn(:up, noon)
    else => job.set_seats([0, 100, 0, 0], noon)
  }

  expect job.stuck_jack() is none
}

test "a pick takes the place of the stroke that was due, and only its own stroke is logged" {
  var job = first_lift()
  expect job.other_jacks() == [1, 2, 3]
  job.pick(3, noon)
  lift = Stroke { jack: 3, from: 0, to: 300 }
  expect job.step == :move(lift) and job.other_jacks() == [0, 1, 2] and job.strokes_made() == 0
  expect job.log[2..] == [Entry { at: noon, event: :picked(3, 0) }]

  job.record([0, 0, 0, 300], noon)
  expect job.log[3].event is :gauges_read(reading) and reading.stroke == lift
  job.confirm_packing(noon)
  expect job.strokes_made() == 1 and job.stroke() == Stroke { jack: 0, from: 0, to: 300 }
}

test "a pick is only of another jack that has room, and only in place of a stroke" {
  var job = first_lift()
  job.record([300, 0, 0, 0], noon)
  expect job.other_jacks().is_empty()
  expect job.pick(2, noon) fails :out_of_turn
  job.confirm_packing(noon)
  expect job.other_jacks() == [2, 3]
  expect job.pick(each(0, 1), noon) fails :impossible_pick
}

// A1 is up on the only plate of 3 mm, and the one of 5 mm would do for A2, which is next.
fn short_for_a_pick() -> Job {
  var job = Job(four_jacks, stock_of([(500, 1), (300, 1)]), noon)
  job.record([300, 0, 0, 0], noon)
  job.confirm_packing(noon)
  job.pick(2, noon)
  job
}

test "a picked lift that couldn't be packed waits for plates, and is still next after a recount" {
  var job = short_for_a_pick()
  expect job.step == :find_plates(Shortage { jack: 2, height: 300, reach: 0 })
  job.recount(plenty, noon)
  job.confirm_packing(noon)
  expect job.step == :move(Stroke { jack: 2, from: 0, to: 300 })
}

test "reading the gauges is the way out of a pick that's short of plates" {
  var job = short_for_a_pick()
  job.record([300, 0, 0, 0], noon)
  job.confirm_packing(noon)
  expect job.step == :move(Stroke { jack: 1, from: 0, to: 500 }) and job.strokes_made() == 0
}

// Every jack is at 10 mm, and room has been made for A1 to come down to 7.
fn first_drop() -> Job {
  var job = Job(four_jacks, plenty, noon)
  job.record([1000, 1000, 1000, 1000], noon)
  job.confirm_packing(noon)
  job.turn(:down, noon)
  job.record([1000, 1000, 1000, 1000], noon)
  job.confirm_packing(noon)
  job
}

test "a pick on the way down makes room under its jack, and packs the dropped one again" {
  var job = first_drop()
  job.pick(3, noon)
  expect job.stroke() is none
  expect job.changes().map(it => (it.jack, it.before.height, it.after.height))
    == [(0, 700, 1000), (3, 1000, 700)]
  if each(false, true) { job.recount(plenty, noon) }
  job.confirm_packing(noon)
  expect job.step == :move(Stroke { jack: 3, from: 1000, to: 700 })
}

// The deck is 1 mm up with no plates under it, apart from A1, which is at `first`.
fn nearly_down(first: Height) -> Job {
  var job = Job(four_jacks, stock_of([(500, 1)]), noon)
  job.turn(:down, noon)
  job.record([first, 100, 100, 100], noon)
  job.confirm_packing(noon)
  job
}

test "a pick on the way down leads straight to its stroke, unless there's a gap to warn of" {
  var job = nearly_down(100)
  job.pick(2, noon)
  expect job.step == :move(Stroke { jack: 2, from: 100, to: 0 })

  job = nearly_down(101)
  job.pick(2, noon)
  expect job.changes().is_empty()
  expect job.descent_warnings() == [Shortage { jack: 0, height: 101, reach: 0 }]
}

test "a pick ends with a reading, a halt, a turn or new seats" {
  var job = first_drop()
  job.pick(3, noon)
  if each(false, true) { job.confirm_packing(noon) }
  match each("reading", "halt", "turn", "seats") {
    "reading" => job.record([1000, 1000, 1000, 1000], noon)
    "halt" => job.record([1000, 1000, 1000, 2000], noon)
    "turn" => job.turn(:up, noon)
    else => job.set_seats([0, 0, 0, 0], noon)
  }

  expect job.picked is none
  if job.direction == :up { job.turn(:down, noon) }
  job.record([1000, 1000, 1000, 1000], noon)
  if job.step is :halted { job.release(signed, noon) }
  job.confirm_packing(noon)
  expect job.stroke()?.jack == 0
}

test "a pick doesn't end the warning that a jack didn't come down" {
  var job = nearly_down(100)
  job.record([100, 100, 100, 100], noon)
  job.confirm_packing(noon)
  job.pick(1, noon)
  expect job.stuck_jack() == 0
}

test "a pick outlasts a restated stack, and only a stack that may not go back is restated" {
  var job = Job(four_jacks, plenty, noon)
  job.record([1000, 1000, 1000, 1000], noon)
  job.confirm_packing(noon)
  job.turn(:down, noon)
  job.record([1000, 1000, 1000, 990], noon)
  job.confirm_packing(noon)
  job.pick(3, noon)
  job.recount(plenty, noon)
  expect job.instruction() == :check_stacks([3]) and job.restatable_jacks() == [3]
  expect job.restate(each(0, 1), Stack.empty(), noon) fails :out_of_turn

  job.restate(3, Stack.empty(), noon)
  expect job.disturbed == Set.of([Size(0)])
  job.confirm_packing(noon)
  expect job.stroke()?.jack == 3
}

test "while a stack is checked, there's no packing to build or to be warned of" {
  var job = Job(four_jacks, stock_of([(500, 8)]), noon)
  job.record([1000, 1000, 1000, 1000], noon)
  job.confirm_packing(noon)
  job.turn(:down, noon)
  job.record([1000, 1000, 1000, 1000], noon)
  expect job.changes().size == 1 and job.descent_warnings().size == 1
  job.record([990, 1000, 1000, 1000], noon)
  expect job.instruction() == :check_stacks([0])
  expect job.changes().is_empty() and job.descent_warnings().is_empty()
}

test "the deck has held from when it's up and packed until the job turns, each time that it's up" {
  var job = Job(four_jacks, stock_of([(500, 7)]), noon)
  job.record([1000, 1000, 1000, 1000], noon)
  job.confirm_packing(noon)
  expect job.step is :find_plates(_) and not job.has_held()
  job.recount(plenty, noon)
  for _ in 0..2 {
    job.confirm_packing(noon)
    job.record([1000, 1000, 2000, 1000], noon)
    job.record([1000, 1000, 1000, 1000], noon)
    job.release(signed, noon)
    expect job.has_held()
    job.turn(:down, noon)
    expect not job.has_held()
    job.turn(:up, noon)
    job.record([1000, 1000, 1000, 1000], noon)
    expect not job.has_held()
  }
}
