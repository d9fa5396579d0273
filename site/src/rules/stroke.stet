// Chooses the next jack to move, and how far, from the measured heights and the seats.
import ./length { Height }
import ./plan { Plan }
import ./seats { can_land_on }
import ./twist { is_within_limits, permitted }

pub type Direction = up | down
pub data Stroke { jack: Size, from: Height, to: Height }

pub fn Stroke.amount(self) -> Int { (@to - @from).abs() }

pub spec fn height_after(stroke: Stroke, heights: [Height], jack: Size) -> Height {
  if jack == stroke.jack { stroke.to } else { heights[jack] }
}

// The heights if the stroke lands true and nothing else moves.
pub fn Stroke.applied_to(self, heights: [Height]) -> List<Height> {
  List.filled_by(heights.size, jack => if jack == @jack { @to } else { heights[jack] })
}

// Whether the jack is within the tolerance of its goal, or past it.
spec fn is_there(plan: Plan, seat: Height, height: Height, direction: Direction) -> Bool {
  if direction == :up {
    height >= plan.target - plan.tolerance
  } else {
    height <= seat + plan.tolerance
  }
}

pub spec fn has_arrived(
  plan: Plan,
  seats: [Height],
  heights: [Height],
  direction: Direction,
) -> Bool {
  seats.size == heights.size
    and every jack in 0..heights.size { is_there(plan, seats[jack], heights[jack], direction) }
}

// The code asks this, and claims ask `is_there`, so that one slip can't fool both.
pub fn is_at_goal(plan: Plan, seat: Height, height: Height, direction: Direction) -> Bool {
  claim result == is_there(plan, seat, height, direction)

  progress(height, direction) >= goal_of(plan, seat, direction) - plan.tolerance
}

pub fn are_all_at_goal(
  plan: Plan,
  seats: [Height],
  heights: [Height],
  direction: Direction,
) -> Bool {
  require seats.size == heights.size
  claim result == has_arrived(plan, seats, heights, direction)

  for jack, height in heights {
    if not is_at_goal(plan, seats[jack], height, direction) { return false }
  }

  true
}

// The stroke starts from the jack's reading, moves it toward the goal and no further, and isn't too
// long. It keeps every limit all the way, and still does if the crew overshoots by the tolerance.
pub spec fn is_safe(
  plan: Plan,
  seats: [Height],
  heights: [Height],
  direction: Direction,
  stroke: Stroke,
) -> Bool {
  (jack, from, to) = (stroke.jack, stroke.from, stroke.to)
  (lowest, highest) = match direction {
    :up => (from, to + plan.tolerance)
    :down => (to - plan.tolerance, from)
  }

  jack < heights.size
    and jack < seats.size
    and from == heights[jack]
    and (if direction == :up { from < to <= plan.target } else { seats[jack] <= to < from })
    and (to - from).abs() <= plan.max_stroke
    and every other in 0..heights.size {
      other == jack
        or (highest - heights[other] <= permitted(plan, jack, other)
          and heights[other] - lowest <= permitted(plan, jack, other))
    }
}

// The jack hasn't arrived, and could move a little and still be a tolerance inside every limit.
pub spec fn has_room(
  plan: Plan,
  seats: [Height],
  heights: [Height],
  direction: Direction,
  jack: Size,
) -> Bool {
  jack < heights.size
    and jack < seats.size
    and not is_there(plan, seats[jack], heights[jack], direction)
    and every other, height in heights {
      lead = if direction == :up { heights[jack] - height } else { height - heights[jack] }
      other == jack or lead + plan.tolerance < permitted(plan, jack, other)
    }
}

// Tiny strokes would be safe too. This one comes within a gauge's last digit of its jack's longest
// safe stroke, and goes right to the seat if that's safe.
pub spec fn goes_furthest(
  plan: Plan,
  seats: [Height],
  heights: [Height],
  direction: Direction,
  stroke: Stroke,
) -> Bool {
  every to: Height {
    if is_safe(plan, seats, heights, direction, Stroke { ..stroke, to }) {
      (to - stroke.from).abs() < (stroke.to - stroke.from).abs() + plan.unit.gauge_step
        and (direction == :up or to != seats[stroke.jack] or stroke.to == to)
    }
  }
}

// The stroke's jack is the furthest behind of those that haven't arrived, and the first of any tie.
pub spec fn gains_most(
  plan: Plan,
  seats: [Height],
  heights: [Height],
  direction: Direction,
  stroke: Stroke,
) -> Bool {
  seats.size == heights.size
    and stroke.jack < seats.size
    and not is_there(plan, seats[stroke.jack], stroke.from, direction)
    and (every jack, height in heights {
      is_there(plan, seats[jack], height, direction)
        or (if direction == :up { stroke.from < height } else { stroke.from > height })
        or (stroke.from == height and stroke.jack <= jack)
    })
    and goes_furthest(plan, seats, heights, direction, stroke)
}

// Moves the jack that's furthest behind. That jack always has room, even beside one that has
// arrived on a higher seat, so a deck that's within its limits is never left without a stroke.
pub fn next_stroke(
  plan: Plan,
  seats: [Height],
  heights: [Height],
  direction: Direction,
) -> Stroke? {
  proved require is_within_limits(plan, heights)
  proved require seats.size == heights.size and can_land_on(plan, seats)
  claim (result is none) == has_arrived(plan, seats, heights, direction)
  claim if result is some(stroke) { is_safe(plan, seats, heights, direction, stroke) }
  claim if result is some(stroke) { gains_most(plan, seats, heights, direction, stroke) }

  stroke_for(plan, seats, heights, direction, try furthest_behind(plan, seats, heights, direction))
}

// Moves this jack as far as the limits let it.
pub fn stroke_for(
  plan: Plan,
  seats: [Height],
  heights: [Height],
  direction: Direction,
  jack: Size,
) -> Stroke? {
  proved require is_within_limits(plan, heights)
  proved require seats.size == heights.size and jack < heights.size
  claim (result is not none) == has_room(plan, seats, heights, direction, jack)
  claim if result is some(stroke) {
    stroke.jack == jack
      and is_safe(plan, seats, heights, direction, stroke)
      and goes_furthest(plan, seats, heights, direction, stroke)
  }

  if is_at_goal(plan, seats[jack], heights[jack], direction) { return none }

  from = progress(heights[jack], direction)
  goal = goal_of(plan, seats[jack], direction)
  var to = min(goal, from + plan.max_stroke)
  for other in 0..heights.size {
    invariant from < to <= min(goal, from + plan.max_stroke)
    invariant every seen in 0..other {
      seen == jack
        or to + plan.tolerance <= progress(heights[seen], direction) + permitted(plan, jack, seen)
    }

    if other == jack { continue }
    lead = plan.limit_between(jack, other) - plan.tolerance
    to = min(to, progress(heights[other], direction) + lead)
    if to <= from { return none }
  }

  // A limit of 5/32 would otherwise name a height that no gauge shows.
  readable = to - to.floor_mod(plan.unit.gauge_step)
  if to < goal and readable > from { to = readable }
  Stroke { jack, from: heights[jack], to: progress(to, direction) }
}

// A descent is a lift upside down, so heights are negated for it.
fn progress(height: Int, direction: Direction) -> Int {
  if direction == :up { height } else { -height }
}

// The progress at which a jack's travel ends.
fn goal_of(plan: Plan, seat: Height, direction: Direction) -> Int {
  if direction == :up { plan.target } else { -seat }
}

// Jacks that have arrived are passed over. Of those that are level, the first goes first.
fn furthest_behind(plan: Plan, seats: [Height], heights: [Height], direction: Direction) -> Size? {
  require seats.size == heights.size
  claim (result is none) == has_arrived(plan, seats, heights, direction)
  claim if result is some(last) {
    last < heights.size
      and not is_there(plan, seats[last], heights[last], direction)
      and every jack, height in heights {
        is_there(plan, seats[jack], height, direction)
          or progress(heights[last], direction) < progress(height, direction)
          or (heights[last] == height and last <= jack)
      }
  }

  var found: Size? = none
  for jack, height in heights {
    if is_at_goal(plan, seats[jack], height, direction) { continue }
    reached = progress(height, direction)
    if found is some(last) and progress(heights[last], direction) <= reached { continue }
    found = jack
  }

  found
}

// The harm of a short list: a crew is never kept from a jack that could safely make a stroke.
pub proof fn a_jack_with_a_safe_stroke_has_room(
  plan: Plan,
  seats: [Height],
  heights: [Height],
  direction: Direction,
  stroke: Stroke,
) {
  require is_safe(plan, seats, heights, direction, stroke)
  require not is_there(plan, seats[stroke.jack], stroke.from, direction)
  claim has_room(plan, seats, heights, direction, stroke.jack)
}

// The harm that the limits guard against: at no moment of a safe stroke, even one that's overshot
// by the tolerance, are any two jacks too far apart.
pub proof fn a_stroke_never_twists_the_deck(
  plan: Plan,
  seats: [Height],
  before: [Height],
  direction: Direction,
  stroke: Stroke,
  during: [Height],
) {
  require is_within_limits(plan, before) and is_safe(plan, seats, before, direction, stroke)
  require during.size == before.size
  require every jack in 0..before.size { jack == stroke.jack or during[jack] == before[jack] }
  require match direction {
    :up => stroke.from <= during[stroke.jack] <= stroke.to + plan.tolerance
    :down => stroke.to - plan.tolerance <= during[stroke.jack] <= stroke.from
  }

  claim is_within_limits(plan, during)
}
